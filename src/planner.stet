// Chooses among whole plans. The best one cooks the most meals, then has the fewest at risk, then
// has a reserve that lights for the most, in the entered weather and then in the cold spell, then
// carries the least, then buys the fewest canisters.
import ./beam { beam_search, beam_width }
import ./cold_spell { follow_cold_spell }
import ./draft { Draft, Losses, offers }
import ./forecast { LegPlan, follow }
import ./goals { Aim, lighting_goals }
import ./ration { Ration }
import ./reserve { reserve_lights }
import ./trip { Trip }

pub fn plan(trip: Trip) -> List<LegPlan> { best_draft(trip, beam_width).to_plans(trip) }

// Guarding against the cold could use up gas that a later meal needs. So the trip is first planned
// with no margin, and any other plan has to do better than that.
pub fn best_draft(trip: Trip, width: Int) -> Draft {
  // Asking for a margin never costs her a meal.
  claim if trip.has_margin {
    follow(trip, result.to_plans(trip)).missed_meals()
      <= follow(trip, usual_draft(trip.without_margin(), width).to_plans(trip)).missed_meals()
  }

  // Nor does a reserve that lights.
  claim if not trip.has_margin {
    follow(trip, result.to_plans(trip)).missed_meals()
      <= follow(trip, search(trip, :any_reserve, width).to_plans(trip)).missed_meals()
  }

  if not trip.has_margin { return usual_draft(trip, width) }
  usual = usual_draft(trip.without_margin(), width)
  usual_rank = rank(trip, usual)
  if usual_rank.losses is Losses { at_risk: 0, unlit: 0, cold_unlit: 0, .. } { return usual }
  var guarded = search(trip, :reserve_that_lights, width, usual)

  // As a last resort, she uses her own gas as usual, and only her purchases guard against the cold.
  if rank(trip, guarded).losses > usual_rank.losses {
    guarded = beam_search(trip, usual.bookings_to_repeat(trip), :reserve_that_lights, width)
  }

  if rank(trip, guarded) < usual_rank { guarded } else { usual }
}

// Aiming for a reserve that lights could crowd out a draft that goes on to cook more. So the first
// search pays it no heed, and any second one has to do better than that.
fn usual_draft(trip: Trip, width: Int) -> Draft {
  // She never goes without a meal just so that her reserve will light.
  claim follow(trip, result.to_plans(trip)).missed_meals()
    <= follow(trip, search(trip, :any_reserve, width).to_plans(trip)).missed_meals()

  first = search(trip, :any_reserve, width)
  if meets_lighting_goals(trip, first) { return first }
  var second = search(trip, :reserve_that_lights, width)

  // If that did worse, she can use her own gas as at first, and still buy a reserve that lights.
  first_rank = rank(trip, first)
  if rank(trip, second).losses > first_rank.losses {
    second = beam_search(trip, first.bookings_to_repeat(trip), :reserve_that_lights, width)
  }

  if rank(trip, second) < first_rank { second } else { first }
}

fn meets_lighting_goals(trip: Trip, draft: Draft) -> Bool {
  for i, leg in follow(trip, draft.to_plans(trip)).legs {
    goals = lighting_goals(trip, i)
    for goal in goals.from_shop + goals.from_pack {
      if not reserve_lights(trip.gear, leg.end, goal.meal) { return false }
    }
  }

  true
}

// The better of two finished drafts has the lower rank.
data Rank { losses: Losses, gram_days: Int, purchases: Int }

Rank is Ordered

fn rank(trip: Trip, draft: Draft) -> Rank {
  forecast = follow(trip, draft.to_plans(trip))
  var losses = Losses { missed: forecast.missed_meals(), unlit: forecast.unlit_meals(trip) }
  if trip.has_margin {
    spell = follow_cold_spell(trip, forecast)
    losses.at_risk = spell.meals_at_risk()
    losses.cold_unlit = spell.unlit_meals(trip)
  }

  Rank { losses, gram_days: draft.gram_days, purchases: draft.purchases }
}

// A search that favors light drafts can use up her own canisters long before the meals that nothing
// else can cook, or light for. If that costs a meal or a goal, this searches again with them booked
// for those meals. If the trip has a margin, `usual` is its draft with none.
fn search(trip: Trip, aim: Aim, width: Int, usual: Draft? = none) -> Draft {
  lightest = beam_search(trip, [], aim, width)

  // It only learns late what she has to carry for a goal, and may have bought gas in the meantime.
  may_be_heavy = aim is :reserve_that_lights and reserve_needs_own_gas(trip)
  if lightest.losses == Losses {} and not may_be_heavy { return lightest }
  rationed = Ration(trip, aim, usual)
  if lightest.losses <= rationed.losses and not may_be_heavy { return lightest }
  booked = beam_search(trip, rationed.bookings, aim, width)
  if rank(trip, booked) < rank(trip, lightest) { booked } else { lightest }
}

// Says whether she can buy gas by some leg, but only her own would meet one of its goals.
fn reserve_needs_own_gas(trip: Trip) -> Bool {
  any leg in 0..trip.legs.size {
    not offers(trip, leg).is_empty() and not lighting_goals(trip, leg).from_pack.is_empty()
  }
}
