// Chooses among whole plans. The best one cooks the most meals, then has the fewest at risk, then
// has a reserve that lights for the most, in the entered weather and then in the cold spell, then
// carries the least, then buys the fewest canisters.
//
// A trip gets up to three searches, in this order. A later one's plan has to outrank the plan so
// far, or that one stays.
// 1. The first has no margin, and will take any reserve.
// 2. If that reserve wouldn't light where it could, the second aims for one that does.
// 3. If she has a margin, and a meal is at risk or the reserve wouldn't light, the third has the
//    same aim with the margin.
// `search` has the steps of each, and `search_again` has the fallback that 2 and 3 share.
import ./beam { beam_search, beam_width }
import ./cold_spell { follow_cold_spell }
import ./draft { Draft, Losses, offers }
import ./forecast { LegPlan, follow }
import ./goals { Aim, lighting_goals }
import ./ration { Ration }
import ./reserve { reserve_lights }
import ./trip { Trip }

pub fn plan(trip: Trip) -> List<LegPlan> { best_draft(trip, beam_width).to_plans(trip) }

// Guarding against the cold could use up gas that a later meal needs. So the trip is first planned
// with no margin, and any other plan has to do better than that.
pub fn best_draft(trip: Trip, width: Int) -> Draft {
  // Asking for a margin never costs her a meal.
  claim if trip.has_margin {
    follow(trip, result.to_plans(trip)).missed_meals()
      <= follow(trip, usual_draft(trip.without_margin(), width).to_plans(trip)).missed_meals()
  }

  // Nor does a reserve that lights.
  claim if not trip.has_margin {
    follow(trip, result.to_plans(trip)).missed_meals()
      <= follow(trip, search(trip, :any_reserve, width).to_plans(trip)).missed_meals()
  }

  if not trip.has_margin { return usual_draft(trip, width) }
  usual = Candidate(trip, usual_draft(trip.without_margin(), width))
  if usual.rank.losses is Losses { at_risk: 0, unlit: 0, cold_unlit: 0, .. } { return usual.draft }
  search_again(trip, usual, width).draft
}

// Aiming for a reserve that lights could crowd out a draft that goes on to cook more. So the first
// search pays it no heed, and any second one has to do better than that.
fn usual_draft(trip: Trip, width: Int) -> Draft {
  // She never goes without a meal just so that her reserve will light.
  claim follow(trip, result.to_plans(trip)).missed_meals()
    <= follow(trip, search(trip, :any_reserve, width).to_plans(trip)).missed_meals()

  first = search(trip, :any_reserve, width)
  if meets_lighting_goals(trip, first) { return first }
  search_again(trip, Candidate(trip, first), width).draft
}

// Searches for a reserve that lights, and against any cold spell. The `earlier` draft was made with
// no margin, and it's returned unless a new one outranks it.
fn search_again(trip: Trip, take earlier: Candidate, width: Int) -> Candidate {
  usual = if trip.has_margin { some(earlier.draft) } else { none }
  var later = Candidate(trip, search(trip, :reserve_that_lights, width, usual))

  // If that lost more, she can use her own gas as before, and only change what she buys.
  if later.rank.losses > earlier.rank.losses {
    bookings = earlier.draft.bookings_to_repeat(trip)
    later = Candidate(trip, beam_search(trip, bookings, :reserve_that_lights, width))
  }

  better_of(earlier, later)
}

// Makes one of a trip's searches, in up to three steps:
// 1. The beam search finds the lightest draft.
// 2. If that loses anything, a ration says what each of her own canisters should be saved for.
// 3. If the ration loses less, the beam search runs again with her canisters booked that way.
// If the trip has a margin, `usual` is its draft with none.
fn search(trip: Trip, aim: Aim, width: Int, usual: Draft? = none) -> Draft {
  lightest = beam_search(trip, [], aim, width)

  // Step 1 only learns late what she has to carry for a goal, and may have bought gas by then. So
  // such a trip gets every step, whatever it loses.
  may_be_heavy = aim is :reserve_that_lights and reserve_needs_own_gas(trip)
  if lightest.losses == Losses {} and not may_be_heavy { return lightest }
  ration = Ration(trip, aim, usual)
  if lightest.losses <= ration.losses and not may_be_heavy { return lightest }
  booked = beam_search(trip, ration.bookings, aim, width)
  better_of(Candidate(trip, lightest), Candidate(trip, booked)).draft
}

fn meets_lighting_goals(trip: Trip, draft: Draft) -> Bool {
  for i, leg in follow(trip, draft.to_plans(trip)).legs {
    goals = lighting_goals(trip, i)
    for goal in goals.from_shop + goals.from_pack {
      if not reserve_lights(trip.gear, leg.end, goal.meal) { return false }
    }
  }

  true
}

// Says whether she can buy gas by some leg, but only her own would meet one of its goals.
fn reserve_needs_own_gas(trip: Trip) -> Bool {
  any leg in 0..trip.legs.size {
    not offers(trip, leg).is_empty() and not lighting_goals(trip, leg).from_pack.is_empty()
  }
}

// The better of two finished drafts has the lower rank.
data Rank { losses: Losses, gram_days: Int, purchases: Int }

Rank is Ordered

fn rank(trip: Trip, draft: Draft) -> Rank {
  forecast = follow(trip, draft.to_plans(trip))
  var losses = Losses { missed: forecast.missed_meals(), unlit: forecast.unlit_meals(trip) }
  if trip.has_margin {
    spell = follow_cold_spell(trip, forecast)
    losses.at_risk = spell.meals_at_risk()
    losses.cold_unlit = spell.unlit_meals(trip)
  }

  Rank { losses, gram_days: draft.gram_days, purchases: draft.purchases }
}

// Ranking a draft means following it through the hike, so it's only done once.
data Candidate { draft: Draft, rank: Rank }

fn Candidate.new(trip: Trip, take draft: Draft) -> Candidate {
  Candidate { rank: rank(trip, draft), draft }
}

// The earlier one wins a tie.
fn better_of(take earlier: Candidate, take later: Candidate) -> Candidate {
  if later.rank < earlier.rank { later } else { earlier }
}
