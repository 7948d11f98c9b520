// Rations her own gas. A search that favors light drafts can use up the canisters that she starts
// with, long before the meals that no shop's gas can cook, or light for. A ration says which of
// those meals each of her canisters should be saved for, and which should be saved as the reserve.
//
// Her gas is shared out up to four times, in this order:
// 1. It's judged by its pressure.
// 2. With a margin, if that misses more meals than the plan with none, it's replaced by a try that
//    starts from `essential_bookings`.
// 3. If it may be possible to lose less, those steps are repeated with her gas judged by its
//    outlook. That only wins if it does lose less.
import ./beam { Stage, Yardstick, beam_width, coldest_pressures, gas_after }
import ./booking { Booking }
import ./burn { Gear }
import ./canister { Canister }
import ./demand { Demand, MealId, demands_on_leg }
import ./draft { Draft, Held, Losses, offers }
import ./gas { Gas }
import ./goals { Aim }
import ./meal { Meal }
import ./outlook { Outlook }
import ./trip { Trip }

// There's a booking for each of her usable canisters. `losses` is what she'd still lose with them.
pub data Ration { bookings: List<Booking>, losses: Losses }

// If the trip has a margin, `usual` is its draft with none.
pub fn Ration.new(trip: Trip, aim: Aim, usual: Draft? = none) -> Ration {
  by_pressure = ration_by(trip, aim, usual, :pressure(coldest_pressures(trip)))
  own = Draft(trip).held.map(held => held.value)
  demands = demands_on_own_gas(trip)
  if by_pressure.losses <= least_losses(trip.gear, own, demands) { return by_pressure }

  // That may have kept gas that starts strong and soon fades, and burned the gas that would last.
  outlook = Outlook(trip.gear, own.map(held => held.canister), demands)
  by_outlook = ration_by(trip, aim, usual, :outlook(outlook))
  if by_outlook.losses < by_pressure.losses { by_outlook } else { by_pressure }
}

fn ration_by(trip: Trip, aim: Aim, usual: Draft?, yardstick: Yardstick) -> Ration {
  rationed = share_out(trip, [], aim, yardstick)

  // Meals at risk can use up her gas too, so those that nothing else can cook may have to go first.
  if usual is some(known) and rationed.losses.missed > known.losses.missed {
    return share_out(trip, essential_bookings(trip, known), aim, yardstick)
  }

  rationed
}

// Returns the demands that no shop's gas can cook.
fn demands_on_own_gas(trip: Trip) -> List<Demand> {
  var demands = List<Demand>()
  for leg in 0..trip.legs.size {
    on_sale = offers(trip, leg)
    for demand in demands_on_leg(trip, leg) {
      if not any_cooks(trip.gear, on_sale, demand.meal) { demands.push(demand) }
    }
  }

  demands
}

// Counts the meals that are missed or at risk even if her canisters are saved just for them.
fn least_losses(gear: Gear, own: [Held], demands: [Demand]) -> Losses {
  hopeless = demands.filter(demand => not any_cooks(gear, own, demand.meal))
  missed = hopeless.count(demand => demand.weather is :entered)
  lost = Set.of(hopeless.map(demand => demand.id)).size
  Losses { missed, at_risk: lost - missed }
}

// Books each of her canisters for those of its meals in `usual` that no new one can cook.
fn essential_bookings(trip: Trip, usual: Draft) -> List<Booking> {
  usual.bookings_to_repeat(trip)
    .map(booking => Booking { meals: booking.meals.filter(id => needs_own_gas(trip, id)) })
}

fn needs_own_gas(trip: Trip, id: MealId) -> Bool {
  not any_cooks(trip.gear, offers(trip, id.leg), trip.legs[id.leg].meals[id.meal])
}

fn any_cooks(gear: Gear, choices: [Held], meal: Meal) -> Bool {
  choices.any(held => gas_after(gear, held.canister, meal) is not none)
}

// Runs the beam search on her own canisters alone. It skips each meal that a new canister can cook
// without risk.
fn share_out(trip: Trip, booked_first: [Booking], aim: Aim, yardstick: Yardstick) -> Ration {
  // Her canisters are all carried to the end, so that weight plays no part.
  var start = Draft(trip, booked_first)
  for index in 0..start.held.size { start.carry(trip, trip.legs.size - 1, index) }

  var drafts: List<Draft> = [start], stages = List<Stage>()
  for leg in 0..trip.legs.size {
    shops = Stage(trip, leg, aim, yardstick, beam_width)
    stage = shops.without_offers()
    for i, meal in trip.legs[leg].meals {
      new = shops.try_each_canister([], meal)
      if new.entered.is_empty() {
        drafts = stage.serve(drafts, i)
      } else if trip.has_margin and new.cold.is_empty() {
        drafts = protect(stage, drafts, i)
      }
    }

    for edit draft in drafts { stage.count_lost_goals(edit draft) }
    stages.push(stage)
  }

  Ration { bookings: bookings_for(trip, stages, drafts[0]), losses: drafts[0].losses }
}

// Rations a meal that a shop's gas would cook, but at risk. Each draft can take that risk, or use
// one of her canisters that avoids it, and can still cook the meals that it's booked for.
fn protect(stage: Stage, drafts: [Draft], meal: Size) -> List<Draft> {
  meals = stage.trip.legs[stage.leg].meals
  trials = stage.try_each_canister(drafts, meals[meal])
  id = MealId { leg: stage.leg, meal }
  var has_enough = Map<Held, Bool>(), branches = List<Draft>()
  for draft in drafts {
    ways = stage.ways_to_cook(draft, id, trials, held => {
      if not trials.cooks_in_cold(held) { return false }
      held.booking.meals.is_empty() or has_enough.get_or_insert_by(held, () => {
        gas = trials.entered.get(held.canister) else return false
        cooks_all(stage.trip, held.canister.kind, gas, held.booking.meals)
      })
    })

    branches.append(ways)
    branches.push(draft.with_meal_at_risk())
  }

  stage.most_promising(branches, meals[meal + 1..])
}

fn cooks_all(trip: Trip, kind: Size, gas: Gas, meals: [MealId]) -> Bool {
  var canister = Canister { kind, gas }
  for id in meals {
    canister.gas =
      gas_after(trip.gear, canister, trip.legs[id.leg].meals[id.meal]) else return false
  }

  true
}

// Books each of her canisters for the meals that it cooks in `best`, and for the goals it meets.
fn bookings_for(trip: Trip, stages: [Stage], best: Draft) -> List<Booking> {
  var bookings = best.held.map(held => Booking { meals: held.cooked })
  if stages.all(stage => stage.goals.from_pack.is_empty()) { return bookings }

  // This goes backward, since what's saved for a later leg is also there for the earlier ones.
  for leg, at_end in reverse leg_ends(trip, stages, best) {
    save_reserve(stages[leg], at_end, edit bookings)
  }

  bookings
}

// Cooks the meals of `finished` again, to find the gas that it had at the end of each leg.
fn leg_ends(trip: Trip, stages: [Stage], finished: Draft) -> List<Draft> {
  var draft = Draft(trip), ends = List<Draft>()
  for leg, stage in stages {
    for meal in 0..trip.legs[leg].meals.size {
      id = MealId { leg, meal }
      index = finished.held.find_where(held => held.cooked.has(id)) else continue
      just_that = Draft { ..draft, held: [draft.held[index]] }
      trials = stage.try_each_canister([just_that], trip.legs[leg].meals[meal])
      stage.cook(edit draft, index, id, trials)
    }

    ends.push(draft)
  }

  ends
}

// Saves just enough of her canisters for the goals that they meet, as they are `at_end` of the leg.
// The rest stay free to cook, or she'd leave them behind and buy weaker gas in their place.
fn save_reserve(stage: Stage, at_end: Draft, edit bookings: List<Booking>) {
  met = stage.goals.from_pack.filter(goal => stage.holds_reserve_for(at_end, goal))

  // It's best to free those that have no meals, and of those the ones with the most gas.
  in_order = List
    .filled_by(bookings.size, i => Size(i))
    .filter(i => not bookings[i].lasts_past(stage.leg))
    .sorted_by(i => (not bookings[i].meals.is_empty(), -at_end.held[i].canister.gas.total()))
  var saved = at_end
  for i in in_order {
    var rest = saved
    rest.held.retain(held => held.source != at_end.held[i].source)
    if met.all(goal => stage.holds_reserve_for(rest, goal)) {
      saved = rest
    } else {
      bookings[i].free_from_leg = stage.leg + 1
    }
  }
}
