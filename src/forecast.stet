// Follows a plan through the hike, and says what happens. The rules hold for any plan, so nothing
// here trusts the planner.
import ./burn { Gear }
import ./pack { Outcome, Pack, Slot }
import ./reserve { reserve_lights }
import ./trip { Leg, Trip }

pub data LegPlan {
  buy: List<Size> = [],           // These are positions in what the stop sells.
  leave: List<Size> = [],         // These are slots.
  suggestions: List<Size?> = [],  // There's a slot, or none, for each meal.
}

// `start` is the pack as she leaves the stop. There's an outcome for each meal.
pub data LegForecast { arrival: Pack, start: Pack, outcomes: List<Outcome>, end: Pack }

pub data Forecast { legs: List<LegForecast> }

pub fn LegForecast.bought(self) -> [Slot] { @start.slots[@arrival.slots.size..] }

// Returns a pack in which just the canisters that she leaves at this leg's stop are usable. It has
// no reserve, since that stays in the pack that she carries.
pub fn LegForecast.left_at_stop(self) -> Pack {
  claim result.reserve == 0 and result.slots.size == @arrival.slots.size
  claim every i, slot in result.slots {
    slot.canister == @arrival.slots[i].canister
      and (slot.status is :usable)
        == (@arrival.slots[i].status is :usable and @start.slots.get(i)?.status == :left_behind)
  }

  slots = List.filled_by(@arrival.slots.size, i => {
    is_left = @arrival.slots[i].status is :usable and @start.slots[i].status is :left_behind
    Slot { ..@arrival.slots[i], status: if is_left { :usable } else { :left_behind } }
  })

  Pack(slots, 0)
}

pub fn Forecast.missed_meals(self) -> Int {
  @legs.sum(leg => leg.outcomes.count(outcome => outcome is :missed(_)))
}

// Counts the meals for which the reserve wouldn't light.
pub fn Forecast.unlit_meals(self, trip: Trip) -> Int {
  var count = 0
  for i, leg in @legs {
    count += trip.legs[i].meals.count(meal => not reserve_lights(trip.gear, leg.end, meal))
  }

  count
}

// Says that each canister that `after` has gained is a full one, of a kind that's sold at the stop.
spec fn is_bought_at_stop(gear: Gear, leg: Leg, before: Pack, after: Pack) -> Bool {
  every i in before.slots.size..after.slots.size {
    canister = after.slots[i].canister
    leg.stop is some(stop)
      and stop.sells.has(canister.kind)
      and gear.kinds.get(canister.kind)?.full == canister.gas
  }
}

// Says that each canister that she already had is as it was, but for being left behind at a stop.
spec fn is_only_left_at_stop(leg: Leg, before: Pack, after: Pack) -> Bool {
  after.slots.size >= before.slots.size and every i, slot in before.slots {
    after.slots[i] == slot
      or (leg.stop is not none and after.slots[i] == Slot { ..slot, status: :left_behind })
  }
}

// Says that each of these outcomes is true of the pack as the meals before it left it.
spec fn are_outcomes_of(gear: Gear, leg: Leg, start: Pack, outcomes: [Outcome]) -> Bool {
  outcomes.size <= leg.meals.size and every i, outcome in outcomes {
    start.after_meals(outcomes[..i]).gives(outcome, gear, leg.meals[i])
  }
}

pub spec fn LegForecast.follows_rules(self, gear: Gear, leg: Leg) -> Bool {
  is_bought_at_stop(gear, leg, @arrival, @start)
    and is_only_left_at_stop(leg, @arrival, @start)
    and @end.slots.map(slot => slot.status) == @start.slots.map(slot => slot.status)
    and @outcomes.size == leg.meals.size
    and are_outcomes_of(gear, leg, @start, @outcomes)
    and @end == @start.after_meals(@outcomes)
    and @start.keeps_reserve_of(@arrival)
    and @end.keeps_reserve_of(@start)
}

// Says that, however much later it is, neither burned gas nor a canister that she left is back.
spec fn nothing_comes_back(legs: [LegForecast]) -> Bool {
  every j, later in legs {
    later.end.descends_from(later.start)
      and every earlier in legs[..j] { later.start.descends_from(earlier.end) }
  }
}

// Says that the forecast keeps all the rules, from the trip's own pack to its last meal.
pub spec fn Forecast.is_true_of(self, trip: Trip) -> Bool {
  @legs.size == trip.legs.size and nothing_comes_back(@legs) and every i, leg in @legs {
    leg.follows_rules(trip.gear, trip.legs[i])
      and leg.end.keeps_reserve_of(trip.pack)
      and leg.arrival == if i == 0 { trip.pack } else { @legs[i - 1].end }
  }
}

fn resupply(gear: Gear, leg: Leg, plan: LegPlan, arrival: Pack) -> Pack {
  claim result.keeps_reserve_of(arrival) and is_only_left_at_stop(leg, arrival, result)
  claim is_bought_at_stop(gear, leg, arrival, result)

  stop = leg.stop else return arrival
  var pack = arrival
  for position in plan.buy { pack.buy(gear, stop.sells[position]) }

  for slot in plan.leave { pack.leave(slot) }

  pack
}

fn follow_leg(gear: Gear, leg: Leg, plan: LegPlan, arrival: Pack) -> LegForecast {
  claim result.arrival == arrival and result.follows_rules(gear, leg)
  claim result.start.descends_from(arrival) and result.end.descends_from(result.start)

  start = resupply(gear, leg, plan, arrival)
  var pack = start, outcomes = List<Outcome>()
  for i, meal in leg.meals {
    invariant outcomes.size == i and are_outcomes_of(gear, leg, start, outcomes)
    invariant pack == start.after_meals(outcomes)

    outcomes.push(pack.cook(gear, meal, plan.suggestions[i]))
  }

  LegForecast { arrival, start, outcomes, end: pack }
}

pub fn follow(trip: Trip, plans: [LegPlan]) -> Forecast {
  claim result.is_true_of(trip)

  var legs = List<LegForecast>()
  for at, next in trip.legs {
    invariant legs.size == at
    invariant nothing_comes_back(legs)
    invariant every leg in legs { legs[at - 1].end.descends_from(leg.end) }
    invariant every i, leg in legs {
      leg.follows_rules(trip.gear, trip.legs[i])
        and leg.end.keeps_reserve_of(trip.pack)
        and leg.arrival == if i == 0 { trip.pack } else { legs[i - 1].end }
    }

    legs.push(follow_leg(trip.gear, next, plans[at], legs.last()?.end else trip.pack))
  }

  Forecast { legs }
}
