// Follows a forecast's plan again, with each meal's air lower by its margin.
import ./burn { Burn, Gear, simulate_burn }
import ./forecast { Forecast, LegForecast }
import ./meal { Meal }
import ./pack { Attempt, Outcome, Pack }
import ./reserve { reserve_lights }
import ./trip { Leg, Trip }

pub data Risk {
  failure: Attempt,         // This is the planned canister in the cold spell's air.
  fallback: Burn,           // The cold may not come, so the same gas then burns in the entered air.
  first_degrees: Int,       // The meal is first lost when the air is this much lower.
  attempts: List<Attempt>,  // There's one for each usable canister, in the cold spell's air.
}

pub type ColdOutcome = not_tried | safe(Attempt) | at_risk(Risk)

// The packs hold the cold spell's own gas. There's an outcome for each meal.
pub data ColdLeg { start: Pack, outcomes: List<ColdOutcome>, end: Pack }

pub data ColdSpell { legs: List<ColdLeg> }

pub fn ColdSpell.meals_at_risk(self) -> Int {
  @legs.sum(leg => leg.outcomes.count(outcome => outcome is :at_risk(_)))
}

// Counts the meals for which the reserve wouldn't light.
pub fn ColdSpell.unlit_meals(self, trip: Trip) -> Int {
  var count = 0
  for i, leg in @legs {
    count += trip.legs[i].meals.count(
      meal => not reserve_lights(trip.gear, leg.end, meal.in_cold_spell())
    )
  }

  count
}

// Says that `outcome` is what the cold spell makes of a meal that the plan has as `planned`.
spec fn is_outcome(
  outcome: ColdOutcome,
  gear: Gear,
  pack: Pack,
  meal: Meal,
  planned: Outcome,
) -> Bool {
  opaque
  :cooked(chosen) = planned else return outcome is :not_tried
  match outcome {
    :not_tried => false
    :safe(attempt) =>
      attempt.slot == chosen.slot and pack.cooks_with(attempt, gear, meal.with_cold_air())
    :at_risk(risk) => risk.failure.slot == chosen.slot
      and pack.fails_with(risk.failure, gear, meal.with_cold_air())
      and risk.fallback.runs_its_course(gear, pack.slots[chosen.slot].canister, meal)
  }
}

spec fn after_meal(pack: Pack, outcome: ColdOutcome) -> Pack {
  match outcome {
    :not_tried => pack
    :safe(attempt) => pack.after_meal(:cooked(attempt))
    :at_risk(risk) => pack.with_gas(risk.failure.slot, risk.fallback.left)
  }
}

spec fn after_meals(start: Pack, outcomes: [ColdOutcome]) -> Pack {
  claim result.has_canisters_of(start)

  last = outcomes.last() else return start
  after_meal(after_meals(start, outcomes[..outcomes.size - 1]), last)
}

// Says that each of these outcomes is true of the pack as the meals before it left it.
spec fn are_outcomes(
  outcomes: [ColdOutcome],
  gear: Gear,
  start: Pack,
  leg: Leg,
  planned: LegForecast,
) -> Bool {
  outcomes.size <= min(leg.meals.size, planned.outcomes.size) and every i, outcome in outcomes {
    is_outcome(outcome, gear, after_meals(start, outcomes[..i]), leg.meals[i], planned.outcomes[i])
  }
}

spec fn ColdLeg.follows(self, gear: Gear, leg: Leg, planned: LegForecast, arrival: Pack) -> Bool {
  @start.is_resupplied_as(arrival, planned.start)
    and @outcomes.size == leg.meals.size
    and are_outcomes(@outcomes, gear, @start, leg, planned)
    and @end == after_meals(@start, @outcomes)
}

spec fn are_legs(legs: [ColdLeg], trip: Trip, forecast: Forecast) -> Bool {
  legs.size <= min(trip.legs.size, forecast.legs.size) and every i, leg in legs {
    arrival = if i == 0 { trip.pack } else { legs[i - 1].end }
    leg.follows(trip.gear, trip.legs[i], forecast.legs[i], arrival)
  }
}

// Says that this follows the forecast's plan, from the trip's own pack to its last meal.
pub spec fn ColdSpell.is_true_of(self, trip: Trip, forecast: Forecast) -> Bool {
  @legs.size == trip.legs.size and are_legs(@legs, trip, forecast)
}

// Says that the canister in `slot` cooks the meal in the cold, and leaves at least `reserve`.
spec fn cooks_in_cold(
  outcome: ColdOutcome,
  gear: Gear,
  pack: Pack,
  meal: Meal,
  slot: Size,
  reserve: Int,
) -> Bool {
  outcome is :safe(attempt)
    and pack.slots.get(slot) is some(planned)
    and attempt.burn.lasts(gear, planned.canister, meal.with_cold_air())
    and after_meal(pack, outcome).exact_usable_gas() >= reserve
}

// If no meal is at risk, each one that she was promised is cooked in the cold on its planned
// canister, from what the cold has left in it, and the whole reserve is still there afterward.
pub proof fn no_risk_means_every_meal(
  spell: ColdSpell,
  trip: Trip,
  forecast: Forecast,
  leg: Size,
  at: Size,
) {
  require forecast.is_true_of(trip), spell.is_true_of(trip, forecast), spell.meals_at_risk() == 0
  require leg < trip.legs.size, at < trip.legs[leg].meals.size

  spec cold = spell.legs[leg]
  spec pack = after_meals(cold.start, cold.outcomes[..at])
  spec meal = trip.legs[leg].meals[at]
  claim if forecast.legs[leg].outcomes[at] is :cooked(promised) {
    cooks_in_cold(cold.outcomes[at], trip.gear, pack, meal, promised.slot, trip.pack.reserve)
  }

  prove cold.outcomes[at] is not :at_risk(_)
  prove is_outcome(cold.outcomes[at], trip.gear, pack, meal, forecast.legs[leg].outcomes[at])
}

// For a canister that fails at the meal's margin, returns the fewest degrees that make it fail.
fn degrees_to_fail(gear: Gear, pack: Pack, meal: Meal, slot: Size) -> Int {
  for degrees in 0..meal.colder_c {
    if not pack.attempt(gear, meal.colder_by(degrees), slot).is_cooked() { return degrees }
  }

  meal.colder_c
}

fn follow_meal(gear: Gear, edit pack: Pack, meal: Meal, planned: Outcome) -> ColdOutcome {
  proved require if planned is :cooked(chosen) { pack.slots.get(chosen.slot)?.status == :usable }
  claim is_outcome(result, gear, old pack, meal, planned)
  claim pack == after_meal(old pack, result) and pack.has_canisters_of(old pack)

  :cooked(chosen) = planned else return :not_tried
  attempt = pack.attempt(gear, meal.in_cold_spell(), chosen.slot)
  if attempt.is_cooked() {
    pack.drain(chosen.slot, attempt.burn.last().state.gas)
    return :safe(attempt)
  }

  risk = Risk {
    failure: attempt,
    fallback: simulate_burn(gear, pack.slots[chosen.slot].canister, meal),
    first_degrees: degrees_to_fail(gear, pack, meal, chosen.slot),
    attempts: pack.attempts(gear, meal.in_cold_spell()),
  }

  pack.drain(chosen.slot, risk.fallback.left)
  :at_risk(risk)
}

fn follow_leg(gear: Gear, leg: Leg, planned: LegForecast, arrival: Pack) -> ColdLeg {
  proved require planned.follows_rules(gear, leg)
  claim result.follows(gear, leg, planned, arrival)

  start = arrival.resupplied_as(planned.start)
  var pack = start, outcomes = List<ColdOutcome>()
  for i, meal in leg.meals {
    invariant outcomes.size == i and are_outcomes(outcomes, gear, start, leg, planned)
    invariant pack == after_meals(start, outcomes) and pack.has_canisters_of(planned.start)

    outcomes.push(follow_meal(gear, edit pack, meal, planned.outcomes[i]))
  }

  ColdLeg { start, outcomes, end: pack }
}

pub fn follow_cold_spell(trip: Trip, forecast: Forecast) -> ColdSpell {
  proved require forecast.is_true_of(trip)
  claim result.is_true_of(trip, forecast)

  var legs = List<ColdLeg>()
  for i, leg in trip.legs {
    legs.push(follow_leg(trip.gear, leg, forecast.legs[i], legs.last()?.end else trip.pack))
  }

  ColdSpell { legs }
}
