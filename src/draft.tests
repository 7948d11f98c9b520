import ./samples { blend, large, leg_with, summer, tea, trip_with, winter }

// Each leg lasts one day.
fn three_legs() -> Trip {
  meals = [tea(500.0, 20.0)]
  legs = [leg_with(none, meals), leg_with([summer, winter], meals), leg_with([summer], meals)]
  trip_with([large], 0, legs)
}

test "each kind is offered from the last stop that sold it" {
  expect offers(three_legs(), 0).is_empty()
  expect offers(three_legs(), 2).map(offer => (offer.canister.kind, offer.next_leg))
    == [(summer, 2), (winter, 1)]
}

test "a canister is charged once for each day since it was bought" {
  trip = three_legs()
  var draft = Draft(trip)
  expect draft.gram_days == 380
  index = draft.buy(offers(trip, 2)[1])
  draft.carry(trip, 2, index)
  draft.carry(trip, 2, index)
  expect draft.gram_days == 380 + 2 * 210
  expect draft.gas_carried_on(2) == 100_000_000
}

test "a plan numbers canisters as they're bought, and leaves them when they're done with" {
  trip = three_legs()
  var draft = Draft(trip)
  for offer in offers(trip, 2) {
    index = draft.buy(offer)
    draft.carry(trip, 2, index)
  }

  draft.cook(1, MealId { leg: 2, meal: 0 }, blend(0.0, 90.0))
  draft.retire_where(held => held.canister.kind == large)
  expect draft.to_plans(trip) == [
    LegPlan { suggestions: [none] },
    LegPlan { buy: [1], leave: [0], suggestions: [none] },
    LegPlan { buy: [0], suggestions: [2] },
  ]
}
