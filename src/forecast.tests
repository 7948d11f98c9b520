import ./samples { leg_with, summer, tea, trip_with, usable, winter }

test "a canister's blend carries over a stop, and a purchase arrives full" {
  legs = [leg_with(none, [tea(500.0, 20.0)]), leg_with([winter], [tea(500.0, -5.0)])]
  trip = trip_with([summer], 0, legs)
  forecast = follow(trip, [LegPlan { suggestions: [0] }, LegPlan { buy: [0], suggestions: [1] }])
  expect forecast.missed_meals() == 0
  expect forecast.legs[1].bought() == [usable(winter)]
  expect forecast.legs[0].end.slots[0] != usable(summer)
  expect forecast.legs[1].end.slots[0] == forecast.legs[0].end.slots[0]
}

test "nothing is bought or left behind without a stop, whatever the plan says" {
  legs = [leg_with(none, [tea(500.0, -5.0)])]
  trip = trip_with([summer], 0, legs)
  forecast = follow(trip, [LegPlan { buy: [0], leave: [0], suggestions: [none] }])
  expect forecast.missed_meals() == 1
  expect forecast.legs[0].end == trip.pack
}
