import ./canister { Canister }
import ./forecast { LegPlan, follow }
import ./meal { Margin }
import ./pack { Slot }
import ./samples {
  blend, large, leg_with, summer, tea, trip_with_pack, usable, winter, with_margin,
}

const snow = Meal { ..tea(0.0, -1.0), snow_to_melt_g: 500.0 }

fn follow_both(pack: Pack, legs: [Leg], plans: [LegPlan], margin: Margin) -> (Forecast, ColdSpell) {
  trip = with_margin(trip_with_pack(pack, legs), margin)
  forecast = follow(trip, plans)
  (forecast, follow_cold_spell(trip, forecast))
}

// Plans each meal for the first canister.
fn one_leg(pack: Pack, meals: [Meal], margin: Margin) -> (LegForecast, ColdLeg) {
  plan = LegPlan { suggestions: List.filled(meals.size, 0) }
  (forecast, spell) = follow_both(pack, [leg_with(none, meals)], [plan], margin)
  (forecast.legs[0], spell.legs[0])
}

test "the cold spell keeps to the planned canister, and doesn't try a meal that the plan misses" {
  meals = [tea(500.0, 25.0), tea(500.0, -40.0), tea(100.0, 8.0)]
  (_, cold) = one_leg(Pack([usable(summer), usable(winter)], 0), meals, 5)
  expect cold.outcomes is [:safe(_), :not_tried, :at_risk(_)]
  expect cold.end.slots[1] == usable(winter)
}

test "a canister that she warms starts just as warm in a cold spell" {
  (_, cold) = one_leg(Pack([usable(summer)], 0), [Meal { ..tea(100.0, 8.0), canister_c: 8.0 }], 5)
  expect cold.outcomes is [:safe(_)]
}

test "a meal at risk burns what it would in the entered air" {
  (entered, cold) = one_leg(Pack([usable(winter)], 0), [snow], 30)
  expect cold.outcomes is [:at_risk(_)] and cold.end == entered.end
}

test "colder snow may use all but the reserve, and not a microgram more" {
  left = one_leg(Pack([usable(winter)], 0), [snow], 5).1.end.usable_gas()
  expect one_leg(Pack([usable(winter)], left), [snow], 5).1.outcomes is [:safe(_)]
  expect one_leg(Pack([usable(winter)], left + 1), [snow], 5).1.outcomes is [:at_risk(_)]
}

test "a canister that runs out in the entered air is left with nothing" {
  low = Slot { canister: Canister { kind: winter, gas: blend(12.2, 0.0) }, status: :usable }
  warmed = Meal { ..snow, canister_c: 20.0 }
  (entered, cold) = one_leg(Pack([low], 0), [warmed, warmed], 10)
  expect cold.outcomes is [:safe(_), :at_risk(_)]
  expect entered.end.usable_gas() > 0 and cold.end.usable_gas() == 0
}

test "the cold spell's gas carries over a stop, where she buys and leaves the same canisters" {
  legs = [leg_with(none, [snow]), leg_with([summer], [])]
  plans = [LegPlan { suggestions: [0] }, LegPlan { buy: [0], leave: [1] }]
  slots: List<Slot> = [usable(winter), usable(large)]
  reserve = follow_both(Pack(slots, 0), legs, plans, 5).0.legs[1].end.usable_gas()
  (_, spell) = follow_both(Pack(slots, reserve), legs, plans, 5)
  expect spell.legs[1].end.slots
    == [spell.legs[0].end.slots[0], Slot { ..usable(large), status: :left_behind }, usable(summer)]
  expect spell.legs[1].end.usable_gas() < reserve
}
