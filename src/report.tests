import ./burn { Ending, Reading, simulate_burn }
import ./canister { Canister }
import ./forecast { LegPlan, follow }
import ./pack { Slot }
import ./samples { blend, leg_with, sample_gear, summer, tea, trip_with_pack, usable, winter }

// Describes a burn that starts at 20 °C, and ends at -3 °C with this share of the heat delivered.
fn verdict_on(ending: Ending, heat_share: F64) -> Text {
  meal = tea(500.0, 20.0)
  lit = State { seconds: 0.0, pot_j: 0.0, canister_c: 20.0, gas: blend(0.0, 50.0) }
  end = State { ..lit, seconds: 125.0, pot_j: heat_share * meal.heat_needed_j(), canister_c: -3.0 }
  readings = [Reading { state: lit, kpa: 100.0 }, Reading { state: end, kpa: 14.0 }]
  burn = Burn { readings, ending, left: end.gas }
  verdict(Attempt { slot: 0, burn, needs_reserve: false }, meal)
}

test verdict_on {
  :ready, 1.0          => "has the water ready after 2:05"
  :low_pressure, 0.305 => "loses pressure at -3 °C after 2:05, with 30% of the heat delivered"
  :low_pressure, 0.999 => "loses pressure at -3 °C after 2:05, with 99% of the heat delivered"
  :low_pressure, 1.0   => "loses pressure at -3 °C just before the water is ready"
  :out_of_gas, 0.305   => "runs out after 2:05, with 30% of the heat delivered"
  :outside_data, 1.0   => "leaves the vapor pressure data at -3 °C just before the water is ready"
}

// Makes a trip whose one meal is too cold for butane.
fn cold_trip(slots: List<Slot>, reserve: Int) -> (Trip, Forecast) {
  legs = [leg_with(none, [tea(500.0, -5.0)])]
  trip = trip_with_pack(Pack(slots, reserve), legs)
  (trip, follow(trip, [LegPlan { suggestions: [none] }]))
}

test "a pack that holds just the reserve isn't short of it" {
  (trip, forecast) = cold_trip([usable(summer)], 100_000_000)
  expect describe(trip, forecast)
    .ends_with("Of that, 100.0 g is the reserve\n  The reserve wouldn't light for day 1, tea\n")
}

test "the end of the data isn't given as the temperature at which a canister stops lighting" {
  // Winter gas lights down to -24 °C, and summer gas down to 4 °C.
  (kind, points, says) = each(
    (winter, (2, 5), "lights at 0 °C, where the data ends"),
    (summer, (0, 3), "won't light at 0 °C, where the data ends"),
  )
  var gear = copy sample_gear
  for edit fuel in gear.fuels {
    fuel.vapor_pressure_c_kpa = copy fuel.vapor_pressure_c_kpa[points.0..points.1]
  }

  expect describe_end(gear, leg_with(none, []), Pack([usable(kind)], 0)).ends_with("  {says}\n")
}

test "the steps of a missed meal show each canister that she may use" {
  empty = Slot { canister: Canister { kind: summer, gas: blend(0.0, 0.0) }, status: :usable }
  spare = Slot { ..usable(summer), status: :spare }
  (trip, forecast) = cold_trip([empty, spare, usable(summer)], 0)
  expect describe_steps(trip, forecast, 1) == """
    Day 1, tea: #1 summer is empty

    Day 1, tea: #3 summer has 100.0 g of gas, but too little pressure to light
      Time  Heat  Pressure  Canister  Gas left  Blend
      0:00    0%   -16 kPa     -5 °C   100.0 g  100% butane

    """
}
