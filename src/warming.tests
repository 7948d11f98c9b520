import ./canister { Canister }
import ./forecast { LegPlan, follow }
import ./pack { Slot, Status }
import ./samples {
  blend, leg_with, sample_gear, summer, tea, trip_with, trip_with_pack, usable, winter,
}

const frosty_tea = tea(500.0, -10.0)

const stronger = Slot {
  canister: Canister { kind: winter, gas: blend(3.0, 97.0) },
  status: :usable,
}

fn warming_for(slots: List<Slot>, reserve: Int = 0) -> Warming? {
  least_warming(sample_gear, Pack(slots, reserve), frosty_tea)
}

test "the lowest temperature wins, and then the lowest number" {
  expect warming_for([usable(summer), stronger, stronger])?.slot == 1
}

test "she isn't told to warm a spare, or a canister that she left behind" {
  other = Slot { ..usable(winter), status: each(Status.spare, Status.left_behind) }
  expect warming_for([other]) is none
  expect warming_for([other, usable(summer)])?.slot == 1
}

test "a warmed canister may burn all but the reserve, and not a microgram more" {
  warming = warming_for([usable(summer)]) else panic("warm butane cooks it")
  var pack = Pack([usable(summer)], 0)
  _ = pack.cook(sample_gear, Meal { ..frosty_tea, canister_c: F64(warming.celsius) }, 0)
  expect warming_for([usable(summer)], pack.usable_gas()) == warming
  expect warming_for([usable(summer)], pack.usable_gas() + 1) is none
}

test "only whole degrees above the canister's start are tried, up to 35 °C" {
  // Winter gas cooks this at any of these temperatures.
  (start_c, celsius) = each((-5.5, some(-5)), (-5.0, some(-4)), (34.9, some(35)), (35.0, none))
  meal = Meal { ..frosty_tea, canister_c: start_c }
  expect least_warming(sample_gear, Pack([usable(winter)], 0), meal)?.celsius == celsius
}

test "she isn't given a temperature that the file would be refused for" {
  // Summer gas has no propane, and needs to be above 0 °C.
  var gear = copy sample_gear
  gear.fuels[0].vapor_pressure_c_kpa = [(-50.0, 70.6), (0.0, 474.5)]
  expect least_warming(gear, Pack([usable(summer)], 0), frosty_tea) is none
}

test "a temperature is found even if a warmer burn would leave the data" {
  var gear = copy sample_gear
  gear.stove.heat_to_canister_percent = 2.0
  pack = Pack([usable(summer)], 0)
  expect pack.attempt(gear, Meal { ..frosty_tea, canister_c: 35.0 }, 0).burn.ending == :outside_data
  expect least_warming(gear, pack, frosty_tea) == Warming { slot: 0, celsius: 4 }
}

test "each missed meal goes by the gas that's left at that meal" {
  leg = leg_with(none, [frosty_tea, frosty_tea, tea(3000.0, 30.0), frosty_tea])
  trip = trip_with([summer], 0, [leg])
  forecast = follow(trip, [LegPlan { suggestions: [none, none, none, none] }]).legs[0]
  full = least_warming(sample_gear, forecast.start, frosty_tea)
  used = least_warming(sample_gear, forecast.end, frosty_tea)
  expect full != used
  expect find_warmings(sample_gear, leg, forecast) == [full, full, none, used]
}

// Returns each leg's warming for one frosty meal, if she leaves these slots at the first stop.
fn warmings_after_leaving(slots: List<Slot>, leave: List<Size>, reserve: Int) -> List<Warming?> {
  legs = List.filled(2, leg_with([], [frosty_tea]))
  trip = trip_with_pack(Pack(slots, reserve), legs)
  plans = [LegPlan { leave, suggestions: [none] }, LegPlan { suggestions: [none] }]
  follow(trip, plans).legs.map(forecast => find_warmings(sample_gear, legs[0], forecast)[0])
}

test "a canister that she leaves is only tried on the leg from that stop" {
  expect warmings_after_leaving([usable(summer), stronger, stronger], [0, 1, 2], 0)
    == [warming_for([usable(summer), stronger]), none]
}

test "her pack comes first, unless it would have to burn the reserve" {
  (reserve, slot) = each((0, 0), (100_000_000, 1))
  expect warmings_after_leaving([usable(summer), stronger], [1], reserve)[0]?.slot == slot
}
