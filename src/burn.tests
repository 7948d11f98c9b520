import ./samples { blend, butane, full, sample_gear, propane, summer, tea, winter }

fn ending(canister: Canister, meal: Meal) -> Ending {
  simulate_burn(sample_gear, canister, meal).ending
}

test "an insulated canister of one fuel matches the answer by hand" {
  var insulated = copy sample_gear
  insulated.kinds[summer].air_warming_w_k = 0.0
  burn = simulate_burn(insulated, full(summer), tea(500.0, 35.0))
  end = burn.last().state
  grams = 209_300.0 / (45_700.0 * 0.6)
  expect burn.ending == :ready
  expect to_grams(end.gas.total()).is_near(100.0 - grams, 0.001)
  expect end.seconds.is_near(grams / 3.0 * 60.0, 0.1)

  // This is the integral of 385 dm / (47 + 2.3 m).
  expect end.canister_c.is_near(35.0 - 385.0 / 2.3 * (277.0 / (277.0 - 2.3 * grams)).ln(), 0.01)
}

test "a full canister of butane gives no flame in a frost, except in thin air" {
  burn = simulate_burn(sample_gear, full(summer), tea(200.0, -1.0))
  expect burn.ending == :low_pressure and burn.readings.size == 1
  expect ending(full(summer), tea(200.0, -1.0, 4500)) == :ready
}

test "a flame that lights can still chill itself out before the water is ready" {
  burn = simulate_burn(sample_gear, full(summer), tea(1000.0, 8.0))
  expect burn.ending == :low_pressure and burn.last().state.pot_j > 0.0
  expect ending(full(summer), tea(100.0, 8.0)) == :ready
}

test "a canister that was kept warm cooks where a cold one can't" {
  expect ending(full(summer), Meal { ..tea(300.0, -5.0), canister_c: 25.0 }) == :ready
}

test "butane lights a few degrees above its boiling point, and an empty canister never does" {
  expect sample_gear.lighting(full(summer), 0) == :down_to(4)
  expect sample_gear.lighting(full(summer), 3000) == :down_to(-4)
  expect sample_gear.lighting(Canister { kind: summer, gas: blend(0.0, 0.0) }, 0) == :empty
}

test "nothing is known of a blend whose fuels have no temperature in common" {
  var gear = copy sample_gear
  gear.fuels[0].vapor_pressure_c_kpa = [(-50.0, 70.6), (-20.0, 244.5)]
  gear.fuels[1].vapor_pressure_c_kpa = [(0.0, 103.2), (20.0, 207.7)]
  expect gear.lighting(full(winter), 0) == :unknown
}

test "a meal whose gas would round to nothing still ends" {
  expect ending(full(summer), tea(5e-324, 20.0)) == :ready
}

test "the gas can run out" {
  grams = each(0.0, 0.000001, 2.0)
  expect ending(Canister { kind: summer, gas: blend(0.0, grams) }, tea(500.0, 30.0)) == :out_of_gas
}

test "a burn that leaves the vapor pressure data isn't counted" {
  expect ending(Canister { kind: winter, gas: blend(100.0, 0.0) }, tea(500.0, -49.0, 9000))
    == :outside_data
  hot = Gear { ..sample_gear, stove: Stove { ..sample_gear.stove, heat_to_canister_percent: 5.0 } }
  expect simulate_burn(hot, full(winter), tea(1000.0, 30.0)).ending == :outside_data
}

type Amount = Int where 5 <= it <= 50
type Air = Int where -25 <= it <= 25
type Cups = Int where 1 <= it <= 6
type Height = Int where 0 <= it <= 5000

test "a burning canister stays colder than the air, and loses propane first" (
  propane_g: Amount,
  butane_g: Amount,
  air_c: Air,
  cups: Cups,
) {
  canister = Canister { kind: winter, gas: blend(F64(propane_g), F64(butane_g)) }
  readings = simulate_burn(sample_gear, canister, tea(F64(cups) * 250.0, F64(air_c))).readings
  for i in 1..readings.size {
    before = readings[i - 1].state.gas
    after = readings[i].state.gas
    expect readings[i].state.canister_c < F64(air_c)
    expect readings[i].kpa < readings[0].kpa
    expect after.by_fuel[0] * before.total() < before.by_fuel[0] * after.total()
  }
}

// The proof takes the vapor's shares on trust, and says nothing of how rounding adds up.
test "no step burns over a 2,000th of a canister, and the pot gets 60% of all the heat" (
  propane_g: Amount,
  butane_g: Amount,
  air_c: Air,
  cups: Cups,
) {
  canister = Canister { kind: winter, gas: blend(F64(propane_g), F64(butane_g)) }
  meal = tea(F64(cups) * 250.0, F64(air_c))
  readings = simulate_burn(sample_gear, canister, meal).readings
  for i in 1..readings.size {
    state = readings[i].state

    // Each of the two fuels is rounded up to a whole microgram.
    expect 0 < readings[i - 1].state.gas.total() - state.gas.total() <= 50_002
    flame_j = (F64(propane_g) - to_grams(state.gas.by_fuel[0])) * 46_300.0
      + (F64(butane_g) - to_grams(state.gas.by_fuel[1])) * 45_700.0
    expect state.pot_j.is_near(0.6 * flame_j, 0.001)
    expect state.pot_j < meal.heat_needed_j() + 0.1
  }
}

data ModelBurn { propane_g: F64, butane_g: F64, celsius: F64, pot_j: F64, kpa: F64 }

// The same physics, worked out in moles and in small steps of time. It only shares the lookup of a
// pure fuel's pressure, and the air's.
fn model(propane_g: F64, butane_g: F64, meal: Meal, feedback: F64, seconds: F64) -> ModelBurn {
  var a = propane_g / 44.1, b = butane_g / 58.1, celsius: F64 = meal.air_c, pot_j = 0.0, kpa = 0.0
  tick = seconds / 5000.0
  for _ in 0..5000 {
    a_kpa = a / (a + b) * (propane.vapor_kpa(celsius) else panic("inside the data"))
    b_kpa = b / (a + b) * (butane.vapor_kpa(celsius) else panic("inside the data"))
    kpa = a_kpa + b_kpa - air_kpa(meal.altitude_m)
    if kpa <= 0.0 { break }
    y = a_kpa / (a_kpa + b_kpa)
    grams = tick * 0.05 * if kpa > 100.0 { 1.0 } else { kpa.sqrt() / 10.0 }
    moles = grams / (y * 44.1 + (1.0 - y) * 58.1)
    flame_j = moles * (y * 44.1 * 46_300.0 + (1.0 - y) * 58.1 * 45_700.0)
    boiling_j = moles * (y * 44.1 * 375.0 + (1.0 - y) * 58.1 * 385.0)
    celsius += (flame_j * feedback / 100.0 + 0.3 * tick * (meal.air_c - celsius) - boiling_j)
      / (110.0 * 0.47 + a * 44.1 * 2.5 + b * 58.1 * 2.3)
    a -= moles * y
    b -= moles * (1.0 - y)
    pot_j += flame_j * 0.6
  }

  ModelBurn { propane_g: a * 44.1, butane_g: b * 58.1, celsius, pot_j, kpa }
}

test "a burn matches a model that steps through time" (
  propane_g: Amount,
  butane_g: Amount,
  air_c: Air,
  cups: Cups,
  altitude_m: Height,
  has_feedback: Bool,
) {
  feedback = if has_feedback { 0.3 } else { 0.0 }
  stove = Stove { ..sample_gear.stove, heat_to_canister_percent: feedback }
  canister = Canister { kind: winter, gas: blend(F64(propane_g), F64(butane_g)) }
  meal = tea(F64(cups) * 250.0, F64(air_c), altitude_m)
  burn = simulate_burn(Gear { ..sample_gear, stove }, canister, meal)
  end = burn.last().state
  expected = model(F64(propane_g), F64(butane_g), meal, feedback, end.seconds)
  expect to_grams(end.gas.by_fuel[0]).is_near(expected.propane_g, 0.05)
  expect to_grams(end.gas.by_fuel[1]).is_near(expected.butane_g, 0.05)
  expect end.canister_c.is_near(expected.celsius, 0.25)
  expect end.pot_j.is_near(expected.pot_j, 1500.0)
  expect burn.last().kpa.is_near(expected.kpa, 1.5)
}
