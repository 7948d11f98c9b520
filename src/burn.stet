// Steps one canister's pressure, temperature and blend through one meal.
import ./canister { Canister, Kind }
import ./fuel { Fuel, Kilopascals }
import ./gas { Gas, Vapor, to_grams }
import ./meal { Altitude, Meal, air_kpa }

const steel_j_g_k = 0.47
const max_safe_c = 50.0

pub type BurnRate = F64 where 0.01 <= it <= 100.0
pub type Efficiency = F64 where 1.0 <= it <= 100.0
pub type Feedback = F64 where 0.0 <= it <= 5.0

// A stove's pressures are measured above the air's.
pub data Stove {
  full_burn_g_min: BurnRate,
  full_burn_kpa: Kilopascals,
  min_kpa: Kilopascals,
  efficiency_percent: Efficiency,
  heat_to_canister_percent: Feedback = 0.0,
} where min_kpa <= full_burn_kpa, "min_kpa can't be above full_burn_kpa"

pub data Gear { fuels: List<Fuel>, kinds: List<Kind>, stove: Stove }

// Returns the weight of the canister and its gas, to the nearest gram.
pub fn Gear.weight_g(self, canister: Canister) -> Int {
  grams = @kinds[canister.kind].empty_g + to_grams(canister.gas.total())
  grams.round().to_int() else panic("a weight is finite")
}

// One moment of a burn.
pub data State { seconds: F64, pot_j: F64, canister_c: F64, gas: Gas }

// `kpa` is how far the canister's pressure is above the air's.
pub data Reading { state: State, kpa: F64 }

pub type Ending = ready | low_pressure | out_of_gas | outside_data

// There's a reading from when the stove is lit and one after each step, except where the canister
// is empty or its pressure isn't known. So `left` can be a step beyond the last reading.
pub data Burn { readings: List<Reading>, ending: Ending, left: Gas }

pub fn Burn.last(self) -> read Reading { @readings[@readings.size - 1] }

// Returns the canister's highest temperature, if that's too hot.
pub fn Burn.overheats_to(self) -> F64? {
  // No moment above 50 °C goes unreported, or is hotter than what's reported.
  claim every reading in @readings {
    if reading.state.canister_c > 50.0 { result is some(peak) and peak >= reading.state.canister_c }
  }

  claim if result is some(peak) {
    peak > 50.0 and any reading in @readings { reading.state.canister_c == peak }
  }

  var hottest: F64? = none
  for reading in @readings {
    if reading.state.canister_c > (hottest else max_safe_c) { hottest = reading.state.canister_c }
  }

  hottest
}

// Says that the canister is never above 50 °C, from the moment that it's lit.
pub spec fn Burn.stays_cool(self) -> Bool {
  not any reading in @readings { reading.state.canister_c > 50.0 }
}

// Says that there's gas, and that `kpa` is the pressure of this reading's own blend and
// temperature.
spec fn Reading.is_measured(self, gear: Gear, meal: Meal) -> Bool {
  @state.gas.total() > 0
    and @state.gas.vapor(gear.fuels, @state.canister_c) is some(vapor)
    and identical(@kpa, vapor.kpa - air_kpa(meal.altitude_m))
}

spec fn Reading.has_flame(self, gear: Gear) -> Bool { @kpa >= gear.stove.min_kpa }

spec fn Reading.is_ready(self, meal: Meal) -> Bool { @state.pot_j >= meal.heat_needed_j() }

// Returns the heat from burning the gas that `before` has and `after` doesn't.
spec fn heat_of_burning_j(fuels: [Fuel], before: Gas, after: Gas) -> F64 {
  fuel = fuels.last() else return 0.0
  at = fuels.size - 1
  micrograms = (before.by_fuel.get(at) else 0) - (after.by_fuel.get(at) else 0)
  heat_of_burning_j(fuels[..at], before, after)
    + F64(micrograms) / 1e6 * fuel.heating_value_kj_g * 1000.0
}

// Says that `next` is one step on. The step draws at most a 2,000th of a full canister, as vapor of
// this reading's blend, and the pot gains just the stove's share of the heat of what was burned.
spec fn Reading.leads_to(self, next: State, gear: Gear, canister: Canister, meal: Meal) -> Bool {
  opaque
  vapor = @state.gas.vapor(gear.fuels, @state.canister_c) else return false
  kind = gear.kinds.get(canister.kind) else return false
  to_finish = gear.micrograms_to_heat(vapor, meal.heat_needed_j() - @state.pot_j)
  flame_j = heat_of_burning_j(gear.fuels, @state.gas, next.gas)
  next.gas == @state.gas.without(vapor, min(F64(kind.full.total()) / 2000.0, to_finish))
    and identical(next.pot_j, @state.pot_j + flame_j * gear.stove.efficiency_percent / 100.0)
    and identical(next, @state.after_burning(next.gas, @kpa, gear, kind, meal.air_c))
}

// Says that this comes straight after `previous`, or is the moment of lighting if there's none.
spec fn State.comes_after(
  self,
  previous: Reading?,
  gear: Gear,
  canister: Canister,
  meal: Meal,
) -> Bool {
  lit = State { seconds: 0.0, pot_j: 0.0, canister_c: meal.lit_at_c(), gas: canister.gas }
  reading = previous else return identical(self, lit)
  reading.has_flame(gear)
    and not reading.is_ready(meal)
    and reading.leads_to(self, gear, canister, meal)
}

// Says that these readings start from the canister's own gas and an unheated pot, and skip no step.
spec fn are_steps(readings: [Reading], gear: Gear, canister: Canister, meal: Meal) -> Bool {
  every i, reading in readings {
    reading.is_measured(gear, meal)
      and reading.state.comes_after(readings.get(i - 1), gear, canister, meal)
  }
}

// Says that the canister has gas and a flame at every step, until the water is ready.
pub spec fn Burn.lasts(self, gear: Gear, canister: Canister, meal: Meal) -> Bool {
  are_steps(@readings, gear, canister, meal)
    and @readings.last() is some(last)
    and last.is_ready(meal)
    and every reading in @readings { reading.has_flame(gear) }
}

// Says that the burn can get no further than it does, and that its ending gives the true reason.
pub spec fn Burn.dies(self, gear: Gear, canister: Canister, meal: Meal) -> Bool {
  last = @readings.last()
  are_steps(@readings, gear, canister, meal) and match @ending {
    :ready => false
    :low_pressure => last is some(reading) and not reading.has_flame(gear)
    :out_of_gas => any next: State {
      next.comes_after(last, gear, canister, meal) and next.gas.total() == 0
    }
    :outside_data => any next: State {
      next.comes_after(last, gear, canister, meal)
        and next.gas.vapor(gear.fuels, next.canister_c) is none
    }
  }
}

// Says that the burn goes on until the water is ready or it dies, and that `left` is its gas then.
pub spec fn Burn.runs_its_course(self, gear: Gear, canister: Canister, meal: Meal) -> Bool {
  last = @readings.last()
  (@lasts(gear, canister, meal) or @dies(gear, canister, meal)) and match @ending {
    :ready | :low_pressure => last is some(reading) and @left == reading.state.gas
    :out_of_gas => @left.total() == 0
    :outside_data => any next: State {
      next.comes_after(last, gear, canister, meal) and @left == next.gas
    }
  }
}

proof fn steps_agree(
  a: [Reading],
  b: [Reading],
  at: Int,
  gear: Gear,
  canister: Canister,
  meal: Meal,
) {
  require are_steps(a, gear, canister, meal), are_steps(b, gear, canister, meal)
  require 0 <= at < min(a.size, b.size)
  claim identical(a[at], b[at])

  if at > 0 { steps_agree(a, b, at - 1, gear, canister, meal) }
}

// If one burn of a canister lasts, no other dies, ends with different gas or gets any hotter.
pub proof fn has_one_course(burn: Burn, other: Burn, gear: Gear, canister: Canister, meal: Meal) {
  require burn.lasts(gear, canister, meal)
  claim not other.dies(gear, canister, meal)
  claim if other.lasts(gear, canister, meal) { other.last().state.gas == burn.last().state.gas }
  claim if other.lasts(gear, canister, meal) and burn.stays_cool() { other.stays_cool() }

  spec common = min(burn.readings.size, other.readings.size)
  if common > 0 and are_steps(other.readings, gear, canister, meal) {
    steps_agree(burn.readings, other.readings, common - 1, gear, canister, meal)
    prove every i in 0..common { identical(burn.readings[i], other.readings[i]) }
  }
}

pub fn simulate_burn(gear: Gear, canister: Canister, meal: Meal) -> Burn {
  claim (result.ending is :ready) == result.lasts(gear, canister, meal)
  claim result.ending is :ready or result.dies(gear, canister, meal)
  claim result.runs_its_course(gear, canister, meal) and result.left.is_part_of(canister.gas)
  claim every reading in result.readings { reading.state.gas.is_part_of(canister.gas) }

  outside_kpa = air_kpa(meal.altitude_m)
  needed_j = meal.heat_needed_j()
  var state = State { seconds: 0.0, pot_j: 0.0, canister_c: meal.lit_at_c(), gas: canister.gas }
  var readings = List<Reading>()
  loop {
    invariant state.gas.is_part_of(canister.gas)
    invariant state.comes_after(readings.last(), gear, canister, meal)
    invariant are_steps(readings, gear, canister, meal)

    // So far no fuel has appeared.
    invariant every reading in readings { reading.state.gas.is_part_of(canister.gas) }

    // Nor has the flame gone out.
    invariant every reading in readings { reading.has_flame(gear) }

    if state.gas.total() == 0 {
      return Burn { readings, ending: :out_of_gas, left: state.gas }
    }

    vapor = state.gas.vapor(gear.fuels, state.canister_c)
      else return Burn { readings, ending: :outside_data, left: state.gas }
    kpa = vapor.kpa - outside_kpa
    readings.push(Reading { state, kpa })
    if not gear.stove.burns_at(kpa) {
      return Burn { readings, ending: :low_pressure, left: state.gas }
    }

    if state.pot_j >= needed_j { return Burn { readings, ending: :ready, left: state.gas } }

    kind = gear.kinds[canister.kind]
    draw = min(kind.step_micrograms(), gear.micrograms_to_heat(vapor, needed_j - state.pot_j))
    state = state.after_burning(state.gas.without(vapor, draw), kpa, gear, kind, meal.air_c)
  }
}

// Says whether the canister gives a flame at this temperature, or returns none outside the data.
fn Gear.lights_at(self, canister: Canister, altitude_m: Altitude, celsius: F64) -> Bool? {
  vapor = try canister.gas.vapor(@fuels, celsius)
  @stove.burns_at(vapor.kpa - air_kpa(altitude_m))
}

// Says whether the canister gives a flame at the start of the meal. The flame needn't last.
pub fn Gear.lights_for(self, canister: Canister, meal: Meal) -> Bool {
  @lights_at(canister, meal.altitude_m, meal.lit_at_c()) == true
}

// A canister is said to light for a meal just when its burn there begins with a flame.
pub proof fn lights_as_it_burns(burn: Burn, gear: Gear, canister: Canister, meal: Meal) {
  require burn.lasts(gear, canister, meal) or burn.dies(gear, canister, meal)
  claim if canister.gas.total() > 0 {
    gear.lights_for(canister, meal) == (burn.readings.first() is some(lit) and lit.has_flame(gear))
  }
}

// What the data says of the lowest whole temperature at which a canister gives a flame.
pub type Lighting =
  | down_to(Int)
  | at_coldest_known(Int)
  | not_at_warmest_known(Int)
  | unknown
  | empty

pub fn Gear.lighting(self, canister: Canister, altitude_m: Altitude) -> Lighting {
  // A limit is only given if the data shows that there's no flame a degree below it.
  claim match result {
    :down_to(limit) => @lights_at(canister, altitude_m, F64(limit)) == true
      and @lights_at(canister, altitude_m, F64(limit - 1)) == false
    :at_coldest_known(edge) => @lights_at(canister, altitude_m, F64(edge)) == true
    :not_at_warmest_known(edge) => @lights_at(canister, altitude_m, F64(edge)) == false
    :unknown | :empty => true
  }

  // Only an empty canister is written off at every temperature.
  claim (result is :empty) == (canister.gas.total() == 0)

  if canister.gas.total() == 0 { return :empty }
  var too_cold: Int? = none
  for celsius in -100..=100 {
    invariant if too_cold is some(known) { @lights_at(canister, altitude_m, F64(known)) == false }

    lights = @lights_at(canister, altitude_m, F64(celsius)) else continue
    if lights {
      return if too_cold == celsius - 1 { :down_to(celsius) } else { :at_coldest_known(celsius) }
    }

    too_cold = celsius
  }

  if too_cold is some(edge) { :not_at_warmest_known(edge) } else { :unknown }
}

fn Stove.burns_at(self, kpa: F64) -> Bool { kpa >= @min_kpa }

// Flow through a jet goes as the square root of the pressure, until the valve or regulator caps it.
fn Stove.grams_per_second(self, kpa: F64) -> F64 {
  @full_burn_g_min / 60.0 * min(kpa / @full_burn_kpa, 1.0).sqrt()
}

// Returns how much of this vapor has to be burned to put `pot_j` in the pot. It's at least one
// microgram, or a tiny amount of heat could round to none, and the burn would never end.
fn Gear.micrograms_to_heat(self, vapor: Vapor, pot_j: F64) -> F64 {
  var flame_j_g = 0.0
  for i, fuel in @fuels {
    flame_j_g += vapor.shares[i] * fuel.heating_value_kj_g * 1000.0
  }

  max(pot_j / (flame_j_g * @stove.efficiency_percent / 100.0) / to_grams(1), 1.0)
}

// Returns the state once the gas has burned down to `left`, at a pressure of `kpa`.
fn State.after_burning(
  self,
  take left: Gas,
  kpa: F64,
  gear: Gear,
  kind: Kind,
  air_c: F64,
) -> State {
  spec burned_j = heat_of_burning_j(gear.fuels, @gas, old left)
  claim result.gas == old left
  claim identical(result.pot_j, @pot_j + burned_j * gear.stove.efficiency_percent / 100.0)

  var grams = 0.0, flame_j = 0.0, evaporation_j = 0.0, capacity_j_k = kind.empty_g * steel_j_g_k
  for i, fuel in gear.fuels {
    invariant identical(flame_j, heat_of_burning_j(gear.fuels[..i], @gas, left))

    burned = to_grams(@gas.by_fuel[i] - left.by_fuel[i])
    grams += burned
    flame_j += burned * fuel.heating_value_kj_g * 1000.0
    evaporation_j += burned * fuel.latent_heat_j_g
    capacity_j_k += to_grams(left.by_fuel[i]) * fuel.specific_heat_j_g_k
  }

  seconds = grams / gear.stove.grams_per_second(kpa)
  air_j_k = kind.air_warming_w_k * seconds
  gained_j = flame_j * gear.stove.heat_to_canister_percent / 100.0
    + air_j_k * (air_c - @canister_c)
    - evaporation_j

  State {
    seconds: @seconds + seconds,
    pot_j: @pot_j + flame_j * gear.stove.efficiency_percent / 100.0,
    // Dividing by air_j_k too makes this a backward Euler step, which can't overshoot the air.
    canister_c: @canister_c + gained_j / (capacity_j_k + air_j_k),
    gas: left,
  }
}
