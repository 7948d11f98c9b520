// Reads a trip from JSON, and checks all that the other modules take for granted.
import json { Json }
import scan
import ./burn { Gear, Stove }
import ./canister { Canister, Conductance, Kind, ShellGrams }
import ./fuel { Celsius, Fuel, Name }
import ./gas { Gas, Grams, Micrograms, to_micrograms }
import ./meal { Altitude, Margin, Meal, WaterAmount, WaterCelsius }
import ./pack { Pack, Slot }
import ./trip { Leg, Stop, Trip }

pub data InvalidTrip { message: Text }

type Capacity = F64 where 10.0 <= it <= 20_000.0
type ExactGrams = Decimal(6)
type Hundredths = Decimal(2)
type Percent = Hundredths where 0 <= it <= 100

data TripEntry {
  fuels: List<Fuel>,
  canisters: List<KindEntry>,
  stove: Stove,
  reserve_g: Grams = 0.0,
  pack: List<PackEntry> = [],
  days: List<DayEntry>,
}

data KindEntry {
  name: Name,
  gas_g: Capacity,
  empty_g: ShellGrams,
  air_warming_w_k: Conductance = 0.3,
  blend_percent: Map<Text, Percent>,
}

data PackEntry { canister: Name, used: UsedEntry?, reserve: Bool = false }
data UsedEntry { gas_left_g: Grams, at_c: Celsius }
data StopEntry { name: Name, sells: List<Name> }

data DayEntry {
  altitude_m: Altitude,
  temperature_c: Celsius,
  colder_c: Margin?,
  resupply: StopEntry?,
  meals: List<MealEntry>,
}

data MealEntry {
  name: Name,
  water_ml: WaterAmount = 0.0,
  water_c: WaterCelsius = 5.0,
  snow_to_melt_g: WaterAmount = 0.0,
  snow_to_boil_g: WaterAmount = 0.0,
  altitude_m: Altitude?,
  temperature_c: Celsius?,
  canister_c: Celsius?,
}

TripEntry is Json

// `margin` is for the days that don't give their own.
pub fn parse(text: Str, margin: Margin = 0) -> Trip {
  entry = json.decode_strict<TripEntry>(text) catch e { fail invalid(with_line(e, text)) }
  check_names("fuel", entry.fuels.map(fuel => fuel.name))
  check_names("canister", entry.canisters.map(kind => kind.name))
  if entry.days.is_empty() { fail invalid("a trip needs at least one day") }

  kinds = entry.canisters.map(kind => kind.to_kind(entry.fuels))
  gear = Gear { fuels: entry.fuels, kinds, stove: entry.stove }
  pack = Pack(entry.pack.map(packed => packed.to_slot(gear)), to_micrograms(entry.reserve_g))
  legs = split_into_legs(entry.days, gear, margin)
  Trip { gear, pack, legs, has_margin: entry.days.any(day => day.margin_or(margin) > 0) }
}

fn invalid(message: Str) -> InvalidTrip { InvalidTrip { message } }

// The message for a misspelled field already has its line.
fn with_line(error: json.Error, text: Str) -> Text {
  message = "{error}"
  offset = error.offset else return message
  line = "line {scan.position(text, offset).line}: "
  line + message.trim_prefix(line)
}

fn check_names(noun: Str, names: [Name]) {
  if names.is_empty() { fail invalid("a trip needs at least one {noun}") }
  for i, name in names {
    if names[..i].has(name) { fail invalid("two {noun}s are named \"{name}\"") }
  }
}

fn find_kind(gear: Gear, name: Str, place: Str) -> Size {
  gear.kinds.find_where(kind => kind.name == name)
    else fail invalid("{place}: no canister is named \"{name}\"")
}

fn check_data_covers(gear: Gear, celsius: Celsius, place: Str) {
  for fuel in gear.fuels {
    if fuel.vapor_kpa(celsius) is none {
      fail invalid("{place}: the vapor pressure data for {fuel.name} doesn't reach {celsius} °C")
    }
  }
}

fn KindEntry.to_kind(self, fuels: [Fuel]) -> Kind {
  var weights = List.filled(fuels.size, 0)
  for name, percent in @blend_percent {
    at = fuels.find_where(fuel => fuel.name == name)
      else fail invalid("canister {@name}: no fuel is named \"{name}\"")
    weights[at] = percent.units
  }

  total = Hundredths.units(weights.sum())
  if total != 100 {
    fail invalid("canister {@name}: the blend adds up to {total}%, and not 100%")
  }

  masses = ExactGrams.units(to_micrograms(@gas_g)).split_by_weights(weights)
    else panic("the weights add up to 100%")
  full = Gas { by_fuel: masses.map(mass => Micrograms(mass.units)) }
  Kind { name: @name, full, empty_g: @empty_g, air_warming_w_k: @air_warming_w_k }
}

fn PackEntry.to_slot(self, gear: Gear) -> Slot {
  kind = find_kind(gear, @canister, "pack")
  gas = if @used is some(used) {
    used.to_gas(gear, gear.kinds[kind])
  } else {
    gear.kinds[kind].full
  }

  Slot { canister: Canister { kind, gas }, status: if @reserve { :spare } else { :usable } }
}

fn UsedEntry.to_gas(self, gear: Gear, kind: Kind) -> Gas {
  left = to_micrograms(@gas_left_g)
  if left > kind.full.total() {
    fail invalid("pack: {kind.name} can't hold {@gas_left_g} g of gas")
  }

  check_data_covers(gear, @at_c, "pack")
  kind.full.boiled_down(gear.fuels, @at_c, left, kind.step_micrograms())
    else panic("the data covers this temperature")
}

fn DayEntry.margin_or(self, usual: Margin) -> Margin { @colder_c else usual }

fn split_into_legs(days: [DayEntry], gear: Gear, margin: Margin) -> List<Leg> {
  var legs = List<Leg>()
  for index, day in days {
    number = index + 1
    if legs.is_empty() or day.resupply is not none {
      stop = day.resupply.map(entry => entry.to_stop(gear, number))
      legs.push(Leg { stop, first_day: number, days: 0, end_altitude_m: day.altitude_m, meals: [] })
    }

    edit leg = legs[legs.size - 1]
    leg.days += 1
    leg.end_altitude_m = day.altitude_m
    for meal in day.meals {
      leg.meals.push(meal.to_meal(gear, day, number, day.margin_or(margin)))
    }
  }

  legs
}

fn StopEntry.to_stop(self, gear: Gear, day_number: Int) -> Stop {
  Stop {
    name: @name,
    sells: @sells.map(name => find_kind(gear, name, "day {day_number}, {@name}")),
  }
}

fn MealEntry.to_meal(self, gear: Gear, day: DayEntry, day_number: Int, colder_c: Margin) -> Meal {
  place = "day {day_number}, {@name}"
  if @water_ml + @snow_to_melt_g + @snow_to_boil_g == 0.0 {
    fail invalid("{place}: needs water_ml, snow_to_melt_g or snow_to_boil_g")
  }

  air_c = @temperature_c else day.temperature_c
  check_data_covers(gear, @canister_c else air_c, place)
  cold_place = "{place}, in a cold spell"
  lowered_c = air_c - F64(colder_c)
  cold_air_c = Celsius.of(lowered_c)
    else fail invalid("{cold_place}: {lowered_c} °C is below the limit of -100 °C")
  check_data_covers(gear, @canister_c else cold_air_c, cold_place)
  Meal {
    day: day_number,
    name: @name,
    altitude_m: @altitude_m else day.altitude_m,
    air_c,
    colder_c,
    canister_c: @canister_c,
    water_ml: @water_ml,
    water_c: @water_c,
    snow_to_melt_g: @snow_to_melt_g,
    snow_to_boil_g: @snow_to_boil_g,
  }
}
