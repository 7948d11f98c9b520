// Realistic values for the other tests to share.
import ./burn { Gear, Stove }
import ./canister { Canister, Kind }
import ./fuel { Celsius, Fuel }
import ./gas { Gas, Grams, to_micrograms }
import ./meal { Altitude, Margin, Meal, WaterAmount }
import ./pack { Pack, Slot }
import ./trip { Leg, Stop, Trip }

pub const propane = Fuel {
  name: "propane",
  molar_mass_g_mol: 44.1,
  latent_heat_j_g: 375.0,
  specific_heat_j_g_k: 2.5,
  heating_value_kj_g: 46.3,
  vapor_pressure_c_kpa: [
    (-50.0, 70.6),
    (-20.0, 244.5),
    (0.0, 474.5),
    (20.0, 836.5),
    (40.0, 1369.0),
  ],
}

pub const butane = Fuel {
  name: "butane",
  molar_mass_g_mol: 58.1,
  latent_heat_j_g: 385.0,
  specific_heat_j_g_k: 2.3,
  heating_value_kj_g: 45.7,
  vapor_pressure_c_kpa: [(-50.0, 9.5), (-20.0, 45.2), (0.0, 103.2), (20.0, 207.7), (40.0, 378.5)],
}

pub fn tea(water_ml: WaterAmount, air_c: Celsius, altitude_m: Altitude = 0) -> Meal {
  Meal {
    day: 1,
    name: "tea",
    altitude_m,
    air_c,
    water_ml,
    water_c: 0.0,
    snow_to_melt_g: 0.0,
    snow_to_boil_g: 0.0,
  }
}

pub const fuels: List<Fuel> = [propane, butane]

pub fn blend(propane_g: Grams, butane_g: Grams) -> Gas {
  Gas { by_fuel: [to_micrograms(propane_g), to_micrograms(butane_g)] }
}

// These are positions in `sample_gear.kinds`.
pub const winter = 0
pub const summer = 1
pub const large = 2

pub const sample_gear = Gear {
  fuels,
  kinds: [
    Kind { name: "winter", full: blend(40.0, 60.0), empty_g: 110.0, air_warming_w_k: 0.3 },
    Kind { name: "summer", full: blend(0.0, 100.0), empty_g: 100.0, air_warming_w_k: 0.3 },
    Kind { name: "large", full: blend(46.0, 184.0), empty_g: 150.0, air_warming_w_k: 0.4 },
  ],
  stove: Stove {
    full_burn_g_min: 3.0,
    full_burn_kpa: 100.0,
    min_kpa: 15.0,
    efficiency_percent: 60.0,
  },
}

pub fn full(kind: Size) -> Canister { Canister { kind, gas: sample_gear.kinds[kind].full } }

pub fn usable(kind: Size) -> Slot { Slot { canister: full(kind), status: :usable } }

// Makes a leg with a day for each meal. It has no stop if `sells` is none.
pub fn leg_with(sells: List<Size>?, meals: List<Meal>) -> Leg {
  stop = sells.map(kinds => Stop { name: "town", sells: kinds })
  Leg { stop, first_day: 1, days: max(meals.size, 1), end_altitude_m: 0, meals }
}

pub fn trip_with_pack(pack: Pack, legs: List<Leg>) -> Trip {
  Trip { gear: sample_gear, pack, legs }
}

// Makes a trip that she starts with a full canister of each of these kinds.
pub fn trip_with(packed: List<Size>, reserve_g: Int, legs: List<Leg>) -> Trip {
  trip_with_pack(Pack(packed.map(kind => usable(kind)), reserve_g * 1_000_000), legs)
}

pub fn with_margin(take trip: Trip, margin: Margin) -> Trip {
  trip.has_margin = margin > 0
  for edit leg in trip.legs {
    for edit meal in leg.meals { meal.colder_c = margin }
  }

  trip
}

const example_bytes: [u8] = embed "../examples/high-route.json"

pub fn example() -> Text { example_bytes.utf8() else panic("the example is text") }
