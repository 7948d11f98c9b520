// What a meal asks of the stove, and the air that it's cooked in.
import ./fuel { Celsius, Name }

const water_j_g_k = 4.186
const ice_j_g_k = 2.1
const melting_j_g = 334.0

pub type Altitude = Int where -500 <= it <= 9000
pub type WaterAmount = F64 where 0.0 <= it <= 100_000.0
pub type WaterCelsius = F64 where 0.0 <= it <= 60.0
pub type Margin = Int where 0 <= it <= 30

// The air is either as she entered it, or lower by its margin in a cold spell.
pub type Weather = entered | cold

pub data Meal {
  day: Int,
  name: Name,
  altitude_m: Altitude,
  air_c: Celsius,
  colder_c: Margin = 0,  // The air is this much lower in a cold spell.
  canister_c: Celsius? = none,
  water_ml: WaterAmount,
  water_c: WaterCelsius,
  snow_to_melt_g: WaterAmount,
  snow_to_boil_g: WaterAmount,
}

// Returns the canister's temperature when it's lit.
pub fn Meal.lit_at_c(self) -> Celsius { @canister_c else @air_c }

pub fn Meal.colder_by(self, degrees: Int) -> Meal { Meal { ..self, air_c: @air_c - F64(degrees) } }

// A trip is refused if this would take the air out of range.
pub spec fn Meal.with_cold_air(self) -> Meal {
  air_c = Celsius.of(@air_c - F64(@colder_c)) else return self
  Meal { ..self, air_c }
}

pub fn Meal.in_cold_spell(self) -> Meal {
  claim identical(result, @with_cold_air())

  @colder_by(@colder_c)
}

// This is the International Standard Atmosphere.
pub fn air_kpa(altitude_m: Altitude) -> F64 {
  101.325 * (1.0 - 2.25577e-5 * F64(altitude_m)).pow(5.25588)
}

// This is Antoine's equation for water, with its constants for kilopascals.
fn boiling_c(altitude_m: Altitude) -> F64 {
  1730.63 / (7.19621 - air_kpa(altitude_m).log10()) - 233.426
}

// Returns the heat that has to reach the pot before the water is ready.
pub fn Meal.heat_needed_j(self) -> F64 {
  degrees_of_frost = max(-@air_c, 0.0)
  melting = (@snow_to_melt_g + @snow_to_boil_g) * (degrees_of_frost * ice_j_g_k + melting_j_g)
  boils_at = boiling_c(@altitude_m)
  melting + water_j_g_k * (@water_ml * (boils_at - @water_c) + @snow_to_boil_g * boils_at)
}
