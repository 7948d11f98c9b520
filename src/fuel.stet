// A pure fuel, such as propane, and its vapor pressure.
//
// The ranges on numbers, here and in other modules, are far wider than any hike needs. They catch
// a wrong unit, and keep the arithmetic finite.

pub const zero_celsius_in_kelvin = 273.15

pub type Name = Text where is_name(it), "can't be blank or have control characters"
pub type Celsius = F64 where -100.0 <= it <= 100.0
pub type Kilopascals = F64 where 0.001 <= it <= 10_000.0

// Absolute pressures, from the coldest to the warmest.
pub type VaporTable = List<(Celsius, Kilopascals)>
  where is_rising(it),
    "needs two or more points, each warmer and at a higher pressure than the last"

pub type MolarMass = F64 where 1.0 <= it <= 1000.0
pub type LatentHeat = F64 where 10.0 <= it <= 5000.0
pub type SpecificHeat = F64 where 0.1 <= it <= 20.0
pub type HeatingValue = F64 where 1.0 <= it <= 200.0

pub data Fuel {
  name: Name,
  molar_mass_g_mol: MolarMass,
  latent_heat_j_g: LatentHeat,
  specific_heat_j_g_k: SpecificHeat,
  heating_value_kj_g: HeatingValue,
  vapor_pressure_c_kpa: VaporTable,
}

fn is_name(text: Str) -> Bool {
  not text.is_blank() and not text.chars.any(char => char.is_unsafe_to_print())
}

fn inverse_kelvin(celsius: F64) -> F64 { 1.0 / (celsius + zero_celsius_in_kelvin) }

// Temperatures are compared as interpolation sees them, so that it never divides by zero.
fn is_rising(points: [(Celsius, Kilopascals)]) -> Bool {
  points.size >= 2 and every i in 1..points.size {
    inverse_kelvin(points[i].0) < inverse_kelvin(points[i - 1].0) and points[i - 1].1 < points[i].1
  }
}

// Returns none outside the supplied data, rather than guess. Between two points it follows the
// Clausius-Clapeyron relation, in which the pressure's logarithm is linear in 1/T.
pub fn Fuel.vapor_kpa(self, celsius: F64) -> F64? {
  points = @vapor_pressure_c_kpa
  if celsius < points[0].0 { return none }
  below = try points[1..].find_where(point => celsius <= point.0)
  (cold_c, cold_kpa) = points[below]
  (warm_c, warm_kpa) = points[below + 1]
  share = (inverse_kelvin(celsius) - inverse_kelvin(cold_c))
    / (inverse_kelvin(warm_c) - inverse_kelvin(cold_c))
  cold_kpa * (warm_kpa / cold_kpa).pow(share)
}
