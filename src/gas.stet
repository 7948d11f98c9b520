// The liquid blend in a canister. Masses are whole micrograms, so that they add up exactly.
import ./fuel { Fuel }

const micrograms_per_gram = 1e6

pub type Grams = F64 where 0.0 <= it <= 20_000.0
pub type Micrograms = Int where 0 <= it <= 20_000_000_000

// There's one mass for each of the trip's fuels, in their order.
pub data Gas { by_fuel: List<Micrograms> }

// What boils off a blend: its absolute pressure, and each fuel's share of its mass.
pub data Vapor { kpa: F64, shares: List<F64> }

pub fn to_grams(micrograms: Int) -> F64 { F64(micrograms) / micrograms_per_gram }

pub fn to_micrograms(grams: Grams) -> Micrograms {
  (grams * micrograms_per_gram).round().to_int() else panic("a mass is finite")
}

pub fn Gas.total(self) -> Int { @by_fuel.sum() }

// Says that this has no more of any fuel than `earlier` had.
pub spec fn Gas.is_part_of(self, earlier: Gas) -> Bool {
  @by_fuel.size == earlier.by_fuel.size
    and every i in 0..@by_fuel.size { @by_fuel[i] <= earlier.by_fuel[i] }
}

// Applies Raoult's law: each fuel adds its own vapor pressure, times its share of the liquid's
// molecules. Returns none if the data for a fuel in the blend doesn't reach this temperature.
pub fn Gas.vapor(self, fuels: [Fuel], celsius: F64) -> Vapor? {
  var moles = 0.0, mole_kpa = 0.0, shares = List.filled(fuels.size, 0.0)
  for i, fuel in fuels {
    if @by_fuel[i] == 0 { continue }
    grams = to_grams(@by_fuel[i])
    kpa = try fuel.vapor_kpa(celsius)
    moles += grams / fuel.molar_mass_g_mol
    mole_kpa += grams / fuel.molar_mass_g_mol * kpa
    shares[i] = grams * kpa  // Molar mass cancels out of a share by mass.
  }

  if moles == 0.0 { return Vapor { kpa: 0.0, shares } }
  whole = shares.sum()
  for edit share in shares { share /= whole }
  Vapor { kpa: mole_kpa / moles, shares }
}

// Returns what's left once a little vapor has been drawn off. Each fuel's part is rounded up, so
// that even the smallest draw makes progress, and a fuel that runs out gives what it has.
pub fn Gas.without(self, vapor: Vapor, micrograms: F64) -> Gas {
  claim result.is_part_of(self)
  claim every i, mass in @by_fuel {
    (vapor.shares[i] * micrograms).ceil().to_int() is some(part)
      and result.by_fuel[i] == max(mass - part, 0)
  }

  Gas {
    by_fuel: List.filled_by(@by_fuel.size, i => {
      part = (vapor.shares[i] * micrograms).ceil().to_int(0) else panic("a draw isn't negative")
      @by_fuel[i] - min(part, @by_fuel[i])
    }),
  }
}

// Returns the blend that's left once vapor has been drawn off at a steady temperature, `step`
// micrograms at a time, until it weighs `target`. Returns none outside the vapor pressure data.
pub fn Gas.boiled_down(
  take self,
  fuels: [Fuel],
  celsius: F64,
  target: Micrograms,
  step: F64,
) -> Gas? {
  require target <= @total(), step > 0.0

  var gas = self
  while gas.total() > target {
    gas = gas.without(try gas.vapor(fuels, celsius), min(step, F64(gas.total() - target)))
  }

  // The last draw was rounded up by a few micrograms, which go back to the main fuel.
  main_fuel = gas.by_fuel.find_max_by(mass => mass) else panic("a blend has a fuel")
  gas.by_fuel[main_fuel] += target - gas.total()
  gas
}
