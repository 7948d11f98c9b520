// The kinds of canister that are sold, and what's left in a particular one.
import ./fuel { Name }
import ./gas { Gas }

// Gas is drawn in steps of a fixed share of a full canister, and not of time, so that a burn takes
// about this many steps at most, however weak its flame is.
const steps_per_canister = 2000.0

pub type ShellGrams = F64 where 10.0 <= it <= 20_000.0
pub type Conductance = F64 where 0.0 <= it <= 100.0

pub data Kind { name: Name, full: Gas, empty_g: ShellGrams, air_warming_w_k: Conductance }

// `kind` is a position in the trip's list of kinds.
pub data Canister { kind: Size, gas: Gas }

pub fn Kind.step_micrograms(self) -> F64 { F64(@full.total()) / steps_per_canister }
