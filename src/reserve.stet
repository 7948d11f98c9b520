// Judges whether the reserve that's left at the end of a leg would give her a flame.
import ./burn { Gear }
import ./meal { Meal }
import ./pack { Pack }

// `unlit_for` holds a position in the leg's meals, and `short_by` holds micrograms.
pub type ReserveState = lights | unlit_for(Size) | short_by(Int)

spec fn gas_that_lights(gear: Gear, pack: Pack, meal: Meal) -> Int {
  pack.slots.sum(slot => match slot.status {
    :usable => if gear.lights_for(slot.canister, meal) {
      slot.canister.gas.by_fuel.sum()
    } else {
      0
    }
    :reserve | :left_behind => 0
  })
}

pub fn reserve_lights(gear: Gear, pack: Pack, meal: Meal) -> Bool {
  claim result == (gas_that_lights(gear, pack, meal) >= pack.reserve)

  micrograms = pack.slots.sum(slot => {
    counts = slot.status is :usable and gear.lights_for(slot.canister, meal)
    if counts { slot.canister.gas.total() } else { 0 }
  })

  micrograms >= pack.reserve
}

pub fn reserve_state(gear: Gear, pack: Pack, meals: [Meal]) -> ReserveState {
  claim (result is :short_by(_)) == (pack.exact_usable_gas() < pack.reserve)
  claim match result {
    :lights => every meal in meals { gas_that_lights(gear, pack, meal) >= pack.reserve }
    :unlit_for(first) => first < meals.size
      and gas_that_lights(gear, pack, meals[first]) < pack.reserve
      and every meal in meals[..first] { gas_that_lights(gear, pack, meal) >= pack.reserve }
    :short_by(micrograms) => pack.exact_usable_gas() + micrograms == pack.reserve
  }

  // She's never left counting on a reserve when nothing that she may burn gives a flame.
  claim if result is :lights and pack.reserve > 0 {
    every meal in meals {
      any slot in pack.slots {
        slot.status is :usable and gear.lights_for(slot.canister, meal)
      }
    }
  }

  if pack.usable_gas() < pack.reserve { return :short_by(pack.reserve - pack.usable_gas()) }
  for i, meal in meals {
    if not reserve_lights(gear, pack, meal) { return :unlit_for(i) }
  }

  :lights
}
