// Judges whether the reserve that's left at the end of a leg, and each spare, would give a flame.
import ./burn { Gear }
import ./canister { Canister }
import ./meal { Meal }
import ./pack { Pack }

// `unlit_for` holds a position in the leg's meals, and `short_by` holds micrograms.
pub type ReserveState = lights | unlit_for(Size) | short_by(Int)

spec fn gas_that_lights(gear: Gear, pack: Pack, meal: Meal) -> Int {
  pack.slots.sum(slot => match slot.status {
    :usable => if gear.lights_for(slot.canister, meal) {
      slot.canister.gas.by_fuel.sum()
    } else {
      0
    }
    :spare | :left_behind => 0
  })
}

pub fn reserve_lights(gear: Gear, pack: Pack, meal: Meal) -> Bool {
  claim result == (gas_that_lights(gear, pack, meal) >= pack.reserve)

  micrograms = pack.slots.sum(slot => {
    counts = slot.status is :usable and gear.lights_for(slot.canister, meal)
    if counts { slot.canister.gas.total() } else { 0 }
  })

  micrograms >= pack.reserve
}

pub fn reserve_state(gear: Gear, pack: Pack, meals: [Meal]) -> ReserveState {
  claim (result is :short_by(_)) == (pack.exact_usable_gas() < pack.reserve)
  claim match result {
    :lights => every meal in meals { gas_that_lights(gear, pack, meal) >= pack.reserve }
    :unlit_for(first) => first < meals.size
      and gas_that_lights(gear, pack, meals[first]) < pack.reserve
      and every meal in meals[..first] { gas_that_lights(gear, pack, meal) >= pack.reserve }
    :short_by(micrograms) => pack.exact_usable_gas() + micrograms == pack.reserve
  }

  // She's never left counting on a reserve when nothing that she may burn gives a flame.
  claim if result is :lights and pack.reserve > 0 {
    every meal in meals {
      any slot in pack.slots {
        slot.status is :usable and gear.lights_for(slot.canister, meal)
      }
    }
  }

  if pack.usable_gas() < pack.reserve { return :short_by(pack.reserve - pack.usable_gas()) }
  for i, meal in meals {
    if not reserve_lights(gear, pack, meal) { return :unlit_for(i) }
  }

  :lights
}

// Each of the warnings holds a position in the leg's meals.
pub type SpareState = lights | unlit_for(Size) | cold_unlit_for(Size)

// A spare is never lit, so it has the same gas in the cold spell.
pub fn spare_state(gear: Gear, spare: Canister, meals: [Meal]) -> SpareState {
  // She's never left counting on a spare that gives no flame, and the entered weather comes first.
  claim (result is :unlit_for(_)) == any meal in meals { not gear.lights_for(spare, meal) }
  claim match result {
    :lights => every meal in meals { gear.lights_for(spare, meal.with_cold_air()) }
    :unlit_for(first) => first < meals.size
      and not gear.lights_for(spare, meals[first])
      and every meal in meals[..first] { gear.lights_for(spare, meal) }
    :cold_unlit_for(first) => first < meals.size
      and not gear.lights_for(spare, meals[first].with_cold_air())
      and every meal in meals[..first] { gear.lights_for(spare, meal.with_cold_air()) }
  }

  for i, meal in meals {
    if not gear.lights_for(spare, meal) { return :unlit_for(i) }
  }

  for i, meal in meals {
    if not gear.lights_for(spare, meal.in_cold_spell()) { return :cold_unlit_for(i) }
  }

  :lights
}
