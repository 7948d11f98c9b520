// Finds how warm a canister would have to be to cook a meal that the plan misses.
import ./burn { Gear }
import ./forecast { LegForecast }
import ./meal { Meal }
import ./pack { Pack }
import ./trip { Leg }

const body_warmth_c = 35

pub data Warming { slot: Size, celsius: Int }

// Returns the lowest whole temperature at which a canister cooks the meal, and the first that does.
// Warmer isn't always better, since a warm burn can leave the data, so this skips no degree.
fn least_warming(gear: Gear, pack: Pack, meal: Meal) -> Warming? {
  for celsius in -100..=body_warmth_c {
    start_c = F64(celsius)

    // She can't enter a canister_c that's beyond the data of any fuel.
    if start_c <= meal.lit_at_c() or gear.fuels.any(fuel => fuel.vapor_kpa(start_c) is none) {
      continue
    }

    warmed = Meal { ..meal, canister_c: start_c }
    for slot in 0..pack.slots.size {
      if pack.slots[slot].status is :usable and pack.attempt(gear, warmed, slot).is_cooked() {
        return Warming { slot, celsius }
      }
    }
  }

  none
}

// Returns an entry for each meal, which is none if it's cooked or no warming would cook it.
pub fn find_warmings(gear: Gear, leg: Leg, forecast: LegForecast) -> List<Warming?> {
  var pack = forecast.start, warmings = List<Warming?>()
  for i, outcome in forecast.outcomes {
    warmings.push(
      if outcome is :missed(_) { least_warming(gear, pack, leg.meals[i]) } else { none }
    )
    if outcome is :cooked(chosen) { pack.drain(chosen.slot, chosen.burn.last().state.gas) }
  }

  warmings
}
