// Finds how warm a canister would have to be to cook a meal that the plan misses.
import parallel
import ./burn { Gear }
import ./forecast { LegForecast }
import ./meal { Meal }
import ./pack { Pack }
import ./trip { Leg }

const body_warmth_c = 35

pub data Warming { slot: Size, celsius: Int }

fn first_that_cooks(gear: Gear, pack: Pack, meal: Meal) -> Size? {
  for i, slot in pack.slots {
    // A large pack is mostly full canisters, and one that's just like an earlier one fails too.
    if slot.status is not :usable or pack.slots[..i].has(slot) { continue }
    if pack.attempt(gear, meal, i).is_cooked() { return i }
  }

  none
}

// Returns the lowest whole temperature at which a canister cooks the meal, and the first that does.
// Warmer isn't always better, since a warm burn can leave the data, so this skips no degree.
fn least_warming(gear: Gear, pack: Pack, meal: Meal) -> Warming? {
  for celsius in -100..=body_warmth_c {
    start_c = F64(celsius)

    // She can't enter a canister_c that's beyond the data of any fuel.
    if start_c <= meal.lit_at_c() or gear.fuels.any(fuel => fuel.vapor_kpa(start_c) is none) {
      continue
    }

    warmed = Meal { ..meal, canister_c: start_c }
    if first_that_cooks(gear, pack, warmed) is some(slot) { return Warming { slot, celsius } }
  }

  none
}

// Returns the pack as it is before each meal.
fn packs_before_meals(forecast: LegForecast) -> List<Pack> {
  var pack = forecast.start, packs = List<Pack>()
  for outcome in forecast.outcomes {
    packs.push(pack)
    if outcome is :cooked(chosen) { pack.drain(chosen.slot, chosen.burn.last().state.gas) }
  }

  packs
}

// Returns an entry for each meal, which is none if it's cooked or no warming would cook it.
pub fn find_warmings(gear: Gear, leg: Leg, forecast: LegForecast) -> List<Warming?> {
  packs = packs_before_meals(forecast)
  parallel.filled_by(leg.meals.size, i => {
    if forecast.outcomes[i] is :missed(_) {
      least_warming(gear, packs[i], leg.meals[i])
    } else {
      none
    }
  })
}
