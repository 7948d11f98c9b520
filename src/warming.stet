// Finds how warm a canister would have to be to cook a meal that the plan misses.
import parallel
import ./burn { Burn, Gear, has_one_course }
import ./forecast { LegForecast }
import ./fuel { Celsius }
import ./meal { Meal }
import ./pack { Attempt, Pack }
import ./trip { Leg }

const body_warmth_c = 35

pub type WholeCelsius = Int where -100 <= it <= 100
pub data Warming { slot: Size, celsius: WholeCelsius }

// Says that the burn cooks the meal, leaves the reserve and is never above 50 °C.
spec fn is_safe_way(attempt: Attempt, gear: Gear, pack: Pack, meal: Meal) -> Bool {
  pack.cooks_with(attempt, gear, meal) and attempt.burn.stays_cool()
}

spec fn can_cook_safely(gear: Gear, pack: Pack, meal: Meal, slot: Size) -> Bool {
  any attempt: Attempt {
    attempt.slot == slot and is_safe_way(attempt, gear, pack, meal)
  }
}

// Says that this is warmer than the canister is now, that her body can give it, that she could
// enter it, and that the meal is then cooked safely.
spec fn Warming.works(self, gear: Gear, pack: Pack, meal: Meal) -> Bool {
  start_c = Celsius.of(F64(@celsius)) else return false
  start_c > meal.lit_at_c()
    and @celsius <= 35
    and (every fuel in gear.fuels { fuel.vapor_kpa(start_c) is not none })
    and can_cook_safely(gear, pack, Meal { ..meal, canister_c: start_c }, @slot)
}

// Says that `found` works and comes before all others that do, or that none works.
spec fn is_least(found: Warming?, gear: Gear, pack: Pack, meal: Meal) -> Bool {
  (if found is some(least) { least.works(gear, pack, meal) }) and every other: Warming {
    if other.works(gear, pack, meal) {
      found is some(least) and (least.celsius, least.slot) <= (other.celsius, other.slot)
    }
  }
}

// Says that `found` is the least warming in her pack, or only if none works there, the least among
// the canisters that she `left`.
spec fn is_advice(found: Warming?, gear: Gear, pack: Pack, left: Pack, meal: Meal) -> Bool {
  (found is not none and is_least(found, gear, pack, meal))
    or (is_least(none, gear, pack, meal) and is_least(found, gear, left, meal))
}

// A canister that can cook a meal safely isn't her spare, no burn of it dies or is ever above
// 50 °C, and the whole reserve is still there once the water is ready. So that's what she gets by
// warming one as she's told.
pub proof fn safe_cooking_lasts(gear: Gear, pack: Pack, meal: Meal, slot: Size, burn: Burn) {
  require can_cook_safely(gear, pack, meal, slot)

  spec canister = pack.slots[slot].canister
  claim pack.slots[slot].status is :usable and not burn.dies(gear, canister, meal)
  claim if burn.lasts(gear, canister, meal) {
    pack.with_gas(slot, burn.last().state.gas).exact_usable_gas() >= pack.reserve
      and not any reading in burn.readings { reading.state.canister_c > 50.0 }
  }

  if burn.dies(gear, canister, meal) {
    prove every way: Attempt {
      not (way.slot == slot and is_safe_way(way, gear, pack, meal))
    } by {
      if way.slot == slot and is_safe_way(way, gear, pack, meal) {
        has_one_course(way.burn, burn, gear, canister, meal)
      }
    }
  }

  prove every way: Attempt {
    if way.slot == slot and is_safe_way(way, gear, pack, meal) {
      not burn.dies(gear, canister, meal)
        and if burn.lasts(gear, canister, meal) {
          burn.last().state.gas == way.burn.last().state.gas and burn.stays_cool()
        }
    }
  } by {
    has_one_course(way.burn, burn, gear, canister, meal)
  }
}

fn first_that_cooks_safely(gear: Gear, pack: Pack, meal: Meal) -> Size? {
  claim if result is some(first) { can_cook_safely(gear, pack, meal, first) }
  claim every other: Attempt {
    if is_safe_way(other, gear, pack, meal) { result is some(first) and first <= other.slot }
  }

  for i, slot in pack.slots {
    // No burn of an earlier canister cooks the meal safely.
    invariant every other: Attempt {
      if is_safe_way(other, gear, pack, meal) { other.slot >= i }
    }

    if slot.status is not :usable { continue }

    // A large pack is mostly full canisters, and one that's just like an earlier one fails too.
    if pack.slots[..i].find(slot) is some(twin) {
      prove every other: Attempt {
        if other.slot == i and is_safe_way(other, gear, pack, meal) {
          is_safe_way(Attempt { ..other, slot: twin }, gear, pack, meal)
        }
      }

      continue
    }

    attempt = pack.attempt(gear, meal, i)
    if attempt.is_cooked() and attempt.burn.overheats_to() is none { return i }
    prove every other: Attempt {
      if other.slot == i { not is_safe_way(other, gear, pack, meal) }
    } by {
      if is_safe_way(other, gear, pack, meal) and other.slot == i {
        has_one_course(other.burn, attempt.burn, gear, slot.canister, meal)
      }
    }
  }

  none
}

// Returns the lowest whole temperature at which a canister cooks the meal safely, and the first
// that does. Warmer isn't always better, since a burn can overheat or leave the data, so this skips
// no degree.
fn least_warming(gear: Gear, pack: Pack, meal: Meal) -> Warming? {
  claim is_least(result, gear, pack, meal)

  for celsius in -100..body_warmth_c + 1 {
    invariant every other: Warming {
      if other.works(gear, pack, meal) { other.celsius >= celsius }
    }

    start_c = F64(celsius)

    // She can't enter a canister_c that's beyond the data of any fuel.
    if start_c <= meal.lit_at_c() or gear.fuels.any(fuel => fuel.vapor_kpa(start_c) is none) {
      continue
    }

    warmed = Meal { ..meal, canister_c: start_c }
    if first_that_cooks_safely(gear, pack, warmed) is some(slot) {
      return Warming { slot, celsius }
    }
  }

  none
}

fn advise(gear: Gear, pack: Pack, left: Pack, meal: Meal) -> Warming? {
  claim is_advice(result, gear, pack, left, meal)

  least_warming(gear, pack, meal) else least_warming(gear, left, meal)
}

// Returns the pack as it is before each meal.
fn packs_before_meals(gear: Gear, leg: Leg, forecast: LegForecast) -> List<Pack> {
  proved require forecast.follows_rules(gear, leg)
  claim result.size == leg.meals.size
  claim every i, pack in result { pack == forecast.start.after_meals(forecast.outcomes[..i]) }

  var pack = forecast.start, packs = List<Pack>()
  for at, outcome in forecast.outcomes {
    invariant packs.size == at and pack == forecast.start.after_meals(forecast.outcomes[..at])

    packs.push(pack)
    if outcome is :cooked(chosen) { pack.drain(chosen.slot, chosen.burn.last().state.gas) }
  }

  packs
}

// Returns an entry for each meal, which is none if it's cooked or no warming would cook it.
pub fn find_warmings(gear: Gear, leg: Leg, forecast: LegForecast) -> List<Warming?> {
  proved require forecast.follows_rules(gear, leg)
  claim result.size == leg.meals.size
  claim every i, found in result {
    if forecast.outcomes[i] is :missed(_) {
      pack = forecast.start.after_meals(forecast.outcomes[..i])
      is_advice(found, gear, pack, forecast.left_at_stop(), leg.meals[i])
    } else {
      found is none
    }
  }

  packs = packs_before_meals(gear, leg, forecast)
  left = forecast.left_at_stop()
  parallel.filled_by(leg.meals.size, i => {
    if forecast.outcomes[i] is :missed(_) {
      advise(gear, packs[i], left, leg.meals[i])
    } else {
      none
    }
  })
}
