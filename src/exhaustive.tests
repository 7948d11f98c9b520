// Slow models that try every choice on a small trip. They share no code with the search.
import ./burn { simulate_burn }
import ./canister { Canister }
import ./draft { Losses }
import ./forecast { LegPlan }
import ./meal { Meal }
import ./samples { full, sample_gear }
import ./scores { Score, score }
import ./trip { Trip }

// Tries every plan for a trip of one leg that leaves nothing behind.
pub fn best_score(trip: Trip, max_purchases: Int) -> Score {
  leg = trip.legs[0]
  var scores = List<Score>()
  for count in 0..=max_purchases {
    for buy in sequences(leg.stop?.sells.size else 0, count).filter(picks => picks.is_sorted()) {
      for slots in sequences(trip.pack.slots.size + count, leg.meals.size) {
        scores.push(score(trip, [LegPlan { buy, suggestions: slots.map(slot => some(slot)) }]))
      }
    }
  }

  scores.min() else panic("there's a plan")
}

// Returns every list of `length` numbers that are below `base`.
fn sequences(base: Int, length: Int) -> List<List<Size>> {
  List.filled_by(base.pow(length), n => List.filled_by(length, i => Size(n / base.pow(i) % base)))
}

// One of her own canisters, as it is in the entered weather and in the cold spell.
data Own { entered: Canister, cold: Canister }

// Buys whatever gas will do, at any weight, and tries every choice of her own canisters for the
// other meals. With no margin, the cold spell just repeats the entered weather.
pub fn fewest_losses(trip: Trip) -> Losses {
  own = trip.pack.slots.map(slot => Own { entered: slot.canister, cold: slot.canister })
  fewest_losses_from(trip, own, 0, 0)
}

// Counts from meal `at` of a leg to the end of the hike.
fn fewest_losses_from(trip: Trip, own: [Own], leg: Size, at: Size) -> Losses {
  meals = trip.legs.get(leg)?.meals else return Losses {}
  on_sale = trip.kinds_sold_by(leg).map(kind => full(kind))
  if at == meals.size {
    var losses = fewest_losses_from(trip, own, leg + 1, 0)
    cold_meals = meals.map(meal => meal.in_cold_spell())
    losses.unlit += count_unlit(trip, own.map(one => one.entered), on_sale, meals)
    losses.cold_unlit += count_unlit(trip, own.map(one => one.cold), on_sale, cold_meals)
    return losses
  }

  (meal, cold_meal) = (meals[at], meals[at].in_cold_spell())
  if on_sale.any(new => cooks(new, cold_meal)) { return fewest_losses_from(trip, own, leg, at + 1) }
  reserve = if on_sale.is_empty() { trip.pack.reserve } else { 0 }
  var choices = List<Losses>()
  for i, one in own {
    var after = copy own
    burn = simulate_burn(sample_gear, one.entered, meal)
    after[i].entered.gas = burn.left
    if burn.ending is not :ready or after.sum(left => left.entered.gas.total()) < reserve {
      continue
    }

    cold_burn = simulate_burn(sample_gear, one.cold, cold_meal)
    after[i].cold.gas = cold_burn.left
    is_safe = cold_burn.ending is :ready and after.sum(left => left.cold.gas.total()) >= reserve
    if not is_safe {
      after[i].cold.gas = simulate_burn(sample_gear, one.cold, meal).left
    }

    var losses = fewest_losses_from(trip, after, leg, at + 1)
    if not is_safe { losses.at_risk += 1 }
    choices.push(losses)
  }

  is_bought = on_sale.any(new => cooks(new, meal))
  if is_bought or choices.is_empty() {
    var losses = fewest_losses_from(trip, own, leg, at + 1)
    if is_bought { losses.at_risk += 1 } else { losses.missed += 1 }
    choices.push(losses)
  }

  choices.min() else panic("there's a choice")
}

fn cooks(canister: Canister, meal: Meal) -> Bool {
  simulate_burn(sample_gear, canister, meal).ending is :ready
}

fn count_unlit(trip: Trip, own: [Canister], on_sale: [Canister], meals: [Meal]) -> Int {
  meals.count(meal => {
    lighting = own.filter(canister => sample_gear.lights_for(canister, meal))
    lighting.sum(canister => canister.gas.total()) < trip.pack.reserve
      and not on_sale.any(canister => sample_gear.lights_for(canister, meal))
  })
}
