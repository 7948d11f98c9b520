// Short random trips for the tests of the search.
import random
import ./meal { Meal }
import ./samples { leg_with, summer, tea, trip_with }
import ./trip { Leg, Trip }

pub fn random_trip(seed: u64, leg_count: Int, meal_count: Int) -> Trip {
  var rng = random.new(seed), legs = List<Leg>(), packed = List<Size>()
  for _ in 0..rng.below(4) { packed.push(rng.below(3)) }
  for at in 0..leg_count {
    var sells = List<Size>(), meals = List<Meal>()
    for kind in 0..3 {
      if rng.below(2) == 0 { sells.push(kind) }
    }

    for _ in 0..meal_count {
      meals.push(tea(F64(300 + rng.below(1500)), F64(rng.below(40) - 12), rng.below(3500)))
    }

    legs.push(leg_with(if at == 0 and rng.below(2) == 0 { none } else { sells }, meals))
  }

  trip_with(packed, rng.below(3) * 35, legs)
}

// Makes a trip whose shops tend to lack winter gas, with a warm spell after each of them.
pub fn trip_with_warm_spells(seed: u64) -> Trip { with_warm_spells(random_trip(seed, 3, 2), seed) }

pub fn with_warm_spells(take trip: Trip, seed: u64) -> Trip {
  var rng = random.new(seed)
  for edit leg in trip.legs {
    edit stop = leg.stop else continue
    if rng.below(4) > 0 { stop.sells = [summer] }
    if stop.sells.is_empty() { continue }
    leg.meals = List.filled(rng.below(16), tea(600.0, 25.0)) + leg.meals
    leg.days = leg.meals.size
  }

  trip
}

// Gives each meal its own margin, and turns some of the water to snow.
pub fn with_random_margins(take trip: Trip, seed: u64) -> Trip {
  var rng = random.new(~seed)
  trip.has_margin = true
  for edit leg in trip.legs {
    for edit meal in leg.meals {
      meal.colder_c = rng.below(13)
      if meal.air_c < 0.0 and rng.below(2) == 0 {
        meal.snow_to_melt_g = replace(edit meal.water_ml, 0.0)
      }
    }
  }

  trip
}
