// What the hike asks of her gas: each meal, in each weather that it might have.
import ./meal { Meal, Weather }
import ./trip { Trip }

pub data MealId { leg: Size, meal: Size }

// `meal` has the air of `weather`.
pub data Demand { id: MealId, meal: Meal, weather: Weather }

// Returns the leg's meals in order, each followed by its cold spell's if the trip has a margin.
pub fn demands_on_leg(trip: Trip, leg: Size) -> List<Demand> {
  var demands = List<Demand>()
  for i, meal in trip.legs[leg].meals {
    id = MealId { leg, meal: i }
    demands.push(Demand { id, meal, weather: :entered })
    if trip.has_margin {
      demands.push(Demand { id, meal: meal.in_cold_spell(), weather: :cold })
    }
  }

  demands
}
