// A goal is a demand that the search wants the reserve to light for.
import ./demand { Demand, demands_on_leg }
import ./draft { offers }
import ./reserve { reserve_lights }
import ./trip { Trip }

// A search that will take any reserve has no goals, and only counts the reserve's grams.
pub type Aim = any_reserve | reserve_that_lights

// A leg's goals, by where the gas for them can come from.
pub data LightingGoals { from_shop: List<Demand> = [], from_pack: List<Demand> = [] }

// Burning only weakens a canister, so this leaves out a meal that's too cold both for the shops'
// gas and for the pack that she starts with.
pub fn lighting_goals(trip: Trip, leg: Size) -> LightingGoals {
  on_sale = offers(trip, leg)
  var goals = LightingGoals {}

  // The search meets its goals in order, and those in the entered weather matter more.
  for goal in demands_on_leg(trip, leg).sorted_by(demand => demand.weather is :cold) {
    if on_sale.any(offer => trip.gear.lights_for(offer.canister, goal.meal)) {
      goals.from_shop.push(goal)
    } else if reserve_lights(trip.gear, trip.pack, goal.meal) {
      goals.from_pack.push(goal)
    }
  }

  goals
}
