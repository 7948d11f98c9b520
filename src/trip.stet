// A hike, split into legs at its resupply stops.
import ./burn { Gear }
import ./fuel { Name }
import ./meal { Altitude, Meal }
import ./pack { Pack }

// `sells` has positions in the trip's list of canister kinds.
pub data Stop { name: Name, sells: List<Size> }

pub data Leg {
  stop: Stop?,  // This is where the leg begins. Only the first leg can lack one.
  first_day: Int,
  days: Int,
  end_altitude_m: Altitude,
  meals: List<Meal>,
}

pub data Trip {
  gear: Gear,
  pack: Pack,
  legs: List<Leg>,
  has_margin: Bool = false,  // Some day might be colder, though it needn't have a meal.
}

pub fn Trip.without_margin(self) -> Trip {
  legs = @legs.map(leg => Leg { ..leg, meals: leg.meals.map(meal => Meal { ..meal, colder_c: 0 }) })
  Trip { ..self, legs, has_margin: false }
}

// Returns each kind that's sold at the start of `leg` or of an earlier one, in the trip's order.
pub fn Trip.kinds_sold_by(self, leg: Size) -> List<Size> {
  var kinds = List<Size>()
  for kind in 0..@gear.kinds.size {
    if @legs[..leg + 1].any(passed => passed.stop is some(stop) and stop.sells.has(kind)) {
      kinds.push(kind)
    }
  }

  kinds
}
