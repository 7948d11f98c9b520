// A hike, split into legs at its resupply stops.
import ./burn { Gear }
import ./fuel { Name }
import ./meal { Altitude, Meal }
import ./pack { Pack }

// `sells` has positions in the trip's list of canister kinds.
pub data Stop { name: Name, sells: List<Size> }

pub data Leg {
  stop: Stop?,  // This is where the leg begins. Only the first leg can lack one.
  first_day: Int,
  days: Int,
  end_altitude_m: Altitude,
  meals: List<Meal>,
}

pub data Trip { gear: Gear, pack: Pack, legs: List<Leg> }
