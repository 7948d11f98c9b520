// Judges a plan by its forecast alone, whatever the search made of it.
import ./cold_spell { follow_cold_spell }
import ./draft { Draft }
import ./forecast { Forecast, follow }
import ./trip { Trip }

// Returns the meals that are missed, those for which the reserve wouldn't light, and the gram-days.
pub fn score(trip: Trip, forecast: Forecast) -> (Int, Int, Int) {
  var gram_days = 0
  for i, leg in forecast.legs {
    for slot in leg.start.slots {
      if slot.status is :usable {
        gram_days += trip.gear.weight_g(slot.canister) * trip.legs[i].days
      }
    }
  }

  (forecast.missed_meals(), forecast.unlit_meals(trip), gram_days)
}

pub fn expect_borne_out(trip: Trip, draft: Draft) {
  plans = draft.to_plans(trip)
  forecast = follow(trip, plans)
  (missed, _, gram_days) = score(trip, forecast)
  expect (missed, gram_days) == (draft.losses.missed, draft.gram_days)
  expect follow_cold_spell(trip, forecast).meals_at_risk() == draft.losses.at_risk
  for i, leg in forecast.legs {
    expect plans[i].suggestions == leg.outcomes.map(outcome => if outcome is :cooked(chosen) {
      some(chosen.slot)
    } else {
      none
    })
  }
}
