// Judges a plan by its forecast alone, whatever the search made of it.
import ./cold_spell { follow_cold_spell }
import ./draft { Draft, Losses }
import ./forecast { LegPlan, follow }
import ./trip { Trip }

// The better plan has the lower score.
pub data Score { losses: Losses, gram_days: Int }

Score is Ordered

// With no margin, the cold spell just repeats the entered weather.
pub fn score(trip: Trip, plans: [LegPlan]) -> Score {
  forecast = follow(trip, plans)
  spell = follow_cold_spell(trip, forecast)
  losses = Losses {
    missed: forecast.missed_meals(),
    at_risk: spell.meals_at_risk(),
    unlit: forecast.unlit_meals(trip),
    cold_unlit: spell.unlit_meals(trip),
  }

  var gram_days = 0
  for i, leg in forecast.legs {
    for slot in leg.start.slots {
      if slot.status is :usable {
        gram_days += trip.gear.weight_g(slot.canister) * trip.legs[i].days
      }
    }
  }

  Score { losses, gram_days }
}

// Expects the forecast to use the draft's canisters, with the losses and weight that it counted on.
pub fn expect_borne_out(trip: Trip, draft: Draft) {
  plans = draft.to_plans(trip)
  actual = score(trip, plans)
  expect actual.losses.missed == draft.losses.missed
  expect actual.losses.at_risk == draft.losses.at_risk
  expect actual.gram_days == draft.gram_days
  for i, leg in follow(trip, plans).legs {
    expect plans[i].suggestions == leg.outcomes.map(outcome => if outcome is :cooked(chosen) {
      some(chosen.slot)
    } else {
      none
    })
  }
}
