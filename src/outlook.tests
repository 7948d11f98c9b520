import ./samples { blend, full, sample_gear, summer, tea, winter }

const first = MealId { leg: 0, meal: 0 }

// Makes the outlook for a leg with a cup of tea at each of these temperatures.
fn outlook_for(canisters: [Canister], temperatures: [F64]) -> Outlook {
  demands = List.filled_by(temperatures.size, i => {
    Demand { id: MealId { leg: 0, meal: i }, meal: tea(300.0, temperatures[i]), weather: :entered }
  })

  Outlook(sample_gear, canisters, demands)
}

test "a canister strands what cooking the same meal over and over would leave, to within a meal" {
  (kind, air_c) = (each(winter, summer), each(-10.0, 0.0, 10.0, 30.0))
  var canister = full(kind)
  loop {
    burn = simulate_burn(sample_gear, canister, tea(300.0, air_c))
    if burn.ending is not :ready { break }
    canister.gas = burn.left
  }

  expected_g = to_grams(canister.gas.total())
  expect (outlook_for([full(kind)], [air_c]).reaches[0].stranded_g[0] - expected_g).abs() < 4.6
}

test "gas is only worth something for a meal that's still to come, and that it can cook" {
  empty = Canister { kind: winter, gas: blend(0.0, 0.0) }
  outlook = outlook_for([full(winter), full(summer), empty], [-10.0, -45.0])
  expect outlook.worth(0, 100_000_000, first) > outlook.worth(0, 90_000_000, first) > 0.0
  expect outlook.worth(0, 100_000_000, MealId { leg: 0, meal: 1 }) == 0.0
  expect outlook.worth(0, 100_000_000, MealId { leg: 1, meal: 0 }) == 0.0
  expect outlook.worth(1, 100_000_000, first) == 0.0 and outlook.worth(2, 0, first) == 0.0
}
