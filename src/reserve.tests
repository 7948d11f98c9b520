import ./pack { Slot, Status }
import ./samples { blend, full, sample_gear, summer, tea, usable, winter }

test "canisters that light hold the reserve between them, to the microgram" {
  (reserve, state) = each(
    (200_000_000, ReserveState.lights),
    (200_000_001, ReserveState.unlit_for(1)),
    (300_000_000, ReserveState.unlit_for(1)),
    (300_000_001, ReserveState.short_by(1)),
  )
  pack = Pack([usable(winter), usable(summer), usable(winter)], reserve)
  meals = [tea(500.0, 20.0), tea(500.0, -5.0), tea(500.0, -10.0)]
  expect reserve_state(sample_gear, pack, meals) == state
}

test "neither a spare nor a canister that was left behind makes the reserve light" {
  other = Slot { ..usable(winter), status: each(Status.spare, Status.left_behind) }
  expect not reserve_lights(sample_gear, Pack([other, usable(summer)], 1), tea(500.0, -5.0))
}

test "the reserve lights by the altitude and the canister's exact temperature, not by the pot" {
  pack = Pack([usable(summer)], 1)
  expect not reserve_lights(sample_gear, pack, tea(500.0, 3.0))
  expect reserve_lights(sample_gear, pack, tea(50_000.0, 3.4))
  expect reserve_lights(sample_gear, pack, tea(500.0, 3.0, 3000))
  expect reserve_lights(sample_gear, pack, Meal { ..tea(500.0, -20.0), canister_c: 10.0 })
  expect not reserve_lights(sample_gear, pack, Meal { ..tea(500.0, 20.0), canister_c: 0.0 })
}

test "a reserve of 0 lights even with no canister, and any reserve does on a leg with no meals" {
  expect reserve_state(sample_gear, Pack([], 0), [tea(500.0, -45.0)]) == :lights
  expect reserve_state(sample_gear, Pack([usable(summer)], 1), []) == :lights
}

test "a spare is only judged in the cold spell if it lights for every meal as entered" {
  // Summer gas lights down to 4 °C.
  chilly = Meal { ..tea(500.0, 6.0), colder_c: 5 }
  (last, state) = each(
    (tea(500.0, 0.0), SpareState.unlit_for(2)),
    (Meal { ..tea(500.0, 0.0), canister_c: 10.0 }, SpareState.cold_unlit_for(1)),
  )
  expect spare_state(sample_gear, full(summer), [tea(500.0, 6.0), chilly, last]) == state
  expect spare_state(sample_gear, full(winter), [tea(500.0, 6.0), chilly, last]) == :lights
}

test "an empty spare lights for no meal, and a leg with no meals gets no warning" {
  empty = Canister { kind: winter, gas: blend(0.0, 0.0) }
  expect spare_state(sample_gear, empty, [tea(500.0, 30.0)]) == :unlit_for(0)
  expect spare_state(sample_gear, empty, []) == :lights
}
