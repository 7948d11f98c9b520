import ./samples { tea }

test "air pressure and the boiling point match published tables" {
  expect air_kpa(0) == 101.325
  expect air_kpa(3000).is_near(70.1, 0.05)
  expect air_kpa(8848).is_near(31.4, 0.1)
  expect boiling_c(0).is_near(100.0, 0.01)
  expect boiling_c(3000).is_near(90.0, 0.1)
}

test "a liter takes 4.186 kJ for each degree up to the local boiling point" {
  expect tea(1000.0, 5.0).heat_needed_j().is_near(418_600.0, 50.0)
  expect Meal { ..tea(1000.0, 5.0), water_c: 20.0 }.heat_needed_j().is_near(334_880.0, 50.0)
  expect tea(1000.0, 5.0, 3000).heat_needed_j().is_near(376_740.0, 500.0)
}

test "snow is warmed from the air's temperature, melted, and boiled only if she asks" {
  expect Meal { ..tea(0.0, -10.0), snow_to_melt_g: 1000.0 }.heat_needed_j() == 355_000.0
  expect Meal { ..tea(0.0, 10.0), snow_to_melt_g: 1000.0 }.heat_needed_j() == 334_000.0
  expect Meal { ..tea(0.0, -10.0), snow_to_boil_g: 1000.0 }.heat_needed_j().is_near(773_600.0, 50.0)
}

test "the warmest water still needs heat at the greatest altitude" {
  expect Meal { ..tea(1.0, 5.0, 9000), water_c: 60.0 }.heat_needed_j() > 0.0
}
