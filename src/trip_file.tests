import ./samples { example }

test "the example is split into legs at its stops" {
  trip = parse(example())
  expect trip.legs.map(leg => (leg.first_day, leg.days, leg.meals.size))
    == [(1, 3, 4), (4, 3, 4), (7, 2, 2)]
  expect trip.legs[0].stop is none
  expect trip.legs[2].stop == Stop { name: "Pass Hut", sells: [2] }
  expect trip.gear.kinds[2].full.by_fuel == [46_000_000, 0, 184_000_000]
  expect trip.pack.reserve == 20_000_000 and trip.pack.usable_gas() == 120_000_000
}

test "a meal has the day's conditions, unless it gives its own" {
  legs = parse(example()).legs
  meals = [legs[1].meals[1], legs[1].meals[2], legs[2].meals[1]]
  expect meals.map(meal => (Int(meal.altitude_m), F64(meal.air_c), F64(meal.lit_at_c())))
    == [(2200, -6.0, -6.0), (2900, -3.0, -3.0), (1800, -5.0, 15.0)]
}

// Returns what's wrong with the example once `from` is changed to `to`.
fn problem(from: Str, to: Str, margin: Margin = 0) -> Text {
  _ = parse(example().replace(from, to), margin) catch e { return e.message }
  "nothing"
}

test "names have to be unique and known" {
  expect problem(`"name": "butane"`, `"name": "propane"`) == `two fuels are named "propane"`
  expect problem("winter-110", "winter-230") == `two canisters are named "winter-230"`
  expect problem(`"butane": 80`, `"butene": 80`) == `canister valley-230: no fuel is named "butene"`
  expect problem(`["valley-230"]`, `["x"]`) == `day 7, Pass Hut: no canister is named "x"`
  expect problem(`"canister": "valley-230"`, `"canister": "x"`) == `pack: no canister is named "x"`
}

test "amounts have to make sense" {
  expect problem(`"butane": 80`, `"butane": 79.5`)
    == "canister valley-230: the blend adds up to 99.50%, and not 100%"
  expect problem(`"butane": 80`, `"butane": 80.01`)
    == "canister valley-230: the blend adds up to 100.01%, and not 100%"
  expect problem(": 120", ": 230") == "nothing"
  expect problem(": 120", ": 231") == "pack: valley-230 can't hold 231 g of gas"
  expect problem(": 700", ": 0")
    == "day 1, dinner: needs water_ml, snow_to_melt_g or snow_to_boil_g"
}

test "the vapor pressure data has to cover the trip" {
  expect problem(": -9", ": -51")
    == "day 6, breakfast: the vapor pressure data for propane doesn't reach -51 °C"
  expect problem(`"canister_c": 15`, `"canister_c": 41`)
    == "day 8, breakfast: the vapor pressure data for propane doesn't reach 41 °C"
  expect problem(`"at_c": 10`, `"at_c": 41`)
    == "pack: the vapor pressure data for propane doesn't reach 41 °C"
}

test "a day's own margin replaces the option's" {
  (own, option) = each((0, 5), (7, 0), (2, 30))
  trip = parse(example().replace(": 8,", `: 8, "colder_c": ` + "{own},"), option)
  expect trip.legs[0].meals.map(meal => Int(meal.colder_c)) == [option, own, own, option]
  expect trip.has_margin
}

test "a trip has a margin just when one of its days does, with or without meals" {
  certain = example().replace(`"meals"`, `"colder_c": 0, "meals"`)
  expect not parse(example()).has_margin and not parse(certain, 5).has_margin
  rest_day = `"days": [{"altitude_m": 0, "temperature_c": -100, "meals": []},`
  expect parse(certain.replace(`"days": [`, rest_day), 5).has_margin
}

test "a margin is a whole number from 0 to 30" {
  margin = each("-1", "31", "2.5", "true", `"5"`)
  expect problem(": 8,", `: 8, "colder_c": ` + "{margin},").contains("days[1].colder_c")
}

test "a meal is refused if it would be in the cold spell's air" {
  expect problem(": -9", ": -20", 30) == "nothing"
  expect problem(": -9", ": -20.5", 30)
    == "day 6, breakfast, in a cold spell: the vapor pressure data for propane doesn't reach -50.5 °C"

  // She warms this canister, so the data needn't reach the air.
  expect problem(": -5,", ": -70,", 30) == "nothing"
  expect problem(": -5,", ": -71,", 30)
    == "day 8, breakfast, in a cold spell: -101 °C is below the limit of -100 °C"
}

test "a misspelled field or a number that's out of range is reported with its line" {
  expect problem("reserve_g", "reserv_g")
    == "line 34: reserv_g isn't allowed here. Did you mean reserve_g?"
  expect problem(`"reserve_g": 20`, each(`"reserve_g": -1`, `"reserve_g": "NaN"`))
    == `line 34: "reserve_g": must be 0.0 to 20000.0`
  expect problem(`"min_kpa": 15`, `"min_kpa": 150`)
    == `line 30: "stove": min_kpa can't be above full_burn_kpa`
}

test "a name can't send control codes to the terminal" {
  expect problem("Pass Hut", `\u001b[2J`).ends_with("can't be blank or have control characters")
}

test "a trip needs a fuel and a canister" {
  (noun, next) = each(("fuel", "canisters"), ("canister", "stove"))
  (before, _) = example().cut_text(`"` + noun + `s"`)
  (_, some(after)) = example().cut_text(`"` + next + `"`) else panic("the example has that field")
  expect parse("{before}\"{noun}s\": [], \"{next}\"{after}") fails InvalidTrip {
    message: "a trip needs at least one {noun}",
  }
}

test "a trip needs a day" {
  (before_days, _) = example().cut_text(`"days"`)
  expect parse(before_days + `"days": []}`) fails InvalidTrip {
    message: "a trip needs at least one day",
  }
}
