// Writes a forecast out for the hiker.
import unicode { Align }
import ./burn { Burn, Gear, Lighting, State, simulate_burn }
import ./canister { Canister }
import ./cold_spell { ColdLeg, ColdSpell }
import ./forecast { Forecast, LegForecast }
import ./gas { Gas, to_grams }
import ./meal { Meal, Weather }
import ./pack { Attempt, Outcome, Pack }
import ./reserve { ReserveState, reserve_state, spare_state }
import ./trip { Leg, Trip }
import ./warming { find_warmings }

const readings_shown = 10

pub fn describe(trip: Trip, forecast: Forecast, spell: ColdSpell? = none) -> Text {
  proved require forecast.is_true_of(trip)
  proved require if spell is some(cold) {
    cold.is_true_of(trip, forecast)
  } else {
    not trip.has_margin
  }

  meals = trip.legs.sum(leg => leg.meals.size)
  cooked = meals - forecast.missed_meals()
  bought = forecast.legs.sum(leg => leg.bought().size)
  var text = "This plan cooks {cooked.with_commas()} of {meals.with_noun("meal", "meals")}, and buys {canisters(bought)}.\n"
  if spell is some(cold) {
    text += "A cold spell puts {cold.meals_at_risk().with_noun("cooked meal", "cooked meals")} at risk.\n"
  }

  for i, leg in trip.legs {
    text += "\n"
      + describe_leg(trip.gear, leg, forecast.legs[i], spell?.legs[i], trip.kinds_sold_by(i))
  }

  text
}

fn canisters(count: Int) -> Text { count.with_noun("canister", "canisters") }

fn grams(micrograms: Int) -> Text { "{to_grams(micrograms).to_fixed(1)} g" }

fn whole(number: F64) -> Int { number.round().to_int() else panic("a reading is finite") }

fn degrees(celsius: F64) -> Text { "{whole(celsius)} °C" }

fn minutes(seconds: F64) -> Text { "{whole(seconds) / 60}:{(whole(seconds) % 60).zero_pad(2)}" }

fn label(gear: Gear, pack: Pack, slot: Size) -> Text {
  "#{slot + 1} {gear.kinds[pack.slots[slot].canister.kind].name}"
}

fn describe_blend(gear: Gear, gas: Gas) -> Text {
  var parts = List<Text>()
  for i, mass in gas.by_fuel {
    if mass > 0 {
      parts.push("{whole(F64(mass) * 100.0 / F64(gas.total()))}% {gear.fuels[i].name}")
    }
  }

  parts.join(", ")
}

fn indented_table(rows: [List<Text>], alignments: [Align], indent: Str) -> Text {
  unicode.format_table(rows, alignments).lines().map(line => "{indent}{line}\n").join("")
}

fn describe_leg(
  gear: Gear,
  leg: Leg,
  forecast: LegForecast,
  cold: ColdLeg?,
  kinds_sold: [Size],
) -> Text {
  proved require forecast.follows_rules(gear, leg)

  days = if leg.days == 1 {
    "Day {leg.first_day}"
  } else {
    "Days {leg.first_day}-{leg.first_day + leg.days - 1}"
  }

  sections = [
    "{days}, from {leg.stop?.name else "the start"}\n" + describe_start(gear, forecast),
    describe_meals(gear, leg, forecast),
    describe_overheating(gear, leg, forecast),
    describe_misses(gear, leg, forecast, kinds_sold),
    describe_risks(gear, leg, cold),
    describe_end(gear, leg, forecast.end) + describe_reserve(gear, leg, forecast.end, cold),
  ]
  sections.filter(section => not section.is_empty()).join("\n")
}

fn describe_start(gear: Gear, forecast: LegForecast) -> Text {
  var rows = List<List<Text>>(), count = 0, weight_g = 0
  for i, slot in forecast.start.slots {
    action = match (forecast.arrival.slots.get(i)?.status, slot.status) {
      (some(:left_behind), _) => continue
      (none, _) => "buy"
      (_, :left_behind) => "leave"
      (_, :spare) => "reserve"
      (_, :usable) => "keep"
    }

    gas = slot.canister.gas
    rows.push([
      action,
      label(gear, forecast.start, i),
      grams(gas.total()),
      describe_blend(gear, gas),
    ])
    if slot.status is not :left_behind {
      count += 1
      weight_g += gear.weight_g(slot.canister)
    }
  }

  "  Carry {canisters(count)}, weighing {weight_g.with_commas()} g\n"
    + indented_table(rows, [:left, :left, :right], "    ")
}

fn describe_meals(gear: Gear, leg: Leg, forecast: LegForecast) -> Text {
  if leg.meals.is_empty() { return "" }
  var rows: List<List<Text>> = [
    ["Day", "Meal", "Air", "Canister", "Gas", "Time", "Chills to", "Least pressure"],
  ]
  for i, meal in leg.meals {
    var row: List<Text> = ["{meal.day}", meal.name, degrees(meal.air_c)]
    row.append(outcome_cells(gear, forecast.start, forecast.outcomes[i]))
    rows.push(row)
  }

  indented_table(rows, [:right, :left, :right, :left, :right, :right, :right, :right], "  ")
}

fn outcome_cells(gear: Gear, pack: Pack, outcome: Outcome) -> List<Text> {
  :cooked(attempt) = outcome else return ["NOT COOKED"]
  readings = attempt.burn.readings
  end = attempt.burn.last().state
  coldest = readings.min_by(reading => reading.state.canister_c) else panic("the stove was lit")
  weakest = readings.min_by(reading => reading.kpa) else panic("the stove was lit")
  [
    label(gear, pack, attempt.slot),
    grams(readings[0].state.gas.total() - end.gas.total()),
    minutes(end.seconds),
    degrees(coldest.state.canister_c),
    "{whole(weakest.kpa)} kPa",
  ]
}

fn describe_overheating(gear: Gear, leg: Leg, forecast: LegForecast) -> Text {
  var text = ""
  for i, meal in leg.meals {
    :cooked(attempt) = forecast.outcomes[i] else continue
    peak_c = attempt.burn.overheats_to() else continue
    canister = label(gear, forecast.start, attempt.slot)
    text += "  Day {meal.day}, {meal.name}, overheats {canister}, to {degrees(peak_c)}\n"
  }

  text
}

fn describe_misses(gear: Gear, leg: Leg, forecast: LegForecast, kinds_sold: [Size]) -> Text {
  proved require forecast.follows_rules(gear, leg)

  warmings = find_warmings(gear, leg, forecast)
  var text = ""
  for i, meal in leg.meals {
    :missed(attempts) = forecast.outcomes[i] else continue
    text += "  Day {meal.day}, {meal.name}, isn't cooked\n"
    if attempts.is_empty() { text += "    There's no canister to use\n" }
    for attempt in attempts {
      text += "    {label(gear, forecast.start, attempt.slot)} {verdict(attempt, meal)}\n"
    }

    for kind in kinds_sold {
      burn = simulate_burn(gear, Canister { kind, gas: gear.kinds[kind].full }, meal)
      text += "    A new {gear.kinds[kind].name} {describe_ending(burn, meal)}\n"
    }

    if warmings[i] is some(warming) {
      canister = label(gear, forecast.start, warming.slot)
      text += if forecast.start.slots[warming.slot].status is :left_behind {
        "    To cook it, keep {canister} and warm it to {warming.celsius} °C\n"
      } else {
        "    To cook it, warm {canister} to {warming.celsius} °C\n"
      }
    }
  }

  text
}

fn describe_risks(gear: Gear, leg: Leg, spell: ColdLeg?) -> Text {
  cold = spell else return ""
  var text = ""
  for i, meal in leg.meals {
    :at_risk(risk) = cold.outcomes[i] else continue
    first_c = meal.colder_by(risk.first_degrees).air_c
    cold_meal = meal.in_cold_spell()
    text += "  Day {meal.day}, {meal.name}, is at risk from {degrees(first_c)}. At {degrees(cold_meal.air_c)}:\n"
    for attempt in risk.attempts {
      text += "    {label(gear, cold.start, attempt.slot)} {verdict(attempt, cold_meal)}\n"
    }
  }

  text
}

fn verdict(attempt: Attempt, meal: Meal) -> Text {
  if attempt.needs_reserve { return "would have to burn some of the reserve" }
  describe_ending(attempt.burn, meal)
}

fn describe_ending(burn: Burn, meal: Meal) -> Text {
  match burn.ending {
    :ready => "has the water ready after {minutes(burn.last().state.seconds)}"
    :low_pressure if burn.readings.size == 1 =>
      "has {grams(burn.last().state.gas.total())} of gas, but too little pressure to light"
    :low_pressure =>
      "loses pressure at {degrees(burn.last().state.canister_c)} {progress(burn, meal)}"
    :out_of_gas if burn.readings.is_empty() => "is empty"
    :out_of_gas => "runs out {progress(burn, meal)}"
    :outside_data => "leaves the vapor pressure data at {degrees(burn.last().state.canister_c)} {progress(burn, meal)}"
  }
}

// This is rounded down, so that 100% means all of it.
fn heat_percent(state: State, meal: Meal) -> Int {
  needed_j = meal.heat_needed_j()
  if state.pot_j >= needed_j { 100 } else { whole((state.pot_j * 100.0 / needed_j).floor()) }
}

fn progress(burn: Burn, meal: Meal) -> Text {
  end = burn.last().state
  if heat_percent(end, meal) == 100 { return "just before the water is ready" }
  "after {minutes(end.seconds)}, with {heat_percent(end, meal)}% of the heat delivered"
}

fn describe_lighting(lighting: Lighting) -> Text {
  match lighting {
    :down_to(celsius) => "lights down to {celsius} °C"
    :at_coldest_known(celsius) => "lights at {celsius} °C, where the data ends"
    :not_at_warmest_known(celsius) => "won't light at {celsius} °C, where the data ends"
    :unknown => "the data doesn't show whether it lights"
    :empty => "won't light"
  }
}

fn describe_end(gear: Gear, leg: Leg, pack: Pack) -> Text {
  var rows = List<List<Text>>(), text = ""
  for i, slot in pack.slots {
    if slot.status is :left_behind { continue }
    gas = slot.canister.gas
    rows.push([
      label(gear, pack, i),
      grams(gas.total()),
      describe_blend(gear, gas),
      describe_lighting(gear.lighting(slot.canister, leg.end_altitude_m)),
    ])
  }

  if not rows.is_empty() {
    text += "  Left at the end, at {leg.end_altitude_m.with_commas()} m\n"
    text += indented_table(rows, [:left, :right], "    ")
  }

  text
}

fn describe_reserve(gear: Gear, leg: Leg, pack: Pack, spell: ColdLeg?) -> Text {
  state = reserve_state(gear, pack, leg.meals)
  var text = ""
  if pack.reserve > 0 and state is not :short_by(_) {
    text += "    Of that, {grams(pack.reserve)} is the reserve\n"
  }

  text += spare_warnings(gear, leg, pack)
  text += reserve_warning(state, leg, :entered)
  if state is :lights and spell is some(cold) {
    cold_meals = leg.meals.map(meal => meal.in_cold_spell())
    text += reserve_warning(reserve_state(gear, cold.end, cold_meals), leg, :cold)
  }

  text
}

fn reserve_warning(state: ReserveState, leg: Leg, weather: Weather) -> Text {
  match state {
    :lights => ""
    :unlit_for(first) => unlit_warning("the reserve", leg.meals[first], weather)
    :short_by(micrograms) =>
      warning("the pack is {grams(micrograms)} short of the reserve", weather)
  }
}

fn spare_warnings(gear: Gear, leg: Leg, pack: Pack) -> Text {
  var text = ""
  for i, slot in pack.slots {
    if slot.status is not :spare { continue }
    spare = "reserve {label(gear, pack, i)}"
    text += match spare_state(gear, slot.canister, leg.meals) {
      :lights => continue
      :unlit_for(first) => unlit_warning(spare, leg.meals[first], :entered)
      :cold_unlit_for(first) => unlit_warning(spare, leg.meals[first], :cold)
    }
  }

  text
}

fn unlit_warning(subject: Str, meal: Meal, weather: Weather) -> Text {
  warning("{subject} wouldn't light for day {meal.day}, {meal.name}", weather)
}

// The clause begins with a small letter.
fn warning(clause: Str, weather: Weather) -> Text {
  match weather {
    :entered => "  {clause[..1].upper_ascii()}{clause[1..]}\n"
    :cold => "  In a cold spell, {clause}\n"
  }
}

// Shows each burn of one day as it goes. For a meal that's missed, it shows each canister's
// attempt.
pub fn describe_steps(trip: Trip, forecast: Forecast, day: Int) -> Text {
  proved require forecast.is_true_of(trip)

  var sections = List<Text>()
  for i, leg in forecast.legs {
    for j, meal in trip.legs[i].meals {
      if meal.day != day { continue }
      attempts: List<Attempt> = match leg.outcomes[j] {
        :cooked(attempt) => [attempt]
        :missed(failures) => failures
      }

      for attempt in attempts {
        sections.push(
          "Day {day}, {meal.name}: {label(trip.gear, leg.start, attempt.slot)} {verdict(attempt, meal)}\n"
            + describe_readings(trip.gear, attempt.burn, meal)
        )
      }
    }
  }

  if sections.is_empty() { "The stove isn't lit on day {day}.\n" } else { sections.join("\n") }
}

fn describe_readings(gear: Gear, burn: Burn, meal: Meal) -> Text {
  if burn.readings.is_empty() { return "" }
  var rows: List<List<Text>> = [["Time", "Heat", "Pressure", "Canister", "Gas left", "Blend"]]
  stride = burn.readings.size.ceil_div(readings_shown)
  for i, reading in burn.readings {
    if i % stride != 0 and i != burn.readings.size - 1 { continue }
    state = reading.state
    rows.push([
      minutes(state.seconds),
      "{heat_percent(state, meal)}%",
      "{whole(reading.kpa)} kPa",
      degrees(state.canister_c),
      grams(state.gas.total()),
      describe_blend(gear, state.gas),
    ])
  }

  indented_table(rows, [:right, :right, :right, :right, :right], "  ")
}
