// These tests run the real main on a simulated machine.
import server/scenarios { CommandResult, run_command, write_file }
import ./samples { example }

const example_report: [u8] = embed "../test/high-route.out"
const example_steps: [u8] = embed "../test/high-route-day-6.out"
const hikes = embed "../test/hikes/"

fn with_tool(scene: fn()) { scenarios.run(main, autostart: false, scene) }

fn run_on(trip: Str, options: Str = "") -> CommandResult {
  write_file("trip.json", trip)
  run_command("trip.json {options}")
}

fn hike_file(name: Str) -> Text {
  file = hikes.first_where(entry => entry.0 == name) else panic("the file is in test/hikes")
  file.1.utf8_lossy()
}

// Whole reports

test "the example has gas left but no flame on day 3, and exits with 1" with scenarios {
  with_tool(() => {
    expect run_on(example()) == CommandResult { exit_code: 1, stdout: example_report.utf8_lossy() }
  })
}

// The owner's hikes. Each is in test/hikes, as a .json file and the .out file with its report.
const owner_hikes: List<(Text, Text, u8)> = [
  ("buys-early", "", 0),
  ("three-shops", "", 1),
  ("nothing-on-sale-cooks", "", 1),
  ("nearly-empty", "", 1),
  ("data-ends", "", 1),
  ("hot-flame", "", 0),
  ("hot-start", "", 1),
  ("cold-reserve", "", 0),
  ("warm-reserve", "", 0),
  ("own-gas-as-reserve", "", 1),
  ("unlit-reserve", "", 0),
  ("short-reserve", "", 1),
  ("spare-unlit", "", 0),
  ("spell-weak-canister", "--colder 5", 4),
  ("spell-buys-winter-gas", "--colder 5", 0),
  ("spell-replaces-pack", "--colder 6", 0),
  ("spell-one-day", "", 0),
  ("spell-daily-margins", "--colder 7", 1),
  ("spell-short-reserve", "--colder 5", 4),
  ("spell-short-after-stop", "--colder 8", 0),
  ("spell-unlit-reserve", "", 0),
  ("spell-spares-unlit", "--colder 5", 1),
  ("warming-best-canister", "", 1),
  ("warming-tie", "", 1),
  ("warming-to-the-limit", "", 1),
  ("warming-too-little-gas", "", 1),
  ("warming-to-end-of-data", "", 1),
  ("warming-between-meals", "--colder 3", 1),
  ("warming-overheats", "", 1),
  ("warming-cooler-canister", "", 1),
  ("warming-left-behind", "", 1),
  ("warming-pack-first", "", 1),
]

test "each of the owner's hikes gets the report that was asked for" with scenarios {
  (name, options, exit_code) = each(owner_hikes)
  with_tool(() => {
    expect run_on(hike_file("{name}.json"), options)
      == CommandResult { exit_code, stdout: hike_file("{name}.out") }
  })
}

test "her valley gas goes on the warm days, and leaves her isobutane for the frost" with scenarios {
  with_tool(() => {
    trip = hike_file("warm-then-frost.json")
    expect run_on(trip).stdout.lines().first()
      == "This plan cooks 60 of 60 meals, and buys 0 canisters."
    expect run_on(trip, "--steps 21")
      == CommandResult { exit_code: 0, stdout: "The stove isn't lit on day 21.\n" }
  })
}

// Missed meals

// A change to the example, and what the report then has to say.
table Variation | from: Str                     | to: Str                   | says: Str {
  large_reserve | `"reserve_g": 20`             | `"reserve_g": 115`        | "#1 valley-230 would have to burn some of the reserve"
  short_reserve | `"reserve_g": 20`             | `"reserve_g": 125`        | "The pack is 5.0 g short of the reserve"
  spare         | `"used"`                      | `"reserve": true, "used"` | "reserve  #1 valley-230  120.0 g"
  only_a_spare  | `"used"`                      | `"reserve": true, "used"` | "There's no canister to use"
  empty         | ": 120"                       | ": 0"                     | "#1 valley-230 is empty"
  nearly_empty  | ": 120"                       | ": 1"                     | "#1 valley-230 runs out after"
  large_pot     | `melt_g": 1000`               | `melt_g": 20000`          | "loses pressure at"
  short_data    | "[-50, 70.6], [-30, 167.8], " | ""                        | "leaves the vapor pressure data at -10 °C"
}

test "the report says why a meal isn't cooked" with scenarios {
  variation = each(Variation.all)
  with_tool(() => {
    result = run_on(example().replace(variation.from, variation.to))
    expect result.exit_code == 1
    expect result.stdout.contains(variation.says)
  })
}

test "warming the example's canister on day 3 cooks every meal, and exits with 0" with scenarios {
  with_tool(() => {
    result = run_on(example().replace(`"water_ml": 500}`, `"water_ml": 500, "canister_c": 15}`))
    expect result.exit_code == 0 and result.stdout.starts_with("This plan cooks 10 of 10 meals")
  })
}

test "entering the temperature that she's given cooks the meal, and a degree less doesn't"
    with scenarios {
  (celsius, exit_code) = each((4, 0), (3, 1))
  with_tool(() => {
    trip = hike_file("warming-best-canister.json")
    result = run_on(trip.replace(`"water_ml"`, "\"canister_c\": {celsius}, \"water_ml\""))
    expect result.exit_code == exit_code
  })
}

// Warnings of heat

test "a canister's heat is compared before it's rounded" with scenarios {
  (celsius, shown) = each(("50.001", 50), ("50.5", 51))
  with_tool(() => {
    result = run_on(hike_file("hot-start.json").replace(": 51", ": {celsius}"))
    expect result.stdout.contains("\n\n  Day 1, lunch, overheats #1 winter-110, to {shown} °C\n")
  })
}

test "a burn that she's told not to try gets no warning of heat" with scenarios {
  with_tool(() => {
    result = run_on(hike_file("hot-flame.json").replace(": 700", ": 7000"))
    expect result.stdout.contains("leaves the vapor pressure data at 90 °C")
    expect not result.stdout.contains("overheats")
  })
}

// The cold spell

test "if no day has a margin above 0, there's no cold spell" with scenarios {
  with_tool(() => {
    usual = CommandResult { exit_code: 1, stdout: example_report.utf8_lossy() }
    expect run_on(example(), "--colder 0") == usual
    expect run_on(example().replace(`"meals"`, `"colder_c": 0, "meals"`), "--colder 30") == usual
  })
}

test "a leg that has its own warning about the reserve doesn't get the cold spell's"
    with scenarios {
  name = each("unlit-reserve", "short-reserve")
  with_tool(() => {
    result = run_on(hike_file("{name}.json"), "--colder 5")
    expect result.stdout.lines().last() == hike_file("{name}.out").lines().last()
  })
}

// The option --steps

test "--steps shows the burns of one day" with scenarios {
  with_tool(() => {
    expect run_on(example(), "--steps 6")
      == CommandResult { exit_code: 1, stdout: example_steps.utf8_lossy() }
    expect run_on(example(), "--steps 3").stdout.contains("too little pressure to light\n  Time")
    expect run_on(example().replace(`"used"`, `"reserve": true, "used"`), "--steps 1").stdout
      == "The stove isn't lit on day 1.\n"
    for day in [0, 9] {
      expect run_on(example(), "--steps {day}")
        == CommandResult { exit_code: 2, stderr: "coldstove: --steps needs a day from 1 to 8\n" }
    }
  })
}

test "--steps shows the plan for a margin in the entered weather, with its exit code"
    with scenarios {
  with_tool(() => {
    trip = hike_file("spell-weak-canister.json")
    expect run_on(trip, "--steps 1 --colder 5")
      == CommandResult { exit_code: 4, stdout: run_on(trip, "--steps 1").stdout }
    expect run_on(hike_file("spell-buys-winter-gas.json"), "--colder 5 --steps 2")
      == CommandResult { exit_code: 0, stdout: hike_file("spell-buys-winter-gas-day-2.out") }
  })
}

test "--steps has none of the plan's warnings" with scenarios {
  (name, warning) = each(
    ("hot-flame", "overheats"),
    ("hot-start", "overheats"),
    ("nothing-on-sale-cooks", "A new"),
    ("unlit-reserve", "reserve"),
    ("spare-unlit", "wouldn't light"),
  )
  with_tool(() => {
    result = run_on(hike_file("{name}.json"), "--steps 1")
    expect result.stderr == "" and not result.stdout.contains(warning)
  })
}

test "--steps says nothing of warming" with scenarios {
  with_tool(() => {
    expect run_on(hike_file("warming-best-canister.json"), "--steps 1")
      == CommandResult { exit_code: 1, stdout: hike_file("warming-best-canister-day-1.out") }
  })
}

// Bad input

test "bad input exits with 2" with scenarios {
  with_tool(() => {
    expect run_command("x")
      == CommandResult { exit_code: 2, stderr: "coldstove: \"x\": no such file or folder\n" }
    expect run_on(example().replace(": 900", ": 9001")) == CommandResult {
      exit_code: 2,
      stderr: "coldstove: line 37: \"days[0].altitude_m\": must be -500 to 9000\n",
    }

    expect run_on("").exit_code == 2
    expect run_command("").exit_code == 2
  })
}

test "a bad margin exits with 2" with scenarios {
  with_tool(() => {
    for margin in ["-1", "31", "2.5", "cold", ""] {
      result = run_on(example(), "--colder {margin}")
      expect (result.exit_code, result.stdout) == (2, "") and result.stderr.contains("--colder")
    }

    expect run_on(hike_file("spell-beyond-data.json"), "--colder 30") == CommandResult {
      exit_code: 2,
      stderr: "coldstove: day 1, dinner, in a cold spell: the vapor pressure data for propane doesn't reach -52 °C\n",
    }
  })
}

test "a day that isn't in the hike, or a blend that doesn't add up, exits with 2" with scenarios {
  with_tool(() => {
    trip = hike_file("two-days.json")
    expect run_on(trip, "--steps 3")
      == CommandResult { exit_code: 2, stderr: "coldstove: --steps needs a day from 1 to 2\n" }
    expect run_on(trip.replace(`"butane": 80`, `"butane": 79.5`)) == CommandResult {
      exit_code: 2,
      stderr: "coldstove: canister valley-230: the blend adds up to 99.50%, and not 100%\n",
    }
  })
}

// These are the ends of the file's ranges, and values just beside zero.
const extremes: List<Text> = [
  "-500", "-100", "-50", "0", "5e-324", "0.001", "0.01", "0.1", "1", "5", "10", "40", "100", "200",
  "1000", "5000", "9000", "10000", "20000", "100000",
]

// Replaces one of the numbers that are a field's value.
fn with_number(trip: Str, position: Int, number: Str) -> Text {
  var parts: List<Text> = trip.split_text(": ").map(part => copy part)
  var numeric = List<Size>()
  for i, part in parts {
    if part[0] is '0'..='9' | '-' { numeric.push(i) }
  }

  edit part = parts[numeric[position % numeric.size]]
  part = number + part[part.find_in(ascii_set(",}\n")) else part.size..]
  parts.join(": ")
}

test "a trip with extreme numbers is refused or forecast, and never crashes" (
  changes: [(u8, u8); 4],
  margin: Margin,
) {
  set_time_limit(120s)
  colder = each(0, margin)
  var text = example()
  for (position, choice) in changes {
    changed = with_number(text, position, extremes[choice % extremes.size])
    _ = trip_file.parse(changed, colder) catch _ { continue }
    text = changed
  }

  trip = trip_file.parse(text, colder)
  forecast = follow(trip, planner.plan(trip))
  spell = follow_cold_spell(trip, forecast)
  output = report.describe(trip, forecast, spell) + report.describe_steps(trip, forecast, 5)
  expect not output.contains("NaN") and not output.contains("inf")
}
