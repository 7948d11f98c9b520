// coldstove TRIP [--colder DEGREES] [--steps DAY]
//
// Exits with 0 if every meal is cooked, 1 if any isn't, 2 for bad input and 3 if output was lost.
// In place of 0, it exits with 4 if a cold spell puts a meal at risk.
import cli
import io
import system
import ./cold_spell { follow_cold_spell }
import ./forecast { follow }
import ./meal { Margin }
import ./planner
import ./report
import ./trip_file

// Predicts which meals a hike's gas can really cook, and which canisters to carry and use.
data Options {
  trip: cli.File,      // a JSON file with the fuels, canisters, stove and days
  colder: Margin = 0,  // how much colder it might be, on days with no colder_c
  steps: Int?,         // show how each burn of this day goes, in place of the plan
}

Options is cli.Cli {
  trip as "TRIP", colder as "--colder DEGREES", steps as "--steps DAY"
}

fn report_error(exit_code: u8, message: Str) -> u8 {
  io.report(exit_code, "coldstove: {system.unquoted_line(message)}")
}

fn main() -> u8 {
  options = cli.read<Options>("coldstove") catch e { return cli.report(e) }
  text = io.read_text(options.trip.path()) catch e { return report_error(2, "{e}") }
  trip = trip_file.parse(text, options.colder) catch e { return report_error(2, e.message) }
  days = trip.legs.sum(leg => leg.days)
  if options.steps is some(day) and not (1 <= day <= days) {
    return report_error(2, "--steps needs a day from 1 to {days}")
  }

  forecast = follow(trip, planner.plan(trip))
  spell = if trip.has_margin { some(follow_cold_spell(trip, forecast)) } else { none }
  output = match options.steps {
    some(day) => report.describe_steps(trip, forecast, day)
    none => report.describe(trip, forecast, spell)
  }

  io.write_stdout(output) catch e { return report_error(3, "the output is incomplete: {e}") }
  if forecast.missed_meals() > 0 { return 1 }
  if spell is some(cold) and cold.meals_at_risk() > 0 { 4 } else { 0 }
}
