// formwork JOB WEATHER [--csv SHEET]
//
// Reads the two files and prints the plan. No other module uses a port.
import cli
import io
import system
import unix { Stderr }
import ./bill { TooLarge }
import ./export
import ./job { Job }
import ./plan { Plan }
import ./report
import ./search { NoPlan }
import ./weather { Forecast }

// Finds the cheapest way to cure each pour, and prints its release date and costs.
data Options {
  job: cli.File,      // the pours, mixes and prices, as JSON
  weather: cli.File,  // the forecast, as CSV with date, low_f, high_f and wind_mph
  csv: Sheet?,        // print a spreadsheet in place of the report
}

type Sheet = costs | hours

Options is cli.Cli { job as "JOB", weather as "WEATHER", csv as "--csv" }

type BadInput { message: LogLine }

fn read_job(file: cli.File) -> Job {
  text = io.read_text(file.path())
  job.parse(text) catch e { fail BadInput { message: "{file}: {e}" } }
}

fn read_forecast(file: cli.File) -> Forecast {
  text = io.read_text(file.path())
  weather.parse(text) catch e {
    fail BadInput { message: "{file}: {system.unquoted_line("{e}")}" }
  }
}

// No treatment works for this pour. Each has a line that says why.
type Unworkable { pour: Text, reasons: List<Text> }

fn plan_for(options: Options) -> Plan {
  job = read_job(options.job)
  Plan(job, read_forecast(options.weather)) catch NoPlan(failure) {
    fail Unworkable { pour: failure.pour, reasons: report.reasons(job, failure) }
  }
}

fn warning_message(line: Str) -> Text { "formwork: warning: {system.unquoted_line(line)}\n" }

spec fn were_written(lines: [Text]) -> Bool {
  every line in lines { Stderr.write(warning_message(line).bytes) returned :done }
}

spec fn every_warning_was_written() -> Bool {
  after report.warning_lines(_) returned lines { were_written(lines) }
}

// Returns false if any was lost. `Log.line` wouldn't say.
fn write_warnings(lines: [Text]) -> Bool {
  claim if result { were_written(lines) }

  var are_written = true
  for line in lines {
    if Stderr.write(warning_message(line)) is not :done { are_written = false }
  }

  are_written
}

data Output { text: Text, has_lost_warnings: Bool = false }

fn output_for(options: Options) -> Output {
  claim if succeeds and not result.has_lost_warnings and report.text never called {
    every_warning_was_written()
  }

  plan = plan_for(options)
  sheet = options.csv else return Output { text: report.text(plan) }

  // A spreadsheet has no place for the warnings, so they go to standard error.
  has_lost_warnings = not write_warnings(report.warning_lines(plan))
  text = match sheet {
    :costs => export.costs(plan)
    :hours => export.hours(plan)
  }

  Output { text, has_lost_warnings }
}

fn report_no_plan(failure: Unworkable) -> u8 {
  Log.line("formwork: no treatment works for pour {failure.pour}")
  for reason in failure.reasons { Log.line("  {system.unquoted_line(reason)}") }

  1
}

fn main() -> u8 {
  // Exit 0 means that standard error took every warning, unless they're in the report.
  claim if result == 0 and report.text never called { every_warning_was_written() }

  options = cli.read<Options>("formwork") catch e { return cli.report(e) }
  output = output_for(options) catch e {
    return match e {
      Unworkable(failure) => report_no_plan(failure)
      BadInput(bad) => io.report(2, "formwork: {bad.message}")
      io.Error(cause) => io.report(2, "formwork: {cause}")
      TooLarge(_) => io.report(2, "formwork: a cost is too large to count in cents")
    }
  }

  io.with_stdout(add => add(output.text)) catch e {
    return io.report(3, "formwork: the output is incomplete: {e}")
  }

  if output.has_lost_warnings {
    return io.report(3, "formwork: a warning couldn't be written")
  }

  0
}
