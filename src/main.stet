// dispatch PRICES BATTERY --minutes N
//
// Reads the two files, and prints the most profitable plan. Only this module reads or prints.
import cli
import io
import system
import ./battery { Battery }
import ./forecast
import ./plan
import ./report
import ./units

// Plans a battery's charging and discharging for the most profit.
data Options {
  prices: cli.File,  // CSV with a price column, per MWh, and optionally a time column
  // JSON with capacity_mwh, start_charge_mwh, final_charge_mwh, max_charge_mw, max_discharge_mw,
  // charge_loss_percent and discharge_loss_percent
  battery: cli.File,
  minutes: units.Minutes,  // the length of each interval
}

Options is cli.Cli {
  prices as "PRICES", battery as "BATTERY", minutes as "-m --minutes"
}

// The ways that a run can fail. Each one holds the message for the user.
type Failure = unreachable(Text) | bad_input(Text) | write_failed(Text)

fn read_text(file: cli.File) -> Text {
  io.read_text(file.path()) catch e { fail Failure.bad_input(e.unquoted()) }
}

fn explain(error: plan.Error, battery: Battery) -> Failure {
  match error {
    :unreachable(closest) => :unreachable(
      "the final charge of {battery.final_charge_mwh} MWh can't be reached: "
        + "at full power in every interval, the battery only gets to {closest} MWh"
    )
    :too_much_money => :bad_input(
      "over {units.max_stake.with_commas()} is at stake, which is too much to count exactly: "
        + "give the prices in a larger unit, such as thousands"
    )
  }
}

fn run(options: Options) {
  prices_text = read_text(options.prices)
  battery_text = read_text(options.battery)
  intervals = forecast.parse(prices_text) catch e {
    fail Failure.bad_input("{options.prices.text()}: {e}")
  }

  description = battery.parse(battery_text) catch e {
    fail Failure.bad_input("{options.battery.text()}: {e}")
  }

  best = plan.make(
    description,
    options.minutes,
    intervals.map(interval => interval.price),
  ) catch e {
    fail explain(e, description)
  }

  io.with_stdout(add => add(report.format(intervals, best))) catch e {
    fail Failure.write_failed("the plan is incomplete: {e}")
  }
}

// Prints the message on standard error, with any control characters escaped, and returns the code.
fn report_error(exit_code: u8, message: Str) -> u8 {
  io.report(exit_code, "dispatch: {system.unquoted_line(message)}")
}

fn main() -> u8 {
  options = cli.read<Options>("dispatch") catch e { return cli.report(e) }
  run(options) catch failure {
    return match failure {
      :unreachable(message) => report_error(1, message)
      :bad_input(message) => report_error(2, message)
      :write_failed(message) => report_error(3, message)
    }
  }

  0
}
