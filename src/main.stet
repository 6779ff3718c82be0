// dispatch PRICES BATTERY --minutes N [--no-time-check] [--ignore-column NAME]... [--blocks]
//
// Reads the two files, and prints the most profitable plan. Only this module reads or prints.
import cli
import io
import system
import ./battery { Battery }
import ./forecast { Interval }
import ./plan
import ./report
import ./times
import ./units

// Plans a battery's charging and discharging for the most profit after wear and fees.
data Options {
  // CSV with a price column, per MWh, and optionally a time column. Columns named buy_fee_per_mwh
  // and sell_fee_per_mwh give fees that vary, which add to the battery's. Any other column with a
  // heading is refused, unless --ignore-column names it
  prices: cli.File,
  // JSON with capacity_mwh, start_charge_mwh, final_charge_mwh, max_charge_mw, max_discharge_mw,
  // charge_loss_percent and discharge_loss_percent. These costs are optional, and zero if left out:
  // wear_cost_per_mwh is paid on each MWh taken out, before the loss.
  // high_charge_cost_per_mwh_hour is paid on the charge above high_charge_mwh, and needs it.
  // buy_fee_per_mwh and sell_fee_per_mwh are paid at the meter, and are credits if negative.
  // With any cost or fee, the plan also shows its fees, wear and totals
  battery: cli.File,
  minutes: units.Minutes,  // the length of each interval
  // make any times labels, such as local times when the clocks change, or a word among numbered
  // rows
  no_time_check: Bool,
  // leave out every column of PRICES with this heading, in any case. Give it once for each name.
  // It can't name price, time or a fee column
  ignore_column: List<forecast.IgnoredName>,
  // join neighbouring intervals of the same action into one row, with its minutes and average
  // power. They stay apart where holding that power wouldn't give the printed cash, fees, wear or
  // totals
  blocks: Bool,
}

Options is cli.Cli {
  prices as "PRICES",
  battery as "BATTERY",
  minutes as "-m --minutes",
  ignore_column as "--ignore-column NAME"
}

// The ways that a run can fail. Each one holds the message for the user.
type Failure = unreachable(Text) | bad_input(Text) | write_failed(Text)

fn read_text(file: cli.File) -> Text {
  claim if succeeds {
    any io.read_text(path, _) returned text {
      path.display() == file.path().display() and text == result
    }
  } else {
    io.read_text failed _
  }

  io.read_text(file.path()) catch e { fail Failure.bad_input(e.unquoted()) }
}

fn explain(error: plan.Error, battery: Battery, intervals: [Interval]) -> Failure {
  match error {
    :unreachable(closest) => :unreachable(
      "the final charge of {battery.final_charge_mwh} MWh can't be reached: "
        + "at full power in every interval, the battery only gets to {closest} MWh"
    )
    :too_much_money => {
      amounts = if plan.has_costs(battery, intervals) { "prices and costs" } else { "prices" }
      :bad_input(
        "over {units.max_stake.with_commas()} is at stake, which is too much to count exactly: "
          + "give the {amounts} in a larger unit, such as thousands"
      )
    }
  }
}

// The forecast and the battery are the ones that were read from the files that the owner named.
spec fn was_forecast_in(file: cli.File, intervals: [Interval]) -> Bool {
  any read_text(named) returned text {
    identical(named, file) and any forecast.parse(source, _, _) returned parsed {
      source == text and parsed == intervals
    }
  }
}

spec fn was_battery_in(file: cli.File, description: Battery) -> Bool {
  any read_text(named) returned text {
    identical(named, file) and any battery.parse(source) returned parsed {
      source == text.bytes and parsed == description
    }
  }
}

fn run(options: Options) {
  claim forecast.parse.calls.size <= 1
  claim before forecast.parse(_, _, ignored) { ignored == options.ignore_column }

  // Nothing is planned unless both files were read without a fault, and then it's for just them.
  claim before plan.make(description, minutes, intervals, in_blocks) {
    minutes == options.minutes
      and in_blocks == options.blocks
      and was_battery_in(options.battery, description)
      and was_forecast_in(options.prices, intervals)
  }

  // Unless the owner turns the check off, a forecast with real times is only planned if each row is
  // one interval after the row above, and one that starts with a number only if every row has one.
  claim before plan.make(_, minutes, _, _) {
    options.no_time_check or every forecast.parse(_, _, _) returned intervals {
      times.line_up(intervals, minutes) and times.stay_numbered(intervals)
    }
  }

  claim if options.no_time_check { forecast.parse never failed forecast.Error.bad_time(_, _) }

  // The input is only called bad if a file couldn't be read or parsed, or its prices counted.
  claim if fails Failure.bad_input(_) {
    read_text failed _
      or forecast.parse failed _
      or battery.parse failed _
      or plan.make failed plan.Error.too_much_money
  }

  // What's printed is the table of that plan, and nothing else.
  claim before report.format(intervals, best) {
    was_forecast_in(options.prices, intervals)
      and plan.make returned best
      and best.in_blocks() == options.blocks
      and best.minutes == options.minutes
  }

  claim if succeeds {
    any report.format(_, _) returned table { io.printed() == table.bytes }
  }

  claim if fails Failure.unreachable(_) | Failure.bad_input(_) { io.printed() == "".bytes }
  claim (fails Failure.unreachable(_)) == (plan.make failed plan.Error.unreachable(_))
  claim if plan.make returned _ { succeeds or fails Failure.write_failed(_) }
  claim if fails Failure.write_failed(_) { io.with_stdout failed _ }

  prices_text = read_text(options.prices)
  battery_text = read_text(options.battery)
  minutes_apart: units.Minutes? = if options.no_time_check { none } else { options.minutes }
  intervals = forecast.parse(prices_text, minutes_apart, options.ignore_column) catch e {
    fail Failure.bad_input("{options.prices.text()}: {e}")
  }

  description = battery.parse(battery_text) catch e {
    fail Failure.bad_input("{options.battery.text()}: {e}")
  }

  best = plan.make(description, options.minutes, intervals, options.blocks) catch e {
    fail explain(e, description, intervals)
  }

  io.with_stdout(add => add(report.format(intervals, best))) catch e {
    fail Failure.write_failed("the plan is incomplete: {e}")
  }
}

// Prints the message on standard error, with any control characters escaped, and returns the code.
fn report_error(exit_code: u8, message: Str) -> u8 {
  io.report(exit_code, "dispatch: {system.unquoted_line(message)}")
}

fn main() -> u8 {
  claim before run(options) {
    any cli.read<Options>(_, _, _, _, _) returned given { identical(given, options) }
  }

  claim never uses Stdout except [run, cli.read, cli.report]
  claim run.calls.size <= 1
  claim run called or cli.read failed _
  claim if run returned _ { result == 0 }
  claim if run failed Failure.unreachable(_) { result == 1 }
  claim if run failed Failure.bad_input(_) { result == 2 }
  claim if run failed Failure.write_failed(_) { result == 3 }

  options = cli.read<Options>("dispatch") catch e { return cli.report(e) }
  run(options) catch failure {
    return match failure {
      :unreachable(message) => report_error(1, message)
      :bad_input(message) => report_error(2, message)
      :write_failed(message) => report_error(3, message)
    }
  }

  0
}
