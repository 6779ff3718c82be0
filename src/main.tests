// These tests run the real main on a simulated machine.
import tasks
import server/scenarios { CommandResult, run_command, start_command, write_file }

const sample_prices: Str = embed "../example/prices.csv"
const sample_battery: Str = embed "../example/battery.json"

fn with_tool(scene: fn()) {
  scenarios.run(
    main,
    autostart: false,
    files: [("prices.csv", sample_prices), ("battery.json", sample_battery)],
    scene,
  )
}

fn refused(exit_code: u8, message: Str) -> CommandResult {
  CommandResult { exit_code, stderr: "dispatch: {message}\n" }
}

const hourly = "prices.csv battery.json --minutes 60"

test "prints the example's plan" with scenarios {
  expected = """
    time      price  action       power_mw  charge_mwh      cash
    09:00   42.0000  idle         0.000000   50.000000      0.00
    10:00   44.0000  discharge   47.500000    0.000000   2090.00
    11:00  -15.0000  charge     100.000000   95.000000   1500.00
    12:00  -30.0000  charge     100.000000  190.000000   3000.00
    13:00  -12.5000  charge      10.526316  200.000000    131.58
    14:00   20.0000  idle         0.000000  200.000000      0.00
    15:00   95.0000  discharge   90.000000  105.263158   8550.00
    16:00  140.0000  discharge  100.000000    0.000000  14000.00
    17:00   60.0000  idle         0.000000    0.000000      0.00
    18:00   38.0000  charge      52.631579   50.000000  -2000.00

    Expected profit: 27271.58

    """

  with_tool(() => {
    expect run_command(hourly) == CommandResult { stdout: expected }
  })
}

test "a power that's under a watt is printed" with scenarios {
  leaky = """
    \{"capacity_mwh": 1, "start_charge_mwh": 0.004, "final_charge_mwh": 0, "max_charge_mw": 1,
     "max_discharge_mw": 1, "charge_loss_percent": 0, "discharge_loss_percent": 99.99}
    """

  expected = """
    time   price  action      power_mw  charge_mwh  cash
    1     1.0000  idle       0.0000000    0.004000  0.00
    2     2.0000  discharge  0.0000004    0.000000  0.00

    Expected profit: 0.00

    """

  with_tool(() => {
    write_file("battery.json", leaky)
    write_file("prices.csv", "price\n1\n2\n")
    expect run_command(hourly) == CommandResult { stdout: expected }
  })
}

test "a final charge that's out of reach gets a message and no plan" with scenarios {
  with_tool(() => {
    write_file(
      "battery.json",
      sample_battery.replace(`final_charge_mwh": 50`, `final_charge_mwh": 200`),
    )
    expect run_command("prices.csv battery.json -m 6") == refused(
      1,
      "the final charge of 200.000 MWh can't be reached: "
        + "at full power in every interval, the battery only gets to 145.000000 MWh",
    )
  })
}

test "a mistake in a file is reported with the file's name" with scenarios {
  with_tool(() => {
    expect run_command("x battery.json -m 60") == refused(2, "x: no such file or folder")
    expect run_command("prices.csv y -m 60") == refused(2, "y: no such file or folder")

    write_file("battery.json", sample_battery.replace("200", "20"))
    expect run_command(hourly) == refused(2, "battery.json: start_charge_mwh is above capacity_mwh")

    write_file("prices.csv", "price\n1\nn/a\n")
    expect run_command(hourly)
      == refused(2, "prices.csv: line 3: the price is too large or isn't a number, such as -12.5")

    write_file("prices.csv", "price\n1\n\n3\n")
    expect run_command(hourly)
      == refused(2, "prices.csv: there's a blank line above line 4, so a price may be missing")

    write_file("prices.csv", "price,Price\n1,2\n")
    expect run_command(hourly)
      == refused(2, "prices.csv: the header has more than one column named price")
  })
}

test "prices that are too large to count are refused" with scenarios {
  with_tool(() => {
    write_file("prices.csv", "price\n1e12\n")
    expect run_command(hourly) == refused(
      2,
      "over 1,000,000,000,000 is at stake, which is too much to count exactly: "
        + "give the prices in a larger unit, such as thousands",
    )
  })
}

test "the length of an interval is never guessed" with scenarios {
  with_tool(() => {
    expect run_command("prices.csv battery.json") == refused(2, "--minutes is needed (see --help)")
    expect run_command("prices.csv battery.json -m 0")
      == refused(2, "--minutes must be at least 1 (see --help)")
  })
}

// Runs the command on these prices, with the example's battery.
fn run_on(prices: Str, options: Str = "--minutes 60") -> CommandResult {
  write_file("prices.csv", prices)
  run_command("prices.csv battery.json {options}")
}

fn out_of_step(line: Int, fault: Str) -> CommandResult {
  refused(
    2,
    "prices.csv: line {line}: the time is {fault} (--no-time-check makes any times labels)",
  )
}

fn wrong_distance(line: Int, minutes: Int) -> CommandResult {
  out_of_step(line, "the wrong distance from the row above, for --minutes {minutes}")
}

test "rows that are newest first, have a gap or don't match --minutes are refused" with scenarios {
  newest_first = "time,price\n" + sample_prices.lines()[1..].reversed().join("\n")
  with_tool(() => {
    expect run_on(newest_first) == wrong_distance(3, 60)
    expect run_on(sample_prices.replace("12:00,-30\n", "")) == wrong_distance(5, 60)
    expect run_on(sample_prices, "--minutes 15") == wrong_distance(3, 15)
  })
}

test "a time can't add a row to the plan" with scenarios {
  with_tool(() => {
    write_file("prices.csv", "time,price\n\"a\nb\",1\n")
    expect run_command(hourly).stdout.lines()[1].starts_with("a\u{fffd}b ")
  })
}

test "a reader that goes away ends the tool with 141" with scenarios {
  with_tool(() => {
    process = start_command(hourly)
    process.close_output()
    expect process.wait_for_exit(1m) == 141
  })
}

// Changes one byte of a valid file, or truncates it there.
fn damaged(text: Str, position: u16, new_byte: u8?) -> Text {
  var bytes = copy text.bytes
  index = Int(position) % bytes.size
  if new_byte is some(byte) { bytes[index] = byte } else { bytes.truncate(index) }
  bytes.utf8_lossy()
}

test "a damaged file doesn't hang or crash the planner" (position: u16, new_byte: u8?) {
  (prices_text, battery_text) = each(
    (damaged(sample_prices, position, new_byte), Text(sample_battery)),
    (Text(sample_prices), damaged(sample_battery, position, new_byte)),
  )

  intervals = forecast.parse(prices_text) catch _ { return }
  description = battery.parse(battery_text) catch _ { return }
  _ = tasks.isolated(limits: tasks.Limits { cpu: :total(1s), memory: 1 << 28 }, () => {
    best = plan.make(description, 60, intervals.map(interval => interval.price)) catch _ {
      return 0
    }

    report.format(intervals, best).size
  })
}
