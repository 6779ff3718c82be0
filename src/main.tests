// These tests run the real main on a simulated machine. This file has the examples and the command
// line, and each other subject has a file in command/.
import tasks
import server/scenarios { CommandResult, run_command, start_command }
import ./command/inputs { BatteryFile, run_on }
import ./command/refusals { refused }

pub const example_prices: Str = embed "../example/prices.csv"
const half_hourly_prices: Str = embed "../example/half_hourly_prices.csv"
const example_json: Str = embed "../example/battery.json"
const example_json_with_costs: Str = embed "../example/battery_with_costs.json"

pub const example_files = "example/prices.csv example/battery.json"

// Runs the scene on a machine that has the planner and the files in example/.
pub fn with_tool(scene: fn()) {
  scenarios.run(
    main,
    autostart: false,
    files: [
      ("example/prices.csv", example_prices),
      ("example/half_hourly_prices.csv", half_hourly_prices),
      ("example/battery.json", example_json),
      ("example/battery_with_costs.json", example_json_with_costs),
    ],
    scene,
  )
}

test "prints the example's plan" with scenarios {
  expected = """
    time      price  action       power_mw  charge_mwh      cash
    09:00   42.0000  idle         0.000000   50.000000      0.00
    10:00   44.0000  discharge   47.500000    0.000000   2090.00
    11:00  -15.0000  charge     100.000000   95.000000   1500.00
    12:00  -30.0000  charge     100.000000  190.000000   3000.00
    13:00  -12.5000  charge      10.526316  200.000000    131.58
    14:00   20.0000  idle         0.000000  200.000000      0.00
    15:00   95.0000  discharge   90.000000  105.263158   8550.00
    16:00  140.0000  discharge  100.000000    0.000000  14000.00
    17:00   60.0000  idle         0.000000    0.000000      0.00
    18:00   38.0000  charge      52.631579   50.000000  -2000.00

    Expected profit: 27271.58

    """

  with_tool(() => {
    expect run_command("{example_files} --minutes 60") == CommandResult { stdout: expected }
  })
}

test "prints the plan for the example with costs" with scenarios {
  expected = """
    time      price  action       power_mw  charge_mwh      cash    fees     wear
    09:00   42.0000  idle         0.000000   50.000000      0.00    0.00     0.00
    10:00   44.0000  idle         0.000000   50.000000      0.00    0.00     0.00
    11:00  -15.0000  charge      57.894737  105.000000    868.42  463.16     0.00
    12:00  -30.0000  charge     100.000000  200.000000   3000.00  800.00    80.00
    13:00  -12.5000  idle         0.000000  200.000000      0.00    0.00    80.00
    14:00   20.0000  idle         0.000000  200.000000      0.00    0.00    80.00
    15:00   95.0000  discharge   42.500000  155.263158   4037.50    0.00  2236.84
    16:00  140.0000  discharge  100.000000   50.000000  14000.00    0.00  5263.16
    17:00   60.0000  idle         0.000000   50.000000      0.00    0.00     0.00
    18:00   38.0000  idle         0.000000   50.000000      0.00    0.00     0.00

    Bought: 157.895 MWh
    Sold: 142.500 MWh
    Full cycles: 0.75
    Cash: 21905.92
    Fees: 1263.16
    Wear: 7740.00
    Expected profit: 12902.76

    """

  with_tool(() => {
    expect run_command("example/prices.csv example/battery_with_costs.json --minutes 60")
      == CommandResult { stdout: expected }
  })
}

test "prints the blocks for the half-hourly example" with scenarios {
  expected = """
    time   minutes  action       power_mw  charge_mwh      cash
    09:00      120  charge      78.947368  200.000000  -1894.74
    11:00      120  idle         0.000000  200.000000      0.00
    13:00       30  discharge   80.000000  157.894737   3800.00
    13:30       90  discharge  100.000000    0.000000  19500.00
    15:00       60  idle         0.000000    0.000000      0.00
    16:00       60  charge      52.631579   50.000000  -2000.00

    Expected profit: 19405.26

    """

  with_tool(() => {
    expect run_command("example/half_hourly_prices.csv example/battery.json --minutes 30 --blocks")
      == CommandResult { stdout: expected }
  })
}

test "a power that's under a watt is printed" with scenarios {
  leaky = BatteryFile {
    capacity_mwh: 1,
    start_charge_mwh: 0.004,
    max_charge_mw: 1,
    max_discharge_mw: 1,
    discharge_loss_percent: 99.99,
  }

  expected = """
    time   price  action      power_mw  charge_mwh  cash
    1     1.0000  idle       0.0000000    0.004000  0.00
    2     2.0000  discharge  0.0000004    0.000000  0.00

    Expected profit: 0.00

    """

  with_tool(() => {
    expect run_on(leaky, "price\n1\n2\n") == CommandResult { stdout: expected }
  })
}

test "a discharge wins a tie with a charge that moves the same energy" with scenarios {
  battery = BatteryFile {
    capacity_mwh: 18,
    start_charge_mwh: 8,
    final_charge_mwh: 8,
    max_charge_mw: 10,
    max_discharge_mw: 2,
    discharge_loss_percent: 50,
  }

  expected = """
    time     price  action     power_mw  charge_mwh    cash
    1     -40.0000  discharge  2.000000    4.000000  -80.00
    2     -40.0000  charge     4.000000    8.000000  160.00

    Expected profit: 80.00

    """

  prices = "price\n-40\n-40\n"
  with_tool(() => {
    expect run_on(battery, prices) == CommandResult { stdout: expected }
  })
}

test "the length of an interval is never guessed" with scenarios {
  with_tool(() => {
    expect run_command(example_files) == refused(2, "--minutes is needed (see --help)")
    expect run_command("{example_files} -m 0")
      == refused(2, "--minutes must be at least 1 (see --help)")
  })
}

test "a reader that goes away ends the tool with 141" with scenarios {
  with_tool(() => {
    process = start_command("{example_files} --minutes 60")
    process.close_output()
    expect process.wait_for_exit(1m) == 141
  })
}

// Changes one byte of a valid file, or truncates it there.
fn damaged(text: Str, position: u16, new_byte: u8?) -> Text {
  var bytes = copy text.bytes
  index = Int(position) % bytes.size
  if new_byte is some(byte) { bytes[index] = byte } else { bytes.truncate(index) }
  bytes.utf8_lossy()
}

test "a damaged file doesn't hang or crash the planner" (position: u16, new_byte: u8?) {
  (prices_text, battery_text) = each(
    (damaged(example_prices, position, new_byte), Text(example_json)),
    (Text(example_prices), damaged(example_json, position, new_byte)),
    (Text(example_prices), damaged(example_json_with_costs, position, new_byte)),
  )

  intervals = forecast.parse(prices_text, each(none, 60)) catch _ { return }
  description = battery.parse(battery_text) catch _ { return }
  _ = tasks.isolated(limits: tasks.Limits { cpu: :total(1s), memory: 1 << 28 }, () => {
    best = plan.make(description, 60, intervals) catch _ { return 0 }

    report.format(intervals, best).size
  })
}
