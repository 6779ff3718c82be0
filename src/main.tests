// These tests run the real main on a simulated machine.
import json { Json }
import tasks
import time
import server/scenarios { CommandResult, run_command, start_command, write_file }
import ./times { Kind }

const example_prices: Str = embed "../example/prices.csv"
const half_hourly_prices: Str = embed "../example/half_hourly_prices.csv"
const example_json: Str = embed "../example/battery.json"
const example_json_with_costs: Str = embed "../example/battery_with_costs.json"

// What a test writes in the battery's file. Unlike a Battery, it may break the rules.
data BatteryFile {
  capacity_mwh: F64,
  start_charge_mwh: F64 = 0,
  final_charge_mwh: F64 = 0,
  max_charge_mw: F64,
  max_discharge_mw: F64,
  charge_loss_percent: F64 = 0,
  discharge_loss_percent: F64 = 0,
  wear_cost_per_mwh: F64? = none,
  high_charge_mwh: F64? = none,
  high_charge_cost_per_mwh_hour: F64? = none,
  buy_fee_per_mwh: F64? = none,
  sell_fee_per_mwh: F64? = none,
}

BatteryFile is Json

const example_battery = BatteryFile {
  capacity_mwh: 200,
  start_charge_mwh: 50,
  final_charge_mwh: 50,
  max_charge_mw: 100,
  max_discharge_mw: 100,
  charge_loss_percent: 5,
  discharge_loss_percent: 5,
}

const lossless = BatteryFile { capacity_mwh: 10, max_charge_mw: 10, max_discharge_mw: 10 }
const lossy = BatteryFile { ..lossless, charge_loss_percent: 20 }

// Its charges were typed in kWh by mistake, so it would take months to fill.
const in_kwh = BatteryFile {
  capacity_mwh: 200_000,
  start_charge_mwh: 50_000,
  final_charge_mwh: 200_000,
  max_charge_mw: 50,
  max_discharge_mw: 50,
  charge_loss_percent: 5,
  discharge_loss_percent: 5,
}

// Runs the scene on a machine that has the planner and the files in example/.
fn with_tool(scene: fn()) {
  scenarios.run(
    main,
    autostart: false,
    files: [
      ("example/prices.csv", example_prices),
      ("example/half_hourly_prices.csv", half_hourly_prices),
      ("example/battery.json", example_json),
      ("example/battery_with_costs.json", example_json_with_costs),
    ],
    scene,
  )
}

// Writes prices.csv and battery.json, and runs the command on them.
fn run_on(battery: BatteryFile, prices: Str, options: Str = "--minutes 60") -> CommandResult {
  write_file("prices.csv", prices)
  write_file("battery.json", json.encode(battery))
  run_command("prices.csv battery.json {options}")
}

fn refused(exit_code: u8, message: Str) -> CommandResult {
  CommandResult { exit_code, stderr: "dispatch: {message}\n" }
}

const example_files = "example/prices.csv example/battery.json"

test "prints the example's plan" with scenarios {
  expected = """
    time      price  action       power_mw  charge_mwh      cash
    09:00   42.0000  idle         0.000000   50.000000      0.00
    10:00   44.0000  discharge   47.500000    0.000000   2090.00
    11:00  -15.0000  charge     100.000000   95.000000   1500.00
    12:00  -30.0000  charge     100.000000  190.000000   3000.00
    13:00  -12.5000  charge      10.526316  200.000000    131.58
    14:00   20.0000  idle         0.000000  200.000000      0.00
    15:00   95.0000  discharge   90.000000  105.263158   8550.00
    16:00  140.0000  discharge  100.000000    0.000000  14000.00
    17:00   60.0000  idle         0.000000    0.000000      0.00
    18:00   38.0000  charge      52.631579   50.000000  -2000.00

    Expected profit: 27271.58

    """

  with_tool(() => {
    expect run_command("{example_files} --minutes 60") == CommandResult { stdout: expected }
  })
}

test "prints the plan for the example with costs" with scenarios {
  expected = """
    time      price  action       power_mw  charge_mwh      cash    fees     wear
    09:00   42.0000  idle         0.000000   50.000000      0.00    0.00     0.00
    10:00   44.0000  idle         0.000000   50.000000      0.00    0.00     0.00
    11:00  -15.0000  charge      57.894737  105.000000    868.42  463.16     0.00
    12:00  -30.0000  charge     100.000000  200.000000   3000.00  800.00    80.00
    13:00  -12.5000  idle         0.000000  200.000000      0.00    0.00    80.00
    14:00   20.0000  idle         0.000000  200.000000      0.00    0.00    80.00
    15:00   95.0000  discharge   42.500000  155.263158   4037.50    0.00  2236.84
    16:00  140.0000  discharge  100.000000   50.000000  14000.00    0.00  5263.16
    17:00   60.0000  idle         0.000000   50.000000      0.00    0.00     0.00
    18:00   38.0000  idle         0.000000   50.000000      0.00    0.00     0.00

    Bought: 157.895 MWh
    Sold: 142.500 MWh
    Full cycles: 0.75
    Cash: 21905.92
    Fees: 1263.16
    Wear: 7740.00
    Expected profit: 12902.76

    """

  with_tool(() => {
    expect run_command("example/prices.csv example/battery_with_costs.json --minutes 60")
      == CommandResult { stdout: expected }
  })
}

test "prints the blocks for the half-hourly example" with scenarios {
  expected = """
    time   minutes  action       power_mw  charge_mwh      cash
    09:00      120  charge      78.947368  200.000000  -1894.74
    11:00      120  idle         0.000000  200.000000      0.00
    13:00       30  discharge   80.000000  157.894737   3800.00
    13:30       90  discharge  100.000000    0.000000  19500.00
    15:00       60  idle         0.000000    0.000000      0.00
    16:00       60  charge      52.631579   50.000000  -2000.00

    Expected profit: 19405.26

    """

  with_tool(() => {
    expect run_command("example/half_hourly_prices.csv example/battery.json --minutes 30 --blocks")
      == CommandResult { stdout: expected }
  })
}

test "a power that's under a watt is printed" with scenarios {
  leaky = BatteryFile {
    capacity_mwh: 1,
    start_charge_mwh: 0.004,
    max_charge_mw: 1,
    max_discharge_mw: 1,
    discharge_loss_percent: 99.99,
  }

  expected = """
    time   price  action      power_mw  charge_mwh  cash
    1     1.0000  idle       0.0000000    0.004000  0.00
    2     2.0000  discharge  0.0000004    0.000000  0.00

    Expected profit: 0.00

    """

  with_tool(() => {
    expect run_on(leaky, "price\n1\n2\n") == CommandResult { stdout: expected }
  })
}

test "a final charge that's out of reach gets a message and no plan" with scenarios {
  battery = BatteryFile { ..example_battery, final_charge_mwh: 200 }
  with_tool(() => {
    expect run_on(battery, example_prices, "-m 6 --no-time-check") == refused(
      1,
      "the final charge of 200.000 MWh can't be reached: "
        + "at full power in every interval, the battery only gets to 145.000000 MWh",
    )

    // The example's rows are hourly, and that fault comes first.
    expect run_on(battery, example_prices, "-m 6") == wrong_distance(3, 6)
  })
}

test "a mistake in a file is reported with the file's name" with scenarios {
  with_tool(() => {
    expect run_command("x example/battery.json -m 60") == refused(2, "x: no such file or folder")
    expect run_command("example/prices.csv y -m 60") == refused(2, "y: no such file or folder")

    overfull = BatteryFile { ..example_battery, capacity_mwh: 20 }
    expect run_on(overfull, example_prices)
      == refused(2, "battery.json: start_charge_mwh is above capacity_mwh")

    // A mistake in the forecast comes before one in the battery.
    expect run_on(overfull, "price\n1\nn/a\n")
      == refused(2, "prices.csv: line 3: the price is too large or isn't a number, such as -12.5")

    expect run_on(overfull, "price\n1\n\n3\n")
      == refused(2, "prices.csv: there's a blank line above line 4, so a price may be missing")

    expect run_on(overfull, "price,Price\n1,2\n")
      == refused(2, "prices.csv: the header has more than one column named price")
  })
}

test "prices that are too large to count are refused" with scenarios {
  with_tool(() => {
    expect run_on(example_battery, "price\n1e12\n") == refused(
      2,
      "over 1,000,000,000,000 is at stake, which is too much to count exactly: "
        + "give the prices in a larger unit, such as thousands",
    )
  })
}

test "the length of an interval is never guessed" with scenarios {
  with_tool(() => {
    expect run_command(example_files) == refused(2, "--minutes is needed (see --help)")
    expect run_command("{example_files} -m 0")
      == refused(2, "--minutes must be at least 1 (see --help)")
  })
}

fn out_of_step(line: Int, fault: Str) -> CommandResult {
  refused(
    2,
    "prices.csv: line {line}: the time is {fault} (--no-time-check makes any times labels)",
  )
}

fn not_real(line: Int) -> CommandResult {
  out_of_step(line, "not a real time, such as 09:00 or 2027-01-06 09:00, though another row's is")
}

fn another_kind(line: Int) -> CommandResult {
  out_of_step(line, "of another kind than the first row's: it adds or lacks a date or an offset")
}

fn wrong_distance(line: Int, minutes: Int) -> CommandResult {
  out_of_step(line, "the wrong distance from the row above, for --minutes {minutes}")
}

test "rows that are newest first, have a gap or don't match --minutes are refused" with scenarios {
  newest_first = "time,price\n" + example_prices.lines()[1..].reversed().join("\n")
  with_tool(() => {
    expect run_on(example_battery, newest_first) == wrong_distance(3, 60)
    expect run_on(example_battery, example_prices.replace("12:00,-30\n", ""))
      == wrong_distance(5, 60)
    expect run_on(example_battery, example_prices, "--minutes 15") == wrong_distance(3, 15)
  })
}

// Gives each time the price in the same position.
fn forecast_of(cells: [Str], prices: [Int] = [10, 50, 30]) -> Text {
  var text: Text = "time,price\n"
  for at, cell in cells { text.add("{cell},{prices[at]}\n") }
  text
}

test "each kind of real time is checked" with scenarios {
  with_tool(() => {
    expect run_on(example_battery, forecast_of(["11:00", "10:00", "09:00"]))
      == wrong_distance(3, 60)
    expect run_on(example_battery, forecast_of([
      "2028-02-28 22:00", "2028-02-28 23:00", "2028-03-01 00:00",
    ])) == wrong_distance(4, 60)
    expect run_on(example_battery, forecast_of([
      "2027-01-06T09:00Z", "2027-01-06T09:15Z", "2027-01-06T09:30Z",
    ])) == wrong_distance(3, 60)
    expect run_on(example_battery, forecast_of([
      "2027-02-29 23:00", "2027-03-01 00:00", "2027-03-01 01:00",
    ])) == not_real(2)
    expect run_on(example_battery, forecast_of(["09:00", "10:00", ""])) == not_real(4)
    expect run_on(example_battery, forecast_of(["2027-01-06 09:00", "2027-01-06 10:00Z"]))
      == another_kind(3)
  })
}

test "clock times may run through midnight" with scenarios {
  expected = """
    time        price  action      power_mw  charge_mwh    cash
    23:30     10.0000  charge     10.000000    4.000000  -50.00
    24:00     50.0000  discharge   8.000000    0.000000  200.00
    0:30      -5.0000  charge     10.000000    4.000000   25.00
    01:00:00  40.0000  discharge   8.000000    0.000000  160.00

    Expected profit: 335.00

    """

  with_tool(() => {
    expect run_on(lossy, "time,price\n23:30,10\n24:00,50\n0:30,-5\n01:00:00,40\n\n", "--minutes 30")
      == CommandResult { stdout: expected }
  })
}

test "times with offsets may cross a change of the clocks" with scenarios {
  prices = forecast_of(
    [
      "2026-10-25T01:00+02:00",
      "2026-10-25T02:00+02:00",
      "2026-10-25 02:00+01:00",
      "2026-10-25T02:00:00Z",
    ],
    [20, 10, 30, 60],
  )

  expected = """
    time                      price  action      power_mw  charge_mwh     cash
    2026-10-25T01:00+02:00  20.0000  charge      2.500000    2.000000   -50.00
    2026-10-25T02:00+02:00  10.0000  charge     10.000000   10.000000  -100.00
    2026-10-25 02:00+01:00  30.0000  idle        0.000000   10.000000     0.00
    2026-10-25T02:00:00Z    60.0000  discharge  10.000000    0.000000   600.00

    Expected profit: 450.00

    """

  with_tool(() => {
    expect run_on(lossy, prices) == CommandResult { stdout: expected }
  })
}

test "local times need --no-time-check to cross a change of the clocks" with scenarios {
  prices = forecast_of(
    ["2026-10-25 01:00", "2026-10-25 02:00", "2026-10-25 02:00", "2026-10-25 03:00"],
    [20, 10, 30, 60],
  )

  expected = """
    time                price  action      power_mw  charge_mwh     cash
    2026-10-25 01:00  20.0000  charge      2.500000    2.000000   -50.00
    2026-10-25 02:00  10.0000  charge     10.000000   10.000000  -100.00
    2026-10-25 02:00  30.0000  idle        0.000000   10.000000     0.00
    2026-10-25 03:00  60.0000  discharge  10.000000    0.000000   600.00

    Expected profit: 450.00

    """

  with_tool(() => {
    expect run_on(lossy, prices) == wrong_distance(4, 60)
    expect run_on(lossy, prices, "--minutes 60 --no-time-check")
      == CommandResult { stdout: expected }
  })
}

test "--no-time-check turns off no other check" with scenarios {
  prices = each(
    "time,price\n09:00,1\n10:00,\n",
    "time,price\n09:00,1\n\n10:00,2\n",
    "time,price\n09:00,1\n10:00\n",
    "time,price,time\n09:00,1,09:00\n",
  )

  with_tool(() => {
    checked = run_on(example_battery, prices)
    expect checked.exit_code == 2
      and run_on(example_battery, prices, "--minutes 60 --no-time-check") == checked
  })
}

type OffsetMinutes = Int where -1440 < it < 1440
type Zeros = Int where 0 <= it <= 30
type Spelling { is_short: Bool, has_t: Bool, prefers_24: Bool, zeros: Zeros, offset: OffsetMinutes }

// Writes the time that's so many seconds after the start of 1970.
fn Spelling.write(self, kind: Kind, seconds: Int) -> Text {
  local = seconds + if kind == :with_offset { @offset * 60 } else { 0 }
  in_day = if @prefers_24 and local % 86400 == 0 { 86400 } else { local.floor_mod(86400) }
  hour = (in_day / 3600).zero_pad(if @is_short { 1 } else { 2 })
  fraction = if @zeros == 0 { "" } else { ".{"0".repeat(@zeros)}" }
  second = if @is_short and in_day % 60 == 0 {
    ""
  } else {
    ":{(in_day % 60).zero_pad(2)}{fraction}"
  }

  clock = "{hour}:{(in_day / 60 % 60).zero_pad(2)}{second}"
  dated = "{time.date(Moment.from_seconds(local - in_day))}{if @has_t { "T" } else { " " }}{clock}"
  offset = "{(@offset.abs() / 60).zero_pad(2)}:{(@offset.abs() % 60).zero_pad(2)}"
  match kind {
    :clock => clock
    :dated => dated
    :with_offset if @offset == 0 and @is_short => "{dated}Z"
    :with_offset => "{dated}{if @offset < 0 { "-" } else { "+" }}{offset}"
  }
}

// What can happen to one row of a forecast that lines up.
type Slip = intact | label | of_kind(Kind) | off_by_seconds(i16) | off_by_rows(i8) | off_by_days(i8)

type UpToTwoDays = Int where 1 <= it <= 2880

test "real times are planned just when every row lines up, and else the first fault is named" (
  kind: Kind,
  start_day: i16,
  start_second: u16,
  minutes: UpToTwoDays,
  spellings: List<Spelling>,
  slips: List<(u8, Slip)>,
) with scenarios {
  if spellings.is_empty() { return }

  // Each row is its kind and its seconds, or none for a label.
  start = Int(start_day) * 86400 + each(0, Int(start_second))
  var rows: List<(Kind, Int)?> =
    List.filled_by(spellings.size, at => (kind, start + at * minutes * 60))
  for (position, slip) in slips.first_items(each(0, 1, slips.size)) {
    at = Int(position) % rows.size
    due = start + at * minutes * 60
    rows[at] = match slip {
      :intact => (kind, due)
      :label => none
      :of_kind(other) => (other, due)
      :off_by_seconds(count) => (kind, due + Int(count))
      :off_by_rows(count) => (kind, due + Int(count) * minutes * 60)
      :off_by_days(count) => (kind, due + Int(count) * 86400)
    }
  }

  var prices: Text = "time,price\n", cells = List<Text>()
  for at, row in rows {
    cells.push(if row is some((own, seconds)) { spellings[at].write(own, seconds) } else { "soon" })
    prices.add(" {cells[at]} ,{at % 3 * 20}\n")
  }

  with_tool(() => {
    unchecked = run_on(example_battery, prices, "--minutes {minutes} --no-time-check")
    expect unchecked.exit_code == 0 and unchecked.stderr == ""
    for at, cell in cells {
      expect unchecked.stdout.lines()[at + 1].starts_with("{cell} ")
    }

    expect run_on(example_battery, prices, "--minutes {minutes}")
      == (first_fault(rows, minutes) else unchecked)
  })
}

// This compares each row with the first, where the program compares it with the one above.
fn first_fault(rows: [(Kind, Int)?], minutes: Int) -> CommandResult? {
  if rows.all(row => row is none) { return none }
  (first_kind, start) = rows[0] else return not_real(2)
  for at, row in rows {
    (kind, seconds) = row else return not_real(at + 2)
    if kind != first_kind { return another_kind(at + 2) }
    due = start + at * minutes * 60
    looks_due = kind == :clock and seconds.floor_mod(86400) == due.floor_mod(86400)
    if seconds != due and not looks_due { return wrong_distance(at + 2, minutes) }
  }

  none
}

test "wear makes the battery pass up a small gap, and the table shows the costs" with scenarios {
  battery = BatteryFile {
    capacity_mwh: 100,
    max_charge_mw: 100,
    max_discharge_mw: 100,
    charge_loss_percent: 10,
    discharge_loss_percent: 10,
    wear_cost_per_mwh: 25,
  }

  expected = """
    time      price  action       power_mw  charge_mwh      cash  fees     wear
    09:00   20.0000  charge      11.111111   10.000000   -222.22  0.00     0.00
    10:00   50.0000  idle         0.000000   10.000000      0.00  0.00     0.00
    11:00   20.0000  charge     100.000000  100.000000  -2000.00  0.00     0.00
    12:00  120.0000  discharge   90.000000    0.000000  10800.00  0.00  2500.00

    Bought: 111.111 MWh
    Sold: 90.000 MWh
    Full cycles: 1.00
    Cash: 8577.78
    Fees: 0.00
    Wear: 2500.00
    Expected profit: 6077.78

    """

  prices = "time,price\n09:00,20\n10:00,50\n11:00,20\n12:00,120\n"
  with_tool(() => {
    expect run_on(battery, prices) == CommandResult { stdout: expected }
  })
}

test "the battery rests on a gap that exactly covers the losses and costs" with scenarios {
  battery = BatteryFile {
    capacity_mwh: 80,
    max_charge_mw: 100,
    max_discharge_mw: 100,
    charge_loss_percent: 20,
    wear_cost_per_mwh: 20,
    buy_fee_per_mwh: 4,
    sell_fee_per_mwh: 5,
  }

  expected = """
    time    price  action  power_mw  charge_mwh  cash  fees  wear
    1     32.0000  idle    0.000000    0.000000  0.00  0.00  0.00
    2     70.0000  idle    0.000000    0.000000  0.00  0.00  0.00

    Bought: 0.000 MWh
    Sold: 0.000 MWh
    Full cycles: 0.00
    Cash: 0.00
    Fees: 0.00
    Wear: 0.00
    Expected profit: 0.00

    """

  prices = "price\n32\n70\n"
  with_tool(() => {
    expect run_on(battery, prices) == CommandResult { stdout: expected }
  })
}

test "costs that are refused exit with 2, even if the final charge is out of reach" with scenarios {
  slow = BatteryFile {
    capacity_mwh: 500_000,
    start_charge_mwh: 500_000,
    max_charge_mw: 1,
    max_discharge_mw: 100_000,
  }

  dear = BatteryFile { ..slow, wear_cost_per_mwh: 1e6, sell_fee_per_mwh: 1e6 }
  prices = "price\n1\n2\n3\n"
  with_tool(() => {
    expect run_on(BatteryFile { ..slow, wear_cost_per_mwh: 1 }, prices).exit_code == 1
    expect run_on(BatteryFile { ..slow, wear_cost_per_mwh: -1 }, prices)
      == refused(2, `battery.json: "wear_cost_per_mwh": must be 0 to 1000000`)
    expect run_on(dear, prices) == refused(
      2,
      "over 1,000,000,000,000 is at stake, which is too much to count exactly: "
        + "give the prices and costs in a larger unit, such as thousands",
    )
  })
}

test "every interval pays for a high charge, and reaching the final charge may lose money"
    with scenarios {
  battery = BatteryFile {
    capacity_mwh: 100,
    start_charge_mwh: 100,
    final_charge_mwh: 90,
    max_charge_mw: 10,
    max_discharge_mw: 10,
    discharge_loss_percent: 20,
    wear_cost_per_mwh: 30,
    high_charge_mwh: 80,
    high_charge_cost_per_mwh_hour: 0.5,
  }

  expected = """
    time    price  action     power_mw  charge_mwh    cash  fees    wear
    1     10.0000  idle       0.000000  100.000000    0.00  0.00   20.00
    2     25.0000  discharge  4.000000   90.000000  200.00  0.00  310.00
    3     25.0000  idle       0.000000   90.000000    0.00  0.00   10.00

    Bought: 0.000 MWh
    Sold: 8.000 MWh
    Full cycles: 0.10
    Cash: 200.00
    Fees: 0.00
    Wear: 340.00
    Expected profit: -140.00

    """

  prices = "price\n10\n25\n25\n"
  with_tool(() => {
    expect run_on(battery, prices, "--minutes 120") == CommandResult { stdout: expected }
  })
}

test "a level of high charge without its cost is refused" with scenarios {
  battery = BatteryFile {
    capacity_mwh: 100,
    max_charge_mw: 100,
    max_discharge_mw: 100,
    charge_loss_percent: 10,
    discharge_loss_percent: 10,
    high_charge_mwh: 80,
  }

  with_tool(() => {
    expect run_on(battery, "price\n20\n120\n") == refused(
      2,
      "battery.json: "
        + "high_charge_cost_per_mwh_hour is needed, since a level of high charge is given",
    )
  })
}

test "a fee in the battery adds to one in the forecast" with scenarios {
  battery = BatteryFile {
    capacity_mwh: 40,
    max_charge_mw: 100,
    max_discharge_mw: 100,
    charge_loss_percent: 20,
    buy_fee_per_mwh: 2.5,
  }

  expected = """
    time      price  action       power_mw  charge_mwh     cash     fees  wear
    16:00   10.0000  idle         0.000000    0.000000     0.00     0.00  0.00
    16:30   18.0000  charge     100.000000   40.000000  -900.00   175.00  0.00
    17:00   90.0000  discharge   80.000000    0.000000  3600.00  -320.00  0.00
    17:30  100.0000  idle         0.000000    0.000000     0.00     0.00  0.00

    Bought: 50.000 MWh
    Sold: 40.000 MWh
    Full cycles: 1.00
    Cash: 2700.00
    Fees: -145.00
    Wear: 0.00
    Expected profit: 2845.00

    """

  prices = "time,price,Buy_Fee_Per_MWh,sell_fee_per_mwh\n16:00,10,15,0\n16:30,18,1,0\n17:00,90,1,-8\n17:30,100,1,4\n"
  with_tool(() => {
    expect run_on(battery, prices, "--minutes 30") == CommandResult { stdout: expected }
  })
}

test "a credit is earned, but never by charging and discharging at once" with scenarios {
  battery = BatteryFile {
    capacity_mwh: 50,
    start_charge_mwh: 50,
    final_charge_mwh: 50,
    max_charge_mw: 100,
    max_discharge_mw: 100,
    charge_loss_percent: 20,
    discharge_loss_percent: 20,
  }

  expected = """
    time     price  action      power_mw  charge_mwh     cash      fees  wear
    1      10.0000  discharge  40.000000    0.000000   400.00      0.00  0.00
    2     -20.0000  idle        0.000000    0.000000     0.00      0.00  0.00
    3     -20.0000  charge     62.500000   50.000000  1250.00  -1875.00  0.00

    Bought: 62.500 MWh
    Sold: 40.000 MWh
    Full cycles: 1.00
    Cash: 1650.00
    Fees: -1875.00
    Wear: 0.00
    Expected profit: 3525.00

    """

  prices = "price,buy_fee_per_mwh\n10,-30\n-20,-30\n-20,-30\n"
  with_tool(() => {
    expect run_on(battery, prices) == CommandResult { stdout: expected }
  })
}

test "the battery only goes above its high charge just before it sells" with scenarios {
  battery = BatteryFile {
    capacity_mwh: 100,
    max_charge_mw: 200,
    max_discharge_mw: 200,
    high_charge_mwh: 60,
    high_charge_cost_per_mwh_hour: 8,
  }

  expected = """
    time     price  action       power_mw  charge_mwh      cash  fees    wear
    1      10.0000  charge     120.000000   60.000000   -600.00  0.00    0.00
    2      40.0000  idle         0.000000   60.000000      0.00  0.00    0.00
    3      40.0000  idle         0.000000   60.000000      0.00  0.00    0.00
    4      20.0000  charge      80.000000  100.000000   -800.00  0.00  160.00
    5     100.0000  discharge  200.000000    0.000000  10000.00  0.00    0.00

    Bought: 100.000 MWh
    Sold: 100.000 MWh
    Full cycles: 1.00
    Cash: 8600.00
    Fees: 0.00
    Wear: 160.00
    Expected profit: 8440.00

    """

  prices = "price,sell_fee_per_mwh\n10,0\n40,35\n40,35\n20,35\n100,0\n"
  with_tool(() => {
    expect run_on(battery, prices, "--minutes 30") == CommandResult { stdout: expected }
  })
}

test "an empty fee is refused with its column and line" with scenarios {
  battery = BatteryFile {
    capacity_mwh: 100,
    max_charge_mw: 100,
    max_discharge_mw: 100,
    charge_loss_percent: 10,
    discharge_loss_percent: 10,
  }

  prices = "price,sell_fee_per_mwh\n20,1\n50,\n120,1\n"
  with_tool(() => {
    expect run_on(battery, prices) == refused(
      2,
      "prices.csv: line 3: sell_fee_per_mwh is too large or isn't a number, such as -12.5",
    )
  })
}

test "any one cost that's given as zero shows the costs, and changes no move" with scenarios {
  (battery, heading, cell) = each(
    (BatteryFile { ..lossy, wear_cost_per_mwh: 0 }, "", ""),
    (BatteryFile { ..lossy, high_charge_mwh: 0, high_charge_cost_per_mwh_hour: 0 }, "", ""),
    (BatteryFile { ..lossy, buy_fee_per_mwh: 0 }, "", ""),
    (BatteryFile { ..lossy, sell_fee_per_mwh: 0 }, "", ""),
    (lossy, ",buy_fee_per_mwh", ",0"),
    (lossy, ",sell_fee_per_mwh", ",0"),
  )

  expected = """
    time    price  action      power_mw  charge_mwh     cash  fees  wear
    1     10.0000  charge     10.000000    8.000000  -100.00  0.00  0.00
    2     50.0000  discharge   8.000000    0.000000   400.00  0.00  0.00

    Bought: 10.000 MWh
    Sold: 8.000 MWh
    Full cycles: 0.80
    Cash: 300.00
    Fees: 0.00
    Wear: 0.00
    Expected profit: 300.00

    """

  with_tool(() => {
    expect run_on(battery, "price{heading}\n10{cell}\n50{cell}\n")
      == CommandResult { stdout: expected }
  })
}

test "--blocks joins neighbours of the same action, and idle ones too" with scenarios {
  battery = BatteryFile { capacity_mwh: 200, max_charge_mw: 100, max_discharge_mw: 100 }

  expected = """
    time   minutes  action       power_mw  charge_mwh      cash
    09:00      120  charge     100.000000  200.000000  -3000.00
    11:00      120  idle         0.000000  200.000000      0.00
    13:00      120  discharge  100.000000    0.000000  19000.00

    Expected profit: 16000.00

    """

  prices = "time,price\n09:00,10\n10:00,20\n11:00,50\n12:00,55\n13:00,100\n14:00,90\n"
  with_tool(() => {
    expect run_on(battery, prices, "--minutes 60 --blocks") == CommandResult { stdout: expected }
  })
}

test "a block has the average power, and its first interval's number if there are no times"
    with scenarios {
  battery = BatteryFile { capacity_mwh: 150, max_charge_mw: 100, max_discharge_mw: 100 }

  expected = """
    time  minutes  action      power_mw  charge_mwh      cash
    1         120  charge     75.000000  150.000000  -1500.00
    3         120  discharge  75.000000    0.000000  12000.00

    Expected profit: 10500.00

    """

  prices = "price\n10\n10\n80\n80\n"
  with_tool(() => {
    expect run_on(battery, prices, "--minutes 60 --blocks") == CommandResult { stdout: expected }
  })
}

test "a block's fees and wear cover all of it, and the totals stay" with scenarios {
  battery = BatteryFile {
    capacity_mwh: 180,
    max_charge_mw: 100,
    max_discharge_mw: 81,
    charge_loss_percent: 10,
    discharge_loss_percent: 10,
    wear_cost_per_mwh: 5,
    high_charge_mwh: 160,
    high_charge_cost_per_mwh_hour: 0.5,
    buy_fee_per_mwh: 2,
  }

  expected = """
    time   minutes  action       power_mw  charge_mwh      cash    fees    wear
    11:00      120  charge     100.000000  180.000000   3000.00  400.00   10.00
    13:00      180  idle         0.000000  180.000000      0.00    0.00   30.00
    16:00      120  discharge   81.000000    0.000000  21870.00  324.00  900.00

    Bought: 200.000 MWh
    Sold: 162.000 MWh
    Full cycles: 1.00
    Cash: 24870.00
    Fees: 724.00
    Wear: 940.00
    Expected profit: 23206.00

    """

  prices = """
    time,price,sell_fee_per_mwh
    11:00,-20,0
    12:00,-10,0
    13:00,40,0
    14:00,45,0
    15:00,42,0
    16:00,150,3
    17:00,120,1
    """

  with_tool(() => {
    expect run_on(battery, prices, "--minutes 60 --blocks") == CommandResult { stdout: expected }
  })
}

test "a block shows its first time as it was written, and its whole length" with scenarios {
  expected = """
    time              minutes  action     power_mw  charge_mwh   cash
    2027-01-06 23:45       15  charge     1.000000    0.250000  -2.50
    2027-01-07 00:00       15  discharge  1.000000    0.000000  25.00

    Expected profit: 22.50

    """

  prices = """
    time,price
    2027-01-06 23:45,10
    2027-01-06 23:50,10
    2027-01-06 23:55,10
    2027-01-07 00:00,100
    2027-01-07 00:05,100
    2027-01-07 00:10,100
    """

  battery = BatteryFile { capacity_mwh: 0.25, max_charge_mw: 1, max_discharge_mw: 1 }
  with_tool(() => {
    expect run_on(battery, prices, "--minutes 5 --blocks") == CommandResult { stdout: expected }
  })
}

test "a plan that only rests is one block" with scenarios {
  battery = BatteryFile {
    capacity_mwh: 200,
    start_charge_mwh: 50,
    final_charge_mwh: 50,
    max_charge_mw: 100,
    max_discharge_mw: 100,
    charge_loss_percent: 5,
    discharge_loss_percent: 5,
  }

  expected = """
    time   minutes  action  power_mw  charge_mwh  cash
    09:00      120  idle    0.000000   50.000000  0.00

    Expected profit: 0.00

    """

  prices = "time,price\n09:00,40\n09:30,41\n10:00,42\n10:30,41\n"
  with_tool(() => {
    expect run_on(battery, prices, "--minutes 30 --blocks") == CommandResult { stdout: expected }
  })
}

test "a block may be a single interval, and --blocks works with --no-time-check" with scenarios {
  battery = BatteryFile { capacity_mwh: 100, max_charge_mw: 100, max_discharge_mw: 100 }

  expected = """
    time   minutes  action       power_mw  charge_mwh      cash
    00:00       60  charge     100.000000  100.000000  -1000.00
    01:00       60  discharge  100.000000    0.000000   9000.00
    01:00       60  charge     100.000000  100.000000  -2000.00
    02:00       60  discharge  100.000000    0.000000   8000.00

    Expected profit: 14000.00

    """

  prices = "time,price\n00:00,10\n01:00,90\n01:00,20\n02:00,80\n"
  with_tool(() => {
    expect run_on(battery, prices, "--minutes 60 --blocks --no-time-check")
      == CommandResult { stdout: expected }
  })
}

test "--blocks changes no refusal" with scenarios {
  fast = BatteryFile { capacity_mwh: 200, max_charge_mw: 100, max_discharge_mw: 100 }
  slow = BatteryFile { ..fast, final_charge_mwh: 200, max_charge_mw: 50, max_discharge_mw: 50 }
  (battery, prices, exit_code, message) = each(
    (slow, "time,price\n09:00,10\n10:00,20\n11:00,30\n", 1, "can't be reached"),
    (fast, "time,price\n09:00,10\n10:00,10\n12:00,10\n13:00,90\n", 2, "line 4"),
    (fast, "price\n1e12\n", 2, "too much to count"),
  )

  with_tool(() => {
    joined = run_on(battery, prices, "--minutes 60 --blocks")
    expect joined.exit_code == exit_code and joined.stdout == "" and joined.stderr.contains(message)
    expect joined == run_on(battery, prices)
  })
}

test "a block may run through midnight" with scenarios {
  battery = BatteryFile { capacity_mwh: 20, max_charge_mw: 10, max_discharge_mw: 20 }

  expected = """
    time   minutes  action      power_mw  charge_mwh     cash
    23:00      120  charge     10.000000   20.000000  -300.00
    1:00        60  discharge  20.000000    0.000000  1800.00

    Expected profit: 1500.00

    """

  prices = "time,price\n23:00,10\n24:00,20\n1:00,90\n"
  with_tool(() => {
    expect run_on(battery, prices, "--minutes 60 --blocks") == CommandResult { stdout: expected }
  })
}

// Holding the averages from 11:00 and from 15:00 would earn 821.49 less than the profit.
test "the example's runs are cut where their average power wouldn't give their cash"
    with scenarios {
  expected = """
    time   minutes  action       power_mw  charge_mwh      cash
    09:00       60  idle         0.000000   50.000000      0.00
    10:00       60  discharge   47.500000    0.000000   2090.00
    11:00      120  charge     100.000000  190.000000   4500.00
    13:00       60  charge      10.526316  200.000000    131.58
    14:00       60  idle         0.000000  200.000000      0.00
    15:00       60  discharge   90.000000  105.263158   8550.00
    16:00       60  discharge  100.000000    0.000000  14000.00
    17:00       60  idle         0.000000    0.000000      0.00
    18:00       60  charge      52.631579   50.000000  -2000.00

    Expected profit: 27271.58

    """

  with_tool(() => {
    expect run_command("{example_files} --minutes 60 --blocks")
      == CommandResult { stdout: expected }
  })
}

test "a block may be longer than the longest interval that can be given" with scenarios {
  with_tool(() => {
    joined = run_on(example_battery, "price\n5\n5\n5\n", "--minutes {Int.max_value()} --blocks")
    expect joined.stdout.lines()[1].starts_with("1     27670116110564327421  idle  ")
  })
}

test "an empty last price is refused" with scenarios {
  with_tool(() => {
    expect run_on(
      example_battery,
      "price\n10\n50\n\n",
      "--minutes 60{each("", " --no-time-check")}",
    )
      == refused(
        2,
        "prices.csv: there's a blank line after the last price, so a price may be missing",
      )
  })
}

test "a time can't add a row to the plan" with scenarios {
  with_tool(() => {
    expect run_on(example_battery, "time,price\n\"a\nb\",1\n") == line_break(2)
    expect run_on(example_battery, "time,price\na\u{b}b,1\n").stdout
      .lines()[1]
      .starts_with("a\u{fffd}b ")
  })
}

test "a reader that goes away ends the tool with 141" with scenarios {
  with_tool(() => {
    process = start_command("{example_files} --minutes 60")
    process.close_output()
    expect process.wait_for_exit(1m) == 141
  })
}

// Changes one byte of a valid file, or truncates it there.
fn damaged(text: Str, position: u16, new_byte: u8?) -> Text {
  var bytes = copy text.bytes
  index = Int(position) % bytes.size
  if new_byte is some(byte) { bytes[index] = byte } else { bytes.truncate(index) }
  bytes.utf8_lossy()
}

test "a damaged file doesn't hang or crash the planner" (position: u16, new_byte: u8?) {
  (prices_text, battery_text) = each(
    (damaged(example_prices, position, new_byte), Text(example_json)),
    (Text(example_prices), damaged(example_json, position, new_byte)),
    (Text(example_prices), damaged(example_json_with_costs, position, new_byte)),
  )

  intervals = forecast.parse(prices_text, each(none, 60)) catch _ { return }
  description = battery.parse(battery_text) catch _ { return }
  _ = tasks.isolated(limits: tasks.Limits { cpu: :total(1s), memory: 1 << 28 }, () => {
    best = plan.make(description, 60, intervals) catch _ { return 0 }

    report.format(intervals, best).size
  })
}

// The example's prices, with one more column that has the same cell in every row.
fn example_with_column(heading: Str, cell: Str) -> Text {
  rows = example_prices.lines()[1..].map(row => "{row},{cell}\n")
  "time,price,{heading}\n{rows.join("")}"
}

fn unknown_column(name: Str) -> CommandResult {
  refused(
    2,
    "prices.csv: the column {name} is unknown: rename it, or leave it out with --ignore-column",
  )
}

test "a cost or a time under another heading is refused, and not dropped" with scenarios {
  heading = each("buy_fee", "wear_cost_per_mwh")
  with_tool(() => {
    expect run_on(example_battery, example_with_column("buy_fee_per_mwh", "50")).stdout
      .ends_with(" 14232.76\n")
    expect run_on(example_battery, example_with_column(heading, "50")) == unknown_column(heading)
    expect run_on(example_battery, example_prices.replace("time", "timestamp"))
      == unknown_column("timestamp")
  })
}

test "--ignore-column leaves out every column of each name, and no other" with scenarios {
  expected = """
    time    price  action      power_mw  charge_mwh    cash
    47    10.0000  charge     10.000000    5.000000  -50.00
    48    50.0000  discharge  10.000000    0.000000  250.00
    1     30.0000  idle        0.000000    0.000000    0.00

    Expected profit: 200.00

    """

  prices = """
    time,Region,price,note,NOTE,
    47,north,10,"calm, cold",a,
    48,north,50,,b,
    1,north,30,,c,
    """

  options = "--ignore-column region --ignore-column Note --ignore-column wind"
  with_wear = "time,price,note,wear_cost_per_mwh\n09:00,10,a,50\n10:00,50,b,50\n"
  with_tool(() => {
    expect run_on(lossless, prices, "--minutes 30 {options}") == CommandResult { stdout: expected }
    expect run_on(lossless, with_wear, "--minutes 60 --ignore-column note")
      == unknown_column("wear_cost_per_mwh")
  })
}

test "--ignore-column can't name a column that the planner reads" with scenarios {
  name = each("price", "time", "buy_fee_per_mwh", "sell_fee_per_mwh", "' Time '")
  with_tool(() => {
    expect run_on(
      example_battery,
      "price,buy_fee_per_mwh\n10,50\n50,50\n",
      "-m 60 --ignore-column {name}",
    )
      == refused(
        2,
        "--ignore-column: can't be price, time, buy_fee_per_mwh or sell_fee_per_mwh (see --help)",
      )
  })
}

fn line_break(line: Int) -> CommandResult {
  refused(2, "prices.csv: line {line}: a cell holds a line break, so a quote may have joined rows")
}

test "two ditto marks don't swallow a price" with scenarios {
  dittoed = example_with_column("note", "").replace("60,", `60,"`).replace("38,", `38,"`)
  short = "time,price,note\n09:00,10,calm\n10:00,50,\"\n11:00,90,\"\n"
  options = "--minutes 60 --ignore-column note{each("", " --no-time-check")}"
  with_tool(() => {
    expect run_on(example_battery, dittoed, options) == line_break(10)
    expect run_on(example_battery, short, options) == line_break(3)
  })
}

fn not_a_number(line: Int) -> CommandResult {
  out_of_step(line, "not digits alone, though the first row's is, so this row may be a total")
}

test "a total under numbered rows isn't traded" with scenarios {
  var prices: Text = "time,price\n"
  for at, row in example_prices.lines()[1..] { prices.add("{at + 1}{row["09:00".size..]}\n") }
  with_tool(() => {
    expect run_on(example_battery, prices).stdout.ends_with(" 27271.58\n")
    expect run_on(example_battery, "{prices}Total,381.5\n") == not_a_number(12)
    expect run_on(example_battery, "{prices}Total,381.5\n", "-m 60 --no-time-check").stdout
      .ends_with(" 59815.48\n")
    expect run_on(lossless, "time,price\n1,10\n2,50\n3,30\nTotal,90\n") == not_a_number(5)
  })
}

test "times whose seconds end in .000 are checked, and printed as they were written"
    with scenarios {
  expected = """
    time                                 price  action      power_mw  charge_mwh     cash
    2027-01-06T09:00:00.000Z           10.0000  charge     10.000000   10.000000  -100.00
    2027-01-06T10:00Z                  50.0000  discharge  10.000000    0.000000   500.00
    2027-01-06 12:00:00.0000000+01:00  30.0000  idle        0.000000    0.000000     0.00

    Expected profit: 400.00

    """

  in_order = forecast_of([
    "2027-01-06T09:00:00.000Z",
    "2027-01-06T10:00Z",
    "2027-01-06 12:00:00.0000000+01:00",
  ])
  newest_first = forecast_of([
    "2027-01-06T11:00:00.000Z", "2027-01-06T10:00:00.000Z", "2027-01-06T09:00:00.000Z",
  ])
  with_tool(() => {
    expect run_on(lossless, newest_first) == wrong_distance(3, 60)
    expect run_on(lossless, in_order) == CommandResult { stdout: expected }
  })
}

test "a final charge that's out of reach is reported at prices that are slow to search"
    with scenarios {
  prices = "price\n" + List.filled_by(1440, at => "{at - 1440}\n").join("")
  with_tool(() => {
    expect run_on(in_kwh, prices, "--minutes 5") == refused(
      1,
      "the final charge of 200000.000 MWh can't be reached: "
        + "at full power in every interval, the battery only gets to 55700.000000 MWh",
    )
  })
}

test "a misleading forecast exits with 2, even if the final charge is out of reach" with scenarios {
  with_tool(() => {
    expect run_on(in_kwh, "price,buy_fee\n1,2\n") == unknown_column("buy_fee")
    expect run_on(in_kwh, "price,\n1,\"\n2,\"\n") == line_break(2)
    expect run_on(in_kwh, forecast_of(["1", "Total"])) == not_a_number(3)
    expect run_on(in_kwh, forecast_of(["10:00:00.0", "9:00:00.0"])) == wrong_distance(3, 60)
  })
}
