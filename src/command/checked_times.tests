// Real times, numbered rows and --no-time-check.
import time
import server/scenarios { CommandResult }
import ../main { example_prices, with_tool }
import ./inputs { example_battery, forecast_of, lossless, lossy, run_on }
import ./refusals { another_kind, not_a_number, not_real, wrong_distance }
import ../times { Kind }

test "rows that are newest first, have a gap or don't match --minutes are refused" with scenarios {
  newest_first = "time,price\n" + example_prices.lines()[1..].reversed().join("\n")
  with_tool(() => {
    expect run_on(example_battery, newest_first) == wrong_distance(3, 60)
    expect run_on(example_battery, example_prices.replace("12:00,-30\n", ""))
      == wrong_distance(5, 60)
    expect run_on(example_battery, example_prices, "--minutes 15") == wrong_distance(3, 15)
  })
}

test "each kind of real time is checked" with scenarios {
  with_tool(() => {
    expect run_on(example_battery, forecast_of(["11:00", "10:00", "09:00"]))
      == wrong_distance(3, 60)
    expect run_on(example_battery, forecast_of([
      "2028-02-28 22:00", "2028-02-28 23:00", "2028-03-01 00:00",
    ])) == wrong_distance(4, 60)
    expect run_on(example_battery, forecast_of([
      "2027-01-06T09:00Z", "2027-01-06T09:15Z", "2027-01-06T09:30Z",
    ])) == wrong_distance(3, 60)
    expect run_on(example_battery, forecast_of([
      "2027-02-29 23:00", "2027-03-01 00:00", "2027-03-01 01:00",
    ])) == not_real(2)
    expect run_on(example_battery, forecast_of(["09:00", "10:00", ""])) == not_real(4)
    expect run_on(example_battery, forecast_of(["2027-01-06 09:00", "2027-01-06 10:00Z"]))
      == another_kind(3)
  })
}

test "clock times may run through midnight" with scenarios {
  expected = """
    time        price  action      power_mw  charge_mwh    cash
    23:30     10.0000  charge     10.000000    4.000000  -50.00
    24:00     50.0000  discharge   8.000000    0.000000  200.00
    0:30      -5.0000  charge     10.000000    4.000000   25.00
    01:00:00  40.0000  discharge   8.000000    0.000000  160.00

    Expected profit: 335.00

    """

  with_tool(() => {
    expect run_on(lossy, "time,price\n23:30,10\n24:00,50\n0:30,-5\n01:00:00,40\n\n", "--minutes 30")
      == CommandResult { stdout: expected }
  })
}

test "times with offsets may cross a change of the clocks" with scenarios {
  prices = forecast_of(
    [
      "2026-10-25T01:00+02:00",
      "2026-10-25T02:00+02:00",
      "2026-10-25 02:00+01:00",
      "2026-10-25T02:00:00Z",
    ],
    [20, 10, 30, 60],
  )

  expected = """
    time                      price  action      power_mw  charge_mwh     cash
    2026-10-25T01:00+02:00  20.0000  charge      2.500000    2.000000   -50.00
    2026-10-25T02:00+02:00  10.0000  charge     10.000000   10.000000  -100.00
    2026-10-25 02:00+01:00  30.0000  idle        0.000000   10.000000     0.00
    2026-10-25T02:00:00Z    60.0000  discharge  10.000000    0.000000   600.00

    Expected profit: 450.00

    """

  with_tool(() => {
    expect run_on(lossy, prices) == CommandResult { stdout: expected }
  })
}

test "times whose seconds end in .000 are checked, and printed as they were written"
    with scenarios {
  expected = """
    time                                 price  action      power_mw  charge_mwh     cash
    2027-01-06T09:00:00.000Z           10.0000  charge     10.000000   10.000000  -100.00
    2027-01-06T10:00Z                  50.0000  discharge  10.000000    0.000000   500.00
    2027-01-06 12:00:00.0000000+01:00  30.0000  idle        0.000000    0.000000     0.00

    Expected profit: 400.00

    """

  in_order = forecast_of([
    "2027-01-06T09:00:00.000Z",
    "2027-01-06T10:00Z",
    "2027-01-06 12:00:00.0000000+01:00",
  ])
  newest_first = forecast_of([
    "2027-01-06T11:00:00.000Z", "2027-01-06T10:00:00.000Z", "2027-01-06T09:00:00.000Z",
  ])
  with_tool(() => {
    expect run_on(lossless, newest_first) == wrong_distance(3, 60)
    expect run_on(lossless, in_order) == CommandResult { stdout: expected }
  })
}

test "local times need --no-time-check to cross a change of the clocks" with scenarios {
  prices = forecast_of(
    ["2026-10-25 01:00", "2026-10-25 02:00", "2026-10-25 02:00", "2026-10-25 03:00"],
    [20, 10, 30, 60],
  )

  expected = """
    time                price  action      power_mw  charge_mwh     cash
    2026-10-25 01:00  20.0000  charge      2.500000    2.000000   -50.00
    2026-10-25 02:00  10.0000  charge     10.000000   10.000000  -100.00
    2026-10-25 02:00  30.0000  idle        0.000000   10.000000     0.00
    2026-10-25 03:00  60.0000  discharge  10.000000    0.000000   600.00

    Expected profit: 450.00

    """

  with_tool(() => {
    expect run_on(lossy, prices) == wrong_distance(4, 60)
    expect run_on(lossy, prices, "--minutes 60 --no-time-check")
      == CommandResult { stdout: expected }
  })
}

test "--no-time-check turns off no other check" with scenarios {
  prices = each(
    "time,price\n09:00,1\n10:00,\n",
    "time,price\n09:00,1\n\n10:00,2\n",
    "time,price\n09:00,1\n10:00\n",
    "time,price,time\n09:00,1,09:00\n",
  )

  with_tool(() => {
    checked = run_on(example_battery, prices)
    expect checked.exit_code == 2
      and run_on(example_battery, prices, "--minutes 60 --no-time-check") == checked
  })
}

test "a total under numbered rows isn't traded" with scenarios {
  var prices: Text = "time,price\n"
  for at, row in example_prices.lines()[1..] { prices.add("{at + 1}{row["09:00".size..]}\n") }
  with_tool(() => {
    expect run_on(example_battery, prices).stdout.ends_with(" 27271.58\n")
    expect run_on(example_battery, "{prices}Total,381.5\n") == not_a_number(12)
    expect run_on(example_battery, "{prices}Total,381.5\n", "-m 60 --no-time-check").stdout
      .ends_with(" 59815.48\n")
    expect run_on(lossless, "time,price\n1,10\n2,50\n3,30\nTotal,90\n") == not_a_number(5)
  })
}

test "a real time under numbered rows is refused at the first row's line" with scenarios {
  with_tool(() => {
    expect run_on(lossless, forecast_of(["1", "2", "11:00"])) == not_real(2)
  })
}

type OffsetMinutes = Int where -1440 < it < 1440
type Zeros = Int where 0 <= it <= 30
type Spelling { is_short: Bool, has_t: Bool, prefers_24: Bool, zeros: Zeros, offset: OffsetMinutes }

// Writes the time that's so many seconds after the start of 1970.
fn Spelling.write(self, kind: Kind, seconds: Int) -> Text {
  local = seconds + if kind == :with_offset { @offset * 60 } else { 0 }
  in_day = if @prefers_24 and local % 86400 == 0 { 86400 } else { local.floor_mod(86400) }
  hour = (in_day / 3600).zero_pad(if @is_short { 1 } else { 2 })
  fraction = if @zeros == 0 { "" } else { ".{"0".repeat(@zeros)}" }
  second = if @is_short and in_day % 60 == 0 {
    ""
  } else {
    ":{(in_day % 60).zero_pad(2)}{fraction}"
  }

  clock = "{hour}:{(in_day / 60 % 60).zero_pad(2)}{second}"
  dated = "{time.date(Moment.from_seconds(local - in_day))}{if @has_t { "T" } else { " " }}{clock}"
  offset = "{(@offset.abs() / 60).zero_pad(2)}:{(@offset.abs() % 60).zero_pad(2)}"
  match kind {
    :clock => clock
    :dated => dated
    :with_offset if @offset == 0 and @is_short => "{dated}Z"
    :with_offset => "{dated}{if @offset < 0 { "-" } else { "+" }}{offset}"
  }
}

// What can happen to one row of a forecast that lines up.
type Slip = intact | label | of_kind(Kind) | off_by_seconds(i16) | off_by_rows(i8) | off_by_days(i8)

type UpToTwoDays = Int where 1 <= it <= 2880

// This compares each row with the first, where the program compares it with the one above.
fn first_fault(rows: [(Kind, Int)?], minutes: Int) -> CommandResult? {
  if rows.all(row => row is none) { return none }
  (first_kind, start) = rows[0] else return not_real(2)
  for at, row in rows {
    (kind, seconds) = row else return not_real(at + 2)
    if kind != first_kind { return another_kind(at + 2) }
    due = start + at * minutes * 60
    looks_due = kind == :clock and seconds.floor_mod(86400) == due.floor_mod(86400)
    if seconds != due and not looks_due { return wrong_distance(at + 2, minutes) }
  }

  none
}

test "real times are planned just when every row lines up, and else the first fault is named" (
  kind: Kind,
  start_day: i16,
  start_second: u16,
  minutes: UpToTwoDays,
  spellings: List<Spelling>,
  slips: List<(u8, Slip)>,
) with scenarios {
  if spellings.is_empty() { return }

  // Each row is its kind and its seconds, or none for a label.
  start = Int(start_day) * 86400 + each(0, Int(start_second))
  var rows: List<(Kind, Int)?> =
    List.filled_by(spellings.size, at => (kind, start + at * minutes * 60))
  for (position, slip) in slips.first_items(each(0, 1, slips.size)) {
    at = Int(position) % rows.size
    due = start + at * minutes * 60
    rows[at] = match slip {
      :intact => (kind, due)
      :label => none
      :of_kind(other) => (other, due)
      :off_by_seconds(count) => (kind, due + Int(count))
      :off_by_rows(count) => (kind, due + Int(count) * minutes * 60)
      :off_by_days(count) => (kind, due + Int(count) * 86400)
    }
  }

  var prices: Text = "time,price\n", cells = List<Text>()
  for at, row in rows {
    cells.push(if row is some((own, seconds)) { spellings[at].write(own, seconds) } else { "soon" })
    prices.add(" {cells[at]} ,{at % 3 * 20}\n")
  }

  with_tool(() => {
    unchecked = run_on(example_battery, prices, "--minutes {minutes} --no-time-check")
    expect unchecked.exit_code == 0 and unchecked.stderr == ""
    for at, cell in cells {
      expect unchecked.stdout.lines()[at + 1].starts_with("{cell} ")
    }

    expect run_on(example_battery, prices, "--minutes {minutes}")
      == (first_fault(rows, minutes) else unchecked)
  })
}
