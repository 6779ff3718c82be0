import ./forecast { Price }
import ./plan { Action }
import ./units { Cycles, Money, Reading }

// A row as it might be, with any label and with numbers of any width.
data Sample {
  time: Text,
  price: Price,
  is_charging: Bool,
  mw: u64,
  charge_mwh: Reading,
  cash: Money,
}

fn Sample.row(self) -> Row {
  action: Action = if @mw == 0 {
    :idle
  } else if @is_charging {
    :charge(@mw)
  } else {
    :discharge(@mw)
  }

  Row { action, charge_mwh: @charge_mwh, cash: @cash }
}

// Reads from the right, since a time may have any number of words.
fn read_row(line: Str, places: power.Places) -> (Price, Row)? {
  [price, name, mw, charge_mwh, cash] = line.words().list().last_items(5) else return none
  (whole, some(fraction)) = mw.cut('.') else return none
  if fraction.size != places { return none }
  count = i128.parse(whole + fraction) catch _ { return none }
  action: Action = match name {
    "idle" if count == 0 => :idle
    "charge" => :charge(count)
    "discharge" => :discharge(count)
    else => return none
  }

  (
    try Price.read(price),
    Row { action, charge_mwh: try Reading.read(charge_mwh), cash: try Money.read(cash) },
  )
}

test "the table reads back as the plan, whatever the times are" (
  samples: List<Sample>,
  profit: Money,
  power_places: power.Places,
) {
  intervals = samples.map(sample => Interval { time: sample.time, price: sample.price })
  rows = samples.map(sample => sample.row())
  lines = format(intervals, Plan { minutes: 60, rows, profit, power_places }).lines()

  expect lines.size == samples.size + 3
  expect lines[0].words().list() == ["time", "price", "action", "power_mw", "charge_mwh", "cash"]
  for at, sample in samples {
    expect read_row(lines[at + 1], power_places) == (sample.price, rows[at])
    if sample.time.bytes.all(byte => byte is ' '..='~') {
      expect lines[at + 1].starts_with(sample.time)
    }
  }

  expect lines.last_items(2) == ["", "Expected profit: {profit}"]
}

test "with totals, each row ends in its fees and wear, and the totals come before the profit" (
  samples: List<(Sample, Money, Money)>,
  kwh: [u64; 2],
  full_cycles: Cycles,
  money: [Money; 4],
) {
  intervals = samples.map(((sample, _, _)) => Interval { time: sample.time, price: sample.price })
  rows = samples.map(((sample, fees, wear)) => Row { ..sample.row(), fees, wear })
  plain = Plan { minutes: 60, rows, profit: money[3], power_places: 6 }
  totals = Totals {
    bought_kwh: kwh[0],
    sold_kwh: kwh[1],
    full_cycles,
    cash: money[0],
    fees: money[1],
    wear: money[2],
  }

  before = format(intervals, plain).lines().map(line => Text(line))
  lines = format(intervals, Plan { ..plain, totals }).lines()
  expect lines.size == samples.size + 9
  expect lines[0].strip_prefix(before[0])?.words().list() == ["fees", "wear"]
  for at, row in rows {
    added = lines[at + 1].strip_prefix(before[at + 1]) else panic("the other columns stay")
    expect added.words().list().join(" ") == "{row.fees} {row.wear}"
    expect added.size == lines[0].size - before[0].size and not added.ends_with(" ")
  }

  mwh = kwh.map(count => "{count / 1000}.{(count % 1000).zero_pad(3)} MWh")
  expect lines.last_items(8).join("\n")
    == "\nBought: {mwh[0]}\nSold: {mwh[1]}\nFull cycles: {full_cycles}\nCash: {money[0]}\n"
      + "Fees: {money[1]}\nWear: {money[2]}\nExpected profit: {money[3]}"
}
