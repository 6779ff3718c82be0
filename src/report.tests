import ./forecast { Price }
import ./plan { Action }
import ./units { Money, Reading }

// A row as it might be, with any label and with numbers of any width.
data Sample {
  time: Text,
  price: Price,
  is_charging: Bool,
  mw: u64,
  charge_mwh: Reading,
  cash: Money,
}

fn Sample.step(self) -> Step {
  action: Action = if @mw == 0 {
    :idle
  } else if @is_charging {
    :charge(@mw)
  } else {
    :discharge(@mw)
  }

  Step { action, charge_mwh: @charge_mwh, cash: @cash }
}

// Reads from the right, since a time may have any number of words.
fn read_row(line: Str, places: Places) -> (Price, Step)? {
  [price, name, mw, charge_mwh, cash] = line.words().list().last_items(5) else return none
  (whole, some(fraction)) = mw.cut('.') else return none
  if fraction.size != places { return none }
  count = i128.parse(whole + fraction) catch _ { return none }
  action: Action = match name {
    "idle" if count == 0 => :idle
    "charge" => :charge(count)
    "discharge" => :discharge(count)
    else => return none
  }

  (
    try Price.read(price),
    Step { action, charge_mwh: try Reading.read(charge_mwh), cash: try Money.read(cash) },
  )
}

test "the table reads back as the plan, whatever the times are" (
  samples: List<Sample>,
  profit: Money,
  power_places: Places,
) {
  intervals = samples.map(sample => Interval { time: sample.time, price: sample.price })
  steps = samples.map(sample => sample.step())
  lines = format(intervals, Plan { steps, profit, power_places }).lines()

  expect lines.size == samples.size + 3
  expect lines[0].words().list() == ["time", "price", "action", "power_mw", "charge_mwh", "cash"]
  for at, sample in samples {
    expect read_row(lines[at + 1], power_places) == (sample.price, steps[at])
    if sample.time.bytes.all(byte => byte is ' '..='~') {
      expect lines[at + 1].starts_with(sample.time)
    }
  }

  expect lines.last_items(2) == ["", "Expected profit: {profit}"]
}
