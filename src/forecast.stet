// Reads a price forecast: CSV with a header, and then a row for each interval.
import csv

// Money for each MWh.
pub type Price = Decimal(4)

// The time is only a label, which is printed as it was given.
pub data Interval { time: Text, price: Price }

pub type Error = no_price_column | no_prices | blank_line(before: Int) | bad_price(Int)

pub Error is Shown {
  fn text(self) -> LogLine {
    match self {
      :no_price_column => "the first line has to be a header with a column named price"
      :no_prices => "there are no prices"
      :blank_line(line) => "there's a blank line above line {line}, so a price may be missing"
      :bad_price(line) => "line {line}: the price is too large or isn't a number, such as -12.5"
    }
  }
}

// Forecasting models often write every digit of a float, so extra places are rounded.
fn parse_price(text: Str) -> Price? {
  Price.read(text) else Price.from_float(try text.to_float(), :half_even)
}

// Without a `time` column, the intervals are numbered from 1. Other columns are ignored.
pub fn parse(text: Str) -> List<Interval> {
  var reader = csv.named_reader(text, ',')
  reader.rename_columns(name => name.trim().lower_ascii())
  price_column = reader.names.find("price") else fail Error.no_price_column

  var intervals = List<Interval>(), last_row = reader.row_number
  while reader.next() {
    // The reader skips blank lines, which would move every later price to an earlier interval.
    if reader.row_number > last_row + 1 { fail Error.blank_line(reader.line) }
    last_row = reader.row_number

    price = parse_price(reader.row[price_column].trim()) else fail Error.bad_price(reader.line)
    time: Text = if reader.get("time") is some(label) {
      label.trim()
    } else {
      "{intervals.size + 1}"
    }

    intervals.push(Interval { time, price })
  }

  if intervals.is_empty() { fail Error.no_prices }
  intervals
}
