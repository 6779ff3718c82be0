// Reads a price forecast: CSV with a header, and then a row for each interval.
import csv

// Money for each MWh.
pub type Price = Decimal(4)

// The time is only a label, which is printed as it was given.
pub data Interval { time: Text, price: Price }

pub type Error = no_price_column | no_prices | blank_line(before: Int) | bad_price(Int)

pub Error is Shown {
  fn text(self) -> LogLine {
    match self {
      :no_price_column => "the first line has to be a header with a column named price"
      :no_prices => "there are no prices"
      :blank_line(line) => "there's a blank line above line {line}, so a price may be missing"
      :bad_price(line) => "line {line}: the price is too large or isn't a number, such as -12.5"
    }
  }
}

// Forecasting models often write every digit of a float, so extra places are rounded.
fn parse_price(text: Str) -> Price? {
  claim every price: Price {
    if text == fixed_point_text(price.units, 4) { result == price }
  }

  claim if Price.read(text) is some(exact) { result == exact }

  Price.read(text) else Price.from_float(try text.to_float(), :half_even)
}

// A row below the header, with the cells that the planner uses.
data Row { line: Size, follows_blank_line: Bool, time: Text?, price: Text }

fn next_row(edit reader: csv.Reader, price_column: Size) -> Row? {
  claim if succeeds {
    csv.Reader.next.calls.size == 1
      and last csv.Reader.next returned has_row
      and has_row == (result is not none)
  }

  claim if succeeds and result is some(row) {
    price_column < reader.row.size
      and row.price == reader.row[price_column].trim()
      and row.line == reader.line
      and row.follows_blank_line == (reader.row_number > (old reader).row_number + 1)
  }

  last_row = reader.row_number
  if not reader.next() { return none }
  Row {
    line: reader.line,
    follows_blank_line: reader.row_number > last_row + 1,
    time: reader.get("time").map(label => Text(label.trim())),
    price: reader.row[price_column].trim(),
  }
}

// Without a `time` column, the intervals are numbered from 1. Other columns are ignored.
pub fn parse(text: Str) -> List<Interval> {
  claim before next_row(reader, column) { reader.names.get(column) == "price" }

  // Every row to the end of the file gives one interval, in order, with that row's own price.
  claim if succeeds {
    result.size >= 1
      and next_row.calls.size == result.size + 1
      and last next_row returned none
      and every at, interval in result {
        next_row.calls[at].result is some(some(row))
          and not row.follows_blank_line
          and parse_price(row.price) == interval.price
      }
  }

  // A row is only refused for a fault that it has, and by its own line.
  claim if fails Error.bad_price(line) {
    last next_row returned some(row) and row.line == line and parse_price(row.price) is none
  }

  claim if fails Error.blank_line(line) {
    last next_row returned some(row) and row.line == line and row.follows_blank_line
  }

  claim if fails Error.no_prices { next_row.calls.size == 1 and last next_row returned none }

  var reader = csv.named_reader(text, ',')
  reader.rename_columns(name => name.trim().lower_ascii())
  price_column = reader.names.find("price") else fail Error.no_price_column

  var intervals = List<Interval>()
  while next_row(edit reader, price_column) is some(row) {
    // The reader skips blank lines, which would move every later price to an earlier interval.
    if row.follows_blank_line { fail Error.blank_line(row.line) }
    price = parse_price(row.price) else fail Error.bad_price(row.line)
    intervals.push(Interval { time: row.time else "{intervals.size + 1}", price })
  }

  if intervals.is_empty() { fail Error.no_prices }
  intervals
}
