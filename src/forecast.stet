// Reads a price forecast: CSV with a header, and then a row for each interval.
import csv
import ./times
import ./units { Minutes }

// Money for each MWh.
pub type Price = Decimal(4)

// The time is kept as text, since it may be just a label, and is printed as it was given.
// A fee is none if the forecast has no column for it.
pub data Interval { time: Text, price: Price, buy_fee: Price? = none, sell_fee: Price? = none }

// The columns that the planner reads. Each one's name is its heading.
pub type Column = price | time | buy_fee_per_mwh | sell_fee_per_mwh

pub type Error =
  | no_price_column
  | repeated_column(Column)
  | unknown_column(heading: Text)
  | no_prices
  | blank_line(before: Int)
  | blank_last_line
  | line_break(Int)
  | bad_price(Int)
  | bad_fee(line: Int, column: Column)
  | bad_time(line: Int, fault: times.Fault)

pub Error is Shown {
  fn text(self) -> LogLine {
    match self {
      :no_price_column => "the first line has to be a header with a column named price"
      :repeated_column(column) => "the header has more than one column named {column.name}"
      :unknown_column(heading) =>
        "the column {heading} is unknown: rename it, or leave it out with --ignore-column"
      :no_prices => "there are no prices"
      :blank_line(line) => "there's a blank line above line {line}, so a price may be missing"
      :blank_last_line => "there's a blank line after the last price, so a price may be missing"
      :line_break(line) => "line {line}: a cell holds a line break, so a quote may have joined rows"
      :bad_price(line) => "line {line}: the price is too large or isn't a number, such as -12.5"
      :bad_fee(line, column) =>
        "line {line}: {column.name} is too large or isn't a number, such as -12.5"
      :bad_time(line, fault) =>
        "line {line}: the time is {fault} (--no-time-check makes any times labels)"
    }
  }
}

// Forecasting models often write every digit of a float, so extra places are rounded.
fn parse_price(text: Str) -> Price? {
  claim every price: Price {
    if text == fixed_point_text(price.units, 4) { result == price }
  }

  claim if Price.read(text) is some(exact) { result == exact }

  Price.read(text) else Price.from_float(try text.to_float(), :half_even)
}

// There's a fee just if there's a cell, and then it's the cell read as a price.
spec fn is_fee_in(cell: Text?, fee: Price?) -> Bool {
  if cell is some(text) { fee is not none and parse_price(text) == fee } else { fee is none }
}

fn parse_fee(cell: Text?, line: Int, column: Column) -> Price? {
  claim if cell is some(text) and parse_price(text) is none {
    fails Error.bad_fee(at, named) and at == line and named == column
  } else {
    succeeds and is_fee_in(cell, result)
  }

  fee = parse_price(try cell) else fail Error.bad_fee(line, column)
  fee
}

// How many cells each row has, and where the ones that the planner uses are.
data Header { width: Size, price: Size, time: Size?, buy_fee: Size?, sell_fee: Size? }

spec fn Header.has(self, at: Int) -> Bool {
  @price == at or @time == at or @buy_fee == at or @sell_fee == at
}

fn is_named(heading: Str, name: Str) -> Bool {
  heading.trim().lower_ascii() == name.trim().lower_ascii()
}

fn is_known(heading: Str) -> Bool { Column.all.any(column => is_named(heading, column.name)) }

// The name of a column that the owner wants left out.
pub type IgnoredName = Text
  where not is_known(it), "can't be price, time, buy_fee_per_mwh or sell_fee_per_mwh"

// This is the only column with the name, or it's none and there's no such column.
spec fn is_column(found: Size?, headings: [Text], name: Str) -> Bool {
  (if found is some(column) { column < headings.size })
    and every at in 0..headings.size { is_named(headings[at], name) == (found == at) }
}

// A name that's there twice is refused, since taking either column would be a guess.
fn find_column(headings: [Text], column: Column) -> Size? {
  claim if succeeds { is_column(result, headings, column.name) }

  at = try headings.find_where(heading => is_named(heading, column.name))
  if headings[at + 1..].any(heading => is_named(heading, column.name)) {
    fail Error.repeated_column(column)
  }

  at
}

spec fn is_one_line(cells: [Text]) -> Bool {
  every cell in cells {
    every byte in cell.bytes { byte != '\n' and byte != '\r' }
  }
}

// CSV reads all that's between two quotes as one cell, even if they're ditto marks in different
// rows. So this looks at every cell, and before it's trimmed.
fn has_line_break(cells: [Text]) -> Bool {
  claim result == not is_one_line(cells)

  cells.any(cell => cell.has('\n') or cell.has('\r'))
}

// A column that the planner doesn't read may be a cost or a time under the wrong heading.
fn check_headings(headings: [Text], ignored: [IgnoredName]) {
  spec are_expected = every heading in headings {
    is_known(heading) or is_named(heading, "") or any name in ignored { is_named(heading, name) }
  }

  claim if are_expected { succeeds } else { fails Error.unknown_column(_) }

  for heading in headings {
    is_ignored = is_named(heading, "") or ignored.any(name => is_named(heading, name))
    if not is_known(heading) and not is_ignored { fail Error.unknown_column(heading.trim()) }
  }
}

// This doesn't use `csv.named_reader`, which refuses a repeated name even among unused columns.
fn read_header(edit reader: csv.Reader, ignored: [IgnoredName]) -> Header {
  claim if succeeds {
    csv.Reader.next.calls.size == 1
      and result.price < reader.row.size
      and is_named(reader.row[result.price], "price")
      and is_column(result.time, reader.row, "time")
      and is_column(result.buy_fee, reader.row, "buy_fee_per_mwh")
      and is_column(result.sell_fee, reader.row, "sell_fee_per_mwh")
  }

  claim if succeeds { is_one_line(reader.row) }
  claim if fails Error.line_break(line) { line == reader.line and not is_one_line(reader.row) }

  // No column with a heading is passed over, unless the owner named it.
  claim if succeeds {
    every at, heading in reader.row {
      result.has(at) or is_named(heading, "") or any name in ignored { is_named(heading, name) }
    }
  }

  if not reader.next() { fail Error.no_price_column }
  price = find_column(reader.row, :price) else fail Error.no_price_column
  header = Header {
    width: reader.row.size,
    price,
    time: find_column(reader.row, :time),
    buy_fee: find_column(reader.row, :buy_fee_per_mwh),
    sell_fee: find_column(reader.row, :sell_fee_per_mwh),
  }

  if has_line_break(reader.row) { fail Error.line_break(reader.line) }
  check_headings(reader.row, ignored)
  header
}

// The cells of a row that the planner uses, without the spaces around them.
data Cells { time: Text?, price: Text, buy_fee: Text?, sell_fee: Text? }

// A row below the header, as it was found. Its cells are none if it has too many or too few.
data RawRow { line: Size, follows_blank_line: Bool, has_line_break: Bool, cells: Cells? }

spec fn is_cell_in(cells: [Text], column: Size?, cell: Text?) -> Bool {
  at = column else return cell is none
  at < cells.size and cell is some(text) and text == cells[at].trim()
}

fn cell_in(cells: [Text], column: Size?) -> Text? {
  claim is_cell_in(cells, column, result)

  Text(cells[try column].trim())
}

// This only describes the row. It leaves `parse` to refuse it, and to choose among its faults.
fn next_row(edit reader: csv.Reader, header: Header) -> RawRow? {
  claim if succeeds {
    csv.Reader.next.calls.size == 1
      and last csv.Reader.next returned has_row
      and has_row == (result is not none)
  }

  claim if succeeds and result is some(row) {
    row.line == reader.line
      and row.follows_blank_line == (reader.row_number > (old reader).row_number + 1)
      and row.has_line_break != is_one_line(reader.row)
      and (row.cells is none) == (reader.row.size != header.width)
  }

  claim if succeeds and result is some(row) and row.cells is some(cells) {
    header.price < reader.row.size
      and cells.price == reader.row[header.price].trim()
      and is_cell_in(reader.row, header.time, cells.time)
      and is_cell_in(reader.row, header.buy_fee, cells.buy_fee)
      and is_cell_in(reader.row, header.sell_fee, cells.sell_fee)
  }

  last_row = reader.row_number
  if not reader.next() { return none }

  cells: Cells? = if reader.row.size == header.width {
    Cells {
      time: cell_in(reader.row, header.time),
      price: reader.row[header.price].trim(),
      buy_fee: cell_in(reader.row, header.buy_fee),
      sell_fee: cell_in(reader.row, header.sell_fee),
    }
  } else {
    none
  }

  RawRow {
    line: reader.line,
    follows_blank_line: reader.row_number > last_row + 1,
    has_line_break: has_line_break(reader.row),
    cells,
  }
}

// The row is one whole line, and the interval has its price, fees and time.
spec fn is_from_row(interval: Interval, row: RawRow) -> Bool {
  not row.follows_blank_line
    and not row.has_line_break
    and row.cells is some(cells)
    and parse_price(cells.price) == interval.price
    and is_fee_in(cells.buy_fee, interval.buy_fee)
    and is_fee_in(cells.sell_fee, interval.sell_fee)
    and if cells.time is some(time) { interval.time == time }
}

// Each interval is from the row that was read in its turn.
spec fn are_from_rows(intervals: [Interval]) -> Bool {
  intervals.size <= next_row.calls.size and every at, interval in intervals {
    next_row.calls[at].result is some(some(row)) and is_from_row(interval, row)
  }
}

// Without a `time` column, the intervals are numbered from 1. Real times have to be
// `minutes_apart`, and numbered rows have to stay numbered. If it's none, any times are labels.
pub fn parse(
  text: Str,
  minutes_apart: Minutes? = none,
  ignored: [IgnoredName] = [],
) -> List<Interval> {
  claim csv.reader.calls.size <= 1
  claim before csv.reader(source, separator) { source == text and separator == ',' }
  claim before read_header(_, names) { names == ignored }
  claim before next_row(_, header) { read_header returned header }

  // Every row to the end of the file gives one interval, in order.
  claim if succeeds {
    result.size >= 1
      and next_row.calls.size == result.size + 1
      and last next_row returned none
      and are_from_rows(result)
  }

  claim if succeeds and minutes_apart is some(minutes) { times.line_up(result, minutes) }
  claim if succeeds and minutes_apart is not none { times.stay_numbered(result) }

  // Nothing else takes a row from the reader. It's asked for the header, each row and the end.
  claim if succeeds { csv.Reader.next.calls.size == result.size + 2 }

  // A row is only refused for a fault that it has, and by its own line.
  claim if fails Error.line_break(line) {
    read_header failed Error.line_break(line)
      or (last next_row returned some(row) and row.line == line and row.has_line_break)
  }

  claim if fails Error.bad_price(line) {
    last next_row returned some(row)
      and row.line == line
      and row.cells is some(cells)
      and parse_price(cells.price) is none
  }

  claim if fails Error.bad_fee(line, column) {
    last next_row returned some(row)
      and row.line == line
      and row.cells is some(cells)
      and column is :buy_fee_per_mwh | :sell_fee_per_mwh
      and (if column == :buy_fee_per_mwh { cells.buy_fee } else { cells.sell_fee }) is some(cell)
      and parse_price(cell) is none
  }

  claim if fails Error.blank_line(line) {
    last next_row returned some(row) and row.line == line and row.follows_blank_line
  }

  claim if fails Error.blank_last_line {
    any read_header(_, _) returned header { header.width == 1 }
  }

  claim if fails Error.bad_time(_, _) { minutes_apart is not none and times.check_last failed _ }
  claim if fails Error.no_prices { next_row.calls.size == 1 and last next_row returned none }

  var reader = csv.reader(text, ',')
  header = read_header(edit reader, ignored)

  var intervals = List<Interval>(), first_line = 0
  while next_row(edit reader, header) is some(row) {
    invariant next_row.calls.size == intervals.size and are_from_rows(intervals)
    invariant csv.Reader.next.calls.size == intervals.size + 1
    invariant if minutes_apart is some(minutes) {
      times.line_up(intervals, minutes) and times.stay_numbered(intervals)
    }

    // A row's faults are reported in this order. Under a blank line, a line break is passed over,
    // since one of the next two checks is sure to refuse the row.
    if row.has_line_break and not row.follows_blank_line { fail Error.line_break(row.line) }
    cells = row.cells else fail csv.ParseError { line: row.line, kind: :wrong_cell_count }

    // The reader skips blank lines, which would move every later price to an earlier interval.
    if row.follows_blank_line { fail Error.blank_line(row.line) }
    price = parse_price(cells.price) else fail Error.bad_price(row.line)
    buy_fee = parse_fee(cells.buy_fee, row.line, :buy_fee_per_mwh)
    sell_fee = parse_fee(cells.sell_fee, row.line, :sell_fee_per_mwh)
    intervals.push(Interval {
      time: cells.time else "{intervals.size + 1}",
      price,
      buy_fee,
      sell_fee,
    })

    if intervals.size == 1 { first_line = row.line }
    if minutes_apart is some(minutes) { times.check_last(intervals, minutes, first_line, row.line) }
  }

  if intervals.is_empty() { fail Error.no_prices }

  // With no other column, an empty last price is a blank line, which the reader skipped.
  ends_in_blank_line = text.ends_with("\n\n") or text.ends_with("\n\r\n")
  if header.width == 1 and ends_in_blank_line { fail Error.blank_last_line }
  intervals
}
