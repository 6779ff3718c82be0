import big { Integer }

fn prices(text: Str) -> List<Price> { parse(text).map(interval => interval.price) }

test "intervals are labeled by their time, or else numbered" {
  expect parse("time,price\n00:00,12.5\n00:15,-3\n")
    == [Interval { time: "00:00", price: 12.5 }, Interval { time: "00:15", price: -3 }]
  expect parse("price\n7\n8")
    == [Interval { time: "1", price: 7 }, Interval { time: "2", price: 8 }]
}

test "a spreadsheet's export is read" {
  expect parse("\u{feff}Zone, Price ,TIME\r\nnorth, 4.25 ,\"Jan 6, 00:00\"\r\n\r\n", ignored: [
    "zone",
  ]) == [Interval { time: "Jan 6, 00:00", price: 4.25 }]
}

test "columns that are ignored may share a name" {
  text = "time,price,wind,unit,load,unit\n09:00,42,310,MW,5.2,GW\n"
  expect parse(text, ignored: ["wind", "unit", "load"]) == [Interval { time: "09:00", price: 42 }]
}

test "any price reads back" (price: Price) { expect prices("price\n{price}\n") == [price] }

test "a price is rounded to four places" {
  expect prices("price\n43.210000000000001\n-0.12346\n1e-05\n1.5e3") == [43.21, -0.1235, 0, 1500]
}

test "what isn't a price is refused, with its line" {
  cell = each("", " ", "NaN", "inf", "-Infinity", "1e30", "$5", "12 5", `"1,234"`)
  expect parse("time,price\na,1\nb,{cell}\n") fails Error.bad_price(3)
}

test "a decimal comma isn't read as another price" {
  expect parse("price\n12,5\n") fails csv.ParseError { line: 2, kind: :wrong_cell_count }
}

test "a missing price doesn't shift the ones after it" {
  expect parse("price\n1\n\n3\n") fails Error.blank_line(4)
  expect parse("price\n\n2\n") fails Error.blank_line(3)
}

test "blank lines at the end are refused only when price is the only column" {
  ending = each("\n\n", "\r\n\r\n", "\n\r\n", "\r\n\n", "\n\n\n")
  expect parse("price\n1{ending}") fails Error.blank_last_line
  expect prices("{each("time,price\na,1", "price,\n1,")}{ending}") == [1]
  expect parse("price{ending}") fails Error.no_prices
}

test "a file needs one price column and a price" {
  expect parse(each("", "10\n20\n", "time,cost\na,1\n")) fails Error.no_price_column
  expect parse("price,Price\n1,2\n") fails Error.repeated_column(:price)
  expect parse("price\n") fails Error.no_prices
}

test "a file can't have two time columns" {
  expect parse("time,price, Time\na,1,b\n") fails Error.repeated_column(:time)
}

test "a missing price column or a repeated one is reported before an unknown one" {
  expect parse("note,time\na,1\n") fails Error.no_price_column
  name = each("price", "time", "buy_fee_per_mwh", "sell_fee_per_mwh")
  expect parse("note,price,{name},{name}\na,1,1,1\n") fails Error.repeated_column(_)
}

test "only a whole heading is recognised or ignored" {
  heading = each("notes", "not", "prices", "buy_fee_per_mwh\u{a0}")
  expect parse("price,{heading}\n1,2\n", ignored: ["note", ""]) fails Error.unknown_column(_)
}

test "times in other forms are labels, and aren't checked" {
  expect parse("time,price\n6 Jan 11:00,1\n2027-01-06,2\n,3\n25:00,4\n", 60).size == 4
  expect parse("price,start\n1,11:00\n2,09:00\n", 60, ["start"]).size == 2
}

test "under a numbered first row, the first label that isn't a number is refused" {
  numbers: List<Text> = ["0", "48", " 007 ", "9".repeat(30)]
  others: List<Text> = ["", " ", "Total", "-1", "+1", "1.0", "1e3", "1 2", "２"]
  cells = numbers + others
  labels = List.filled_by(3, _ => cells[each(0..cells.size)])
  text = "time,price\n" + labels.map(label => "{label},1\n").join("")

  expect parse(text).size == 3
  if numbers.has(labels[0]) and labels.find_where(label => others.has(label)) is some(at) {
    expect parse(text, 60) fails Error.bad_time(line, _) and line == at + 2
  } else {
    expect parse(text, 60) == parse(text)
  }
}

test "a real time under numbered rows puts the numbers at fault" {
  expect parse("time,price\n1,1\n2,2\n11:00,3\n", 60) fails Error.bad_time(2, :not_real)
}

test "a time is refused by its own line, however many lines are above it" {
  expect parse("\n\ntime,price\n9:00,1\n11:00,2\n", 60) fails Error.bad_time(5, _)
  expect parse("\ntime,price\nnine,1\nten,2\n11:00,3\n", 60) fails Error.bad_time(3, :not_real)
}

test "the higher of a bad time and a bad price is reported" {
  expect parse("time,price\n9:00,1\n9:00,2\n10:00,x\n", 60) fails Error.bad_time(3, _)
  expect parse("time,price\n9:00,1\n10:00,x\n10:00,2\n", 60) fails Error.bad_price(3)
}

test "an interval of a day or more goes round the dial" {
  expect parse("time,price\n09:00,1\n09:00,2\n", each(1440, 2880)).size == 2
  expect parse("time,price\n09:00,1\n10:00,2\n", 1500).size == 2
  expect parse("time,price\n00:00,1\n24:00,2\n", 60) fails Error.bad_time(3, _)
}

test "the longest interval doesn't overflow" {
  time = each("09:00", "2027-01-06 09:00")
  expect parse("time,price\n{time},1\n{time},2\n", Int.max_value()) fails Error.bad_time(3, _)
}

fn without_sign(text: Str) -> Str { text.strip_prefix("-") else text.strip_prefix("+") else text }

fn is_digits(text: Str) -> Bool {
  not text.is_empty() and text.bytes.all(byte => byte.is_digit())
}

// A price is a sign, digits with at most one point, and an exponent. This reads it with no floats.
fn plain_price(text: Str) -> Price? {
  (number, exponent) = text.cut('e')
  (whole, fraction) = without_sign(number).cut('.')
  digits = whole + (fraction else "")
  if not is_digits(digits) or not is_digits(without_sign(exponent else "0")) { return none }

  shift = (try (exponent else "0").to_int()) + 4 - (fraction else "").size
  ten = Integer.from_int(10)
  scaled = (try Integer.parse_decimal(digits)).mul(ten.pow(max(shift, 0)))
  units = try (try scaled.div_rounded(ten.pow(max(-shift, 0)), :half_even)).to_int()
  Price.units(if number.starts_with("-") { -units } else { units })
}

test "every short cell is either a number, read to its nearest price, or refused" {
  var cells: List<Text> = [""]
  for _ in 1..=5 {
    cells = cells.flat_map(cell => "015.-+e, ".char_list().map(char => "{cell}{char}"))
    for cell in cells {
      expect (cell, parse_price(cell)) == (cell, plain_price(cell))
    }
  }
}

type FourteenDigits = Int where 0 <= it < 100_000_000_000_000
type ExtraPlaces = Int where 5 <= it <= 15

// With five places, a last digit of 5 is a tie.
test "a price of up to 15 digits is rounded as it's written, and not as its float is" (
  leading: FourteenDigits,
  places: ExtraPlaces,
) {
  digits = "{leading}{each(0, 4, 5, 6)}".pad_start(16, '0')
  point = digits.size - each(5, places)
  cell = "{each("", "-")}{digits[..point]}.{digits[point..]}"
  expect plain_price(cell) is not none and parse_price(cell) == plain_price(cell)
}

type Line = priced(Price) | priced_over_two_lines(Price) | blank | empty_price | word | short

test "a file gives every price in order, or the line of its first fault" (
  lines: List<Line>,
  is_price_first: Bool,
  is_windows: Bool,
) {
  var text: Text = if is_price_first { "price,load,time" } else { "time,load,price" }
  var expected = List<Interval>(), fault: Text? = none, number = 2, is_after_blank = false
  for line in lines {
    (time, price): (Text, Text) = match line {
      :priced(price) => ("t{number}", "{price}")
      :priced_over_two_lines(price) => ("a\n\nb", "{price}")
      :word => ("t", "n/a")
      else => ("t", "")
    }

    text.add(if is_windows { "\r\n" } else { "\n" })
    text.add(match line {
      :blank => ""
      :short => "1,2"
      else => if is_price_first { "{price},7,\"{time}\"" } else { "\"{time}\",7,{price}" }
    })

    match line {
      :blank => is_after_blank = true
      :short => fault = fault else "{csv.ParseError { line: number, kind: :wrong_cell_count }}"
      _ if is_after_blank => fault = fault else "{Error.blank_line(number)}"
      :empty_price | :word => fault = fault else "{Error.bad_price(number)}"
      :priced_over_two_lines(_) => fault = fault else "{Error.line_break(number)}"
      :priced(given) => expected.push(Interval { time, price: given })
    }

    number += 1 + time.count("\n")
  }

  if expected.is_empty() { fault = fault else "{Error.no_prices}" }
  intervals = parse(text, ignored: ["load"]) catch e {
    expect fault == "{e}"
    return
  }

  expect fault is none and intervals == expected
}

test "a file gives a price for every row that was written, or is refused if any is empty" (
  cells: List<(Price?, Bool)>,
  is_last_ended: Bool,
) {
  (header, before, after) = each(("price", "", ""), ("time,price", "t,", ""), ("price,", "", ","))
  empty = each("", " ", `""`)
  var text = Text(header)
  for (price, is_windows) in cells {
    text.add(if is_windows { "\r\n" } else { "\n" })
    text.add("{before}{if price is some(given) { "{given}" } else { empty }}{after}")
  }

  // A row with nothing on it is only there if its line is ended.
  if is_last_ended or text.ends_with("\n") { text.add(each("\n", "\r\n")) }

  written = cells.filter_map(((price, _)) => price)
  if written.is_empty() or written.size < cells.size {
    expect prices(text) fails _
  } else {
    expect prices(text) == written
  }
}

test "a line break in any cell is refused, by the line where its row starts" {
  var rows: List<List<Text>> = [
    ["time", "price", "buy_fee_per_mwh", "sell_fee_per_mwh", "note", ""],
    ["9:00", "1", "2", "3", "a", ""],
    ["9:00", "x", "x", "x", "", "b"],
  ]

  (row, column, ending) = (each(0..3), each(0..6), each("\n", "\r\n", "\r"))
  rows[row][column].insert(each(0, rows[row][column].size), ending)
  expect parse(file_of(rows), 60, ["note"]) fails Error.line_break(line) and line == row + 1
}

test "a line break comes before an unknown column, or a row of the wrong length" {
  expect parse("\nzone,price,\"a\nb\"\n1,2,3\n") fails Error.line_break(2)
  expect parse("price,,\n1,\",\n2,,\"\n") fails Error.line_break(2)
}

test "a line break comes after a missing price column, or a blank line above it" {
  expect parse("time,\"a\nb\"\n1,2\n") fails Error.no_price_column
  expect parse("price,\n\n1,\"a\nb\"\n") fails Error.blank_line(3)
}

test "under a blank line, only the wrong number of cells is reported in its place" {
  cell = each("1", "x", "\"1\n\"")
  expect parse("price,\n\n{cell}\n") fails csv.ParseError { line: 3, kind: :wrong_cell_count }
  expect parse("price,\n\n{cell},\n") fails Error.blank_line(3)
}

// Any two quotes may pair up, in the header or below it, and in any column.
test "in an accepted forecast, each line below the header is exactly one interval" (
  marks: [(u8, u8); 2],
) {
  var rows: List<List<Text>> = [["time", "note", "price", ""]]
  for price in 1..=4 { rows.push(["t", "", "{price}", ""]) }
  for (row, column) in marks { rows[Int(row) % 5][Int(column) % 4] = each(`"`, `""`) }

  text = rows.map(row => row.join(",")).join(each("\n", "\r\n"))
  intervals = parse(text + each("", "\n\n"), ignored: ["note"]) catch _ { return }
  expect intervals.map(interval => interval.price) == [1, 2, 3, 4]
}

fn on_one_line(text: Str) -> Text { text.replace("\n", " ").replace("\r", " ") }

// The few set names make repeats and near misses common.
type Heading = unit | shouted_unit | spaces | near_miss | other(Text)

fn Heading.name(self) -> Text {
  match self {
    :unit => "unit"
    :shouted_unit => " UNIT"
    :spaces => " "
    :near_miss => "price time"
    :other(name) => "x{on_one_line(name)}"
  }
}

test "the first other column that isn't named is refused, and the named ones change nothing" (
  others: List<(Heading, Text, u8)>,
  has_times: Bool,
) {
  var rows: List<List<Text>> = if has_times {
    [["time", "price"], ["09:00", "42"], ["10:00", "-15"]]
  } else {
    [["price"], ["42"], ["-15"]]
  }

  expected = parse(file_of(rows))
  for (heading, cell, position) in others {
    column = Int(position) % (rows[0].size + 1)
    rows[0].insert(column, heading.name())
    for edit row in rows[1..] { row.insert(column, on_one_line(cell)) }
  }

  var ignored: List<IgnoredName> = ["absent"], named = Set<Text>.of(["time", "price", ""])
  for heading in rows[0] {
    name = heading.trim().lower_ascii()
    if named.has(name) { continue }
    expect parse(file_of(rows), none, ignored) fails Error.unknown_column(found)
      and found == heading.trim()
    ignored.push(" {name.upper_ascii()}")
    named.add(name)
  }

  expect parse(file_of(rows), none, ignored) == expected
}

fn file_of(rows: [List<Text>]) -> Text {
  var writer = csv.Writer.for_programs(',')
  for row in rows { writer.write_row(row) }
  writer.take_text()
}

test "a fee column is found, read and rounded as the price column is" {
  expect parse(" Sell_Fee_Per_MWh ,price,BUY_FEE_PER_MWH\n -0.12345 ,7,2e6\n")
    == [Interval { time: "1", price: 7, buy_fee: 2_000_000, sell_fee: -0.1234 }]
  expect parse("price,buy_fee_per_mwh\n7,0\n") == [Interval { time: "1", price: 7, buy_fee: 0 }]
  expect parse("price,sell_fee_per_mwh\n7,0\n") == [Interval { time: "1", price: 7, sell_fee: 0 }]
}

test "every fee in a file comes back with its own row" (rows: List<(Price, Price, Price)>) {
  if rows.is_empty() { return }
  var text: Text = "buy_fee_per_mwh,time,sell_fee_per_mwh,price\n"
  for (buy_fee, sell_fee, price) in rows { text.add("{buy_fee},t,{sell_fee},{price}\n") }
  expect parse(text)
    == rows.map(((buy_fee, sell_fee, price)) => Interval { time: "t", price, buy_fee, sell_fee })
}

test "what isn't a fee is refused, with its column and line" {
  cell = each("", " ", `""`, "NaN", "inf", "1e30", "$5", "null", `"1,234"`)
  start = "price,buy_fee_per_mwh,sell_fee_per_mwh\n1,2,3\n"
  expect parse("{start}1,{cell},3\n") fails Error.bad_fee(3, :buy_fee_per_mwh)
  expect parse("{start}1,2,{cell}{each("", "\n")}") fails Error.bad_fee(3, :sell_fee_per_mwh)
  expect parse("{start}1,2\n") fails csv.ParseError { line: 3, kind: :wrong_cell_count }
}

test "a file can't have two columns for one fee" {
  expect parse("price,buy_fee_per_mwh,Buy_fee_per_mwh\n1,2,2\n") fails Error.repeated_column(
    :buy_fee_per_mwh
  )
  expect parse("sell_fee_per_mwh,price, sell_fee_per_mwh\n1,2,2\n") fails Error.repeated_column(
    :sell_fee_per_mwh
  )
}

test "in one row, the price is read first, then the fees, and then the time" {
  start = "time,sell_fee_per_mwh,buy_fee_per_mwh,price\n9:00,1,1,1\n9:00,"
  expect parse("{start}x,x,x\n", 60) fails Error.bad_price(3)
  expect parse("{start}x,x,1\n", 60) fails Error.bad_fee(3, :buy_fee_per_mwh)
  expect parse("{start}x,1,1\n", 60) fails Error.bad_fee(3, :sell_fee_per_mwh)
}
