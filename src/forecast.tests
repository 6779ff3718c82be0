fn prices(text: Str) -> List<Price> { parse(text).map(interval => interval.price) }

test "intervals are labeled by their time, or else numbered" {
  expect parse("time,price\n00:00,12.5\n00:15,-3\n")
    == [Interval { time: "00:00", price: 12.5 }, Interval { time: "00:15", price: -3 }]
  expect parse("price\n7\n8")
    == [Interval { time: "1", price: 7 }, Interval { time: "2", price: 8 }]
}

test "a spreadsheet's export is read" {
  expect parse("\u{feff}Zone, Price ,TIME\r\nnorth, 4.25 ,\"Jan 6, 00:00\"\r\n\r\n")
    == [Interval { time: "Jan 6, 00:00", price: 4.25 }]
}

test "any price reads back" (price: Price) { expect prices("price\n{price}\n") == [price] }

test "a price is rounded to four places" {
  expect prices("price\n43.210000000000001\n-0.12346\n1e-05\n1.5e3") == [43.21, -0.1235, 0, 1500]
}

test "what isn't a price is refused, with its line" {
  cell = each("", " ", "NaN", "inf", "-Infinity", "1e30", "$5", "12 5", `"1,234"`)
  expect parse("time,price\na,1\nb,{cell}\n") fails Error.bad_price(3)
}

test "a decimal comma isn't read as another price" {
  expect parse("price\n12,5\n") fails csv.ParseError { line: 2, kind: :wrong_cell_count }
}

test "a missing price doesn't shift the ones after it" {
  expect parse("price\n1\n\n3\n") fails Error.blank_line(4)
  expect parse("price\n\n2\n") fails Error.blank_line(3)
}

test "a file needs one price column and a price" {
  expect parse(each("", "10\n20\n", "time,cost\na,1\n")) fails Error.no_price_column
  expect parse("price,Price\n1,2\n") fails csv.ParseError { kind: :duplicate_column, .. }
  expect parse("price\n") fails Error.no_prices
}
