test "each kind of real time is read" {
  expect read(each("09:00", "9:00", "09:00:00", "9:00:00")) == Time { kind: :clock, seconds: 32400 }
  expect read(each("1970-01-02 09:00", "1970-01-02T9:00:00"))
    == Time { kind: :dated, seconds: 86400 + 32400 }
  expect read(each("1970-01-01T09:00Z", "1970-01-01 10:30+01:30", "1970-01-01T4:00:00-05:00"))
    == Time { kind: :with_offset, seconds: 32400 }
}

test "24:00 is the midnight that ends the day" {
  midnight = each("24:00", "24:00:00")
  expect read(midnight) == Time { kind: :clock, seconds: 86400 }
  expect read("2028-02-28 {midnight}") == read("2028-02-29 00:00")
  expect read("2027-12-31T{midnight}+01:00") == read("2027-12-31T23:00Z")
  expect read("9999-12-31T{midnight}-23:59") is not none
}

test "a date has to exist" {
  expect read("{each("2028-02-29", "2000-02-29", "0000-01-01")} 09:00") is not none
  expect read("{each("2027-02-29", "2100-02-29", "2027-04-31", "2027-13-01", "2027-01-00")} 09:00")
    is none
}

test "a clock time in any other form isn't real, with or without a date" {
  clock =
    each("", "9", "0900", "9:0", "009:00", "+9:00", "09:00:", "09:00:00.5", "9:00 AM", "９:00")
  expect read("{each("", "2027-01-06 ")}{clock}") is none
}

test "only seconds can have a point and zeros" {
  expect read(each("09:00.0", "9.0:00", "09:00.0:00", "2027-01-06T09:00.000Z")) is none
  expect read("2027-01-06T09:00:00{each("Z.0", "+01:00.0", ",000Z")}") is none
}

test "a date or an offset in any other form isn't real" {
  expect read(each("2027-01-06", "09:00Z", "09:00+01:00")) is none
  expect read(
    "{each("2027-01-06t", "2027-01-06  ", "2027-1-6 ", "06/01/2027 ", "2027-01-0é")}09:00"
  ) is none
  expect read("2027-01-06T09:00{each("z", " Z", "+01", "+0100", "+1:00", "+01:00:00", "Z01:00")}")
    is none
}

test "two digits are in range just when they fit a clock, or an offset of under 24 hours" {
  for hour in 0..100 {
    for minute in 0..100 {
      clock = "{hour.zero_pad(2)}:{minute.zero_pad(2)}"
      is_in_day = hour < 24 and minute < 60
      expect (read(clock) is not none) == (is_in_day or clock == "24:00")
      expect (read("{clock}:59") is not none) == is_in_day
      expect (read("00:{clock}") is not none) == (hour < 60 and minute < 60)
      expect (read("2027-01-06T09:00-{clock}") is not none) == is_in_day
    }
  }
}

// Spells the time out as RFC 3339 does, if it has one of the forms in the table.
fn in_full(cell: Str) -> (Kind, Text)? {
  shape = cell.char_list().map(char => if char.is_digit() { "0" } else { "{char}" }).join("")
  for date in ["", "0000-00-00 ", "0000-00-00T"] {
    for clock in ["0:00", "00:00", "0:00:00", "00:00:00"] {
      for zone in ["", "Z", "+00:00", "-00:00"] {
        end = date.size + clock.size
        zeros = cell.size - end - zone.size - 1
        fraction = if clock.size >= 7 and zeros >= 1 { ".{"0".repeat(zeros)}" } else { "" }
        if shape != "{date}{clock}{fraction}{zone}" or (date == "" and zone != "") { continue }
        offset = try cell[end..].strip_prefix(fraction)
        padded = "{cell[date.size..end]}{if clock.size < 7 { ":00" } else { "" }}".pad_start(8, '0')
        if date == "" { return (:clock, "1970-01-01T{padded}Z") }
        if zone == "" { return (:dated, "{cell[..10]}T{padded}Z") }
        return (:with_offset, "{cell[..10]}T{padded}{offset}")
      }
    }
  }

  none
}

// This leaves the ranges and the arithmetic to Stet's reader of timestamps.
fn plain_time(cell: Str) -> Time? {
  (kind, stamp) = try in_full(cell)
  if stamp[17..19] == "60" { return none }  // RFC 3339 has leap seconds, and has no 24:00.
  moment = if stamp[11..19] == "24:00:00" {
    (try time.parse(stamp.replace("T24", "T00"))) + 24h
  } else {
    try time.parse(stamp)
  }

  Time { kind, seconds: moment.seconds() }
}

test "a time with any one character changed, added or dropped is read as a separate reader does" {
  good = each(
    "9:05",
    "24:00:00",
    "2028-02-29 23:59",
    "1900-02-28T0:00:50Z",
    "2027-12-31 24:00+20:00",
    "1969-10-30T14:30:09-03:30",
    "24:00:00.0",
    "2027-01-06 9:00:10.00",
    "2027-01-06T18:00:00.000Z",
    "2027-01-06T18:00:59.0000000000000000000000-05:00",
  )

  for at in 0..=good.size {
    for new in "0123456789:+-. TZtzé".char_list().map(char => "{char}") + [Text("")] {
      for end in at..=min(at + 1, good.size) {
        cell = "{good[..at]}{new}{good[end..]}"
        expect (cell, read(cell)) == (cell, plain_time(cell))
      }
    }
  }
}
