// The rules for a forecast's times. Real times have to be one interval apart, numbered rows have to
// stay numbered, and any other times are just labels.
import time { Date }
import ./forecast { Error, Interval }
import ./units { Minutes }

// These are like 09:00, 2027-01-06 09:00 and 2027-01-06T09:00+01:00.
pub type Kind = clock | dated | with_offset

// A real time. The seconds count from midnight for a clock time, and otherwise from the start of
// 1970, which is UTC's if there's an offset.
data Time { kind: Kind, seconds: Int }

// What can be wrong with a row's time, in a file that has real times or numbered rows.
pub type Fault = not_real | another_kind | wrong_distance(Minutes) | not_a_number

pub Fault is Shown {
  fn text(self) -> LogLine {
    match self {
      :not_real => "not a real time, such as 09:00 or 2027-01-06 09:00, though another row's is"
      :another_kind => "of another kind than the first row's: it adds or lacks a date or an offset"
      :wrong_distance(minutes) => "the wrong distance from the row above, for --minutes {minutes}"
      :not_a_number => "not digits alone, though the first row's is, so this row may be a total"
    }
  }
}

const seconds_per_day = 24 * 60 * 60
const zone_marks = ascii_set("Z+-")

fn read_minute_or_second(digits: [u8]) -> Int? {
  number = try digits.parse_digits(10)
  if digits.size == 2 and number < 60 { number } else { none }
}

// The seconds may be followed by a point and one or more zeros.
fn read_second(text: [u8]) -> Int? {
  (digits, fraction) = text.cut('.')
  zeros = fraction else "0".bytes
  if zeros.is_empty() or zeros.any(byte => byte != '0') { return none }
  read_minute_or_second(digits)
}

// Returns the seconds since midnight. Stet's own reader doesn't accept 9:00 or 24:00.
fn read_clock(text: [u8]) -> Int? {
  claim if result is not none { text.has(':') }

  (hour, some(rest)) = text.cut(':') else return none
  (minute, second) = rest.cut(':')
  if hour.size > 2 { return none }

  seconds = (try hour.parse_digits(10)) * 3600
    + (try read_minute_or_second(minute)) * 60
    + (try read_second(second else "00".bytes))
  if seconds <= seconds_per_day { seconds } else { none }
}

// Returns how many seconds the clocks are ahead of UTC.
fn read_offset(text: [u8]) -> Int? {
  if text == "Z".bytes { return 0 }
  if text.size != "+01:00".size or text[0] is not '+' | '-' { return none }
  seconds = try read_clock(text[1..])
  if seconds == seconds_per_day { return none }
  if text[0] == '+' { seconds } else { -seconds }
}

// Returns none if the cell isn't a real time. Its spaces have already been trimmed.
fn read(cell: Str) -> Time? {
  claim if is_digits_alone(cell) { result is none }

  if read_clock(cell) is some(seconds) { return Time { kind: :clock, seconds } }

  date_size = "2027-01-06".size
  if cell.get(date_size) is not some(' ' | 'T') { return none }
  midnight = (try Date.parse(cell.bytes[..date_size])).day_number() * seconds_per_day
  rest = cell.bytes[date_size + 1..]
  zone = rest.find_in(zone_marks) else rest.size
  seconds = midnight + (try read_clock(rest[..zone]))
  if zone == rest.size { return Time { kind: :dated, seconds } }
  Time { kind: :with_offset, seconds: seconds - (try read_offset(rest[zone..])) }
}

// The time is of the same kind as the one above it, and exactly that many minutes later. Clock
// times go round a 24-hour dial.
spec fn Time.is_after(self, above: Time, minutes: Int) -> Bool {
  miss = @seconds - (above.seconds + 60 * minutes)
  @kind == above.kind and if @kind == :clock { miss % 86_400 == 0 } else { miss == 0 }
}

fn Time.fault_after(self, above: Time, minutes: Minutes) -> Fault? {
  claim (result is none) == @is_after(above, minutes)
  claim (result is some(:another_kind)) == (@kind != above.kind)

  if @kind != above.kind { return :another_kind }

  // An Int can't hold the seconds in the longest interval.
  miss = i128(@seconds) - above.seconds - i128(minutes) * 60
  is_due = if @kind == :clock { miss % seconds_per_day == 0 } else { miss == 0 }
  if is_due { none } else { :wrong_distance(minutes) }
}

// No interval has a real time, or else they all do, and each is that long after the one above.
pub spec fn line_up(intervals: [Interval], minutes: Int) -> Bool {
  (every interval in intervals { read(interval.time) is none }) or every at, interval in intervals {
    read(interval.time) is some(time)
      and if at > 0 {
        read(intervals[at - 1].time) is some(above) and time.is_after(above, minutes)
      }
  }
}

spec fn is_digits_alone(time: Str) -> Bool {
  time.size > 0 and every byte in time.bytes { '0' <= byte <= '9' }
}

fn is_number(time: Str) -> Bool {
  claim result == is_digits_alone(time)

  not time.is_empty() and time.bytes.all(byte => byte.is_digit())
}

// If the first interval is numbered, they all are, in any order.
pub spec fn stay_numbered(intervals: [Interval]) -> Bool {
  every interval in intervals {
    if is_digits_alone(intervals[0].time) { is_digits_alone(interval.time) }
  }
}

// Checks the last interval's time. The lines are those of the first interval and the last.
pub fn check_last(intervals: [Interval], minutes: Minutes, first_line: Int, last_line: Int) {
  proved require intervals.size >= 1 and line_up(intervals[..intervals.size - 1], minutes)
  proved require stay_numbered(intervals[..intervals.size - 1])
  claim if line_up(intervals, minutes) and stay_numbered(intervals) {
    succeeds
  } else {
    fails Error.bad_time(_, _)
  }

  claim if fails Error.bad_time(line, fault) {
    is_first_at_fault = fault is not :not_a_number and read(intervals[0].time) is none
    line == if is_first_at_fault { first_line } else { last_line }
  }

  [.., above, last] = intervals else return
  match (read(above.time), read(last.time)) {
    (none, none) => if not is_number(last.time) and is_number(intervals[0].time) {
      fail Error.bad_time(last_line, :not_a_number)
    }

    // Every row above passed as a label or a number, and they're now all at fault.
    (none, some(_)) => fail Error.bad_time(first_line, :not_real)
    (some(_), none) => fail Error.bad_time(last_line, :not_real)
    (some(earlier), some(time)) => if time.fault_after(earlier, minutes) is some(fault) {
      fail Error.bad_time(last_line, fault)
    }
  }
}
