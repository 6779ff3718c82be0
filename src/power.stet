// Power as it's printed. A battery with heavy losses, or a long plan, needs more decimal places
// than others do, so the number of places isn't part of the type.

// A count of the last printed place of a MW.
pub type Power = i128

// Six places count in watts. A MW at 38 places is the most that fits in a Power.
pub const fewest_places = 6
pub const most_places = 38
pub type Places = Int where fewest_places <= it <= most_places

pub fn per_kw(places: Places) -> Power {
  claim result * 1000 == pow10(places)

  var count: Power = 1
  for place in 3..places {
    invariant count * 1000 == pow10(place)

    count *= 10
  }

  count
}

pub fn text(power: Power, places: Places) -> Text {
  require power >= 0
  claim result == fixed_point_text(power, places)

  per_mw = per_kw(places) * 1000
  whole = "{power / per_mw}"
  fraction = "{power % per_mw}"
  zeros = "0".repeat(places - fraction.size)
  "{whole}.{zeros}{fraction}"
}
