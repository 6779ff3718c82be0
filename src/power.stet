// Power as it's printed. A battery with heavy losses, or a long plan, needs more decimal places
// than others do, so the number of places isn't part of the type.

// A count of the last printed place of a MW.
pub type Power = i128

// Six places count in watts. The most that a plan can need is 40, at which a kW still fits in a
// Power, though a MW doesn't.
pub const fewest_places = 6
pub const most_places = 40
pub type Places = Int where fewest_places <= it <= most_places

// Even 500,000 MW fits in a Power at this many places.
pub const places_that_always_fit = 32

pub fn per_kw(places: Places) -> Power {
  claim result * 1000 == pow10(places)

  var count: Power = 1
  for place in 3..places {
    invariant count * 1000 == pow10(place)

    count *= 10
  }

  count
}

pub fn text(power: Power, places: Places) -> Text {
  require power >= 0
  claim result == fixed_point_text(power, places)

  kw = per_kw(places)
  whole_mw = power / kw / 1000
  whole = "{whole_mw}"
  fraction = "{power - whole_mw * 1000 * kw}"
  zeros = "0".repeat(places - fraction.size)
  "{whole}.{zeros}{fraction}"
}
