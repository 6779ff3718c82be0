import ./forecast { Interval, Price }

// A forecast with nothing but these prices.
pub fn priced(prices: [Price]) -> List<Interval> {
  prices.map(price => Interval { time: "", price })
}
