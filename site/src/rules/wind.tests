import ./antenna { Mount }

test "every antenna adds some load in every wind, and no less when it's higher" (
  wind: Wind,
  antenna: Antenna,
  here: Mount,
  there: Mount,
  from: Bearing,
) {
  (low, high) = if here.height <= there.height { (here, there) } else { (there, here) }
  (less, more) = (wind.moment_on(antenna.at(low), from), wind.moment_on(antenna.at(high), from))
  expect (less > 0) == (low.height > 0.0)
  expect less <= more < max_leverage
}
