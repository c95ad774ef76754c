// Checks the real model for `has_one_peak`, which the proofs in src/fade_one_peak.stet can't show.
// This is a script, as it takes hundreds of millions of fades.
import /src/attenuation { DegreesFromEquator, Elevation, Frequency, Link }
import /src/fade { Model }
import /src/units { max_rate }

// Goes from no rain up to the heaviest that a grid may hold, by thousandths of a mm/h plus `growth`
// of the rate. The deepest fade so far must always be the latest one, or that of 10 mm/h.
fn check(latitude: DegreesFromEquator, ghz: Frequency, elevation: Elevation, growth: F64) {
  link = Link.new(latitude, ghz, elevation)
  at_peak = link.fade(10_000)
  var rate = 0, deepest = 0
  while rate <= max_rate {
    latest = link.fade(rate)
    deepest = max(deepest, latest)
    if deepest != latest and (rate < 10_000 or deepest != at_peak) {
      panic("a second peak before {rate} at {latitude} degrees, {ghz} GHz and {elevation} up")
    }

    next = rate + 1 + (F64(rate) * growth).to_int_clamped(0, max_rate)
    rate = if rate < 10_000 { min(next, 10_000) } else { next }  // It mustn't step over the peak.
  }
}

fn main() {
  // Every rate. The model's exponent is highest near 5 GHz and lowest near 430, and the dip ends
  // just below 6 degrees.
  for ghz in [5.0, 30.0, 430.0] {
    for elevation in [5.0, 5.5, 5.9, 30.0, 90.0] { check(0.0, ghz, elevation, growth: 0.0) }
  }

  // Steps of 0.1%, on links of every kind. The freezing level only varies from 30 to 70 degrees.
  for latitude in [30.0, 32.0, 35.0, 40.0, 50.0, 70.0] {
    for tenths in 0..=30 {
      ghz = F64(10).pow(F64(tenths) / 10.0)
      for tenths_up in 50..70 { check(latitude, ghz, F64(tenths_up) / 10.0, growth: 0.001) }
      for elevation in [7.0, 8.0, 10.0, 15.0, 20.0, 30.0, 45.0, 60.0, 80.0, 89.9, 90.0] {
        check(latitude, ghz, elevation, growth: 0.001)
      }
    }
  }
}
