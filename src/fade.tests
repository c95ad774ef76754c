import ./attenuation { Elevation, Frequency }

// Its points are at 1%, 0.1% and 0.01% of the year.
fn rain_of(take amounts: List<Amount>) -> Curve {
  Curve { levels: [2_000_000, 3_000_000, 4_000_000], amounts }
}

test "the margin is the rain's fade, rounded up, and interpolated between levels" {
  link = Link.new(0.0, 20.0, 30.0)
  rain = rain_of([0, 5000, 10_000])
  expect margin(link, rain, 9900) == 0
  expect margin(link, rain, 9990) == 466  // 0.48464 dB/km for 9.6 km is 4.653 dB.
  expect margin(link, rain, 9999) == 944  // 0.98274 dB/km is 9.434 dB.
  expect margin(link, rain, 9995) == 610  // 466 + 478 * log10(2) is 609.9.
  expect margin(link, rain, 10_000) is none
}

test "a heavier storm that fades less doesn't lower the margin" {
  link = Link.new(0.0, 100.0, 5.0)
  expect fade(link, 20_000) < fade(link, 10_000)
  expect margin(link, rain_of([1000, 10_000, 20_000]), 9999) == fade(link, 10_000)
}

test "the lightest and heaviest rain each need some margin, at any frequency" {
  rain = rain_of([1, 10_001, 10_000_000])
  elevation: Elevation = each(5.0, 30.0, 90.0)
  latitude = each(0.0, 90.0)
  for tenths in 10..=10_000 {
    link = Link.new(latitude, F64(tenths) / 10.0, elevation)
    expect margin(link, rain, 9900) is some(least) and least > 0
    expect margin(link, rain, 9999) is not none
  }
}
