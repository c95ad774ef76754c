fn curve_of(points: [(F64, Rate)]) -> Curve {
  levels = points.map(point => rarity_of(point.0) else panic("that's a percentage"))
  Curve { levels, rates: points.map(point => point.1) }
}

const temperate = curve_of([(1.0, 2000), (0.1, 12_000), (0.01, 42_000), (0.001, 100_000)])

test "a target that's on the curve gives that point's rate" {
  expect temperate.invert(9900) == 2000
  expect temperate.invert(9990) == 12_000
  expect temperate.invert(9999) == 42_000
}

// 0.05% is log10(2), or 0.30103, of the way from 0.1% to 0.01%.
expect temperate.invert(9995) == 21_031

test "a target that's looser than the curve gives its first rate" {
  expect temperate.invert(each(0, 5000, 9899)) == 2000
}

test "a target that's stricter than the curve gives nothing" {
  expect temperate.invert(10_000) is none
  expect curve_of([(1.0, 2000), (0.05, 9000)]).invert(9996) is none
}

test "a curve that ends at a target's outage reaches that target, and no stricter one" {
  for target in 0..10_000 {
    outage = 10_000 - target
    percent = "{outage / 100}.{(outage % 100).zero_pad(2)}".to_float() else panic("that's a number")
    curve = curve_of([(percent, 7)])
    expect curve.invert(target) == 7 and curve.invert(target + 1) is none
  }
}

test "only a share of the year has a rarity" {
  expect rarity_of(100.0) == 0 and rarity_of(0.01) == 4_000_000
  expect rarity_of(5e-324) is not none
  expect rarity_of(each(0.0, -1.0, 100.00001, F64.nan(), F64.infinity())) is none
}
