// Its points are at 1% and 0.1% of the year.
pub fn cell(common: Rate, rare: Rate) -> Curve {
  Curve { levels: [2_000_000, 3_000_000], rates: [common, rare] }
}

fn midway(west: Curve, east: Curve) -> Site {
  half = Fraction { part: 1, whole: 2 }
  Site {
    north_west: west,
    north_east: east,
    south_west: west,
    south_east: east,
    southward: half,
    eastward: half,
  }
}

// The same rain all around.
pub fn even_site(everywhere: Curve) -> Site { midway(everywhere, everywhere) }

test "the rate is interpolated between cells and between levels" {
  site = midway(cell(1000, 10_000), cell(3000, 30_000))
  expect site.rate(9900) == 2000 and site.rate(9990) == 20_000
  expect site.rate(9950) == 7419  // 2000 + 18,000 * log10(2) is 7418.54.
  expect site.rate(9991) is none
}

test "rounding doesn't take the rate above all four cells" {
  // At 0.4% both curves round up to 4, but the rounded curve between them would give 5.
  expect midway(cell(0, 9), cell(1, 8)).rate(9960) == 4
}
