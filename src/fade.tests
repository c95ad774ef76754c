import sim
import tasks
import ./attenuation { DegreesFromEquator, Elevation, Frequency }
import ./site { cell, even_site }

test "the margin is the rain's fade, rounded up" {
  link = Link.new(0.0, 20.0, 30.0)
  expect deepest_fade(link, 0) == 0
  expect deepest_fade(link, 5000) == 466    // 0.48464 dB/km for 9.6 km is 4.653 dB.
  expect deepest_fade(link, 6506) == 609    // 0.63393 dB/km is 6.086 dB.
  expect deepest_fade(link, 10_000) == 944  // 0.98274 dB/km is 9.434 dB.
}

test "a heavier storm that fades less doesn't lower the margin" {
  link = Link.new(0.0, 100.0, 5.0)
  expect link.fade(20_000) < link.fade(10_000)
  expect deepest_fade(link, 20_000) == link.fade(10_000)
}

test "the lightest and heaviest rain each need some margin, at any frequency" {
  elevation: Elevation = each(5.0, 30.0, 90.0)
  latitude = each(0.0, 90.0)
  for tenths in 10..=10_000 {
    link = Link.new(latitude, F64(tenths) / 10.0, elevation)
    expect deepest_fade(link, 1) > 0
      and deepest_fade(link, 10_001) > 0
      and deepest_fade(link, 10_000_000) > 0
  }
}

// Tries every thousandth of a mm/h up to 50, by when any dip is over, and then longer steps up to
// the heaviest rain that a grid may hold. test/one_peak.stet looks at the model more closely.
fn expect_deepest_fades(link: Link) {
  var rate = 0, deepest = 0
  while rate <= 10_000_000 {
    deepest = max(deepest, link.fade(rate))
    expect deepest_fade(link, rate) == deepest
    rate += if rate < 50_000 { 1 } else { 5000 }
  }
}

test "a margin is the deepest fade of all rain up to its rate" (
  latitude: DegreesFromEquator,
  frequency: Frequency,
  elevation: Elevation,
) {
  expect_deepest_fades(Link.new(latitude, frequency, elevation))
}

// Only paths lower than 6 degrees have a dip. A second peak would show first where the dip is about
// to vanish, at the lowest alpha, which is near 430 GHz.
test "a margin is the deepest fade on the low paths where the model dips" {
  frequency: Frequency = each(1.0, 5.0, 30.0, 430.0, 1000.0)
  elevation = 5.0 + F64(each(0..=20)) / 20.0
  expect_deepest_fades(Link.new(0.0, frequency, elevation))
}

// A faulty model, whose fade is the rate itself except in a second dip.
data SecondDip { from: Rate, to: Rate }

SecondDip is Model {
  fn fade(self, rate: Rate) -> Fade {
    if @from <= rate <= @to { rate / 2 } else { rate }
  }
}

test "the search keeps a faulty model's margins in order" (
  model: SecondDip,
  first: Rate,
  second: Rate,
) {
  rates = [first, second, model.from, max(model.from - 1, 0), model.to].sorted()
  expect rates.map(rate => fade_in_order(model, rate, 0, max_rate)).is_sorted()
}

test "a second peak stops the program, where margins would fall" {
  model = SecondDip { from: 40_000, to: 60_000 }
  expect deepest_fade(model, 15_000) == 15_000 and deepest_fade(model, 70_000) == 70_000

  // The first would get less than its own fade. The second's fade is less than 30 mm/h gets.
  sim.allow_panics(1)
  rate = each(39_999, 40_000)
  expect tasks.isolated(() => deepest_fade(model, rate)) fails tasks.StopReport { .. }
}

test "a second peak stops the program, where it would leave commoner rain uncovered" {
  // The search for 59 mm/h meets no pivot that fades more, so its margin alone raises no alarm.
  model = SecondDip { from: 40_000, to: 60_000 }
  expect deepest_fade(model, 59_000) == 29_500
  expect need_at(model, even_site(cell(29_500, 59_000)), 1, 9990)
    == Need { rate: 59_000, margin: 29_500 }

  // A step of 10 dB would happen to cover that rain, but mustn't hide the fault.
  sim.allow_panics(1)
  site = even_site(cell(29_501, 59_000))
  step = each(1, 1000)
  expect tasks.isolated(() => need_at(model, site, step, 9990)) fails tasks.StopReport { .. }
}

test "a margin is rounded up to the step, unless it's a multiple already" {
  link = Link.new(0.0, 20.0, 30.0)
  (step, stepped) = each((1, 944), (16, 944), (25, 950), (943, 1886), (944, 944), (1000, 1000))
  site = even_site(cell(0, 10_000))
  expect need_at(link, site, step, 9990) == Need { rate: 10_000, margin: stepped }
  expect need_at(link, site, step, 9900) == Need { rate: 0, margin: 0 }
}
