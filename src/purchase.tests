import ./attenuation { DegreesFromEquator, Elevation, Frequency, Link }
import ./curve { Curve }
import ./site { even_site }

// Its points are at 1%, 0.1% and 0.01% of the year.
const wet =
  even_site(Curve { levels: [2_000_000, 3_000_000, 4_000_000], rates: [4000, 24_000, 70_000] })

fn exactly(availability: Availability) -> Purchase {
  :bought(Bought { availability, is_at_least: false })
}

fn at_least(availability: Availability) -> Purchase {
  :bought(Bought { availability, is_at_least: true })
}

test "a margin buys from the grid's commonest percentage to its rarest" {
  link = Link.new(0.0, 20.0, 30.0)
  expect best(link, wet, 1, each(0, 370)) == :too_small(TooSmall { least: 371 })
  expect best(link, wet, 1, 371) == exactly(9900)
  expect best(link, wet, 1, 5364) == exactly(9998)
  expect best(link, wet, 1, each(5365, 10_000_000)) == at_least(9999)
}

test "where several targets need the same margin, it buys the strictest" {
  link = Link.new(0.0, 30.0, 5.0)
  expect best(link, wet, 1, 11_029) == exactly(9949)
  expect best(link, wet, 1, 11_030) == exactly(9991)
}

test "with a step, a margin buys only what its whole steps do" {
  link = Link.new(0.0, 20.0, 30.0)
  expect best(link, wet, 50, each(0, 371, 399)) == :too_small(TooSmall { least: 400 })
  expect best(link, wet, 50, each(400, 449)) == best(link, wet, 1, 400)
  expect best(link, wet, 50, each(5365, 5399)) == exactly(9998)
  expect best(link, wet, 50, 5400) == at_least(9999)
}

test "a grid that only lists all of the year gives at least 0%" {
  site = even_site(Curve { levels: [0], rates: [0] })
  expect best(Link.new(0.0, 20.0, 30.0), site, 1, 0) == at_least(0)
}

// Tries every target, and doesn't suppose that their margins are in order.
fn plain_best(margins: [NeededMargin?], held: HeldMargin) -> Purchase {
  strictest = margins.find_last_where(given => given is some(margin) and margin <= held) else {
    least = margins.filter_map(given => given).min() else panic("some target gets a margin")
    return :too_small(TooSmall { least })
  }

  if margins[strictest + 1..].all(given => given is none) {
    at_least(strictest)
  } else {
    exactly(strictest)
  }
}

test "the search agrees with trying every target" (
  latitude: DegreesFromEquator,
  frequency: Frequency,
  elevation: Elevation,
  common: u16,
  rise: u16,
  first_level: u16,
  gap: u16,
  target: Availability,
  any_step: Step,
) {
  step = each(1, any_step)
  link = Link.new(latitude, frequency, elevation)
  start = Int(first_level) * 50
  site = even_site(Curve {
    levels: [start, start + 1 + Int(gap) * 50],
    rates: [common, Int(common) + rise],
  })

  margins: List<NeededMargin?> =
    List.filled_by(10_001, each_target => need_at(link, site, step, each_target)?.margin)

  // The margins that matter are those on either side of one that a target needs.
  for needed in [margins[0], margins[target], margins[9990], margins[9999]].filter_map(
    given => given
  ) {
    for held in [max(needed - 1, 0), needed, needed + 1, 10_000_000] {
      expect best(link, site, step, held) == plain_best(margins, held)
    }
  }
}
