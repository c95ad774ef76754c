// The availability that a margin buys, which is `fade.need_at` in reverse.
must only panic explicitly

import ./availability { Availability, whole_year }
import ./fade { Decibels, Fade, Model, need_at }
import ./held { Held }
import ./site { Site }

// `is_at_least` means that the grid reaches no stricter target, so the truth may be better.
pub data Bought { availability: Availability, is_at_least: Bool }

pub data TooSmall { least: Fade }

pub TooSmall is Shown {
  fn text(self) -> LogLine {
    "the margin buys no availability here, as that takes at least {Decibels.units(@least)} dB"
  }
}

pub type Purchase = bought(Bought) | too_small(TooSmall)

// Finds the strictest target that needs no more than the margin that's held.
pub fn best<M: Model>(model: M, site: Site, held: Held) -> Purchase {
  loosest = need_at(model, site, 0) else panic("every grid reaches a target of 0%")
  if loosest.margin > held { return :too_small(TooSmall { least: loosest.margin }) }

  // A stricter target never needs less, so bisect. No grid reaches 100%.
  var met: Availability = 0, unmet: Availability = whole_year
  while unmet - met > 1 {
    target = (met + unmet) / 2
    if need_at(model, site, target) is some(need) and need.margin <= held {
      met = target
    } else {
      unmet = target
    }
  }

  :bought(Bought { availability: met, is_at_least: site.rate(unmet) is none })
}
