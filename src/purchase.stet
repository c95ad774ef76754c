// The availability that a margin buys, which is `fade.need_at` in reverse.
must only panic explicitly

import ./availability { Availability, whole_year }
import ./curve { outage_rarity }
import ./fade { Model, need_at, stricter_never_needs_less }
import ./site { Site, stricter_is_never_lighter }
import ./units { HeldMargin, NeededMargin, Step, format_decibels }

// `is_at_least` means that the grid reaches no stricter target, so the truth may be better.
pub data Bought { availability: Availability, is_at_least: Bool }

pub data TooSmall { least: NeededMargin }

pub TooSmall is Shown {
  fn text(self) -> LogLine {
    "the margin buys no availability here, as that takes at least {format_decibels(@least)} dB"
  }
}

pub type Purchase = bought(Bought) | too_small(TooSmall)

// Finds the strictest target that needs no more than the margin that's held. What a target needs is
// rounded up to the step, so the part of a margin that's beyond its last whole step buys nothing.
pub fn best<M: Model>(model: M, site: Site, step: Step, held: HeldMargin) -> Purchase {
  // **It's bought.** The target needs no more than the margin.
  claim if result is :bought(bought) {
    need_at(model, site, step, bought.availability) is some(need) and need.margin <= held
  }

  // **It's the best.** Every stricter target needs more, or gets no margin.
  claim if result is :bought(bought) {
    every stricter: Availability {
      if stricter > bought.availability
          and need_at(model, site, step, stricter) returns some(need) {
        need.margin > held
      }
    }
  }

  // **No false promise.** Rain that the grid lists as at least as common as the outage never fades
  // the link by more than the margin.
  claim if result is :bought(bought) {
    outage_rarity(bought.availability) is some(allowed)
      and every level, rarity in site.north_west.levels {
        if rarity <= allowed { model.fade(site.rain_at_level(level)) <= held }
      }
  }

  // It's "at least" just when the grid reaches no stricter target.
  claim if result is :bought(bought) {
    bought.is_at_least == every stricter: Availability {
      if stricter > bought.availability { site.rate(stricter) is none }
    }
  }

  // A margin buys nothing only if every target needs more, and then it's told the least of those.
  claim if result is :too_small(problem) {
    held < problem.least
      and need_at(model, site, step, 0) is some(loosest)
      and loosest.margin == problem.least
      and every target: Availability {
        if need_at(model, site, step, target) returns some(need) { need.margin >= problem.least }
      }
  }

  loosest = need_at(model, site, step, 0) else panic("every grid reaches a target of 0%")
  if loosest.margin > held {
    proof stricter_targets_need_as_much(model, site, step, 0)
    return :too_small(TooSmall { least: loosest.margin })
  }

  // A stricter target never needs less, so bisect. No grid reaches 100%.
  var met: Availability = 0, unmet: Availability = whole_year
  while unmet - met > 1 {
    invariant met < unmet
    invariant need_at(model, site, step, met) is some(need) and need.margin <= held
    invariant site.rate(unmet) is none
      or (need_at(model, site, step, unmet) is some(need) and need.margin > held)
    decreases unmet - met

    target = (met + unmet) / 2
    if need_at(model, site, step, target) is some(need) and need.margin <= held {
      met = target
    } else {
      unmet = target
    }
  }

  proof stricter_targets_need_as_much(model, site, step, unmet)
  :bought(Bought { availability: met, is_at_least: site.rate(unmet) is none })
}

proof fn stricter_targets_need_as_much<M: Model>(
  model: M,
  site: Site,
  step: Step,
  loose: Availability,
) {
  claim every strict: Availability {
    if strict >= loose and site.rate(loose) is none { site.rate(strict) is none }
  } by {
    if strict >= loose { stricter_is_never_lighter(site, loose, strict) }
  }

  claim every strict: Availability {
    if strict >= loose
        and need_at(model, site, step, loose) returns some(less)
        and need_at(model, site, step, strict) returns some(more) {
      less.margin <= more.margin
    }
  } by {
    if strict >= loose { stricter_never_needs_less(model, site, step, loose, strict) }
  }
}

// **More never buys less,** for any model.
pub proof fn more_never_buys_less<M: Model>(
  model: M,
  site: Site,
  step: Step,
  small: HeldMargin,
  large: HeldMargin,
) {
  require small <= large

  claim if best(model, site, step, small) returns :bought(less)
      and best(model, site, step, large) returns purchase {
    purchase is :bought(more) and less.availability <= more.availability
  }
}

// A margin meets a target exactly when what it buys reaches that target.
pub proof fn meets_what_it_reaches<M: Model>(
  model: M,
  site: Site,
  step: Step,
  held: HeldMargin,
  target: Availability,
) {
  claim if need_at(model, site, step, target) returns some(need)
      and best(model, site, step, held) returns purchase {
    (need.margin <= held) == (purchase is :bought(bought) and bought.availability >= target)
  }

  stricter_targets_need_as_much(model, site, step, target)
}
