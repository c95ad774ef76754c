// Turns a rain rate into the margin that it needs.
must only panic explicitly

import ./attenuation { Link, heaviest_light_rain }
import ./availability { Availability }
import ./curve { outage_rarity }
import ./site { Site, commoner_is_never_heavier, stricter_is_never_lighter }
import ./units { Fade, NeededMargin, Rate, Step, max_fade, max_rate }

// The program's only model is a Link. The rules below take any model, so that their proofs can
// rely on nothing about it, and so that tests can try them on a faulty one.
pub trait Model { fade(self, rate: Rate) -> Fade }

pub Link is Model {
  fn fade(self, rate: Rate) -> Fade {
    hundredths = (@decibels(F64(rate) / 1000.0) * 100.0).ceil()
    hundredths.to_int(0, max_fade)
      else panic("the heaviest rain that's allowed has a fade that fits")
  }
}

// On a long, low path the model's fade peaks where light rain ends, since a heavier storm is
// narrower. It dips, and then climbs for good.
const peak_rate: Rate = heaviest_light_rain * 1000

// A target's rain rate at a station, and the margin to set for it.
pub data Need { rate: Rate, margin: NeededMargin }

// Returns none if the grid doesn't reach the target.
pub fn need_at<M: Model>(model: M, site: Site, step: Step, target: Availability) -> Need? {
  claim (result is none) == (site.rate(target) is none)
  claim if result is some(need) {
    site.rate(target) == need.rate and need.margin == deepest_fade(model, need.rate).round_up(step)
  }

  // **Enough.** It covers the rain of each percentage that's at least as common as the outage.
  claim if result is some(need) {
    outage_rarity(target) is some(allowed) and every level, rarity in site.north_west.levels {
      if rarity <= allowed { model.fade(site.rain_at_level(level)) <= need.margin }
    }
  }

  rate = try site.rate(target)
  least = deepest_fade(model, rate)
  if not covers_commoner_rain(model, site, target, least) { has_second_peak() }
  Need { rate, margin: least.round_up(step) }
}

fn covers_commoner_rain<M: Model>(
  model: M,
  site: Site,
  target: Availability,
  covered: Fade,
) -> Bool {
  allowed = outage_rarity(target) else return false
  for level, rarity in site.north_west.levels {
    // The prover can do without this, but takes far longer.
    invariant every done in 0..level {
      if site.north_west.levels[done] <= allowed { model.fade(site.rain_at_level(done)) <= covered }
    }

    if rarity <= allowed and model.fade(site.rain_at_level(level)) > covered { return false }
  }

  true
}

fn has_second_peak() -> never { panic("the model's fade has only one peak") }

// The deepest fade of any rain from none up to this rate, which is the margin that it needs before
// that's rounded up to the step.
//
// Only trying every lighter rate could find that for any model. So this comes from a search that
// keeps margins in order whatever the model, and is then checked against this rain's fade.
pub fn deepest_fade<M: Model>(model: M, rate: Rate) -> Fade {
  // **Enough.** It covers this rain, and all that's lighter.
  claim model.fade(rate) <= result
  claim if has_one_peak(model, rate) {
    every lighter in 0..=rate { model.fade(lighter) <= result }
  } by {
    if has_one_peak(model, rate) { deepest_is_at_peak_or_end(model, rate) }
  }

  // **No more than that.**
  claim any lighter in 0..=rate { model.fade(lighter) == result }

  found = fade_in_order(model, rate, 0, max_rate)
  if found != fade_at_peak_or_end(model, rate) { has_second_peak() }
  found
}

fn fade_at_peak_or_end<M: Model>(model: M, rate: Rate) -> Fade {
  max(model.fade(min(rate, peak_rate)), model.fade(rate))
}

// Bisects from `low` to `high` down to the rate. Each pivot's fade is a ceiling for the rain below
// it, and a floor for the rain above. Any two rates part at some pivot, which keeps them in order.
fn fade_in_order<M: Model>(model: M, rate: Rate, low: Rate, high: Rate) -> Fade {
  require low <= rate <= high
  decreases high - low

  pivot = pivot_of(low, high)
  fade = model.fade(pivot)
  if rate < pivot { return min(fade, fade_in_order(model, rate, low, pivot - 1)) }
  if rate > pivot {
    return max(fade, fade_in_order(model, rate, pivot + 1, high))
  }

  fade
}

// The peak comes first, so that it's the floor for the dip, and the dip is no ceiling for it.
fn pivot_of(low: Rate, high: Rate) -> Rate {
  claim if low <= high { low <= result <= high }

  if low <= peak_rate <= high { peak_rate } else { (low + high) / 2 }
}

// **The smallest multiple that's enough,** for any model. A run without `--step` has a step of 1.
pub proof fn step_only_rounds_up<M: Model>(model: M, site: Site, step: Step, target: Availability) {
  // The step has no say in the rain rate, or in whether there's a margin.
  claim if need_at(model, site, 1, target) returns plain
      and need_at(model, site, step, target) returns stepped {
    stepped?.rate == plain?.rate
  }

  // The multiple below it wouldn't be enough.
  claim if need_at(model, site, 1, target) returns some(plain)
      and need_at(model, site, step, target) returns some(stepped) {
    stepped.margin % step == 0 and stepped.margin - step < plain.margin <= stepped.margin
  }

  // A step of 1 rounds nothing.
  claim if need_at(model, site, 1, target) returns some(plain) {
    plain.margin == deepest_fade(model, plain.rate)
  }
}

// **Stricter is never smaller,** for any model.
pub proof fn stricter_never_needs_less<M: Model>(
  model: M,
  site: Site,
  step: Step,
  loose: Availability,
  strict: Availability,
) {
  require loose <= strict

  claim if site.rate(loose) is some(light) and site.rate(strict) is some(heavy) {
    if deepest_fade(model, light) returns less and deepest_fade(model, heavy) returns more {
      less <= more
    }
  }

  // The same of what a station is told. And if a target gets a margin, no looser one is refused.
  claim if need_at(model, site, step, strict) returns some(more)
      and need_at(model, site, step, loose) returns told {
    told is some(less) and less.rate <= more.rate and less.margin <= more.margin
  }

  stricter_is_never_lighter(site, loose, strict)
  if site.rate(loose) is some(light) and site.rate(strict) is some(heavy) {
    search_keeps_order(model, light, heavy, 0, max_rate)
  }
}

proof fn search_keeps_order<M: Model>(model: M, light: Rate, heavy: Rate, low: Rate, high: Rate) {
  require low <= light <= heavy <= high
  decreases high - low

  claim if fade_in_order(model, light, low, high) returns less
      and fade_in_order(model, heavy, low, high) returns more {
    less <= more
  }

  unfold fade_in_order
  spec pivot = pivot_of(low, high)
  if heavy < pivot { search_keeps_order(model, light, heavy, low, pivot - 1) }
  if light > pivot { search_keeps_order(model, light, heavy, pivot + 1, high) }
}

// Up to this rate, the fade only falls after the peak, and while it's no deeper than there. The
// prover can't follow a Link's powers and logarithms, so the tests check this instead.
pub spec fn has_one_peak<M: Model>(model: M, heaviest: Rate) -> Bool {
  every rate in 0..heaviest {
    model.fade(rate) <= model.fade(rate + 1)
      or (rate >= peak_rate and model.fade(rate) <= model.fade(peak_rate))
  }
}

proof fn deepest_is_at_peak_or_end<M: Model>(model: M, rate: Rate) {
  require has_one_peak(model, rate)

  claim every lighter in 0..=rate {
    model.fade(lighter) <= max(model.fade(min(rate, peak_rate)), model.fade(rate))
  }

  if rate > 0 { deepest_is_at_peak_or_end(model, rate - 1) }
}

// **No false alarm.** A model with one peak always passes the check in `deepest_fade`.
pub proof fn one_peak_passes_the_check<M: Model>(model: M, rate: Rate) {
  require has_one_peak(model, max_rate)

  claim if fade_in_order(model, rate, 0, max_rate) returns found {
    found == fade_at_peak_or_end(model, rate)
  }

  unfold fade_in_order
  if rate < peak_rate { one_side_is_exact(model, rate, 0, peak_rate - 1) }

  // Above the peak, the first pivot's floor fills in the dip.
  if rate > peak_rate { one_side_is_exact(model, rate, peak_rate + 1, max_rate) }
  deepest_is_at_peak_or_end(model, peak_rate)
}

// **No false alarm.** It always passes the check in `need_at` too.
pub proof fn one_peak_covers_commoner_rain<M: Model>(model: M, site: Site, target: Availability) {
  require has_one_peak(model, max_rate)

  claim if site.rate(target) is some(rate) and deepest_fade(model, rate) returns found {
    covers_commoner_rain(model, site, target, found)
  }

  if site.rate(target) is some(rate) and outage_rarity(target) is some(allowed) {
    // The margin covers all rain up to the rate, and commoner rain is no heavier than that.
    deepest_is_at_peak_or_end(model, rate)
    prove every level, rarity in site.north_west.levels {
      if rarity <= allowed { site.rain_at_level(level) <= rate }
    } by {
      if rarity <= allowed { commoner_is_never_heavier(site, level, target) }
    }
  }
}

// On either side of the peak, no pivot changes a fade, except within the dip.
proof fn one_side_is_exact<M: Model>(model: M, rate: Rate, low: Rate, high: Rate) {
  require has_one_peak(model, max_rate)
  require low <= rate <= high, high < peak_rate or low > peak_rate
  decreases high - low

  claim if fade_in_order(model, rate, low, high) returns found {
    fade_at_peak_or_end(model, rate)
      == if rate < peak_rate { found } else { max(found, model.fade(peak_rate)) }
  }

  unfold fade_in_order
  spec pivot = pivot_of(low, high)
  deepest_is_at_peak_or_end(model, max(rate, pivot))
  if rate < pivot { one_side_is_exact(model, rate, low, pivot - 1) }
  if rate > pivot { one_side_is_exact(model, rate, pivot + 1, high) }
}
