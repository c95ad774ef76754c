// Turns a rain rate into the margin that it needs. Each part has the proofs of one rule about that.
part fade_step, fade_order, fade_one_peak

must only panic explicitly

import ./attenuation { Link, heaviest_light_rain }
import ./availability { Availability }
import ./curve { outage_rarity }
import ./site { Site, commoner_is_never_heavier, stricter_is_never_lighter }
import ./units { Fade, NeededMargin, Rate, Step, max_fade, max_rate }

// The program's only model is a Link. The rules below take any model, so that their proofs can
// rely on nothing about it, and so that tests can try them on a faulty one.
pub trait Model { fade(self, rate: Rate) -> Fade }

pub Link is Model {
  fn fade(self, rate: Rate) -> Fade {
    hundredths = (@decibels(F64(rate) / 1000.0) * 100.0).ceil()
    hundredths.to_int(0, max_fade)
      else panic("the heaviest rain that's allowed has a fade that fits")
  }
}

// On a long, low path the model's fade peaks where light rain ends, since a heavier storm is
// narrower. It dips, and then climbs for good.
const peak_rate: Rate = heaviest_light_rain * 1000

// A target's rain rate at a station, and the margin to set for it.
pub data Need { rate: Rate, margin: NeededMargin }

// Returns none if the grid doesn't reach the target.
pub fn need_at<M: Model>(model: M, site: Site, step: Step, target: Availability) -> Need? {
  claim (result is none) == (site.rate(target) is none)
  claim if result is some(need) {
    site.rate(target) == need.rate and need.margin == deepest_fade(model, need.rate).round_up(step)
  }

  // **Enough.** It covers the rain of each percentage that's at least as common as the outage.
  claim if result is some(need) {
    outage_rarity(target) is some(allowed) and every level, rarity in site.north_west.levels {
      if rarity <= allowed { model.fade(site.rain_at_level(level)) <= need.margin }
    }
  }

  rate = try site.rate(target)
  least = deepest_fade(model, rate)
  if not covers_commoner_rain(model, site, target, least) { has_second_peak() }
  Need { rate, margin: least.round_up(step) }
}

fn covers_commoner_rain<M: Model>(
  model: M,
  site: Site,
  target: Availability,
  covered: Fade,
) -> Bool {
  allowed = outage_rarity(target) else return false
  for level, rarity in site.north_west.levels {
    // The prover can do without this, but takes far longer.
    invariant every done in 0..level {
      if site.north_west.levels[done] <= allowed { model.fade(site.rain_at_level(done)) <= covered }
    }

    if rarity <= allowed and model.fade(site.rain_at_level(level)) > covered { return false }
  }

  true
}

fn has_second_peak() -> never { panic("the model's fade has only one peak") }

// The deepest fade of any rain from none up to this rate, which is the margin that it needs before
// that's rounded up to the step.
//
// Only trying every lighter rate could find that for any model. So this comes from a search that
// keeps margins in order whatever the model, and is then checked against this rain's fade.
pub fn deepest_fade<M: Model>(model: M, rate: Rate) -> Fade {
  // **Enough.** It covers this rain, and all that's lighter.
  claim model.fade(rate) <= result
  claim if has_one_peak(model, rate) {
    every lighter in 0..=rate { model.fade(lighter) <= result }
  } by {
    if has_one_peak(model, rate) { deepest_is_at_peak_or_end(model, rate) }
  }

  // **No more than that.**
  claim any lighter in 0..=rate { model.fade(lighter) == result }

  found = fade_in_order(model, rate, 0, max_rate)
  if found != fade_at_peak_or_end(model, rate) { has_second_peak() }
  found
}

fn fade_at_peak_or_end<M: Model>(model: M, rate: Rate) -> Fade {
  max(model.fade(min(rate, peak_rate)), model.fade(rate))
}

// Bisects from `low` to `high` down to the rate. Each pivot's fade is a ceiling for the rain below
// it, and a floor for the rain above. Any two rates part at some pivot, which keeps them in order.
fn fade_in_order<M: Model>(model: M, rate: Rate, low: Rate, high: Rate) -> Fade {
  require low <= rate <= high
  decreases high - low

  pivot = pivot_of(low, high)
  fade = model.fade(pivot)
  if rate < pivot { return min(fade, fade_in_order(model, rate, low, pivot - 1)) }
  if rate > pivot {
    return max(fade, fade_in_order(model, rate, pivot + 1, high))
  }

  fade
}

// The peak comes first, so that it's the floor for the dip, and the dip is no ceiling for it.
fn pivot_of(low: Rate, high: Rate) -> Rate {
  claim if low <= high { low <= result <= high }

  if low <= peak_rate <= high { peak_rate } else { (low + high) / 2 }
}
