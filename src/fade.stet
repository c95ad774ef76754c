// Turns a rain rate into the margin that it needs.
must only panic explicitly

import ./attenuation { Link, heaviest_light_rain }
import ./availability { Availability }
import ./blend { Amount }
import ./site { Site, stricter_is_never_lighter }

pub type Decibels = Decimal(2)

// A fade or a margin, in the units of Decibels.
pub type Fade = Int where 0 <= it <= max_fade

const max_fade = 1_000_000_000

// The program's only model is a Link. The rules below take any model, so that their proofs can
// rely on nothing about it, and so that tests can try them on a faulty one.
pub trait Model { fade(self, rate: Amount) -> Fade }

pub Link is Model {
  fn fade(self, rate: Amount) -> Fade {
    hundredths = (@decibels(F64(rate) / 1000.0) * 100.0).ceil()
    hundredths.to_int(0, max_fade)
      else panic("the heaviest rain that's allowed has a fade that fits")
  }
}

// On a long, low path the model's fade peaks where light rain ends, since a heavier storm is
// narrower. It dips, and then climbs for good.
const peak_rate: Amount = heaviest_light_rain * 1000

// The deepest fade of any rain from none up to this rate.
pub fn margin<M: Model>(model: M, rate: Amount) -> Fade {
  // **Enough.** It covers this rain, and all that's lighter.
  claim model.fade(rate) <= result
  claim if has_one_peak(model, rate) {
    every lighter in 0..=rate { model.fade(lighter) <= result }
  } by {
    if has_one_peak(model, rate) { deepest_is_at_peak_or_end(model, rate) }
  }

  // **No more than that.**
  claim any lighter in 0..=rate { model.fade(lighter) == result }

  max(model.fade(min(rate, peak_rate)), model.fade(rate))
}

// Up to this rate, the fade only falls after the peak, and while it's no deeper than there. The
// prover can't follow the model's powers and logarithms, so the tests check this instead.
pub spec fn has_one_peak<M: Model>(model: M, heaviest: Amount) -> Bool {
  every rate in 0..heaviest {
    model.fade(rate) <= model.fade(rate + 1)
      or (rate >= peak_rate and model.fade(rate) <= model.fade(peak_rate))
  }
}

proof fn deepest_is_at_peak_or_end<M: Model>(model: M, rate: Amount) {
  require has_one_peak(model, rate)

  claim every lighter in 0..=rate {
    model.fade(lighter) <= max(model.fade(min(rate, peak_rate)), model.fade(rate))
  }

  if rate > 0 { deepest_is_at_peak_or_end(model, rate - 1) }
}

// **Stricter is never smaller.**
pub proof fn stricter_never_needs_less<M: Model>(
  model: M,
  site: Site,
  loose: Availability,
  strict: Availability,
) {
  require loose <= strict
  require site.rate(strict) is some(heaviest) and has_one_peak(model, heaviest)

  claim if site.rate(loose) is some(light) and site.rate(strict) is some(heavy) {
    if margin(model, light) returns less and margin(model, heavy) returns more { less <= more }
  }

  stricter_is_never_lighter(site, loose, strict)
}
