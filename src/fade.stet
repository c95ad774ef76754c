// Turns a rain rate into the margin that it needs.
must only panic explicitly

import ./attenuation { Link, heaviest_light_rain }
import ./availability { Availability }
import ./blend { Amount }
import ./site { Site, stricter_is_never_lighter }

// Fades and margins are in the units of this.
pub type Decibels = Decimal(2)

// On a long, low path the model's fade peaks where light rain ends, since a heavier storm is
// narrower. It dips, and then climbs for good.
const peak_rate: Amount = heaviest_light_rain * 1000

// The deepest fade of any rain from none up to this rate.
pub fn margin(link: Link, rate: Amount) -> Amount {
  // **Enough.** It covers this rain, and all that's lighter.
  claim fade(link, rate) <= result
  claim if has_one_peak(link, rate) {
    every lighter in 0..=rate { fade(link, lighter) <= result }
  } by {
    if has_one_peak(link, rate) { deepest_is_at_peak_or_end(link, rate) }
  }

  // **No more than that.**
  claim any lighter in 0..=rate { fade(link, lighter) == result }

  max(fade(link, min(rate, peak_rate)), fade(link, rate))
}

// Up to this rate, the fade only falls after the peak, and while it's no deeper than there. The
// prover can't follow the model's powers and logarithms, so the tests check this instead.
pub spec fn has_one_peak(link: Link, heaviest: Amount) -> Bool {
  every rate in 0..heaviest {
    fade(link, rate) <= fade(link, rate + 1)
      or (rate >= peak_rate and fade(link, rate) <= fade(link, peak_rate))
  }
}

proof fn deepest_is_at_peak_or_end(link: Link, rate: Amount) {
  require has_one_peak(link, rate)

  claim every lighter in 0..=rate {
    fade(link, lighter) <= max(fade(link, min(rate, peak_rate)), fade(link, rate))
  }

  if rate > 0 { deepest_is_at_peak_or_end(link, rate - 1) }
}

// **Stricter is never smaller.**
pub proof fn stricter_never_needs_less(
  link: Link,
  site: Site,
  loose: Availability,
  strict: Availability,
) {
  require loose <= strict
  require site.rate(strict) is some(heaviest) and has_one_peak(link, heaviest)

  claim if site.rate(loose) is some(light) and site.rate(strict) is some(heavy) {
    if margin(link, light) returns less and margin(link, heavy) returns more { less <= more }
  }

  stricter_is_never_lighter(site, loose, strict)
}

// Takes thousandths of a mm/h, and rounds up to hundredths of a dB.
pub fn fade(link: Link, rate: Amount) -> Amount {
  hundredths = (link.decibels(F64(rate) / 1000.0) * 100.0).ceil()
  hundredths.to_int(0, 1_000_000_000)
    else panic("the heaviest rain that's allowed has a fade that fits")
}
