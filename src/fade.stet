// Turns a station's rain curve into the margin that a target needs.
must only panic explicitly

import ./attenuation { Link }
import ./availability { Availability }
import ./blend { Amount }
import ./curve { Curve, outage_rarity, stricter_is_never_less }

// A fade curve's amounts are the units of this.
pub type Decibels = Decimal(2)

// Returns none if the rain curve doesn't reach the target.
pub fn margin(link: Link, rain: Curve, target: Availability) -> Amount? {
  claim (result is not none) == (rain.invert(target) is not none)

  // **Enough.** It covers all rain that falls at least as often as the target allows.
  claim if result is some(margin) and outage_rarity(target) is some(allowed) {
    every i, level in rain.levels {
      if level <= allowed { fade(link, rain.amounts[i]) <= margin }
    }
  }

  fade_curve(link, rain).invert(target)
}

// **Stricter is never smaller.** And if a target gets a margin, so does every looser one.
pub proof fn stricter_never_needs_less(
  link: Link,
  rain: Curve,
  loose: Availability,
  strict: Availability,
) {
  require loose <= strict

  claim if margin(link, rain, strict) is some(more) {
    margin(link, rain, loose) is some(less) and less <= more
  }

  stricter_is_never_less(fade_curve(link, rain), loose, strict)
}

// Each level's fade is exceeded as often as its rain. On a long, low path the model can give a
// heavier storm less fade, as it's narrower. But a margin has to survive the lighter storm too, so
// each level keeps the deepest fade so far.
fn fade_curve(link: Link, rain: Curve) -> Curve {
  claim result.levels == rain.levels
  claim every i, deepest in result.amounts { fade(link, rain.amounts[i]) <= deepest }

  var amounts = List<Amount>(), deepest: Amount = 0
  for rate in rain.amounts {
    deepest = max(deepest, fade(link, rate))
    amounts.push(deepest)
  }

  Curve { levels: rain.levels, amounts }
}

// Takes thousandths of a mm/h, and rounds up to hundredths of a dB.
pub fn fade(link: Link, rate: Amount) -> Amount {
  hundredths = (link.decibels(F64(rate) / 1000.0) * 100.0).ceil()
  hundredths.to_int(0, 1_000_000_000)
    else panic("the heaviest rain that's allowed has a fade that fits")
}
