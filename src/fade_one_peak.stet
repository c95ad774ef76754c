// Proves that a model with only one peak never fails the checks in src/fade.stet.
part of fade

// Up to this rate, the fade only falls after the peak, and while it's no deeper than there. The
// prover can't follow a Link's powers and logarithms, so the tests check this instead.
pub spec fn has_one_peak<M: Model>(model: M, heaviest: Rate) -> Bool {
  every rate in 0..heaviest {
    model.fade(rate) <= model.fade(rate + 1)
      or (rate >= peak_rate and model.fade(rate) <= model.fade(peak_rate))
  }
}

proof fn deepest_is_at_peak_or_end<M: Model>(model: M, rate: Rate) {
  require has_one_peak(model, rate)

  claim every lighter in 0..=rate {
    model.fade(lighter) <= max(model.fade(min(rate, peak_rate)), model.fade(rate))
  }

  if rate > 0 { deepest_is_at_peak_or_end(model, rate - 1) }
}

// **No false alarm.** A model with one peak always passes the check in `deepest_fade`.
pub proof fn one_peak_passes_the_check<M: Model>(model: M, rate: Rate) {
  require has_one_peak(model, max_rate)

  claim if fade_in_order(model, rate, 0, max_rate) returns found {
    found == fade_at_peak_or_end(model, rate)
  }

  unfold fade_in_order
  if rate < peak_rate { one_side_is_exact(model, rate, 0, peak_rate - 1) }

  // Above the peak, the first pivot's floor fills in the dip.
  if rate > peak_rate { one_side_is_exact(model, rate, peak_rate + 1, max_rate) }
  deepest_is_at_peak_or_end(model, peak_rate)
}

// On either side of the peak, no pivot changes a fade, except within the dip.
proof fn one_side_is_exact<M: Model>(model: M, rate: Rate, low: Rate, high: Rate) {
  require has_one_peak(model, max_rate)
  require low <= rate <= high, high < peak_rate or low > peak_rate
  decreases high - low

  claim if fade_in_order(model, rate, low, high) returns found {
    fade_at_peak_or_end(model, rate)
      == if rate < peak_rate { found } else { max(found, model.fade(peak_rate)) }
  }

  unfold fade_in_order
  spec pivot = pivot_of(low, high)
  deepest_is_at_peak_or_end(model, max(rate, pivot))
  if rate < pivot { one_side_is_exact(model, rate, low, pivot - 1) }
  if rate > pivot { one_side_is_exact(model, rate, pivot + 1, high) }
}

// **No false alarm.** It always passes the check in `need_at` too.
pub proof fn one_peak_covers_commoner_rain<M: Model>(model: M, site: Site, target: Availability) {
  require has_one_peak(model, max_rate)

  claim if site.rate(target) is some(rate) and deepest_fade(model, rate) returns found {
    covers_commoner_rain(model, site, target, found)
  }

  if site.rate(target) is some(rate) and outage_rarity(target) is some(allowed) {
    // The margin covers all rain up to the rate, and commoner rain is no heavier than that.
    deepest_is_at_peak_or_end(model, rate)
    prove every level, rarity in site.north_west.levels {
      if rarity <= allowed { site.rain_at_level(level) <= rate }
    } by {
      if rarity <= allowed { commoner_is_never_heavier(site, level, target) }
    }
  }
}
