// Proves that a stricter target never needs less margin.
part of fade

// **Stricter is never smaller,** for any model.
pub proof fn stricter_never_needs_less<M: Model>(
  model: M,
  site: Site,
  step: Step,
  loose: Availability,
  strict: Availability,
) {
  require loose <= strict

  claim if site.rate(loose) is some(light) and site.rate(strict) is some(heavy) {
    if deepest_fade(model, light) returns less and deepest_fade(model, heavy) returns more {
      less <= more
    }
  }

  // The same of what a station is told. And if a target gets a margin, no looser one is refused.
  claim if need_at(model, site, step, strict) returns some(more)
      and need_at(model, site, step, loose) returns told {
    told is some(less) and less.rate <= more.rate and less.margin <= more.margin
  }

  stricter_is_never_lighter(site, loose, strict)
  if site.rate(loose) is some(light) and site.rate(strict) is some(heavy) {
    search_keeps_order(model, light, heavy, 0, max_rate)
  }
}

proof fn search_keeps_order<M: Model>(model: M, light: Rate, heavy: Rate, low: Rate, high: Rate) {
  require low <= light <= heavy <= high
  decreases high - low

  claim if fade_in_order(model, light, low, high) returns less
      and fade_in_order(model, heavy, low, high) returns more {
    less <= more
  }

  unfold fade_in_order
  spec pivot = pivot_of(low, high)
  if heavy < pivot { search_keeps_order(model, light, heavy, low, pivot - 1) }
  if light > pivot { search_keeps_order(model, light, heavy, pivot + 1, high) }
}
