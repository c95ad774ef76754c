// Proves that a step only rounds a margin up.
part of fade

// **The smallest multiple that's enough,** for any model. A run without `--step` has a step of 1.
pub proof fn step_only_rounds_up<M: Model>(model: M, site: Site, step: Step, target: Availability) {
  // The step has no say in the rain rate, or in whether there's a margin.
  claim if need_at(model, site, 1, target) returns plain
      and need_at(model, site, step, target) returns stepped {
    stepped?.rate == plain?.rate
  }

  // The multiple below it wouldn't be enough.
  claim if need_at(model, site, 1, target) returns some(plain)
      and need_at(model, site, step, target) returns some(stepped) {
    stepped.margin % step == 0 and stepped.margin - step < plain.margin <= stepped.margin
  }

  // A step of 1 rounds nothing.
  claim if need_at(model, site, 1, target) returns some(plain) {
    plain.margin == deepest_fade(model, plain.rate)
  }
}
