// Exceedance curves, and how to invert one at an availability.
must only panic explicitly

import ./availability { Availability, whole_year }
import ./blend { Fraction, blend, rises_along }
import ./units { Rate }

// A share of the year on a logarithmic scale, along which rain curves are nearly straight. All of
// the year is 0, and each factor of ten adds a million. The smallest float fits.
pub type Rarity = Int where 0 <= it <= 400_000_000

// Returns none unless the percentage is above 0 and at most 100.
pub fn rarity_of(percent: F64) -> Rarity? {
  if not (0.0 < percent <= 100.0) { return none }
  Rarity.of(try ((2.0 - percent.log10()) * 1e6).round().to_int())
}

// The rarity of the outage that each availability below 100% allows. The prover can't follow a
// logarithm, so the build works them all out, and checks their order.
const outage_rarities: List<Rarity> = List.filled_by(whole_year, target => {
  rarity_of(F64(whole_year - target) / 100.0) else panic("an outage is a share of the year")
})

const is_in_order = outage_rarities.size == whole_year and outage_rarities.is_sorted()

// Returns none for 100%, which allows no outage at all.
pub fn outage_rarity(target: Availability) -> Rarity? { outage_rarities.get(target) }

// The shares of the year that a curve has points for, commonest first.
pub type Levels = List<Rarity> where it.size > 0, every i in 1..it.size { it[i - 1] < it[i] }

// Each rate is exceeded for its level's share of the year, so a rarer one is never smaller.
pub data Curve { levels: Levels, rates: List<Rate> }
  where rates.size == levels.size, rates.is_sorted()

// Returns the rate that's exceeded no more often than the target allows, or none if the curve
// doesn't reach that far.
pub fn Curve.invert(self, target: Availability) -> Rate? {
  claim (result is not none)
    == (outage_rarity(target) is some(rarity) and rarity <= @levels[@levels.size - 1])
  claim if result is some(rate) {
    outage_rarity(target) is some(rarity) and @passes_through(rarity, rate)
  }

  @rate_at(try outage_rarity(target))
}

// The curve is level up to its first point, and then straight from each point to the next. The
// rate is on it, or less than one above.
spec fn Curve.passes_through(self, rarity: Rarity, rate: Int) -> Bool {
  if rarity <= @levels[0] { return rate == @rates[0] }
  any i in 1..@levels.size {
    @levels[i - 1] < rarity <= @levels[i]
      and (rate - 1) * (@levels[i] - @levels[i - 1])
        < @rates[i - 1] * (@levels[i] - rarity) + @rates[i] * (rarity - @levels[i - 1])
        <= rate * (@levels[i] - @levels[i - 1])
  }
}

fn Curve.rate_at(self, rarity: Rarity) -> Rate? {
  claim (result is not none) == (rarity <= @levels[@levels.size - 1])
  claim if result is some(rate) { @passes_through(rarity, rate) }
  claim if result is some(rate) {
    every i, level in @levels {
      if level <= rarity { @rates[i] <= rate }
    }
  }

  claim if result is some(rate) {
    every i, level in @levels {
      if level >= rarity { @rates[i] >= rate }
    }
  }

  proof every_pair_in_order(@levels)
  next = try @first_reaching(rarity)

  // Nothing is known about commoner rain, except that it's no heavier.
  if next == 0 { return @rates[0] }

  blend(@rates[next - 1], @rates[next], progress(@levels[next - 1], rarity, @levels[next]))
}

fn Curve.first_reaching(self, rarity: Rarity) -> Int? {
  @levels.find_where(level => level >= rarity)
}

fn progress(start: Rarity, at: Rarity, end: Rarity) -> Fraction {
  require start < at <= end

  Fraction { part: u32(at - start), whole: u32(end - start) }
}

// A stricter target never gives less, and a curve that reaches it also reaches the looser one.
pub proof fn stricter_is_never_less(curve: Curve, loose: Availability, strict: Availability) {
  require loose <= strict

  claim if curve.invert(strict) is some(more) { curve.invert(loose) is some(less) and less <= more }

  stricter_is_rarer(loose, strict)
  if outage_rarity(loose) is some(common) and outage_rarity(strict) is some(rare) {
    rarer_is_never_less(curve, common, rare)
  }
}

proof fn stricter_is_rarer(loose: Availability, strict: Availability) {
  require loose <= strict

  claim if outage_rarity(strict) is some(rare) {
    outage_rarity(loose) is some(common) and common <= rare
  }

  prove is_in_order

  if strict < whole_year { every_pair_in_order(outage_rarities) }
}

proof fn rarer_is_never_less(curve: Curve, common: Rarity, rare: Rarity) {
  require common <= rare

  claim if curve.rate_at(common) is some(less) and curve.rate_at(rare) is some(more) {
    less <= more
  }

  if curve.first_reaching(common) is some(i) and curve.first_reaching(rare) is some(j) {
    if i < j {
      // One of the curve's points lies between them. It's no lower than the commoner rate,
      prove curve.rate_at(common) is some(less) and less <= curve.rates[i]

      // and no higher than the rarer one.
      prove curve.rate_at(rare) is some(more) and curve.rates[i] <= more
    } else if i > 0 {
      // Both are on the same straight piece.
      spec start = curve.levels[i - 1]
      spec end = curve.levels[i]
      rises_along(
        curve.rates[i - 1],
        curve.rates[i],
        progress(start, common, end),
        progress(start, rare, end),
      )
    }
  }
}

// If each item is in order with the next, then so are any two.
proof fn every_pair_in_order(items: [Int]) {
  require every i in 1..items.size { items[i - 1] <= items[i] }

  claim every j in 0..items.size {
    every i in 0..j { items[i] <= items[j] }
  }

  if items.size > 1 { every_pair_in_order(items[..items.size - 1]) }
}
