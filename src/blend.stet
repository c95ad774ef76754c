// Linear interpolation in whole numbers, so that rounding can't spoil a bound or an order.
must only panic explicitly

import ./units { Rate }

// How far a point is along the way from one neighbour to the next.
pub data Fraction { part: u32, whole: u32 } where part <= whole, whole > 0

// Rounds up, since a margin that's a little too large does no harm.
pub fn blend(start: Rate, end: Rate, along: Fraction) -> Rate {
  claim min(start, end) <= result <= max(start, end)
  claim (result - 1) * along.whole
    < start * (along.whole - along.part) + end * along.part
    <= result * along.whole

  start + ((end - start) * Int(along.part)).ceil_div(along.whole)
}

// Further along a rising line is never lower.
pub proof fn rises_along(start: Rate, end: Rate, near: Fraction, far: Fraction) {
  require start <= end, near.whole == far.whole, near.part <= far.part

  claim blend(start, end, near) <= blend(start, end, far)
}

// Raising either end of a line never lowers a point on it.
pub proof fn rises_with_its_ends(
  start: Rate,
  end: Rate,
  new_start: Rate,
  new_end: Rate,
  along: Fraction,
) {
  require start <= new_start, end <= new_end

  claim blend(start, end, along) <= blend(new_start, new_end, along)
}
