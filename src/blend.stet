// Linear interpolation in whole numbers, so that rounding can't spoil a bound or an order.
must only panic explicitly

// A rain rate, in thousandths of a mm/h.
pub type Amount = Int where 0 <= it <= max_amount

// It's about four times the heaviest minute of rain on record, so more is a code for "no data".
pub const max_amount = 10_000_000

// How far a point is along the way from one neighbour to the next.
pub data Fraction { part: u32, whole: u32 } where part <= whole, whole > 0

// Rounds up, since a margin that's a little too large does no harm.
pub fn blend(start: Amount, end: Amount, along: Fraction) -> Amount {
  claim min(start, end) <= result <= max(start, end)
  claim (result - 1) * along.whole
    < start * (along.whole - along.part) + end * along.part
    <= result * along.whole

  start + ((end - start) * Int(along.part)).ceil_div(along.whole)
}

// Further along a rising line is never lower.
pub proof fn rises_along(start: Amount, end: Amount, near: Fraction, far: Fraction) {
  require start <= end, near.whole == far.whole, near.part <= far.part

  claim blend(start, end, near) <= blend(start, end, far)
}

// Raising either end of a line never lowers a point on it.
pub proof fn rises_with_its_ends(
  start: Amount,
  end: Amount,
  new_start: Amount,
  new_end: Amount,
  along: Fraction,
) {
  require start <= new_start, end <= new_end

  claim blend(start, end, along) <= blend(new_start, new_end, along)
}
