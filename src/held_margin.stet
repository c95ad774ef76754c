// The margin that a planner's link budget already holds.
import ./units { Decibels, HeldMargin, max_held }

pub data BadHeldMargin {}

pub BadHeldMargin is Shown {
  fn text(self) -> LogLine {
    "the margin must be a number of dB from 0 to 100000, with no unit"
  }
}

// Drops any decimals after the second. It works on the digits, since as floats 0.29 is below 0.29,
// and 6.38999999999999999999 is 6.39.
pub fn parse(text: Str) -> HeldMargin {
  claim if Decibels.read(text) is some(written) {
    succeeds == (0 <= written <= 100_000) and if succeeds { result == written.units }
  }

  if Decibels.read(text) is some(exact) {
    return HeldMargin.of(exact.units) else fail BadHeldMargin {}
  }

  // What's dropped isn't 0, so the margin as written is further from 0 than what's kept.
  kept = read_to_hundredths(text) else fail BadHeldMargin {}
  if text.starts_with("-") or kept.units == max_held { fail BadHeldMargin {} }
  HeldMargin.of(kept.units) else fail BadHeldMargin {}
}

// Reads a number as if each digit that's worth less than a hundredth were 0.
fn read_to_hundredths(text: Str) -> Decibels? {
  end = text.bytes.find_in(ascii_set("eE")) else text.size
  exponent = if end == text.size { 0 } else { try i32.of(try text.bytes[end + 1..].to_int()) }
  point = text.bytes.find('.') else end
  var kept = copy text.bytes
  for at in 0..end {
    power_of_ten = exponent + if at < point { point - at - 1 } else { point - at }
    if power_of_ten < -2 and kept[at].is_digit() { kept[at] = '0' }
  }

  Decibels.read(try kept.utf8())
}
