// The units of rain rates and of margins. Both are worked out in whole numbers, so that rounding
// can't spoil a bound or an order.
must only panic explicitly

// ## Rain

// In thousandths of a mm/h, so 42.297 mm/h is 42297.
pub type Rate = Int where 0 <= it <= max_rate

// It's about four times the heaviest minute of rain on record, so more is a code for "no data".
pub const max_rate = 10_000_000

type MmPerHour = Decimal(3)

pub fn format_rate(rate: Rate) -> Text { MmPerHour.units(rate).text() }

// ## Margins
// Four types count hundredths of a dB, so 21.86 dB is 2186 in each:
// - A Fade is what some rain takes from the signal.
// - A Step is how finely the planner's equipment can set a margin.
// - A NeededMargin is what a target asks for: the deepest Fade that it has to cover, rounded up to
//   a multiple of the Step.
// - A HeldMargin is what the planner already has. It's never rounded to the Step. A variable of
//   this type is called `held`, so that `margin` is the one that's needed.
//
// Decibels is the same count with its decimal point, and is only for reading and printing.

pub type Fade = Int where 0 <= it <= max_fade
pub type Step = Int where 1 <= it <= max_step
pub type NeededMargin = Int where 0 <= it < max_fade + max_step
pub type HeldMargin = Int where 0 <= it <= max_held
pub type Decibels = Decimal(2)

pub const max_fade = 1_000_000_000
const max_step = 1000
pub const max_held = 10_000_000

pub fn format_decibels(hundredths: Int) -> Text { Decibels.units(hundredths).text() }
