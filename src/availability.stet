// The share of the year for which a planner wants the link to be up.

// In basis points, so 99.95% is 9995.
pub type Availability = Int where 0 <= it <= whole_year

pub const whole_year = 10_000

type Percent = Decimal(2)

// A Percent's units are basis points, which the claims below take for granted.
claim Percent.units(10_000) == 100

pub table BadAvailability | message: LogLine {
  not_basis_points        | "the availability must be a percentage with at most two decimals, such as 99.95%"
  out_of_range            | "the availability must be from 0% to 100%"
  may_be_fraction         | "an availability of 1 or less needs its % sign, since it could be a fraction"
}

// Reads "99.95%" or "99.95". It never rounds, as 99.999% and 99.99% differ tenfold in outage.
pub fn parse(text: Str) -> Availability {
  claim if succeeds {
    Percent.read(text.trim_suffix("%")) is some(read) and result == read.units
  }

  claim if text.ends_with("%") and Percent.read(text.trim_suffix("%")) is some(read) {
    succeeds == (0 <= read.units <= 10_000)
  }

  percent = Percent.read(text.trim_suffix("%")) else fail BadAvailability.not_basis_points
  target = Availability.of(percent.units) else fail BadAvailability.out_of_range

  // Someone who writes 0.99 means 99%, and would get a margin that's far too small.
  if 0 < percent <= 1 and not text.ends_with("%") { fail BadAvailability.may_be_fraction }
  target
}

const minutes_a_year = 1461 * 24 * 60 / 4  // Four years have 1,461 days.

// The rest of the year, rounded up.
pub fn outage_minutes(uptime: Availability) -> Int {
  // It's never understated, and is over by less than a minute. A year has 525,960 minutes.
  claim (result - 1) * 10_000 < (10_000 - uptime) * 525_960 <= result * 10_000

  ((whole_year - uptime) * minutes_a_year).ceil_div(whole_year)
}

pub fn format(target: Availability) -> Text { "{Percent.units(target)}%" }
