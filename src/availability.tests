expect parse("99.95%") == 9995
expect parse("99.95") == 9995
expect parse("99.9%") == 9990
expect parse("99.950%") == 9995
expect parse("100") == 10_000
expect parse("0") == 0
expect parse("0.99%") == 99

test "every availability is read exactly, and printed as it was written" {
  for points in 0..=10_000 {
    text = "{points / 100}.{(points % 100).zero_pad(2)}%"
    expect parse(text) == points and format(points) == text
  }
}

test "a value outside 0% to 100% is refused" {
  expect parse(each("100.01%", "-0.01%", "101", "9995", "655.36%")) fails :out_of_range
}

test "text that isn't whole basis points is refused, and not rounded" {
  text = each("99.999%", "100.001%", "-0.001%", "0.9995", "", "%", "99%%", "99,95%", "nan", "inf")
  expect parse(text) fails :not_basis_points
}

expect parse("18446744073709551617%") fails :not_basis_points

test "a bare number that could be a fraction is refused" {
  expect parse(each("0.99", "1", "0.01")) fails :may_be_fraction
}

test "an outage is the rest of 365.25 days, rounded up to a minute" {
  expect outage_minutes(0) == 525_960 and outage_minutes(10_000) == 0
  expect outage_minutes(9750) == 13_149  // This one is exact.
  expect outage_minutes(9993) == 369     // It's 368.172.
}
