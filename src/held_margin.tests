import ./units { format_decibels }

expect parse("20") == 2000
expect parse("0") == 0
expect parse("100000") == 10_000_000
expect parse("+.5") == 50
expect parse("-0.000") == 0

test "decimals after the second are dropped, and never rounded up" {
  expect parse(each("6.38", "6.3899", "6.38{"9".repeat(400)}", "6.38{"0".repeat(400)}1")) == 638
  expect parse(each("0.009", ".001", "1e-999")) == 0
  expect parse("99999.999") == 9_999_999
  expect parse("100000.{"0".repeat(400)}") == 10_000_000
}

test "an exponent moves the point before any decimals are dropped" {
  expect parse(each("2.18699e1", "218699E-4", "0.000218699e+5", "2186.99e-2", "218699.e-4")) == 2186
}

test "any margin is read to its hundredths, whatever digits follow" (held: HeldMargin, more: u64) {
  text = "{held / 100}.{(held % 100).zero_pad(2)}"
  expect parse(text) == held and format_decibels(held) == text
  if held < 10_000_000 { expect parse("{text}{more}") == held }
}

test "a margin that's out of range as written is refused, however slightly" {
  text = each("-0.001", "-1e-999", "-1", "-1.001", "100000.001", "100001", "100001.001", "1e999")
  expect parse(text) fails BadHeldMargin {}
  expect parse("100000.{"0".repeat(400)}1") fails BadHeldMargin {}
}

test "text that isn't a bare number is refused, even where it would be dropped" {
  text = each(
    "",
    ".",
    "lots",
    "20dB",
    "20 dB",
    "20%",
    "6.389dB",
    "6.389.1",
    "6,38",
    "6.389é",
    "nan",
    "inf",
    "6.389e",
    "e1",
    "1e.5",
    "0x10",
  )
  expect parse(text) fails BadHeldMargin {}
}

test "any text is refused, or read as a number that's no larger" (text: Text) {
  held = parse(text) catch _ { return }
  expect text.to_float() is some(written) and F64(held) / 100.0 <= written
}
