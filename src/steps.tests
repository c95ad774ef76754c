expect parse("0.01") == 1
expect parse("10") == 1000

test "a step may be written in any way that's exact" {
  expect parse(each("0.5", "0.500", ".5", "+0.5", "5e-1", "0.5{"0".repeat(400)}")) == 50
}

test "every whole number of hundredths from 0.01 to 10 is a step" {
  for step in 1..=1000 {
    expect parse("{step / 100}.{(step % 100).zero_pad(2)}") == step
  }
}

test "a step is never rounded" {
  text = each("0.125", "0.009", "0.011", "9.999", "10.001", "1e-999", "0.5{"0".repeat(400)}1")
  expect parse(text) fails BadStep {}
}

test "a step that's out of range, or isn't a bare number, is refused" {
  text = each("0", "-0", "-0.5", "10.01", "1e999", "", ".", "0.5dB", "0.5 dB", "0,5", "nan", "inf")
  expect parse(text) fails BadStep {}
}
