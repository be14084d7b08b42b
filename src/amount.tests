type Digits = Int where 0 <= it <= 999_999_999_999_999

test "a number keeps every digit" (whole: Digits, fraction: Digits) {
  text = "{whole}.{fraction.zero_pad(15)}"
  amount = read_unsigned(text) else panic("it's a number")
  expect amount.units == i128(whole) * 1_000_000_000_000_000 + fraction
  expect read_unsigned("{amount}") == amount
  expect read_unsigned(whole.with_commas()) == Amount.whole(whole)
}

test "what isn't plainly a number is never read as one" {
  text =
    each("", ".", "1.", ".5", "1,5", ",100", "1234,567", "007", "1.2.3", "1e3", "1 000", "1.0,0")
  expect read_unsigned(text) is none
}

test "a number that's too long isn't rounded" {
  expect read_unsigned(each("1000000000000000", "0.1000000000000001")) is none
}

expect "{Amount { units: -50_000_000_000_000 }}" == "-0.05"
expect "{Amount.whole(100)}" == "100"
