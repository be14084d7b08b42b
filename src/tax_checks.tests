import ./content { places_in, read_content }

fn figure(text: Str) -> Amount {
  :figure(found) = read_content(text) else panic("the test has a bad figure")
  found.amount
}

fn compared(tax: Str, base: Str, rate: Str) -> (Bool, Text, Text) {
  result = compare(figure(tax), places_in(tax), figure(base), figure(rate))
  (result.agrees, "{result.exact}", "{result.difference}")
}

test "a tax may be rounded either way, in its last printed place" {
  expect compared("600", "6005", "10") == (true, "600.5", "-0.5")
  expect compared("¥601.-", "6005", "10") == (true, "600.5", "0.5")
  expect compared("601", "6000", "10") == (false, "600", "1")
  expect compared("599", "6000", "10") == (false, "600", "-1")
  expect compared("601.0円", "6005", "10") == (false, "600.5", "0.5")
  expect compared("US$638.44", "8512.5", "7.5") == (true, "638.4375", "0.0025")
  expect compared("US$638.40", "8512.5", "7.5") == (false, "638.4375", "-0.0375")
  expect compared("△601", "-6005", "10") == (true, "-600.5", "-0.5")
  expect compared("0", "6005", "0") == (true, "0", "0")
}

test "the largest and the smallest numbers stay exact" {
  most = "999999999999999.999999999999999"
  expect compared("0", most, most).1
    == "9999999999999999999999999999.98000000000000000000000000000001"
  least = "0.000000000000001"
  expect compared(least, least, least)
    == (true, "0.00000000000000000000000000000001", "0.00000000000000099999999999999999")
}

test "a whole tax agrees just when it's rounded down or up" (base: i32, rate: u8, error: i8) {
  (down, up) = ((Int(base) * rate).floor_div(100), (Int(base) * rate).ceil_div(100))
  tax = down + error % 3
  expect compared("{tax}", "{base}", "{rate}").0 == (tax == down or tax == up)
}
