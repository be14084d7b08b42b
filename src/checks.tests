import ./content { read_content }
import ./drawing { square }
import ./units { unit_key }

fn term_of(text: Str) -> Term {
  content = read_content(text)
  unit = if content is :figure(figure) { figure.unit } else { none }
  Term {
    at: square(1, 1),
    content,
    unit: unit.map(each => unit_key(each)),
    has_digit: text.bytes.any(byte => byte.is_digit()),
  }
}

fn describe(stated: Str, texts: [Str]) -> Text {
  result = check(term_of(stated), texts.map(text => term_of(text)))
  outcome = match result.outcome {
    :agrees(sum) => "is {sum}"
    :mismatch(sum, difference) => "is {sum} + {difference}"
    :unreadable(sum) => "should be {sum}"
    :nothing_to_add => "has no sum"
  }

  "{outcome}, {result.left_out.size} left out"
}

test "decimals add up exactly" {
  expect describe("0.3", ["0.1", "0.2"]) == "is 0.3, 0 left out"
  expect describe("0.3", ["0.1", "0.200000000000001"])
    == "is 0.300000000000001 + -0.000000000000001, 0 left out"
  expect describe("5", ["10", "△7"]) == "is 3 + 2, 0 left out"
}

test "what isn't a number in the total's unit is left out, and never counted as zero" {
  expect describe("10kg", ["4", "6KG", "2t", "未定"]) == "is 10, 2 left out"
  expect describe("0", ["-"]) == "has no sum, 1 left out"
  expect describe("#REF!", ["4"]) == "should be 4, 0 left out"
}
