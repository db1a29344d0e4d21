import checkdigit { Length, Options, Scheme, infer }
import json
import ./samples { long_cards, short_cards }

const fifteen_digits = "378282246310005"

test "a length between the stated ones is invalid, and may be given as bad" {
  bad: List<Text> = if each(false, true) { [fifteen_digits] } else { [] }
  findings = infer(long_cards() + short_cards(), bad, Options { lengths: [13, 16] })
  expect findings.verdict(each("4222222222222", "4111111111111111")) == :valid
  expect findings.verdict(fifteen_digits) == :invalid
  expect findings.question is none

  loaded = json.decode<Scheme>(json.encode(findings.best().scheme))
  expect loaded == findings.best().scheme and not loaded.accepts(fifteen_digits)
}

test "with no lengths stated, a length between those of the examples is taken" {
  expect infer(long_cards() + short_cards()).verdict(fifteen_digits) == :valid
}

test "a junk line of another length is just an exception" {
  good = long_cards() + ["1".repeat(3_000)]
  findings = infer(good, [], Options { lengths: [16], max_mistyped: 1 })
  expect findings.best().exceptions == [60]
  expect findings.verdict("4111111111111111") == :valid
  expect findings.question is none
  expect infer(good, [], Options { lengths: [16] }) fails :nothing_fits
}

test "a stated length that no example has is undecided, and is asked about" {
  findings = infer(long_cards(), [], Options { lengths: [16, 19] })
  expect findings.verdict("4111111111111111") == :valid
  expect findings.verdict("4111111111111111110") == :undecided
  expect findings.verdict(fifteen_digits) == :invalid
  expect findings.question?.identifier.size == 19
}

test "a length below 2 is refused" {
  expect Length.of(each(-1, 0, 1)) is none and Length.of(2) == 2
}
