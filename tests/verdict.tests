import checkdigit { Options, Verdict, infer }
import random
import ../fixtures/issuers { Issuer }
import ../fixtures/mistakes { with_wrong_check }

test "enough examples decide every number" {
  var rng = random.new(1)
  findings = infer(Issuer.card.issue(edit rng, 60))
  expect findings.verdict("4111 1111 1111 1111") == :valid
  expect findings.verdict(each("4111 1111 1111 1112", "4111 1111 1111 111", "four", "")) == :invalid
}

test "a number outside the constant prefix is undecided, though there's just one candidate" {
  var rng = random.new(2)
  findings = infer(Issuer.ean.issue(edit rng, 60, "978"))
  expect findings.candidates.size == 1
  expect findings.verdict("9780306406157") == :valid
  expect findings.verdict("9780306406158") == :invalid
  expect findings.verdict("979030640615{each(0..10)}") == :undecided
}

test "a special remainder that no example shows is undecided" {
  var rng = random.new(3)
  findings = infer(Issuer.nhs.issue(edit rng, 100))
  expect findings.verdict("0306406152") == :valid
  expect findings.verdict(each("080442957X", "0804429570")) == :undecided
}

test "the examples themselves are decided, however few" {
  findings = infer(["4006381333931", "9780306406157"], ["4006381333932", "5012345678901"])
  expect findings.verdict(each("4006381333931", "9780306406157")) == :valid
  expect findings.verdict(each("4006381333932", "5012345678901")) == :invalid
  expect findings.verdict("5012345678900") == :undecided
}

test "a good example that may be mistyped is undecided" {
  expect infer(["123", "456"], [], Options { max_mistyped: 1 }).verdict("123") == :undecided
}

test "a verdict never contradicts the real issuer" (issuer: Issuer, seed: u32) {
  var rng = random.new(seed)
  var good = issuer.issue(edit rng, rng.between(2, 30))
  max_mistyped = rng.below(2)
  if max_mistyped == 1 { good[0] = with_wrong_check(good[0]) }
  findings = infer(good, issuer.issue(edit rng, 2).map(with_wrong_check), Options { max_mistyped })

  // Nothing is known of other lengths, or of a letter that no good example ends with.
  for number in issuer.issue(edit rng, 10) {
    if not good.any(example => example.size == number.size) or number.ends_with("K") { continue }
    expect findings.verdict(number) != :invalid
    expect findings.verdict(with_wrong_check(number)) != :valid
  }
}
