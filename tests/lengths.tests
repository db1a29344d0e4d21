import checkdigit { Length, Options, Scheme, infer }
import json
import random
import tasks
import ./steps { steps_needed }
import ../fixtures/digits { random_digits }
import ../fixtures/samples { long_cards, short_cards }

const fifteen_digits = "378282246310005"

test "a length between the stated ones is invalid, and may be given as bad" {
  bad: List<Text> = if each(false, true) { [fifteen_digits] } else { [] }
  findings = infer(long_cards() + short_cards(), bad, Options { lengths: [13, 16] })
  expect findings.verdict(each("4222222222222", "4111111111111111")) == :valid
  expect findings.verdict(fifteen_digits) == :invalid
  expect findings.question is none

  loaded = json.decode<Scheme>(json.encode(findings.best().scheme))
  expect loaded == findings.best().scheme and not loaded.accepts(fifteen_digits)
}

test "with no lengths stated, a length between those of the examples is taken" {
  expect infer(long_cards() + short_cards()).verdict(fifteen_digits) == :valid
}

test "a junk line of another length is just an exception" {
  good = long_cards() + ["1".repeat(3_000)]
  findings = infer(good, [], Options { lengths: [16], max_mistyped: 1 })
  expect findings.best().exceptions == [60]
  expect findings.verdict("4111111111111111") == :valid
  expect findings.question is none
  expect infer(good, [], Options { lengths: [16] }) fails :nothing_fits
}

test "a stated length that no example has is undecided, and is asked about" {
  findings = infer(long_cards(), [], Options { lengths: [16, 19] })
  expect findings.verdict("4111111111111111") == :valid
  expect findings.verdict("4111111111111111110") == :undecided
  expect findings.verdict(fifteen_digits) == :invalid
  expect findings.question?.identifier.size == 19
}

test "a length below 2 is refused" {
  expect Length.of(each(-1, 0, 1)) is none and Length.of(2) == 2
}

test "good examples of other lengths take no steps, however many and long they are" (seed: u32) {
  var rng = random.new(seed), good = long_cards()
  options = Options { lengths: [16], moduli: [10], folds: [[2, 1]], max_steps: 1 << 22 }
  max_steps = steps_needed(good, options)
  for _ in 0..rng.between(1, 20) {
    length = if rng.chance(0.5) { rng.between(2, 15) } else { 16 + 2.pow(rng.below(13)) }
    good.insert(rng.below(good.size + 1), random_digits(edit rng, length))
  }

  findings = infer(good, [], Options { ..options, max_mistyped: good.size - 60, max_steps })
  expect findings.best().exceptions
    == List.filled_by(good.size, at => at).filter(at => good[at].size != 16)
}

test "the order of the lengths and any repeats don't matter" {
  lengths: List<Length> = [16, 13, 16]
  scheme = infer(long_cards() + short_cards(), [], Options { lengths }).best().scheme
  expect scheme.digit_counts == [12, 15]
  expect "{scheme}".ends_with("for 12 or 15 digits aligned right")
}

test "a stated length that's too long to solve fails without filling memory" {
  options = Options { lengths: [16, Length(each(100_000, 1 << 56))] }
  good = long_cards()
  expect tasks.isolated(
    limits: tasks.Limits { memory: 4 << 20 },
    () => infer(good, [], options).undetermined,
  ) fails checkdigit.TooHard { .. }
}

// The bad examples have every check, so no scheme that takes their length fits.
test "bad examples of a stray line's length don't rule out the formula for the real length" {
  options = Options { max_mistyped: 1, moduli: [10], folds: [[2, 1]] }
  bad = List.filled_by(10, check => "1234{check}")
  findings = infer(long_cards() + ["55555"], bad, options)
  expect findings.candidates.size == 1 and findings.best().exceptions == [60]
}
