import checkdigit { Findings, Format, FormatError, InferError, Options, Scheme, infer }
import json
import random
import ./steps { steps_needed }
import ../fixtures/digits { leading_digits, random_digits }
import ../fixtures/issuers { with_luhn }
import ../fixtures/samples { accounts, prefixed_cards }

const card = "4532 01## #### ###?"

// Its check is right, but its prefix has a slip.
const stray_card = "4532917979226621"

fn stating(formats: [Str], max_mistyped: Size = 0) -> Options {
  Options { formats: formats.map(text => Format(text)), max_mistyped }
}

test "with a fixed first digit, the questions end while its weight is undetermined" {
  findings = infer(accounts, [], stating(["4###-###?"], 2))
  expect findings.verdict("41234567") == :valid and findings.verdict("51234560") == :invalid
  expect findings.question is none
  expect findings.undetermined == [0] and findings.best().exceptions == [9]

  loaded = json.decode<Scheme>(json.encode(findings.best().scheme))
  expect loaded.check_for("4123456") == '7' and loaded.check_for("5123456") is none
  expect "{loaded}".ends_with("for 7 digits, matching 4######?")
}

test "a format that no example has is asked about, and then shares the formula" {
  options = stating(["4######?", "51#####?"], 2)
  before = infer(accounts, [], options)
  expect before.verdict("51234560") == :undecided
  expect before.question is some(question) and question.identifier.starts_with("51")

  after = infer(accounts, [], options, ["51234560"])
  expect after.question is none and after.weights() == [3, 7, 9, 3, 7, 9, 3]
  expect after.verdict("51000002") == :valid
  expect after.verdict(each("52234567", "61234563")) == :invalid
}

test "weights that no matching number tells apart leave no question" {
  findings = infer(accounts, [], stating(["[46]######?"], 2), ["61234563"])
  expect findings.undetermined == [0] and findings.question is none
  expect findings.verdict("51234560") == :invalid

  wider = infer(accounts, [], stating(["[4-6]######?"], 2), ["61234563"])
  expect wider.verdict("51234560") == :undecided
  expect wider.question is some(question) and question.identifier.starts_with("5")
}

fn expect_card_verdicts(findings: Findings) {
  expect findings.question is none
  expect findings.verdict("4532011234567895") == :valid
  for number in [stray_card, "4111111111111111"] { expect findings.verdict(number) == :invalid }
}

test "a good example that doesn't match is an exception" {
  good = prefixed_cards() + [stray_card]
  findings = infer(good, [], stating([card], 1))
  expect findings.best().exceptions == [60] and findings.undetermined == [0, 1, 2, 3, 4, 5]
  expect_card_verdicts(findings)
  expect infer(good, [], stating([card])) fails :nothing_fits
}

test "a confirmed example that doesn't match leaves nothing that fits, even with no steps" {
  options = Options { ..stating([card]), max_steps: each(0, Options {}.max_steps) }
  expect infer(prefixed_cards(), [], options, [stray_card]) fails :nothing_fits
}

test "a bad example that doesn't match rules nothing out, and was still read" {
  findings = infer(prefixed_cards(), [stray_card], stating([card]))
  expect_card_verdicts(findings)
  expect findings.unreadable_bad.is_empty()
}

test "examples that match no format take no steps, good or bad" (seed: u32) {
  var rng = random.new(seed), good = prefixed_cards()
  formats: List<Format> = [Format("453201#########?")]
  options = Options { formats, moduli: [10], folds: [[2, 1]], max_steps: 1 << 22 }
  max_steps = steps_needed(good, options)
  strays = List.filled_by(rng.between(1, 20), _ => {
    "5{random_digits(edit rng, if rng.chance(0.5) { 15 } else { 2.pow(rng.below(13)) })}"
  })

  findings =
    infer(good + strays, strays, Options { ..options, max_mistyped: strays.size, max_steps })
  expect findings.best().exceptions == List.filled_by(strays.size, at => 60 + at)
}

test "formats state the lengths, which may be stated again" {
  var options = stating([card, "37## ###### ####?"])
  if each(false, true) { options.lengths = [16, 15, 16] }
  findings = infer(prefixed_cards(), [], options)
  expect findings.verdict("4532011234567895") == :valid
  expect findings.verdict("378282246310005") == :undecided
  expect findings.verdict(each("453201123456788", "3782822463100003")) == :invalid

  question = findings.question else panic("no example has 15 characters")
  expect question.identifier.size == 15 and question.identifier.starts_with("37")
}

test "other lengths than the formats' are an error, after only an unreadable confirmed example" {
  var options = stating([card, "37## ###### ####?"])
  options.lengths = if each(false, true) { [16] } else { [15, 16, 19] }
  expect infer(prefixed_cards(), [], options) fails :lengths_differ
  expect infer([], [], options) fails :lengths_differ
  expect infer(["n/a"], [], options) fails :lengths_differ
  expect infer([], [], options, ["n/a"]) fails :unreadable_confirmed(0)
  expect "{InferError.lengths_differ}" == "the stated lengths and the lengths of the formats differ"
}

test "a program can catch the refusal of a format" {
  text = each("4###", "?", "4?#?", "4[]#?", "4[5-3]#?", "4[12#?", "AC###?")
  message = "{Format(text)}" catch FormatError(refusal) { "refused: {refusal}" }
  expect message.starts_with("refused: ")
}

test "the order of the formats and any repeats change no verdict" {
  plain = infer(accounts, [], stating(["4######?", "[45]1#####?"], 2))
  mixed = infer(accounts, [], stating(["[54]1#####?", "4###-###?", "[45]1#####?"], 2))
  number = each("41234567", "41234560", "51234560", "52234567", "46531597")
  expect mixed.verdict(number) == plain.verdict(number)
  expect "{mixed.best().scheme}".ends_with("matching [45]1#####? or 4######?")
}

test "300 formats with a long prefix leave no question" {
  set_time_limit(120s)
  starts = List.filled_by(300, at => "9900112233445566{100 + 3 * at}")
  tails = leading_digits(7, 20, 3_000, 6)
  good = List.filled_by(3_000, at => with_luhn(starts[at % 300] + tails[at]))
  expect good[0] == "99001122334455661007979227"

  formats = starts.map(start => Format("{start}######?"))
  findings = infer(good, [], Options { formats, max_mistyped: 30, max_steps: 100_000_000 })
  expect findings.question is none
  expect findings.verdict("99001122334455669970000004") == :valid
  expect findings.verdict("99001122334455661010000003") == :invalid
}

// Solving for each weight of the prefix would take ten times this many steps for one variation.
test "fixed prefixes take few steps, however long they are" {
  var rng = random.new(1)
  prefixes = List.filled_by(each(1, 2), _ => random_digits(edit rng, 1_000))
  good =
    List.filled_by(60, at => with_luhn(prefixes[at % prefixes.size] + random_digits(edit rng, 6)))
  formats = prefixes.map(prefix => Format("{prefix}######?"))
  findings = infer(good, [], Options { formats, max_steps: 10_000_000 })
  expect findings.question is none and findings.undetermined == List.filled_by(1_000, at => at)
  expect findings.verdict(with_luhn("{prefixes[0]}123456")) == :valid
}

test "weights that no matching number tells apart aren't compared one by one" {
  var rng = random.new(2)
  good = List.filled_by(80, _ => {
    with_luhn(List.filled_by(30, _ => "{rng.below(2) * 4}").join("") + random_digits(edit rng, 6))
  })

  options = Options { ..stating(["{"[04]".repeat(30)}######?"]), max_steps: 100_000_000 }
  findings = infer(good, [], Options { ..options, moduli: [10] })
  expect findings.question is none and findings.undetermined.size == 30
}

// Under each format, the sum may be any of the remainders that are written as 0.
test "remainders that share a check aren't tried in every combination of formats" {
  var rng = random.new(3)
  bodies = List.filled_by(30, _ => random_digits(edit rng, 50))
  formats = bodies.map(body => Format("{body}?"))
  options = Options { formats, moduli: [11], folds: [], max_steps: 300_000_000 }
  expect infer(bodies.map(body => "{body}0"), [], options).question is none
}
