import checkdigit { Findings, Format, FormatError, InferError, Options, Scheme, infer }
import json
import ./samples { accounts, prefixed_cards }

const card = "4532 01## #### ###?"

// Its check is right, but its prefix has a slip.
const stray_card = "4532917979226621"

fn stating(formats: [Str], max_mistyped: Size = 0) -> Options {
  Options { formats: formats.map(text => Format(text)), max_mistyped }
}

test "with a fixed first digit, the questions end while its weight is undetermined" {
  findings = infer(accounts, [], stating(["4###-###?"], 2))
  expect findings.verdict("41234567") == :valid and findings.verdict("51234560") == :invalid
  expect findings.question is none
  expect findings.undetermined == [0] and findings.best().exceptions == [9]

  loaded = json.decode<Scheme>(json.encode(findings.best().scheme))
  expect loaded.check_for("4123456") == '7' and loaded.check_for("5123456") is none
  expect "{loaded}".ends_with("for 7 digits, matching 4######?")
}

test "a format that no example has is asked about, and then shares the formula" {
  options = stating(["4######?", "51#####?"], 2)
  before = infer(accounts, [], options)
  expect before.verdict("51234560") == :undecided
  expect before.question is some(question) and question.identifier.starts_with("51")

  after = infer(accounts, [], options, ["51234560"])
  expect after.question is none and after.weights() == [3, 7, 9, 3, 7, 9, 3]
  expect after.verdict("51000002") == :valid
  expect after.verdict(each("52234567", "61234563")) == :invalid
}

test "weights that no matching number tells apart leave no question" {
  findings = infer(accounts, [], stating(["[46]######?"], 2), ["61234563"])
  expect findings.undetermined == [0] and findings.question is none
  expect findings.verdict("51234560") == :invalid

  wider = infer(accounts, [], stating(["[4-6]######?"], 2), ["61234563"])
  expect wider.verdict("51234560") == :undecided
  expect wider.question is some(question) and question.identifier.starts_with("5")
}

fn expect_card_verdicts(findings: Findings) {
  expect findings.question is none
  expect findings.verdict("4532011234567895") == :valid
  for number in [stray_card, "4111111111111111"] { expect findings.verdict(number) == :invalid }
}

test "a good example that doesn't match is an exception" {
  good = prefixed_cards() + [stray_card]
  findings = infer(good, [], stating([card], 1))
  expect findings.best().exceptions == [60] and findings.undetermined == [0, 1, 2, 3, 4, 5]
  expect_card_verdicts(findings)
  expect infer(good, [], stating([card])) fails :nothing_fits
}

test "a confirmed example that doesn't match leaves nothing that fits, even with no steps" {
  options = Options { ..stating([card]), max_steps: each(0, Options {}.max_steps) }
  expect infer(prefixed_cards(), [], options, [stray_card]) fails :nothing_fits
}

test "a bad example that doesn't match rules nothing out, and was still read" {
  findings = infer(prefixed_cards(), [stray_card], stating([card]))
  expect_card_verdicts(findings)
  expect findings.unreadable_bad.is_empty()
}

test "formats state the lengths, which may be stated again" {
  var options = stating([card, "37## ###### ####?"])
  if each(false, true) { options.lengths = [16, 15, 16] }
  findings = infer(prefixed_cards(), [], options)
  expect findings.verdict("4532011234567895") == :valid
  expect findings.verdict("378282246310005") == :undecided
  expect findings.verdict(each("453201123456788", "3782822463100003")) == :invalid

  question = findings.question else panic("no example has 15 characters")
  expect question.identifier.size == 15 and question.identifier.starts_with("37")
}

test "other lengths than the formats' are an error, after only an unreadable confirmed example" {
  var options = stating([card, "37## ###### ####?"])
  options.lengths = if each(false, true) { [16] } else { [15, 16, 19] }
  expect infer(prefixed_cards(), [], options) fails :lengths_differ
  expect infer([], [], options) fails :lengths_differ
  expect infer(["n/a"], [], options) fails :lengths_differ
  expect infer([], [], options, ["n/a"]) fails :unreadable_confirmed(0)
  expect "{InferError.lengths_differ}" == "the stated lengths and the lengths of the formats differ"
}

test "a program can catch the refusal of a format" {
  text = each("4###", "?", "4?#?", "4[]#?", "4[5-3]#?", "4[12#?", "AC###?")
  message = "{Format(text)}" catch FormatError(refusal) { "refused: {refusal}" }
  expect message.starts_with("refused: ")
}

test "the order of the formats and any repeats change no verdict" {
  plain = infer(accounts, [], stating(["4######?", "[45]1#####?"], 2))
  mixed = infer(accounts, [], stating(["[54]1#####?", "4###-###?", "[45]1#####?"], 2))
  number = each("41234567", "41234560", "51234560", "52234567", "46531597")
  expect mixed.verdict(number) == plain.verdict(number)
  expect "{mixed.best().scheme}".ends_with("matching [45]1#####? or 4######?")
}
