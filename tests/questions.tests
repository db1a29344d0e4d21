import checkdigit { CheckTable, Options, Remainder, Scheme, Term, infer }
import random
import ../fixtures/digits { random_digits }
import ../fixtures/issuers { Issuer }
import ../fixtures/mistakes { with_wrong_check }

test "there's no question once the scheme is pinned down" {
  var rng = random.new(1)
  expect infer(Issuer.card.issue(edit rng, 60)).question is none
}

test "the question varies a position that the examples don't" {
  var rng = random.new(2)
  findings = infer(Issuer.ean.issue(edit rng, 60, "978"))
  question = findings.question else panic("the prefix is undetermined")
  expect not question.identifier.starts_with("978")
  expect findings.verdict(question.identifier) == :undecided
}

test "answering the questions leads to the real scheme" {
  issuer = each(Issuer.ean, :nhs, :postal, :luhn_any_length)
  var rng = random.new(3), good = issuer.issue(edit rng, 6), bad = List<Text>()
  var findings = infer(good, bad)
  while findings.question is some(question) {
    number = question.identifier
    expect not good.has(number) and not bad.has(number) and good.size + bad.size < 60

    body = number[..number.size - 1]
    if issuer.check(body) is some(check) { good.push(body + check) } else { bad.push(number) }
    findings = infer(good, bad)
  }

  for _ in 0..50 {
    body = issuer.body(edit rng)
    if not good.any(example => example.size == body.size + 1) { continue }
    expect findings.best().scheme.check_for(body).map(check => "{check}") == issuer.check(body)
  }
}

test "with each yes confirmed, no number is looked up twice, though slips are allowed" {
  var rng = random.new(6), good = Issuer.card.issue(edit rng, 200, "412345")
  for at in [3, 77] { good[at] = with_wrong_check(good[at]) }
  options = Options { max_mistyped: 5 }
  var bad = List<Text>(), confirmed = List<Text>()
  var findings = infer(good, bad, options)
  while findings.question is some(question) {
    number = question.identifier
    expect not confirmed.has(number) and not bad.has(number) and confirmed.size + bad.size < 60

    is_good = Issuer.card.check(number[..15]) == number[15..]
    if is_good { confirmed.push(number) } else { bad.push(number) }
    findings = infer(good, bad, options, confirmed)
  }

  expect not confirmed.is_empty() and findings.best().exceptions == [3, 77]
  expect findings.verdict("5555555555554444") == :valid
}

test "there's a question though most remainders share a check" {
  findings =
    infer(["00", "10", "20", "30", "70", "80", "90"], [], Options { moduli: [31], folds: [] })
  expect findings.verdict("40") == :undecided
  expect findings.question is not none
}

// Schemes with different weights are likeliest to behave alike if there are few different checks.
// Some of these tables also repeat, as those of moduli 20 and 30 can.
fn table_of_few_checks(edit rng: random.Rng) -> CheckTable {
  symbols = ["01", "01-", "012", "0001"][rng.below(4)]
  checks = List.filled_by(rng.between(1, 11), _ => "{Char(symbols[rng.below(symbols.size)])}")
  "0{checks.join("")}".repeat(rng.between(1, 3))
}

test "there's a question exactly when some number is undecided" (seed: u32) {
  var rng = random.new(seed)
  for _ in 0..20 {
    (checks, width) = (table_of_few_checks(edit rng), rng.between(1, 2))
    terms = List.filled_by(width, _ => Term { weight: Remainder(rng.below(checks.size)) })
    real = Scheme { terms, checks, min_digits: width }
    var good: List<Text> = ["0".repeat(width + 1)], bad = List<Text>()
    for _ in 0..rng.between(2, 25) {
      number = "{random_digits(edit rng, width)}{rng.below(3)}"
      if real.accepts(number) { good.push(number) } else { bad.push(number) }
    }

    max_mistyped = rng.below(min(good.size, 3))
    findings =
      infer(good, bad, Options { max_mistyped, moduli: [], check_tables: [checks], folds: [] })
    numbers = List.filled_by(10.pow(width + 1), n => n.zero_pad(width + 1))
    expect (findings.question is not none)
      == numbers.any(number => findings.verdict(number) == :undecided)
  }
}

test "the thousands of alike schemes of a table that repeats aren't compared one by one" {
  var rng = random.new(4)
  check_tables: List<CheckTable> = ["01234567890123456789"]
  options = Options { moduli: [], check_tables, folds: [], max_steps: 100_000_000 }
  expect infer(Issuer.ean.issue(edit rng, 60), [], options).question is none
}

test "the question isn't about a length that no example has, if one that they have will do" {
  var rng = random.new(5), good = Issuer.card.issue(edit rng, 60)
  good.push("4222222222222")
  question = infer(good, [], Options { max_mistyped: 1 }).question else panic("it may be a slip")
  expect question.identifier == "4222222222222"
}
