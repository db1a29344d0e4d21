import checkdigit { Options, infer }
import random
import ./issuers { Issuer }

test "there's no question once the scheme is pinned down" {
  var rng = random.new(1)
  expect infer(Issuer.card.issue(edit rng, 60)).question is none
}

test "the question varies a position that the examples don't" {
  var rng = random.new(2)
  findings = infer(Issuer.ean.issue(edit rng, 60, "978"))
  question = findings.question else panic("the prefix is undetermined")
  expect not question.identifier.starts_with("978")
  expect findings.verdict(question.identifier) == :undecided
}

test "answering the questions leads to the real scheme" {
  issuer = each(Issuer.ean, :nhs, :postal, :luhn_any_length)
  var rng = random.new(3), good = issuer.issue(edit rng, 6), bad = List<Text>()
  var findings = infer(good, bad)
  while findings.question is some(question) {
    number = question.identifier
    expect not good.has(number) and not bad.has(number) and good.size + bad.size < 60

    body = number[..number.size - 1]
    if issuer.check(body) is some(check) { good.push(body + check) } else { bad.push(number) }
    findings = infer(good, bad)
  }

  for _ in 0..50 {
    body = issuer.body(edit rng)
    if not good.any(example => example.size == body.size + 1) { continue }
    expect findings.best().scheme.check_for(body).map(check => "{check}") == issuer.check(body)
  }
}

test "there's a question though most remainders share a check" {
  findings =
    infer(["00", "10", "20", "30", "70", "80", "90"], [], Options { moduli: [31], folds: [] })
  expect findings.verdict("40") == :undecided
  expect findings.question is not none
}
