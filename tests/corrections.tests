import checkdigit { Findings, Format, Options, infer }
import random
import ../fixtures/digits { leading_digits }
import ../fixtures/issuers { Issuer }
import ../fixtures/mistakes { Slip }
import ../fixtures/samples { accounts, cards_of_one_bank, prefixed_cards, slipped_cards }

fn account_findings() -> Findings {
  infer(accounts, [], Options { max_mistyped: 2, formats: [Format("4###-###?")] })
}

fn card_findings() -> Findings {
  infer(prefixed_cards(), [], Options { formats: [Format("4532 01## #### ###?")] })
}

fn book_findings() -> Findings {
  books = leading_digits(7, 20, 60, 9).filter_map(body => body + try Issuer.isbn.check(body))
  expect books.size == 60 and books[0] == "7979226623"
  infer(books)
}

const for_mistyped_account: List<Text> = [
  "44830746", "46230746", "46830146", "46830740", "46830766", "46837046", "46838746", "46850746",
  "48630746",
]

test "a mistyped account has a correction for each change or swap that makes it valid" {
  expect account_findings().corrections("4683-0746") == for_mistyped_account
}

test "a swap in the prefix, or a letter for the check, has just one correction" {
  expect account_findings().corrections(each("14234567", "4123456x")) == ["41234567"]
}

test "there are none for a valid number, a dropped or added digit, or what isn't an identifier" {
  text = each("41234567", "4123456", "412345677", "4123#4567", "n/a", "")
  expect account_findings().corrections(text).is_empty()
}

test "a slip in a fixed prefix is corrected, but another prefix isn't" {
  findings = card_findings()
  for text in ["4532 9179 7922 6621", "4352017979226621"] {
    expect findings.corrections(text) == ["4532017979226621"]
  }

  expect findings.corrections("4111111111111111").is_empty()
}

test "the check may be changed to a letter, which comes after the digits" {
  expect book_findings().corrections("0-8044-2957-0") == [
    "0304429570", "0804229570", "0804426570", "0804429170", "0804429510", "080442957X",
    "0804449570", "0807429570", "0844429570", "1804429570",
  ]
}

test "a letter is given in upper case, and isn't swapped back from among the digits" {
  findings = book_findings()
  expect findings.corrections("0-8044-2975-x") == [
    "080402975X", "080424975X", "080442375X", "080442795X", "080442957X", "080442974X",
    "0804429758", "080446975X", "088442975X", "090442975X", "280442975X",
  ]

  expect findings.corrections("08044295X7").is_empty()
}

test "a swap may cross ignored characters, and may move the check" {
  text = each("0-306-40612-5", "0-304 \u{2013} 60615-2")
  expect book_findings().corrections(text).has("0306406152")
}

test "an undecided number is no correction, though the best scheme accepts it" {
  findings = infer(accounts, [], Options { max_mistyped: 1 })
  expect findings.best().scheme.accepts("64830746") and findings.verdict("64830746") == :undecided
  expect findings.corrections("4683-0746") == for_mistyped_account
}

test "an undecided number has its corrections, whether or not the best scheme accepts it" {
  findings = if each(false, true) {
    infer(accounts + ["n/a"], [], Options { max_mistyped: 2 })
  } else {
    infer(accounts, [], Options { max_mistyped: 1 })
  }

  expect findings.verdict(each("51234567", "14234567", "51234560")) == :undecided
  expect findings.best().scheme.accepts("51234567")
  expect findings.corrections(each("51234567", "14234567")) == ["41234567"]
  expect findings.corrections("51234560").is_empty()
  expect findings.verdict("41234567") == :valid and findings.corrections("41234567").is_empty()
}

test "a slip in a prefix that no format states is corrected" {
  (meant, typed) = (cards_of_one_bank(5_000), slipped_cards())
  findings = infer(typed, [], Options { max_mistyped: 50 })
  expect typed[0] == "5532017779792269" and findings.verdict(typed[0]) == :undecided
  expect findings.corrections(typed[0]) == ["4532017779792269"]
  for at in 0..5_000 by 100 { expect findings.corrections(typed[at]).has(meant[at]) }
}

test "the real issuer accepts each correction, however few the examples" (
  issuer: Issuer,
  seed: u32,
) {
  var rng = random.new(seed)
  good = issuer.issue(edit rng, rng.between(2, 40))
  findings = infer(good)
  meant = good[0]
  at = rng.below(meant.size)
  is_swap = meant.get(at + 1) is some(next) and next.is_digit() and rng.chance(0.5)
  typed = (if is_swap { Slip.swapped } else { Slip.changed }).apply(meant, at, edit rng)
  corrections = findings.corrections(typed)
  expect corrections.has(meant) == (findings.verdict(typed) != :valid)
  for number in corrections {
    expect issuer.check(number[..number.size - 1]) == number[number.size - 1..]
    expect findings.verdict(number) == :valid
  }
}
