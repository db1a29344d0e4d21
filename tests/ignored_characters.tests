import checkdigit { Options, infer }
import random
import ../fixtures/issuers { Issuer }
import ../fixtures/samples { accounts }

const options = Options { max_mistyped: 2 }

test "an en dash or a byte order mark doesn't make a number invalid" {
  expect infer(accounts, [], options).verdict(each("4123\u{2013}4567", "\u{feff}41234567"))
    == :valid
}

test "a bad example with an en dash counts" {
  expect infer(accounts, ["4123\u{2013}4567"], options) fails :nothing_fits
  expect infer(accounts, [], options).verdict("06531597") == :undecided
  expect infer(accounts, ["0653\u{2013}1597"], options).verdict("06531597") == :invalid
}

test "bad examples that still aren't identifiers are listed, and no number is guessed from them" {
  findings = infer(accounts, ["46531590", "n/a", "4123#4567"], options)
  expect findings.unreadable_bad == [1, 2]
  expect findings.verdict("41234567") == :valid
}

test "whitespace from a spreadsheet or a web page is ignored too" {
  space = each("\u{a0}", "\u{202f}", "\u{3000}", "\u{c}")
  card = ["4111", "1111", "1111", "1111"].join(space)
  var rng = random.new(4)
  good = Issuer.card.issue(edit rng, 60)
  expect infer(good + [card]).verdict(card) == :valid
  expect infer(good[..3], [card]).verdict("4111111111111111") == :invalid
}
