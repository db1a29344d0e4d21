// The answers that README.md warns of, and the ways round them that it gives.

import checkdigit { Options, infer }
import ../fixtures/digits { leading_digits }
import ../fixtures/issuers { Issuer }
import ../fixtures/samples { long_cards, slipped_cards }

test "raising max_mistyped only until something fits can make a slip valid" {
  good = slipped_cards()
  expect good[0] == "5532017779792269"
  expect infer(good, [], Options { max_mistyped: 20 }) fails :nothing_fits

  findings = infer(good, [], Options { max_mistyped: 21 })
  expect findings.verdict(good[0]) == :valid and findings.weights()[0] == 0
  expect findings.undetermined == [2, 4, 6] and findings.doubtful().size == 21
}

test "with max_mistyped a little higher, every slip is doubtful" {
  good = slipped_cards()
  findings = infer(good, [], Options { max_mistyped: 25 })
  expect findings.verdict(good[0]) == :undecided
  expect findings.undetermined == [0, 1, 2, 3, 4, 5, 6, 7]
  expect findings.doubtful() == List.filled_by(50, slip => 100 * slip)
}

test "a check letter other than X is only tried if an example or a table has it" {
  numbers = leading_digits(7, 20, 60, 8).filter_map(body => body + try Issuer.chile.check(body))
  good = numbers.filter(number => not number.ends_with("K"))
  expect good.size == 55 and good[0] == "797922668"

  number = each("26517308K", "21838143K")
  expect infer(good).verdict(number) == :invalid
  expect infer(good, [], Options { check_tables: ["0123456789K"] }).verdict(number) == :undecided

  findings = infer(good, [], Options {}, ["26517308K"])
  expect findings.verdict(number) == :valid
  expect findings.candidates.size == 1 and findings.question is none
}

test "one slip in a rare length makes all of that length exceptions, unless it's stated" {
  good = long_cards(100) + [
    "258086210989348", "180660347692546", "126462243384782", "885235703693467",
    "619664992585428", "433765494809796", "303635846366851", "212545092456803",
  ]

  options = Options { max_mistyped: 10 }
  expect infer(good, [], options).best().exceptions == List.filled_by(8, at => 100 + at)
  expect infer(good, [], Options { ..options, lengths: [15, 16] }).best().exceptions == [100]
}

test "a formula modulo 10 survives modulo 20 too, and then no weight is certain" {
  good = long_cards(200)
  once = infer(good)
  expect once.candidates.size == 1 and once.question is none
  expect once.weights().size == 15 and once.weights().all(weight => weight == 9)

  twice = infer(good, [], Options { moduli: [10, 20] })
  expect twice.candidates.map(each => each.scheme.modulus()) == [10, 20] and twice.question is none
  expect twice.undetermined == List.filled_by(15, at => at) and twice.best().undetermined.is_empty()
  expect twice.verdict("4111111111111111") == :valid
}
