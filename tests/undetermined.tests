import checkdigit { Options, infer }
import random
import ../fixtures/issuers { Issuer }
import ../fixtures/mistakes { with_wrong_check }

test "a constant prefix has no certain weights, and the rest do" {
  var rng = random.new(1)
  findings = infer(Issuer.ean.issue(edit rng, 60, "978"))
  expect findings.undetermined == [0, 1, 2]
  expect findings.weights() == [none, none, none, 7, 9, 7, 9, 7, 9, 7, 9, 7]
  expect findings.best().weights() == findings.weights()
}

test "one example determines nothing" {
  findings = infer(["40063"])
  expect findings.undetermined == [0, 1, 2, 3]
  expect findings.candidates.all(each => each.undetermined == [0, 1, 2, 3])
}

test "digits that only differ by 5 don't determine a weight modulo 10" {
  var rng = random.new(2)
  good = Issuer.ean.issue(edit rng, 30, "2") + Issuer.ean.issue(edit rng, 30, "7")
  expect infer(good).undetermined == [0]
}

test "positions that always change together are undetermined" {
  var rng = random.new(3)
  good = ["11", "22", "55"].flat_map(prefix => Issuer.isbn.issue(edit rng, 25, prefix))
  expect infer(good).undetermined == [0, 1]
}

test "a position that varies in one example is undetermined if that one may be mistyped" {
  var rng = random.new(4)
  good = Issuer.ean.issue(edit rng, 60, "4") + Issuer.ean.issue(edit rng, 1, "5")
  expect infer(good).undetermined.is_empty()
  expect infer(good, [], Options { max_mistyped: 1 }).undetermined == [0]
}

test "bad examples don't make a constant position certain" {
  var rng = random.new(5)
  good = Issuer.ean.issue(edit rng, 60, "4")
  [other] = Issuer.ean.issue(edit rng, 1, "5") else panic("one was asked for")
  bad = List.filled_by(10, digit => "{other[..12]}{digit}").filter(number => number != other)
  findings = infer(good, bad)
  expect findings.best().scheme.accepts(other)
  expect findings.undetermined == [0] and findings.best().undetermined == [0]
}

test "an example that's rejected doesn't make a position vary" {
  var rng = random.new(6)
  good = Issuer.ean.issue(edit rng, 60, "0")
  slip = with_wrong_check("1{good[0][1..]}")
  findings = infer(good + [slip], [slip], Options { max_mistyped: 1 })
  expect findings.best().exceptions == [60] and findings.best().undetermined == [0]
}

test "candidates that differ only in a special remainder agree on the weights" {
  var rng = random.new(7)
  findings = infer(Issuer.nhs.issue(edit rng, 100))
  expect findings.candidates.size > 1 and findings.undetermined.is_empty()
}

test "candidates for other lengths are lined up with the best one" {
  var rng = random.new(8), good = Issuer.ean.issue(edit rng, 60)
  good[0] = "1{good[0]}"
  findings = infer(good, [], Options { max_mistyped: 1 })
  expect findings.candidates.any(each => each.scheme.terms.size == 13)
  expect findings.weights() == [9, 7, 9, 7, 9, 7, 9, 7, 9, 7, 9, 7]
}
