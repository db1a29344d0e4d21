import checkdigit { Options, all_folds, infer }
import random
import tasks
import ../fixtures/digits { random_digits }
import ../fixtures/issuers { Issuer }
import ../fixtures/mistakes { with_wrong_check }

test "the best candidate works out real issuers' checks for new numbers" {
  issuer = each(Issuer.all)
  var rng = random.new(1)
  best = infer(issuer.issue(edit rng, 150)).best()
  expect best.scheme.modulus() == issuer.modulus and best.exceptions.is_empty()
  for _ in 0..200 {
    body = issuer.body(edit rng)
    expect best.scheme.check_for(body).map(check => "{check}") == issuer.check(body)
  }
}

test "ISBN-10's weights are found" {
  var rng = random.new(2)
  findings = infer(Issuer.isbn.issue(edit rng, 60))
  expect findings.candidates.size == 1
  expect findings.weights() == [1, 2, 3, 4, 5, 6, 7, 8, 9]
  expect findings.best().scheme.checks == "0123456789X"
}

test "mistyped examples are listed, up to the stated number" {
  issuer = each(Issuer.card, :cpf, :cas)
  var rng = random.new(3), good = issuer.issue(edit rng, 120)
  for at in [0, 1, 77] { good[at] = with_wrong_check(good[at]) }
  expect infer(good, [], Options { max_mistyped: each(3, 6) }).best().exceptions == [0, 1, 77]
  expect infer(good, [], Options { max_mistyped: 2 }) fails :nothing_fits
}

test "a dropped digit, an added digit and a stray letter are mistyped examples too" {
  var rng = random.new(4), good = Issuer.ean.issue(edit rng, 60)
  good[5] = "{good[5][1..]}"
  good[6] = "77{good[6]}"
  good[7] = "O{good[7][1..]}"
  best = infer(good, [], Options { max_mistyped: 3 }).best()
  expect best.exceptions == [5, 6, 7]
  expect best.scheme.min_digits == 12 and best.scheme.terms.size == 12
  expect infer(good) fails :unreadable(7)
}

test "a bad example rules out the schemes that accept it" {
  var rng = random.new(5)
  good = Issuer.nhs.issue(edit rng, 100)
  tables = infer(good).candidates.map(each => each.scheme.checks)
  expect tables.has("0123456789-") and tables.has("0123456789X")

  fewer = infer(good, ["080442957X", "not a number"]).candidates.map(each => each.scheme.checks)
  expect fewer == tables.filter(table => table != "0123456789X")
}

test "a number that's both good and bad is an exception" {
  var rng = random.new(6)
  good = Issuer.ean.issue(edit rng, 3)
  expect infer(good, [good[1]]) fails :nothing_fits
  expect infer(good, [good[1]], Options { max_mistyped: 1 }).candidates
    .all(c => c.exceptions == [1])
}

test "there must be an example that isn't mistyped" {
  expect infer([]) fails :too_few_examples
  expect infer(["18", "26"], [], Options { max_mistyped: 2 }) fails :too_few_examples
}

test "nothing fits random numbers, or an empty range of moduli" {
  var rng = random.new(7)
  expect infer(List.filled_by(50, _ => random_digits(edit rng, 8))) fails :nothing_fits
  expect infer(["18"], [], Options { moduli: [] }) fails :nothing_fits
}

test "a caller's own table of checks finds Spain's identity numbers" {
  letters = "TRWAGMYFPDXBNJZSQVHLCKE"
  var rng = random.new(8)
  good = List.filled_by(30, _ => {
    number = rng.between(10_000_000, 99_999_999)
    "{number}{Char(letters[number % 23])}"
  })

  expect infer(good) fails :nothing_fits
  expect infer(good, [], Options { check_tables: [letters] }).best().scheme.accepts("12345678Z")
}

test "an unusual fold is found among all the folds of its period" {
  var rng = random.new(9)
  good = List.filled_by(30, _ => {
    body = random_digits(edit rng, 6)
    products = [0, 1, 2, 3, 4, 5].map(at => "{Int(body[at] - '0') * [7, 3][at % 2]}").join("")
    "{body}{products.bytes.sum(byte => Int(byte - '0')) % 10}"
  })

  expect infer(good) fails :nothing_fits
  best = infer(good, [], Options { moduli: [10], folds: all_folds(2) }).best()
  expect best.scheme.terms.map(term => term.multiplier) == [7, 3, 7, 3, 7, 3]
}

test "a search that's cut short fails" {
  var rng = random.new(10)
  good = Issuer.ean.issue(edit rng, 50)
  expect infer(good, [], Options { max_steps: 20_000 }) fails checkdigit.TooHard {
    max_steps: 20_000,
  }
}

test "slips in a constant prefix don't make the best candidate take their lengths" {
  var rng = random.new(11), good = Issuer.card.issue(edit rng, 300, "412345")
  for at in 0..8 { good[at] = "{good[at][..2 * at + 1]}{good[at][2 * at..]}" }
  findings = infer(good, [], Options { max_mistyped: 10, moduli: [10] })
  expect findings.best().exceptions == [0, 1, 2, 3, 4, 5, 6, 7]
  expect findings.undetermined == [0, 1, 2, 3, 4, 5]
}

test "a rare length whose examples all fit isn't taken for a slip" {
  var rng = random.new(12)
  numbers = Issuer.luhn_any_length.issue(edit rng, 1000)
  good = numbers.filter(each => each.size == 10) + numbers.filter(each => each.size == 9)[..5]
  best = infer(good, [], Options { max_mistyped: 5 }).best()
  expect best.exceptions.is_empty() and best.scheme.min_digits == 8
}

fn failure_text(good: [Text], options: Options) -> Text {
  _ = infer(good, [], options) catch e { return "{e}" }
  panic("it should have failed")
}

test "a failure says what to change" {
  expect failure_text([], Options {}).contains("max_mistyped")
  expect failure_text(["18", "2?"], Options {}).contains("good example 1 ")
  expect failure_text(["18"], Options { moduli: [] }).contains("no scheme fits")
  expect failure_text(["18"], Options { max_steps: 5 }).contains("max_steps (5)")
}

test "wherever a search with no formats gives up, it advises formats and lengths" (
  issuer: Issuer,
  max_steps: u8,
  seed: u32,
) {
  var rng = random.new(seed)
  good = issuer.issue(edit rng, rng.between(30, 60))
  var options = Options { max_mistyped: rng.below(3), max_steps: Size(Int(max_steps) * 100) }
  if rng.chance(0.3) {
    options.lengths = good.map(number => checkdigit.Length(number.size))
  }

  text = failure_text(good, options)
  expect text.contains("lengths") and text.contains("formats") and text.contains("shared prefix")
}

fn tables_found(options: Options) -> List<Text> {
  infer(["00"], [], options).candidates.map(each => "{each.scheme.checks}")
}

test "candidates that tie are in the order of the options, with the caller's tables first" {
  options = Options { moduli: [10, 2], check_tables: ["0X"], folds: [] }
  expect tables_found(options) == ["0X", "0123456789", "01"]
  expect tables_found(Options { ..options, moduli: [2, 10] }) == ["0X", "01", "0123456789"]
}

test "a candidate without folding wins a tie, even against a shorter one" {
  findings = infer(["00", "000"], [], Options { max_mistyped: 1, moduli: [10] })
  tied = findings.candidates.filter(each => each.exceptions.size == 1)
  expect tied[..2].all(each => each.scheme.terms.all(term => term.multiplier == 1))
}

test "the first unreadable example is named, once there are too many" {
  good: List<Text> = ["18", "?", "26", "", "34"]
  expect infer(good, [], Options { max_mistyped: each(0, 1) }) fails :unreadable(1)
  expect infer(good, [], Options { max_mistyped: 2 }).best().exceptions == [1, 3]
}

test "a whole file that's given as one example fails without filling memory" {
  var rng = random.new(13)
  file = Issuer.card.issue(edit rng, 2_000).join("\n")
  expect tasks.isolated(
    limits: tasks.Limits { memory: 64 << 20 },
    () => infer([file]).undetermined,
  ) fails checkdigit.TooHard { .. }
}
