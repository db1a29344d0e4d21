// The claims are about calls that return, so these tests look for a panic or a hang, with options
// and lengths that the model can't reach.

import checkdigit {
  CheckTable, Fold, Format, Length, Modulus, Options, Remainder, Scheme, Term, infer,
}
import random
import tasks
import ../fixtures/digits { random_digits }

fn random_fold(edit rng: random.Rng) -> Fold {
  Fold(List.filled_by(rng.between(1, 4), _ => checkdigit.Multiplier(rng.between(1, 9))))
}

// Its checks may repeat, and some may be never issued.
fn random_table(edit rng: random.Rng) -> CheckTable {
  symbols = "-0123456789ABCDEFGHIJKLMNOPQRSTUVWXYZ"
  checks = List.filled_by(rng.between(1, 35), _ => "{Char(symbols[rng.below(symbols.size)])}")
  "0{checks.join("")}"
}

test "a scheme with any modulus, table and fold survives its own numbers" (seed: u32) {
  var rng = random.new(seed)
  (checks, fold, width) = (random_table(edit rng), random_fold(edit rng), rng.between(2, 10))
  terms = List.filled_by(width, at => {
    Term { weight: Remainder(rng.below(checks.size)), multiplier: fold[at % fold.size] }
  })

  real = Scheme { terms, checks, direction: :from_left, min_digits: width - 1 }
  var good: List<Text> = ["0".repeat(width), "0".repeat(width + 1)]
  for _ in 0..rng.below(50) {
    body = random_digits(edit rng, rng.between(width - 1, width))
    if real.check_for(body) is some(check) { good.push("{body}{check}") }
  }

  good.push(random_digits(edit rng, width + 1))
  options = Options { max_mistyped: 1, moduli: [], check_tables: [checks], folds: [fold] }
  findings = infer(good, [], options)
  for _ in 0..10 {
    body = random_digits(edit rng, width)
    check = real.check_for(body) else continue
    expect findings.verdict("{body}{check}") != :invalid
  }
}

// The limit is some ten times what the table needs if it's given just once.
test "a table that repeats is about as easy as one copy of it, and gives the same checks" (
  seed: u32,
) {
  var rng = random.new(seed)
  (period, width) = (rng.between(2, 12), rng.between(10, 18))
  once = CheckTable("0123456789AB"[..period])
  terms = List.filled_by(width, _ => Term { weight: Remainder(rng.between(1, period - 1)) })
  real = Scheme { terms, checks: once, min_digits: width }
  numbers = List
    .filled_by(210, _ => random_digits(edit rng, width))
    .filter_map(body => "{body}{try real.check_for(body)}")

  repeated = CheckTable(once.repeat(rng.between(2, 36 / period)))
  options = Options {
    max_mistyped: rng.below(3),
    moduli: [],
    check_tables: [repeated],
    folds: [],
    max_steps: 5_000_000,
  }

  findings = infer(numbers[10..], [], options)
  expect findings.question is none
  for number in numbers[..10] { expect findings.verdict(number) == :valid }
}

type Few<T> = List<T> where it.size <= 4

test "any texts and options give findings or a stated failure" (
  numbers: Few<u16>,
  texts: Few<Text>,
  bad: Few<Text>,
  max_mistyped: Size,
  moduli: Few<Modulus>,
  folds: Few<Fold>,
) {
  good = numbers.map(number => "{number}") + texts
  options = Options { max_mistyped, moduli, folds, max_steps: 2_000_000 }
  findings = infer(good, bad, options) catch _ { return }
  for text in bad { expect findings.verdict(text) == :invalid }
  for text in good + bad {
    corrections = findings.corrections(text) catch _ { continue }
    expect corrections.all(number => findings.verdict(number) == :valid)
  }
}

test "any lengths and confirmed examples give findings or a stated failure" (
  good: Few<u16>,
  bad: Few<u16>,
  confirmed: Few<u16>,
  max_mistyped: Size,
  lengths: Few<Length>,
) {
  options = Options { max_mistyped, lengths, max_steps: 2_000_000 }
  findings = infer(padded(good), padded(bad), options, padded(confirmed)) catch _ { return }
  for text in padded(bad) { expect findings.verdict(text) == :invalid }
  for text in padded(confirmed) { expect findings.verdict(text) == :valid }
}

test "a scheme with any table, fold and formats survives, and is safe once no question is left" (
  seed: u32,
) {
  var rng = random.new(seed)
  (checks, fold, width) = (random_table(edit rng), random_fold(edit rng), rng.between(3, 14))
  terms = List.filled_by(width, at => {
    Term { weight: Remainder(rng.below(checks.size)), multiplier: fold[at % fold.size] }
  })

  real = Scheme { terms, checks, direction: :from_left, min_digits: 1 }
  shapes = List.filled_by(rng.between(1, 4), _ => {
    random_digits(edit rng, width - 3) + ["###", "#", "0#", "7"][rng.below(4)]
  })

  bodies = List.filled_by(80, at => {
    shape = shapes[at % shapes.size]
    shape.char_list()
      .map(place => if place == '#' { "{rng.below(10)}" } else { "{place}" })
      .join("")
  })

  numbers = bodies.filter_map(body => "{body}{try real.check_for(body)}")
  if numbers.is_empty() { return }
  formats = shapes.map(shape => Format("{shape}?"))
  options = Options { moduli: [], check_tables: [checks], folds: [fold], formats }
  findings = infer(numbers.first_items(rng.between(1, 60)), [], options)
  for number in numbers {
    verdict = findings.verdict(number)
    expect verdict == :valid or (verdict == :undecided and findings.question is not none)
    if findings.question is none {
      expect findings.candidates.all(each => each.scheme.accepts(number))
    }
  }
}

fn padded(numbers: [u16]) -> List<Text> { numbers.map(number => Int(number).zero_pad(2)) }

// A step can take a byte, but a search should fail long before it has used them all that way.
test "examples of any length take little memory" (seed: u32) {
  var rng = random.new(seed)
  var good = List.filled_by(rng.below(100), _ => "0000{random_digits(edit rng, 3)}")
  for _ in 0..rng.between(1, 3) {
    good.push(random_digits(edit rng, 2 + rng.below(2.pow(rng.between(6, 15)))))
  }

  options = Options { max_mistyped: rng.below(good.size), moduli: [10], max_steps: 20_000_000 }
  tasks.isolated(limits: tasks.Limits { memory: 4 << 20 }, () => {
    _ = infer(good, [], options) catch _ {}
  })
}
