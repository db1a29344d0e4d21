// Draws large lists of ordinary numbers with everyday faults. No length or format is stated, and
// each must be solved within the default max_steps.
import checkdigit { Options }
import random
import ../fixtures/digits { random_digits }
import ../fixtures/issuers { with_eleven_check, with_luhn, with_routing_check }
import ../fixtures/mistakes { Slip }

type Formula = luhn | routing | eleven

fn Formula.complete(self, body: Str) -> Text {
  match self {
    :luhn => with_luhn(body)
    :routing => with_routing_check(body)
    :eleven => with_eleven_check(body)
  }
}

// `digits` counts the prefix, but not the check.
data Issuer { formula: Formula, prefix: Text, digits: Int }

fn random_issuer(edit rng: random.Rng, formula: Formula, prefix_size: Int) -> Issuer {
  Issuer {
    formula,
    prefix: random_digits(edit rng, prefix_size),
    digits: rng.between(max(9, prefix_size + 5), 16),
  }
}

fn Issuer.issue(self, edit rng: random.Rng) -> Text {
  @formula.complete(@prefix + random_digits(edit rng, @digits - @prefix.size))
}

fn Issuer.accepts(self, number: Str) -> Bool {
  number.size == @digits + 1 and @formula.complete(number[..@digits]) == number
}

// Just the lines that the issuer couldn't have written are doubtful, and new numbers are decided.
fn Issuer.check(self, good: [Text], options: Options, edit rng: random.Rng) {
  Console.print("{good.size} numbers from {self}, with {options.max_mistyped} mistyped:")
  start = Clock.monotonic()
  findings = checkdigit.infer(good, [], options)
  doubtful = findings.doubtful()
  Console.print("  {findings.candidates.size} candidates after {Clock.monotonic() - start}")

  wrong = List
    .filled_by(good.size, at => at)
    .filter(at => not (@accepts(good[at]) and good[at].starts_with(@prefix)))
  if doubtful != wrong { panic("{doubtful} are doubtful, but {wrong} are wrong") }
  if not findings.best().exceptions.all(at => wrong.has(at)) { panic("a good one was blamed") }
  for _ in 0..10 {
    number = @issue(edit rng)
    if findings.verdict(number) != :valid { panic("{number} should be valid") }
  }
}

// A few lines are cut short or run on, to any length up to twice the real one.
fn stray_lines(formula: Formula, edit rng: random.Rng) {
  issuer = random_issuer(edit rng, formula, rng.below(7))
  var good = List.filled_by(rng.between(5_000, 30_000), _ => issuer.issue(edit rng))
  max_mistyped = rng.between(10, 20)
  for at in 0..max_mistyped {
    good[at] = "{good[at].repeat(2)[..rng.between(2, 2 * good[at].size)]}"
  }

  issuer.check(good, Options { max_mistyped }, edit rng)
}

// One number in 100 has a slip, and they all share a long prefix.
fn slips(formula: Formula, edit rng: random.Rng) {
  issuer = random_issuer(edit rng, formula, rng.between(7, 11))
  var good = List.filled_by(rng.between(10_000, 30_000), _ => issuer.issue(edit rng))
  (max_mistyped, kinds) = (good.size / 100, rng.between(2, Slip.all.size))
  for at in 0..max_mistyped {
    good[at] = Slip.all[at % kinds].apply(good[at], rng.below(issuer.digits), edit rng)
  }

  issuer.check(good, Options { max_mistyped }, edit rng)
}

fn main() {
  for seed in 0..9 {
    var rng = random.new(seed)
    stray_lines(Formula.all[seed % 3], edit rng)
    slips(Formula.all[seed % 3], edit rng)
  }
}
