// Infers a scheme from as many numbers as a company might inherit, with every kind of slip.
import checkdigit { Findings, Options }
import random

const prefix = "412345"
const width = 15

// Weights of 2 to 7, taken from 11, with a remainder of 10 written as 0.
fn issue(edit rng: random.Rng) -> Text {
  body = "{prefix}{rng.below(1_000_000_000).zero_pad(width - prefix.size)}"
  sum = List.filled_by(width, at => Int(body[at] - '0') * (2 + at % 6)).sum()
  "{body}{(11 - sum % 11) % 11 % 10}"
}

fn mistype(number: Str, edit rng: random.Rng) -> Text {
  at = rng.below(width)
  (before, after) = (number[..at], number[at + 1..])
  match rng.below(4) {
    0 => "{before}{after}"
    1 => "{number[..at + 1]}{number[at..]}"
    2 => "{before}{after[..1]}{number[at..at + 1]}{after[1..]}"
    else => "{before}{rng.below(10)}{after}"
  }
}

fn with_wrong_check(number: Str) -> Text {
  "{number[..width]}{if number.ends_with("3") { 4 } else { 3 }}"
}

fn main() {
  var rng = random.new(1)
  var good = List.filled_by(20_000, _ => issue(edit rng))
  for at in 0..good.size by 100 { good[at] = mistype(good[at], edit rng) }
  bad = List.filled_by(2_000, _ => with_wrong_check(issue(edit rng)))

  start = Clock.monotonic()
  findings = checkdigit.infer(good, bad, Options { max_mistyped: 250 })
  Console.print("{good.size} examples took {Clock.monotonic() - start}")

  if findings.undetermined != [0, 1, 2, 3, 4, 5] { panic("just the prefix should be undetermined") }
  if findings.best().exceptions.any(at => at % 100 != 0) { panic("a good example was blamed") }
  for _ in 0..20_000 {
    number = issue(edit rng)
    if findings.verdict(number) != :valid { panic("{number} should be valid") }
    if findings.verdict(with_wrong_check(number)) != :invalid { panic("{number} has two checks") }
  }

  doubt(findings, good)
  correct(findings, edit rng)
  infer_with_confirmed(good, bad, edit rng)
}

fn doubt(findings: Findings, good: [Text]) {
  start = Clock.monotonic()
  doubtful = findings.doubtful()
  Console.print("Listing {doubtful.size} doubtful ones took {Clock.monotonic() - start}")
  for at, number in good {
    if doubtful.has(at) == (findings.verdict(number) == :valid) { panic("{number} is misjudged") }
  }
}

// The prefix leaves a question, so each correction is put to every survivor.
fn correct(findings: Findings, edit rng: random.Rng) {
  start = Clock.monotonic()
  for _ in 0..20_000 {
    number = issue(edit rng)
    corrections = findings.corrections(with_wrong_check(number))
    if not corrections.has(number) { panic("{number} should be a correction") }
    if not corrections.all(each => each.starts_with(prefix)) { panic("one is undecided") }
  }

  if not findings.corrections("7".repeat(10_000_000)).is_empty() { panic("that's too long") }
  Console.print("20000 corrections took {Clock.monotonic() - start}")
}

// Without the confirmed examples, this many possible slips would be too hard. Without the length,
// so would the file that's given as one line.
fn infer_with_confirmed(good: [Text], bad: [Text], edit rng: random.Rng) {
  confirmed = List.filled_by(20_000, _ => issue(edit rng))
  options = Options { max_mistyped: 5_000, lengths: [width + 1] }

  start = Clock.monotonic()
  findings = checkdigit.infer(good + [good.join("\n")], bad, options, confirmed)
  Console.print("With {confirmed.size} confirmed, they took {Clock.monotonic() - start}")

  if findings.undetermined != [0, 1, 2, 3, 4, 5] { panic("just the prefix should be undetermined") }
  if findings.best().exceptions.any(at => at % 100 != 0) { panic("a good example was blamed") }
  if findings.best().exceptions.last() != good.size { panic("the long line is an exception") }
  if findings.verdict(issue(edit rng)) != :valid { panic("a new number should be valid") }
}
