// Infers a scheme from as many numbers as a company might inherit, with every kind of slip.
import checkdigit { Findings, Options }
import random
import ../fixtures/issuers { with_eleven_check }
import ../fixtures/mistakes { Slip, with_wrong_check }

const prefix = "412345"
const width = 15
const slips: List<Slip> = [:dropped, :doubled, :swapped, :changed]

fn issue(edit rng: random.Rng) -> Text {
  with_eleven_check("{prefix}{rng.below(1_000_000_000).zero_pad(width - prefix.size)}")
}

fn main() {
  var rng = random.new(1)
  var good = List.filled_by(20_000, _ => issue(edit rng))
  for at in 0..good.size by 100 {
    position = rng.below(width)
    good[at] = slips[rng.below(slips.size)].apply(good[at], position, edit rng)
  }

  bad = List.filled_by(2_000, _ => with_wrong_check(issue(edit rng)))

  start = Clock.monotonic()
  findings = checkdigit.infer(good, bad, Options { max_mistyped: 250 })
  Console.print("{good.size} examples took {Clock.monotonic() - start}")

  if findings.undetermined != [0, 1, 2, 3, 4, 5] { panic("just the prefix should be undetermined") }
  if findings.best().exceptions.any(at => at % 100 != 0) { panic("a good example was blamed") }
  for _ in 0..20_000 {
    number = issue(edit rng)
    if findings.verdict(number) != :valid { panic("{number} should be valid") }
    if findings.verdict(with_wrong_check(number)) != :invalid { panic("{number} has two checks") }
  }

  doubt(findings, good)
  correct(findings, edit rng)
  infer_with_confirmed(good, bad, edit rng)
}

fn doubt(findings: Findings, good: [Text]) {
  start = Clock.monotonic()
  doubtful = findings.doubtful()
  Console.print("Listing {doubtful.size} doubtful ones took {Clock.monotonic() - start}")
  for at, number in good {
    if doubtful.has(at) == (findings.verdict(number) == :valid) { panic("{number} is misjudged") }
  }
}

// The prefix leaves a question, so each correction is put to every survivor.
fn correct(findings: Findings, edit rng: random.Rng) {
  start = Clock.monotonic()
  for _ in 0..20_000 {
    number = issue(edit rng)
    corrections = findings.corrections(with_wrong_check(number))
    if not corrections.has(number) { panic("{number} should be a correction") }
    if not corrections.all(each => each.starts_with(prefix)) { panic("one is undecided") }
  }

  if not findings.corrections("7".repeat(10_000_000)).is_empty() { panic("that's too long") }
  Console.print("20000 corrections took {Clock.monotonic() - start}")
}

// Without the confirmed examples, this many possible slips would be too hard. Without the length,
// so would the file that's given as one line.
fn infer_with_confirmed(good: [Text], bad: [Text], edit rng: random.Rng) {
  confirmed = List.filled_by(20_000, _ => issue(edit rng))
  options = Options { max_mistyped: 5_000, lengths: [width + 1] }

  start = Clock.monotonic()
  findings = checkdigit.infer(good + [good.join("\n")], bad, options, confirmed)
  Console.print("With {confirmed.size} confirmed, they took {Clock.monotonic() - start}")

  if findings.undetermined != [0, 1, 2, 3, 4, 5] { panic("just the prefix should be undetermined") }
  if findings.best().exceptions.any(at => at % 100 != 0) { panic("a good example was blamed") }
  if findings.best().exceptions.last() != good.size { panic("the long line is an exception") }
  if findings.verdict(issue(edit rng)) != :valid { panic("a new number should be valid") }
}
