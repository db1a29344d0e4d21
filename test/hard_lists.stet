// Infers schemes from lists that users have had trouble with, at their full size.
import checkdigit { Findings, Format, Modulus, Options }
import ../fixtures/digits { leading_digits }
import ../fixtures/issuers { with_luhn }
import ../fixtures/samples { cards_of_one_bank, long_cards }

fn timed_infer(name: Str, good: [Text], options: Options) -> Findings {
  start = Clock.monotonic()
  findings = checkdigit.infer(good, [], options)
  Console.print("{name} took {Clock.monotonic() - start}")
  findings
}

fn check_luhn(findings: Findings) {
  scheme = findings.best().scheme
  terms = scheme.terms.map(term => "{term.weight}×{term.multiplier}").join(" ")
  if terms != "9×2 9×1 ".repeat(7) + "9×2" { panic("{scheme} doesn't have Luhn's weights") }
  if (scheme.modulus(), scheme.offset, scheme.min_digits) != (10, 0, 15) {
    panic("{scheme} isn't Luhn's formula for 15 digits")
  }

  if findings.verdict("4111111111111111") != :valid { panic("a right check should be valid") }
  if findings.verdict("4111111111111112") != :invalid { panic("a wrong one should be invalid") }
}

// The first 20 lines each have a different wrong length.
fn cut_and_run_on() {
  var good = long_cards(5_000)
  for at in 0..20 {
    good[at] = "{good[at].repeat(2)[..if at < 10 { 6 + at } else { 7 + at }]}"
  }

  if good[0] != "797922" or good[19] != "90954368012986169095436801" { panic("wrong list") }

  findings = timed_infer("Cut and run-on lines", good, Options { max_mistyped: 20 })
  check_luhn(findings)
  if findings.best().exceptions != List.filled_by(20, at => at) { panic("wrong exceptions") }
}

fn dropped_and_doubled() {
  var good = cards_of_one_bank(20_000)
  for slip in 0..200 {
    (card, at) = (good[100 * slip], slip % 15)
    good[100 * slip] = card[..at] + card[at..at + 1].repeat(2 * (slip % 2)) + card[at + 1..]
  }

  if good[0] != "532017779792269" or good[100] != "45532017725808623" { panic("wrong list") }

  findings = timed_infer("Dropped and doubled digits", good, Options { max_mistyped: 200 })
  best = findings.best()
  if best.scheme.min_digits != 15 or best.scheme.terms.size != 15 { panic("wrong lengths") }
  if best.exceptions != List.filled_by(200, slip => 100 * slip) { panic("wrong exceptions") }
  if findings.verdict("4532017779792269") != :valid { panic("the first card should be valid") }

  // The search alone finds these too, but takes minutes.
  fewest = findings.candidates.map(each => each.exceptions.size).sorted()
  if fewest != [73, 135, 138, 159, 176, 180, 200] { panic("{fewest} aren't the fewest exceptions") }
}

// The bad examples have wrong checks, and don't share the good ones' prefix.
fn rejects() {
  (good, bodies) = (cards_of_one_bank(5_000), leading_digits(7, 5_020, 150, 15))
  bad = List.filled_by(bodies.size, at => with_luhn(bodies[at], 1 + at % 9))
  if bad[0] != "2466952977907928" { panic("wrong list") }

  advised = checkdigit.infer(good, bad, Options { formats: [Format("45320177#######?")] })
  if advised.question is not none { panic("with the format, no question should be left") }

  findings = checkdigit.infer(good, bad) catch checkdigit.TooHard(error) {
    if ["formats", "lengths"].all(option => "{error}".contains(option)) { return }
    panic("this doesn't say what would help: {error}")
  }

  if findings.verdict("4532017779792269") != :valid { panic("the first card should be valid") }
}

fn wider_moduli(highest: Int, count: Int) {
  moduli = List.filled_by(highest - 1, at => Modulus(2 + at))
  findings =
    timed_infer("Moduli 2 to {highest} on {count} cards", long_cards(count), Options { moduli })
  check_luhn(findings)
  if not findings.best().exceptions.is_empty() { panic("none is mistyped") }
  if findings.question is not none { panic("no question should be left") }
}

fn main() {
  cut_and_run_on()
  dropped_and_doubled()
  rejects()
  for highest in [20, 26, 30] {
    for count in [5_000, 200] { wider_moduli(highest, count) }
  }
}
