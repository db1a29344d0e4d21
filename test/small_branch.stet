// If every account of a small branch is listed and may be mistyped, schemes differ only about those
// accounts. Finding that there's no new number to ask about mustn't add much to the time.
import checkdigit { Findings, Format, Options }
import random
import ../fixtures/digits { random_digits }
import ../fixtures/issuers { with_routing_check }

// Compares the time with that of allowing one fewer to be mistyped, which leaves no question.
fn infer_quickly(good: [Text], options: Options) -> Findings {
  start = Clock.monotonic()
  fewer = checkdigit.infer(good, [], Options { ..options, max_mistyped: options.max_mistyped - 1 })
  if fewer.question is not none { panic("the branch's weight should be settled") }

  middle = Clock.monotonic()
  findings = checkdigit.infer(good, [], options)
  (usual, time) = (middle - start, Clock.monotonic() - middle)
  Console.print("{good.size} accounts took {time}, and {usual} with no question")

  // This leaves room for the other scripts, which run at the same time.
  if time > usual * 3 + 2s { panic("the question took too long") }
  findings
}

fn ten_accounts(others: Int) {
  bodies =
    List.filled_by(others, at => 40_000_000 + 23 * at) + List.filled_by(10, at => 51_000_000 + at)
  good = bodies.map(body => with_routing_check("{body}"))
  if good[0] != "400000008" or good[good.size - 1] != "510000095" { panic("wrong list") }

  formats: List<Format> = [Format("4#######?"), Format("5100000#?")]
  findings = infer_quickly(good, Options { max_mistyped: 10, formats })
  if findings.candidates.size != 1 { panic("there should be one candidate") }
  if not findings.best().exceptions.is_empty() { panic("none is mistyped") }
  if findings.undetermined != [0] { panic("just the first weight should be undetermined") }
  if findings.question?.identifier != "510000008" { panic("wrong question") }
}

// There are up to three branches, each of 1, 10 or 100 accounts.
fn drawn_branches(edit rng: random.Rng) {
  var bodies = List.filled_by(200_000, _ => "4{random_digits(edit rng, 9)}")
  var options = Options { moduli: [10], folds: [], formats: [Format("4#########?")] }
  for _ in 0..rng.between(1, 3) {
    free = rng.below(3)
    code = "5{random_digits(edit rng, 9 - free)}"
    options.formats.push(Format("{code}{"#".repeat(free)}?"))
    options.max_mistyped += 10.pow(free)
    for account in 0..10.pow(free) { bodies.push(code + account.zero_pad(2)[2 - free..]) }
  }

  good = bodies.map(body => with_routing_check(body))
  question = infer_quickly(good, options).question else panic("the branches may be mistyped")
  if not good.any(number => number[..10] == question.identifier[..10]) { panic("it's not listed") }
}

fn main() {
  for seed in 0..6 {
    var rng = random.new(seed)
    drawn_branches(edit rng)
  }

  for others in [100_000, 400_000] { ten_accounts(others) }
}
