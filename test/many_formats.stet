// Infers schemes under long fixed prefixes and hundreds of formats, which must all be quick.
import checkdigit { Findings, Format, Options }
import random
import ../fixtures/digits { random_digits }
import ../fixtures/issuers { with_luhn }

// Each format is a prefix, a branch code and some free digits. The formats take turns at the
// prefixes, and at the numbers of free digits.
table Shape     | prefix_size: Int | prefixes: Int | branches: Int | free: List<Int> {
  branch_codes  | 16               | 1             | 300           | [6]
  long_prefix   | 3_000            | 1             | 1             | [6]
  two_prefixes  | 300              | 2             | 2             | [6]
  two_lengths   | 300              | 1             | 2             | [6, 9]
  many_prefixes | 12               | 300           | 300           | [6]
  everything    | 200              | 3             | 900           | [6, 9]
}

data Branch { start: Text, free: Int }

fn Branch.body(self, edit rng: random.Rng) -> Text { @start + random_digits(edit rng, @free) }

fn Shape.random_branches(self, edit rng: random.Rng) -> List<Branch> {
  prefixes = List.filled_by(@prefixes, _ => random_digits(edit rng, @prefix_size))
  List.filled_by(@branches, at => {
    Branch { start: "{prefixes[at % @prefixes]}{100 + at}", free: @free[at % @free.size] }
  })
}

fn check(findings: Findings, branches: [Branch], edit rng: random.Rng) {
  if findings.question is not none { panic("no question should be left") }
  if findings.best().exceptions.any(at => at % 101 != 0) { panic("a good example was blamed") }
  for branch in branches {
    body = branch.body(edit rng)
    if findings.verdict(with_luhn(body)) != :valid { panic("{body} should have its check") }
    if findings.verdict(with_luhn(body, 1)) != :invalid { panic("{body} has two checks") }
  }
}

// The slip is in the first digit, so it's in the fixed prefix.
fn check_corrections(findings: Findings, meant: Str) {
  typed = "{(meant[0] - '0' + 1) % 10}{meant[1..]}"
  start = Clock.monotonic()
  if not findings.corrections(typed).has(meant) { panic("{typed} should be corrected") }
  Console.print("  and its corrections {Clock.monotonic() - start}")
}

fn main() {
  for shape in Shape.all {
    var rng = random.new(1)
    branches = shape.random_branches(edit rng)
    good = List.filled_by(3_000, at => {
      with_luhn(branches[at % branches.size].body(edit rng), Int(at % 101 == 0))
    })

    start = Clock.monotonic()
    formats = branches.map(branch => Format("{branch.start}{"#".repeat(branch.free)}?"))
    findings = checkdigit.infer(good, [], Options { formats, max_mistyped: 30 })
    time = Clock.monotonic() - start
    Console.print("{shape.name} took {time}")
    if shape == :branch_codes and time > 2s { panic("that's longer than README.md says") }
    check(findings, branches, edit rng)
    check_corrections(findings, good[1])
  }
}
