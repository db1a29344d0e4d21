// Times searches of several shapes that run into the default max_steps, which README.md says is at
// most 30 seconds of work. It takes about a minute: `stet build slow/limit.stet && tmp/limit`.
import checkdigit { Options }
import random

// `digits` doesn't count the check.
table Shape       | digits: Int | count: Int | max_mistyped: Size {
  routing_numbers | 8           | 200        | 100
  very_short      | 3           | 20_000     | 17_000
  many_cards      | 15          | 5_000      | 500
  long            | 60          | 300        | 10
  very_long       | 1_000       | 5          | 0
}

// Has the weights of a bank's routing number.
fn issue(edit rng: random.Rng, digit_count: Int) -> Text {
  digits = List.filled_by(digit_count, _ => rng.below(10))
  sum = List.filled_by(digit_count, at => digits[at] * [3, 7, 1][at % 3]).sum()
  "{digits.map(digit => "{digit}").join("")}{(10 - sum % 10) % 10}"
}

fn is_too_hard(good: [Text], max_mistyped: Size) -> Bool {
  _ = checkdigit.infer(good, [], Options { max_mistyped }) catch checkdigit.TooHard(_) {
    return true
  }

  false
}

fn main() {
  for shape in Shape.all {
    var rng = random.new(1)
    good = List.filled_by(shape.count, _ => issue(edit rng, shape.digits))
    start = Clock.monotonic()
    if not is_too_hard(good, shape.max_mistyped) { panic("{shape.name} didn't reach the limit") }

    time = Clock.monotonic() - start
    Console.print("{shape.name} gave up after {time}")
    if time > 30s { panic("that's longer than README.md says") }
  }
}
