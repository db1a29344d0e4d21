// Times searches of several shapes that run into the default max_steps. README.md only says that
// most end within 30 seconds, but each of these must. It takes about a minute:
// `stet build slow/limit.stet && tmp/limit`.
import checkdigit { Modulus, Options }
import random
import ../fixtures/digits { random_digits }
import ../fixtures/issuers { with_routing_check }

// `digits` doesn't count the check.
table Shape       | digits: Int | count: Int | max_mistyped: Size | only_modulus: Modulus? {
  routing_numbers | 8           | 200        | 100                | none
  very_short      | 3           | 20_000     | 17_000             | none
  many_cards      | 15          | 5_000      | 500                | none
  long            | 60          | 300        | 10                 | none
  very_long       | 1_000       | 5          | 0                  | none
  large_modulus   | 15          | 100        | 0                  | 31
}

fn is_too_hard(good: [Text], options: Options) -> Bool {
  _ = checkdigit.infer(good, [], options) catch checkdigit.TooHard(_) { return true }

  false
}

fn main() {
  for shape in Shape.all {
    var rng = random.new(1)
    good =
      List.filled_by(shape.count, _ => with_routing_check(random_digits(edit rng, shape.digits)))
    var options = Options { max_mistyped: shape.max_mistyped }
    if shape.only_modulus is some(modulus) { options.moduli = [modulus] }

    start = Clock.monotonic()
    if not is_too_hard(good, options) { panic("{shape.name} didn't reach the limit") }

    time = Clock.monotonic() - start
    Console.print("{shape.name} gave up after {time}")
    if time > 30s { panic("these shapes should give up within 30 seconds") }
  }
}
