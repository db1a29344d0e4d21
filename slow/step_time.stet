// Times searches of random shapes, to find work that max_steps doesn't count. Each gets a fiftieth
// of the default limit, so it should end in a fiftieth of README.md's time for its kind. It takes
// up to a quarter of an hour: `stet build slow/step_time.stet && tmp/step_time`.
import checkdigit { Format, Modulus, Options, all_folds }
import random
import ../fixtures/issuers { with_routing_check }

const share = 50

// Each limit leaves room for a machine that's twice as slow. A constant digit that no format fixes
// costs work that isn't counted.
table Kind        | limit: Duration {
  ordinary        | 90s
  formats         | 90s
  unstated_prefix | 120s
}

// `digits` doesn't count the check, and the first `constant` of them are the same in every number.
// With formats, each fixes the first `stated` of those, and then a branch code if there are
// several.
data Shape {
  digits: Int,
  constant: Int,
  good: Int,
  bad: Int,
  confirmed: Int,
  max_mistyped: Size,
  moduli: List<Modulus>,
  fold_period: Size,
  is_check_constant: Bool,
  formats: Int,
  stated: Int,
  // If it's not 0, as many good examples as may be mistyped lose or gain up to this many digits.
  length_error: Int,
}

fn Shape.kind(self) -> Kind {
  if @constant - @stated >= 10 {
    :unstated_prefix
  } else if @formats > 0 {
    :formats
  } else {
    :ordinary
  }
}

fn pick(edit rng: random.Rng, choices: [Int]) -> Int { choices[rng.below(choices.size)] }

fn random_shape(edit rng: random.Rng) -> Shape {
  digits = pick(edit rng, [3, 6, 9, 12, 15, 30, 60, 150])
  good = pick(edit rng, [1, 5, 30, 100, 1_000, 10_000])
  constant = pick(edit rng, [0, 0, digits / 2, digits - 3])
  has_room_for_codes = digits - constant >= 3
  formats = if has_room_for_codes { pick(edit rng, [0, 0, 0, 1, 10, 300]) } else { rng.below(2) }
  Shape {
    digits,
    constant,
    good,
    bad: pick(edit rng, [0, 0, 200]),
    confirmed: pick(edit rng, [0, 0, 0, 10, 100, 10_000]),
    max_mistyped: pick(edit rng, [0, 0, good / 100, good / 10, good / 3]),
    moduli: if rng.chance(0.3) { Options {}.moduli } else { [rng.between(10, 36)] },
    fold_period: pick(edit rng, [1, 2, 3, 5]),
    is_check_constant: rng.chance(0.2),
    formats,
    stated: if formats == 0 { 0 } else { pick(edit rng, [constant, constant, constant / 2]) },
    length_error: pick(edit rng, [0, 0, 0, 1, 2]),
  }
}

// It comes after the constant digits.
fn Shape.branch_code(self, branch: Int) -> Text {
  if @formats > 1 { "{100 + 3 * branch}" } else { "" }
}

fn Shape.format(self, branch: Int) -> Format {
  prefix = List.filled_by(@constant, at => if at < @stated { "{at % 10}" } else { "#" }).join("")
  Format("{prefix}{@branch_code(branch)}".pad_end(@digits, '#') + "?")
}

// The check is right if it's off by 0.
fn Shape.issue(self, edit rng: random.Rng, off_by: Int) -> Text {
  var digits = List.filled_by(@digits, at => if at < @constant { at % 10 } else { rng.below(10) })
  if @formats > 0 {
    for at, byte in @branch_code(rng.below(@formats)).bytes { digits[@constant + at] = byte - '0' }
  }

  body = digits.map(digit => "{digit}").join("")
  if @is_check_constant { "{body}{off_by}" } else { with_routing_check(body, off_by) }
}

fn Shape.with_wrong_length(self, number: Str, edit rng: random.Rng) -> Text {
  count = rng.between(1, @length_error)
  at = rng.below(number.size - count)
  if rng.chance(0.5) {
    number[..at] + number[at + count..]
  } else {
    number[..at + count] + number[at..]
  }
}

// Returns none if the search ended before its limit.
fn Shape.time_to_give_up(self, edit rng: random.Rng) -> Duration? {
  var good = List.filled_by(@good, _ => @issue(edit rng, 0))
  if @length_error > 0 {
    for at in 0..@max_mistyped { good[at] = @with_wrong_length(good[at], edit rng) }
  }

  bad = List.filled_by(@bad, _ => @issue(edit rng, rng.between(1, 9)))
  confirmed = List.filled_by(@confirmed, _ => @issue(edit rng, 0))
  options = Options {
    max_mistyped: @max_mistyped,
    moduli: @moduli,
    folds: all_folds(@fold_period),
    max_steps: Options {}.max_steps / share,
    formats: List.filled_by(@formats, branch => @format(branch)),
  }

  start = Clock.monotonic()
  _ = checkdigit.infer(good, bad, options, confirmed) catch e {
    return if e is checkdigit.TooHard(_) { Clock.monotonic() - start } else { none }
  }

  none
}

fn main() {
  var rng = random.new(1), times = List<(Duration, Shape)>()
  for _ in 0..4_000 {
    shape = random_shape(edit rng)
    if shape.time_to_give_up(edit rng) is some(time) { times.push((time * share, shape)) }
  }

  times.sort_by(((time, _)) => time)
  for kind in Kind.all {
    alike = times.filter(((_, shape)) => shape.kind() == kind)
    Console.print(
      "{kind.name}: {alike.size} gave up. At the default limit, the slowest would take:"
    )
    for (time, shape) in alike.last_items(4) { Console.print("{time} for {shape}") }
  }

  if times.any(((time, shape)) => time > shape.kind().limit) {
    panic("that's longer than README.md says")
  }
}
