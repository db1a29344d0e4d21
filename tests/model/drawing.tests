// Draws issuers, and the examples and options that their users might give.

import checkdigit { CheckTable, Format, Length, Options }
import random
import ./model { Doubling, Model, Pattern, World, allows, usual_tables }
import ../../fixtures/digits { random_digits }

pub const own_tables: List<CheckTable> = [
  "01", "0123", "4123", "01234", "012345", "0120", "012-", "01X00", "0123456", "0101", "01-01-",
]

pub fn random_issuer(edit rng: random.Rng, table: Str, width: Int) -> Model {
  Model {
    table,
    offset: rng.below(table.size),
    weights: List.filled_by(width, _ => rng.below(table.size)),
    doubles: Doubling.all[rng.below(3)],
    is_from_left: rng.chance(0.5),
    shortest: rng.between(width - 1, width),
  }
}

pub fn usual_issuer(edit rng: random.Rng, modulus: Int, width: Int) -> Model {
  tables = usual_tables(modulus, ["1K"])
  random_issuer(edit rng, tables[rng.below(tables.size)], width)
}

// Its check is usually one that the issuer writes, and otherwise a letter or any digit.
pub fn random_number(issuer: Model, edit rng: random.Rng) -> Text {
  checks = if rng.chance(0.9) { issuer.table.replace("-", "0") } else { "0123456789ABKX" }
  length = issuer.weights.size - Int(rng.chance(0.2))
  "{random_digits(edit rng, length)}{Char(checks[rng.below(checks.size)])}"
}

// The good examples mostly come from the issuer, and often share a first digit.
pub fn random_world(issuer: Model, edit rng: random.Rng, count: Int, options: Options) -> World {
  is_prefixed = rng.chance(0.3)
  slip_chance = if rng.chance(0.5) { 0.1 } else { 0.0 }
  good = List.filled_by(count, _ => {
    digits = random_digits(edit rng, rng.between(issuer.shortest, issuer.weights.size))
    body = if is_prefixed { "7{digits[1..]}" } else { digits }
    if rng.chance(slip_chance) {
      random_number(issuer, edit rng)
    } else {
      body + (issuer.check(body) else "0")
    }
  })

  World { options, good, bad: List.filled_by(rng.below(6), _ => random_number(issuer, edit rng)) }
}

// The lengths are in any order and may repeat. The examples may lack some of them, and have others.
pub fn world_with_lengths(
  issuer: Model,
  check_tables: [CheckTable],
  edit rng: random.Rng,
) -> World {
  lengths = List.filled_by(rng.between(1, 4), _ => Length(rng.between(2, 4)))
  options = Options { max_mistyped: rng.below(3), moduli: [], check_tables, lengths }
  var world = random_world(issuer, edit rng, rng.between(3, 30), options)
  world.good.retain(number => allows(lengths, number.size) or rng.chance(0.1))
  while world.good.size <= options.max_mistyped {
    world.good.push(random_digits(edit rng, rng.between(2, 5)))
  }

  world
}

// Confirms some of the good examples, which may leave no others. Some also stay among the good.
pub fn confirm_some(edit world: World, edit rng: random.Rng) {
  most = if rng.chance(0.3) { world.good.size } else { min(3, world.good.size) }
  for _ in 0..rng.between(1, most) {
    at = rng.below(world.good.size)
    world.confirmed.push(world.good[at])
    if rng.chance(0.9) { _ = world.good.remove(at) }
  }
}

// Most places are fixed, or allow digits that some modulus can't tell apart.
fn random_pattern(edit rng: random.Rng, width: Int) -> Pattern {
  choices = ["0123456789", "0123456789", "46", "05", "147", "01", "289"]
  places = List.filled_by(width, _ => {
    if rng.chance(0.5) { "{rng.below(10)}" } else { "{choices[rng.below(choices.size)]}" }
  })

  Pattern { places }
}

pub fn random_body(pattern: Pattern, edit rng: random.Rng) -> Text {
  pattern.places.map(place => "{Char(place[rng.below(place.size)])}").join("")
}

// Some formats may have no example, and some examples match none. Formats often share places.
pub fn world_with_formats(issuer: Model, take options: Options, edit rng: random.Rng) -> World {
  width = issuer.weights.size
  var patterns: List<Pattern> = [random_pattern(edit rng, width)]
  for _ in 0..rng.below(4) {
    var next = random_pattern(edit rng, rng.between(issuer.shortest, width))
    for at in 0..next.places.size {
      if rng.chance(0.4) { next.places[at] = patterns[0].places[at] }
    }

    patterns.push(next)
  }

  options.formats =
    patterns.map(pattern => Format(pattern.places.map(place => "[{place}]").join("") + "?"))
  var world = World { options, good: [], bad: [], patterns }
  if rng.chance(0.2) { world.options.lengths = world.lengths() }

  used_count = rng.between(1, patterns.size)
  for _ in 0..world.options.max_mistyped + rng.between(1, 25) {
    body = random_body(patterns[rng.below(used_count)], edit rng)
    if rng.chance(0.03) {
      world.good.push(random_number(issuer, edit rng))
    } else {
      world.good.push(body + (issuer.check(body) else "0"))
    }
  }

  for _ in 0..rng.below(4) {
    body = random_body(patterns[rng.below(patterns.size)], edit rng)
    number = if rng.chance(0.3) { random_number(issuer, edit rng) } else { "{body}{rng.below(4)}" }
    if not issuer.accepts(number) or rng.chance(0.2) { world.bad.push(number) }
  }

  if rng.chance(0.4) { confirm_some(edit world, edit rng) }
  world
}
