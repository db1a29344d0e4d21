// Compares the package with a model that tries every scheme, one at a time, on short identifiers.

import checkdigit { Options, Verdict, infer }
import random
import ./issuers { random_digits }

// Weights and doubling are listed from the end that the scheme starts at.
data Model {
  table: Text,
  offset: Int,
  weights: List<Int>,
  doubles: Doubling,
  is_from_left: Bool,
  shortest: Int,
}

type Doubling = neither | first | second

fn Model.check(self, body: Str) -> Text? {
  if body.size < @shortest or body.size > @weights.size { return none }
  var sum = @offset
  for at in 0..body.size {
    digit = Int(body[if @is_from_left { at } else { body.size - 1 - at }] - '0')
    is_doubled = @doubles == if at % 2 == 0 { Doubling.first } else { Doubling.second }
    sum += @weights[at] * if is_doubled { [0, 2, 4, 6, 8, 1, 3, 5, 7, 9][digit] } else { digit }
  }

  check = Char(@table[sum % @table.size])
  if check == '-' { none } else { "{check}" }
}

fn Model.accepts(self, number: Str) -> Bool {
  @check(number[..number.size - 1]) is some(check) and number.ends_with(check)
}

// Every scheme with this table whose shortest and longest lengths are those of some examples.
fn all_models(table: Str, good: [Text]) -> List<Model> {
  modulus = table.size
  lengths = Set.of(good.map(number => number.size - 1)).keys()
  var models = List<Model>()
  for longest in lengths {
    for shortest in lengths.filter(length => length <= longest) {
      for code in 0..modulus.pow(longest + 1) {
        weights = List.filled_by(longest, at => code / modulus.pow(at + 1) % modulus)
        for doubles in Doubling.all {
          for is_from_left in [false, true] {
            models.push(Model {
              table,
              offset: code % modulus,
              weights,
              doubles,
              is_from_left,
              shortest,
            })
          }
        }
      }
    }
  }

  models
}

const tables: List<Text> = [
  "01", "0123", "4123", "01234", "012345", "0120", "012-", "01X00", "0123456",
]

data World { tables: List<Text>, good: List<Text>, bad: List<Text>, max_mistyped: Size }

// The good examples mostly come from one scheme, and often share a first digit.
fn random_world(edit rng: random.Rng) -> World {
  chosen = rng.sample(tables, 2)
  issuers = all_models(chosen[0], ["00", "000"]).filter(model => model.weights.size == 2)
  issuer = issuers[rng.below(issuers.size)]
  is_prefixed = rng.chance(0.3)
  good = List.filled_by(rng.between(3, 14), _ => {
    digits = random_digits(edit rng, rng.between(issuer.shortest, 2))
    body = if is_prefixed { "7{digits[1..]}" } else { digits }
    if rng.chance(0.1) { random_number(edit rng) } else { body + (issuer.check(body) else "0") }
  })

  bad = List.filled_by(rng.below(6), _ => random_number(edit rng))
  World { tables: chosen, good, bad, max_mistyped: rng.below(3) }
}

fn random_number(edit rng: random.Rng) -> Text {
  "{random_digits(edit rng, if rng.chance(0.2) { 1 } else { 2 })}{rng.below(5)}"
}

fn World.survivors(self) -> List<Model> {
  @tables.flat_map(table => all_models(table, @good)).filter(model => {
    @good.count(number => not model.accepts(number)) <= @max_mistyped
      and not @bad.any(number => model.accepts(number))
  })
}

fn verdict_of(survivors: [Model], number: Str) -> Verdict {
  if survivors.all(model => model.accepts(number)) { return :valid }
  if survivors.any(model => model.accepts(number)) { :undecided } else { :invalid }
}

// The weight that a model gives to a position in an identifier of this many digits.
fn Model.weight(self, position: Int, length: Int) -> Int? {
  try @weights.get(if @is_from_left { position } else { length - 1 - position })
}

test "the findings are those of trying every scheme" (seed: u32) {
  var rng = random.new(seed)
  world = random_world(edit rng)
  survivors = world.survivors()
  options = Options {
    max_mistyped: world.max_mistyped,
    moduli: [],
    check_tables: world.tables.map(t => t),
  }

  if survivors.is_empty() {
    expect infer(world.good, world.bad, options) fails :nothing_fits
    return
  }

  findings = infer(world.good, world.bad, options)
  for table in world.tables {
    fewest = survivors
      .filter(model => model.table == table)
      .map(model => world.good.count(number => not model.accepts(number)))
      .min()
    expect findings.candidates
        .filter(each => each.scheme.checks == table)
        .map(each => each.exceptions.size)
        .min()
      == fewest
  }

  for number in world.good + world.bad + List.filled_by(40, _ => random_number(edit rng)) {
    expect findings.verdict(number) == verdict_of(survivors, number)
  }

  weights = findings.weights()
  for position, weight in weights {
    if weight is none { continue }
    expect survivors.all(model => model.weight(position, weights.size) == weight)
  }

  if findings.question is some(question) {
    expect verdict_of(survivors, question.identifier) == :undecided
    for scheme in [question.accepted_by, question.rejected_by] {
      expect world.good.count(number => not scheme.accepts(number)) <= world.max_mistyped
      expect not world.bad.any(number => scheme.accepts(number))
    }
  } else {
    for body in List.filled_by(10, n => "{n}") + List.filled_by(100, n => n.zero_pad(2)) {
      expect survivors.all(model => model.check(body) == survivors[0].check(body))
    }
  }
}
