// Compares the package with a model that tries every scheme, one at a time, on short identifiers.

import checkdigit { Candidate, Findings, Options, Scheme, Verdict, infer }
import random
import ./issuers { random_digits }

// Weights and doubling are listed from the end that the scheme starts at.
data Model {
  table: Text,
  offset: Int,
  weights: List<Int>,
  doubles: Doubling,
  is_from_left: Bool,
  shortest: Int,
}

type Doubling = neither | first | second

fn Doubling.applies(self, at: Int) -> Bool {
  self == if at % 2 == 0 { Doubling.first } else { Doubling.second }
}

fn Model.check(self, body: Str) -> Text? {
  if body.size < @shortest or body.size > @weights.size { return none }
  var sum = @offset
  for at in 0..body.size {
    digit = Int(body[if @is_from_left { at } else { body.size - 1 - at }] - '0')
    sum += @weights[at]
      * if @doubles.applies(at) { [0, 2, 4, 6, 8, 1, 3, 5, 7, 9][digit] } else { digit }
  }

  check = Char(@table[sum % @table.size])
  if check == '-' { none } else { "{check}" }
}

fn Model.accepts(self, number: Str) -> Bool {
  @check(number[..number.size - 1]) is some(check) and number.ends_with(check)
}

// Every scheme with this table whose shortest and longest lengths are those of some examples.
fn all_models(table: Str, good: [Text]) -> List<Model> {
  modulus = table.size
  lengths = Set.of(good.map(number => number.size - 1)).keys()
  var models = List<Model>()
  for longest in lengths {
    for shortest in lengths.filter(length => length <= longest) {
      for code in 0..modulus.pow(longest + 1) {
        weights = List.filled_by(longest, at => code / modulus.pow(at + 1) % modulus)
        for doubles in Doubling.all {
          for is_from_left in [false, true] {
            models.push(Model {
              table,
              offset: code % modulus,
              weights,
              doubles,
              is_from_left,
              shortest,
            })
          }
        }
      }
    }
  }

  models
}

const tables: List<Text> = [
  "01", "0123", "4123", "01234", "012345", "0120", "012-", "01X00", "0123456",
]

data World { tables: List<Text>, good: List<Text>, bad: List<Text>, max_mistyped: Size }

// The good examples mostly come from one scheme, and often share a first digit.
fn random_world(edit rng: random.Rng) -> World {
  chosen = rng.sample(tables, 2)
  issuers = all_models(chosen[0], ["00", "000"]).filter(model => model.weights.size == 2)
  issuer = issuers[rng.below(issuers.size)]
  is_prefixed = rng.chance(0.3)
  good = List.filled_by(rng.between(3, 14), _ => {
    digits = random_digits(edit rng, rng.between(issuer.shortest, 2))
    body = if is_prefixed { "7{digits[1..]}" } else { digits }
    if rng.chance(0.1) { random_number(edit rng) } else { body + (issuer.check(body) else "0") }
  })

  bad = List.filled_by(rng.below(6), _ => random_number(edit rng))
  World { tables: chosen, good, bad, max_mistyped: rng.below(3) }
}

fn random_number(edit rng: random.Rng) -> Text {
  "{random_digits(edit rng, if rng.chance(0.2) { 1 } else { 2 })}{rng.below(5)}"
}

fn World.survivors(self) -> List<Model> {
  @tables.flat_map(table => all_models(table, @good)).filter(model => {
    @good.count(number => not model.accepts(number)) <= @max_mistyped
      and not @bad.any(number => model.accepts(number))
  })
}

fn verdict_of(survivors: [Model], number: Str) -> Verdict {
  if survivors.all(model => model.accepts(number)) { return :valid }
  if survivors.any(model => model.accepts(number)) { :undecided } else { :invalid }
}

// What a scheme does with one digit.
data Treatment { modulus: Int, weight: Int, is_doubled: Bool }

// The position is in an identifier of this many digits, which the model may be too short to reach.
fn Model.treatment(self, position: Int, length: Int) -> Treatment? {
  is_from_left = @is_from_left and @shortest < @weights.size
  in_reading_order = if is_from_left { position } else { position + @weights.size - length }
  at = if @is_from_left { in_reading_order } else { @weights.size - 1 - in_reading_order }
  Treatment { modulus: @table.size, weight: try @weights.get(at), is_doubled: @doubles.applies(at) }
}

fn agree_at(models: [Model], position: Int, length: Int) -> Bool {
  models.all(model => model.treatment(position, length) == models[0].treatment(position, length))
}

// Whether the good examples that a candidate accepts have more than one digit there.
fn varies(candidate: Candidate, good: [Text], position: Int, length: Int) -> Bool {
  var seen = Set<u8>()
  for at, number in good {
    body = number[..number.size - 1]
    shift = if candidate.scheme.direction == :from_left { 0 } else { body.size - length }
    if not candidate.exceptions.has(at) and body.get(position + shift) is some(digit) {
      seen.add(digit)
    }
  }

  seen.size > 1
}

// All of a scheme but its offset and weights. With one length, the direction makes no difference.
data Variation { table: Text, shortest: Int, doubled: List<Bool>, is_from_left: Bool }

fn Model.variation(self) -> Variation {
  doubled = List.filled_by(@weights.size, at => @doubles.applies(at))
  Variation {
    table: @table,
    shortest: @shortest,
    doubled: if @is_from_left { doubled } else { doubled.reversed() },
    is_from_left: @is_from_left and @shortest < @weights.size,
  }
}

fn variation_of(scheme: Scheme) -> Variation {
  Variation {
    table: scheme.checks,
    shortest: scheme.min_digits,
    doubled: scheme.terms.map(term => term.multiplier == 2),
    is_from_left: scheme.direction == :from_left,
  }
}

fn expect_candidates(world: World, findings: Findings, survivors: [Model]) {
  var by_variation = Map<Variation, List<Model>>()
  for model in survivors {
    by_variation.get_or_insert(model.variation(), []).push(model)
  }

  expect Set.of(findings.candidates.map(each => variation_of(each.scheme)))
    == Set.of(by_variation.keys())
  expect findings.candidates.size == by_variation.size

  for candidate in findings.candidates {
    models = by_variation.get(variation_of(candidate.scheme)) else panic("it was just compared")
    fewest = models.map(model => world.good.count(number => not model.accepts(number))).min()
    expect candidate.exceptions.size == fewest

    length = candidate.scheme.terms.size
    for at, weight in candidate.weights() {
      is_certain = agree_at(models, at, length) and varies(candidate, world.good, at, length)
      expect weight == if is_certain { models[0].treatment(at, length)?.weight } else { none }
    }
  }
}

fn expect_weights(world: World, findings: Findings, survivors: [Model]) {
  length = findings.best().scheme.terms.size
  for at, weight in findings.weights() {
    is_certain = agree_at(survivors, at, length)
      and findings.candidates.all(each => varies(each, world.good, at, length))
    expect weight == if is_certain { survivors[0].treatment(at, length)?.weight } else { none }
  }
}

fn expect_question(world: World, findings: Findings, survivors: [Model]) {
  if findings.question is some(question) {
    expect verdict_of(survivors, question.identifier) == :undecided
    for scheme in [question.accepted_by, question.rejected_by] {
      expect world.good.count(number => not scheme.accepts(number)) <= world.max_mistyped
      expect not world.bad.any(number => scheme.accepts(number))
    }
  } else {
    for body in List.filled_by(10, n => "{n}") + List.filled_by(100, n => n.zero_pad(2)) {
      expect survivors.all(model => model.check(body) == survivors[0].check(body))
    }
  }
}

fn expect_as_in_model(world: World, numbers: [Text]) {
  survivors = world.survivors()
  options = Options {
    max_mistyped: world.max_mistyped,
    moduli: [],
    check_tables: world.tables.map(t => t),
  }

  if survivors.is_empty() {
    expect infer(world.good, world.bad, options) fails :nothing_fits
    return
  }

  findings = infer(world.good, world.bad, options)
  for number in world.good + world.bad + numbers {
    expect findings.verdict(number) == verdict_of(survivors, number)
  }

  expect_question(world, findings, survivors)

  // Doubling isn't tried modulo 3 and 9. The verdicts above show that nothing is lost by that.
  tried = survivors.filter(model => model.doubles == :neither or model.table.size is not 3 | 9)
  expect_candidates(world, findings, tried)
  expect_weights(world, findings, tried)
}

test "the findings are those of trying every scheme" (seed: u32) {
  var rng = random.new(seed)
  world = random_world(edit rng)
  expect_as_in_model(world, List.filled_by(40, _ => random_number(edit rng)))
}
