// Compares the package with a model that tries every scheme, one at a time, on short identifiers.

import checkdigit {
  Candidate, CheckTable, Findings, Format, Length, Modulus, Options, Scheme, Verdict, infer,
}
import random
import /fixtures/digits { random_digits }
import /fixtures/issuers { weighted }

// Weights and doubling are listed from the end that the scheme starts at.
data Model {
  table: Text,
  offset: Int,
  weights: List<Int>,
  doubles: Doubling,
  is_from_left: Bool,
  shortest: Int,
  // The lengths that were stated, if any were. These count the check.
  stated: List<Length> = [],
  patterns: List<Pattern> = [],
}

// A format, as the digits that each of its places allows.
data Pattern { places: List<Text> }

fn matches(patterns: [Pattern], body: Str) -> Bool {
  patterns.is_empty() or patterns.any(pattern => {
    pattern.places.size == body.size
      and List.filled_by(body.size, at => at).all(at => pattern.places[at].has(body[at]))
  })
}

type Doubling = neither | first | second

fn Doubling.applies(self, at: Int) -> Bool {
  self == if at % 2 == 0 { Doubling.first } else { Doubling.second }
}

fn allows(stated: [Length], length: Int) -> Bool {
  stated.is_empty() or stated.any(each => each == length)
}

// What each weight is multiplied by, or none for a wrong length or format.
fn Model.values(self, body: Str) -> List<Int>? {
  if body.size < @shortest or body.size > @weights.size { return none }
  if not allows(@stated, body.size + 1) or not matches(@patterns, body) { return none }
  List.filled_by(body.size, at => {
    digit = Int(body[if @is_from_left { at } else { body.size - 1 - at }] - '0')
    if @doubles.applies(at) { [0, 2, 4, 6, 8, 1, 3, 5, 7, 9][digit] } else { digit }
  })
}

fn Model.check(self, body: Str) -> Text? {
  check = Char(@table[(@offset + weighted(try @values(body), @weights)) % @table.size])
  if check == '-' { none } else { "{check}" }
}

fn Model.accepts(self, number: Str) -> Bool {
  @check(number[..number.size - 1]) is some(check) and number.ends_with(check)
}

// The special remainders, as README.md lists them.
fn usual_tables(modulus: Int, good: [Text]) -> List<Text> {
  digits = "0123456789"
  if modulus < 10 { return [digits[..modulus], "{modulus}{digits[1..modulus]}"] }
  if modulus == 10 { return [digits] }
  if modulus == 11 {
    endings = good.map(number => number[number.size - 1..]).join("")
    tens = "-X{digits}{endings}".char_list().map(ten => "{digits}{ten}")
    return tens + digits.char_list().map(zero => "{zero}1234567890")
  }

  ["---", "012", "000", "ABC"].map(high => "{digits}{high}"[..modulus])
}

data World {
  options: Options,
  good: List<Text>,
  bad: List<Text>,
  confirmed: List<Text> = [],
  patterns: List<Pattern> = [],
}

// Formats state the lengths too.
fn World.lengths(self) -> List<Length> {
  @options.lengths + @patterns.map(pattern => Length(pattern.places.size + 1))
}

// The examples that say which lengths and letters to try, and which positions vary.
fn World.seen(self) -> List<Text> { @good + @confirmed }

fn World.tables(self) -> List<Text> {
  usual = @options.moduli.flat_map(modulus => usual_tables(modulus, @seen()))
  Set.of(usual + @options.check_tables.map(table => "{table}")).keys()
}

// The fewest and the most digits of the stated lengths, or else those of any two examples.
fn World.ranges(self) -> List<(Int, Int)> {
  if @lengths().min() is some(shortest) and @lengths().max() is some(longest) {
    return [(shortest - 1, longest - 1)]
  }

  lengths = Set.of(@seen().map(number => number.size - 1)).keys()
  lengths.flat_map(longest => {
    lengths.filter(length => length <= longest).map(shortest => (shortest, longest))
  })
}

// Every scheme that fits.
fn World.survivors(self) -> List<Model> {
  (stated, patterns) = (@lengths(), @patterns)
  var models = List<Model>()
  for (shortest, longest) in @ranges() {
    for doubles in Doubling.all {
      for is_from_left in [false, true] {
        weights = List.filled(longest, 0)
        shape = Model {
          table: "",
          offset: 0,
          weights,
          doubles,
          is_from_left,
          shortest,
          stated,
          patterns,
        }

        for modulus, alike in @tables().group_by(table => table.size) {
          models.append(@fitting(shape, modulus, alike))
        }
      }
    }
  }

  models.filter(model => @confirmed.all(number => model.accepts(number)))
}

// Tries every offset, every list of weights and each of the tables. Only the sums are shared.
fn World.fitting(self, shape: Model, modulus: Int, alike: [Text]) -> List<Model> {
  (good, bad) = (examples(shape, @good), examples(shape, @bad))
  spare = @options.max_mistyped - (@good.size - good.size)
  var models = List<Model>()
  if spare < 0 { return models }

  for code in 0..modulus.pow(shape.weights.size) {
    weights = List.filled_by(shape.weights.size, at => code / modulus.pow(at) % modulus)
    sums = good.map(example => weighted(example.values, weights))
    for table in alike {
      for offset in 0..modulus {
        var left = spare
        for at, sum in sums {
          if table[(offset + sum) % modulus] != good[at].check { left -= 1 }
          if left < 0 { break }
        }

        fits = left >= 0 and bad.all(example => {
          table[(offset + weighted(example.values, weights)) % modulus] != example.check
        })

        if fits { models.push(Model { ..shape, table, offset, weights }) }
      }
    }
  }

  models
}

data Example { values: List<Int>, check: u8 }

// Leaves out the numbers of a wrong length or format.
fn examples(shape: Model, numbers: [Text]) -> List<Example> {
  numbers.filter_map(number => {
    Example { values: try shape.values(number[..number.size - 1]), check: number[number.size - 1] }
  })
}

fn random_issuer(edit rng: random.Rng, table: Str, width: Int) -> Model {
  Model {
    table,
    offset: rng.below(table.size),
    weights: List.filled_by(width, _ => rng.below(table.size)),
    doubles: Doubling.all[rng.below(3)],
    is_from_left: rng.chance(0.5),
    shortest: rng.between(width - 1, width),
  }
}

// Its check is usually one that the issuer writes, and otherwise a letter or any digit.
fn Model.random_number(self, edit rng: random.Rng) -> Text {
  checks = if rng.chance(0.9) { @table.replace("-", "0") } else { "0123456789ABKX" }
  length = @weights.size - Int(rng.chance(0.2))
  "{random_digits(edit rng, length)}{Char(checks[rng.below(checks.size)])}"
}

// The good examples mostly come from the issuer, and often share a first digit.
fn Model.random_world(self, edit rng: random.Rng, count: Int, options: Options) -> World {
  is_prefixed = rng.chance(0.3)
  slip_chance = if rng.chance(0.5) { 0.1 } else { 0.0 }
  good = List.filled_by(count, _ => {
    digits = random_digits(edit rng, rng.between(@shortest, @weights.size))
    body = if is_prefixed { "7{digits[1..]}" } else { digits }
    if rng.chance(slip_chance) { @random_number(edit rng) } else { body + (@check(body) else "0") }
  })

  World { options, good, bad: List.filled_by(rng.below(6), _ => @random_number(edit rng)) }
}

fn verdict_of(survivors: [Model], number: Str) -> Verdict {
  if survivors.all(model => model.accepts(number)) { return :valid }
  if survivors.any(model => model.accepts(number)) { :undecided } else { :invalid }
}

// What a scheme does with one digit.
data Treatment { modulus: Int, weight: Int, is_doubled: Bool }

// The position is in an identifier of this many digits, which the model may be too short to reach.
fn Model.treatment(self, position: Int, length: Int) -> Treatment? {
  is_from_left = @is_from_left and @shortest < @weights.size
  in_reading_order = if is_from_left { position } else { position + @weights.size - length }
  at = if @is_from_left { in_reading_order } else { @weights.size - 1 - in_reading_order }
  Treatment { modulus: @table.size, weight: try @weights.get(at), is_doubled: @doubles.applies(at) }
}

fn agree_at(models: [Model], position: Int, length: Int) -> Bool {
  models.all(model => model.treatment(position, length) == models[0].treatment(position, length))
}

// Whether the examples that a candidate accepts have more than one digit there. The good ones come
// first, so that its exceptions are indexes into them.
fn varies(candidate: Candidate, seen: [Text], position: Int, length: Int) -> Bool {
  var digits = Set<u8>()
  for at, number in seen {
    body = number[..number.size - 1]
    shift = if candidate.scheme.direction == :from_left { 0 } else { body.size - length }
    if not candidate.exceptions.has(at) and body.get(position + shift) is some(digit) {
      digits.add(digit)
    }
  }

  digits.size > 1
}

// All of a scheme but its offset and weights. With one length, the direction makes no difference.
data Variation { table: Text, shortest: Int, doubled: List<Bool>, is_from_left: Bool }

fn Model.variation(self) -> Variation {
  doubled = List.filled_by(@weights.size, at => @doubles.applies(at))
  Variation {
    table: @table,
    shortest: @shortest,
    doubled: if @is_from_left { doubled } else { doubled.reversed() },
    is_from_left: @is_from_left and @shortest < @weights.size,
  }
}

fn variation_of(scheme: Scheme) -> Variation {
  Variation {
    table: scheme.checks,
    shortest: scheme.min_digits,
    doubled: scheme.terms.map(term => term.multiplier == 2),
    is_from_left: scheme.direction == :from_left,
  }
}

fn expect_candidates(world: World, findings: Findings, survivors: [Model]) {
  var by_variation = Map<Variation, List<Model>>()
  for model in survivors {
    by_variation.get_or_insert(model.variation(), []).push(model)
  }

  expect Set.of(findings.candidates.map(each => variation_of(each.scheme)))
    == Set.of(by_variation.keys())
  expect findings.candidates.size == by_variation.size

  for candidate in findings.candidates {
    models = by_variation.get(variation_of(candidate.scheme)) else panic("it was just compared")
    fewest = models.map(model => world.good.count(number => not model.accepts(number))).min()
    expect candidate.exceptions.size == fewest

    length = candidate.scheme.terms.size
    for at, weight in candidate.weights() {
      is_certain = agree_at(models, at, length) and varies(candidate, world.seen(), at, length)
      expect weight == if is_certain { models[0].treatment(at, length)?.weight } else { none }
    }
  }
}

// The ranking in NOTES.md, as far as the order of the options.
fn rank(candidate: Candidate, world: World) -> (Int, Int, Bool) {
  scheme = candidate.scheme
  extra_lengths = scheme.terms.size - scheme.min_digits
  costs = candidate.exceptions.map(at => {
    length = world.good[at].size
    is_in_range = scheme.min_digits <= length - 1 <= scheme.terms.size
    if is_in_range and allows(world.lengths(), length) { 10 } else { 1 }
  })

  (costs.sum() + 3 * extra_lengths, extra_lengths, scheme.terms.any(term => term.multiplier != 1))
}

fn expect_weights(world: World, findings: Findings, survivors: [Model]) {
  length = findings.best().scheme.terms.size
  for at, weight in findings.weights() {
    is_certain = agree_at(survivors, at, length)
      and findings.candidates.all(each => varies(each, world.seen(), at, length))
    expect weight == if is_certain { survivors[0].treatment(at, length)?.weight } else { none }
  }
}

fn expect_question(world: World, findings: Findings, survivors: [Model]) {
  if findings.question is some(question) {
    expect verdict_of(survivors, question.identifier) == :undecided
    expect matches(world.patterns, question.identifier[..question.identifier.size - 1])
    for scheme in [question.accepted_by, question.rejected_by] {
      expect world.good.count(number => not scheme.accepts(number)) <= world.options.max_mistyped
      expect not world.bad.any(number => scheme.accepts(number))
      expect world.confirmed.all(number => scheme.accepts(number))
    }
  } else {
    for length in 1..=3 {
      for body in List.filled_by(10.pow(length), n => n.zero_pad(length)) {
        check = survivors[0].check(body)
        expect survivors.all(model => model.check(body) == check)
        expect findings.candidates.all(
          each => each.scheme.check_for(body).map(it => "{it}") == check
        )
      }
    }
  }
}

// Asks about the examples, and about numbers that are like the issuer's or that a survivor accepts.
fn expect_verdicts(
  world: World,
  findings: Findings,
  survivors: [Model],
  issuer: Model,
  edit rng: random.Rng,
) {
  var numbers = world.seen() + world.bad
  for _ in 0..40 {
    number = issuer.random_number(edit rng)
    body = number[..number.size - 1]
    if survivors[rng.below(survivors.size)].check(body) is some(check) {
      numbers.push(body + check)
    }

    numbers.push(number)
  }

  for pattern in world.patterns {
    for _ in 0..10 {
      body = pattern.random_body(edit rng)
      numbers.push(body + (survivors[rng.below(survivors.size)].check(body) else "0"))
    }
  }

  for number in numbers {
    expect findings.verdict(number) == verdict_of(survivors, number)
  }
}

// Each text that has one character changed, or two neighbors swapped, and is still an identifier.
fn slips_of(number: Str) -> List<Text> {
  var slips = Set<Text>()
  for at in 0..number.size {
    (before, own, after) = (number[..at], number[at..at + 1], number[at + 1..])
    for other in "0123456789ABCDEFGHIJKLMNOPQRSTUVWXYZ".chars {
      slips.add("{before}{other}{after}")
    }

    if not after.is_empty() { slips.add("{before}{after[..1]}{own}{after[1..]}") }
  }

  slips.keys().filter(slip => slip != number and slip[..slip.size - 1].to_u64() is not none)
}

// Asks about some of the examples, and about numbers that are like the issuer's.
fn expect_corrections(
  world: World,
  findings: Findings,
  survivors: [Model],
  issuer: Model,
  edit rng: random.Rng,
) {
  examples = world.seen().first_items(2) + world.bad.first_items(1)
  for number in examples + List.filled_by(3, _ => issuer.random_number(edit rng)) {
    valid = slips_of(number).filter(slip => survivors.all(model => model.accepts(slip)))
    expected = if verdict_of(survivors, number) == :valid { [] } else { valid.sorted() }
    expect findings.corrections(number) == expected
  }
}

fn expect_as_in_model(issuer: Model, count: Int, options: Options, edit rng: random.Rng) {
  expect_world(issuer.random_world(edit rng, count, options), issuer, edit rng)
}

fn expect_world(world: World, issuer: Model, edit rng: random.Rng) {
  survivors = world.survivors()
  if survivors.is_empty() {
    expect infer(world.good, world.bad, world.options, world.confirmed) fails :nothing_fits
    return
  }

  findings = infer(world.good, world.bad, world.options, world.confirmed)
  expect_verdicts(world, findings, survivors, issuer, edit rng)
  expect_corrections(world, findings, survivors, issuer, edit rng)
  expect_question(world, findings, survivors)
  expect findings.doubtful() == List
    .filled_by(world.good.size, at => at)
    .filter(at => verdict_of(survivors, world.good[at]) != :valid)
  expect findings.candidates.map(each => rank(each, world)).is_sorted()

  // Doubling isn't tried modulo 3 and 9. The verdicts above show that nothing is lost by that.
  tried = survivors.filter(model => model.doubles == :neither or model.table.size is not 3 | 9)
  expect_candidates(world, findings, tried)
  expect_weights(world, findings, tried)
}

const own_tables: List<CheckTable> = [
  "01", "0123", "4123", "01234", "012345", "0120", "012-", "01X00", "0123456", "0101", "01-01-",
]

test "the findings are those of trying every scheme with the caller's tables" (seed: u32) {
  var rng = random.new(seed)
  check_tables = rng.sample(own_tables, 2)
  options = Options { max_mistyped: rng.below(3), moduli: [], check_tables }
  issuer = random_issuer(edit rng, check_tables[0], rng.between(2, 3))
  expect_as_in_model(issuer, rng.between(3, 14), options, edit rng)
}

// The lengths are in any order and may repeat. The examples may lack some of them, and have others.
fn world_with_lengths(issuer: Model, check_tables: [CheckTable], edit rng: random.Rng) -> World {
  lengths = List.filled_by(rng.between(1, 4), _ => Length(rng.between(2, 4)))
  options = Options { max_mistyped: rng.below(3), moduli: [], check_tables, lengths }
  var world = issuer.random_world(edit rng, rng.between(3, 30), options)
  world.good.retain(number => allows(lengths, number.size) or rng.chance(0.1))
  while world.good.size <= options.max_mistyped {
    world.good.push(random_digits(edit rng, rng.between(2, 5)))
  }

  world
}

test "the findings are those of trying every scheme with the stated lengths" (seed: u32) {
  var rng = random.new(seed)
  check_tables = rng.sample(own_tables, 2)
  issuer = Model { ..random_issuer(edit rng, check_tables[0], 3), shortest: 1 }
  expect_world(world_with_lengths(issuer, check_tables, edit rng), issuer, edit rng)
}

fn usual_issuer(edit rng: random.Rng, modulus: Int, width: Int) -> Model {
  tables = usual_tables(modulus, ["1K"])
  random_issuer(edit rng, tables[rng.below(tables.size)], width)
}

test "the findings are those of trying every scheme with the default options" (seed: u32) {
  set_time_limit(120s)
  var rng = random.new(seed)
  issuer = usual_issuer(edit rng, rng.between(2, 13), 2)
  expect_as_in_model(issuer, rng.between(4, 14), Options { max_mistyped: rng.below(3) }, edit rng)
}

test "the findings are those of trying every scheme of three digits modulo 10 and 11" (seed: u32) {
  set_time_limit(120s)
  var rng = random.new(seed)
  options = Options { max_mistyped: rng.below(3), moduli: [10, 11] }
  issuer = usual_issuer(edit rng, rng.between(10, 11), 3)
  expect_as_in_model(issuer, rng.between(5, 20), options, edit rng)
}

// Confirms some of the good examples, which may leave no others. Some also stay among the good.
fn World.confirm_some(edit self, edit rng: random.Rng) {
  for _ in 0..rng.between(1, if rng.chance(0.3) { @good.size } else { min(3, @good.size) }) {
    at = rng.below(@good.size)
    @confirmed.push(@good[at])
    if rng.chance(0.9) { _ = @good.remove(at) }
  }
}

test "the findings are those of trying every scheme that accepts the confirmed examples" (
  seed: u32,
) {
  var rng = random.new(seed)
  check_tables = rng.sample(own_tables, 2)
  issuer = Model { ..random_issuer(edit rng, check_tables[0], 3), shortest: rng.between(1, 3) }
  options = Options { max_mistyped: rng.below(4), moduli: [], check_tables }
  var world = if rng.chance(0.4) {
    world_with_lengths(issuer, check_tables, edit rng)
  } else {
    issuer.random_world(edit rng, rng.between(1, 14), options)
  }

  world.confirm_some(edit rng)
  expect_world(world, issuer, edit rng)
}

test "the findings are those of trying every scheme modulo 11, with confirmed letters" (seed: u32) {
  var rng = random.new(seed)
  issuer = random_issuer(edit rng, "0123456789K", 2)
  options = Options { max_mistyped: rng.below(3), moduli: [11] }
  var world = issuer.random_world(edit rng, rng.between(3, 14), options)
  world.confirmed = world.good.filter(number => number.ends_with("K"))
  world.good.retain(number => not number.ends_with("K"))
  if not world.good.is_empty() { world.confirm_some(edit rng) }
  expect_world(world, issuer, edit rng)
}

// Most places are fixed, or allow digits that some modulus can't tell apart.
fn random_pattern(edit rng: random.Rng, width: Int) -> Pattern {
  choices = ["0123456789", "0123456789", "46", "05", "147", "01", "289"]
  places = List.filled_by(width, _ => {
    if rng.chance(0.5) { "{rng.below(10)}" } else { "{choices[rng.below(choices.size)]}" }
  })

  Pattern { places }
}

fn Pattern.random_body(self, edit rng: random.Rng) -> Text {
  @places.map(place => "{Char(place[rng.below(place.size)])}").join("")
}

// Some formats may have no example, and some examples match none. Formats often share places.
fn world_with_formats(issuer: Model, take options: Options, edit rng: random.Rng) -> World {
  width = issuer.weights.size
  var patterns: List<Pattern> = [random_pattern(edit rng, width)]
  for _ in 0..rng.below(4) {
    var next = random_pattern(edit rng, rng.between(issuer.shortest, width))
    for at in 0..next.places.size {
      if rng.chance(0.4) { next.places[at] = patterns[0].places[at] }
    }

    patterns.push(next)
  }

  options.formats =
    patterns.map(pattern => Format(pattern.places.map(place => "[{place}]").join("") + "?"))
  var world = World { options, good: [], bad: [], patterns }
  if rng.chance(0.2) { world.options.lengths = world.lengths() }

  used_count = rng.between(1, patterns.size)
  for _ in 0..world.options.max_mistyped + rng.between(1, 25) {
    body = patterns[rng.below(used_count)].random_body(edit rng)
    if rng.chance(0.03) {
      world.good.push(issuer.random_number(edit rng))
    } else {
      world.good.push(body + (issuer.check(body) else "0"))
    }
  }

  for _ in 0..rng.below(4) {
    body = patterns[rng.below(patterns.size)].random_body(edit rng)
    number = if rng.chance(0.3) { issuer.random_number(edit rng) } else { "{body}{rng.below(4)}" }
    if not issuer.accepts(number) or rng.chance(0.2) { world.bad.push(number) }
  }

  if rng.chance(0.4) { world.confirm_some(edit rng) }
  world
}

test "the findings are those of trying every scheme with the stated formats" (seed: u32) {
  set_time_limit(120s)
  var rng = random.new(seed)
  check_tables = rng.sample(own_tables, rng.between(1, 2))
  issuer = Model { ..random_issuer(edit rng, check_tables[0], 3), shortest: rng.between(1, 3) }
  options = Options { max_mistyped: rng.below(3), moduli: [], check_tables }
  expect_world(world_with_formats(issuer, options, edit rng), issuer, edit rng)
}

test "the findings are those of trying every scheme modulo 10 to 13, with formats" (seed: u32) {
  set_time_limit(120s)
  var rng = random.new(seed)
  modulus = Modulus(rng.between(10, 13))
  issuer = usual_issuer(edit rng, modulus, 2)
  options = Options { max_mistyped: rng.below(2), moduli: [modulus] }
  expect_world(world_with_formats(issuer, options, edit rng), issuer, edit rng)
}
