// Expects each part of the package's findings to be what the model says.

import checkdigit { Candidate, Findings, Options, Scheme, infer }
import random
import ./drawing { random_body, random_number, random_world }
import ./model { Model, World, allows, matches, slips_of, verdict_of }

pub fn expect_as_in_model(issuer: Model, count: Int, options: Options, edit rng: random.Rng) {
  expect_world(random_world(issuer, edit rng, count, options), issuer, edit rng)
}

pub fn expect_world(world: World, issuer: Model, edit rng: random.Rng) {
  survivors = world.survivors()
  if survivors.is_empty() {
    expect infer(world.good, world.bad, world.options, world.confirmed) fails :nothing_fits
    return
  }

  findings = infer(world.good, world.bad, world.options, world.confirmed)
  expect_verdicts(world, findings, survivors, issuer, edit rng)
  expect_corrections(world, findings, survivors, issuer, edit rng)
  expect_question(world, findings, survivors)
  expect findings.doubtful() == List
    .filled_by(world.good.size, at => at)
    .filter(at => verdict_of(survivors, world.good[at]) != :valid)
  expect findings.candidates.map(each => rank(each, world)).is_sorted()

  // Doubling isn't tried modulo 3 and 9. The verdicts above show that nothing is lost by that.
  tried = survivors.filter(model => model.doubles == :neither or model.table.size is not 3 | 9)
  expect_candidates(world, findings, tried)
  expect_weights(world, findings, tried)
}

// Asks about the examples, and about numbers that are like the issuer's or that a survivor accepts.
fn expect_verdicts(
  world: World,
  findings: Findings,
  survivors: [Model],
  issuer: Model,
  edit rng: random.Rng,
) {
  var numbers = world.seen() + world.bad
  for _ in 0..40 {
    number = random_number(issuer, edit rng)
    body = number[..number.size - 1]
    if survivors[rng.below(survivors.size)].check(body) is some(check) {
      numbers.push(body + check)
    }

    numbers.push(number)
  }

  for pattern in world.patterns {
    for _ in 0..10 {
      body = random_body(pattern, edit rng)
      numbers.push(body + (survivors[rng.below(survivors.size)].check(body) else "0"))
    }
  }

  for number in numbers {
    expect findings.verdict(number) == verdict_of(survivors, number)
  }
}

// Asks about some of the examples, and about numbers that are like the issuer's.
fn expect_corrections(
  world: World,
  findings: Findings,
  survivors: [Model],
  issuer: Model,
  edit rng: random.Rng,
) {
  examples = world.seen().first_items(2) + world.bad.first_items(1)
  for number in examples + List.filled_by(3, _ => random_number(issuer, edit rng)) {
    valid = slips_of(number).filter(slip => survivors.all(model => model.accepts(slip)))
    expected = if verdict_of(survivors, number) == :valid { [] } else { valid.sorted() }
    expect findings.corrections(number) == expected
  }
}

fn expect_question(world: World, findings: Findings, survivors: [Model]) {
  if findings.question is some(question) {
    expect verdict_of(survivors, question.identifier) == :undecided
    expect matches(world.patterns, question.identifier[..question.identifier.size - 1])
    for scheme in [question.accepted_by, question.rejected_by] {
      expect world.good.count(number => not scheme.accepts(number)) <= world.options.max_mistyped
      expect not world.bad.any(number => scheme.accepts(number))
      expect world.confirmed.all(number => scheme.accepts(number))
    }
  } else {
    for length in 1..=3 {
      for body in List.filled_by(10.pow(length), n => n.zero_pad(length)) {
        check = survivors[0].check(body)
        expect survivors.all(model => model.check(body) == check)
        expect findings.candidates.all(
          each => each.scheme.check_for(body).map(it => "{it}") == check
        )
      }
    }
  }
}

// The ranking in NOTES.md, as far as the order of the options.
fn rank(candidate: Candidate, world: World) -> (Int, Int, Bool) {
  scheme = candidate.scheme
  extra_lengths = scheme.terms.size - scheme.min_digits
  costs = candidate.exceptions.map(at => {
    length = world.good[at].size
    is_in_range = scheme.min_digits <= length - 1 <= scheme.terms.size
    if is_in_range and allows(world.lengths(), length) { 10 } else { 1 }
  })

  (costs.sum() + 3 * extra_lengths, extra_lengths, scheme.terms.any(term => term.multiplier != 1))
}

fn expect_candidates(world: World, findings: Findings, survivors: [Model]) {
  var by_variation = Map<Variation, List<Model>>()
  for model in survivors {
    by_variation.get_or_insert(model.variation(), []).push(model)
  }

  expect Set.of(findings.candidates.map(each => variation_of(each.scheme)))
    == Set.of(by_variation.keys())
  expect findings.candidates.size == by_variation.size

  for candidate in findings.candidates {
    models = by_variation.get(variation_of(candidate.scheme)) else panic("it was just compared")
    fewest = models.map(model => world.good.count(number => not model.accepts(number))).min()
    expect candidate.exceptions.size == fewest

    length = candidate.scheme.terms.size
    for at, weight in candidate.weights() {
      is_certain = agree_at(models, at, length) and varies(candidate, world.seen(), at, length)
      expect weight == if is_certain { models[0].treatment(at, length)?.weight } else { none }
    }
  }
}

fn expect_weights(world: World, findings: Findings, survivors: [Model]) {
  length = findings.best().scheme.terms.size
  for at, weight in findings.weights() {
    is_certain = agree_at(survivors, at, length)
      and findings.candidates.all(each => varies(each, world.seen(), at, length))
    expect weight == if is_certain { survivors[0].treatment(at, length)?.weight } else { none }
  }
}

// What a scheme does with one digit.
data Treatment { modulus: Int, weight: Int, is_doubled: Bool }

// The position is in an identifier of this many digits, which the model may be too short to reach.
fn Model.treatment(self, position: Int, length: Int) -> Treatment? {
  is_from_left = @is_from_left and @shortest < @weights.size
  in_reading_order = if is_from_left { position } else { position + @weights.size - length }
  at = if @is_from_left { in_reading_order } else { @weights.size - 1 - in_reading_order }
  Treatment { modulus: @table.size, weight: try @weights.get(at), is_doubled: @doubles.applies(at) }
}

fn agree_at(models: [Model], position: Int, length: Int) -> Bool {
  models.all(model => model.treatment(position, length) == models[0].treatment(position, length))
}

// Whether the examples that a candidate accepts have more than one digit there. The good ones come
// first, so that its exceptions are indexes into them.
fn varies(candidate: Candidate, seen: [Text], position: Int, length: Int) -> Bool {
  var digits = Set<u8>()
  for at, number in seen {
    body = number[..number.size - 1]
    shift = if candidate.scheme.direction == :from_left { 0 } else { body.size - length }
    if not candidate.exceptions.has(at) and body.get(position + shift) is some(digit) {
      digits.add(digit)
    }
  }

  digits.size > 1
}

// All of a scheme but its offset and weights. With one length, the direction makes no difference.
data Variation { table: Text, shortest: Int, doubled: List<Bool>, is_from_left: Bool }

fn Model.variation(self) -> Variation {
  doubled = List.filled_by(@weights.size, at => @doubles.applies(at))
  Variation {
    table: @table,
    shortest: @shortest,
    doubled: if @is_from_left { doubled } else { doubled.reversed() },
    is_from_left: @is_from_left and @shortest < @weights.size,
  }
}

fn variation_of(scheme: Scheme) -> Variation {
  Variation {
    table: scheme.checks,
    shortest: scheme.min_digits,
    doubled: scheme.terms.map(term => term.multiplier == 2),
    is_from_left: scheme.direction == :from_left,
  }
}
