import random
import ./formats { Format, Formats }
import ./scheme { Remainder, Term }

fn random_scheme(edit rng: random.Rng) -> Scheme {
  tables = ["01", "0123456789", "0123456789-", "01234567890", "0123456789X", "0000000001"]
  terms = List.filled_by(rng.between(1, 2), _ => {
    Term { weight: Remainder(rng.below(2)), multiplier: if rng.chance(0.2) { 2 } else { 1 } }
  })

  Scheme {
    terms,
    offset: Remainder(rng.below(2)),
    checks: tables[rng.below(tables.size)],
    direction: if rng.chance(0.5) { :from_left } else { :from_right },
    min_digits: rng.between(1, terms.size),
  }
}

test "there's a question exactly when some digits get different checks" (seed: u32) {
  var rng = random.new(seed)
  bodies = List.filled_by(10, n => "{n}") + List.filled_by(100, n => n.zero_pad(2))
  for _ in 0..20 {
    first = random_scheme(edit rng)
    second = random_scheme(edit rng)
    differ = bodies.any(body => first.check_for(body) != second.check_for(body))
    expect (between(first, second, []) is not none) == differ
  }
}

fn plain(weights: [u8]) -> Scheme {
  Scheme {
    terms: weights.map(weight => Term { weight }),
    checks: "0123456789",
    min_digits: weights.size,
  }
}

fn ask_near(examples: [Str]) -> Text? {
  numbers = examples.filter_map(text => identifier.parse(text))
  between(plain([1, 1, 1]), plain([6, 1, 1]), numbers).map(question => question.identifier)
}

test "the question is a small change to an example" { expect ask_near(["4565"]) == "1562" }

test "the question isn't one of the examples" {
  expect ask_near(["1562", "4565", "4004"]) == "1001"
}

fn differences(a: Str, b: Str) -> Int {
  List.filled_by(b.size, at => at).count(at => a[at] != b[at])
}

// The schemes are nearly alike, since very different ones disagree about almost every number.
test "a question changes as few digits as any would, modulo 10 and 11" (seed: u32) {
  var rng = random.new(seed)
  tables = ["0123456789", "0123456789-", "01234567890", "0123456789X", "51234567890"]
  terms = List.filled_by(3, _ => {
    Term { weight: Remainder(rng.below(10)), multiplier: if rng.chance(0.3) { 2 } else { 1 } }
  })

  first = Scheme { terms, checks: tables[rng.below(5)], min_digits: 3 }
  var second = copy first
  if rng.chance(0.5) { second.checks = tables[rng.below(5)] }
  if rng.chance(0.5) { second.terms[rng.below(3)].weight = Remainder(rng.below(10)) }

  start = rng.below(1000).zero_pad(3)
  example = identifier.parse("{start}0") else panic("it's all digits")
  fewest = List
    .filled_by(1000, n => n.zero_pad(3))
    .filter(body => first.check_for(body) != second.check_for(body))
    .map(body => differences(body, start))
    .min()
  expect between(first, second, [example]).map(asked => differences(asked.identifier, start))
    == fewest
}

// The bodies that the schemes disagree about, and that differ least from this one.
fn nearest_disputes(first: Scheme, second: Scheme, body: Str) -> List<Text> {
  disputed = List
    .filled_by(10.pow(body.size), n => n.zero_pad(body.size))
    .filter(other => first.check_for(other) != second.check_for(other))
  fewest = disputed.map(other => differences(other, body)).min()
  disputed.filter(other => differences(other, body) == fewest)
}

test "a question is a smallest change to an example of any length, and is new if it can be" (
  seed: u32,
) {
  var rng = random.new(seed)
  for _ in 0..20 {
    (first, second) = (random_scheme(edit rng), random_scheme(edit rng))
    bodies =
      List.filled_by(rng.between(1, 3), _ => "{rng.below(if rng.chance(0.5) { 10 } else { 100 })}")
    choices =
      bodies.map(body => nearest_disputes(first, second, body)).filter(each => not each.is_empty())
    if choices.is_empty() { continue }

    examples = bodies.filter_map(body => identifier.parse("{body}0"))
    question = between(first, second, examples) else panic("they disagree")
    asked = question.identifier[..question.identifier.size - 1]
    expect choices.any(each => each.has(asked))
    if choices.any(each => each.all(body => not bodies.has(body))) { expect not bodies.has(asked) }
  }
}

fn random_format(edit rng: random.Rng, width: Int) -> Format {
  places = ["#", "#", "0", "3", "8", "[05]", "[1-3]", "[468]"]
  Format(List.filled_by(width, _ => "{places[rng.below(places.size)]}").join("") + "?")
}

test "with formats, a question is a smallest change that matches one of them" (seed: u32) {
  var rng = random.new(seed)
  terms = List.filled_by(3, _ => Term { weight: Remainder(rng.below(10)) })
  formats = Frozen.of(List.filled_by(rng.between(1, 6), _ => random_format(edit rng, 3)))
  first = Scheme { terms, checks: "01234567890", min_digits: 3, formats }
  var second = copy first
  second.terms[rng.below(3)].weight = Remainder(rng.below(10))

  start = rng.below(1000).zero_pad(3)
  example = identifier.parse("{start}0") else panic("it's all digits")
  nearest = nearest_disputes(first, second, start)
  match between(first, second, [example]) {
    some(question) => expect nearest.has("{question.identifier[..3]}")
    none => expect nearest.is_empty()
  }
}

test "a question about a length that no example has starts from zeros, as far as they match" {
  formats: Formats = Frozen.of([Format("#?"), Format("[37]##?")])
  first = Scheme { ..plain([1, 1, 1]), min_digits: 1, formats }
  second = Scheme { ..plain([1, 2, 1]), min_digits: 1, formats }
  expect between(first, second, [])?.identifier == "3104"
}
