// Finds an identifier that separates two schemes.

import ./formats { Format }
import ./identifier { Digit, Identifier }
import ./scheme { Scheme }

// Find out if the identifier is good, and add it to the confirmed examples or to the bad ones. If
// it's bad, it's better still to confirm the same digits with their real check.
pub type Question {
  pub readonly identifier: Text,
  pub readonly accepted_by: Scheme,
  pub readonly rejected_by: Scheme,
}
  claim @accepted_by.accepts(@identifier) and not @rejected_by.accepts(@identifier)

internal spec fn Question.is_about(self, a: Scheme, b: Scheme) -> Bool {
  (@accepted_by == a and @rejected_by == b) or (@accepted_by == b and @rejected_by == a)
}

// Returns none if the schemes accept the same identifiers. Otherwise it changes as few digits as it
// can in one of the examples, so that the question is likely to be about a number that could exist.
// The schemes must have the same formats, as those of one search do.
internal fn between(first: Scheme, second: Scheme, examples: [Identifier]) -> Question? {
  claim if result is some(asked) { asked.is_about(first, second) }

  digits = dispute_near(first, second, examples) else try dispute_from_zeros(first, second)
  ask(first, second, digits)
}

// Whether the schemes give the same checks throughout one of their formats, or everywhere if they
// have none.
internal fn agree(first: Scheme, second: Scheme, within: Format?) -> Bool {
  claim if result { agree_within(first, second, within) }

  if within is some(format) { return agree_in(first, second, format) }
  lengths(first, second).all(length => agree_in(first, second, Format.of_length(length)))
}

fn agree_in(first: Scheme, second: Scheme, format: Format) -> Bool {
  claim if result { agree_within(first, second, format) }

  dispute_in(first, second, format.lowest(), format) is none
}

internal spec fn agree_within(first: Scheme, second: Scheme, within: Format?) -> Bool {
  every digits: List<Digit> {
    if digits.size >= 1 and (within is not some(format) or format.matches_spec(digits)) {
      first.formula_check(digits) == second.formula_check(digits)
    }
  }
}

// The lengths that either scheme takes and any between them, longest first.
fn lengths(first: Scheme, second: Scheme) -> List<Int> {
  claim every length: Int {
    if length >= 1 and (first.takes(length) or second.takes(length)) { result.has(length) }
  }

  shortest = max(1, min(first.min_digits, second.min_digits))
  longest = max(first.terms.size, second.terms.size)
  all = List.filled_by(longest - shortest + 1, at => longest - at)
  prove every length in shortest..=longest { all[longest - length] == length }
  all
}

fn formats_of(scheme: Scheme, length: Int) -> List<Format> {
  stated = scheme.formats else return [Format.of_length(length)]
  stated.value.filter(format => format.places.size == length)
}

// Returns none if the schemes agree on every identifier that's as long as some example.
fn dispute_near(first: Scheme, second: Scheme, examples: [Identifier]) -> List<Digit>? {
  // The schemes may differ on whether an example is mistyped, but a new number says more.
  var repeated: List<Digit>? = none
  for length in lengths(first, second) {
    near = examples.filter(example => example.digits.size == length).map(example => example.digits)
    var formats = formats_of(first, length), tried = Set<List<Digit?>>(), known = Set<List<Digit>>()
    for digits in near {
      if not tried.add(usable_digits(digits, formats)) { continue }
      found = nearest_dispute(first, second, digits, edit formats) else break

      // Many pairs of schemes have no dispute, so this isn't filled until it's needed.
      if known.is_empty() { known.extend(near) }
      if not known.has(found) { return found }
      if repeated is none { repeated = found }
    }
  }

  repeated
}

// Leaves a gap for each digit that no format allows at its place. Those must change whatever they
// are, so examples that differ only in them have the same nearest disputes.
fn usable_digits(digits: [Digit], formats: [Format]) -> List<Digit?> {
  List.filled_by(digits.size, at => {
    if formats.any(format => format.places[at][digits[at]]) { digits[at] } else { none }
  })
}

fn dispute_from_zeros(first: Scheme, second: Scheme) -> List<Digit>? {
  for length in lengths(first, second) {
    var formats = formats_of(first, length)
    zeros = List.filled(length, Digit(0))
    if nearest_dispute(first, second, zeros, edit formats) is some(found) { return found }
  }

  none
}

fn ask(first: Scheme, second: Scheme, digits: [Digit]) -> Question {
  claim result.is_about(first, second)

  check = first.check_of(digits) else second.check_of(digits) else panic("their checks differ")
  text = Identifier { digits, check }.text()
  (accepted_by, rejected_by) = if first.accepts(text) { (first, second) } else { (second, first) }
  if not accepted_by.accepts(text) or rejected_by.accepts(text) { panic("they don't disagree") }
  Question { identifier: text, accepted_by, rejected_by }
}

// Returns matching digits to which the schemes give different checks, with the fewest changes from
// `start`. It drops each format in which they turn out to agree, so that none is searched twice.
fn nearest_dispute(
  first: Scheme,
  second: Scheme,
  start: [Digit],
  edit formats: List<Format>,
) -> List<Digit>? {
  var best: Prefix? = none
  formats.sort_by_int(format => format.distance(start))
  formats.retain(format => {
    if best is some(known) and known.changes <= format.distance(start) { return true }
    found = dispute_in(first, second, start, format) else return false
    if best is not some(known) or found.changes < known.changes { best = found }
    true
  })

  best?.digits
}

// Some leading digits, and how many of them differ from the digits that the search started from.
data Prefix { digits: List<Digit>, changes: Int }

// Finds the nearest dispute in one format. All that matters about a prefix is its two remainders,
// so only the best is kept for each pair.
fn dispute_in(first: Scheme, second: Scheme, start: [Digit], format: Format) -> Prefix? {
  require start.size == format.places.size
  claim if result is none { agree_within(first, second, format) }

  length = start.size
  var fixed = Prefix { digits: format.prefix, changes: 0 }
  var sums = (Int(first.offset), Int(second.offset))
  for at, digit in format.prefix {
    invariant every digits: List<Digit> {
      if format.matches_spec(digits) { sums == remainders_of(first, second, digits, at) }
    }

    sums = (advance(first, sums.0, length, at, digit), advance(second, sums.1, length, at, digit))
    if digit != start[at] { fixed.changes += 1 }
  }

  var prefixes = Map<(Int, Int), Prefix>()
  prefixes[sums] = fixed
  for at in format.prefix.size..length {
    invariant every digits: List<Digit> {
      if format.matches_spec(digits) { prefixes.has(remainders_of(first, second, digits, at)) }
    }

    var longer = Map<(Int, Int), Prefix>()
    for (a, b), prefix in prefixes {
      invariant every digits: List<Digit> {
        if format.matches_spec(digits) and not _rest.has(remainders_of(first, second, digits, at)) {
          longer.has(remainders_of(first, second, digits, at + 1))
        }
      }

      spec before = longer
      for value, is_allowed in format.places[at] {
        invariant every key: (Int, Int) {
          if before.has(key) { longer.has(key) }
        }

        invariant every digits: List<Digit> {
          if format.matches_spec(digits)
              and remainders_of(first, second, digits, at) == (a, b)
              and digits[at] < value {
            longer.has(remainders_of(first, second, digits, at + 1))
          }
        }

        if not is_allowed { continue }
        digit = Digit(value)
        remainders = (advance(first, a, length, at, digit), advance(second, b, length, at, digit))
        changes = prefix.changes + if digit == start[at] { 0 } else { 1 }
        if longer.get(remainders) is some(known) and known.changes <= changes { continue }
        longer[remainders] = Prefix { digits: prefix.digits + [digit], changes }
      }
    }

    prefixes = longer
  }

  prefixes.retain(((a, b), _) => check_at(first, a, length) != check_at(second, b, length))
  try prefixes.values().min_by(each => each.changes)
}

spec fn remainders_of(first: Scheme, second: Scheme, digits: [Digit], count: Int) -> (Int, Int) {
  (remainder_of(first, digits, count), remainder_of(second, digits, count))
}

// What `advance` makes of the offset and the first `count` digits.
spec fn remainder_of(scheme: Scheme, digits: [Digit], count: Int) -> Int {
  claim 0 <= result < 36

  if count <= 0 or not scheme.takes(digits.size) { return scheme.offset }
  (scheme.offset + scheme.weighted_sum(digits, count)) % scheme.checks.size
}

fn check_at(scheme: Scheme, remainder: Int, length: Int) -> u8? {
  if scheme.first_term(length) is none { none } else { scheme.check_at(remainder) }
}

// Adds one digit to a remainder. A scheme that doesn't take this length has nothing to add.
fn advance(scheme: Scheme, remainder: Int, length: Int, at: Int, digit: Digit) -> Int {
  claim every digits: List<Digit> {
    if digits.size == length
        and digits.get(at) == digit
        and remainder == remainder_of(scheme, digits, at) {
      result == remainder_of(scheme, digits, at + 1)
    }
  }

  first = scheme.first_term(length) else return remainder
  (remainder + scheme.terms[first + at].value(digit)) % scheme.modulus()
}
