// One check digit formula, which can be used as a validator.

import json { Json }
import ./formats { Formats, matches_any, matches_any_spec }
import ./identifier {
  Digit, Identifier, are_digits, body_of, check_in, digits_in, is_check, is_identifier, symbols_in,
}

// A check is one of 10 digits and 26 letters, so it can't tell more remainders apart than that.
pub type Modulus = Int where 2 <= it <= 36
pub type Remainder = u8 where it < 36
pub type Multiplier = u8 where 1 <= it <= 9

// The check that is written for each remainder, so its size is the modulus. ISBN-10 has
// "0123456789X". A "-" marks a remainder whose numbers are never issued.
pub type CheckTable = Text
  where 2 <= it.size <= 36 and it.bytes.all(symbol => symbol == never_issued or is_check(symbol))

pub const never_issued: u8 = '-'

// The end from which weights are handed out to the digits. It only matters if lengths differ.
pub type Direction = from_right | from_left

// What a position adds to the sum: weight × fold(multiplier × digit), where folding a product adds
// up its digits. A multiplier of 1 leaves the digit as it is.
pub data Term { weight: Remainder, multiplier: Multiplier = 1 }

// The numbers of digits that may come before the check, fewest first.
pub type DigitCounts = List<Size> where it.size >= 1

// The check is checks[(offset + the sum of the terms) mod checks.size]. The terms are in reading
// order, and an identifier has from min_digits to terms.size digits before its check.
pub data Scheme {
  terms: List<Term>,
  offset: Remainder = 0,
  checks: CheckTable,
  direction: Direction = :from_right,
  min_digits: Size,
  // If lengths were stated, it takes just these out of that range.
  digit_counts: DigitCounts? = none,
  // If formats were stated, it takes just the numbers that match one of them.
  formats: Formats? = none,
}

pub Scheme is Json

pub fn Scheme.modulus(self) -> Modulus { @checks.size }

// Text that isn't an identifier is rejected.
pub fn Scheme.accepts(self, text: Str) -> Bool {
  claim never panics
  claim result == @accepts_spec(text)

  number = identifier.parse(text) else return false
  @check_of(number.digits) == number.check
}

// Returns the check to put after these digits, or none if the scheme issues no such number.
pub fn Scheme.check_for(self, digits: Str) -> Char? {
  spec symbols = symbols_in(digits)

  claim every check: Char {
    (result == check) == (are_digits(symbols) and @gives(digits_in(symbols), Int(check)))
  }

  Char(try @check_of(try identifier.parse_digits(digits)))
}

// Writes the formula, such as "(-d0 - 3×d1 - d2) mod 10, for 3 digits".
pub Scheme is Shown {
  fn text(self) -> Text {
    var text = "({@sum_text()}) mod {@modulus()}"
    for remainder, check in @checks.bytes {
      if check == never_issued {
        text.add(", {remainder} never issued")
      } else if "{Char(check)}" != "{remainder}" {
        text.add(", {remainder} written as {Char(check)}")
      }
    }

    if @min_digits == @terms.size {
      text.add(", for {@terms.size.with_noun("digit", "digits")}")
    } else {
      side = if @direction == :from_right { "right" } else { "left" }
      text.add(", for {@counts_text()} digits aligned {side}")
    }

    stated = @formats else return text
    "{text}, matching {stated.value.map(format => "{format}").join(" or ")}"
  }
}

// Writes "12 to 15" for a range, and "12, 15 or 18" for stated lengths.
fn Scheme.counts_text(self) -> Text {
  counts = @digit_counts else return "{@min_digits} to {@terms.size}"
  var text = "{counts[0]}"
  for at in 1..counts.size {
    text.add(if at == counts.size - 1 { " or {counts[at]}" } else { ", {counts[at]}" })
  }

  text
}

// Many formulas take the sum away from the modulus, so that EAN's weights of 1 and 3 are found as 9
// and 7. Subtracting the terms shows the familiar numbers, and is chosen if it makes them smaller.
fn Scheme.sum_text(self) -> Text {
  added = @terms.map(term => Int(term.weight) % @modulus())
  subtracted = added.map(weight => (-weight).floor_mod(@modulus()))
  is_subtracted = subtracted.sum() < added.sum()

  var parts = List<Text>()
  for at, weight in if is_subtracted { subtracted } else { added } {
    multiplier = @terms[at].multiplier
    digit = if multiplier == 1 { "d{at}" } else { "fold({multiplier}×d{at})" }
    if weight == 1 { parts.push(digit) } else if weight > 1 { parts.push("{weight}×{digit}") }
  }

  sign = if is_subtracted { " - " } else { " + " }
  if @offset != 0 or parts.is_empty() { return (["{@offset}"] + parts).join(sign) }
  if is_subtracted { "-{parts.join(sign)}" } else { parts.join(sign) }
}

internal fn Scheme.check_of(self, digits: [Digit]) -> u8? {
  claim if @takes(digits.size) and matches_any_spec(digits, @formats) {
    @checks[(@offset + @weighted_sum(digits, digits.size)) % @checks.size]
        == (result else never_issued)
      and result != never_issued
  } else {
    result is none
  }

  first = try @first_term(digits.size)
  if not matches_any(digits, @formats) { return none }

  var sum = Int(@offset)
  for at, digit in digits {
    invariant sum == @offset + @weighted_sum(digits, at)

    sum += @terms[first + at].value(digit)
  }

  @check_at(sum % @modulus())
}

internal fn Scheme.check_at(self, remainder: Int) -> u8? {
  if @checks[remainder] == never_issued { none } else { @checks[remainder] }
}

// Returns the term that goes with the first of this many digits, or none for a wrong length.
internal fn Scheme.first_term(self, digit_count: Int) -> Int? {
  if not (@min_digits <= digit_count <= @terms.size) { return none }
  if not is_stated_count(digit_count, @digit_counts) { return none }
  @direction.skipped(@terms.size, digit_count)
}

// Any count is allowed if none were stated.
internal fn is_stated_count(digit_count: Int, stated: DigitCounts?) -> Bool {
  claim result == is_stated_count_spec(digit_count, stated)

  counts = stated else return true
  counts.any(count => count == digit_count)
}

internal spec fn is_stated_count_spec(digit_count: Int, stated: DigitCounts?) -> Bool {
  match stated {
    some(counts) => any count in counts { count == digit_count }
    none => true
  }
}

// Returns the digit that goes with this term, or none if the identifier is too short to reach it.
internal fn Scheme.digit_at(self, number: Identifier, position: Int) -> Digit? {
  claim if result is some(digit) {
    any at, each in number.digits {
      each == digit and @position_of(at, number.digits.size) == position
    }
  }

  try number.digits.get(position - @direction.skipped(@terms.size, number.digits.size))
}

// How many of the leading positions are left empty by an identifier that is shorter than the width.
internal fn Direction.skipped(self, width: Int, digit_count: Int) -> Int {
  match self {
    :from_right => width - digit_count
    :from_left => 0
  }
}

internal fn Term.value(self, digit: Digit) -> Int { Int(@weight) * fold(@multiplier, digit) }

internal fn fold(multiplier: Multiplier, digit: Digit) -> u8 {
  product = multiplier * digit
  product / 10 + product % 10
}

internal spec fn Scheme.takes(self, digit_count: Int) -> Bool {
  @min_digits <= digit_count <= @terms.size and is_stated_count_spec(digit_count, @digit_counts)
}

// Whether the formula gives these digits this check.
internal spec fn Scheme.gives(self, digits: [Digit], check: Int) -> Bool {
  @takes(digits.size)
    and matches_any_spec(digits, @formats)
    and @checks[(@offset + @weighted_sum(digits, digits.size)) % @checks.size] == check
    and check != never_issued
}

// The check that the formula alone gives, whatever the formats say.
internal spec fn Scheme.formula_check(self, digits: [Digit]) -> Int {
  if not @takes(digits.size) { return never_issued }
  @checks[(@offset + @weighted_sum(digits, digits.size)) % @checks.size]
}

// Their formulas agree on all the digits that match these formats.
internal spec fn Scheme.acts_like(self, other: Scheme, formats: Formats?) -> Bool {
  every digits: List<Digit> {
    if digits.size >= 1 and matches_any_spec(digits, formats) {
      @formula_check(digits) == other.formula_check(digits)
    }
  }
}

internal spec fn Scheme.accepts_spec(self, text: [u8]) -> Bool {
  is_identifier(text) and @gives(digits_in(body_of(text)), check_in(text))
}

// It accepts none of the bad examples, and enough of the good ones.
pub spec fn Scheme.fits(self, good: [Text], bad: [Text], max_mistyped: Int) -> Bool {
  good.count(text => not @accepts_spec(text)) <= max_mistyped
    and every text in bad { not @accepts_spec(text) }
}

pub spec fn Scheme.accepts_all(self, confirmed: [Text]) -> Bool {
  every text in confirmed { @accepts_spec(text) }
}

internal spec fn Scheme.passes(self, number: Identifier) -> Bool {
  @gives(number.digits, number.check)
}

internal spec fn Scheme.misses(self, numbers: [Identifier]) -> Int {
  numbers.count(number => not @passes(number))
}

// They have the same variation, and the same weights apart from those at these positions.
internal spec fn Scheme.agrees_with(self, other: Scheme, apart_from: [Int]) -> Bool {
  @checks == other.checks
    and @direction == other.direction
    and @min_digits == other.min_digits
    and @digit_counts == other.digit_counts
    and @formats == other.formats
    and @terms.size == other.terms.size
    and every at in 0..@terms.size {
      @terms[at].multiplier == other.terms[at].multiplier
        and (apart_from.has(at) or @terms[at].weight == other.terms[at].weight)
    }
}

// The term for a position in an identifier of this many digits, if the scheme reaches that far.
pub spec fn Scheme.term_at(self, position: Int, digit_count: Int) -> Term? {
  try @terms.get(@position_of(position, digit_count))
}

// What the first `count` digits add to the sum. It shares nothing with the code that it checks.
internal spec fn Scheme.weighted_sum(self, digits: [Digit], count: Int) -> Int {
  claim result >= 0

  if count <= 0 { return 0 }
  at = count - 1
  term = @terms.get(@position_of(at, digits.size)) else return 0
  product = Int(term.multiplier) * Int(digits.get(at) else 0)
  @weighted_sum(digits, at) + Int(term.weight) * (product - 9 * (product / 10))
}

spec fn Scheme.position_of(self, at: Int, digit_count: Int) -> Int {
  if @direction == :from_left { at } else { @terms.size - (digit_count - at) }
}
