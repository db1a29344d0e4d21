// What a caller may say about the search.

import ./formats { Format, Formats, matches_any, matches_any_spec }
import ./identifier { Digit, Identifier }
import ./scheme { CheckTable, DigitCounts, Modulus, Scheme, is_stated_count, is_stated_count_spec }
import ./variations { Fold }

// How many characters an identifier has, counting its check and none that are ignored.
pub type Length = Size where it >= 2

pub data Options {
  // How many of the good examples may be wrong. One that's listed twice counts twice.
  max_mistyped: Size = 0,
  // Each is tried with the usual ways to write its remainders.
  moduli: List<Modulus> = [2, 3, 4, 5, 6, 7, 8, 9, 10, 11, 12, 13],
  // More ways to write remainders. Each brings its own modulus, which is its size.
  check_tables: List<CheckTable> = [],
  // Tried as well as no folding. These two are Luhn's doubling, of odd or of even positions.
  folds: List<Fold> = [[2, 1], [1, 2]],
  // Limits the work of one call, which fails with TooHard if it needs more.
  max_steps: Size = 10_000_000_000,
  // The only lengths that exist, in any order. With none, they're worked out from the examples.
  lengths: List<Length> = [],
  // Every number that exists matches one of these. They state the lengths too.
  formats: List<Format> = [],
}

// The formats without repeats, or none if there aren't any.
internal fn Options.stated_formats(self) -> Formats? {
  claim (result is none) == @formats.is_empty()
  claim if result is some(distinct) {
    every format: Format { distinct.value.has(format) == @formats.has(format) }
  }

  if @formats.is_empty() { none } else { Frozen.of(Set.of(@formats).keys()) }
}

// Empty if neither lengths nor formats are stated.
fn Options.stated_lengths(self) -> List<Length> {
  if @formats.is_empty() { return copy @lengths }
  @formats.map(format => Length(format.places.size + 1))
}

// Whether lengths and formats are both stated, and the lengths aren't just those of the formats.
internal fn Options.lengths_differ(self) -> Bool {
  claim result == @lengths_differ_spec()

  not @lengths.is_empty() and Set.of(@lengths) != Set.of(@stated_lengths())
}

internal spec fn Options.lengths_differ_spec(self) -> Bool {
  not @lengths.is_empty()
    and not @formats.is_empty()
    and ((any length in @lengths {
      every format in @formats { format.places.size + 1 != length }
    })
      or any format in @formats {
        every length in @lengths { format.places.size + 1 != length }
      })
}

// The stated lengths without their checks, or none if there aren't any.
internal fn Options.digit_counts(self) -> DigitCounts? {
  claim (result is none) == (@lengths.is_empty() and @formats.is_empty())
  claim if result is some(counts) {
    every digit_count: Int {
      is_stated_count_spec(digit_count, counts)
        == if @formats.is_empty() {
          any length in @lengths { length == digit_count + 1 }
        } else {
          any format in @formats { format.places.size == digit_count }
        }
    }
  }

  claim if result is some(counts) {
    every j in 0..counts.size {
      every i in 0..j { counts[i] < counts[j] }
    }
  }

  DigitCounts.of(Set.of(@stated_lengths().map(length => Size(length - 1))).keys().sorted())
}

// If lengths are stated, the scheme takes each of them and no other. If formats are, it takes each
// number that matches one, and no other.
internal spec fn Options.are_kept_by(self, scheme: Scheme) -> Bool {
  (@lengths.is_empty() or every digit_count: Int {
    scheme.takes(digit_count) == any length in @lengths { length == digit_count + 1 }
  })
    and (@formats.is_empty() or every digits: List<Digit> {
      (scheme.takes(digits.size) and matches_any_spec(digits, scheme.formats))
        == any format in @formats { format.matches_spec(digits) }
    })
}

// A scheme keeps the options if it has their counts and formats, and a range that spans the counts.
internal proof fn takes_what_is_stated(scheme: Scheme, options: Options) {
  require not options.lengths_differ_spec()
  require scheme.digit_counts == options.digit_counts(), scheme.formats == options.stated_formats()
  require if scheme.digit_counts is some(counts) {
    scheme.min_digits == counts[0] and scheme.terms.size == counts[counts.size - 1]
  }

  claim options.are_kept_by(scheme)
}

// Whether the number has a stated length and a stated format, as far as any are stated.
internal fn is_stated(number: Identifier, counts: DigitCounts?, formats: Formats?) -> Bool {
  claim never panics
  claim result == is_stated_spec(number, counts, formats)

  is_stated_count(number.digits.size, counts) and matches_any(number.digits, formats)
}

internal spec fn is_stated_spec(
  number: Identifier,
  counts: DigitCounts?,
  formats: Formats?,
) -> Bool {
  is_stated_count_spec(number.digits.size, counts) and matches_any_spec(number.digits, formats)
}
