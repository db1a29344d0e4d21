// What a caller may say about the search.

import ./formats { Format, Formats, matches_any_spec }
import ./identifier { Digit }
import ./scheme { CheckTable, DigitCounts, Modulus, Scheme, is_stated_count_spec }
import ./variations { Fold }

// How many characters an identifier has, counting its check and none that are ignored.
pub type Length = Size where it >= 2

pub data Options {
  // How many of the good examples may be wrong. One that's listed twice counts twice.
  max_mistyped: Size = 0,
  // Each is tried with the usual ways to write its remainders.
  moduli: List<Modulus> = [2, 3, 4, 5, 6, 7, 8, 9, 10, 11, 12, 13],
  // More ways to write remainders. Each brings its own modulus, which is its size.
  check_tables: List<CheckTable> = [],
  // Tried as well as no folding. These two are Luhn's doubling, of odd or of even positions.
  folds: List<Fold> = [[2, 1], [1, 2]],
  // Limits the work of one call, which fails with TooHard if it needs more.
  max_steps: Size = 10_000_000_000,
  // The only lengths that exist, in any order. With none, they're worked out from the examples.
  lengths: List<Length> = [],
  // Every number that exists matches one of these. They state the lengths too.
  formats: List<Format> = [],
}

// The formats without repeats, or none if there aren't any.
internal fn Options.stated_formats(self) -> Formats? {
  claim every digits: List<Digit> { matches_any_spec(digits, result) == @allows(digits) }

  if @formats.is_empty() { none } else { Frozen.of(Set.of(@formats).keys()) }
}

internal spec fn Options.allows(self, digits: [Digit]) -> Bool {
  @formats.is_empty() or any format in @formats { format.matches_spec(digits) }
}

// Empty if neither lengths nor formats are stated.
internal fn Options.stated_lengths(self) -> List<Length> {
  if @formats.is_empty() { return copy @lengths }
  @formats.map(format => Length(format.places.size + 1))
}

// Whether that many digits and a check make a stated length.
internal spec fn Options.has_count(self, digit_count: Int) -> Bool {
  if @formats.is_empty() {
    return any length in @lengths { length == digit_count + 1 }
  }

  any format in @formats { format.places.size == digit_count }
}

// Whether lengths and formats are both stated, and the lengths aren't just those of the formats.
internal fn Options.lengths_differ(self) -> Bool {
  claim result == @lengths_differ_spec()

  not @lengths.is_empty() and Set.of(@lengths) != Set.of(@stated_lengths())
}

internal spec fn Options.lengths_differ_spec(self) -> Bool {
  not @lengths.is_empty()
    and not @formats.is_empty()
    and ((any length in @lengths {
      every format in @formats { format.places.size + 1 != length }
    })
      or any format in @formats {
        every length in @lengths { format.places.size + 1 != length }
      })
}

// The stated lengths without their checks, or none if there aren't any.
internal fn Options.digit_counts(self) -> DigitCounts? {
  claim (result is none) == (@lengths.is_empty() and @formats.is_empty())
  claim if result is some(counts) {
    (every digit_count: Int {
      is_stated_count_spec(digit_count, counts) == @has_count(digit_count)
    })
      and every j in 0..counts.size {
        every i in 0..j { counts[i] < counts[j] }
      }
  }

  DigitCounts.of(Set.of(@stated_lengths().map(length => Size(length - 1))).keys().sorted())
}

// If lengths are stated, the scheme takes each of them and no other.
internal spec fn Options.has_lengths_of(self, scheme: Scheme) -> Bool {
  @lengths.is_empty() or every digit_count: Int {
    scheme.takes(digit_count) == any length in @lengths { length == digit_count + 1 }
  }
}

// If formats are stated, the scheme takes each number that matches one, and no other.
internal spec fn Options.has_formats_of(self, scheme: Scheme) -> Bool {
  @formats.is_empty() or every digits: List<Digit> {
    (scheme.takes(digits.size) and matches_any_spec(digits, scheme.formats))
      == any format in @formats { format.matches_spec(digits) }
  }
}

// The scheme goes by the formats and their lengths, or else by the lengths.
internal spec fn Options.are_kept_by(self, scheme: Scheme) -> Bool {
  (every digits: List<Digit> { matches_any_spec(digits, scheme.formats) == @allows(digits) })
    and ((@lengths.is_empty() and @formats.is_empty())
      or every digit_count: Int { scheme.takes(digit_count) == @has_count(digit_count) })
}

internal proof fn takes_what_is_stated(scheme: Scheme, options: Options) {
  require options.are_kept_by(scheme), not options.lengths_differ_spec()
  claim options.has_lengths_of(scheme) and options.has_formats_of(scheme)
}
