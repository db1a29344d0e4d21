// What a caller may say about the search.

import ./formats { Format, Formats, is_matched }
import ./identifier { Digit }
import ./scheme { CheckTable, DigitCounts, Modulus, Scheme }
import ./variations { Fold }

// How many characters an identifier has, counting its check and none that are ignored.
pub type Length = Size where it >= 2

pub data Options {
  // How many of the good examples may be wrong. One that's listed twice counts twice.
  max_mistyped: Size = 0,
  // Each is tried with the usual ways to write its remainders.
  moduli: List<Modulus> = [2, 3, 4, 5, 6, 7, 8, 9, 10, 11, 12, 13],
  // More ways to write remainders. Each brings its own modulus, which is its size.
  check_tables: List<CheckTable> = [],
  // Tried as well as no folding. These two are Luhn's doubling, of odd or of even positions.
  folds: List<Fold> = [[2, 1], [1, 2]],
  // Limits the work of one call, which fails with TooHard if it needs more.
  max_steps: Size = 10_000_000_000,
  // The only lengths that exist, in any order. With none, they're worked out from the examples.
  lengths: List<Length> = [],
  // Every number that exists matches one of these. They state the lengths too.
  formats: List<Format> = [],
}

// The formats without repeats, or none if there aren't any.
internal fn Options.stated_formats(self) -> Formats? {
  claim every digits: List<Digit> { is_matched(digits, result) == @allows(digits) }

  if @formats.is_empty() { none } else { Frozen.of(Set.of(@formats).keys()) }
}

internal spec fn Options.allows(self, digits: [Digit]) -> Bool {
  @formats.is_empty() or any format in @formats { format.allows(digits) }
}

// Empty if neither lengths nor formats are stated.
internal fn Options.stated_lengths(self) -> List<Length> {
  if @formats.is_empty() { return copy @lengths }
  @formats.map(format => Length(format.places.size + 1))
}

// Whether lengths and formats are both stated, and the lengths aren't just those of the formats.
internal fn Options.lengths_differ(self) -> Bool {
  not @lengths.is_empty() and Set.of(@lengths) != Set.of(@stated_lengths())
}

// The stated lengths without their checks, or none if there aren't any.
internal fn Options.digit_counts(self) -> DigitCounts? {
  spec lengths = @stated_lengths()

  claim (result is none) == lengths.is_empty()
  claim if result is some(counts) {
    (every length in lengths {
      any count in counts { count + 1 == length }
    })
      and (every count in counts {
        any length in lengths { count + 1 == length }
      })
      and every j in 0..counts.size {
        every i in 0..j { counts[i] < counts[j] }
      }
  }

  DigitCounts.of(Set.of(@stated_lengths().map(length => Size(length - 1))).keys().sorted())
}

// If lengths are stated, the scheme takes each of them and no other.
internal spec fn Options.has_lengths_of(self, scheme: Scheme) -> Bool {
  @lengths.is_empty() or every digit_count: Int {
    scheme.takes(digit_count) == any length in @lengths { length == digit_count + 1 }
  }
}
