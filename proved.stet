// What a user who goes by the findings can rely on, whichever formula is the real one.

import ./checkdigit { Findings, Options, Scheme, infer, is_tried }
import ./identifier
import ./slips { is_slip }

// No real number is called invalid, and no wrong one valid.
pub proof fn verdict_never_contradicts(
  real: Scheme,
  good: [Text],
  bad: [Text],
  options: Options,
  confirmed: [Text],
  text: Str,
) {
  require is_tried(real, good + confirmed, options)
  require real.fits(good, bad, options.max_mistyped), real.accepts_all(confirmed)
  claim if infer(good, bad, options, confirmed) returns findings {
    if findings.verdict(text) returns verdict {
      verdict == :undecided or (verdict == :valid) == real.accepts(text)
    }
  }
}

// A weight that's called certain is the real one.
pub proof fn certain_weight_is_real(
  real: Scheme,
  good: [Text],
  bad: [Text],
  options: Options,
  confirmed: [Text],
) {
  require is_tried(real, good + confirmed, options)
  require real.fits(good, bad, options.max_mistyped), real.accepts_all(confirmed)
  claim if infer(good, bad, options, confirmed) returns findings {
    if findings.weights() returns weights {
      every at, weight in weights {
        if weight is some(certain) {
          real.term_at(at, weights.size) is some(term) and term.weight == certain
        }
      }
    }
  }
}

// Nobody is sent to look up a number that the examples already settle.
pub proof fn question_is_undecided(good: [Text], bad: [Text], options: Options, confirmed: [Text]) {
  claim if infer(good, bad, options, confirmed) returns findings {
    if findings.question is some(question) {
      if findings.verdict(question.identifier) returns verdict { verdict == :undecided }
    }
  }
}

// When no question is left, no number is undecided, and every candidate's scheme gives the verdict.
pub proof fn no_question_leaves_nothing_undecided(
  good: [Text],
  bad: [Text],
  options: Options,
  confirmed: [Text],
  text: Str,
) {
  claim if infer(good, bad, options, confirmed) returns findings {
    if findings.question is none {
      if findings.verdict(text) returns verdict {
        verdict != :undecided
          and every each in findings.candidates { each.scheme.accepts(text) == (verdict == :valid) }
      }
    }
  }
}

// An answer is final. No scheme goes against it, so that number is never the question again.
pub proof fn answers_are_final(good: [Text], bad: [Text], options: Options, confirmed: [Text]) {
  claim if infer(good, bad, options, confirmed) returns findings {
    every scheme: Scheme {
      if findings.has(scheme) {
        (every text in confirmed { scheme.accepts(text) })
          and every text in bad { not scheme.accepts(text) }
      }
    }
  }

  claim if infer(good, bad, options, confirmed) returns findings {
    if findings.question is some(question) {
      (every text in confirmed { not is_same_number(text, question.identifier) })
        and every text in bad { not is_same_number(text, question.identifier) }
    }
  }
}

// They're alike but for ignored characters and the case of the check.
spec fn is_same_number(a: [u8], b: [u8]) -> Bool {
  identifier.body_of(a) == identifier.body_of(b)
    and identifier.check_in(a) == identifier.check_in(b)
}

// If lengths are stated, no scheme accepts a number of another length.
pub proof fn other_lengths_are_rejected(
  scheme: Scheme,
  good: [Text],
  bad: [Text],
  options: Options,
  confirmed: [Text],
  text: Str,
) {
  require not options.lengths.is_empty()
  claim if infer(good, bad, options, confirmed) returns findings {
    if findings.has(scheme) and scheme.accepts(text) {
      any length in options.lengths { length == identifier.symbols_in(text).size }
    }
  }
}

// If formats are stated, no scheme accepts a number that matches none, and none is asked about.
pub proof fn other_formats_are_rejected(
  scheme: Scheme,
  good: [Text],
  bad: [Text],
  options: Options,
  confirmed: [Text],
  text: Str,
) {
  require not options.formats.is_empty()
  claim if infer(good, bad, options, confirmed) returns findings {
    if findings.has(scheme) and scheme.accepts(text) { matches_a_format(text, options) }
  }

  claim if infer(good, bad, options, confirmed) returns findings {
    if findings.question is some(question) { matches_a_format(question.identifier, options) }
  }
}

// One format has the number's length, and allows every one of its digits.
spec fn matches_a_format(text: [u8], options: Options) -> Bool {
  any format in options.formats {
    format.matches_spec(identifier.digits_in(identifier.body_of(text)))
  }
}

// A good example is doubtful exactly when its verdict isn't valid.
pub proof fn doubtful_means_not_valid(
  good: [Text],
  bad: [Text],
  options: Options,
  confirmed: [Text],
  at: Size,
) {
  require at < good.size
  claim if infer(good, bad, options, confirmed) returns findings {
    if findings.doubtful() returns doubtful {
      if findings.verdict(good[at]) returns verdict { doubtful.has(at) == (verdict != :valid) }
    }
  }
}

// Whoever cleans their records by the doubtful examples misses none that the real formula rejects.
pub proof fn no_slip_goes_unreported(
  real: Scheme,
  good: [Text],
  bad: [Text],
  options: Options,
  confirmed: [Text],
) {
  require is_tried(real, good + confirmed, options)
  require real.fits(good, bad, options.max_mistyped), real.accepts_all(confirmed)
  claim if infer(good, bad, options, confirmed) returns findings {
    if findings.doubtful() returns doubtful {
      every at, text in good { real.accepts(text) or doubtful.has(at) }
    }
  }
}

// Nobody is offered a number that the real formula rejects.
pub proof fn corrections_are_real(
  real: Scheme,
  good: [Text],
  bad: [Text],
  options: Options,
  confirmed: [Text],
  text: Str,
) {
  require is_tried(real, good + confirmed, options)
  require real.fits(good, bad, options.max_mistyped), real.accepts_all(confirmed)
  claim if infer(good, bad, options, confirmed) returns findings {
    if findings.corrections(text) returns corrections {
      every each in corrections { real.accepts(each) }
    }
  }
}

// A number that's offered as a correction is never called invalid or undecided.
pub proof fn corrections_are_valid(findings: Findings, text: Str, at: Size) {
  claim if findings.corrections(text) returns corrections {
    if at < corrections.size {
      if findings.verdict(corrections[at]) returns verdict { verdict == :valid }
    }
  }
}

// If one slip leaves a number invalid or undecided, the valid one that was meant is a correction.
pub proof fn no_correction_is_missed(findings: Findings, typed: Str, meant: Text) {
  require identifier.is_identifier(typed)
  require is_slip(identifier.characters_in(typed), identifier.characters_in(meant))
  claim if findings.verdict(typed) returns :invalid | :undecided {
    if findings.verdict(meant) returns :valid {
      if findings.corrections(typed) returns corrections {
        any each in corrections {
          identifier.characters_in(each) == identifier.characters_in(meant)
        }
      }
    }
  }
}

// The laws above would be empty if nothing counted as tried, so here is one scheme that does.
pub proof fn luhn_is_tried(luhn: Scheme, good: [Text], options: Options) {
  require luhn.checks == "0123456789", luhn.offset == 0, luhn.direction == :from_right
  require luhn.terms.size == 3, luhn.min_digits == 3, luhn.digit_counts is none
  require luhn.formats is none, options.formats.is_empty()
  require every at, term in luhn.terms { term.weight == 9 and term.multiplier == 2 - at % 2 }
  require good.size == 1, identifier.parse(good[0]) is some(number) and number.digits.size == 3
  require options.moduli.has(10), options.folds.has([2, 1]), options.lengths.is_empty()
  claim is_tried(luhn, good, options)
}

// And here is one with stated lengths, which needs no example of either.
pub proof fn luhn_is_tried_with_lengths(luhn: Scheme, good: [Text], options: Options) {
  require luhn.checks == "0123456789", luhn.offset == 0, luhn.direction == :from_right
  require luhn.terms.size == 3, luhn.min_digits == 1, luhn.digit_counts == [1, 3]
  require luhn.formats is none, options.formats.is_empty()
  require every at, term in luhn.terms { term.weight == 9 and term.multiplier == 2 - at % 2 }
  require options.moduli.has(10), options.folds.has([2, 1]), options.lengths == [4, 2]
  claim is_tried(luhn, good, options)
}

// And one with a format, which needs no example that matches.
pub proof fn luhn_is_tried_with_a_format(luhn: Scheme, good: [Text], options: Options) {
  require luhn.checks == "0123456789", luhn.offset == 0, luhn.direction == :from_right
  require luhn.terms.size == 3, luhn.min_digits == 3, luhn.digit_counts == [3]
  require options.formats.size == 1, options.formats[0].places.size == 3
  require luhn.formats is some(formats) and formats.value == options.formats
  require every at, term in luhn.terms { term.weight == 9 and term.multiplier == 2 - at % 2 }
  require options.moduli.has(10), options.folds.has([2, 1])
  claim is_tried(luhn, good, options)
}
