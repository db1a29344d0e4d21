// A scheme that fits the examples, and how well it does.

import ./identifier { Digit }
import ./scheme { Scheme, Term }

pub type Candidate {
  pub readonly scheme: Scheme,
  // The indexes of the good examples that the scheme rejects, in order.
  pub readonly exceptions: List<Int>,
  // The indexes of the terms whose weights are only a guess, even if this is the right variation.
  pub readonly undetermined: List<Int>,
}

pub Candidate is Shown {
  fn text(self) -> Text {
    var text = "{@scheme}"
    if not @undetermined.is_empty() {
      text.add("; weights guessed: {@undetermined.map(at => "d{at}").join(", ")}")
    }

    if not @exceptions.is_empty() { text.add("; exceptions: {@exceptions}") }
    text
  }
}

// The weight of each position, or none where it's undetermined.
pub fn Candidate.weights(self) -> List<Int?> {
  claim result.size == @scheme.terms.size
  claim every at, weight in result { (weight is none) == @undetermined.has(at) }
  claim every at, weight in result {
    if weight is some(certain) { certain == @scheme.terms[at].weight }
  }

  List.filled_by(@scheme.terms.size, at => @certain_term(at).map(term => Int(term.weight)))
}

internal fn Candidate.certain_term(self, position: Int) -> Term? {
  if @undetermined.has(position) { none } else { try @scheme.terms.get(position) }
}

// The solver proposes a scheme, and here the validator itself is run on every example. So a fault
// in the solver could stop the program, but couldn't give out a scheme that doesn't fit.
internal fn Candidate.checked(
  take scheme: Scheme,
  disputed: [Int],
  good: [Text],
  bad: [Text],
  max_mistyped: Size,
  confirmed: [Text] = [],
) -> Candidate {
  claim result.scheme == old scheme
  claim every at in 0..result.scheme.terms.size {
    if disputed.has(at) { result.undetermined.has(at) }
  }

  claim result.fits(good, bad, max_mistyped) and result.scheme.accepts_all(confirmed)
  claim result.doubts_constant_positions(good + confirmed)

  var exceptions = List<Int>(), accepted = List<Str>()
  for at, example in good {
    if scheme.accepts(example) { accepted.push(example) } else { exceptions.push(at) }
  }

  if exceptions.size > max_mistyped
      or bad.any(example => scheme.accepts(example))
      or not confirmed.all(example => scheme.accepts(example)) {
    panic("the solver proposed a scheme that doesn't fit")
  }

  for example in confirmed {
    invariant are_accepted(scheme, accepted, good + confirmed)

    accepted.push(example)
  }

  // Bad examples can leave a constant position just one weight, but that's no evidence that it has
  // a weight at all. It might be a branch code that the formula treats in some other way.
  positions = List.filled_by(scheme.terms.size, at => at)
  undetermined = positions.filter(at => disputed.has(at) or not varies(scheme, accepted, at))

  Candidate { scheme, exceptions, undetermined }
}

fn varies(scheme: Scheme, examples: [Str], position: Int) -> Bool {
  claim if result {
    any a in examples {
      any b in examples { differ_at(scheme, a, b, position) }
    }
  }

  first = examples.first_where(example => digit_at(scheme, example, position) is not none)
    else return false
  digit = digit_at(scheme, first, position)
  examples.any(example => digit_at(scheme, example, position) is some(other) and other != digit)
}

fn digit_at(scheme: Scheme, example: Str, position: Int) -> Digit? {
  scheme.digit_at(try identifier.parse(example), position)
}

// A weight is only certain if two accepted examples have different digits there.
pub spec fn Candidate.doubts_constant_positions(self, good: [Text]) -> Bool {
  every at in 0..@scheme.terms.size { @undetermined.has(at) or has_two_digits(@scheme, good, at) }
}

spec fn are_accepted(scheme: Scheme, chosen: [Str], examples: [Text]) -> Bool {
  every text in chosen {
    scheme.accepts_spec(text) and any example in examples { example == text }
  }
}

spec fn has_two_digits(scheme: Scheme, good: [Text], position: Int) -> Bool {
  any a in good {
    any b in good {
      scheme.accepts(a) and scheme.accepts(b) and differ_at(scheme, a, b, position)
    }
  }
}

spec fn differ_at(scheme: Scheme, a: Str, b: Str, position: Int) -> Bool {
  digit_at(scheme, a, position) is some(x) and digit_at(scheme, b, position) is some(y) and x != y
}

pub spec fn Candidate.fits(self, good: [Text], bad: [Text], max_mistyped: Int) -> Bool {
  (every example in bad { not @scheme.accepts(example) })
    and (every at, example in good { @scheme.accepts(example) != @exceptions.has(at) })
    and (every at in @exceptions { 0 <= at < good.size })
    and @exceptions.size <= max_mistyped
}

// Lower is likelier. A scheme can take on an extra length just to explain away dropped or added
// digits, and guessed weights often let it accept half of those. So an extra length only pays if
// there are more than three examples of it, and the scheme accepts nine in ten of them.
internal fn Candidate.rank(self, good: [Text]) -> (Int, Int, Bool) {
  wrong_check_count = @exceptions.count(at => {
    identifier.parse(good[at]) is some(number)
      and @scheme.first_term(number.digits.size) is not none
  })

  wrong_length_count = @exceptions.size - wrong_check_count
  extra_lengths = @scheme.terms.size - @scheme.min_digits
  is_folded = @scheme.terms.any(term => term.multiplier != 1)
  (10 * wrong_check_count + wrong_length_count + 3 * extra_lengths, extra_lengths, is_folded)
}
