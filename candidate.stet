// A scheme that fits the examples, and how well it does.

import ./scheme { Scheme }

pub type Candidate {
  pub readonly scheme: Scheme,
  // The indexes of the good examples that the scheme rejects, in order.
  pub readonly exceptions: List<Int>,
}

// The solver proposes a scheme, and here the validator itself is run on every example. So a fault
// in the solver could stop the program, but couldn't give out a scheme that doesn't fit.
internal fn Candidate.checked(
  take scheme: Scheme,
  good: [Text],
  bad: [Text],
  max_mistyped: Size,
) -> Candidate {
  claim result.fits(good, bad, max_mistyped)

  var exceptions = List<Int>()
  for at, example in good {
    if not scheme.accepts(example) { exceptions.push(at) }
  }

  if exceptions.size > max_mistyped or bad.any(example => scheme.accepts(example)) {
    panic("the solver proposed a scheme that doesn't fit")
  }

  Candidate { scheme, exceptions }
}

pub spec fn Candidate.fits(self, good: [Text], bad: [Text], max_mistyped: Int) -> Bool {
  (every example in bad { not @scheme.accepts(example) })
    and (every at, example in good { @scheme.accepts(example) != @exceptions.has(at) })
    and (every at in @exceptions { 0 <= at < good.size })
    and @exceptions.size <= max_mistyped
}

// Lower is likelier. Each extra length counts as an exception, since a scheme could take one on
// just to explain away a dropped or added digit.
internal fn Candidate.rank(self) -> (Int, Int) {
  extra_lengths = @scheme.terms.size - @scheme.min_digits
  (@exceptions.size + extra_lengths, extra_lengths)
}
