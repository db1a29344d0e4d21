// How a scheme corresponds to a vector of the solver's, for family.stet's claims.

part of family

spec fn is_of(scheme: Scheme, layout: Layout, checks: CheckTable) -> Bool {
  layout_of(scheme) == layout and scheme.checks == checks and is_reduced(scheme)
}

spec fn vector_of(scheme: Scheme) -> [u8] {
  opaque

  claim result.size == 1 + scheme.terms.size and result[0] == scheme.offset
  claim every at in 0..scheme.terms.size { result[1 + at] == scheme.terms[at].weight }
  claim every at in 1..result.size { result[at] == scheme.terms[at - 1].weight }

  [u8(scheme.offset)] + scheme.terms.map(term => u8(term.weight))
}

spec fn are_rows_of(examples: [Example], layout: Layout, numbers: [Identifier]) -> Bool {
  every example in examples {
    any number in numbers { layout.is_row(example.row.value, number.digits) }
  }
}

spec fn are_covered(examples: [Example], unknowns: Unknowns) -> Bool {
  every example in examples { unknowns.covers(example.row.value) }
}

spec fn Example.is_met(self, vector: [u8], checks: CheckTable) -> Bool {
  checks[value_of(@row.value, vector, checks.size)] == @check
}

spec fn unmet(vector: [u8], examples: [Example], checks: CheckTable) -> Int {
  examples.count(example => not example.is_met(vector, checks))
}

// The solver's product is the validator's sum.
proof fn row_gives_check(
  scheme: Scheme,
  layout: Layout,
  checks: CheckTable,
  row: [u8],
  number: Identifier,
) {
  require is_of(scheme, layout, checks), layout.is_row(row, number.digits)
  require layout.takes(number.digits.size), matches_any_spec(number.digits, scheme.formats)
  claim scheme.passes(number)
    == (checks[value_of(row, vector_of(scheme), checks.size)] == number.check)

  row_gives_sum(scheme, layout, row, number.digits, scheme.terms.size)
}

proof fn row_gives_sum(scheme: Scheme, layout: Layout, row: [u8], digits: [Digit], positions: Int) {
  require layout_of(scheme) == layout,
    layout.is_row(row, digits),
    digits.size <= scheme.terms.size,
    0 <= positions <= scheme.terms.size
  decreases positions

  spec first = if scheme.direction == :from_left { 0 } else { scheme.terms.size - digits.size }

  claim sum_of_products(row, vector_of(scheme), 1 + positions)
    == scheme.offset + scheme.weighted_sum(digits, min(positions - first, digits.size))

  if positions > 0 {
    at = positions - 1
    row_gives_sum(scheme, layout, row, digits, at)
  }
}

proof fn wrong_lengths_are_misses(scheme: Scheme, numbers: [Identifier], lengths: [Size]) {
  require lengths == numbers.map(number => number.digits.size)
  claim variations.outside(lengths, scheme.min_digits, scheme.terms.size) <= scheme.misses(numbers)
}
