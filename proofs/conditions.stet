// Why a vector meets an example's condition exactly when its scheme accepts the example.

part of conditions

// The solver's product is the validator's sum.
pub proof fn row_gives_check(
  scheme: Scheme,
  layout: Layout,
  checks: CheckTable,
  row: [u8],
  number: Identifier,
) {
  require is_of(scheme, layout, checks), layout.is_row(row, number.digits)
  require layout.takes(number.digits.size), matches_any_spec(number.digits, scheme.formats)
  claim scheme.passes(number)
    == (checks[value_of(row, vector_of(scheme), checks.size)] == number.check)

  row_gives_sum(scheme, layout, row, number.digits, scheme.terms.size)
}

pub proof fn row_gives_sum(
  scheme: Scheme,
  layout: Layout,
  row: [u8],
  digits: [Digit],
  positions: Int,
) {
  require layout_of(scheme) == layout,
    layout.is_row(row, digits),
    digits.size <= scheme.terms.size,
    0 <= positions <= scheme.terms.size
  decreases positions

  spec first = if scheme.direction == :from_left { 0 } else { scheme.terms.size - digits.size }

  claim sum_of_products(row, vector_of(scheme), 1 + positions)
    == scheme.offset + scheme.weighted_sum(digits, min(positions - first, digits.size))

  if positions > 0 {
    at = positions - 1
    row_gives_sum(scheme, layout, row, digits, at)
  }
}
