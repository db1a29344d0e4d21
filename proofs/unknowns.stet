// Why a basis that covers each format's lowest number covers all its numbers.

part of unknowns

// Of the format's first `count` places, each that allows several digits has a free entry.
spec fn marks(is_free: [Bool], layout: Layout, format: Format, count: Int) -> Bool {
  first = if layout.direction == :from_left {
    0
  } else {
    layout.multipliers.size - format.places.size
  }

  every at, place in format.places {
    at >= count or is_fixed(place) or is_free.get(1 + first + at) == true
  }
}

spec fn covers_format(basis: Basis, layout: Layout, format: Format) -> Bool {
  every digits: List<Digit> {
    every row: List<u8> {
      if format.allows(digits) and layout.is_row(row, digits) { basis.covers(row) }
    }
  }
}

proof fn base_covers_format(
  basis: Basis,
  layout: Layout,
  format: Format,
  is_free: [Bool],
  base: [u8],
) {
  require basis.leaves_free(is_free), basis.covers(base)
  require marks(is_free, layout, format, format.places.size)
  require any lowest: List<Digit> { format.allows(lowest) and layout.is_row(base, lowest) }
  claim covers_format(basis, layout, format)

  prove every digits: List<Digit> {
    every row: List<u8> {
      if format.allows(digits) and layout.is_row(row, digits) { basis.covers(row) }
    }
  } by {
    prove every lowest: List<Digit> {
      if format.allows(lowest) and layout.is_row(base, lowest) {
        every at in 0..row.size { is_free.get(at) == true or row[at] == base[at] }
      }
    } by {
      differs_where_free(layout, format, is_free, base, lowest, row, digits)
    }

    covers_alike(basis, is_free, base, row)
  }
}

proof fn differs_where_free(
  layout: Layout,
  format: Format,
  is_free: [Bool],
  base: [u8],
  lowest: [Digit],
  row: [u8],
  digits: [Digit],
) {
  require marks(is_free, layout, format, format.places.size)
  require format.allows(lowest), layout.is_row(base, lowest)
  require format.allows(digits), layout.is_row(row, digits)
  claim every at in 0..row.size { is_free.get(at) == true or row[at] == base[at] }

  prove every position in 0..layout.multipliers.size {
    is_free.get(1 + position) == true
      or layout.entry(digits, position) == layout.entry(lowest, position)
  }

  prove every at in 1..row.size {
    row[at] == layout.entry(digits, at - 1) and base[at] == layout.entry(lowest, at - 1)
  }
}

pub proof fn shortening_keeps_value(unknowns: Unknowns, row: [u8], weights: [u8]) {
  about value_of(unknowns.shortened(row), unknowns.merged(weights), unknowns.modulus)
  claim if unknowns.covers(row) and weights.size == unknowns.row_size {
    value_of(unknowns.shortened(row), unknowns.merged(weights), unknowns.modulus)
      == value_of(row, weights, unknowns.modulus)
  }

  if unknowns.basis is some(basis) and unknowns.covers(row) and weights.size == unknowns.row_size {
    merging_keeps_value(basis.value, row, weights)
  }
}

pub proof fn shortening_keeps_span(
  unknowns: Unknowns,
  rows: [List<u8>],
  short: [List<u8>],
  row: [u8],
) {
  require spans(rows, row), row.size == unknowns.row_size, short.size == rows.size
  require every at, each in rows { short[at] == unknowns.shortened(each) }
  claim spans(short, unknowns.shortened(row))

  if unknowns.basis is some(basis) {
    prove every index, at in basis.kept { reaches(short, index, row[at]) } by {
      prove reaches(rows, at, row[at])
      prove every i, step in rows {
        if step.size == row.size and is_step(step, at) {
          is_step(short[i], index) and short[i][index] == step[at]
        }
      }
    }
  }
}
