// Why a basis that covers each format's lowest number covers all its numbers.

part of unknowns

// Of the format's first `count` places, each that allows several digits has a free entry.
spec fn marks(is_free: [Bool], layout: Layout, format: Format, count: Int) -> Bool {
  first = if layout.direction == :from_left {
    0
  } else {
    layout.multipliers.size - format.places.size
  }

  every at, place in format.places {
    at >= count or is_fixed(place) or is_free.get(1 + first + at) == true
  }
}

spec fn covers_format(basis: Basis, layout: Layout, format: Format) -> Bool {
  every digits: List<Digit> {
    every row: List<u8> {
      if format.matches_spec(digits) and layout.is_row(row, digits) { basis.covers(row) }
    }
  }
}

proof fn base_covers_format(
  basis: Basis,
  layout: Layout,
  format: Format,
  is_free: [Bool],
  base: [u8],
) {
  require basis.leaves_free(is_free), basis.covers(base)
  require marks(is_free, layout, format, format.places.size)
  require any lowest: List<Digit> { format.matches_spec(lowest) and layout.is_row(base, lowest) }
  claim covers_format(basis, layout, format)

  prove every digits: List<Digit> {
    every row: List<u8> {
      if format.matches_spec(digits) and layout.is_row(row, digits) { basis.covers(row) }
    }
  } by {
    covers_alike(basis, is_free, base, row)
  }
}

pub proof fn shortening_keeps_value(unknowns: Unknowns, row: [u8], weights: [u8]) {
  about value_of(unknowns.shortened(row), unknowns.merged(weights), unknowns.modulus)
  claim if unknowns.covers(row) and weights.size == unknowns.row_size {
    value_of(unknowns.shortened(row), unknowns.merged(weights), unknowns.modulus)
      == value_of(row, weights, unknowns.modulus)
  }

  if unknowns.basis is some(basis) and unknowns.covers(row) and weights.size == unknowns.row_size {
    merging_keeps_value(basis.value, row, weights)
  }
}

pub proof fn shortening_keeps_span(
  unknowns: Unknowns,
  rows: [List<u8>],
  short: [List<u8>],
  row: [u8],
) {
  require spans(rows, row), row.size == unknowns.row_size, short.size == rows.size
  require every at, each in rows { short[at] == unknowns.shortened(each) }
  claim spans(short, unknowns.shortened(row))

  if unknowns.basis is some(basis) {
    prove every index, at in basis.kept { reaches(short, index, row[at]) }
  }
}
