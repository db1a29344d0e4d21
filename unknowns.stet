// What a search solves for. A position that each format fixes adds a constant to that format's
// sum, so a few merged weights can stand for any number of such positions.

part proofs/unknowns

import ./basis { Basis, covers_alike, lone_weight, merging_keeps_value }
import ./formats { Format, Formats, is_fixed, matches_any_spec }
import ./identifier { Digit }
import ./scheme { Modulus }
import ./search { Effort }
import ./space { is_step, is_vector, reaches, spans, value_of }
import ./variations { Layout }

pub type Unknowns {
  pub readonly modulus: Modulus,
  // The size of a row, which has an entry for the offset and for each weight.
  pub readonly row_size: Size,
  // None if no formats are stated, and then nothing is merged.
  basis: Frozen<Basis>?,
}
  claim if @basis is some(basis) {
    basis.modulus == @modulus and basis.recipes.size == @row_size
  }

// The values that an offset and weights give the unknowns.
pub spec fn Unknowns.merged(self, weights: [u8]) -> [u8] {
  opaque

  claim if is_vector(weights, @row_size, @modulus) { is_vector(result, @count(), @modulus) }

  if @basis is some(basis) { basis.merged(weights) } else { weights }
}

pub spec fn Unknowns.shortened(self, row: [u8]) -> [u8] {
  if @basis is some(basis) { basis.shortened(row) } else { row }
}

// Merging doesn't change this row's product.
pub spec fn Unknowns.covers(self, row: [u8]) -> Bool {
  @basis is not some(basis) or basis.covers(row)
}

// They cover the row of every number that matches.
pub spec fn Unknowns.suit(self, layout: Layout, formats: Formats?) -> Bool {
  @row_size == 1 + layout.multipliers.size and every digits: List<Digit> {
    every row: List<u8> {
      if matches_any_spec(digits, formats) and layout.is_row(row, digits) { @covers(row) }
    }
  }
}

pub fn Unknowns.of(
  layout: Layout,
  formats: Formats?,
  modulus: Modulus,
  edit effort: Effort,
) -> Unknowns {
  claim if succeeds { result.modulus == modulus and result.suit(layout, formats) }

  row_size = 1 + layout.multipliers.size
  stated = formats else return Unknowns { modulus, row_size, basis: none }

  is_free = free_entries(layout, stated)
  free_count = is_free.count(each => each)
  effort.check_unknowns(1 + free_count)
  effort.spend(row_size, free_count)

  var basis = Basis(modulus, is_free)
  for at, format in stated.value {
    invariant every done in 0..at { covers_format(basis, layout, stated.value[done]) }

    base = layout.base_row(format)
    basis.cover(base, edit effort)
    proof base_covers_format(basis, layout, format, is_free, base)
  }

  Unknowns { modulus, row_size, basis: Frozen.of(basis) }
}

// For each entry of a row, whether some format allows several digits there.
fn free_entries(layout: Layout, formats: Formats) -> List<Bool> {
  claim result.size == 1 + layout.multipliers.size
  claim every format in formats.value { marks(result, layout, format, format.places.size) }

  var is_free = List.filled(1 + layout.multipliers.size, false)
  for index, format in formats.value {
    first = layout.direction.skipped(layout.multipliers.size, format.places.size)
    for at in format.prefix.size..format.places.size {
      invariant every done in formats.value[..index] {
        marks(is_free, layout, done, done.places.size)
      }

      if not format.fixes(at) { is_free[1 + first + at] = true }
    }
  }

  is_free
}

pub fn Unknowns.count(self) -> Size { @basis?.kept.size else @row_size }

// Returns what multiplies each unknown, given the row of a number that matches.
pub fn Unknowns.shorten(self, row: Frozen<List<u8>>) -> Frozen<List<u8>> {
  claim result.value == @shortened(row.value)

  basis = @basis else return row
  Frozen.of(basis.shorten(row.value))
}

// Returns an offset and weights that give the unknowns these values.
pub fn Unknowns.lengthen(self, solution: [u8]) -> List<u8> {
  proved require is_vector(solution, @count(), @modulus)
  claim never panics
  claim is_vector(result, @row_size, @modulus) and @merged(result) == solution

  basis = @basis else return copy solution
  basis.lengthen(solution)
}

// Returns the unknown that's exactly this entry's weight, if there is one.
pub fn Unknowns.index_of(self, at: Int) -> Int? {
  claim if result is some(index) {
    every weights: List<u8> {
      if is_vector(weights, @row_size, @modulus) { @merged(weights).get(index) == weights.get(at) }
    }
  }

  basis = @basis else return at
  index = try basis.index_of(at)
  prove every weights: List<u8> {
    if is_vector(weights, @row_size, @modulus) { @merged(weights).get(index) == weights.get(at) }
  } by {
    lone_weight(basis.value, weights, index, weights.size)
  }

  index
}
