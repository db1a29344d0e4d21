// What a search solves for. A position that each format fixes adds a constant to that format's
// sum, so a few merged weights can stand for any number of such positions.

import ./basis { Basis }
import ./formats { Formats }
import ./scheme { Modulus }
import ./search { Effort }
import ./variations { Layout }

pub type Unknowns {
  pub readonly modulus: Modulus,
  // The size of a row, which has an entry for the offset and for each weight.
  pub readonly row_size: Size,
  // None if no formats are stated, and then nothing is merged.
  basis: Frozen<Basis>?,
}

pub fn Unknowns.of(
  layout: Layout,
  formats: Formats?,
  modulus: Modulus,
  edit effort: Effort,
) -> Unknowns {
  row_size = 1 + layout.multipliers.size
  stated = formats else return Unknowns { modulus, row_size, basis: none }

  is_free = free_entries(layout, stated)
  free_count = is_free.count(each => each)
  effort.check_unknowns(1 + free_count)
  effort.spend(row_size, free_count)

  var basis = Basis(modulus, is_free)
  for format in stated.value { basis.cover(layout.base_row(format), edit effort) }
  Unknowns { modulus, row_size, basis: Frozen.of(basis) }
}

// For each entry of a row, whether some format allows several digits there.
fn free_entries(layout: Layout, formats: Formats) -> List<Bool> {
  var is_free = List.filled(1 + layout.multipliers.size, false)
  for format in formats.value {
    first = layout.direction.skipped(layout.multipliers.size, format.places.size)
    for at in format.prefix.size..format.places.size {
      if not format.fixes(at) { is_free[1 + first + at] = true }
    }
  }

  is_free
}

pub fn Unknowns.count(self) -> Size { @basis?.kept.size else @row_size }

// Returns what multiplies each unknown, given the row of a number that matches.
pub fn Unknowns.shorten(self, row: Frozen<List<u8>>) -> Frozen<List<u8>> {
  basis = @basis else return row
  Frozen.of(basis.shorten(row.value))
}

// Returns an offset and weights that give the unknowns these values.
pub fn Unknowns.lengthen(self, solution: [u8]) -> List<u8> {
  basis = @basis else return copy solution
  basis.lengthen(solution)
}

// Returns the unknown that's exactly this entry's weight, if there is one.
pub fn Unknowns.index_of(self, at: Int) -> Int? {
  basis = @basis else return at
  basis.index_of(at)
}
