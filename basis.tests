import random

// Entries are often alike in all the rows, or differ by a number that divides the modulus.
fn random_rows(edit rng: random.Rng, size: Int) -> List<List<u8>> {
  first = List.filled_by(size, _ => rng.below(4))
  List.filled_by(rng.between(1, 4), _ => {
    first.map(entry => u8(if rng.chance(0.5) { entry } else { entry + rng.below(4) * 2 }))
  })
}

fn covering(modulus: Modulus, is_free: [Bool], rows: [List<u8>]) -> Basis {
  var basis = Basis(modulus, is_free), effort = Effort(100_000_000)
  for row in rows { basis.cover(row, edit effort) }
  basis
}

test "each entry follows from the kept ones, whatever the free entries are" (seed: u32) {
  var rng = random.new(seed)
  (modulus, size) = (Modulus(rng.between(2, 36)), rng.between(1, 12))
  is_free = List.filled_by(size, _ => rng.chance(0.2))
  rows = random_rows(edit rng, size)
  basis = covering(modulus, is_free, rows)
  for row in rows {
    other = List.filled_by(size, at => if is_free[at] { u8(rng.below(14)) } else { row[at] })
    for at, recipe in basis.recipes {
      expect dot(basis.shorten(other), recipe, modulus) == other[at] % modulus
    }

    merged = basis.kept.map(_ => u8(rng.below(modulus)))
    expect dot(other, basis.lengthen(merged), modulus) == dot(basis.shorten(other), merged, modulus)
  }
}

test "two long rows need two entries, even if no difference between them has an inverse" {
  rows: List<List<u8>> = [List.filled(500, u8(1)), [u8(1)] + List.filled(499, u8(9))]
  basis = covering(Modulus(each(10, 11, 12)), List.filled(500, false), rows)
  expect basis.kept == [0, 1]
}

test "a weight has its own index only if no other is merged with it" {
  basis = covering(10, [false, false, false, false, true], [[1, 4, 0, 0, 0], [1, 4, 3, 0, 0]])
  expect List.filled_by(5, at => basis.index_of(at)) == [none, none, 2, none, 0]
}
