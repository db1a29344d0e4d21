// Where some entries of every row follow from the others, their weights can be merged into those of
// the others. This finds the entries that are needed, for a modulus that needn't be prime.

import ./scheme { Modulus }
import ./search { Effort }
import ./space { dot, unit }

pub type Basis {
  pub readonly modulus: Modulus,
  // The indexes of the entries that are needed.
  pub readonly kept: List<Size>,
  // For each entry, the multiples of the kept ones that add up to it.
  pub readonly recipes: List<List<u8>>,
}

// Starts with the entries that can be anything, whatever the others are.
pub fn Basis.new(modulus: Modulus, is_free: [Bool]) -> Basis {
  kept = List.filled_by(is_free.size, at => Size(at)).filter(at => is_free[at])
  recipes = List.filled_by(is_free.size, at => kept.map(each => u8(each == at)))
  Basis { modulus, kept, recipes }
}

// Keeps more entries, until all of this row's follow from them.
pub fn Basis.cover(edit self, row: [u8], edit effort: Effort) {
  require row.size == @recipes.size

  loop {
    effort.spend(row.size, @kept.size)
    short = @shorten(row)
    errors = List.filled_by(row.size, at => {
      (row[at] - dot(short, @recipes[at], @modulus)).floor_mod(@modulus)
    })

    pivot = errors.find_where(error => error != 0) else return
    effort.spend(row.size, @kept.size + @modulus)
    @keep(pivot, errors.map(error => quotient(error, errors[pivot], @modulus)))
  }
}

// The smallest number of times that the divisor makes this value. If none does, as with 5 and 2
// modulo 10, it's 0, and that error is left for another pivot.
fn quotient(value: Int, divisor: Int, modulus: Modulus) -> u8 {
  for times in 0..modulus {
    if times * divisor % modulus == value { return u8(times) }
  }

  0
}

// Adds to each recipe some multiple of the pivot's error, which is the pivot less its old recipe.
// That's 0 in the rows that were already covered, so they still are.
fn Basis.keep(edit self, pivot: Size, shares: [u8]) {
  modulus = @modulus
  replaced = copy @recipes[pivot]
  for at, edit recipe in @recipes {
    space.add_multiple(edit recipe, replaced, modulus - shares[at], modulus)
    recipe.push(shares[at])
  }

  @kept.push(pivot)
}

// The kept entries of a row.
pub fn Basis.shorten(self, row: [u8]) -> List<u8> { @kept.map(at => row[at]) }

// Puts each merged weight at its kept entry, and 0 at the others.
pub fn Basis.lengthen(self, merged: [u8]) -> List<u8> {
  var weights = List.filled(@recipes.size, u8(0))
  for index, at in @kept { weights[at] = merged[index] }
  weights
}

// Returns where an entry's weight is among the merged ones, if no other is merged with it.
pub fn Basis.index_of(self, at: Int) -> Int? {
  index = try @kept.find_where(each => each == at)
  for other, recipe in @recipes {
    if other != at and recipe[index] != 0 { return none }
  }

  index
}
