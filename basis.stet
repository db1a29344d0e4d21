// Where some entries of every row follow from the others, their weights can be merged into those of
// the others. This finds the entries that are needed, for a modulus that needn't be prime.

part proofs/basis

import ./scheme { Modulus }
import ./search { Effort }
import ./space { dot, is_sum, is_unit, is_vector, plus, sum_of_products, value_of }

pub type Basis {
  pub readonly modulus: Modulus,
  // The indexes of the entries that are needed.
  pub readonly kept: List<Size>,
  // For each entry, the multiples of the kept ones that add up to it.
  pub readonly recipes: List<List<u8>>,
}
  claim every recipe in @recipes { is_vector(recipe, @kept.size, @modulus) }
  claim every index, at in @kept { at < @recipes.size and is_unit(@recipes[at], index) }

// Each of the row's entries follows from the kept ones.
pub spec fn Basis.covers(self, row: [u8]) -> Bool {
  opaque
  row.size == @recipes.size and every at, recipe in @recipes {
    value_of(@shortened(row), recipe, @modulus) == row[at] % @modulus
  }
}

// The free entries are kept, and no other entry depends on them.
pub spec fn Basis.leaves_free(self, is_free: [Bool]) -> Bool {
  is_free.size == @recipes.size
    and (every at in 0..is_free.size {
      if is_free[at] {
        any each in @kept { each == at }
      }
    })
    and every index, at in @kept {
      if is_free[at] { @is_alone(index) }
    }
}

// The weights of the kept entries, once each other weight is shared out by its recipe.
pub spec fn Basis.merged(self, weights: [u8]) -> [u8] {
  claim is_vector(result, @kept.size, @modulus)

  @merged_up_to(weights, @recipes.size)
}

// Starts with the entries that can be anything, whatever the others are.
pub fn Basis.new(modulus: Modulus, is_free: [Bool]) -> Basis {
  claim result.modulus == modulus and result.leaves_free(is_free)

  kept = List.filled_by(is_free.size, at => Size(at)).filter(at => is_free[at])
  recipes = List.filled_by(is_free.size, at => kept.map(each => u8(each == at)))
  Basis { modulus, kept, recipes }
}

// Keeps more entries, until all of this row's follow from them.
pub fn Basis.cover(edit self, row: [u8], edit effort: Effort) {
  require row.size == @recipes.size
  claim @modulus == old @modulus and @recipes.size == old @recipes.size
  claim if succeeds { @covers(row) and @extends(old self) }

  loop {
    invariant @modulus == old @modulus and @recipes.size == old @recipes.size

    effort.spend(row.size, @kept.size)
    short = @shorten(row)
    errors = List.filled_by(row.size, at => {
      (row[at] - dot(short, @recipes[at], @modulus)).floor_mod(@modulus)
    })

    pivot = errors.find_where(error => error != 0) else return
    effort.spend(row.size, @kept.size + @modulus)
    prove every index, at in @kept { errors[at] == 0 } by {
      space.value_of_unit(short, @recipes[at], index, @modulus)
    }

    @keep(pivot, errors.map(error => quotient(error, errors[pivot], @modulus)))
  }
}

// The smallest number of times that the divisor makes this value. If none does, as with 5 and 2
// modulo 10, it's 0, and that error is left for another pivot.
fn quotient(value: Int, divisor: Int, modulus: Modulus) -> u8 {
  proved require 0 < divisor < modulus
  claim result < modulus
  claim if value == 0 { result == 0 }
  claim if value == divisor { result == 1 }

  for times in 0..modulus {
    if times * divisor % modulus == value { return u8(times) }
  }

  0
}

// Adds to each recipe some multiple of the pivot's error, which is the pivot less its old recipe.
// That's 0 in the rows that were already covered, so they still are.
fn Basis.keep(edit self, pivot: Size, shares: [u8]) {
  proved require is_vector(shares, @recipes.size, @modulus)
  proved require pivot < shares.size and shares[pivot] == 1
  proved require every at in @kept { shares[at] == 0 }
  claim @modulus == old @modulus and @recipes.size == old @recipes.size
  claim @extends(old self)

  @recipes = List.filled_by(@recipes.size, at => {
    with_share(@recipes[at], @recipes[pivot], shares[at], @modulus)
  })

  @kept.push(pivot)
  proof keeping_extends(old self, self, pivot, shares)
}

fn with_share(recipe: [u8], replaced: [u8], share: u8, modulus: Modulus) -> List<u8> {
  proved require is_vector(recipe, replaced.size, modulus) and share < modulus
  claim has_share(result, recipe, replaced, share, modulus)
  claim is_vector(result, recipe.size + 1, modulus)
  claim if share == 0 { result[..recipe.size] == recipe }
  claim if share == 1 and recipe == replaced { is_unit(result, recipe.size) }

  var longer = copy recipe
  space.add_multiple(edit longer, replaced, modulus - share, modulus)
  longer.push(share)
  longer
}

// The kept entries of a row.
pub fn Basis.shorten(self, row: [u8]) -> List<u8> {
  claim result == @shortened(row)

  @kept.map(at => row[at])
}

pub spec fn Basis.shortened(self, row: [u8]) -> [u8] { @kept.map(at => row.get(at) else 0) }

// Puts each merged weight at its kept entry, and 0 at the others.
pub fn Basis.lengthen(self, merged: [u8]) -> List<u8> {
  proved require is_vector(merged, @kept.size, @modulus)
  claim never panics
  claim is_vector(result, @recipes.size, @modulus) and @merged(result) == merged

  var weights = List.filled(@recipes.size, u8(0))
  for index, at in @kept {
    invariant every done in 0..index { weights[@kept[done]] == merged[done] }
    invariant every other, weight in weights {
      weight == 0 or any each in @kept { each == other }
    }

    weights[at] = merged[index]
  }

  prove every index in 0..@kept.size { @merged(weights)[index] == merged[index] } by {
    lone_weight(self, weights, index, @recipes.size)
  }

  weights
}

// Returns where an entry's weight is among the merged ones, if no other is merged with it.
pub fn Basis.index_of(self, at: Int) -> Int? {
  claim if result is some(index) {
    0 <= index < @kept.size and @kept[index] == at and @is_alone(index)
  }

  index = try @kept.find_where(each => each == at)
  for other, recipe in @recipes {
    if other != at and recipe[index] != 0 { return none }
  }

  index
}
