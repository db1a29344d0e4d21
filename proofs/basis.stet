// The linear algebra behind basis.stet's claims.

part of basis

// No recipe uses this kept entry, apart from its own.
pub spec fn Basis.is_alone(self, index: Int) -> Bool {
  every at, recipe in @recipes { @kept.get(index) == at or recipe.get(index) == 0 }
}

// It covers all that the other does, and leaves the same entries free.
pub spec fn Basis.extends(self, before: Basis) -> Bool {
  (every row: List<u8> {
    if before.covers(row) { @covers(row) }
  })
    and every is_free: List<Bool> {
      if before.leaves_free(is_free) { @leaves_free(is_free) }
    }
}

// Keeping another entry.

spec fn has_share(longer: [u8], recipe: [u8], replaced: [u8], share: Int, m: Modulus) -> Bool {
  0 <= share < m
    and longer.size == recipe.size + 1
    and longer[recipe.size] == share
    and is_sum(longer[..recipe.size], recipe, replaced, m - share, m)
}

spec fn is_kept(before: Basis, after: Basis, pivot: Size, shares: [u8]) -> Bool {
  after.modulus == before.modulus
    and after.kept == before.kept + [pivot]
    and pivot < shares.size
    and shares.size == before.recipes.size
    and shares.size == after.recipes.size
    and every at, recipe in before.recipes {
      has_share(after.recipes[at], recipe, before.recipes[pivot], shares[at], before.modulus)
    }
}

proof fn keeping_extends(before: Basis, after: Basis, pivot: Size, shares: [u8]) {
  require is_kept(before, after, pivot, shares), every at in before.kept { at != pivot }
  claim after.extends(before)

  prove every row: List<u8> {
    if before.covers(row) { after.covers(row) }
  } by {
    keeping_covers(before, after, pivot, shares, row)
  }
}

proof fn keeping_covers(before: Basis, after: Basis, pivot: Size, shares: [u8], row: [u8]) {
  require is_kept(before, after, pivot, shares), before.covers(row)
  claim after.covers(row)

  m = before.modulus
  short = before.shortened(row)
  prove after.shortened(row) == short + [row[pivot]]
  prove every at, longer in after.recipes {
    value_of(after.shortened(row), longer, m) == row[at] % m
  } by {
    share_cancels(
      short,
      row[pivot],
      longer,
      before.recipes[at],
      before.recipes[pivot],
      shares[at],
      m,
    )
  }
}

proof fn share_cancels(
  short: [u8],
  entry: u8,
  longer: [u8],
  recipe: [u8],
  replaced: [u8],
  share: Int,
  m: Modulus,
) {
  require has_share(longer, recipe, replaced, share, m), short.size == recipe.size
  require value_of(short, replaced, m) == entry % m
  claim value_of(short + [entry], longer, m) == value_of(short, recipe, m)

  front = longer[..recipe.size]
  space.value_of_sum(short, front, recipe, replaced, m - share, m)
  adds_nothing(
    sum_of_products(short, front, front.size),
    value_of(short, recipe, m),
    entry,
    share,
    m,
  )
}

proof fn adds_nothing(sum: Int, value: Int, entry: Int, share: Int, m: Modulus) {
  require sum >= 0, entry >= 0, 0 <= value < m, 0 <= share < m
  require sum % m == (value + (m - share) * (entry % m)) % m
  claim (sum + entry * share) % m == value
}

proof fn same_products(a: [u8], b: [u8], c: [u8], d: [u8], count: Int) {
  require 0 <= count, count <= a.size, count <= b.size, count <= c.size, count <= d.size
  require every i in 0..count { b[i] == d[i] and (b[i] == 0 or a[i] == c[i]) }
  decreases count
  claim sum_of_products(a, b, count) == sum_of_products(c, d, count)

  if count > 0 { same_products(a, b, c, d, count - 1) }
}

// A row is covered whatever its free entries are.
pub proof fn covers_alike(basis: Basis, is_free: [Bool], base: [u8], row: [u8]) {
  require basis.leaves_free(is_free), basis.covers(base), row.size == base.size
  require every at in 0..row.size { is_free.get(at) == true or row[at] == base[at] }
  claim basis.covers(row)

  m = basis.modulus
  (short, short_base) = (basis.shortened(row), basis.shortened(base))
  prove every at, recipe in basis.recipes { value_of(short, recipe, m) == row[at] % m } by {
    if basis.kept.find_where(each => each == at) is some(index) {
      space.value_of_unit(short, recipe, index, m)
    } else {
      same_products(short, recipe, short_base, recipe, recipe.size)
    }
  }
}

// Merging weights.

spec fn Basis.merged_up_to(self, weights: [u8], count: Int) -> [u8] {
  require 0 <= count <= @recipes.size
  claim is_vector(result, @kept.size, @modulus)

  if count == 0 { return repeated_byte(0, @kept.size) }
  at = count - 1
  plus(@merged_up_to(weights, at), @recipes[at], weights.get(at) else 0, @modulus)
}

// Merging changes the product of no row that's covered.
pub proof fn merging_keeps_value(basis: Basis, row: [u8], weights: [u8]) {
  require basis.covers(row), weights.size == basis.recipes.size
  claim value_of(basis.shortened(row), basis.merged(weights), basis.modulus)
    == value_of(row, weights, basis.modulus)

  merging_keeps_sum(basis, row, weights, weights.size)
}

proof fn merging_keeps_sum(basis: Basis, row: [u8], weights: [u8], count: Int) {
  require basis.covers(row), weights.size == basis.recipes.size, 0 <= count <= weights.size
  decreases count
  claim value_of(basis.shortened(row), basis.merged_up_to(weights, count), basis.modulus)
    == sum_of_products(row, weights, count) % basis.modulus

  (m, short, merged) = (basis.modulus, basis.shortened(row), basis.merged_up_to(weights, count))
  unfold basis.covers(row)
  if count > 0 {
    at = count - 1
    merging_keeps_sum(basis, row, weights, at)
    space.value_of_sum(
      short,
      merged,
      basis.merged_up_to(weights, at),
      basis.recipes[at],
      weights[at],
      m,
    )
  }
}

// A kept entry's weight stays as it is, if no other adds to it.
pub proof fn lone_weight(basis: Basis, weights: [u8], index: Int, count: Int) {
  require is_vector(weights, basis.recipes.size, basis.modulus)
  require 0 <= index < basis.kept.size, 0 <= count <= weights.size
  require every at, recipe in basis.recipes {
    at == basis.kept[index] or recipe[index] == 0 or weights[at] == 0
  }

  decreases count
  claim basis.merged_up_to(weights, count)[index]
    == if basis.kept[index] < count { weights[basis.kept[index]] } else { 0 }

  if count > 0 { lone_weight(basis, weights, index, count - 1) }
}
