// The linear algebra behind space.stet's claims.

part of space

// Arithmetic.

proof fn remainder_is(n: Int, quotient: Int, remainder: Int, m: Int) {
  require m > 0, n >= 0, 0 <= remainder < m, n == quotient * m + remainder
  claim n % m == remainder
}

proof fn divides_too(a: Int, b: Int, c: Int) {
  require a > 0, b > 0, c >= 0, b % a == 0, c % b == 0
  claim c % a == 0
}

proof fn takes_remainder(move: Int, pivot_move: Int, m: Modulus) {
  require 0 <= move < m, 0 < pivot_move < m
  claim move / pivot_move <= m
    and (move + (m - move / pivot_move) * pivot_move) % m == move % pivot_move
}

proof fn reaches_value(start: Int, moved: Int, value: Int, m: Modulus) {
  require 0 <= start < m, 0 <= value < m, moved >= 0, moved % m == (value - start).floor_mod(m)
  claim (start + moved) % m == value
}

proof fn cancels(a: Int, b: Int, added: Int, m: Modulus) {
  require 0 <= a < m, 0 <= b < m, added >= 0, (a + added) % m == (b + added) % m
  claim a == b
}

// If m is the product of two factors, multiplying by one keeps just the remainder modulo the other.
pub proof fn scaled_remainder(n: Int, factor: Int, cofactor: Int, m: Modulus) {
  require n >= 0, factor > 0, cofactor > 0, factor * cofactor == m
  claim factor * n % m == factor * (n % cofactor)
}

spec data Bezout { gcd: Int, x: Int, y: Int }

spec fn bezout(a: Int, b: Int) -> Bezout {
  require a >= 0, b > 0
  decreases a
  claim 0 < result.gcd <= b and result.gcd == result.x * a + result.y * b
  claim a % result.gcd == 0 and b % result.gcd == 0

  if a == 0 { return Bezout { gcd: b, x: 0, y: 1 } }
  next = bezout(b % a, a)
  proof remainder_is(b, (b / a) * (a / next.gcd) + b % a / next.gcd, 0, next.gcd)
  Bezout { gcd: next.gcd, x: next.y - b / a * next.x, y: next.x }
}

// How many moves of this size undo a value that the period takes to 0.
spec fn moves_to_undo(value: Int, move: Int, m: Modulus) -> Int {
  opaque

  require 0 <= value < m, 0 <= move < m, m / move.gcd(m) * value % m == 0
  claim 0 <= result < m and (value + result * move) % m == 0

  found = bezout(move, m)
  step = move.gcd(m)
  proof scaled_remainder(value, m / step, step, m)
  prove value % step == 0
  prove step % found.gcd == 0
  proof divides_too(found.gcd, step, value)
  count = value / found.gcd
  wanted = -count * found.x
  times = wanted.floor_mod(m)
  prove value == count * found.gcd
  prove value + wanted * move == count * found.y * m
  prove times == wanted - wanted.floor_div(m) * m
  proof remainder_is(value + times * move, count * found.y - wanted.floor_div(m) * move, 0, m)
  times
}

// A row's value is linear in the vector, and in the row.

pub spec fn is_sum(sum: [u8], a: [u8], b: [u8], times: Int, m: Modulus) -> Bool {
  sum.size == a.size
    and sum.size == b.size
    and every i in 0..sum.size { sum[i] == (Int(a[i]) + Int(b[i]) * times) % m }
}

pub spec fn plus(a: [u8], b: [u8], times: Int, m: Modulus) -> [u8] {
  opaque

  require a.size == b.size, times >= 0
  claim is_sum(result, a, b, times, m)

  range_list(0, a.size).map(i => u8((Int(a.get(i) else 0) + Int(b.get(i) else 0) * times) % m))
}

spec fn adds_values(sum: [u8], a: [u8], b: [u8], times: Int, m: Modulus) -> Bool {
  every row: List<u8> {
    value_of(row, sum, m) == (value_of(row, a, m) + times * value_of(row, b, m)) % m
  }
}

proof fn products_of_sum(
  row: [u8],
  sum: [u8],
  a: [u8],
  b: [u8],
  times: Int,
  m: Modulus,
  count: Int,
) {
  require times >= 0, is_sum(sum, a, b, times, m), 0 <= count <= sum.size
  decreases count
  claim sum_of_products(row, sum, count) % m
    == (sum_of_products(row, a, count) + times * sum_of_products(row, b, count)) % m

  if count > 0 {
    at = count - 1
    products_of_sum(row, sum, a, b, times, m, at)
  }
}

pub proof fn value_of_sum(row: [u8], sum: [u8], a: [u8], b: [u8], times: Int, m: Modulus) {
  require times >= 0, is_sum(sum, a, b, times, m)
  claim value_of(row, sum, m) == (value_of(row, a, m) + times * value_of(row, b, m)) % m

  products_of_sum(row, sum, a, b, times, m, sum.size)
}

pub proof fn value_of_zeros(row: [u8], zeros: [u8], m: Modulus) {
  require every entry in zeros { entry == 0 }
  claim value_of(row, zeros, m) == 0
}

proof fn value_of_multiple(row: [u8], multiple: [u8], b: [u8], times: Int, m: Modulus) {
  require times >= 0, multiple.size == b.size
  require every i in 0..b.size { multiple[i] == Int(b[i]) * times % m }
  claim value_of(row, multiple, m) == times * value_of(row, b, m) % m

  zeros = repeated_byte(0, b.size)
  value_of_zeros(row, zeros, m)
  value_of_sum(row, multiple, zeros, b, times, m)
}

proof fn products_of_multiple(
  multiple: [u8],
  row: [u8],
  times: Int,
  vector: [u8],
  m: Modulus,
  count: Int,
) {
  require times >= 0, multiple.size == row.size
  require every i in 0..row.size { multiple[i] == Int(row[i]) * times % m }
  decreases count
  claim sum_of_products(multiple, vector, count) % m
    == times * sum_of_products(row, vector, count) % m

  if count > 0 {
    products_of_multiple(multiple, row, times, vector, m, count - 1)
  }
}

proof fn value_is_symmetric(a: [u8], b: [u8], m: Modulus) {
  require a.size == b.size
  claim value_of(a, b, m) == value_of(b, a, m)
}

proof fn value_of_rows(a: [u8], b: [u8], times: Int, vector: [u8], m: Modulus) {
  require times >= 0, a.size == vector.size, b.size == vector.size
  claim value_of(plus(a, b, times, m), vector, m)
    == (value_of(a, vector, m) + times * value_of(b, vector, m)) % m

  value_of_sum(vector, plus(a, b, times, m), a, b, times, m)
  value_is_symmetric(plus(a, b, times, m), vector, m)
}

pub proof fn value_of_unit(row: [u8], unit_vector: [u8], at: Int, m: Modulus) {
  require row.size == unit_vector.size, 0 <= at < row.size, is_unit(unit_vector, at)
  claim value_of(row, unit_vector, m) == row[at] % m
    and value_of(unit_vector, row, m) == row[at] % m
}

// Spaces.

pub proof fn members_are_vectors(space: Space, vector: [u8]) {
  about space.has(vector)
  claim if space.has(vector) { is_vector(vector, space.point.size, space.modulus) }
}

proof fn agrees_with_point(space: Space, row: [u8], vector: [u8]) {
  require space.has(vector),
    row.size == space.point.size,
    is_unmoved(row, space.generators, space.modulus)
  claim value_of(row, vector, space.modulus) == value_of(row, space.point, space.modulus)
}

proof fn multiples_of_modulus(row: [u8], vector: [u8], m: Modulus) {
  require row.size == vector.size, every i in 0..row.size { row[i] % m == 0 }
  claim value_of(row, vector, m) == 0

  zeros = repeated_byte(0, row.size)
  value_of_zeros(vector, zeros, m)
  value_of_multiple(vector, zeros, row, 1, m)
}

proof fn units_reach(space: Space, vector: [u8]) {
  require space.generators.size == space.point.size,
    every at, generator in space.generators { is_unit(generator, at) }
  claim space.has(vector) == is_vector(vector, space.point.size, space.modulus)

  m = space.modulus
  prove every row: List<u8> {
    if row.size == vector.size
        and row.size == space.point.size
        and is_unmoved(row, space.generators, m) {
      value_of(row, vector, m) == value_of(row, space.point, m)
    }
  } by {
    multiples_of_modulus(row, vector, m)
  }
}

// The row times modulus / step isn't moved at all.
proof fn moves_in_steps(space: Space, row: [u8], step: Int, vector: [u8]) {
  require space.has(vector),
    row.size == space.point.size,
    0 < step <= space.modulus,
    space.modulus % step == 0
  require every generator in space.generators {
    value_of(row, generator, space.modulus) % step == 0
  }

  claim value_of(row, vector, space.modulus) % step
    == value_of(row, space.point, space.modulus) % step

  m = space.modulus
  period = m / step
  scaled = plus(row, row, period - 1, m)
  prove every generator in space.generators { value_of(scaled, generator, m) == 0 } by {
    value_of_scaled(row, period, step, generator, m)
  }

  agrees_with_point(space, scaled, vector)
  value_of_scaled(row, period, step, vector, m)
  value_of_scaled(row, period, step, space.point, m)
}

proof fn value_of_scaled(row: [u8], period: Int, step: Int, vector: [u8], m: Modulus) {
  require row.size == vector.size, period > 0, step > 0, period * step == m
  claim value_of(plus(row, row, period - 1, m), vector, m)
    == period * (value_of(row, vector, m) % step)

  value_of_rows(row, row, period - 1, vector, m)
  scaled_remainder(value_of(row, vector, m), period, step, m)
}

spec fn unit_at(size: Int, at: Int) -> [u8] {
  require size >= 0
  claim result.size == size and is_unit(result, at)

  range_list(0, size).map(i => if i == at { u8(1) } else { u8(0) })
}

proof fn stays_fixed(space: Space, at: Int, vector: [u8]) {
  require space.has(vector),
    0 <= at < space.point.size,
    every generator in space.generators { generator[at] == 0 }
  claim vector.get(at) == space.point[at]

  m = space.modulus
  row = unit_at(space.point.size, at)
  prove every generator in space.generators { value_of(row, generator, m) == 0 }

  value_of_unit(vector, row, at, m)
  value_of_unit(space.point, row, at, m)
}

// Restricting a space.

spec fn move_the_same_rows(a: [u8], b: [u8], c: [u8], d: [u8], m: Modulus) -> Bool {
  every row: List<u8> {
    (value_of(row, a, m) == 0 and value_of(row, b, m) == 0)
      == (value_of(row, c, m) == 0 and value_of(row, d, m) == 0)
  }
}

spec fn is_split(all: [List<u8>], rest: [List<u8>], pivot: [u8], m: Modulus) -> Bool {
  every row: List<u8> {
    is_unmoved(row, all, m) == (is_unmoved(row, rest, m) and value_of(row, pivot, m) == 0)
  }
}

// What Space.restrict knows by its end.
spec fn is_restricted(
  before: Space,
  after: Space,
  row: [u8],
  rest: [List<u8>],
  pivot: [u8],
  times: Int,
  period: Int,
) -> Bool {
  m = before.modulus
  size = before.point.size
  after.modulus == m
    and after.point.size == size
    and row.size == size
    and pivot.size == size
    and times >= 0
    and period == m / value_of(row, pivot, m).gcd(m)
    and (every generator in rest { generator.size == size })
    and is_split(before.generators, rest, pivot, m)
    and is_unmoved(row, rest, m)
    and adds_values(after.point, before.point, pivot, times, m)
    and every other: List<u8> {
      is_unmoved(other, after.generators, m)
        == (is_unmoved(other, rest, m) and period * value_of(other, pivot, m) % m == 0)
    }
}

proof fn restriction_adds_nothing(
  before: Space,
  after: Space,
  row: [u8],
  rest: [List<u8>],
  pivot: [u8],
  times: Int,
  period: Int,
  vector: [u8],
) {
  require is_restricted(before, after, row, rest, pivot, times, period), after.has(vector)
  claim before.has(vector)
    and value_of(row, vector, before.modulus) == value_of(row, after.point, before.modulus)
}

// An equation of the new space, plus some multiple of the row, is an equation of the old one.
proof fn restriction_loses_nothing(
  before: Space,
  after: Space,
  row: [u8],
  rest: [List<u8>],
  pivot: [u8],
  times: Int,
  period: Int,
  vector: [u8],
) {
  require is_restricted(before, after, row, rest, pivot, times, period), before.has(vector)
  require value_of(row, vector, before.modulus) == value_of(row, after.point, before.modulus)
  claim after.has(vector)

  m = before.modulus
  prove every other: List<u8> {
    if other.size == row.size and is_unmoved(other, after.generators, m) {
      value_of(other, vector, m) == value_of(other, after.point, m)
    }
  } by {
    count = moves_to_undo(value_of(other, pivot, m), value_of(row, pivot, m), m)
    combined = plus(other, row, count, m)
    prove value_of(combined, pivot, m) == 0
    prove every generator in rest { value_of(combined, generator, m) == 0 } by {
      value_of_rows(other, row, count, generator, m)
    }

    agrees_with_point(before, combined, vector)
    prove value_of(combined, after.point, m) == value_of(combined, before.point, m)
    value_of_rows(other, row, count, vector, m)
    cancels(
      value_of(other, vector, m),
      value_of(other, after.point, m),
      count * value_of(row, vector, m),
      m,
    )
  }
}

// Rows that span others.

// It has just one entry that isn't 0.
pub spec fn is_step(row: [u8], at: Int) -> Bool {
  0 <= at < row.size and every other, entry in row { (entry != 0) == (other == at) }
}

// The entry is that of the first row, plus some multiple of a step there.
pub spec fn reaches(rows: [List<u8>], at: Int, entry: Int) -> Bool {
  rows.size >= 1
    and rows[0].get(at) is some(start)
    and (entry == start or any step in rows {
      step.size == rows[0].size and is_step(step, at) and (entry - start).floor_mod(step[at]) == 0
    })
}

pub spec fn spans(rows: [List<u8>], row: [u8]) -> Bool {
  row.is_empty()
    or (rows.size >= 1
      and rows[0].size == row.size
      and every at, entry in row { reaches(rows, at, entry) })
}

pub spec fn are_alike(row: [u8], a: [u8], b: [u8], m: Modulus, period: Int) -> Bool {
  period >= 1 and value_of(row, a, m) % period == value_of(row, b, m) % period
}

pub proof fn alike_on_span(rows: [List<u8>], row: [u8], a: [u8], b: [u8], m: Modulus, period: Int) {
  require spans(rows, row), a.size == row.size, b.size == row.size, period >= 1, m % period == 0
  require every each in rows { are_alike(each, a, b, m, period) }
  claim are_alike(row, a, b, m, period)

  if row.is_empty() { return }
  base = rows[0]
  prove every at in 0..row.size {
    ((Int(row[at]) - base[at]) * (Int(a[at]) - b[at])).floor_mod(period) == 0
  } by {
    prove every step in rows {
      if step.size == row.size
          and is_step(step, at)
          and (Int(row[at]) - base[at]).floor_mod(step[at]) == 0 {
        ((Int(row[at]) - base[at]) * (Int(a[at]) - b[at])).floor_mod(period) == 0
      }
    } by {
      alike_means(step, a, b, m, period)
      products_of_step(step, at, a, a.size)
      multiple_of_step(Int(row[at]) - base[at], step[at], Int(a[at]) - b[at], period)
    }
  }

  differences_cancel(row, base, a, b, period, row.size)
  alike_means(base, a, b, m, period)
}

spec fn gap(row: [u8], a: [u8], b: [u8], count: Int) -> Int {
  sum_of_products(row, a, count) - sum_of_products(row, b, count)
}

proof fn alike_means(row: [u8], a: [u8], b: [u8], m: Modulus, period: Int) {
  require a.size == b.size, period >= 1, m % period == 0
  claim are_alike(row, a, b, m, period) == (gap(row, a, b, a.size).floor_mod(period) == 0)
}

proof fn products_of_step(step: [u8], at: Int, vector: [u8], count: Int) {
  require is_step(step, at), step.size == vector.size, 0 <= count <= vector.size
  decreases count
  claim sum_of_products(step, vector, count)
    == if at < count { Int(step[at]) * vector[at] } else { 0 }

  if count > 0 { products_of_step(step, at, vector, count - 1) }
}

proof fn multiple_of_step(moved: Int, step: Int, weight: Int, period: Int) {
  require step >= 1, period >= 1, moved.floor_mod(step) == 0, (step * weight).floor_mod(period) == 0
  claim (moved * weight).floor_mod(period) == 0
}

proof fn differences_cancel(row: [u8], base: [u8], a: [u8], b: [u8], period: Int, count: Int) {
  require base.size == row.size, a.size == row.size, b.size == row.size
  require period >= 1, 0 <= count <= row.size
  require every at in 0..row.size {
    ((Int(row[at]) - base[at]) * (Int(a[at]) - b[at])).floor_mod(period) == 0
  }

  decreases count
  claim (gap(row, a, b, count) - gap(base, a, b, count)).floor_mod(period) == 0

  if count > 0 {
    at = count - 1
    differences_cancel(row, base, a, b, period, at)
  }
}
