// Linear algebra modulo a small number, which needn't be prime.

part proofs/space

import ./scheme { Modulus }

// A set of remainders, with one bit for each.
pub type Remainders { bits: u64 }

pub fn Remainders.below(modulus: Modulus, is_member: fn(Int) -> Bool) -> Remainders {
  claim every n in 0..64 { result.holds(n) == (n < modulus and is_member(n)) }

  var bits: u64 = 0
  for remainder in 0..modulus {
    if is_member(remainder) { bits |= u64(1) << remainder }
  }

  Remainders { bits }
}

pub spec fn Remainders.holds(self, n: Int) -> Bool { has_bit(@bits, n) }

spec fn has_bit(bits: u64, n: Int) -> Bool { 0 <= n < 64 and ((bits >> n) & 1) == 1 }

pub fn Remainders.has(self, remainder: Int) -> Bool {
  claim result == @holds(remainder)

  ((@bits >> remainder) & 1) == 1
}

pub fn Remainders.count(self) -> Int {
  claim if result == 0 {
    every n in 0..64 { not @holds(n) }
  }

  claim if result <= 1 {
    every a in 0..64 {
      every b in 0..64 {
        if @holds(a) and @holds(b) { a == b }
      }
    }
  }

  @bits.count_ones()
}

pub fn Remainders.list(self) -> List<Int> {
  claim every n in 0..64 {
    if @holds(n) { result.has(n) }
  }

  claim every n in result { @holds(n) }

  var members = List<Int>(), rest = @bits
  while rest != 0 {
    invariant every n in 0..64 {
      if @holds(n) { has_bit(rest, n) or members.has(n) }
    }

    members.push(rest.trailing_zeros())
    rest &= rest - 1
  }

  members
}

pub fn Remainders.is_subset(self, other: Remainders) -> Bool {
  claim if result {
    every n in 0..64 {
      if @holds(n) { other.holds(n) }
    }
  }

  (@bits & ~other.bits) == 0
}

pub fn Remainders.intersection(self, other: Remainders) -> Remainders {
  claim every n in 0..64 { result.holds(n) == (@holds(n) and other.holds(n)) }

  Remainders { bits: @bits & other.bits }
}

pub fn Remainders.complement(self, modulus: Modulus) -> Remainders {
  claim every n in 0..64 { result.holds(n) == (n < modulus and not @holds(n)) }

  Remainders { bits: ~@bits & ((u64(1) << modulus) - 1) }
}

// All the vectors that can be made by adding any multiples of the generators to the point. That's
// the form that the solutions of linear equations have, however many of them there are.
pub type Space {
  pub readonly modulus: Modulus,
  pub readonly point: List<u8>,
  pub readonly generators: List<List<u8>>,
}
  claim is_vector(@point, @point.size, @modulus)
  claim every generator in @generators { is_vector(generator, @point.size, @modulus) }

// The claims describe a space by its equations, since that needs no list of multiples: a member
// agrees with the point on every row that the generators don't move.
pub spec fn Space.has(self, vector: [u8]) -> Bool {
  opaque
  is_vector(vector, @point.size, @modulus) and every row: List<u8> {
    if row.size == @point.size and is_unmoved(row, @generators, @modulus) {
      value_of(row, vector, @modulus) == value_of(row, @point, @modulus)
    }
  }
}

spec fn is_unmoved(row: [u8], generators: [List<u8>], modulus: Modulus) -> Bool {
  every generator in generators { value_of(row, generator, modulus) == 0 }
}

pub spec fn is_vector(vector: [u8], size: Int, modulus: Modulus) -> Bool {
  vector.size == size and every entry in vector { entry < modulus }
}

// The product of a row and a vector.
pub spec fn value_of(row: [u8], vector: [u8], modulus: Modulus) -> Int {
  opaque

  claim 0 <= result < modulus

  sum_of_products(row, vector, vector.size) % modulus
}

pub spec fn sum_of_products(row: [u8], vector: [u8], count: Int) -> Int {
  claim result >= 0

  if count <= 0 { return 0 }
  at = count - 1
  sum_of_products(row, vector, at) + Int(row.get(at) else 0) * Int(vector.get(at) else 0)
}

pub fn Space.whole(modulus: Modulus, size: Size) -> Space {
  claim result.modulus == modulus and result.point.size == size
  claim every vector: List<u8> { result.has(vector) == is_vector(vector, size, modulus) }

  generators = List.filled_by(size, at => unit(size, at))
  space = Space { modulus, point: List.filled(size, u8(0)), generators }
  prove every vector: List<u8> { space.has(vector) == is_vector(vector, size, modulus) } by {
    units_reach(space, vector)
  }

  space
}

pub fn unit(size: Size, at: Int) -> List<u8> {
  claim result.size == size and is_unit(result, at)

  List.filled_by(size, other => if other == at { u8(1) } else { u8(0) })
}

pub spec fn is_unit(vector: [u8], at: Int) -> Bool {
  every other, entry in vector {
    entry == if other == at { 1 } else { 0 }
  }
}

pub fn dot(row: [u8], vector: [u8], modulus: Modulus) -> Int {
  require row.size == vector.size
  claim result == value_of(row, vector, modulus)

  var sum = 0
  for at, entry in row { sum += Int(entry) * Int(vector[at]) }

  sum % modulus
}

pub fn scaled(take row: Frozen<List<u8>>, times: Size, modulus: Modulus) -> Frozen<List<u8>> {
  claim every vector: List<u8> {
    value_of(result.value, vector, modulus)
      == times * value_of(old row.value, vector, modulus) % modulus
  }

  if times == 1 { return row }
  multiple = row.value.map(entry => u8(Int(entry) * times % modulus))
  prove every vector: List<u8> {
    value_of(multiple, vector, modulus) == times * value_of(row.value, vector, modulus) % modulus
  } by {
    products_of_multiple(multiple, row.value, times, vector, modulus, vector.size)
  }

  Frozen.of(multiple)
}

// The values that a row's product takes over the space.
pub fn Space.values(self, row: [u8]) -> Remainders {
  require row.size == @point.size
  claim every vector: List<u8> {
    if @has(vector) { result.holds(value_of(row, vector, @modulus)) }
  }

  var step: Int = @modulus
  for generator in @generators {
    step = step.gcd(dot(row, generator, @modulus))
    if step == 1 { return Remainders { bits: 0 }.complement(@modulus) }
  }

  first = dot(row, @point, @modulus) % step
  prove every vector: List<u8> {
    if @has(vector) { value_of(row, vector, @modulus) % step == first }
  } by {
    moves_in_steps(self, row, step, vector)
  }

  var bits: u64 = 0, value = first
  while value < @modulus {
    invariant 0 <= value and value % step == first
    invariant every n in 0..min(value, @modulus) {
      if n % step == first { has_bit(bits, n) }
    }

    bits |= u64(1) << value
    value += step
  }

  Remainders { bits }
}

// Whether every vector in the space has the same entry there.
pub fn Space.is_fixed(self, at: Int) -> Bool {
  require 0 <= at < @point.size
  claim if result {
    every vector: List<u8> {
      if @has(vector) { vector.get(at) == @point[at] }
    }
  } by {
    prove every vector: List<u8> {
      if @has(vector) { vector.get(at) == @point[at] }
    } by {
      stays_fixed(self, at, vector)
    }
  }

  @generators.all(generator => generator[at] == 0)
}

// Describes the same space from another of its vectors, which searches will then try first.
pub fn Space.move_point(edit self, take member: List<u8>) {
  proved require @has(member)
  claim @modulus == old @modulus and @point == old member
  claim every vector: List<u8> { @has(vector) == (old self).has(vector) }

  @point = member
}

// Keeps just the vectors whose product with the row is this value, which must be one that it takes.
pub fn Space.restrict(edit self, row: [u8], value: Int) {
  require row.size == @point.size, 0 <= value < @modulus, @values(row).has(value)
  claim @modulus == old @modulus and @point.size == old @point.size
  claim every vector: List<u8> {
    @has(vector) == ((old self).has(vector) and value_of(row, vector, @modulus) == value)
  }

  modulus = @modulus
  missing = (value - dot(row, @point, modulus)).floor_mod(modulus)
  (pivot, pivot_move) = take_pivot(edit @generators, row, modulus)
  spec rest = @generators

  var times = 0
  while times * pivot_move % modulus != missing { times += 1 }
  add_multiple(edit @point, pivot, times, modulus)

  // Some multiples of the pivot may still leave the value alone, as 5 × 2 does modulo 10.
  period = modulus / pivot_move.gcd(modulus)
  multiple = pivot.map(entry => u8(Int(entry) * period % modulus))
  spec kept = multiple
  @generators.push(multiple)
  @generators.retain(generator => generator.any(entry => entry != 0))

  prove every other: List<u8> {
    is_unmoved(other, @generators, modulus)
      == (is_unmoved(other, rest, modulus) and value_of(other, kept, modulus) == 0)
  }

  prove every other: List<u8> {
    value_of(other, kept, modulus) == period * value_of(other, pivot, modulus) % modulus
  } by {
    value_of_multiple(other, kept, pivot, period, modulus)
  }

  proof reaches_value(value_of(row, old @point, modulus), times * pivot_move, value, modulus)
  prove value_of(row, @point, modulus) == value
  prove every vector: List<u8> {
    if @has(vector) {
      (old self).has(vector) and value_of(row, vector, modulus) == value
    }
  } by {
    restriction_adds_nothing(old self, self, row, rest, pivot, times, period, vector)
  }

  prove every vector: List<u8> {
    if (old self).has(vector) and value_of(row, vector, modulus) == value { @has(vector) }
  } by {
    restriction_loses_nothing(old self, self, row, rest, pivot, times, period, vector)
  }
}

// Other generators for the same space. Each is the last of them to move one entry, starting from
// the last entry, and it moves the others' entries as little as it can.
pub fn Space.separated_generators(self) -> List<List<u8>> {
  (size, modulus) = (@point.size, @modulus)
  var rest = copy @generators, separated = List<List<u8>>()
  for at in reverse 0..size {
    invariant every generator in separated { generator.size == size }

    (pivot, move) = take_pivot(edit rest, unit(size, at), modulus)
    if move == 0 { continue }

    step = move.gcd(modulus)
    rest.push(pivot.map(entry => u8(Int(entry) * (modulus / step) % modulus)))
    for index in 0..separated.size {
      while separated[index][at] >= step { add_multiple(edit separated[index], pivot, 1, modulus) }
    }

    separated.push(pivot)
  }

  separated
}

// Recombines the generators until none of them moves the row's value. Returns the pivot, which is
// the one more that's needed to make the same space, and how far it moves that value.
fn take_pivot(edit generators: [List<u8>], row: [u8], modulus: Modulus) -> (List<u8>, Int) {
  proved require every generator in generators { is_vector(generator, row.size, modulus) }
  claim every generator in generators { is_vector(generator, row.size, modulus) }
  claim is_vector(result.0, row.size, modulus) and result.1 == value_of(row, result.0, modulus)
  claim is_unmoved(row, generators, modulus)
  claim is_split(old generators, generators, result.0, modulus)

  var pivot = List.filled(row.size, u8(0)), pivot_move = 0
  for at in 0..generators.size {
    // The generators and the pivot together always make the same space.
    invariant is_split(old generators, generators, pivot, modulus)

    eliminate(edit generators[at], edit pivot, edit pivot_move, row, modulus)
  }

  (pivot, pivot_move)
}

// Euclid's algorithm, on how far two vectors move the row's value. It doesn't divide by a
// remainder, so it works for a modulus such as 10.
inline fn eliminate(
  edit generator: List<u8>,
  edit pivot: List<u8>,
  edit pivot_move: Int,
  row: [u8],
  modulus: Modulus,
) {
  proved require is_vector(generator, row.size, modulus) and is_vector(pivot, row.size, modulus)
  proved require pivot_move == value_of(row, pivot, modulus)
  claim is_vector(generator, row.size, modulus) and is_vector(pivot, row.size, modulus)
  claim pivot_move == value_of(row, pivot, modulus) and value_of(row, generator, modulus) == 0
  claim move_the_same_rows(generator, pivot, old generator, old pivot, modulus)

  var move = dot(row, generator, modulus)
  while move != 0 {
    invariant pivot_move == value_of(row, pivot, modulus)
      and move == value_of(row, generator, modulus)

    if pivot_move == 0 or move < pivot_move {
      swap(edit pivot, edit generator)
      swap(edit pivot_move, edit move)
    }

    proof takes_remainder(move, pivot_move, modulus)
    add_multiple(edit generator, pivot, modulus - move / pivot_move, modulus)
    move %= pivot_move
  }
}

pub fn add_multiple(edit vector: [u8], other: [u8], times: Int, modulus: Modulus) {
  proved require vector.size == other.size and times >= 0
  claim is_vector(vector, other.size, modulus)
  claim is_sum(vector, old vector, other, times, modulus)
  claim adds_values(vector, old vector, other, times, modulus)

  for at, entry in other {
    vector[at] = u8((Int(vector[at]) + Int(entry) * times) % modulus)
  }

  prove adds_values(vector, old vector, other, times, modulus) by {
    prove every row: List<u8> {
      value_of(row, vector, modulus)
        == (value_of(row, old vector, modulus) + times * value_of(row, other, modulus)) % modulus
    } by {
      value_of_sum(row, vector, old vector, other, times, modulus)
    }
  }
}
