// Linear algebra modulo a small number, which needn't be prime.

import ./scheme { Modulus }

// A set of remainders, with one bit for each.
pub type Remainders { bits: u64 }

pub fn Remainders.below(modulus: Modulus, is_member: fn(Int) -> Bool) -> Remainders {
  var bits: u64 = 0
  for remainder in 0..modulus {
    if is_member(remainder) { bits |= u64(1) << remainder }
  }

  Remainders { bits }
}

pub fn Remainders.has(self, remainder: Int) -> Bool { ((@bits >> remainder) & 1) == 1 }

pub fn Remainders.count(self) -> Int { @bits.count_ones() }

pub fn Remainders.list(self) -> List<Int> {
  var members = List<Int>(), rest = @bits
  while rest != 0 {
    members.push(rest.trailing_zeros())
    rest &= rest - 1
  }

  members
}

pub fn Remainders.is_subset(self, other: Remainders) -> Bool { (@bits & ~other.bits) == 0 }

pub fn Remainders.intersection(self, other: Remainders) -> Remainders {
  Remainders { bits: @bits & other.bits }
}

pub fn Remainders.complement(self, modulus: Modulus) -> Remainders {
  Remainders { bits: ~@bits & ((u64(1) << modulus) - 1) }
}

// All the vectors that can be made by adding any multiples of the generators to the point. That's
// the form that the solutions of linear equations have, however many of them there are.
pub type Space {
  pub readonly modulus: Modulus,
  pub readonly point: List<u8>,
  pub readonly generators: List<List<u8>>,
}

pub fn Space.whole(modulus: Modulus, size: Size) -> Space {
  generators = List.filled_by(size, at => unit(size, at))
  Space { modulus, point: List.filled(size, u8(0)), generators }
}

pub fn unit(size: Size, at: Int) -> List<u8> {
  List.filled_by(size, other => if other == at { u8(1) } else { u8(0) })
}

pub fn dot(row: [u8], vector: [u8], modulus: Modulus) -> Int {
  require row.size == vector.size

  var sum = 0
  for at, entry in row { sum += Int(entry) * Int(vector[at]) }
  sum % modulus
}

// The values that a row's product takes over the space.
pub fn Space.values(self, row: [u8]) -> Remainders {
  var step: Int = @modulus
  for generator in @generators {
    step = step.gcd(dot(row, generator, @modulus))
    if step == 1 { return Remainders { bits: 0 }.complement(@modulus) }
  }

  var bits: u64 = 0
  for value in dot(row, @point, @modulus) % step..@modulus by step { bits |= u64(1) << value }
  Remainders { bits }
}

// Whether every vector in the space has the same entry there.
pub fn Space.is_fixed(self, at: Int) -> Bool { @generators.all(generator => generator[at] == 0) }

// Describes the same space from another of its vectors, which searches will then try first.
pub fn Space.move_point(edit self, take member: List<u8>) { @point = member }

// Keeps just the vectors whose product with the row is this value, which must be one that it takes.
pub fn Space.restrict(edit self, row: [u8], value: Int) {
  require row.size == @point.size, 0 <= value < @modulus, @values(row).has(value)

  modulus = @modulus
  missing = (value - dot(row, @point, modulus)).floor_mod(modulus)

  // Euclid's algorithm recombines the generators until only the pivot moves the row's value. It
  // doesn't divide, so it works for a modulus such as 10.
  var pivot = List.filled(@point.size, u8(0)), pivot_move = 0
  for edit generator in @generators {
    var move = dot(row, generator, modulus)
    while move != 0 {
      if pivot_move == 0 or move < pivot_move {
        swap(edit pivot, edit generator)
        swap(edit pivot_move, edit move)
      }

      add_multiple(edit generator, pivot, modulus - move / pivot_move, modulus)
      move %= pivot_move
    }
  }

  var times = 0
  while times * pivot_move % modulus != missing { times += 1 }
  add_multiple(edit @point, pivot, times, modulus)

  // Some multiples of the pivot may still leave the value alone, as 5 × 2 does modulo 10.
  period = modulus / pivot_move.gcd(modulus)
  @generators.push(pivot.map(entry => u8(Int(entry) * period % modulus)))
  @generators.retain(generator => generator.any(entry => entry != 0))
}

fn add_multiple(edit vector: [u8], other: [u8], times: Int, modulus: Modulus) {
  for at, entry in other {
    vector[at] = u8((Int(vector[at]) + Int(entry) * times) % modulus)
  }
}
