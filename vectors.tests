// Brute force over the vectors with three entries, for the solver's tests to compare against.

import random
import ./search { Condition, Problem }
import ./space { Remainders, Space }

pub fn all_vectors(modulus: Int) -> List<List<u8>> {
  List.filled_by(modulus.pow(3), number => {
    [number / modulus / modulus, number / modulus % modulus, number % modulus].map(n => u8(n))
  })
}

pub fn product(row: [u8], vector: [u8], modulus: Int) -> Int {
  [0, 1, 2].sum(at => Int(row[at]) * Int(vector[at])) % modulus
}

pub fn misses(conditions: [Condition], vector: [u8], modulus: Int) -> Int {
  conditions.count(each => not each.allowed.has(product(each.row.value, vector, modulus)))
}

pub fn all_solutions(problem: Problem) -> List<List<u8>> {
  modulus = problem.space.modulus
  all_vectors(modulus).filter(vector => {
    misses(problem.required, vector, modulus) == 0
      and misses(problem.wanted, vector, modulus) <= problem.spare
  })
}

// Most wanted conditions hold for a secret vector, so that problems are close to having a solution.
pub fn random_problem(edit rng: random.Rng) -> Problem {
  modulus = rng.between(2, 8)
  secret = random_row(edit rng, modulus)
  wanted = List.filled_by(rng.below(if rng.chance(0.5) { 8 } else { 30 }), _ => {
    row = random_row(edit rng, rng.between(2, 10))
    value = if rng.chance(0.85) { product(row, secret, modulus) } else { rng.below(modulus) }
    other = if rng.chance(0.3) { rng.below(modulus) } else { value }
    Condition {
      row: Frozen.of(row),
      allowed: Remainders.below(modulus, n => n == value or n == other),
    }
  })

  required = List.filled_by(rng.below(7), _ => random_condition(edit rng, modulus).negated(modulus))
  Problem { space: Space.whole(modulus, 3), wanted, required, spare: rng.below(5) }
}

// It has enough conditions to be narrowed by a sample. As with a shared prefix, just a few of them
// say anything about the first entry.
pub fn plentiful_problem(edit rng: random.Rng) -> Problem {
  (modulus, spare) = (rng.between(2, 8), rng.below(4))
  (secret, odd_count) = (random_row(edit rng, modulus), rng.below(spare + 3))
  var wanted = List.filled_by(rng.between(72, 100), at => {
    var row = random_row(edit rng, 10)
    if at >= odd_count { row[0] = 0 }
    value = if at < odd_count { rng.below(modulus) } else { product(row, secret, modulus) }
    Condition { row: Frozen.of(row), allowed: Remainders.below(modulus, n => n == value) }
  })

  rng.shuffle(edit wanted)
  required = List.filled_by(rng.below(2), _ => random_condition(edit rng, modulus).negated(modulus))
  Problem { space: Space.whole(modulus, 3), wanted, required, spare }
}

pub fn random_condition(edit rng: random.Rng, modulus: Int) -> Condition {
  value = rng.below(modulus)
  row = Frozen.of(random_row(edit rng, modulus))
  Condition { row, allowed: Remainders.below(modulus, n => n == value) }
}

pub fn random_row(edit rng: random.Rng, limit: Int) -> List<u8> {
  List.filled_by(3, _ => u8(rng.below(limit)))
}
