import random
import ./vectors { all_solutions, misses, product, random_problem, random_row }

test "a sweep finds a solution that breaks as few conditions as brute force does" (seed: u32) {
  var rng = random.new(seed)
  for _ in 0..10 {
    var problem = random_problem(edit rng)
    modulus = problem.space.modulus
    problem.spare = rng.between(problem.spare, problem.spare + problem.wanted.size)

    // With a modulus such as 6, this may leave an entry some values but not all.
    row = random_row(edit rng, rng.between(1, modulus))
    value = product(row, random_row(edit rng, modulus), modulus)
    problem.space.restrict(row, value)
    all = all_solutions(problem).filter(vector => product(row, vector, modulus) == value)
    fewest = all.map(vector => misses(problem.wanted, vector, modulus)).min() else continue

    var effort = Effort(10_000_000)
    sweep = Sweep.plan(problem, 10_000_000, edit effort) else panic("it's small")
    found = sweep.run(edit effort)
    expect all.has(found) and misses(problem.wanted, found, modulus) == fewest
  }
}

test "a sweep takes about the steps that it planned, and isn't planned with fewer" (seed: u32) {
  var rng = random.new(seed), effort = Effort(10_000_000)
  problem = random_problem(edit rng)
  sweep = Sweep.plan(problem, 10_000_000, edit effort) else panic("it's small")
  expect Sweep.plan(problem, sweep.steps - 1, edit effort) is none

  before = effort.left()
  _ = sweep.run(edit effort)
  expect sweep.steps <= before - effort.left() <= sweep.steps * 9 / 8
}
