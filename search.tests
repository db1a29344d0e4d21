import random
import ./vectors { all_solutions, random_problem }

test "the search finds a solution exactly when brute force does" (seed: u32) {
  var rng = random.new(seed)
  for _ in 0..10 {
    problem = random_problem(edit rng)
    var effort = Effort(10_000_000)
    match problem.solve(edit effort) {
      some(found) => expect all_solutions(problem).has(found)
      none => expect all_solutions(problem).is_empty()
    }
  }
}

test "a search that runs out of steps fails, and doesn't say that there's no solution" {
  is_one = Condition { row: Frozen.of([1, 0, 0]), allowed: Remainders.below(7, n => n == 1) }
  problem = Problem { space: Space.whole(7, 3), wanted: [is_one], required: [], spare: 0 }
  var effort = Effort(10)
  expect problem.solve(edit effort) fails TooHard { max_steps: 10 }
}

// Counting only the entries let a search of short identifiers run several times too long.
test "a short row costs more steps than it has entries" {
  var effort = Effort(2_100)
  effort.spend(100, 9)
  expect effort.spend(1, 1) fails TooHard { max_steps: 2_100 }
}
