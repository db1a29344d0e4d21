import random
import ./vectors { all_solutions, misses, plentiful_problem, random_condition, random_problem }

test "the summary answers as a list of all the solutions would" (seed: u32) {
  var rng = random.new(seed)
  for round in 0..12 {
    problem = if round < 10 { random_problem(edit rng) } else { plentiful_problem(edit rng) }
    modulus = problem.space.modulus
    all = all_solutions(problem)
    var effort = Effort(100_000_000)
    found = Solutions.of(problem, edit effort)
    expect (found is none) == all.is_empty()
    solutions = found else continue

    expect all.has(copy solutions.best()) and solutions.samples.all(sample => all.has(sample))
    fewest = all.map(vector => misses(problem.wanted, vector, modulus)).min()
    expect misses(problem.wanted, solutions.best(), modulus) == fewest
    for at in 0..3 {
      expect solutions.is_fixed(at) == all.all(vector => vector[at] == all[0][at])
      expect solutions.is_fixed(at) == solutions.samples.all(vector => vector[at] == all[0][at])
    }

    for _ in 0..4 {
      condition = random_condition(edit rng, modulus)
      meeting = all.filter(vector => misses([condition], vector, modulus) == 0)
      match solutions.find([condition], edit effort) {
        some(vector) => expect meeting.has(vector)
        none => expect meeting.is_empty()
      }
    }
  }
}
