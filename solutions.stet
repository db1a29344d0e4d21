// Describes all the solutions of a problem, without listing them. A few examples can leave
// billions.

import ./scheme { Modulus }
import ./search { Condition, Effort, Problem, TooHard, meets_all }
import ./space { Remainders, Space, dot, value_of }
import ./sweep { Sweep }

pub type Solutions {
  // Has the same solutions as the original, in the smallest space that holds them all. So it only
  // keeps the conditions that still matter, which are usually few.
  narrowed: Problem,
  // Enough solutions to span that space.
  pub readonly samples: List<List<u8>>,
}

pub spec fn Solutions.has(self, vector: [u8]) -> Bool { @narrowed.has(vector) }

pub spec fn Solutions.modulus(self) -> Modulus { @narrowed.space.modulus }

// The best solution and the samples are solutions.
pub spec fn Solutions.has_its_samples(self) -> Bool {
  @has(@narrowed.space.point) and every sample in @samples { @has(sample) }
}

// Returns none if the problem has no solution.
pub fn Solutions.of(take problem: Problem, edit effort: Effort) -> Solutions? {
  claim if succeeds and result is some(solutions) {
    solutions.modulus() == old problem.space.modulus
      and solutions.has_its_samples()
      and every vector: List<u8> { solutions.has(vector) == (old problem).has(vector) }
  }

  claim if succeeds and result is none {
    every vector: List<u8> { not (old problem).has(vector) }
  }

  first = try problem.solve(edit effort)
  modulus = problem.space.modulus
  var solutions = Solutions { narrowed: problem, samples: [first] }
  solutions.narrowed.narrow_by_sample(edit effort)

  // These are the rows that have one value on all the samples so far. Each pass either finds a
  // solution on which such a row has another value, or else narrows the problem by it.
  var agreed = Space.whole(modulus, first.size)
  while solutions.first_unsettled(agreed.generators, edit effort) is some(row) {
    // Narrowing never loses a solution, or adds one.
    invariant every vector: List<u8> { solutions.has(vector) == (old problem).has(vector) }

    value = dot(row, first, modulus)
    differs = Condition { row: Frozen.of(row), allowed: Remainders.below(modulus, n => n != value) }
    if solutions.find([differs], edit effort) is some(other) {
      agreed.restrict(difference(other, first, modulus), 0)
      solutions.samples.push(other)
    } else {
      solutions.narrowed.space.restrict(row, value)
    }
  }

  solutions.narrowed.simplify(edit effort)
  solutions.narrowed.space.move_point(solutions.fewest_broken(edit effort))
  solutions
}

// A solution that breaks as few of the wanted conditions as any does.
pub fn Solutions.best(self) -> [u8] { @narrowed.space.point }

// Whether every solution has the same entry there.
pub fn Solutions.is_fixed(self, at: Int) -> Bool {
  claim if result {
    every vector: List<u8> {
      if @has(vector) { vector.get(at) == @best().get(at) }
    }
  }

  @narrowed.space.is_fixed(at)
}

// Whether the row's product is the same for every solution.
pub fn Solutions.settles(self, row: [u8]) -> Bool {
  claim if result {
    every a: List<u8> {
      every b: List<u8> {
        if @has(a) and @has(b) { value_of(row, a, @modulus()) == value_of(row, b, @modulus()) }
      }
    }
  }

  @narrowed.space.values(row).count() <= 1
}

// Returns a solution that also meets these conditions, if there is one.
pub fn Solutions.find(self, conditions: [Condition], edit effort: Effort) -> List<u8>? {
  claim if succeeds and result is some(found) {
    @has(found) and meets_all(found, conditions, @modulus())
  }

  claim if succeeds and result is none {
    every vector: List<u8> {
      not (@has(vector) and meets_all(vector, conditions, @modulus()))
    }
  }

  @narrowed.solve_with(conditions, @narrowed.spare, edit effort)
}

fn Solutions.first_unsettled(self, rows: [List<u8>], edit effort: Effort) -> List<u8>? {
  effort.spend(rows.size, @narrowed.space.point.size)
  try rows.first_where(row => not @settles(row))
}

// A search that ends within this many steps takes too little time to be worth cutting short.
const min_trial_steps = 10_000_000

// The search is usually quickest, but it may take very long if many conditions are broken, and
// there's no telling beforehand. So it's given as many steps as a sweep would take, and the two
// together take at most twice that.
fn Solutions.fewest_broken(self, edit effort: Effort) -> List<u8> {
  proved require every sample in @samples { @has(sample) }
  claim if succeeds { @has(result) }

  // Planning a sweep takes a pass over the conditions for each generator. The search takes at most
  // one round for each condition that the sample breaks, and a round with few to spare is quick. So
  // unless those outnumber the generators, the plan would probably cost more than it could save.
  // That's a rule of thumb, which never affects how few are broken, but may affect which are.
  are_many_broken = @narrowed.broken_count(@samples[0]) > @narrowed.space.generators.size
  if are_many_broken and Sweep.plan(@narrowed, effort.left() / 2, edit effort) is some(sweep) {
    var trial = Effort(min(max(sweep.steps, min_trial_steps), effort.left() / 2))
    found: List<u8>? = @fewest_by_search(edit trial) catch TooHard { .. } { none }
    effort.pay_for(trial)
    if found is some(best) { return best }
    return @narrowed.confirm(sweep.run(edit effort), edit effort) else panic("it's no solution")
  }

  @fewest_by_search(edit effort)
}

fn Solutions.fewest_by_search(self, edit effort: Effort) -> List<u8> {
  proved require every sample in @samples { @has(sample) }
  claim if succeeds { @has(result) }

  var best = @samples[0]
  while Size.of(@narrowed.broken_count(best) - 1) is some(fewer) {
    best = @narrowed.solve_with([], fewer, edit effort) else break
  }

  best
}

fn difference(a: [u8], b: [u8], modulus: Int) -> List<u8> {
  List.filled_by(a.size, at => u8((Int(a[at]) - Int(b[at])).floor_mod(modulus)))
}
