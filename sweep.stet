// Finds a solution that breaks as few wanted conditions as any, by trying each multiple of one
// generator after another. All that matters about the choices so far is the values that they give
// the conditions that later generators move, so only the best is kept for each list of values.
// Slips in a shared prefix leave few such lists, since those that shift it all shift it alike.

import ./search { Condition, Effort, Problem }
import ./space { Remainders, Space, dot }

pub type Sweep {
  space: Space,
  generators: List<List<u8>>,
  // In the order in which they're settled.
  tracks: List<Track>,
  // About how many it will take.
  pub readonly steps: Size,
}

// A condition, with its value at the space's point and how far each generator moves that.
data Track { start: u8, moves: List<u8>, allowed: Remainders, penalty: Int }

// The index of the generator that settles it.
fn Track.last_move(self) -> Int { @moves.find_last_where(move => move != 0) else 0 }

// Looking up and storing one choice takes about this many steps, besides those for its values.
const choice_overhead = 100

// Returns none if a sweep would need more than `max_steps`.
pub fn Sweep.plan(problem: Problem, max_steps: Size, edit effort: Effort) -> Sweep? {
  size = problem.space.point.size
  effort.spend(size * problem.space.generators.size, size)
  generators = problem.space.separated_generators()

  // A slip shifts the digits on one side of it, and which side depends on the layout's direction.
  sweeps = [generators, generators.reversed()].filter_map(order => {
    Sweep.in_order(problem, order, max_steps, edit effort)
  })

  try sweeps.min_by(sweep => sweep.steps)
}

fn Sweep.in_order(
  problem: Problem,
  generators: [List<u8>],
  max_steps: Size,
  edit effort: Effort,
) -> Sweep? {
  space = problem.space
  effort.spend((problem.wanted.size + problem.required.size) * generators.size, space.point.size)
  var tracks = problem.wanted.map(each => Track.of(each, 1, space, generators))
    + problem.required.map(each => Track.of(each, problem.spare + 1, space, generators))
  tracks.sort_by_int(track => track.last_move())

  var steps: Size = 0
  for at in 0..generators.size {
    open = tracks.filter(track => track.last_move() >= at)

    // Each value that a track can take, given those of the others, multiplies the lists to keep.
    var choices = Space.whole(space.modulus, at)
    var cost = space.modulus * (open.size + space.point.size + choice_overhead)
    for track in open {
      moves = track.moves[..at]
      effort.spend(1, at)
      if moves.all(move => move == 0) { continue }

      effort.spend(choices.generators.size, at)
      cost = try cost.checked_mul(choices.values(moves).count())
      choices.restrict(moves, 0)
    }

    if cost > max_steps - steps { return none }
    steps += cost
  }

  Sweep { space, generators: copy generators, tracks, steps }
}

fn Track.of(condition: Condition, penalty: Int, space: Space, generators: [List<u8>]) -> Track {
  row = condition.row.value
  Track {
    start: u8(dot(row, space.point, space.modulus)),
    moves: generators.map(generator => u8(dot(row, generator, space.modulus))),
    allowed: condition.allowed,
    penalty,
  }
}

// The point plus the multiples chosen so far, and the penalties of the conditions that they
// settled.
data Choice { vector: List<u8>, penalty: Int }

// The problem must have a solution.
pub fn Sweep.run(self, edit effort: Effort) -> List<u8> {
  modulus = @space.modulus
  var choices = Map<List<u8>, Choice>()
  choices[@tracks.map(track => track.start)] = Choice { vector: @space.point, penalty: 0 }
  for at, generator in @generators {
    open = @tracks.filter(track => track.last_move() >= at)
    settled = open.filter(track => track.last_move() == at)
    moves = open.map(track => track.moves[at])
    effort.spend(choices.size * modulus, open.size + generator.size + choice_overhead)

    var next = Map<List<u8>, Choice>()
    for start, choice in choices {
      var values = copy start, vector = copy choice.vector
      for _ in 0..modulus {
        var penalty = choice.penalty
        for index, track in settled {
          if not track.allowed.has(values[index]) { penalty += track.penalty }
        }

        if next.get(values[settled.size..]) is not some(known) or penalty < known.penalty {
          next[copy values[settled.size..]] = Choice { vector, penalty }
        }

        add(edit values, moves, modulus)
        add(edit vector, generator, modulus)
      }
    }

    choices = next
  }

  // No condition is open by now, so there's just the one list of values.
  choices.values()[0].vector
}

fn add(edit sums: [u8], moves: [u8], modulus: Int) {
  for at, move in moves {
    sum = sums[at] + move
    sums[at] = if sum < modulus { sum } else { sum - u8(modulus) }
  }
}
