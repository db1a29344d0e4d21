// Finds a vector that meets some modular conditions, when a few of them may be wrong.

import ./scheme { Modulus }
import ./space { Remainders, Space, dot }

// Holds for a vector if its product with the row is one of the allowed remainders.
pub data Condition { row: Frozen<List<u8>>, allowed: Remainders }

pub fn Condition.holds(self, vector: [u8], modulus: Modulus) -> Bool {
  @allowed.has(dot(@row.value, vector, modulus))
}

pub fn Condition.negated(self, modulus: Modulus) -> Condition {
  Condition { row: @row, allowed: @allowed.complement(modulus) }
}

// A solution lies in the space, meets every required condition, and breaks at most `spare` of the
// wanted ones.
pub data Problem { space: Space, wanted: List<Condition>, required: List<Condition>, spare: Size }

// The search is exhaustive, and some problems take exponential time. So it counts its work, in
// steps of about one multiplication.
pub type Effort { max_steps: Size, spent: Size }

pub data TooHard { max_steps: Size }

pub TooHard is Shown {
  fn text(self) -> Text {
    "the search needs more than max_steps ({@max_steps}): give more good examples, tolerate fewer "
      + "mistyped ones, try fewer variations, or raise max_steps"
  }
}

pub fn Effort.new(max_steps: Size) -> Effort { Effort { max_steps, spent: 0 } }

// Whatever its size, a row also takes some divisions and bookkeeping, which are most of the work
// for a short identifier. This was measured with slow/limit.stet.
const row_overhead = 12

// Pays for a pass over some rows.
pub fn Effort.spend(edit self, rows: Size, row_size: Size) {
  steps = i128(rows) * (row_size + row_overhead)
  if steps > @max_steps - @spent { fail TooHard { max_steps: @max_steps } }
  @spent += Size(steps)
}

// Returns none only if there's no solution.
pub fn Problem.solve(self, edit effort: Effort) -> List<u8>? {
  search(@space, @wanted, @required, @spare, edit effort)
}

// Solves the problem with more required conditions, and another number to spare.
pub fn Problem.solve_with(self, also: [Condition], spare: Size, edit effort: Effort) -> List<u8>? {
  search(@space, @wanted, also + @required, spare, edit effort)
}

pub fn Problem.broken_count(self, vector: [u8]) -> Int {
  @wanted.count(condition => not condition.holds(vector, @space.modulus))
}

// Drops the conditions that the space already settles, from a problem that has a solution.
pub fn Problem.simplify(edit self, edit effort: Effort) {
  (open, left) = unsettled(@space, @wanted, @spare, edit effort) else panic("it has no solution")
  @wanted = open
  @spare = left
  @required.retain(condition => not @space.values(condition.row.value).is_subset(condition.allowed))
}

// Groups smaller than this take more branches than trying the conditions one at a time.
const min_group_size = 3

// allow(may-not-terminate): Each round of calls at least halves the space, so the depth is at most a
// few times the length of the vectors.
fn search(
  space: Space,
  wanted: [Condition],
  required: [Condition],
  spare: Int,
  edit effort: Effort,
) -> List<u8>? {
  effort.spend(required.size, space.point.size)
  unmet = required.filter(condition => not condition.holds(space.point, space.modulus))
  tightest = unmet.min_by(condition => choices(space, condition).count())
  if tightest is some(condition) and choices(space, condition).count() == 0 { return none }

  (open, left) = try unsettled(space, wanted, spare, edit effort)
  if open.count(condition => not condition.holds(space.point, space.modulus)) <= left {
    condition = tightest else return space.point
    return search_given(space, [condition], open, required, left, edit effort)
  }

  // A solution breaks at most `left` conditions, so out of left + 1 groups it meets all of one.
  group_count = left + 1
  if open.size >= group_count * min_group_size {
    for first in 0..group_count {
      var group = List<Condition>()
      for at in first..open.size by group_count { group.push(open[at]) }
      if search_given(space, group, open, required, left, edit effort) is some(found) {
        return found
      }
    }

    return none
  }

  // With groups of one, each that leads nowhere is known to be broken, and uses up a spare.
  var known = copy required
  for at, condition in open[..group_count] {
    found = search_given(space, [condition], open[at + 1..], known, left - at, edit effort)
    if found is not none { return found }
    known.push(condition.negated(space.modulus))
  }

  none
}

// Searches the part of the space in which all the given conditions hold.
fn search_given(
  take start: Space,
  given: [Condition],
  wanted: [Condition],
  required: [Condition],
  spare: Int,
  edit effort: Effort,
) -> List<u8>? {
  var space = start
  for at, condition in given {
    effort.spend(space.generators.size + 1, space.point.size)
    values = space.values(condition.row.value)
    if values.is_subset(condition.allowed) { continue }

    // Special remainders share a check, so an example may leave several values to try.
    options = values.intersection(condition.allowed).list()
    last = try options.last()
    for value in options[..options.size - 1] {
      var part = copy space
      part.restrict(condition.row.value, value)
      found = search_given(part, given[at + 1..], wanted, required, spare, edit effort)
      if found is not none { return found }
    }

    space.restrict(condition.row.value, last)
  }

  search(space, wanted, required, spare, edit effort)
}

// The values of a condition's row that are both possible and allowed.
fn choices(space: Space, condition: Condition) -> Remainders {
  space.values(condition.row.value).intersection(condition.allowed)
}

// Drops the wanted conditions that hold everywhere in the space, or nowhere. Returns the others and
// how many of them may still be broken, or none if too many hold nowhere.
fn unsettled(
  space: Space,
  wanted: [Condition],
  spare: Int,
  edit effort: Effort,
) -> (List<Condition>, Size)? {
  var open = List<Condition>(), left = spare
  for condition in wanted {
    effort.spend(2, space.point.size)
    values = space.values(condition.row.value)
    if values.intersection(condition.allowed).count() == 0 {
      if left == 0 { return none }
      left -= 1
    } else if not values.is_subset(condition.allowed) {
      open.push(condition)
    }
  }

  (open, left)
}
