// Finds a vector that meets some modular conditions, when a few of them may be wrong.

part proofs/search

import ./scheme { Modulus }
import ./space { Remainders, Space, dot, unit, value_of }

// Holds for a vector if its product with the row is one of the allowed remainders.
pub data Condition { row: Frozen<List<u8>>, allowed: Remainders }

pub fn Condition.holds(self, vector: [u8], modulus: Modulus) -> Bool {
  claim result == @is_met(vector, modulus)

  @allowed.has(dot(@row.value, vector, modulus))
}

pub fn Condition.negated(self, modulus: Modulus) -> Condition {
  claim every vector: List<u8> { result.is_met(vector, modulus) != @is_met(vector, modulus) }

  Condition { row: @row, allowed: @allowed.complement(modulus) }
}

// A solution lies in the space, meets every required condition, and breaks at most `spare` of the
// wanted ones.
pub data Problem { space: Space, wanted: List<Condition>, required: List<Condition>, spare: Size }

pub spec fn Problem.has(self, vector: [u8]) -> Bool {
  solves(vector, @space, @wanted, @required, @spare)
}

pub spec fn solves(
  vector: [u8],
  space: Space,
  wanted: [Condition],
  required: [Condition],
  spare: Int,
) -> Bool {
  space.has(vector)
    and meets_all(vector, required, space.modulus)
    and broken(vector, wanted, space.modulus) <= spare
}

pub spec fn meets_all(vector: [u8], conditions: [Condition], modulus: Modulus) -> Bool {
  every condition in conditions { condition.is_met(vector, modulus) }
}

pub spec fn broken(vector: [u8], conditions: [Condition], modulus: Modulus) -> Int {
  conditions.count(condition => not condition.is_met(vector, modulus))
}

pub spec fn Condition.is_met(self, vector: [u8], modulus: Modulus) -> Bool {
  @allowed.holds(value_of(@row.value, vector, modulus))
}

// The search is exhaustive, and some problems take exponential time. So it counts its work, in
// steps of about one multiplication.
pub type Effort { max_steps: Size, spent: Size }

pub data TooHard { max_steps: Size }

pub TooHard is Shown {
  fn text(self) -> Text {
    "the search needs more than max_steps ({@max_steps}): if you haven't yet, state the lengths, "
      + "and any shared prefix as a format (in Options.lengths and Options.formats). Otherwise "
      + "give more good examples, tolerate fewer mistyped ones, try fewer variations, or raise "
      + "max_steps"
  }
}

pub fn Effort.new(max_steps: Size) -> Effort { Effort { max_steps, spent: 0 } }

// Whatever its size, a row also takes some divisions and bookkeeping, which are most of the work
// for a short identifier. This was measured with slow/limit.stet.
const row_overhead = 12

// Pays for a pass over some rows.
pub fn Effort.spend(edit self, rows: Size, row_size: Size) {
  steps = i128(rows) * (row_size + row_overhead)
  if steps > @max_steps - @spent { fail TooHard { max_steps: @max_steps } }
  @spent += Size(steps)
}

pub fn Effort.left(self) -> Size { Size(@max_steps - @spent) }

// Pays for the work that was done under another limit.
pub fn Effort.pay_for(edit self, other: Effort) {
  require other.spent <= @left()

  @spent += other.spent
}

// Solving for n unknowns takes n² bytes at once, and at least n³ / 2 steps if there's a solution.
// So this fails before that memory is taken, if the steps could never be paid for.
pub fn Effort.check_unknowns(self, count: Size) {
  require count >= 1

  if i128(count) * count / 2 > @max_steps / count { fail TooHard { max_steps: @max_steps } }
}

// Returns none only if there's no solution.
pub fn Problem.solve(self, edit effort: Effort) -> List<u8>? {
  claim if succeeds and result is some(found) { @has(found) }
  claim if succeeds and result is none {
    every vector: List<u8> { not @has(vector) }
  }

  search(@space, @wanted, @required, @spare, edit effort)
}

// Solves the problem with more required conditions, and another number to spare.
pub fn Problem.solve_with(self, also: [Condition], spare: Size, edit effort: Effort) -> List<u8>? {
  claim if succeeds and result is some(found) {
    solves(found, @space, @wanted, @required, spare) and meets_all(found, also, @space.modulus)
  }

  claim if succeeds and result is none {
    every vector: List<u8> {
      not (solves(vector, @space, @wanted, @required, spare)
        and meets_all(vector, also, @space.modulus))
    }
  }

  search(@space, @wanted, also + @required, spare, edit effort)
}

// Returns this vector if it's a solution.
pub fn Problem.confirm(self, vector: [u8], edit effort: Effort) -> List<u8>? {
  claim if succeeds and result is some(found) { @has(found) }

  entries = List.filled_by(vector.size, at => Condition {
    row: Frozen.of(unit(vector.size, at)),
    allowed: Remainders.below(@space.modulus, n => n == vector[at]),
  })

  search_given(@space, entries, @wanted, @required, @spare, edit effort)
}

pub fn Problem.broken_count(self, vector: [u8]) -> Int {
  claim result == broken(vector, @wanted, @space.modulus)

  @wanted.count(condition => not condition.holds(vector, @space.modulus))
}

// Drops the conditions that the space already settles, from a problem that has a solution.
pub fn Problem.simplify(edit self, edit effort: Effort) {
  claim identical(@space, old @space)
  claim if succeeds {
    every vector: List<u8> { @has(vector) == (old self).has(vector) }
  }

  (open, left) = unsettled(@space, @wanted, @spare, edit effort) else panic("it has no solution")
  @wanted = open
  @spare = left
  @required = still_required(@space, @required)
}

// A group with this many more conditions than there are unknowns nearly always says all that the
// other conditions do.
const group_margin = 15

// If there are plenty of wanted conditions, a sample of them shows which ones no solution breaks.
// Narrowing by those settles most of the rest, which later searches then needn't go through. The
// problem must have a solution.
pub fn Problem.narrow_by_sample(edit self, edit effort: Effort) {
  claim @space.modulus == old @space.modulus
  claim if succeeds {
    every vector: List<u8> { @has(vector) == (old self).has(vector) }
  }

  group_size = @space.point.size + group_margin
  if @wanted.size / group_size <= @spare { return }

  certain = always_met(@space, @wanted[..(@spare + 1) * group_size], @spare, edit effort)
  _ = narrow(edit @space, certain, edit effort) else panic("it has no solution")
  @simplify(edit effort)
}

// A vector that breaks at most `spare` conditions meets all of one of spare + 1 groups. So it meets
// any condition that follows from each group. This returns those among one group's conditions.
fn always_met(
  space: Space,
  conditions: [Condition],
  spare: Size,
  edit effort: Effort,
) -> List<Condition> {
  spec modulus = space.modulus

  claim if succeeds {
    every vector: List<u8> {
      if space.has(vector) and broken(vector, conditions, modulus) <= spare {
        meets_all(vector, result, modulus)
      }
    }
  }

  group_count = spare + 1
  var certain = group_of(conditions, 0, group_count)
  for first in 0..group_count {
    invariant every vector: List<u8> {
      every tried in 0..first {
        if space.has(vector) and meets_group(vector, conditions, tried, group_count, modulus) {
          meets_all(vector, certain, modulus)
        }
      }
    }

    var part = copy space
    if narrow(edit part, group_of(conditions, first, group_count), edit effort) is none { continue }
    effort.spend(certain.size * (part.generators.size + 1), part.point.size)
    certain.retain(condition => part.values(condition.row.value).is_subset(condition.allowed))
  }

  prove every vector: List<u8> {
    if space.has(vector) and broken(vector, conditions, modulus) <= spare {
      meets_all(vector, certain, modulus)
    }
  } by {
    some_group_is_met(vector, conditions, group_count, modulus)
  }

  certain
}

fn still_required(space: Space, required: [Condition]) -> List<Condition> {
  claim every vector: List<u8> {
    if space.has(vector) {
      meets_all(vector, result, space.modulus) == meets_all(vector, required, space.modulus)
    }
  }

  required.filter(condition => not space.values(condition.row.value).is_subset(condition.allowed))
}

// Narrows the space by each condition that leaves its row a single value, which makes every later
// search smaller. Returns the conditions that are still open, or none if one holds nowhere.
pub fn narrow(edit space: Space, conditions: [Condition], edit effort: Effort) -> List<Condition>? {
  spec modulus = old space.modulus

  claim space.modulus == modulus and space.point.size == old space.point.size
  claim if succeeds {
    every vector: List<u8> {
      (result is some(open) and space.has(vector) and meets_all(vector, open, modulus))
        == ((old space).has(vector) and meets_all(vector, conditions, modulus))
    }
  }

  claim every vector: List<u8> {
    if space.has(vector) { (old space).has(vector) }
  }

  // This pays for listing the conditions, even if the first few settle the matter.
  effort.spend(conditions.size, space.point.size)
  var open = List<Condition>()
  for at, condition in conditions {
    invariant every vector: List<u8> {
      (space.has(vector) and meets_all(vector, open, modulus))
        == ((old space).has(vector) and meets_all(vector, conditions[..at], modulus))
    }

    effort.spend(space.generators.size + 1, space.point.size)
    values = space.values(condition.row.value)
    if values.is_subset(condition.allowed) { continue }

    match values.intersection(condition.allowed).list() {
      [] => return none
      [value] => space.restrict(condition.row.value, value)
      else => open.push(condition)
    }
  }

  open
}

// Groups smaller than this take more branches than trying the conditions one at a time.
const min_group_size = 3

// allow(may-not-terminate): Each round of calls at least halves the space, so the depth is at most a
// few times the length of the vectors.
fn search(
  space: Space,
  wanted: [Condition],
  required: [Condition],
  spare: Int,
  edit effort: Effort,
) -> List<u8>? {
  claim if succeeds and result is some(found) { solves(found, space, wanted, required, spare) }
  claim if succeeds and result is none {
    every vector: List<u8> { not solves(vector, space, wanted, required, spare) }
  }

  // Of the required conditions that the point breaks, this finds the one with the fewest choices.
  effort.spend(required.size, space.point.size)
  var tightest: read Condition? = none, fewest = Int.max_value()
  for at, condition in required {
    invariant if tightest is none {
      meets_all(space.point, required[..at], space.modulus) and fewest == Int.max_value()
    }

    invariant if tightest is some(chosen) {
      any each in required { identical(each, chosen) }
    }

    if condition.holds(space.point, space.modulus) { continue }
    count = choices(space, condition).count()
    if count == 0 { return none }
    if count < fewest {
      tightest = condition
      fewest = count
    }
  }

  (open, left) = try unsettled(space, wanted, spare, edit effort)
  if open.count(condition => not condition.holds(space.point, space.modulus)) <= left {
    condition = tightest else return space.point
    return search_given(space, [condition], open, required, left, edit effort)
  }

  // A solution breaks at most `left` conditions, so out of left + 1 groups it meets all of one.
  group_count = left + 1
  if open.size >= group_count * min_group_size {
    for first in 0..group_count {
      invariant every vector: List<u8> {
        if solves(vector, space, open, required, left) {
          every tried in 0..first {
            not meets_group(vector, open, tried, group_count, space.modulus)
          }
        }
      }

      group = group_of(open, first, group_count)
      if search_given(space, group, open, required, left, edit effort) is some(found) {
        return found
      }
    }

    prove every vector: List<u8> { not solves(vector, space, open, required, left) } by {
      some_group_is_met(vector, open, group_count, space.modulus)
    }

    return none
  }

  // With groups of one, each that leads nowhere is known to be broken, and uses up a spare.
  var known = copy required
  for at, condition in open[..group_count] {
    invariant every vector: List<u8> {
      if meets_all(vector, known, space.modulus) { meets_all(vector, required, space.modulus) }
    }

    invariant every vector: List<u8> {
      if solves(vector, space, open, required, left) {
        meets_all(vector, known, space.modulus) and broken(vector, open[..at], space.modulus) == at
      }
    }

    found = search_given(space, [condition], open[at + 1..], known, left - at, edit effort)
    if found is not none { return found }
    known.push(condition.negated(space.modulus))
  }

  none
}

// Deals the conditions into groups, and returns one of them.
fn group_of(conditions: [Condition], first: Int, group_count: Int) -> List<Condition> {
  require 0 <= first < group_count
  claim every member in result {
    any at in 0..conditions.size {
      at % group_count == first and identical(conditions[at], member)
    }
  }

  var group = List<Condition>()
  for at in first..conditions.size by group_count {
    prove at % group_count == first
    group.push(conditions[at])
  }

  group
}

// Trying one more value copies and restricts the space. That's a row for each generator, and about
// this many besides. It was measured with slow/step_time.stet.
const branch_overhead = 4

// Searches the part of the space in which all the given conditions hold.
fn search_given(
  take start: Space,
  given: [Condition],
  wanted: [Condition],
  required: [Condition],
  spare: Int,
  edit effort: Effort,
) -> List<u8>? {
  claim if succeeds and result is some(found) { solves(found, old start, wanted, required, spare) }
  claim if succeeds and result is none {
    every vector: List<u8> {
      not (solves(vector, old start, wanted, required, spare)
        and meets_all(vector, given, old start.modulus))
    }
  }

  claim if succeeds and result is some(found) { meets_all(found, given, old start.modulus) }

  spec whole = start
  spec modulus = start.modulus
  var space = start
  for at, condition in given {
    invariant every vector: List<u8> {
      if space.has(vector) {
        whole.has(vector) and meets_all(vector, given[..at], modulus)
      }
    }

    invariant every vector: List<u8> {
      if solves(vector, whole, wanted, required, spare) and meets_all(vector, given, modulus) {
        space.has(vector)
      }
    }

    prove every vector: List<u8> { splits_at(vector, given, at, modulus) }

    effort.spend(space.generators.size + 1, space.point.size)
    values = space.values(condition.row.value)
    if values.is_subset(condition.allowed) { continue }

    // Special remainders share a check, so an example may leave several values to try.
    options = values.intersection(condition.allowed).list()
    last = try options.last()
    for tried, value in options[..options.size - 1] {
      invariant every vector: List<u8> {
        if solves(vector, whole, wanted, required, spare) and meets_all(vector, given, modulus) {
          every i in 0..tried { value_of(condition.row.value, vector, modulus) != options[i] }
        }
      }

      effort.spend(space.generators.size + branch_overhead, space.point.size)
      var part = copy space
      part.restrict(condition.row.value, value)
      found = search_given(part, given[at + 1..], wanted, required, spare, edit effort)
      if found is not none { return found }
    }

    space.restrict(condition.row.value, last)
  }

  search(space, wanted, required, spare, edit effort)
}

// The values of a condition's row that are both possible and allowed.
fn choices(space: Space, condition: Condition) -> Remainders {
  claim every vector: List<u8> {
    if space.has(vector) and condition.is_met(vector, space.modulus) {
      result.holds(value_of(condition.row.value, vector, space.modulus))
    }
  }

  space.values(condition.row.value).intersection(condition.allowed)
}

// Drops the wanted conditions that hold everywhere in the space, or nowhere. Returns the others and
// how many of them may still be broken, or none if too many hold nowhere.
fn unsettled(
  space: Space,
  wanted: [Condition],
  spare: Int,
  edit effort: Effort,
) -> (List<Condition>, Size)? {
  claim if succeeds {
    every vector: List<u8> {
      if space.has(vector) {
        match result {
          some((open, left)) => left - broken(vector, open, space.modulus)
            == spare - broken(vector, wanted, space.modulus)
          none => broken(vector, wanted, space.modulus) > spare
        }
      }
    }
  }

  var open = List<Condition>(), left = spare
  for at, condition in wanted {
    invariant every vector: List<u8> {
      if space.has(vector) {
        left - broken(vector, open, space.modulus)
          == spare - broken(vector, wanted[..at], space.modulus)
      }
    }

    effort.spend(2, space.point.size)
    values = space.values(condition.row.value)
    if values.intersection(condition.allowed).count() == 0 {
      if left == 0 { return none }
      left -= 1
    } else if not values.is_subset(condition.allowed) {
      open.push(condition)
    }
  }

  (open, left)
}
