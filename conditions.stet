// Turns the examples into conditions on the offset and the weights, which the search can solve.

part proofs/conditions

import ./evidence { Evidence, all_match }
import ./formats { Formats, matches_any_spec }
import ./identifier { Check, Digit, Identifier }
import ./scheme { CheckTable, Modulus, Scheme, never_issued }
import ./search { Condition, Effort, Problem, broken, meets_all }
import ./space { Remainders, Space, is_vector, sum_of_products, value_of }
import ./tried { is_folded_in_vain, is_reduced, layout_of }
import ./unknowns { Unknowns }
import ./variations { Layout }

// The scheme is one of this variation's.
pub spec fn is_of(scheme: Scheme, layout: Layout, checks: CheckTable) -> Bool {
  layout_of(scheme) == layout and scheme.checks == checks and is_reduced(scheme)
}

// The offset, and then the weights.
pub spec fn vector_of(scheme: Scheme) -> [u8] {
  opaque

  claim result.size == 1 + scheme.terms.size and result[0] == scheme.offset
  claim every at in 0..scheme.terms.size { result[1 + at] == scheme.terms[at].weight }
  claim every at in 1..result.size { result[at] == scheme.terms[at - 1].weight }

  [u8(scheme.offset)] + scheme.terms.map(term => u8(term.weight))
}

// The examples as one layout sees them. They're the same for every table of checks.
pub type Rows {
  pub readonly layout: Layout,
  pub readonly formats: Formats?,
  good: List<Example>,
  bad: List<Example>,
  confirmed: List<Example>,
  spare: Size,
  // Those of the last table, since tables of the same modulus usually come together.
  unknowns: Unknowns? = none,
}
  claim are_rows(@good, @layout, @formats)
    and are_rows(@bad, @layout, @formats)
    and are_rows(@confirmed, @layout, @formats)
  claim if @unknowns is some(latest) { latest.suit(@layout, @formats) }

// Whether this offset and these weights fit the examples.
pub spec fn Rows.admit(self, vector: [u8], checks: CheckTable) -> Bool {
  unmet(vector, @good, checks) <= @spare
    and unmet(vector, @bad, checks) == @bad.size
    and unmet(vector, @confirmed, checks) == 0
}

// Returns none if the lengths of the examples already rule the layout out.
pub fn Rows.of(
  layout: Layout,
  formats: Formats?,
  evidence: Evidence,
  edit effort: Effort,
) -> Rows? {
  proved require evidence.keeps_to(formats)
  claim if succeeds and result is some(rows) { rows.layout == layout and rows.formats == formats }
  claim if succeeds {
    every scheme: Scheme {
      if is_of(scheme, layout, scheme.checks) and scheme.formats == formats {
        evidence.admits(scheme)
          == (result is some(rows) and rows.admit(vector_of(scheme), scheme.checks))
      }
    }
  }

  width = layout.multipliers.size
  effort.spend(evidence.confirmed.size, width)
  confirmed = examples(layout, evidence.confirmed)
  if confirmed.size < evidence.confirmed.size { return none }

  effort.spend(evidence.good.size + evidence.bad.size, width)
  good = examples(layout, evidence.good)
  spare = try Size.of(evidence.spare - (evidence.good.size - good.size))
  Rows { layout, formats, good, bad: examples(layout, evidence.bad), confirmed, spare }
}

// One variation's problem. Each solution has a value for each of the unknowns.
pub data Posed { unknowns: Unknowns, problem: Problem }

pub spec fn Posed.has(self, vector: [u8]) -> Bool { @problem.has(@unknowns.merged(vector)) }

pub spec fn Posed.suits(self, layout: Layout, formats: Formats?, checks: CheckTable) -> Bool {
  @unknowns.modulus == checks.size
    and @unknowns.suit(layout, formats)
    and @problem.space.modulus == checks.size
    and @problem.space.point.size == @unknowns.count()
}

// The problem whose solutions fit the examples with this table. Returns none if the variation isn't
// tried, or if the confirmed examples leave no solution.
pub fn Rows.pose(edit self, checks: CheckTable, edit effort: Effort) -> Posed? {
  claim if succeeds and result is some(posed) { posed.suits(@layout, @formats, checks) }
  claim if succeeds {
    every scheme: Scheme {
      if is_of(scheme, @layout, checks) {
        (result is some(posed) and posed.has(vector_of(scheme)))
          == (not is_folded_in_vain(scheme) and @admit(vector_of(scheme), checks))
      }
    }
  }

  if @layout.is_redundant(checks.size) { return none }
  if @unknowns?.modulus != checks.size {
    @unknowns = Unknowns.of(@layout, @formats, checks.size, edit effort)
  }

  unknowns = @unknowns else panic("they were just worked out")
  effort.spend(unknowns.count(), unknowns.count())
  Posed { unknowns, problem: try @problem_for(checks, unknowns, edit effort) }
}

fn Rows.problem_for(self, checks: CheckTable, unknowns: Unknowns, edit effort: Effort) -> Problem? {
  proved require unknowns.modulus == checks.size and unknowns.suit(@layout, @formats)
  claim if succeeds and result is some(problem) {
    problem.space.modulus == checks.size and problem.space.point.size == unknowns.count()
  }

  claim if succeeds {
    every vector: List<u8> {
      if is_vector(vector, unknowns.row_size, checks.size) {
        (result is some(problem) and problem.has(unknowns.merged(vector))) == @admit(vector, checks)
      }
    }
  }

  certain = clearest_first(conditions_for(@confirmed, checks, unknowns))
  prove every vector: List<u8> {
    if vector.size == unknowns.row_size {
      meets_all(unknowns.merged(vector), certain, checks.size)
        == (unmet(vector, @confirmed, checks) == 0)
    }
  }

  var space = Space.whole(checks.size, unknowns.count())
  open = try search.narrow(edit space, certain, edit effort)

  // This pays for shortening the rows.
  if @formats is not none { effort.spend(@good.size + @bad.size, unknowns.count()) }
  Problem {
    space,
    wanted: clearest_first(conditions_for(@good, checks, unknowns)),
    required: open + negations(conditions_for(@bad, checks, unknowns), checks.size),
    spare: @spare,
  }
}

data Example { row: Frozen<List<u8>>, check: Check }

spec fn Example.is_met(self, vector: [u8], checks: CheckTable) -> Bool {
  checks[value_of(@row.value, vector, checks.size)] == @check
}

spec fn unmet(vector: [u8], examples: [Example], checks: CheckTable) -> Int {
  examples.count(example => not example.is_met(vector, checks))
}

// Each is the row of some digits that match.
spec fn are_rows(examples: [Example], layout: Layout, formats: Formats?) -> Bool {
  every example in examples {
    any digits: List<Digit> {
      matches_any_spec(digits, formats) and layout.is_row(example.row.value, digits)
    }
  }
}

spec fn are_rows_of(examples: [Example], layout: Layout, numbers: [Identifier]) -> Bool {
  every example in examples {
    any number in numbers { layout.is_row(example.row.value, number.digits) }
  }
}

spec fn are_covered(examples: [Example], unknowns: Unknowns) -> Bool {
  every example in examples { unknowns.covers(example.row.value) }
}

// Leaves out the identifiers whose length doesn't fit, which every scheme with this layout rejects.
fn examples(layout: Layout, identifiers: [Identifier]) -> List<Example> {
  claim are_rows_of(result, layout, identifiers)
  claim every scheme: Scheme {
    if is_of(scheme, layout, scheme.checks) and all_match(identifiers, scheme.formats) {
      scheme.misses(identifiers)
        == identifiers.size - result.size + unmet(vector_of(scheme), result, scheme.checks)
    }
  }

  var found = List<Example>()
  for at, number in identifiers {
    invariant every scheme: Scheme {
      if is_of(scheme, layout, scheme.checks) and all_match(identifiers, scheme.formats) {
        scheme.misses(identifiers[..at])
          == at - found.size + unmet(vector_of(scheme), found, scheme.checks)
      }
    }

    row = layout.row(number.digits) else continue
    prove every scheme: Scheme {
      if is_of(scheme, layout, scheme.checks) and matches_any_spec(number.digits, scheme.formats) {
        scheme.passes(number)
          == (scheme.checks[value_of(row, vector_of(scheme), scheme.checks.size)] == number.check)
      }
    } by {
      row_gives_check(scheme, layout, scheme.checks, row, number)
    }

    found.push(Example { row: Frozen.of(row), check: number.check })
  }

  found
}

// For each example, the condition that a scheme accepts it.
fn conditions_for(examples: [Example], checks: CheckTable, unknowns: Unknowns) -> List<Condition> {
  proved require unknowns.modulus == checks.size and are_covered(examples, unknowns)
  claim result.size == examples.size
  claim every vector: List<u8> {
    if vector.size == unknowns.row_size {
      broken(unknowns.merged(vector), result, checks.size) == unmet(vector, examples, checks)
    }
  }

  // There are often no bad or confirmed examples, and what follows would be most of a small search.
  if examples.is_empty() { return [] }

  // If the table repeats, a check stands for a remainder in each copy, and the search would try
  // them all for every unknown. Scaling the row leaves it just one. Modulo 20, for example, a sum
  // is 3 or 13 exactly when twice that sum is 6.
  (modulus, period) = (checks.size, period_of(checks))
  copies = modulus / period
  spread =
    List.filled_by(modulus, n => if n % copies == 0 { checks[n / copies] } else { never_issued })
  written_as = List.filled_by('Z' + 1, check => Remainders.below(modulus, n => spread[n] == check))
  prove every check: Check {
    every sum in 0..modulus {
      written_as[check].holds(copies * sum % modulus) == (checks[sum] == check)
    }
  } by {
    space.scaled_remainder(sum, copies, period, modulus)
  }

  examples.map(example => Condition {
    row: space.scaled(unknowns.shorten(example.row), copies, modulus),
    allowed: written_as[example.check],
  })
}

fn negations(conditions: [Condition], modulus: Modulus) -> List<Condition> {
  claim every vector: List<u8> {
    meets_all(vector, result, modulus) == (broken(vector, conditions, modulus) == conditions.size)
  }

  conditions.map(condition => condition.negated(modulus))
}

// The search branches on a check that stands for several remainders. If those come last, the other
// examples have usually settled them. Above modulus 20 every check may, so the fewest come first.
fn clearest_first(conditions: [Condition]) -> List<Condition> {
  claim every modulus: Modulus {
    every vector: List<u8> {
      broken(vector, result, modulus) == broken(vector, conditions, modulus)
    }
  }

  var unclear = conditions.filter(each => each.allowed.count() > 1)
  unclear.sort_by_int(each => each.allowed.count())
  conditions.filter(each => each.allowed.count() <= 1) + unclear
}

pub fn remainders_written_as(check: u8, checks: CheckTable) -> Remainders {
  claim every n in 0..checks.size { result.holds(n) == (checks[n] == check) }

  Remainders.below(checks.size, remainder => checks[remainder] == check)
}

// The size of the shortest table that makes this one when it's repeated.
pub fn period_of(checks: CheckTable) -> Int {
  claim is_period(checks, result)

  for period in 1..checks.size {
    if checks.size % period != 0 { continue }
    if List.filled_by(checks.size, n => checks[n % period]) == checks.bytes { return period }
  }

  checks.size
}

pub spec fn is_period(checks: CheckTable, period: Int) -> Bool {
  period >= 1
    and checks.size % period == 0
    and every n in 0..checks.size { checks[n] == checks[n % period] }
}
