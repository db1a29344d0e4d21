// Answers questions about the surviving schemes of one variation, without listing them.

part proofs/agreement

import ./conditions {
  Posed, is_of, is_period, period_of, remainders_written_as, row_gives_check, row_gives_sum,
  vector_of,
}
import ./formats { Format, Formats, matches_any, matches_any_spec }
import ./identifier { Digit, Identifier }
import ./question { agree_within }
import ./scheme { CheckTable, Modulus, Remainder, Scheme, Term }
import ./search { Condition, Effort, meets_all }
import ./solutions { Solutions }
import ./space { Remainders, are_alike, is_unit, is_vector, spans, unit, value_of }
import ./unknowns { Unknowns, shortening_keeps_span, shortening_keeps_value }
import ./variations { Layout }

// All the surviving schemes of one variation. Each solution has a value for each unknown.
pub type Family {
  layout: Layout,
  formats: Formats?,
  checks: CheckTable,
  unknowns: Unknowns,
  solutions: Solutions,
}
  claim @solutions.modulus() == @checks.size and @solutions.has_its_samples()
  claim @unknowns.modulus == @checks.size and @unknowns.suit(@layout, @formats)
  claim every vector: List<u8> {
    if @solutions.has(vector) { is_vector(vector, @unknowns.count(), @checks.size) }
  }

pub spec fn Family.has(self, scheme: Scheme) -> Bool {
  opaque
  is_of(scheme, @layout, @checks)
    and scheme.formats == @formats
    and @solutions.has(@unknowns.merged(vector_of(scheme)))
}

// Returns the schemes that solve one variation's problem, or none if there aren't any.
pub fn Family.of(
  layout: Layout,
  formats: Formats?,
  checks: CheckTable,
  take posed: Posed,
  edit effort: Effort,
) -> Family? {
  proved require posed.suits(layout, formats, checks)
  claim if succeeds {
    every scheme: Scheme {
      (result is some(family) and family.has(scheme))
        == (is_of(scheme, layout, checks)
          and scheme.formats == formats
          and (old posed).has(vector_of(scheme)))
    }
  }

  Posed { unknowns, problem } = take posed
  Family { layout, formats, checks, unknowns, solutions: try Solutions.of(problem, edit effort) }
}

// One of the schemes with the fewest exceptions.
pub fn Family.best(self) -> Scheme {
  claim @has(result)

  @scheme(@solutions.best())
}

// If the schemes aren't all alike, then some of these usually differ. They might not if several
// remainders share a check.
pub fn Family.samples(self) -> List<Scheme> {
  claim every scheme in result { @has(scheme) }

  @solutions.samples.map(sample => @scheme(sample))
}

// Returns a scheme that disagrees with `other` about some number, if any does.
pub fn Family.find_unlike(self, other: Scheme, edit effort: Effort) -> Scheme? {
  claim if succeeds and result is some(found) { @has(found) }
  claim if succeeds and result is none {
    every scheme: Scheme {
      if @has(scheme) { scheme.acts_like(other, scheme.formats) }
    }
  }

  (size, period) = (@solutions.best().size, period_of(@checks))
  stated = @formats else {
    units = List.filled_by(size, at => Frozen.of(unit(size, at)))
    proof units_decide(self, units, period)
    return @find_unlike_in(none, other, units, period, [], edit effort)
  }

  // Weights that a format can't tell apart may be countless, so only its sums are compared. Taking
  // the formats one at a time keeps the choices in each from multiplying.
  for at, format in stated.value {
    invariant every scheme: Scheme {
      if @has(scheme) {
        every done in 0..at { agree_within(other, scheme, stated.value[done]) }
      }
    }

    spanning = @layout.spanning_rows(format)
    short = spanning.map(row => @unknowns.shorten(Frozen.of(row)))
    proof spanning_rows_decide(self, format, spanning, short, period)
    effort.spend(short.size, size)
    rows = short.filter(row => not @solutions.settles(row.value))
    prove every a: Scheme {
      every b: Scheme {
        if @has(a) and @has(b) and @are_alike_on(rows, a, b, period) {
          @are_alike_on(short, a, b, period)
        }
      }
    }

    if @find_unlike_in(format, other, rows, period, [], edit effort) is some(found) { return found }
  }

  none
}

// Tries each value of each row in turn, and `chosen` has the values that it has picked so far.
// If the table repeats, values that are a whole period apart give the same checks.
// allow(may-not-terminate): Each call picks one more value, until all are picked.
fn Family.find_unlike_in(
  self,
  format: Format?,
  other: Scheme,
  rows: [Frozen<List<u8>>],
  period: Int,
  chosen: [Condition],
  edit effort: Effort,
) -> Scheme? {
  proved require @is_decided_by(rows, format, period) and pins(chosen, rows, @checks.size, period)
  claim if succeeds and result is some(found) { @has(found) }
  claim if succeeds and result is none {
    every scheme: Scheme {
      if @has_meeting(scheme, chosen) { agree_within(other, scheme, format) }
    }
  }

  solution = try @solutions.find(chosen, edit effort)
  if chosen.size == rows.size {
    scheme = @scheme(solution)
    prove every alike: Scheme {
      if @has_meeting(alike, chosen) { @are_alike_on(rows, scheme, alike, period) }
    }

    if question.agree(other, scheme, format) { return none }
    return scheme
  }

  row = rows[chosen.size]
  for value in 0..period {
    invariant every scheme: Scheme {
      if @has_meeting(scheme, chosen)
          and value_of(row.value, @solution_of(scheme), @checks.size) % period < value {
        agree_within(other, scheme, format)
      }
    }

    next = Condition { row, allowed: Remainders.below(@checks.size, n => n % period == value) }
    found = @find_unlike_in(format, other, rows, period, chosen + [next], edit effort)
    if found is not none { return found }
  }

  none
}

// The positions at which the schemes don't all have the same weight.
pub fn Family.disputed(self) -> List<Int> {
  claim every a: Scheme {
    every b: Scheme {
      if @has(a) and @has(b) { a.agrees_with(b, result) }
    }
  }

  List.filled_by(@layout.multipliers.size, at => at).filter(at => {
    not (@unknowns.index_of(1 + at) is some(index) and @solutions.is_fixed(index))
  })
}

// Whether any of the schemes gives this answer when it's asked if it accepts the number.
pub fn Family.can_answer(self, number: Identifier, answer: Bool, edit effort: Effort) -> Bool {
  claim if succeeds {
    result == any scheme: Scheme { @has(scheme) and scheme.passes(number) == answer }
  }

  prove @has(@best())
  if not matches_any(number.digits, @formats) { return not answer }
  row = Frozen.of(@layout.row(number.digits) else return not answer)
  accepted = Condition {
    row: @unknowns.shorten(row),
    allowed: remainders_written_as(number.check, @checks),
  }

  prove every scheme: Scheme {
    if is_of(scheme, @layout, @checks) and scheme.formats == @formats {
      accepted.is_met(@unknowns.merged(vector_of(scheme)), @checks.size) == scheme.passes(number)
    }
  } by {
    row_gives_check(scheme, @layout, @checks, row.value, number)
    shortening_keeps_value(@unknowns, row.value, vector_of(scheme))
  }

  condition = if answer { accepted } else { accepted.negated(@checks.size) }
  found = @solutions.find([condition], edit effort) else return false
  prove @has(@scheme(found)) and @scheme(found).passes(number) == answer
  true
}

fn Family.scheme(self, solution: [u8]) -> Scheme {
  proved require @solutions.has(solution)
  claim never panics
  claim @has(result) and is_of(result, @layout, @checks) and result.formats == @formats
  claim @unknowns.merged(vector_of(result)) == solution

  vector = @unknowns.lengthen(solution)
  terms = List.filled_by(@layout.multipliers.size, at => {
    Term { weight: Remainder(vector[1 + at]), multiplier: @layout.multipliers[at] }
  })

  Scheme {
    terms,
    offset: Remainder(vector[0]),
    checks: @checks,
    direction: @layout.direction,
    min_digits: @layout.min_digits,
    digit_counts: @layout.digit_counts,
    formats: @formats,
  }
}
