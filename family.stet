// Solves for the weights under each variation.

part proofs/agreement, proofs/widest

import ./conditions {
  Posed, Rows, is_of, is_period, period_of, remainders_written_as, row_gives_check, row_gives_sum,
  vector_of,
}
import ./evidence { Evidence }
import ./formats { Format, Formats, matches_any, matches_any_spec }
import ./identifier { Check, Digit, Identifier }
import ./options { Options }
import ./question { agree_within }
import ./scheme { CheckTable, DigitCounts, Modulus, Remainder, Scheme, Term, never_issued }
import ./search { Condition, Effort, Problem, broken, meets_all }
import ./solutions { Solutions }
import ./space {
  Remainders, Space, are_alike, is_step, is_unit, is_vector, reaches, spans, sum_of_products, unit,
  value_of,
}
import ./tried {
  is_folded_in_vain, is_range_tried, is_reduced, is_table_tried, is_tried, is_tried_but_for_table,
  layout_of,
}
import ./unknowns { Unknowns, shortening_keeps_span, shortening_keeps_value }
import ./variations { Fold, Layout }

// All the surviving schemes of one variation. Each solution has a value for each unknown.
pub type Family {
  layout: Layout,
  formats: Formats?,
  checks: CheckTable,
  unknowns: Unknowns,
  solutions: Solutions,
}
  claim @solutions.modulus() == @checks.size and @solutions.has_its_samples()
  claim @unknowns.modulus == @checks.size and @unknowns.suit(@layout, @formats)
  claim every vector: List<u8> {
    if @solutions.has(vector) { is_vector(vector, @unknowns.count(), @checks.size) }
  }

pub spec fn Family.has(self, scheme: Scheme) -> Bool {
  opaque
  is_of(scheme, @layout, @checks)
    and scheme.formats == @formats
    and @solutions.has(@unknowns.merged(vector_of(scheme)))
}

// Returns the schemes that solve one variation's problem, or none if there aren't any.
pub fn Family.of(
  layout: Layout,
  formats: Formats?,
  checks: CheckTable,
  take posed: Posed,
  edit effort: Effort,
) -> Family? {
  proved require posed.suits(layout, formats, checks)
  claim if succeeds {
    every scheme: Scheme {
      (result is some(family) and family.has(scheme))
        == (is_of(scheme, layout, checks)
          and scheme.formats == formats
          and (old posed).has(vector_of(scheme)))
    }
  }

  Posed { unknowns, problem } = take posed
  Family { layout, formats, checks, unknowns, solutions: try Solutions.of(problem, edit effort) }
}

// One of the schemes with the fewest exceptions.
pub fn Family.best(self) -> Scheme {
  claim @has(result)

  @scheme(@solutions.best())
}

// If the schemes aren't all alike, then some of these usually differ. They might not if several
// remainders share a check.
pub fn Family.samples(self) -> List<Scheme> {
  claim every scheme in result { @has(scheme) }

  @solutions.samples.map(sample => @scheme(sample))
}

// Returns a scheme that disagrees with `other` about some number, if any does.
pub fn Family.find_unlike(self, other: Scheme, edit effort: Effort) -> Scheme? {
  claim if succeeds and result is some(found) { @has(found) }
  claim if succeeds and result is none {
    every scheme: Scheme {
      if @has(scheme) { scheme.acts_like(other, scheme.formats) }
    }
  }

  (size, period) = (@solutions.best().size, period_of(@checks))
  stated = @formats else {
    units = List.filled_by(size, at => Frozen.of(unit(size, at)))
    proof units_decide(self, units, period)
    return @find_unlike_in(none, other, units, period, [], edit effort)
  }

  // Weights that a format can't tell apart may be countless, so only its sums are compared. Taking
  // the formats one at a time keeps the choices in each from multiplying.
  for at, format in stated.value {
    invariant every scheme: Scheme {
      if @has(scheme) {
        every done in 0..at { agree_within(other, scheme, stated.value[done]) }
      }
    }

    spanning = @layout.spanning_rows(format)
    short = spanning.map(row => @unknowns.shorten(Frozen.of(row)))
    proof spanning_rows_decide(self, format, spanning, short, period)
    effort.spend(short.size, size)
    rows = short.filter(row => not @solutions.settles(row.value))
    prove every a: Scheme {
      every b: Scheme {
        if @has(a) and @has(b) and @are_alike_on(rows, a, b, period) {
          @are_alike_on(short, a, b, period)
        }
      }
    }

    if @find_unlike_in(format, other, rows, period, [], edit effort) is some(found) { return found }
  }

  none
}

// Tries each value of each row in turn, and `chosen` has the values that it has picked so far.
// If the table repeats, values that are a whole period apart give the same checks.
// allow(may-not-terminate): Each call picks one more value, until all are picked.
fn Family.find_unlike_in(
  self,
  format: Format?,
  other: Scheme,
  rows: [Frozen<List<u8>>],
  period: Int,
  chosen: [Condition],
  edit effort: Effort,
) -> Scheme? {
  proved require @is_decided_by(rows, format, period) and pins(chosen, rows, @checks.size, period)
  claim if succeeds and result is some(found) { @has(found) }
  claim if succeeds and result is none {
    every scheme: Scheme {
      if @has_meeting(scheme, chosen) { agree_within(other, scheme, format) }
    }
  }

  solution = try @solutions.find(chosen, edit effort)
  if chosen.size == rows.size {
    scheme = @scheme(solution)
    prove every alike: Scheme {
      if @has_meeting(alike, chosen) { @are_alike_on(rows, scheme, alike, period) }
    }

    if question.agree(other, scheme, format) { return none }
    return scheme
  }

  row = rows[chosen.size]
  for value in 0..period {
    invariant every scheme: Scheme {
      if @has_meeting(scheme, chosen)
          and value_of(row.value, @solution_of(scheme), @checks.size) % period < value {
        agree_within(other, scheme, format)
      }
    }

    next = Condition { row, allowed: Remainders.below(@checks.size, n => n % period == value) }
    found = @find_unlike_in(format, other, rows, period, chosen + [next], edit effort)
    if found is not none { return found }
  }

  none
}

// The positions at which the schemes don't all have the same weight.
pub fn Family.disputed(self) -> List<Int> {
  claim every a: Scheme {
    every b: Scheme {
      if @has(a) and @has(b) { a.agrees_with(b, result) }
    }
  }

  List.filled_by(@layout.multipliers.size, at => at).filter(at => {
    not (@unknowns.index_of(1 + at) is some(index) and @solutions.is_fixed(index))
  })
}

// Whether any of the schemes gives this answer when it's asked if it accepts the number.
pub fn Family.can_answer(self, number: Identifier, answer: Bool, edit effort: Effort) -> Bool {
  claim if succeeds {
    result == any scheme: Scheme { @has(scheme) and scheme.passes(number) == answer }
  }

  prove @has(@best())
  if not matches_any(number.digits, @formats) { return not answer }
  row = Frozen.of(@layout.row(number.digits) else return not answer)
  accepted = Condition {
    row: @unknowns.shorten(row),
    allowed: remainders_written_as(number.check, @checks),
  }

  prove every scheme: Scheme {
    if is_of(scheme, @layout, @checks) and scheme.formats == @formats {
      accepted.is_met(@unknowns.merged(vector_of(scheme)), @checks.size) == scheme.passes(number)
    }
  } by {
    row_gives_check(scheme, @layout, @checks, row.value, number)
    shortening_keeps_value(@unknowns, row.value, vector_of(scheme))
  }

  condition = if answer { accepted } else { accepted.negated(@checks.size) }
  found = @solutions.find([condition], edit effort) else return false
  prove @has(@scheme(found)) and @scheme(found).passes(number) == answer
  true
}

fn Family.scheme(self, solution: [u8]) -> Scheme {
  proved require @solutions.has(solution)
  claim never panics
  claim @has(result) and is_of(result, @layout, @checks) and result.formats == @formats
  claim @unknowns.merged(vector_of(result)) == solution

  vector = @unknowns.lengthen(solution)
  terms = List.filled_by(@layout.multipliers.size, at => {
    Term { weight: Remainder(vector[1 + at]), multiplier: @layout.multipliers[at] }
  })

  Scheme {
    terms,
    offset: Remainder(vector[0]),
    checks: @checks,
    direction: @layout.direction,
    min_digits: @layout.min_digits,
    digit_counts: @layout.digit_counts,
    formats: @formats,
  }
}

// Each of their schemes fits the examples, and has the lengths and formats that the options state.
pub spec fn all_fit(families: [Family], evidence: Evidence, options: Options) -> Bool {
  every each in families {
    every scheme: Scheme {
      if each.has(scheme) {
        evidence.admits(scheme)
          and scheme.digit_counts == options.digit_counts()
          and scheme.formats == options.stated_formats()
          and options.are_kept_by(scheme)
      }
    }
  }
}

// Returns a family for each variation under which some scheme fits the examples.
pub fn surviving(evidence: Evidence, options: Options, edit effort: Effort) -> List<Family> {
  proved require not options.lengths_differ_spec()
  claim if succeeds { all_fit(result, evidence, options) }
  claim if succeeds {
    every scheme: Scheme {
      if is_tried(scheme, evidence.good + evidence.confirmed, options) and evidence.admits(scheme) {
        any each in result { each.has(scheme) }
      }
    }
  }

  var kept = evidence.only_stated(options.digit_counts(), options.stated_formats()) else return []
  kept.shuffle()

  // A letter is tried even if the example that it ends was left out.
  tables = tables_to_try(evidence.good + evidence.confirmed, options)
  families_with_tables(tables, kept, options, edit effort)
}

// Tries the tables with each range of lengths, and each layout of that range.
fn families_with_tables(
  tables: [CheckTable],
  evidence: Evidence,
  options: Options,
  edit effort: Effort,
) -> List<Family> {
  proved require not options.lengths_differ_spec() and evidence.keeps_to(options.stated_formats())
  claim if succeeds { all_fit(result, evidence, options) }
  claim if succeeds {
    every scheme: Scheme {
      if is_sought(scheme, tables, evidence, options) {
        any each in result { each.has(scheme) }
      }
    }
  }

  (digit_counts, formats) = (options.digit_counts(), options.stated_formats())
  ranges = ranges_to_try(evidence, digit_counts)
  promising = promising_tables(tables, ranges, options.folds, evidence, edit effort)
  prove every scheme: Scheme {
    if is_sought(scheme, tables, evidence, options) { promising.has(scheme.checks) }
  }

  var families = List<Family>()
  for at, (shortest, longest) in ranges {
    invariant every scheme: Scheme {
      if is_sought(scheme, tables, evidence, options) {
        every i in 0..at {
          if ranges[i] == (scheme.min_digits, scheme.terms.size) {
            any each in families { each.has(scheme) }
          }
        }
      }
    }

    // This comes before the layouts, since a stated length may be too long even to hold one.
    // With formats there may be far fewer unknowns, so Unknowns.of checks those.
    if formats is none { effort.check_unknowns(longest + 1) }
    layouts = variations.layouts(shortest, longest, options.folds, digit_counts)
    spec before = families
    for done, layout in layouts {
      invariant all_fit(families, evidence, options)

      // What was found for the earlier ranges is never lost.
      invariant every scheme: Scheme {
        if any each in before { each.has(scheme) } {
          any each in families { each.has(scheme) }
        }
      }

      invariant every scheme: Scheme {
        if is_sought(scheme, tables, evidence, options) {
          every i in 0..done {
            if layouts[i] == layout_of(scheme) {
              any each in families { each.has(scheme) }
            }
          }
        }
      }

      families.append(families_with_layout(layout, formats, promising, evidence, edit effort))
    }
  }

  families
}

spec fn is_sought(
  scheme: Scheme,
  tables: [CheckTable],
  evidence: Evidence,
  options: Options,
) -> Bool {
  tables.has(scheme.checks)
    and is_tried_but_for_table(scheme, evidence.good + evidence.confirmed, options)
    and evidence.admits(scheme)
}

// The fewest and the most digits that a scheme may take.
fn ranges_to_try(evidence: Evidence, stated: DigitCounts?) -> List<(Size, Size)> {
  spec seen = evidence.good + evidence.confirmed

  claim if stated is some(counts) { result == [(counts[0], counts[counts.size - 1])] }
  claim every scheme: Scheme {
    if scheme.digit_counts == stated and is_range_tried(scheme, seen) and evidence.admits(scheme) {
      result.has((scheme.min_digits, scheme.terms.size))
    }
  }

  if stated is some(counts) { return [(counts[0], counts[counts.size - 1])] }

  lengths: List<Size> =
    evidence.good.map(each => each.digits.size) + evidence.confirmed.map(each => each.digits.size)
  ranges = variations.length_ranges(lengths, evidence.spare)
  prove every scheme: Scheme {
    if scheme.digit_counts is none and is_range_tried(scheme, seen) and evidence.admits(scheme) {
      ranges.has((scheme.min_digits, scheme.terms.size))
    }
  } by {
    wrong_lengths_are_misses(scheme, seen, lengths)
  }

  ranges
}

// A few stray lines make a hundred ranges of lengths, so this first rules out tables for all of
// them at once. A scheme that's extended to the widest range accepts all that it did. It may
// accept bad examples too, so those can't be used here.
fn promising_tables(
  tables: [CheckTable],
  ranges: [(Size, Size)],
  folds: [Fold],
  evidence: Evidence,
  edit effort: Effort,
) -> List<CheckTable> {
  claim if succeeds and ranges.size <= 1 { result == tables }
  claim if succeeds {
    every scheme: Scheme {
      if tables.has(scheme.checks)
          and ranges.has((scheme.min_digits, scheme.terms.size))
          and is_open_ended(scheme, folds)
          and evidence.admits(scheme) {
        result.has(scheme.checks)
      }
    }
  }

  if ranges.size <= 1 { return copy tables }
  shortest = ranges.map(range => range.0).min() else panic("there are several")
  longest = ranges.map(range => range.1).max() else panic("there are several")
  effort.check_unknowns(longest + 1)

  without_bad = Evidence { ..evidence, bad: [] }
  widest = variations.layouts(shortest, longest, folds)
  var hopeless = copy tables
  for at, layout in widest {
    invariant every done in widest[..at] { are_hopeless(hopeless, done, without_bad) }

    hopeless = hopeless_tables(hopeless, layout, without_bad, edit effort)
  }

  prove every scheme: Scheme {
    if ranges.has((scheme.min_digits, scheme.terms.size))
        and is_open_ended(scheme, folds)
        and without_bad.admits(scheme) {
      not hopeless.has(scheme.checks)
    }
  } by {
    variations.some_layout_extends(layout_of(scheme), widest, shortest, longest, folds)
    prove every layout in widest {
      if layout.extends(layout_of(scheme)) { not hopeless.has(scheme.checks) }
    } by {
      extending_keeps_examples(scheme, layout, without_bad)
    }
  }

  tables.filter(checks => not hopeless.has(checks))
}

// The tables with which no scheme of this layout accepts enough of the examples.
fn hopeless_tables(
  tables: [CheckTable],
  layout: Layout,
  evidence: Evidence,
  edit effort: Effort,
) -> List<CheckTable> {
  claim if succeeds {
    every checks in result { tables.has(checks) }
  }

  claim if succeeds { are_hopeless(result, layout, evidence) }

  var rows = Rows.of(layout, none, evidence, edit effort) else return copy tables
  var hopeless = List<CheckTable>()
  for checks in tables {
    if rows.pose(checks, edit effort) is some(posed)
        and posed.problem.solve(edit effort) is not none {
      continue
    }

    prove are_hopeless([checks], layout, evidence)
    hopeless.push(checks)
  }

  hopeless
}

// Tries each of the tables with one layout.
fn families_with_layout(
  layout: Layout,
  formats: Formats?,
  tables: [CheckTable],
  evidence: Evidence,
  edit effort: Effort,
) -> List<Family> {
  proved require evidence.keeps_to(formats)
  claim if succeeds {
    every scheme: Scheme {
      (any each in result { each.has(scheme) })
        == (is_of(scheme, layout, scheme.checks)
          and scheme.formats == formats
          and tables.has(scheme.checks)
          and not is_folded_in_vain(scheme)
          and evidence.admits(scheme))
    }
  }

  var rows = Rows.of(layout, formats, evidence, edit effort) else return []
  var families = List<Family>()
  for at, checks in tables {
    invariant every scheme: Scheme {
      (any each in families { each.has(scheme) })
        == (is_of(scheme, layout, scheme.checks)
          and scheme.formats == formats
          and tables[..at].has(scheme.checks)
          and not is_folded_in_vain(scheme)
          and evidence.admits(scheme))
    }

    posed = rows.pose(checks, edit effort) else continue
    families.push(Family.of(layout, formats, checks, posed, edit effort) else continue)
  }

  families
}

fn tables_to_try(good: [Identifier], options: Options) -> List<CheckTable> {
  claim every table: CheckTable {
    if is_table_tried(table, good, options) { result.has(table) }
  }

  letters =
    Set.of(good.map(each => u8(each.check)).filter(check => check.is_letter())).keys().sorted()
  prove every each in good {
    if each.check is 'A'..='Z' { letters.has(each.check) }
  }

  usual = options.moduli.flat_map(modulus => variations.check_tables(modulus, letters))
  prove every table: CheckTable {
    if is_table_tried(table, good, options) and not options.check_tables.has(table) {
      usual.has(table)
    }
  }

  Set.of(options.check_tables + usual).keys()
}
