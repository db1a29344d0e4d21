// Walks through the variations, and keeps those under which some scheme fits the examples.

part proofs/widest

import ./conditions { Rows, is_of }
import ./evidence { Evidence }
import ./family { Family }
import ./formats { Formats }
import ./identifier { Digit, Identifier }
import ./options { Options, takes_what_is_stated }
import ./scheme { CheckTable, DigitCounts, Scheme, Term }
import ./search { Effort }
import ./tried {
  is_folded_in_vain, is_range_tried, is_reduced, is_table_tried, is_tried, is_tried_but_for_table,
  layout_of,
}
import ./variations { Fold, Layout }

// Returns a family for each variation under which some scheme fits the examples.
pub fn find(evidence: Evidence, options: Options, edit effort: Effort) -> List<Family> {
  proved require not options.lengths_differ_spec()
  claim if succeeds { all_fit(result, evidence, options) }
  claim if succeeds {
    every scheme: Scheme {
      if is_tried(scheme, evidence.good + evidence.confirmed, options) and evidence.admits(scheme) {
        any each in result { each.has(scheme) }
      }
    }
  }

  var kept = evidence.only_stated(options.digit_counts(), options.stated_formats()) else return []
  kept.shuffle()

  // A letter is tried even if the example that it ends was left out.
  tables = tables_to_try(evidence.good + evidence.confirmed, options)
  families_with_tables(tables, kept, options, edit effort)
}

// Each of their schemes fits the examples, and has the lengths and formats that the options state.
pub spec fn all_fit(families: [Family], evidence: Evidence, options: Options) -> Bool {
  every each in families {
    every scheme: Scheme {
      if each.has(scheme) {
        evidence.admits(scheme)
          and scheme.digit_counts == options.digit_counts()
          and scheme.formats == options.stated_formats()
          and options.are_kept_by(scheme)
      }
    }
  }
}

fn tables_to_try(good: [Identifier], options: Options) -> List<CheckTable> {
  claim every table: CheckTable {
    if is_table_tried(table, good, options) { result.has(table) }
  }

  letters =
    Set.of(good.map(each => u8(each.check)).filter(check => check.is_letter())).keys().sorted()
  prove every each in good {
    if each.check is 'A'..='Z' { letters.has(each.check) }
  }

  usual = options.moduli.flat_map(modulus => variations.check_tables(modulus, letters))
  prove every table: CheckTable {
    if is_table_tried(table, good, options) and not options.check_tables.has(table) {
      usual.has(table)
    }
  }

  Set.of(options.check_tables + usual).keys()
}

// Tries the tables with each range of lengths, and each layout of that range.
fn families_with_tables(
  tables: [CheckTable],
  evidence: Evidence,
  options: Options,
  edit effort: Effort,
) -> List<Family> {
  proved require not options.lengths_differ_spec() and evidence.keeps_to(options.stated_formats())
  claim if succeeds { all_fit(result, evidence, options) }
  claim if succeeds {
    every scheme: Scheme {
      if is_sought(scheme, tables, evidence, options) {
        any each in result { each.has(scheme) }
      }
    }
  }

  (digit_counts, formats) = (options.digit_counts(), options.stated_formats())
  ranges = ranges_to_try(evidence, digit_counts)
  promising = promising_tables(tables, ranges, options.folds, evidence, edit effort)
  var families = List<Family>()
  for at, (shortest, longest) in ranges {
    invariant every scheme: Scheme {
      if is_sought(scheme, tables, evidence, options) {
        every i in 0..at {
          if ranges[i] == (scheme.min_digits, scheme.terms.size) {
            any each in families { each.has(scheme) }
          }
        }
      }
    }

    // This comes before the layouts, since a stated length may be too long even to hold one.
    // With formats there may be far fewer unknowns, so Unknowns.of checks those.
    if formats is none { effort.check_unknowns(longest + 1) }
    layouts = variations.layouts(shortest, longest, options.folds, digit_counts)
    spec before = families
    for done, layout in layouts {
      invariant all_fit(families, evidence, options)

      // What was found for the earlier ranges is never lost.
      invariant every scheme: Scheme {
        if any each in before { each.has(scheme) } {
          any each in families { each.has(scheme) }
        }
      }

      invariant every scheme: Scheme {
        if is_sought(scheme, tables, evidence, options) {
          every i in 0..done {
            if layouts[i] == layout_of(scheme) {
              any each in families { each.has(scheme) }
            }
          }
        }
      }

      found = families_with_layout(layout, formats, promising, evidence, edit effort)
      prove every scheme: Scheme {
        if layout_of(scheme) == layout and scheme.formats == formats { options.are_kept_by(scheme) }
      } by {
        takes_what_is_stated(scheme, options)
      }

      families.append(found)
    }
  }

  families
}

spec fn is_sought(
  scheme: Scheme,
  tables: [CheckTable],
  evidence: Evidence,
  options: Options,
) -> Bool {
  tables.has(scheme.checks)
    and is_tried_but_for_table(scheme, evidence.good + evidence.confirmed, options)
    and evidence.admits(scheme)
}

// The fewest and the most digits that a scheme may take.
fn ranges_to_try(evidence: Evidence, stated: DigitCounts?) -> List<(Size, Size)> {
  spec seen = evidence.good + evidence.confirmed

  claim if stated is some(counts) { result == [(counts[0], counts[counts.size - 1])] }
  claim every scheme: Scheme {
    if scheme.digit_counts == stated
        and is_range_tried(scheme, seen)
        and scheme.misses(seen) <= evidence.spare {
      result.has((scheme.min_digits, scheme.terms.size))
    }
  }

  if stated is some(counts) { return [(counts[0], counts[counts.size - 1])] }

  lengths: List<Size> =
    evidence.good.map(each => each.digits.size) + evidence.confirmed.map(each => each.digits.size)
  ranges = variations.length_ranges(lengths, evidence.spare)
  prove every scheme: Scheme {
    if scheme.digit_counts is none
        and is_range_tried(scheme, seen)
        and scheme.misses(seen) <= evidence.spare {
      ranges.has((scheme.min_digits, scheme.terms.size))
    }
  } by {
    wrong_lengths_are_misses(scheme, seen, lengths)
  }

  ranges
}

// Tries each of the tables with one layout.
fn families_with_layout(
  layout: Layout,
  formats: Formats?,
  tables: [CheckTable],
  evidence: Evidence,
  edit effort: Effort,
) -> List<Family> {
  proved require evidence.keeps_to(formats)
  claim if succeeds {
    every scheme: Scheme {
      (any each in result { each.has(scheme) })
        == (is_of(scheme, layout, scheme.checks)
          and scheme.formats == formats
          and tables.has(scheme.checks)
          and not is_folded_in_vain(scheme)
          and evidence.admits(scheme))
    }
  }

  var rows = Rows.of(layout, formats, evidence, edit effort) else return []
  var families = List<Family>()
  for checks in tables {
    posed = rows.pose(checks, edit effort) else continue
    families.push(Family.of(layout, formats, checks, posed, edit effort) else continue)
  }

  families
}

// A few stray lines make a hundred ranges of lengths, so this first rules out tables for all of
// them at once. A scheme that's extended to the widest range accepts all that it did. It may
// accept bad examples too, so those can't be used here.
fn promising_tables(
  tables: [CheckTable],
  ranges: [(Size, Size)],
  folds: [Fold],
  evidence: Evidence,
  edit effort: Effort,
) -> List<CheckTable> {
  claim if succeeds and ranges.size <= 1 { result == tables }
  claim if succeeds {
    every scheme: Scheme {
      if tables.has(scheme.checks)
          and ranges.has((scheme.min_digits, scheme.terms.size))
          and is_open_ended(scheme, folds)
          and scheme.misses(evidence.good) <= evidence.spare
          and scheme.misses(evidence.confirmed) == 0 {
        result.has(scheme.checks)
      }
    }
  }

  if ranges.size <= 1 { return copy tables }
  shortest = ranges.map(range => range.0).min() else panic("there are several")
  longest = ranges.map(range => range.1).max() else panic("there are several")
  effort.check_unknowns(longest + 1)

  without_bad = Evidence { ..evidence, bad: [] }
  widest = variations.layouts(shortest, longest, folds)
  var hopeless = copy tables
  for at, layout in widest {
    invariant every done in widest[..at] { are_hopeless(hopeless, done, without_bad) }

    hopeless = hopeless_tables(hopeless, layout, without_bad, edit effort)
  }

  prove every scheme: Scheme {
    if ranges.has((scheme.min_digits, scheme.terms.size))
        and is_open_ended(scheme, folds)
        and without_bad.admits(scheme) {
      not hopeless.has(scheme.checks)
    }
  } by {
    variations.some_layout_extends(layout_of(scheme), widest, shortest, longest, folds)
    prove every layout in widest {
      if layout.extends(layout_of(scheme)) { not hopeless.has(scheme.checks) }
    } by {
      extending_keeps_examples(scheme, layout, without_bad)
    }
  }

  tables.filter(checks => not hopeless.has(checks))
}

// The tables with which no scheme of this layout accepts enough of the examples.
fn hopeless_tables(
  tables: [CheckTable],
  layout: Layout,
  evidence: Evidence,
  edit effort: Effort,
) -> List<CheckTable> {
  claim if succeeds {
    every checks in result { tables.has(checks) }
  }

  claim if succeeds { are_hopeless(result, layout, evidence) }

  var rows = Rows.of(layout, none, evidence, edit effort) else return copy tables
  var hopeless = List<CheckTable>()
  for checks in tables {
    if rows.pose(checks, edit effort) is some(posed)
        and posed.problem.solve(edit effort) is not none {
      continue
    }

    prove are_hopeless([checks], layout, evidence)
    hopeless.push(checks)
  }

  hopeless
}
