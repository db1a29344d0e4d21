// Says which schemes are tried, by README.md and NOTES.md. The claims hold the search to this, so
// it's all spec, and is kept apart from the code that lists the variations.

import ./identifier { Identifier }
import ./options { Options }
import ./scheme { CheckTable, Scheme }
import ./variations { Layout }

// Here the confirmed examples count as good ones.
pub spec fn is_tried(scheme: Scheme, good: [Identifier], options: Options) -> Bool {
  is_table_tried(scheme.checks, good, options) and is_tried_but_for_table(scheme, good, options)
}

pub spec fn is_tried_but_for_table(scheme: Scheme, good: [Identifier], options: Options) -> Bool {
  is_reduced(scheme)
    and scheme.digit_counts == options.digit_counts()
    and scheme.formats == options.stated_formats()
    and is_range_tried(scheme, good)
    and layout_of(scheme).is_usual(options.folds)
    and not is_folded_in_vain(scheme)
}

pub spec fn is_range_tried(scheme: Scheme, good: [Identifier]) -> Bool {
  if scheme.digit_counts is some(counts) {
    return scheme.min_digits == counts[0] and scheme.terms.size == counts[counts.size - 1]
  }

  scheme.min_digits <= scheme.terms.size
    and (any number in good { number.digits.size == scheme.min_digits })
    and (any number in good { number.digits.size == scheme.terms.size })
}

pub spec fn is_table_tried(table: CheckTable, good: [Identifier], options: Options) -> Bool {
  options.check_tables.has(table)
    or (options.moduli.has(table.size)
      and variations.is_usual_table(table, good.map(number => u8(number.check))))
}

pub spec fn is_reduced(scheme: Scheme) -> Bool {
  scheme.offset < scheme.checks.size
    and every term in scheme.terms { term.weight < scheme.checks.size }
}

// Folding changes nothing modulo 3 or 9.
pub spec fn is_folded_in_vain(scheme: Scheme) -> Bool {
  scheme.checks.size is 3 | 9 and any term in scheme.terms { term.multiplier != 1 }
}

pub spec fn layout_of(scheme: Scheme) -> Layout {
  Layout {
    multipliers: scheme.terms.map(term => term.multiplier),
    direction: scheme.direction,
    min_digits: scheme.min_digits,
    digit_counts: scheme.digit_counts,
  }
}
