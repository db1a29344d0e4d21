// Why a table that's hopeless for the widest range of lengths is hopeless for every range.

part of survivors

// It's tried when no lengths or formats are stated.
spec fn is_open_ended(scheme: Scheme, folds: [Fold]) -> Bool {
  is_reduced(scheme)
    and not is_folded_in_vain(scheme)
    and scheme.digit_counts is none
    and scheme.formats is none
    and scheme.min_digits <= scheme.terms.size
    and layout_of(scheme).is_usual(folds)
}

spec fn are_hopeless(tables: [CheckTable], layout: Layout, evidence: Evidence) -> Bool {
  every scheme: Scheme {
    if is_of(scheme, layout, scheme.checks)
        and scheme.formats is none
        and not is_folded_in_vain(scheme)
        and tables.has(scheme.checks) {
      not evidence.admits(scheme)
    }
  }
}

// The same scheme in a wider layout, with a weight of 0 at each new position.
spec fn extended(scheme: Scheme, layout: Layout) -> Scheme {
  opaque

  require layout.extends(layout_of(scheme)), is_reduced(scheme)

  claim is_of(result, layout, scheme.checks) and result.formats is none
  claim result.offset == scheme.offset
  claim if is_folded_in_vain(result) { is_folded_in_vain(scheme) }
  claim every at, term in scheme.terms { result.term_at(at, scheme.terms.size) == term }

  shift = layout.direction.skipped(layout.multipliers.size, scheme.terms.size)
  Scheme {
    terms: range_list(0, layout.multipliers.size).map(at => Term {
      weight: scheme.terms.get(at - shift)?.weight else 0,
      multiplier: layout.multipliers[at],
    }),
    offset: scheme.offset,
    checks: scheme.checks,
    direction: layout.direction,
    min_digits: layout.min_digits,
  }
}

proof fn extending_keeps_sum(scheme: Scheme, layout: Layout, digits: [Digit], count: Int) {
  require layout.extends(layout_of(scheme)), is_reduced(scheme)
  require scheme.takes(digits.size), 0 <= count <= digits.size
  decreases count
  claim extended(scheme, layout).weighted_sum(digits, count) == scheme.weighted_sum(digits, count)

  if count > 0 { extending_keeps_sum(scheme, layout, digits, count - 1) }
}

proof fn extending_keeps_examples(scheme: Scheme, layout: Layout, evidence: Evidence) {
  require layout.extends(layout_of(scheme)), is_reduced(scheme)
  require evidence.admits(scheme), evidence.bad.is_empty()
  claim evidence.admits(extended(scheme, layout))

  prove every number: Identifier {
    if scheme.passes(number) { extended(scheme, layout).passes(number) }
  } by {
    extending_keeps_sum(scheme, layout, number.digits, number.digits.size)
  }
}

proof fn wrong_lengths_are_misses(scheme: Scheme, numbers: [Identifier], lengths: [Size]) {
  require lengths == numbers.map(number => number.digits.size)
  claim variations.outside(lengths, scheme.min_digits, scheme.terms.size) <= scheme.misses(numbers)
}
