// Why Family.find_unlike misses no disagreement.

part of family

spec fn Family.solution_of(self, scheme: Scheme) -> [u8] { @unknowns.merged(vector_of(scheme)) }

spec fn Family.has_meeting(self, scheme: Scheme, chosen: [Condition]) -> Bool {
  @has(scheme) and meets_all(@solution_of(scheme), chosen, @checks.size)
}

spec fn Family.are_alike_on(
  self,
  rows: [Frozen<List<u8>>],
  a: Scheme,
  b: Scheme,
  period: Int,
) -> Bool {
  every row in rows {
    are_alike(row.value, @solution_of(a), @solution_of(b), @checks.size, period)
  }
}

// Schemes that are alike on all the rows give the same checks in the format.
spec fn Family.is_decided_by(self, rows: [Frozen<List<u8>>], format: Format?, period: Int) -> Bool {
  every a: Scheme {
    every b: Scheme {
      if @has(a) and @has(b) and @are_alike_on(rows, a, b, period) { agree_within(a, b, format) }
    }
  }
}

// Vectors that meet the conditions are alike on as many of the rows.
spec fn pins(chosen: [Condition], rows: [Frozen<List<u8>>], m: Modulus, period: Int) -> Bool {
  period >= 1 and chosen.size <= rows.size and every at, condition in chosen {
    every a: List<u8> {
      every b: List<u8> {
        if condition.is_met(a, m) and condition.is_met(b, m) {
          are_alike(rows[at].value, a, b, m, period)
        }
      }
    }
  }
}

spec fn row_of(layout: Layout, digits: [Digit]) -> [u8] {
  opaque

  claim layout.is_row(result, digits)

  [u8(1)]
    + range_list(0, layout.multipliers.size).map(position => u8(layout.entry(digits, position)))
}

proof fn alike_for_digits(
  family: Family,
  rows: [Frozen<List<u8>>],
  a: Scheme,
  b: Scheme,
  period: Int,
  digits: [Digit],
) {
  spec row = row_of(family.layout, digits)

  require family.has(a), family.has(b), family.are_alike_on(rows, a, b, period)
  require is_period(family.checks, period), matches_any_spec(digits, family.formats)
  require spans(rows.map(each => each.value), family.unknowns.shortened(row))

  claim a.formula_check(digits) == b.formula_check(digits)

  (m, short) = (family.checks.size, family.unknowns.shortened(row))
  if family.layout.takes(digits.size) {
    space.alike_on_span(
      rows.map(each => each.value),
      short,
      family.solution_of(a),
      family.solution_of(b),
      m,
      period,
    )
    row_gives_formula(family, a, digits)
    row_gives_formula(family, b, digits)
  }
}

proof fn row_gives_formula(family: Family, scheme: Scheme, digits: [Digit]) {
  spec row = row_of(family.layout, digits)

  require family.has(scheme),
    family.layout.takes(digits.size),
    matches_any_spec(digits, family.formats)

  claim scheme.formula_check(digits)
    == family.checks[
      value_of(family.unknowns.shortened(row), family.solution_of(scheme), family.checks.size)
    ]

  row_gives_sum(scheme, family.layout, row, digits, scheme.terms.size)
}

proof fn units_decide(family: Family, units: [Frozen<List<u8>>], period: Int) {
  require family.formats is none, is_period(family.checks, period)
  require units.size == family.unknowns.count()
  require every at, each in units { each.value.size == units.size and is_unit(each.value, at) }
  claim family.is_decided_by(units, none, period)

  prove every a: Scheme {
    every b: Scheme {
      if family.has(a) and family.has(b) and family.are_alike_on(units, a, b, period) {
        every digits: List<Digit> { a.formula_check(digits) == b.formula_check(digits) }
      }
    }
  } by {
    prove every digits: List<Digit> { a.formula_check(digits) == b.formula_check(digits) } by {
      units_span(
        units.map(each => each.value),
        family.unknowns.shortened(row_of(family.layout, digits)),
      )
      alike_for_digits(family, units, a, b, period, digits)
    }
  }
}

proof fn units_span(units: [List<u8>], row: [u8]) {
  require units.size == row.size,
    every at, each in units { each.size == units.size and is_unit(each, at) }
  claim spans(units, row)
}

proof fn spanning_rows_decide(
  family: Family,
  format: Format,
  spanning: [List<u8>],
  short: [Frozen<List<u8>>],
  period: Int,
) {
  require is_period(family.checks, period), short.size == spanning.size
  require every at, each in spanning { short[at].value == family.unknowns.shortened(each) }
  require every digits: List<Digit> {
    if format.matches_spec(digits) {
      matches_any_spec(digits, family.formats) and spans(spanning, row_of(family.layout, digits))
    }
  }

  claim family.is_decided_by(short, format, period)

  prove every a: Scheme {
    every b: Scheme {
      if family.has(a) and family.has(b) and family.are_alike_on(short, a, b, period) {
        every digits: List<Digit> {
          if format.matches_spec(digits) { a.formula_check(digits) == b.formula_check(digits) }
        }
      }
    }
  } by {
    prove every digits: List<Digit> {
      if format.matches_spec(digits) { a.formula_check(digits) == b.formula_check(digits) }
    } by {
      shortening_keeps_span(
        family.unknowns,
        spanning,
        short.map(each => each.value),
        row_of(family.layout, digits),
      )
      alike_for_digits(family, short, a, b, period, digits)
    }
  }
}
