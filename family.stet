// Solves for the weights under each variation.

import random
import ./identifier { Identifier }
import ./options { Options }
import ./scheme { CheckTable, Remainder, Scheme, Term }
import ./search { Condition, Effort, Problem }
import ./solutions { Solutions }
import ./space { Remainders, Space }
import ./variations { Layout }

// All the surviving schemes of one variation. Each solution is an offset and then the weights.
pub type Family { layout: Layout, checks: CheckTable, solutions: Solutions }

// One of the schemes with the fewest exceptions.
pub fn Family.best(self) -> Scheme { @scheme(@solutions.best()) }

// If the schemes aren't all alike, then some of these differ.
pub fn Family.samples(self) -> List<Scheme> { @solutions.samples.map(sample => @scheme(sample)) }

// The positions at which the schemes don't all have the same weight.
pub fn Family.disputed(self) -> List<Int> {
  List.filled_by(@layout.multipliers.size, at => at).filter(at => not @solutions.is_fixed(1 + at))
}

// Whether any of the schemes gives this answer when it's asked if it accepts the number.
pub fn Family.can_answer(self, number: Identifier, answer: Bool, edit effort: Effort) -> Bool {
  row = @layout.row(number.digits) else return not answer
  accepted = Condition {
    row: Frozen.of(row),
    allowed: remainders_written_as(number.check, @checks),
  }

  condition = if answer { accepted } else { accepted.negated(@checks.size) }
  @solutions.find(condition, edit effort) is not none
}

fn Family.scheme(self, solution: [u8]) -> Scheme {
  terms = List.filled_by(@layout.multipliers.size, at => {
    Term { weight: Remainder(solution[1 + at]), multiplier: @layout.multipliers[at] }
  })

  Scheme {
    terms,
    offset: Remainder(solution[0]),
    checks: @checks,
    direction: @layout.direction,
    min_digits: @layout.min_digits,
  }
}

// Returns a family for each variation under which some scheme accepts all but `spare` of the good
// identifiers, and none of the bad.
pub fn surviving(
  take good: List<Identifier>,
  bad: [Identifier],
  spare: Size,
  options: Options,
) -> List<Family> {
  // The search solves groups of examples, and a group of neighboring numbers would say little.
  var shuffled = good, rng = random.new(0)
  rng.shuffle(edit shuffled)

  tables = tables_to_try(shuffled, options)
  var effort = Effort(options.max_steps), families = List<Family>()
  for (shortest, longest) in variations.length_ranges(
    shuffled.map(each => each.digits.size),
    spare,
  ) {
    for layout in variations.layouts(shortest, longest, options.folds) {
      effort.spend(shuffled.size + bad.size, longest)
      good_rows = examples(layout, shuffled)
      bad_rows = examples(layout, bad)
      wrong_length_count = shuffled.size - good_rows.size
      for checks in tables {
        if layout.is_redundant(checks.size) { continue }
        effort.spend(longest + 1, longest + 1)
        problem = Problem {
          space: Space.whole(checks.size, longest + 1),
          wanted: clearest_first(conditions(good_rows, checks)),
          required: conditions(bad_rows, checks).map(accepted => accepted.negated(checks.size)),
          spare: spare - wrong_length_count,
        }

        solutions = Solutions.of(problem, edit effort) else continue
        families.push(Family { layout, checks, solutions })
      }
    }
  }

  families
}

fn tables_to_try(good: [Identifier], options: Options) -> List<CheckTable> {
  letters = Set.of(good.map(each => each.check).filter(check => check.is_letter())).keys().sorted()
  usual = options.moduli.flat_map(modulus => variations.check_tables(modulus, letters))
  Set.of(options.check_tables + usual).keys()
}

data Example { row: Frozen<List<u8>>, check: u8 }

// Leaves out the identifiers whose length doesn't fit, which every scheme with this layout rejects.
fn examples(layout: Layout, identifiers: [Identifier]) -> List<Example> {
  identifiers.filter_map(each => {
    Example { row: Frozen.of(try layout.row(each.digits)), check: each.check }
  })
}

// For each example, the condition that a scheme accepts it.
fn conditions(examples: [Example], checks: CheckTable) -> List<Condition> {
  written_as = List.filled_by('Z' + 1, check => remainders_written_as(u8(check), checks))
  examples.map(example => Condition { row: example.row, allowed: written_as[example.check] })
}

fn remainders_written_as(check: u8, checks: CheckTable) -> Remainders {
  Remainders.below(checks.size, remainder => checks[remainder] == check)
}

// The search branches on a check that stands for several remainders. If those come last, the other
// examples have usually settled them.
fn clearest_first(conditions: [Condition]) -> List<Condition> {
  conditions.filter(each => each.allowed.count() <= 1)
    + conditions.filter(each => each.allowed.count() > 1)
}
