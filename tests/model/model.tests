// A model that tries every scheme, one at a time. It shares no logic with the package.

import checkdigit { Length, Options, Verdict }
import ../../fixtures/issuers { weighted }

// Weights and doubling are listed from the end that the scheme starts at.
pub data Model {
  table: Text,
  offset: Int,
  weights: List<Int>,
  doubles: Doubling,
  is_from_left: Bool,
  shortest: Int,
  // The lengths that were stated, if any were. These count the check.
  stated: List<Length> = [],
  patterns: List<Pattern> = [],
}

// A format, as the digits that each of its places allows.
pub data Pattern { places: List<Text> }

pub fn matches(patterns: [Pattern], body: Str) -> Bool {
  patterns.is_empty() or patterns.any(pattern => {
    pattern.places.size == body.size
      and List.filled_by(body.size, at => at).all(at => pattern.places[at].has(body[at]))
  })
}

pub type Doubling = neither | first | second

pub fn Doubling.applies(self, at: Int) -> Bool {
  self == if at % 2 == 0 { Doubling.first } else { Doubling.second }
}

pub fn allows(stated: [Length], length: Int) -> Bool {
  stated.is_empty() or stated.any(each => each == length)
}

// What each weight is multiplied by, or none for a wrong length or format.
fn Model.values(self, body: Str) -> List<Int>? {
  if body.size < @shortest or body.size > @weights.size { return none }
  if not allows(@stated, body.size + 1) or not matches(@patterns, body) { return none }
  List.filled_by(body.size, at => {
    digit = Int(body[if @is_from_left { at } else { body.size - 1 - at }] - '0')
    if @doubles.applies(at) { [0, 2, 4, 6, 8, 1, 3, 5, 7, 9][digit] } else { digit }
  })
}

pub fn Model.check(self, body: Str) -> Text? {
  check = Char(@table[(@offset + weighted(try @values(body), @weights)) % @table.size])
  if check == '-' { none } else { "{check}" }
}

pub fn Model.accepts(self, number: Str) -> Bool {
  @check(number[..number.size - 1]) is some(check) and number.ends_with(check)
}

// The special remainders, as README.md lists them.
pub fn usual_tables(modulus: Int, good: [Text]) -> List<Text> {
  digits = "0123456789"
  if modulus < 10 { return [digits[..modulus], "{modulus}{digits[1..modulus]}"] }
  if modulus == 10 { return [digits] }
  if modulus == 11 {
    endings = good.map(number => number[number.size - 1..]).join("")
    tens = "-X{digits}{endings}".char_list().map(ten => "{digits}{ten}")
    return tens + digits.char_list().map(zero => "{zero}1234567890")
  }

  ["---", "012", "000", "ABC"].map(high => "{digits}{high}"[..modulus])
}

pub data World {
  options: Options,
  good: List<Text>,
  bad: List<Text>,
  confirmed: List<Text> = [],
  patterns: List<Pattern> = [],
}

// Formats state the lengths too.
pub fn World.lengths(self) -> List<Length> {
  @options.lengths + @patterns.map(pattern => Length(pattern.places.size + 1))
}

// The examples that say which lengths and letters to try, and which positions vary.
pub fn World.seen(self) -> List<Text> { @good + @confirmed }

fn World.tables(self) -> List<Text> {
  usual = @options.moduli.flat_map(modulus => usual_tables(modulus, @seen()))
  Set.of(usual + @options.check_tables.map(table => "{table}")).keys()
}

// The fewest and the most digits of the stated lengths, or else those of any two examples.
fn World.ranges(self) -> List<(Int, Int)> {
  if @lengths().min() is some(shortest) and @lengths().max() is some(longest) {
    return [(shortest - 1, longest - 1)]
  }

  lengths = Set.of(@seen().map(number => number.size - 1)).keys()
  lengths.flat_map(longest => {
    lengths.filter(length => length <= longest).map(shortest => (shortest, longest))
  })
}

// Every scheme that fits.
pub fn World.survivors(self) -> List<Model> {
  (stated, patterns) = (@lengths(), @patterns)
  var models = List<Model>()
  for (shortest, longest) in @ranges() {
    for doubles in Doubling.all {
      for is_from_left in [false, true] {
        weights = List.filled(longest, 0)
        shape = Model {
          table: "",
          offset: 0,
          weights,
          doubles,
          is_from_left,
          shortest,
          stated,
          patterns,
        }

        for modulus, alike in @tables().group_by(table => table.size) {
          models.append(@fitting(shape, modulus, alike))
        }
      }
    }
  }

  models.filter(model => @confirmed.all(number => model.accepts(number)))
}

// Tries every offset, every list of weights and each of the tables. Only the sums are shared.
fn World.fitting(self, shape: Model, modulus: Int, alike: [Text]) -> List<Model> {
  (good, bad) = (examples(shape, @good), examples(shape, @bad))
  spare = @options.max_mistyped - (@good.size - good.size)
  var models = List<Model>()
  if spare < 0 { return models }

  for code in 0..modulus.pow(shape.weights.size) {
    weights = List.filled_by(shape.weights.size, at => code / modulus.pow(at) % modulus)
    sums = good.map(example => weighted(example.values, weights))
    for table in alike {
      for offset in 0..modulus {
        var left = spare
        for at, sum in sums {
          if table[(offset + sum) % modulus] != good[at].check { left -= 1 }
          if left < 0 { break }
        }

        fits = left >= 0 and bad.all(example => {
          table[(offset + weighted(example.values, weights)) % modulus] != example.check
        })

        if fits { models.push(Model { ..shape, table, offset, weights }) }
      }
    }
  }

  models
}

data Example { values: List<Int>, check: u8 }

// Leaves out the numbers of a wrong length or format.
fn examples(shape: Model, numbers: [Text]) -> List<Example> {
  numbers.filter_map(number => {
    Example { values: try shape.values(number[..number.size - 1]), check: number[number.size - 1] }
  })
}

pub fn verdict_of(survivors: [Model], number: Str) -> Verdict {
  if survivors.all(model => model.accepts(number)) { return :valid }
  if survivors.any(model => model.accepts(number)) { :undecided } else { :invalid }
}

// Each text that has one character changed, or two neighbors swapped, and is still an identifier.
pub fn slips_of(number: Str) -> List<Text> {
  var slips = Set<Text>()
  for at in 0..number.size {
    (before, own, after) = (number[..at], number[at..at + 1], number[at + 1..])
    for other in "0123456789ABCDEFGHIJKLMNOPQRSTUVWXYZ".chars {
      slips.add("{before}{other}{after}")
    }

    if not after.is_empty() { slips.add("{before}{after[..1]}{own}{after[1..]}") }
  }

  slips.keys().filter(slip => slip != number and slip[..slip.size - 1].to_u64() is not none)
}
