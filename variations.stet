// Lists the variations to try. Once one is chosen, the check is linear in the offset and the
// weights, so those can be solved for.

import ./formats { Format, Place }
import ./identifier { Digit }
import ./scheme {
  CheckTable, DigitCounts, Direction, Modulus, Multiplier, fold, is_stated_count,
  is_stated_count_spec, never_issued,
}
import ./space { is_step, reaches, spans }

// A cycle of multipliers, such as Luhn's [2, 1]. It's tried starting from each end of the digits.
pub type Fold = List<Multiplier> where it.size >= 1

// Every cycle of this length. There are 9^period of them.
pub fn all_folds(period: Size) -> List<Fold> {
  require period >= 1

  List.filled_by(9.pow(period), number => {
    Fold(List.filled_by(period, at => Multiplier(1 + number / 9.pow(at) % 9)))
  })
}

// How an identifier's digits line up with the weights, and how each is folded.
pub data Layout {
  multipliers: List<Multiplier>,
  direction: Direction,
  min_digits: Size,
  digit_counts: DigitCounts? = none,
}

// Returns what multiplies the offset and then each weight, or none for a length that doesn't fit.
pub fn Layout.row(self, digits: [Digit]) -> List<u8>? {
  claim (result is not none) == @takes(digits.size)
  claim if result is some(row) { @is_row(row, digits) }

  width = @multipliers.size
  if not (@min_digits <= digits.size <= width) { return none }
  if not is_stated_count(digits.size, @digit_counts) { return none }

  first = @direction.skipped(width, digits.size)
  var row = List.filled(1 + width, u8(0))
  row[0] = 1
  for at, digit in digits { row[1 + first + at] = fold(@multipliers[first + at], digit) }
  row
}

// The row of the format's lowest number.
pub fn Layout.base_row(self, format: Format) -> List<u8> {
  claim @takes(format.places.size)
    and any digits: List<Digit> { format.matches_spec(digits) and @is_row(result, digits) }

  @row(format.lowest()) else panic("a layout takes the length of each format")
}

// The base row, and the smallest step at each position that can move. Every number in the format
// has a row that's a sum of these, so their values settle all of its checks.
pub fn Layout.spanning_rows(self, format: Format) -> List<List<u8>> {
  claim every digits: List<Digit> {
    every row: List<u8> {
      if format.matches_spec(digits) and @is_row(row, digits) { spans(result, row) }
    }
  }

  base = @base_row(format)
  first = @direction.skipped(@multipliers.size, format.places.size)
  var rows: List<List<u8>> = [base]
  for at in format.prefix.size..format.places.size {
    invariant every digits: List<Digit> {
      if format.matches_spec(digits) {
        every position in 0..first + at { reaches(rows, 1 + position, @entry(digits, position)) }
      }
    }

    step = common_step(format.places[at], @multipliers[first + at], base[1 + first + at])
    if step == 0 { continue }
    var row = List.filled(base.size, u8(0))
    row[1 + first + at] = u8(step)
    rows.push(row)
  }

  rows
}

// The largest number that divides the distance from `start` to each of the place's folded digits.
fn common_step(place: Place, multiplier: Multiplier, start: u8) -> Size {
  claim every digit: Digit {
    if place[digit] { divides(result, Int(fold(multiplier, digit)) - start) }
  }

  var step: Size = 0
  for digit, is_allowed in place {
    if is_allowed { step = step.gcd(Int(fold(multiplier, Digit(digit))) - start) }
  }

  step
}

spec fn divides(step: Int, distance: Int) -> Bool {
  distance == 0 or (step >= 1 and distance.floor_mod(step) == 0)
}

pub spec fn Layout.takes(self, digit_count: Int) -> Bool {
  @min_digits <= digit_count <= @multipliers.size
    and is_stated_count_spec(digit_count, @digit_counts)
}

pub spec fn Layout.is_row(self, row: [u8], digits: [Digit]) -> Bool {
  row.size == 1 + @multipliers.size
    and row[0] == 1
    and every position in 0..@multipliers.size { row[1 + position] == @entry(digits, position) }
}

// The folded digit at a position, or 0 if the digits don't reach it.
pub spec fn Layout.entry(self, digits: [Digit], position: Int) -> Int {
  at = if @direction == :from_left {
    position
  } else {
    position - (@multipliers.size - digits.size)
  }

  product = Int(@multipliers.get(position) else 0) * Int(digits.get(at) else 0)
  product - 9 * (product / 10)
}

// Adding a product's digits doesn't change it modulo 9, so there folding only repeats a plain
// scheme.
pub fn Layout.is_redundant(self, modulus: Modulus) -> Bool {
  9 % modulus == 0 and @multipliers.any(multiplier => multiplier != 1)
}

// The ranges of lengths that leave out at most `spare` examples, since a slip may add or drop a
// digit.
pub fn length_ranges(lengths: [Size], spare: Size) -> List<(Size, Size)> {
  claim every shortest in lengths {
    every longest in lengths {
      if shortest <= longest and outside(lengths, shortest, longest) <= spare {
        result.has((shortest, longest))
      }
    }
  }

  var counts = Map<Size, Int>()
  for at, length in lengths {
    invariant every n: Size {
      (counts.get(n) else 0) == lengths[..at].count(each => each == n)
    }

    invariant every i in 0..at { counts.has(lengths[i]) }

    counts.increment(length)
  }

  seen = counts.keys().sorted()
  prove every length in lengths { seen.has(length) }
  prove every j in 0..seen.size {
    every i in 0..j { seen[i] < seen[j] }
  }

  var ranges = List<(Size, Size)>()
  for at, shortest in seen {
    invariant every i in 0..at {
      every j in i..seen.size {
        if outside(lengths, seen[i], seen[j]) <= spare { ranges.has((seen[i], seen[j])) }
      }
    }

    spec before = ranges
    var left_out = lengths.size
    for next in at..seen.size {
      invariant every range in before { ranges.has(range) }
      invariant every j in at..next {
        if outside(lengths, shortest, seen[j]) <= spare { ranges.has((shortest, seen[j])) }
      }

      invariant left_out
        == if next == at { lengths.size } else { outside(lengths, shortest, seen[next - 1]) }

      longest = seen[next]
      proof one_more_length(
        lengths,
        shortest,
        if next == at { shortest - 1 } else { seen[next - 1] },
        longest,
      )
      left_out -= counts.get(longest) else panic("every length was counted")
      if left_out <= spare { ranges.push((shortest, longest)) }
    }
  }

  ranges
}

pub spec fn outside(lengths: [Size], shortest: Int, longest: Int) -> Int {
  lengths.count(length => length < shortest or length > longest)
}

proof fn one_more_length(lengths: [Size], shortest: Int, last: Int, next: Int) {
  require shortest - 1 <= last < next, every length in lengths { length <= last or length >= next }
  claim outside(lengths, shortest, next)
    == outside(lengths, shortest, last) - lengths.count(each => each == next)
  claim outside(lengths, shortest, shortest - 1) == lengths.size
}

// The layout without folding is always among them, and comes first.
pub fn layouts(
  min_digits: Size,
  width: Size,
  folds: [Fold],
  digit_counts: DigitCounts? = none,
) -> List<Layout> {
  claim every layout in result { layout.has_lengths(min_digits, width, digit_counts) }
  claim every layout: Layout {
    if layout.has_lengths(min_digits, width, digit_counts) and layout.is_usual(folds) {
      result.has(layout)
    }
  }

  plain: List<Fold> = [[1]]
  cycles = plain + folds
  var found = Set<Layout>()
  for done, cycle in cycles {
    invariant every layout: Layout {
      if layout.has_lengths(min_digits, width, digit_counts)
          and any i in 0..done { layout.repeats(cycles[i]) } {
        found.has(layout)
      }
    }

    from_left = List.filled_by(width, at => cycle[at % cycle.size])
    right = Layout {
      multipliers: from_left.reversed(),
      direction: :from_right,
      min_digits,
      digit_counts: copy digit_counts,
    }

    // With just one length, both directions give each digit the same weight.
    direction: Direction = if min_digits == width { :from_right } else { :from_left }
    left = Layout { multipliers: from_left, direction, min_digits, digit_counts: copy digit_counts }

    found.add(right)
    found.add(left)
  }

  found.keys()
}

pub spec fn Layout.has_lengths(
  self,
  min_digits: Int,
  width: Int,
  digit_counts: DigitCounts?,
) -> Bool {
  @min_digits == min_digits and @multipliers.size == width and @digit_counts == digit_counts
}

// It takes all the lengths that the other does, and folds their digits in the same way. If the
// other has no folding, nor has it.
pub spec fn Layout.extends(self, other: Layout) -> Bool {
  (width, other_width) = (@multipliers.size, other.multipliers.size)
  @digit_counts is none
    and @min_digits <= other.min_digits <= other_width <= width
    and (@multipliers.all(each => each == 1) or other.multipliers.any(each => each != 1))
    and (@direction == other.direction or other.min_digits == other_width)
    and every at in 0..other_width {
      @multipliers[@direction.skipped(width, other_width) + at] == other.multipliers[at]
    }
}

pub proof fn some_layout_extends(
  narrow: Layout,
  widest: [Layout],
  shortest: Size,
  longest: Size,
  folds: [Fold],
) {
  require narrow.is_usual(folds), longest <= Size.max_items()
  require shortest <= narrow.min_digits <= narrow.multipliers.size <= longest
  require every layout: Layout {
    if layout.has_lengths(shortest, longest, none) and layout.is_usual(folds) { widest.has(layout) }
  }

  claim any layout in widest { layout.extends(narrow) }

  if narrow.repeats([1]) {
    prove widest.has(narrow.extended([1], shortest, longest))
  } else {
    prove every cycle in folds {
      if narrow.repeats(cycle) { widest.has(narrow.extended(cycle, shortest, longest)) }
    }
  }
}

// The layout that goes on with the same cycle, from the same end.
spec fn Layout.extended(self, cycle: [Multiplier], min_digits: Size, width: Size) -> Layout {
  opaque

  require @repeats(cycle), cycle == [1] or not @repeats([1]), width <= Size.max_items()
  require min_digits <= @min_digits <= @multipliers.size <= width
  claim result.has_lengths(min_digits, width, none) and result.repeats(cycle)
  claim result.extends(self)

  own_width = @multipliers.size
  is_from_right = @direction == :from_right
    and every at in 0..own_width { @multipliers[at] == cycle[(own_width - 1 - at) % cycle.size] }
  Layout {
    multipliers: range_list(0, width)
      .map(at => cycle[(if is_from_right { width - 1 - at } else { at }) % cycle.size]),
    direction: if is_from_right or min_digits == width { :from_right } else { :from_left },
    min_digits,
  }
}

// It has no folding, or one of these.
pub spec fn Layout.is_usual(self, folds: [Fold]) -> Bool {
  @repeats([1]) or any cycle in folds { @repeats(cycle) }
}

// The cycle starts at the same end as the weights. With one length it may start at either, and the
// direction is always written as :from_right.
spec fn Layout.repeats(self, cycle: [Multiplier]) -> Bool {
  if cycle.size == 0 { return false }
  width = @multipliers.size
  is_from_left = every at in 0..width { @multipliers[at] == cycle[at % cycle.size] }
  is_from_right = every at in 0..width { @multipliers[at] == cycle[(width - 1 - at) % cycle.size] }
  match @direction {
    :from_left => is_from_left and @min_digits != width
    :from_right => is_from_right or (is_from_left and @min_digits == width)
  }
}

const symbols = "0123456789ABCDEFGHIJKLMNOPQRSTUVWXYZ"

// The usual ways to write the remainders of a modulus, plainest first. The letters are those that
// end some good example.
pub fn check_tables(modulus: Modulus, letters: [u8]) -> List<CheckTable> {
  require letters.all(letter => letter is 'A'..='Z')
  claim every table: CheckTable {
    if table.size == modulus and is_usual_table(table, letters) { result.has(table) }
  }

  digits = symbols[..10]
  if modulus < 10 {
    return [symbols[..modulus], "{modulus}{symbols[1..modulus]}"]
  }

  if modulus == 10 { return [digits] }
  if modulus == 11 { return tables_for_eleven(letters) }

  high_count = modulus - 10
  tables: List<CheckTable> = [
    digits + "{Char(never_issued)}".repeat(high_count),
    digits.repeat(4)[..modulus],
    digits + "0".repeat(high_count),
    symbols[..modulus],
  ]

  prove every table in tables {
    table.size == modulus and every n in 0..10 { table[n] == '0' + n }
  }

  prove every n in 10..modulus { tables[0][n] == '-' }
  prove every n in 10..modulus { tables[1][n] == '0' + n % 10 }

  tables
}

// Issuers have dealt with a remainder of 10 in every way there is. Some who write it as 0 then give
// remainder 0 another digit, as postal tracking numbers do.
fn tables_for_eleven(letters: [u8]) -> List<CheckTable> {
  claim every table: CheckTable {
    if table.size == 11 and is_usual_table(table, letters) { result.has(table) }
  }

  var tens = Set.of([never_issued, 'X'])
  tens.extend(letters)
  tens.extend(symbols[..10].bytes)

  ends = tens.keys().map(ten => (u8('0'), ten)) + symbols[1..10].bytes.map(zero => (zero, u8('0')))
  tables = ends.map(((zero, ten)) => table_of_eleven(zero, ten))
  prove every table: CheckTable {
    if table.size == 11 and is_usual_table(table, letters) { tables.has(table) }
  } by {
    prove if table[0] == '0' { tens.has(table[10]) } by {
      prove if table[10] is '0'..='9' { symbols[..10].bytes[table[10] - '0'] == table[10] }
    }

    prove if table[0] == '0' { tens.keys().has(table[10]) }
    prove if table[0] == '0' { ends.has((table[0], table[10])) }
    prove if table[0] != '0' { ends[tens.size + table[0] - '1'] == (table[0], table[10]) }
  }

  tables
}

fn table_of_eleven(zero: u8, ten: u8) -> CheckTable {
  require zero < 128, ten < 128
  claim every table: CheckTable {
    if table.size == 11
        and table[0] == zero
        and table[10] == ten
        and every n in 1..10 { table[n] == '0' + n } {
      table == result
    }
  }

  "{Char(zero)}123456789{Char(ten)}"
}

// README.md's special remainders.
pub spec fn is_usual_table(table: [u8], letters: [u8]) -> Bool {
  modulus = table.size
  if modulus < 2 or any n in 1..min(modulus, 10) { table[n] != '0' + n } { return false }
  if modulus < 10 { return table[0] == '0' or table[0] == '0' + modulus }
  if modulus == 11 and table[10] == '0' { return table[0] is '0'..='9' }
  if table[0] != '0' { return false }
  if modulus == 11 {
    return table[10] is '-' | 'X' | '0'..='9' or letters.has(table[10])
  }

  (every n in 10..modulus { table[n] == '-' })
    or (every n in 10..modulus { table[n] == '0' + n % 10 })
    or (every n in 10..modulus { table[n] == '0' })
    or (every n in 10..modulus { table[n] == 'A' + n - 10 })
}
