// Lists the variations to try. Once one is chosen, the check is linear in the offset and the
// weights, so those can be solved for.

import ./identifier { Digit }
import ./scheme { CheckTable, Direction, Modulus, Multiplier, fold, never_issued }

// A cycle of multipliers, such as Luhn's [2, 1]. It's tried starting from each end of the digits.
pub type Fold = List<Multiplier> where it.size >= 1

// Every cycle of this length. There are 9^period of them.
pub fn all_folds(period: Size) -> List<Fold> {
  require period >= 1

  List.filled_by(9.pow(period), number => {
    Fold(List.filled_by(period, at => Multiplier(1 + number / 9.pow(at) % 9)))
  })
}

// How an identifier's digits line up with the weights, and how each is folded.
pub data Layout { multipliers: List<Multiplier>, direction: Direction, min_digits: Size }

// Returns what multiplies the offset and then each weight, or none for a length that doesn't fit.
pub fn Layout.row(self, digits: [Digit]) -> List<u8>? {
  width = @multipliers.size
  if not (@min_digits <= digits.size <= width) { return none }

  first = @direction.skipped(width, digits.size)
  var row = List.filled(1 + width, u8(0))
  row[0] = 1
  for at, digit in digits { row[1 + first + at] = fold(@multipliers[first + at], digit) }
  row
}

// Adding a product's digits doesn't change it modulo 9, so there folding only repeats a plain
// scheme.
pub fn Layout.is_redundant(self, modulus: Modulus) -> Bool {
  9 % modulus == 0 and @multipliers.any(multiplier => multiplier != 1)
}

// The ranges of lengths that leave out at most `spare` examples, since a slip may add or drop a
// digit.
pub fn length_ranges(lengths: [Size], spare: Size) -> List<(Size, Size)> {
  var counts = Map<Size, Int>()
  for length in lengths { counts.increment(length) }

  seen = counts.keys().sorted()
  var ranges = List<(Size, Size)>()
  for at, shortest in seen {
    var left_out = lengths.size
    for longest in seen[at..] {
      left_out -= counts.get(longest) else panic("every length was counted")
      if left_out <= spare { ranges.push((shortest, longest)) }
    }
  }

  ranges
}

// The layout without folding is always among them, and comes first.
pub fn layouts(min_digits: Size, width: Size, folds: [Fold]) -> List<Layout> {
  cycles: List<Fold> = [[1]]
  var found = Set<Layout>()
  for cycle in cycles + folds {
    from_left = List.filled_by(width, at => cycle[at % cycle.size])
    found.add(Layout { multipliers: from_left.reversed(), direction: :from_right, min_digits })

    // With just one length, both directions give each digit the same weight.
    direction: Direction = if min_digits == width { :from_right } else { :from_left }
    found.add(Layout { multipliers: from_left, direction, min_digits })
  }

  found.keys()
}

const symbols = "0123456789ABCDEFGHIJKLMNOPQRSTUVWXYZ"

// The usual ways to write the remainders of a modulus, plainest first. The letters are those that
// end some good example.
pub fn check_tables(modulus: Modulus, letters: [u8]) -> List<CheckTable> {
  require letters.all(letter => letter is 'A'..='Z')

  digits = symbols[..10]
  if modulus < 10 {
    return [symbols[..modulus], "{modulus}{symbols[1..modulus]}"]
  }

  if modulus == 10 { return [digits] }
  if modulus == 11 { return tables_for_eleven(letters) }

  high_count = modulus - 10
  [
    digits + "{Char(never_issued)}".repeat(high_count),
    digits.repeat(4)[..modulus],
    digits + "0".repeat(high_count),
    symbols[..modulus],
  ]
}

// Issuers have dealt with a remainder of 10 in every way there is. Some who write it as 0 then give
// remainder 0 another digit, as postal tracking numbers do.
fn tables_for_eleven(letters: [u8]) -> List<CheckTable> {
  var tens = Set.of([never_issued, 'X'])
  tens.extend(letters)
  tens.extend(symbols[..10].bytes)

  var tables = tens.keys().map(ten => CheckTable("0123456789{Char(ten)}"))
  for zero in 1..=9 { tables.push("{zero}1234567890") }
  tables
}
