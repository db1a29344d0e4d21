test "a small modulus may write remainder 0 as itself" {
  expect check_tables(9, []) == ["012345678", "912345678"]
  expect check_tables(10, ['X']) == ["0123456789"]
}

test "modulus 11 has the special remainders of well-known numbers" {
  tables = check_tables(11, ['K', 'X'])
  expect tables.has(each("0123456789-", "0123456789X", "0123456789K", "01234567890", "51234567890"))
  expect Set.of(tables).size == tables.size
}

test "a large modulus has four ways to write its high remainders" {
  expect check_tables(13, [])
    == ["0123456789---", "0123456789012", "0123456789000", "0123456789ABC"]
}

test "a table has a check for each remainder" (modulus: Modulus) {
  expect check_tables(modulus, []).all(table => table.size == modulus)
}

test "one length needs only one direction" {
  found = layouts(3, 3, [[2, 1], [1, 2]])
  expect found.map(layout => layout.multipliers) == [[1, 1, 1], [2, 1, 2], [1, 2, 1]]
  expect layouts(2, 3, [[2, 1], [1, 2]]).size == 6
}

test "a row has the folded digits under their weights" {
  right = Layout { multipliers: [2, 1, 2], direction: :from_right, min_digits: 2 }
  expect right.row([7, 8]) == [1, 0, 7, 7]
  expect Layout { ..right, direction: :from_left }.row([7, 8]) == [1, 5, 8, 0]
  expect right.row([7]) is none and right.row([1, 2, 3, 4]) is none
}

test "a rare length may be a slip" {
  lengths: List<Size> = [9, 8, 9, 9, 10, 9]
  expect length_ranges(lengths, 0) == [(8, 10)]
  expect length_ranges(lengths, 1) == [(8, 9), (8, 10), (9, 10)]
  expect length_ranges(lengths, 2) == [(8, 9), (8, 10), (9, 9), (9, 10)]
}

test "all_folds lists each cycle once" {
  expect Set.of(all_folds(2)).size == 81 and all_folds(3).has([3, 7, 1])
}
