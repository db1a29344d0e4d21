test "separators and the case of a letter don't matter" {
  text = each("080442957X", "0-8044-2957-x", " 0 8044.2957/X\r\n")
  expect parse(text)?.text() == "080442957X"
}

test "an identifier is some digits and then a check" {
  expect parse(each("", "--", "7", "X", "1O23", "12?", "12é", "١٢٣", "+12")) is none
}

test "an identifier that's written out reads back the same" (first: Digit, rest: List<Digit>) {
  number = Identifier { digits: [first] + rest, check: each('0', '9', 'A', 'Z') }
  expect parse(number.text()) == number
}
