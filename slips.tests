import ./scheme { Term }

fn read(text: Str) -> Identifier { identifier.parse(text) else panic("it's an identifier") }

fn texts(numbers: [Identifier]) -> List<Text> { numbers.map(number => number.text()).sorted() }

test "a digit may be changed to any other, or swapped with the next" {
  expect texts(slips_at(read("123"), 0))
    == ["023", "213", "223", "323", "423", "523", "623", "723", "823", "923"]
}

test "the last digit may be swapped with the check, unless that's a letter" {
  expect texts(slips_at(read("123"), 1)).has("132")
  expect slips_at(read("12X"), 1).size == 9
}

test "swapping two of the same digit is no slip" {
  expect slips_at(read("777"), each(0, 1)).size == 9
}

test "the check may be changed to any other digit or letter" {
  expect texts(slips_at(read("12x"), 2))
    == "0123456789ABCDEFGHIJKLMNOPQRSTUVWYZ".char_list().map(check => "12{check}")
}

test "just the slips that the scheme accepts are kept" {
  terms: List<Term> = [Term { weight: 1 }, Term { weight: 2 }]
  scheme = Scheme { terms, checks: "0123456789X", min_digits: 2 }
  expect texts(accepted_near(read("248"), scheme)) == ["048", "238", "24X", "428"]
  expect accepted_near(read(each("24", "2480")), scheme).is_empty()
}
