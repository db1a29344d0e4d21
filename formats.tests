import random

fn Format.has(self, body: Str) -> Bool {
  @matches(identifier.parse_digits(body) else panic("it's all digits"))
}

test "a place is a digit, any digit or a choice" {
  format = Format("4#[0-25]?")
  expect format.has(each("400", "491", "452", "435"))
  expect not format.has(each("500", "403", "404", "406", "40", "4000"))
}

test "outside brackets, what's ignored in an identifier is ignored" {
  expect Format(each("4532 01##-?", "\u{feff}4.5/3\u{2013}201##?\n")) == Format("453201##?")
}

test "anything else is refused, with the reason" {
  expect Format(each("4###", "", "4#?#")) fails :no_check
  expect Format(each("?", " - ?")) fails :no_place
  expect Format("4?#?") fails :unexpected('?')
  expect Format("4[]#?") fails :empty_choice
  expect Format("4[5-3]#?") fails :backward
  expect Format(each("4[12#?", "4[1[2]?")) fails :unclosed
  expect Format("AC###?") fails :unexpected('A')
  expect Format("4]?") fails :unexpected(']')
  expect Format("\u{664}#?") fails :unexpected('\u{664}')
}

test "nothing is ignored inside brackets, and a range has two ends" {
  expect Format(each("[1-]?", "[-1]?", "[-]?", "[1-3-5]?", "[1--3]?")) fails :unexpected('-')
  expect Format("[1 2]?") fails :unexpected(' ')
  expect Format("[1\u{2013}3]?") fails :unexpected('\u{2013}')
}

test "a format is written in one spelling" {
  expect "{Format("4 [6540]#?")}" == "4[04-6]#?"
  expect "{Format("[3-3][0-9][4-5][0-25-9]?")}" == "3#[45][0-25-9]?"
}

test "every choice of digits allows just those, and reads back" {
  for members in 1..1024 {
    digits = List.filled_by(10, digit => digit).filter(digit => ((members >> digit) & 1) == 1)
    format = Format("[{digits.map(digit => "{digit}").join("")}]?")
    for digit in 0..10 { expect format.has("{digit}") == digits.has(digit) }
    expect Format("{format}") == format
  }
}

test "any text is refused, or is a format that reads back" (seed: u32, tail: Text) {
  var rng = random.new(seed)
  pieces = ["0", "3", "9", "#", "[", "]", "[", "]", "-", " ", "?", "[2-7]"]
  for _ in 0..100 {
    body = List.filled_by(rng.below(7), _ => "{pieces[rng.below(pieces.size)]}").join("")
    format = Format("{body}?{if rng.chance(0.1) { tail } else { "" }}") catch _ { continue }
    expect Format("{format}") == format
  }
}
