// Reads an identifier as people write it.

part proofs/identifier

pub type Digit = u8 where it <= 9

// An ASCII digit or capital letter.
pub type Check = u8 where is_check(it)

// There's at least one digit before the check.
pub data Identifier { digits: List<Digit>, check: Check }

pub fn is_check(symbol: u8) -> Bool { symbol is '0'..='9' | 'A'..='Z' }

// Returns none if the text isn't digits and then a check.
pub fn parse(text: Str) -> Identifier? {
  claim never panics
  claim terminates
  claim (result is not none) == is_identifier(text)
  claim if result is some(number) {
    number.digits == digits_in(body_of(text)) and number.check == check_in(text)
  }

  var symbols = without_separators(text)
  check = try u8.of(Int((try symbols.pop()).upper_ascii()))
  if not is_check(check) { return none }
  Identifier { digits: try to_digits(symbols), check }
}

// Reads the part of an identifier that comes before its check.
pub fn parse_digits(text: Str) -> List<Digit>? {
  claim (result is not none) == are_digits(symbols_in(text))
  claim if result is some(digits) { digits == digits_in(symbols_in(text)) }

  to_digits(without_separators(text))
}

pub fn without_separators(text: Str) -> List<Char> {
  claim result.map(symbol => Int(symbol)) == symbols_in(text)

  text.char_list().filter(symbol => not is_separator(symbol))
}

// Pasted text brings other dashes, and marks that can't be seen.
fn is_separator(symbol: Char) -> Bool {
  symbol.is_space()
    or symbol is '-' | '.' | '/' | '\u{2010}'..='\u{2015}' | '\u{2212}'
    or symbol is '\u{ad}' | '\u{200b}'..='\u{200f}' | '\u{202a}'..='\u{202e}'
    or symbol is '\u{2060}' | '\u{feff}'
}

fn to_digits(symbols: [Char]) -> List<Digit>? {
  spec codes = symbols.map(symbol => Int(symbol))

  claim (result is not none) == are_digits(codes)
  claim if result is some(digits) { digits == digits_in(codes) }

  if symbols.is_empty() or not symbols.all(symbol => symbol.is_digit()) { return none }
  symbols.map(symbol => Digit(Int(symbol) - '0'))
}

pub Identifier is Shown {
  fn text(self) -> Text {
    claim result.bytes.map(byte => Int(byte)) == @characters()

    @digits.map(digit => "{digit}").join("") + "{Char(@check)}"
  }
}

pub spec fn Identifier.characters(self) -> [Int] {
  claim result.size == @digits.size + 1 and result[@digits.size] == @check
  claim every at, digit in @digits { result[at] == '0' + digit }

  @digits.map(digit => '0' + Int(digit)) + [Int(@check)]
}

// What follows is README.md's description of an identifier. It shares nothing with the code.

pub spec fn is_identifier(text: [u8]) -> Bool {
  are_digits(body_of(text)) and check_in(text) is '0'..='9' | 'A'..='Z'
}

// The code points that aren't ignored.
pub spec fn symbols_in(text: [u8]) -> [Int] {
  utf8_chars(text).filter(code => {
    not (is_whitespace(code) or is_dash(code) or is_invisible(code) or code is '.' | '/')
  })
}

spec fn is_dash(code: Int) -> Bool { code is '-' | 0x2010..=0x2015 | 0x2212 }

spec fn is_invisible(code: Int) -> Bool {
  code is 0xAD | 0x200B..=0x200F | 0x202A..=0x202E | 0x2060 | 0xFEFF
}

// Unicode's White_Space property.
spec fn is_whitespace(code: Int) -> Bool {
  code is 0x09..=0x0D | 0x20 | 0x85 | 0xA0 | 0x1680 | 0x2000..=0x200A
    or code is 0x2028 | 0x2029 | 0x202F | 0x205F | 0x3000
}

// All the symbols but the last.
pub spec fn body_of(text: [u8]) -> [Int] {
  symbols = symbols_in(text)
  symbols[..max(symbols.size - 1, 0)]
}

// The last symbol, as a capital if it's a letter.
pub spec fn check_in(text: [u8]) -> Int {
  last = symbols_in(text).last() else return 0
  if last is 'a'..='z' { last - 'a' + 'A' } else { last }
}

pub spec fn are_digits(symbols: [Int]) -> Bool {
  symbols.size >= 1 and every symbol in symbols { symbol is '0'..='9' }
}

pub spec fn digits_in(symbols: [Int]) -> [Digit] {
  symbols.map(symbol => if symbol is '0'..='9' { Digit(symbol - '0') } else { Digit(0) })
}

// The characters that count, with a letter as a capital.
pub spec fn characters_in(text: [u8]) -> [Int] { body_of(text) + [check_in(text)] }

// It has no ignored character, and no small letter.
pub spec fn is_plain(text: [u8]) -> Bool { text.map(byte => Int(byte)) == characters_in(text) }
