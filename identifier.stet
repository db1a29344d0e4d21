// Reads an identifier as people write it.

pub type Digit = u8 where it <= 9

// The check is an ASCII digit or capital letter. There's at least one digit before it.
pub data Identifier { digits: List<Digit>, check: u8 }

const separators = ascii_set(" \t\r\n-./")

pub fn is_check(symbol: u8) -> Bool { symbol is '0'..='9' | 'A'..='Z' }

// Returns none if the text isn't digits and then a check.
pub fn parse(text: Str) -> Identifier? {
  var symbols = without_separators(text)
  check = (try symbols.pop()).upper_ascii()
  if not is_check(check) { return none }
  Identifier { digits: try to_digits(symbols), check }
}

// Reads the part of an identifier that comes before its check.
pub fn parse_digits(text: Str) -> List<Digit>? { to_digits(without_separators(text)) }

fn without_separators(text: Str) -> List<u8> { text.bytes.filter(byte => not separators.has(byte)) }

fn to_digits(symbols: [u8]) -> List<Digit>? {
  if symbols.is_empty() or not symbols.all(symbol => symbol.is_digit()) { return none }
  symbols.map(symbol => Digit(symbol - '0'))
}

pub Identifier is Shown {
  fn text(self) -> Text { @digits.map(digit => "{digit}").join("") + "{Char(@check)}" }
}
