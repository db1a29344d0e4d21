// The shapes that a caller says their numbers have, such as "4532 01## #### ###?".

import ./identifier { Digit }

// Says for each digit whether it may stand there.
pub type Place = [Bool; 10] where it.any(is_allowed => is_allowed)

// It has a place for each digit before the check.
pub type Format {
  internal readonly places: List<Place>,
  // The digits of the leading places that allow just one. Hundreds of formats may share a long
  // prefix, and this lets each compare it in one go.
  internal readonly prefix: List<Digit>,
} where places.size >= 1
  claim is_prefix(@prefix, @places)

// Every scheme of a search shares the one list.
pub type Formats = Frozen<List<Format>>

pub type FormatError = no_check | no_place | unexpected(Char) | unclosed | empty_choice | backward

pub FormatError is Shown {
  fn text(self) -> Text {
    match self {
      :no_check => "a format must end with ? for the check"
      :no_place => "a format needs a place for at least one digit before its ?"
      :unexpected(symbol) => "the format has '{symbol}' where a digit should be"
      :unclosed => "the format has a [ with no ]"
      :empty_choice => "the format has a choice with no digit in it"
      :backward => "the format has a range that runs backward"
    }
  }
}

// Each place is a digit, # for any digit, or a choice such as [0-25]. Then comes ? for the check.
pub fn Format.new(text: Str) -> Format fails FormatError {
  (body, after) = text.cut_last('?')
  if not identifier.without_separators(after else fail FormatError.no_check).is_empty() {
    fail FormatError.no_check
  }

  var places = List<Place>()
  for at, piece in body.split('[').list() {
    if at == 0 {
      places.append(plain_places(piece))
    } else {
      (choice, some(rest)) = piece.cut(']') else fail FormatError.unclosed
      places.push(read_choice(choice))
      places.append(plain_places(rest))
    }
  }

  if places.is_empty() { fail FormatError.no_place }
  Format { prefix: prefix_of(places), places }
}

// The format that any digits of this length match.
internal fn Format.of_length(digit_count: Size) -> Format {
  claim result.places.size == digit_count
  claim every digits: List<Digit> { result.matches_spec(digits) == (digits.size == digit_count) }

  Format { places: List.filled(digit_count, Place([true; 10])), prefix: [] }
}

// Reads what's outside brackets.
fn plain_places(text: Str) -> List<Place> {
  identifier.without_separators(text).map(symbol => {
    var allowed = [symbol == '#'; 10]
    if symbol != '#' { allowed[read_digit(symbol)] = true }
    Place(allowed)
  })
}

// Reads what's between a pair of brackets.
fn read_choice(text: Str) -> Place {
  symbols = text.char_list()
  var allowed = [false; 10], at = 0
  while at < symbols.size {
    is_range = at + 2 < symbols.size and symbols[at + 1] == '-'
    end = if is_range { at + 2 } else { at }
    (low, high) = (read_digit(symbols[at]), read_digit(symbols[end]))
    if low > high { fail FormatError.backward }
    for digit in low..=high { allowed[digit] = true }
    at = end + 1
  }

  Place.of(allowed) else fail FormatError.empty_choice
}

fn read_digit(symbol: Char) -> Digit {
  if not symbol.is_digit() { fail FormatError.unexpected(symbol) }
  Digit(Int(symbol) - '0')
}

fn prefix_of(places: [Place]) -> List<Digit> {
  claim is_prefix(result, places)

  var prefix = List<Digit>()
  for place in places { prefix.push(only_digit(place) else break) }
  prefix
}

spec fn is_prefix(prefix: [Digit], places: [Place]) -> Bool {
  prefix.size <= places.size and every at, fixed in prefix {
    every digit in 0..10 { places[at][digit] == (digit == fixed) }
  }
}

// Returns none if the place allows several.
fn only_digit(place: Place) -> Digit? {
  if place.count(is_allowed => is_allowed) == 1 { lowest_digit(place) } else { none }
}

fn lowest_digit(place: Place) -> Digit { Digit(place.find(true) else panic("no place is empty")) }

// Writes one spelling for each format, with no ignored characters.
pub Format is Shown, FromText {
  fn text(self) -> Text { @places.map(place => place_text(place)).join("") + "?" }

  fn read(text: Str) -> Format? {
    Format(text) catch _ { none }
  }
}

fn place_text(place: Place) -> Text {
  if only_digit(place) is some(digit) { return "{digit}" }
  if not place.has(false) { return "#" }

  // Three or more in a row are written as a range.
  var text = ""
  for digit, is_allowed in place {
    if not is_allowed { continue }
    if not (0 < digit < 9 and place[digit - 1] and place[digit + 1]) {
      text.add("{digit}")
    } else if not text.ends_with("-") {
      text.add("-")
    }
  }

  "[{text}]"
}

internal fn Format.matches(self, digits: [Digit]) -> Bool {
  claim never panics
  claim result == @matches_spec(digits)

  if digits.size != @places.size or digits[..@prefix.size] != @prefix { return false }
  for at in @prefix.size..digits.size {
    if not @places[at][digits[at]] { return false }
  }

  true
}

// It has as many places as there are digits, and each allows its digit.
internal spec fn Format.matches_spec(self, digits: [Digit]) -> Bool {
  digits.size == @places.size and every at, digit in digits { @places[at][digit] }
}

// Whether this place allows just one digit.
internal fn Format.fixes(self, at: Int) -> Bool {
  claim if result { is_fixed(@places[at]) }

  only_digit(@places[at]) is not none
}

pub spec fn is_fixed(place: Place) -> Bool {
  every a in 0..10 {
    every b in 0..10 {
      if place[a] and place[b] { a == b }
    }
  }
}

// The smallest digits that match.
internal fn Format.lowest(self) -> List<Digit> {
  claim @matches_spec(result)

  @places.map(place => lowest_digit(place))
}

// How many of the digits would have to change for them to match. There's one for each place.
internal fn Format.distance(self, digits: [Digit]) -> Int {
  var count = 0
  for at, digit in digits {
    if not @places[at][digit] { count += 1 }
  }

  count
}

// Any digits will do if no formats were stated.
internal fn matches_any(digits: [Digit], stated: Formats?) -> Bool {
  claim never panics
  claim result == matches_any_spec(digits, stated)

  formats = stated else return true
  formats.value.any(format => format.matches(digits))
}

internal spec fn matches_any_spec(digits: [Digit], stated: Formats?) -> Bool {
  match stated {
    some(formats) => any format in formats.value { format.matches_spec(digits) }
    none => true
  }
}
