// Real check digit formulas, written as their issuers describe them. They share no code with the
// package.

import random

pub table Issuer  | min_digits: Int | max_digits: Int | modulus: Int {
  card            | 15              | 15              | 10
  luhn_any_length | 5               | 11              | 10
  us_provider     | 9               | 9               | 10
  ean             | 12              | 12              | 10
  cas             | 4               | 9               | 10
  isbn            | 9               | 9               | 11
  nhs             | 9               | 9               | 11
  cpf             | 9               | 9               | 11
  chile           | 7               | 8               | 11
  postal          | 8               | 8               | 11
  czech           | 7               | 7               | 11
  airline         | 10              | 10              | 7
  banknote        | 10              | 10              | 9
  left_aligned    | 5               | 8               | 10
}

// Returns none if the issuer skips that number.
pub fn Issuer.check(self, body: Str) -> Text? {
  digits = body.bytes.map(byte => Int(byte - '0'))
  backward = digits.reversed()
  match self {
    :card | :luhn_any_length => luhn(body)
    :us_provider => luhn("80840{body}")
    :ean => "{(10 - weighted(digits, [1, 3]) % 10) % 10}"
    :cas => "{weighted(backward, [1, 2, 3, 4, 5, 6, 7, 8, 9]) % 10}"
    :isbn => eleven_minus(weighted(digits, [10, 9, 8, 7, 6, 5, 4, 3, 2]), "X", "0")
    :nhs => eleven_minus(weighted(digits, [10, 9, 8, 7, 6, 5, 4, 3, 2]), none, "0")
    :cpf => eleven_minus(weighted(digits, [10, 9, 8, 7, 6, 5, 4, 3, 2]), "0", "0")
    :chile => eleven_minus(weighted(backward, [2, 3, 4, 5, 6, 7]), "K", "0")
    :postal => eleven_minus(weighted(digits, [8, 6, 4, 2, 3, 5, 9, 7]), "0", "5")
    :czech => eleven_minus(weighted(digits, [8, 7, 6, 5, 4, 3, 2]), "0", "1")
    :airline => "{(try body.to_int()) % 7}"
    :banknote => "{9 - digits.sum() % 9}"
    :left_aligned => "{weighted(digits, [7, 3, 1]) % 10}"
  }
}

pub fn weighted(digits: [Int], cycle: [Int]) -> Int {
  var sum = 0
  for at, digit in digits { sum += digit * cycle[at % cycle.size] }
  sum
}

fn eleven_minus(sum: Int, for_ten: Str?, for_eleven: Str) -> Text? {
  match 11 - sum % 11 {
    10 => "{try for_ten}"
    11 => "{for_eleven}"
    else => "{11 - sum % 11}"
  }
}

fn luhn(body: Str) -> Text {
  var sum = 0
  for at, byte in body.bytes.reversed() {
    value = Int(byte - '0') * if at % 2 == 0 { 2 } else { 1 }
    sum += if value > 9 { value - 9 } else { value }
  }

  "{(10 - sum % 10) % 10}"
}

pub fn random_digits(edit rng: random.Rng, count: Int) -> Text {
  List.filled_by(count, _ => "{rng.below(10)}").join("")
}

pub fn Issuer.body(self, edit rng: random.Rng, prefix: Str = "") -> Text {
  "{prefix}{random_digits(edit rng, rng.between(@min_digits, @max_digits) - prefix.size)}"
}

pub fn Issuer.issue(self, edit rng: random.Rng, count: Int, prefix: Str = "") -> List<Text> {
  var numbers = List<Text>()
  while numbers.size < count {
    body = @body(edit rng, prefix)
    if @check(body) is some(check) { numbers.push(body + check) }
  }

  numbers
}

// Changes the last digit, so that the number is wrong.
pub fn with_wrong_check(number: Str) -> Text {
  "{number[..number.size - 1]}{if number.ends_with("3") { 4 } else { 3 }}"
}
