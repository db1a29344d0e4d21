// Makes the numbers that the scripts in this folder infer from.
import random

pub fn random_digits(edit rng: random.Rng, count: Int) -> Text {
  List.filled_by(count, _ => "{rng.below(10)}").join("")
}

pub fn with_luhn(body: Str, off_by: Int = 0) -> Text {
  var sum = -off_by
  for at, byte in body.bytes.reversed() {
    value = Int(byte - '0') * (2 - at % 2)
    sum += value / 10 + value % 10
  }

  "{body}{(-sum).floor_mod(10)}"
}

// The check is minus the sum, by the weights 3, 7 and 1 in turn.
pub fn with_routing_check(body: Str) -> Text {
  "{body}{(-weighted_sum(body, [3, 7, 1])).floor_mod(10)}"
}

pub fn weighted_sum(body: Str, cycle: [Int]) -> Int {
  List.filled_by(body.size, at => Int(body[at] - '0') * cycle[at % cycle.size]).sum()
}

// The start of `count` powers of 7. They're too large for an Int, so this does long multiplication.
pub fn powers_of_seven(first_exponent: Int, count: Int, digit_count: Int) -> List<Text> {
  var backward: List<Int> = [1], starts = List<Text>()
  for exponent in 0..first_exponent + count {
    if exponent >= first_exponent {
      starts.push(backward.last_items(digit_count).reversed().map(digit => "{digit}").join(""))
    }

    var carry = 0
    for edit digit in backward {
      product = digit * 7 + carry
      digit = product % 10
      carry = product / 10
    }

    if carry > 0 { backward.push(carry) }
  }

  starts
}
