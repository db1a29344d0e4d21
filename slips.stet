// Finds the numbers that are one slip away from another. A slip is one character changed, or two
// neighboring characters swapped.

import ./identifier { Check, Digit, Identifier }
import ./scheme { Scheme }

// The numbers one slip away that the scheme accepts.
pub fn accepted_near(number: Identifier, scheme: Scheme) -> List<Identifier> {
  // No slip changes the length, so there's nothing to try in a text of a wrong one, however long.
  if scheme.first_term(number.digits.size) is none { return [] }

  // Taking one position at a time keeps a long number's slips from filling the memory.
  var found = List<Identifier>()
  for at in 0..number.digits.size + 1 {
    found.append(slips_at(number, at).filter(near => scheme.check_of(near.digits) == near.check))
  }

  found
}

// The slips that begin at this position. The check's position comes after those of the digits.
fn slips_at(number: Identifier, at: Size) -> List<Identifier> {
  var slips = List<Identifier>()
  if at < number.digits.size {
    for digit in 0..10 { slips.push(with_digit(number, at, Digit(digit))) }
    if swapped(number, at) is some(near) { slips.push(near) }
  } else {
    for code in 0..128 {
      if Check.of(u8(code)) is some(check) { slips.push(Identifier { ..number, check }) }
    }
  }

  slips.filter(near => near != number)
}

fn with_digit(take number: Identifier, at: Size, digit: Digit) -> Identifier {
  number.digits[at] = digit
  number
}

// Swaps a digit with what follows it. Returns none if that would put a letter among the digits.
fn swapped(take number: Identifier, at: Size) -> Identifier? {
  if at + 1 < number.digits.size {
    number.digits.swap(at, at + 1)
    return number
  }

  if not number.check.is_digit() { return none }
  check = Check('0' + number.digits[at])
  Identifier { ..with_digit(number, at, Digit(number.check - '0')), check }
}
