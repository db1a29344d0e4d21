// Finds the numbers that are one slip away from another. A slip is one character changed, or two
// neighboring characters swapped.

import ./identifier { Check, Digit, Identifier }
import ./scheme { Scheme }

// The numbers one slip away that the scheme accepts.
pub fn accepted_near(number: Identifier, scheme: Scheme) -> List<Identifier> {
  claim every near: Identifier {
    result.has(near) == (is_slip(number.characters(), near.characters()) and scheme.passes(near))
  }

  // No slip changes the length, so there's nothing to try in a text of a wrong one, however long.
  if scheme.first_term(number.digits.size) is none { return [] }

  // Taking one position at a time keeps a long number's slips from filling the memory.
  var found = List<Identifier>()
  for at in 0..number.digits.size + 1 {
    invariant every near: Identifier {
      found.has(near)
        == (scheme.passes(near)
          and any done in 0..at { is_slip_at(number.characters(), near.characters(), done) })
    }

    found.append(slips_at(number, at).filter(near => scheme.check_of(near.digits) == near.check))
  }

  found
}

// The slips that begin at this position. The check's position comes after those of the digits.
fn slips_at(number: Identifier, at: Size) -> List<Identifier> {
  require at <= number.digits.size
  claim every near: Identifier {
    result.has(near) == is_slip_at(number.characters(), near.characters(), at)
  }

  var slips = changes_at(number, at)
  if at < number.digits.size and swapped(number, at) is some(near) { slips.push(near) }
  slips.filter(near => near != number)
}

// The number with each character that may stand at this position, including its own.
fn changes_at(number: Identifier, at: Size) -> List<Identifier> {
  require at <= number.digits.size
  claim every near: Identifier {
    result.has(near) == is_change_at(number.characters(), near.characters(), at)
  }

  if at < number.digits.size {
    return List.filled_by(10, digit => with_digit(number, at, Digit(digit)))
  }

  checks = List.filled_by('Z' + 1, code => u8(code)).filter_map(code => Check.of(code))
  prove every check: Check { checks.has(check) }
  checks.map(check => Identifier { ..number, check })
}

fn with_digit(take number: Identifier, at: Size, digit: Digit) -> Identifier {
  number.digits[at] = digit
  number
}

// Swaps a digit with what follows it. Returns none if that would put a letter among the digits.
fn swapped(take number: Identifier, at: Size) -> Identifier? {
  require at < number.digits.size
  claim every near: Identifier {
    (result == near) == is_swap_at((old number).characters(), near.characters(), at)
  }

  if at + 1 < number.digits.size {
    number.digits.swap(at, at + 1)
    return number
  }

  if not number.check.is_digit() { return none }
  check = Check('0' + number.digits[at])
  Identifier { ..with_digit(number, at, Digit(number.check - '0')), check }
}

// What follows is README.md's description of a slip. It shares nothing with the code.

pub spec fn is_slip(typed: [Int], meant: [Int]) -> Bool {
  any at in 0..typed.size { is_slip_at(typed, meant, at) }
}

spec fn is_slip_at(typed: [Int], meant: [Int], at: Int) -> Bool {
  typed != meant and (is_change_at(typed, meant, at) or is_swap_at(typed, meant, at))
}

spec fn is_change_at(typed: [Int], meant: [Int], at: Int) -> Bool {
  typed.size == meant.size and every i in 0..typed.size { i == at or typed[i] == meant[i] }
}

spec fn is_swap_at(typed: [Int], meant: [Int], at: Int) -> Bool {
  typed.size == meant.size
    and 0 <= at < typed.size - 1
    and typed[at] == meant[at + 1]
    and typed[at + 1] == meant[at]
    and every i in 0..typed.size { i == at or i == at + 1 or typed[i] == meant[i] }
}
