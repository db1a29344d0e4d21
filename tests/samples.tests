import ./issuers { Issuer }

// The numbers in the demo. They all begin with 4, and index 9 is mistyped.
pub const accounts: List<Text> = [
  "4653-1597", "4267-8531", "4777-8209", "4375-9512", "4833-8208", "4723-9858",
  "4988-2302", "4882-3883", "4775-8399", "4683-0746", "4967-1276", "4555-7879",
  "4030-4148", "4881-1688", "4488-2406", "4813-6516", "4989-1816", "4261-1505",
  "4680-4992", "4054-3729", "4944-6625", "4164-4706", "4118-7056", "4389-8532",
]

// 60 cards of 16 digits, from 7979226629761209 on.
pub fn long_cards() -> List<Text> { cards_from_powers(7, 20, 15) }

// 60 cards of 13 digits, from 2058911320949 on.
pub fn short_cards() -> List<Text> { cards_from_powers(3, 30, 12) }

// 60 cards of 16 digits that all begin with 453201, from 4532017979226621 on.
pub fn prefixed_cards() -> List<Text> {
  leading_digits(7, 20, 60, 9).map(digits => with_luhn("453201{digits}"))
}

// Cards of 16 digits that all begin with 45320177, from 4532017779792269 on.
pub fn cards_of_one_bank(count: Int) -> List<Text> {
  leading_digits(7, 20, count, 7).map(digits => with_luhn("45320177{digits}"))
}

// 5,000 of those, with one digit changed in every hundredth. 29 of the slips are in the prefix.
pub fn slipped_cards() -> List<Text> {
  var cards = cards_of_one_bank(5_000)
  for slip in 0..50 {
    (card, at) = (cards[100 * slip], slip % 15)
    cards[100 * slip] = "{card[..at]}{(card[at] - '0' + 1) % 10}{card[at + 1..]}"
  }

  cards
}

// Each is the leading digits of a power, and then their Luhn check.
fn cards_from_powers(base: Int, first_exponent: Int, digit_count: Int) -> List<Text> {
  leading_digits(base, first_exponent, 60, digit_count).map(body => with_luhn(body))
}

pub fn with_luhn(body: Str) -> Text {
  body + (Issuer.card.check(body) else panic("Luhn skips no number"))
}

// The start of each of `count` powers. They're too large for an Int, so this does long
// multiplication.
pub fn leading_digits(base: Int, first_exponent: Int, count: Int, digit_count: Int) -> List<Text> {
  var backward: List<Int> = [1], starts = List<Text>()
  for exponent in 0..first_exponent + count {
    if exponent >= first_exponent {
      starts.push(backward.last_items(digit_count).reversed().map(digit => "{digit}").join(""))
    }

    var carry = 0
    for edit digit in backward {
      product = digit * base + carry
      digit = product % 10
      carry = product / 10
    }

    if carry > 0 { backward.push(carry) }
  }

  starts
}

expect long_cards()[0] == "7979226629761209" and short_cards()[0] == "2058911320949"
expect prefixed_cards()[0] == "4532017979226621"
expect cards_of_one_bank(1) == ["4532017779792269"]
