import ./formats { Format }

fn isbn() -> Scheme {
  terms = List.filled_by(9, at => Term { weight: Remainder(at + 1) })
  Scheme { terms, checks: "0123456789X", min_digits: 9 }
}

fn luhn(width: Size) -> Scheme {
  terms =
    List.filled_by(width, at => Term { weight: 9, multiplier: Multiplier(1 + (width - at) % 2) })
  Scheme { terms, checks: "0123456789", min_digits: 1 }
}

test "ISBN-10 writes a remainder of 10 as X" {
  expect isbn().accepts("0-306-40615-2") and isbn().accepts("0-8044-2957-x")
  expect not isbn().accepts(each("0-306-40615-3", "0-306-46015-2", "0-8044-2957-0", "ISBN", ""))
  expect isbn().check_for(each("0-8044-2957", "\u{feff}0\u{2011}8044\u{2011}2957")) == 'X'
}

test "a remainder that is never issued has no check" {
  strict = Scheme { ..isbn(), checks: "0123456789-" }
  expect strict.check_for("080442957") is none
  expect not strict.accepts(each("080442957X", "0804429570", "080442957-"))
}

test "Luhn folds every other digit, counting from the right" {
  expect luhn(15).accepts(each("4111 1111 1111 1111", "378282246310005", "79927398713"))
  expect not luhn(15).accepts("79927398710")
}

test "the direction says which weights a short identifier gets" {
  terms: List<Term> = [Term { weight: 1 }, Term { weight: 3 }]
  right = Scheme { terms, offset: 1, checks: "0123456789", min_digits: 1 }
  left = Scheme { ..right, direction: :from_left }
  expect right.check_for("2") == '7' and left.check_for("2") == '3'
  expect right.check_for("21") == '6' and left.check_for("21") == '6'
}

test "digits of the wrong length have no check" {
  expect isbn().check_for(each("", "30640615", "0030640615", "03064061X")) is none
}

test "a scheme can be saved as JSON, and a damaged table is refused" {
  saved = json.encode(isbn())
  expect json.decode<Scheme>(saved) == isbn()
  expect json.try_decode<Scheme>(saved.replace("0123456789X", each("", "0", "01?"))) is none
}

test "a scheme is shown as a formula" {
  expect "{luhn(3)}" == "(-fold(2×d0) - d1 - fold(2×d2)) mod 10, for 1 to 3 digits aligned right"

  terms: List<Term> = [Term { weight: 1 }, Term { weight: 0 }, Term { weight: 4 }]
  special = Scheme { terms, offset: 2, checks: "5123456789-", min_digits: 3 }
  left = Scheme { terms, checks: "0123456", direction: :from_left, min_digits: 2 }
  expect "{left}" == "(d0 + 4×d2) mod 7, for 2 to 3 digits aligned left"
  expect "{special}" == "(2 + d0 + 4×d2) mod 11, 0 written as 5, 10 never issued, for 3 digits"
  expect "{Scheme { terms: [Term { weight: 0 }], checks: "01", min_digits: 1 }}"
    == "(0) mod 2, for 1 digit"
}

test "stated lengths are kept in the formula and in JSON" {
  two = Scheme { ..luhn(3), digit_counts: [1, 3] }
  expect two.accepts(each("18", "1230")) and not two.accepts("125") and two.check_for("12") is none
  expect "{two}".ends_with("mod 10, for 1 or 3 digits aligned right")
  expect "{Scheme { ..luhn(5), digit_counts: [1, 2, 5] }}".ends_with(
    "1, 2 or 5 digits aligned right"
  )
  expect json.decode<Scheme>(json.encode(two)) == two
}

test "JSON without stated lengths is a range of them, and is written as it always was" {
  saved = `{"terms":[{"weight":9,"multiplier":2},{"weight":9,"multiplier":1},`
    + `{"weight":9,"multiplier":2}],"offset":0,"checks":"0123456789","direction":"from_right",`
    + `"min_digits":1}`
  expect json.decode<Scheme>(saved).accepts(each("18", "125", "1230"))
  expect json.encode(luhn(3)) == saved
}

fn luhn_with_formats() -> Scheme {
  Scheme { ..luhn(3), formats: Frozen.of([Format("1-#-[3-5]?"), Format("1?")]) }
}

test "with formats, a scheme takes just the numbers that match one of them" {
  scheme = luhn_with_formats()
  expect scheme.accepts(each("18", "1230")) and not scheme.accepts("1231")
  for number in ["26", "125", "1222", "2238"] {
    expect luhn(3).accepts(number) and not scheme.accepts(number)
    expect scheme.check_for(number[..number.size - 1]) is none
  }
}

test "formats are kept in the formula and in JSON, and a damaged one is refused" {
  scheme = luhn_with_formats()
  expect "{scheme}".ends_with("for 1 to 3 digits aligned right, matching 1#[3-5]? or 1?")

  saved = json.encode(scheme)
  expect saved.ends_with(`"formats":["1#[3-5]?","1?"]}`) and json.decode<Scheme>(saved) == scheme
  expect json.try_decode<Scheme>(saved.replace("[3-5]", "[5-3]")) is none
}
