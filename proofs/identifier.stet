// How an identifier's text, its characters and its digits go together.

part of identifier

// An identifier that's written out reads back the same.
pub proof fn reads_back(number: Identifier, text: [u8]) {
  require number.digits.size >= 1, text.map(byte => Int(byte)) == number.characters()
  claim is_identifier(text) and is_plain(text)
  claim digits_in(body_of(text)) == number.digits and check_in(text) == number.check

  ascii_decodes_to_itself(text)
  prove symbols_in(text) == number.characters()
}

proof fn ascii_decodes_to_itself(text: [u8]) {
  require every byte in text { byte < 128 }
  decreases text.size
  claim utf8_chars(text) == text.map(byte => Int(byte))

  if text.size > 0 { ascii_decodes_to_itself(text[1..]) }
}

pub proof fn parse_keeps_characters(text: [u8], number: Identifier) {
  require is_identifier(text),
    number.digits == digits_in(body_of(text)),
    number.check == check_in(text)
  claim number.characters() == characters_in(text)
}
