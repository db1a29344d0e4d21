// Why reading the examples, or leaving out those that weren't stated, changes no fit.

part of evidence

proof fn rejected_texts(scheme: Scheme, texts: [Text]) {
  decreases texts.size

  spec numbers = texts.filter_map(text => identifier.parse(text))

  claim texts.count(text => not scheme.accepts_spec(text))
    == texts.size - numbers.size + scheme.misses(numbers)

  if texts.size > 0 { rejected_texts(scheme, texts[..texts.size - 1]) }
}

proof fn others_are_misses(scheme: Scheme, numbers: [Identifier]) {
  decreases numbers.size

  spec kept = numbers.filter(number => is_stated_spec(number, scheme.digit_counts, scheme.formats))

  claim scheme.misses(numbers) == numbers.size - kept.size + scheme.misses(kept)

  if numbers.size > 0 { others_are_misses(scheme, numbers[..numbers.size - 1]) }
}
