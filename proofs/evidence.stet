// Why reading the examples, leaving out those that weren't stated and reordering them changes no
// fit.

part of evidence

proof fn rejected_texts(scheme: Scheme, texts: [Text]) {
  decreases texts.size

  spec numbers = texts.filter_map(text => identifier.parse(text))

  claim texts.count(text => not scheme.accepts_spec(text))
    == texts.size - numbers.size + scheme.misses(numbers)

  if texts.size > 0 { rejected_texts(scheme, texts[..texts.size - 1]) }
}

proof fn permutation_keeps_misses(scheme: Scheme, a: [Identifier], b: [Identifier]) {
  require is_permutation(a, b)
  claim scheme.misses(a) == scheme.misses(b)
}

proof fn others_are_misses(scheme: Scheme, numbers: [Identifier]) {
  decreases numbers.size

  spec kept = numbers.filter(number => is_stated_spec(number, scheme.digit_counts, scheme.formats))

  claim scheme.misses(numbers) == numbers.size - kept.size + scheme.misses(kept)

  if numbers.size > 0 { others_are_misses(scheme, numbers[..numbers.size - 1]) }
}
