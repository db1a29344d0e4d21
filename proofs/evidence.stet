// Why reordering the examples, or leaving out those that weren't stated, changes no fit.

part of evidence

proof fn permutation_keeps_misses(scheme: Scheme, a: [Identifier], b: [Identifier]) {
  require is_permutation(a, b)
  claim scheme.misses(a) == scheme.misses(b)
}

proof fn others_are_misses(scheme: Scheme, numbers: [Identifier]) {
  decreases numbers.size

  spec kept = numbers.filter(number => is_stated_spec(number, scheme.digit_counts, scheme.formats))

  claim scheme.misses(numbers) == numbers.size - kept.size + scheme.misses(kept)

  if numbers.size > 0 { others_are_misses(scheme, numbers[..numbers.size - 1]) }
}
