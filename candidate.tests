test "a wrong check scores 10, a wrong length or an unreadable example 1, and an extra length 3" {
  terms = List.filled(4, Term { weight: 1, multiplier: 2 })
  scheme = Scheme { terms, checks: "0123456789", min_digits: 2 }
  good: List<Text> = ["000", "001", "00001", "00", "000000", "?"]
  expect Candidate.checked(scheme, [], good, [], 5).rank(good) == (2 * 10 + 3 + 2 * 3, 2, true)
}
