test "a verdict that runs out of steps fails, and doesn't guess" {
  var findings = infer(["123", "456"], [], Options { moduli: [10], folds: [], max_steps: 100_000 })
  expect findings.max_steps == 100_000 and findings.verdict("123") == :valid

  findings.max_steps = 1
  expect findings.verdict("123") fails TooHard { max_steps: 1 }
}

test "corrections that run out of steps fail, and are never a part of the list" {
  var findings = infer(["113", "124", "214"], [], Options { moduli: [10, 11], folds: [] })
  all = findings.corrections("114")
  expect all == ["113", "124", "214"] and findings.corrections("113").is_empty()

  findings.max_steps = 50 * each(1..40)
  expect (findings.corrections("114") catch TooHard { .. } { all }) == all
  findings.max_steps = 1
  expect findings.corrections(each("113", "114")) fails TooHard { max_steps: 1 }
  expect findings.corrections("n/a").is_empty()
}

test "once no question is left, corrections take no steps" {
  good: List<Text> = ["00", "11", "22"]
  var findings = infer(good, [], Options { moduli: [10], folds: [] })
  findings.max_steps = 0
  expect findings.question is none and findings.corrections("12") == ["11", "22"]
}

test "a list of doubtful examples that runs out of steps fails, and is never a part of the list" {
  good: List<Text> = ["113", "n/a", "124", "113", "214", "113"]
  var findings = infer(good, [], Options { max_mistyped: 2, moduli: [10, 11], folds: [] })
  expect findings.question is not none and findings.doubtful() == [1, 2, 4]

  findings.max_steps = 200 * each(1..40)
  expect (findings.doubtful() catch TooHard { .. } { [1, 2, 4] }) == [1, 2, 4]
  findings.max_steps = 1
  expect findings.doubtful() fails TooHard { max_steps: 1 }
}

test "once no question is left, the doubtful examples take no steps" {
  good: List<Text> = ["00", "11", "22", "34", "44", "55", "66", "77"]
  var findings = infer(good, [], Options { max_mistyped: 1, moduli: [10], folds: [] })
  findings.max_steps = 0
  expect findings.question is none and findings.doubtful() == [3]
}
