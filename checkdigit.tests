test "a verdict that runs out of steps fails, and doesn't guess" {
  var findings = infer(["123", "456"], [], Options { moduli: [10], folds: [], max_steps: 100_000 })
  expect findings.max_steps == 100_000 and findings.verdict("123") == :valid

  findings.max_steps = 1
  expect findings.verdict("123") fails TooHard { max_steps: 1 }
}
