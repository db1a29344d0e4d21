import checkdigit { Options, infer }
import /fixtures/samples { accounts, slipped_cards }

test "every slip is doubtful, though the best candidate accepts those in the prefix" {
  findings = infer(slipped_cards(), [], Options { max_mistyped: 50 })
  expect findings.doubtful() == List.filled_by(50, slip => 100 * slip)
  expect findings.best().exceptions.size == 21
}

test "an unreadable example is doubtful" {
  expect infer(accounts + ["n/a"], [], Options { max_mistyped: 2 }).doubtful() == [9, 24]
}

test "with too few examples to tell which is mistyped, all are doubtful but the confirmed" {
  good = copy accounts[..3]
  expect infer(good).doubtful().is_empty()
  expect infer(good, [], Options { max_mistyped: 1 }).doubtful() == [0, 1, 2]
  expect infer(good, [], Options { max_mistyped: 1 }, good[1..2]).doubtful() == [0, 2]
  expect infer([], [], Options {}, good).doubtful().is_empty()
}
