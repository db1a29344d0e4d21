import checkdigit { Format, Options, infer }
import ../fixtures/samples { accounts, slipped_cards }

test "every slip is doubtful, though the best candidate accepts those in the prefix" {
  findings = infer(slipped_cards(), [], Options { max_mistyped: 50 })
  expect findings.doubtful() == List.filled_by(50, slip => 100 * slip)
  expect findings.best().exceptions.size == 21
}

test "an unreadable example is doubtful" {
  expect infer(accounts + ["n/a"], [], Options { max_mistyped: 2 }).doubtful() == [9, 24]
}

test "with too few examples to tell which is mistyped, all are doubtful but the confirmed" {
  good = copy accounts[..3]
  expect infer(good).doubtful().is_empty()
  expect infer(good, [], Options { max_mistyped: 1 }).doubtful() == [0, 1, 2]
  expect infer(good, [], Options { max_mistyped: 1 }, good[1..2]).doubtful() == [0, 2]
  expect infer([], [], Options {}, good).doubtful().is_empty()
}

test "with the prefix as a format, every slip is both doubtful and an exception" {
  (good, options) = (slipped_cards(), Options { formats: [Format("45320177#######?")] })
  expect infer(good, [], Options { ..options, max_mistyped: 49 }) fails :nothing_fits

  findings = infer(good, [], Options { ..options, max_mistyped: 50 })
  slips = List.filled_by(50, slip => 100 * slip)
  expect findings.question is none
  expect findings.doubtful() == slips and findings.best().exceptions == slips
  expect findings.verdict(good[0]) == :invalid
  expect findings.corrections(good[0]) == ["4532017779792269"]
}

test "each repeat of a slip counts, and is doubtful" {
  good = accounts + ["46830746", "4653 1597"]
  expect infer(good, [], Options { max_mistyped: 1 }) fails :nothing_fits

  findings = infer(good, [], Options { max_mistyped: 2 })
  expect findings.doubtful() == [9, 24] and findings.best().exceptions == [9, 24]
}

test "the one example with another prefix is doubtful until it's confirmed" {
  (good, options) = (accounts + ["51234560"], Options { max_mistyped: 2 })
  alone = infer(good, [], options)
  expect alone.doubtful() == [9, 24] and alone.best().exceptions == [9]

  confirmed = infer(good, [], options, ["51234560"])
  expect confirmed.doubtful() == [9] and confirmed.question is none

  also_bad = infer(good, ["51234560"], options)
  expect also_bad.doubtful() == [9, 24] and also_bad.best().exceptions == [9, 24]
}
