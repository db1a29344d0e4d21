import checkdigit { InferError, Options, infer }
import ../fixtures/samples { accounts, long_cards }

const options = Options { max_mistyped: 2 }

test "a confirmed number settles what it was asked for" {
  findings = infer(accounts, [], options, ["51234560"])
  expect findings.verdict(each("51234560", "61234563")) == :valid
  expect findings.weights() == [3, 7, 9, 3, 7, 9, 3] and findings.undetermined.is_empty()
  expect findings.best().exceptions == [9]
  expect findings.question is none
}

test "as one more good example, the same number may be mistyped" {
  findings = infer(accounts + ["51234560"], [], options)
  expect findings.verdict(each("51234560", "61234563")) == :undecided
}

test "confirmed examples are enough without any good ones" {
  findings = infer([], [], options, ["51234560"] + accounts[..9] + accounts[10..])
  expect findings.weights() == [3, 7, 9, 3, 7, 9, 3]
  expect findings.best().exceptions.is_empty()
}

test "nothing fits a confirmed example that's wrong, bad too, or of a length that wasn't stated" {
  expect infer(accounts, [], options, ["46830746"]) fails :nothing_fits
  expect infer(accounts, ["51234560"], options, ["51234560"]) fails :nothing_fits
  expect infer(long_cards(), [], Options { ..options, lengths: [16] }, [
    "51234560",
  ]) fails :nothing_fits
}

test "the first confirmed example that isn't an identifier is named, before any other error" {
  expect infer(accounts, [], options, ["51234560", "n/a"]) fails :unreadable_confirmed(1)
  expect infer(["?"], ["18"], Options { max_steps: 0 }, [
    "18", "", "?",
  ]) fails :unreadable_confirmed(1)
  expect "{InferError.unreadable_confirmed(1)}"
    == "confirmed example 1 (counting from 0) isn't an identifier"
}

test "a contradiction is reported even if there are no steps for a search" {
  no_steps = Options { max_steps: 0 }
  expect infer(accounts, ["5123-4560"], no_steps, ["51234560"]) fails :nothing_fits
  expect infer(accounts, [], Options { ..no_steps, lengths: [8] }, [
    "1".repeat(3_000),
  ]) fails :nothing_fits
}

test "a question can start from a confirmed example" {
  question =
    infer([], [], options, accounts[..9] + accounts[10..]).question else panic("d0 is constant")
  expect question.identifier.starts_with("0653159")
}
