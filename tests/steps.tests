// A helper for the tests that say what takes no steps.

import checkdigit { Options, infer }

// The lowest max_steps with which `infer` doesn't give up.
pub fn steps_needed(good: [Text], options: Options) -> Size {
  var low: Size = 0, high = options.max_steps
  while low < high {
    middle = (low + high) / 2
    _ = infer(good, [], Options { ..options, max_steps: middle }) catch checkdigit.TooHard(_) {
      low = middle + 1
      continue
    }

    high = middle
  }

  low
}
