# checkdigit
This Stet package is for when you have a list of account numbers that end in a check digit, but the formula
for that digit is lost. It works out which weighted-sum formulas fit your numbers, even if a few of them are
mistyped. It then tells you which numbers to look up to settle the rest, and which of your records are wrong.

## From a list of numbers to clean records
Create a project and add the package, where DIR is the path of this folder:
```
stet new accounts tool empty
cd accounts
stet add DIR local/checkdigit
```
Put this in src/main.stet:
```stet
import local/checkdigit { Options }

const accounts: List<Text> = [
  "4653-1597", "4267-8531", "4777-8209", "4375-9512", "4833-8208", "4723-9858",
  "4988-2302", "4882-3883", "4775-8399", "4683-0746", "4967-1276", "4555-7879",
  "4030-4148", "4881-1688", "4488-2406", "4813-6516", "4989-1816", "4261-1505",
  "4680-4992", "4054-3729", "4944-6625", "4164-4706", "4118-7056", "4389-8532",
]

// This stands in for your way to find out if a check is right, such as trying the old system.
fn has_right_check(number: Str) -> Bool {
  weights = [7, 3, 1, 7, 3, 1, 7, 1]
  List.filled_by(8, at => weights[at] * Int(number[at] - '0')).sum() % 10 == 0
}

fn main() {
  // 1. Infer the formula. Allow for more mistyped accounts than you expect.
  options = Options { max_mistyped: 3, lengths: [8] }
  var bad = List<Text>(), confirmed = List<Text>()
  var findings = checkdigit.infer(accounts, bad, options, confirmed)
  Console.print("Best guess: {findings.best()}")
  Console.print("5123-4560 is {findings.verdict("5123-4560")}")

  // 2. Answer the questions, until every number is decided.
  while findings.question is some(question) {
    is_right = has_right_check(question.identifier)
    Console.print("Is {question.identifier} right? {if is_right { "Yes" } else { "No" }}")
    if is_right { confirmed.push(question.identifier) } else { bad.push(question.identifier) }
    findings = checkdigit.infer(accounts, bad, options, confirmed)
  }

  Console.print("Formula: {findings.best().scheme}")
  Console.print("5123-4560 is {findings.verdict("5123-4560")}")

  // 3. Clean the records.
  for at in findings.doubtful() {
    Console.print("{accounts[at]} is mistyped, and may be one of these:")
    Console.print(findings.corrections(accounts[at]).join(" "))
  }
}
```
Then `stet run src/main.stet` prints:
```
Best guess: (2 - 3×d1 - d2 - 7×d3 - 3×d4 - d5 - 7×d6) mod 10, for 7 digits; weights guessed: d0; exceptions: [9]
5123-4560 is undecided
Is 06531597 right? No
Is 06531591 right? No
Is 56531598 right? No
Is 06531593 right? No
Is 06531595 right? Yes
Is 76531591 right? No
Formula: (-7×d0 - 3×d1 - d2 - 7×d3 - 3×d4 - d5 - 7×d6) mod 10, for 7 digits
5123-4560 is valid
4683-0746 is mistyped, and may be one of these:
44830746 46230746 46830146 46830740 46830766 46837046 46838746 46850746 48630746 66830746
```
1. **Infer the formula.** The digits are d0, d1 and so on, from the left. Every account begins with 4, so the
   weight of d0 is only a guess, and a number that begins with 5 is undecided. The guess rejects the account
   at index 9, and lists it as an exception.
2. **Answer the questions.** Each is a number on which the remaining formulas disagree. Add it to
   `confirmed` for a yes or to `bad` for a no, and call `infer` again. When none is left, the best
   candidate's scheme is a validator that you can keep.
3. **Clean the records.** `doubtful()` lists the accounts that aren't valid, and `corrections` lists the valid
   numbers that are one slip away. There are usually several, so compare them with your other records.

**An unused account isn't a bad example.** Only answer no if the formula rejects the number, and not because
there's no such account. If you list an unused number whose check is right, you rule out the real formula,
and may get a wrong one or none.

If you know that every account begins with 4, say so. Import `Format` too, and write
`formats: [Format("4###-###?")]` in place of the lengths. There's then no question to answer, and 5123-4560
is invalid. demo/main.stet does the same job with two formats.

## What's proved and what's only tested
A *scheme* is one formula with all of its weights, and it *survives* while the package holds it possible.
These are proved for every call that returns:
- Every scheme that you're given rejects your bad examples and accepts your confirmed ones. It accepts your
  good ones too, apart from at most `max_mistyped`, which each candidate lists.
- A number is only called valid or invalid if all the surviving schemes agree about it. When no question is
  left, no number is undecided.
- A position that never varies is never given a certain weight.
- The doubtful examples are exactly those that aren't valid. The corrections of an identifier that isn't valid
  are exactly the valid numbers one slip away.
- If the real formula is among those tried, and fits what you said, then it survives. So no verdict, certain
  weight or correction contradicts it.

The last of those depends on you. If the real formula isn't tried, a few examples may fit another by
chance, and its verdicts can be wrong even with no question left. The same can happen if more examples are
mistyped than you allowed.

Each question is checked, on every call, to separate two surviving schemes. It's only tested that a call ends
without a panic, that ordinary lists aren't too hard to solve, that the likeliest candidate comes first, and
that formats, printed formulas and JSON come out right. [The guarantees in full](#the-guarantees-in-full)
come after the reference and the limits.

## Reference
### What `infer` returns
`infer(good, bad = [], options = Options {}, confirmed = [])` returns `Findings`. A good example is a
number that you believe is right, and a bad one is a number that the formula rejects.

| | What it is |
|-|-|
| `verdict(text)` | `:valid` or `:invalid` if every surviving scheme says so, and otherwise `:undecided`. It covers every possible value of the undetermined weights. |
| `doubtful()` | The indexes of the good examples that aren't `:valid`, in order. It's worked out when you call it. |
| `corrections(text)` | The valid numbers that are one slip away from a mistyped one, as described below. |
| `candidates`, `best()` | One `Candidate` for each variation that survives, likeliest first. |
| `undetermined` | The positions, from 0 at the left, that never vary or on whose weight the schemes disagree. |
| `weights()` | Each position's weight, or none where it's undetermined. |
| `question` | An `identifier`, a scheme that it's `accepted_by` and one that it's `rejected_by`. It's none once all the schemes agree on everything. |
| `unreadable_bad` | The indexes of the bad examples that aren't identifiers, in order. |

A `Candidate` has a `scheme`, its `exceptions` (the indexes of the good examples that it rejects), and
its own `undetermined` and `weights()`. A `Scheme` is a validator, with `accepts(text)` and
`check_for(digits)`. It prints as a formula, and can be saved with `json.encode`. **A scheme has a
guess for each undetermined weight,** so use `verdict` for as long as there's a question. With formats,
the questions can end while weights are undetermined. No guess then matters to a number that matches, and
every candidate's scheme is safe to use as the validator.

A confirmed example is one that can't be mistyped, such as a number that you looked up. No scheme rejects
it, it's never an exception, and it uses none of `max_mistyped`. Otherwise it serves as a good example
does: for the lengths and letters that are tried, for whether a position varies, and as the start of a
question.

`infer` fails with the first of these that applies:
- `:unreadable_confirmed(index)`, for the first confirmed example that isn't an identifier
- `:lengths_differ`, if lengths and formats are both stated, and the lengths aren't just the formats'
- `:too_few_examples`, if none is confirmed and there are no more good ones than `max_mistyped`
- `:unreadable(index)`, if more good examples aren't identifiers than may be mistyped
- `:nothing_fits`, as when a confirmed example is also bad, or isn't of a stated length or format

`infer`, `verdict`, `doubtful` and `corrections` fail with `TooHard` if they need more than `max_steps`.

### Doubtful examples and corrections
**Go by `doubtful()`, and not by a candidate's `exceptions`.** Guessed weights often let a scheme accept a
slip in a shared prefix. The doubtful examples include those that are `:undecided` or unreadable, so
some may be right, and there may be more of them than `max_mistyped`. Answering the questions settles them,
and once none is left, the call can't fail.

`corrections` takes any text, whether or not it was an example.
**There are usually several, and the number that was meant may not be among them,** as when there were
two slips. So compare them with your records.
- A slip is one character changed, or two neighboring characters swapped. The check counts as a
  character, and may be changed to a letter. Ignored characters don't count, so a swap can cross a dash.
  A digit that was dropped or added isn't a slip.
- The text needn't match a stated format, so a slip in a fixed prefix can be corrected.
- Each is listed once, with no ignored characters and with any letter in upper case. They come in rising
  order, comparing from the left, with digits before letters.
- Every identifier that's `:invalid` or `:undecided` gets its corrections. A valid number has none, and
  nor has text that isn't an identifier. Neither is an error. An empty list doesn't mean that a number is
  valid.
- **A correction is always `:valid`, and never `:undecided`.** So with few examples there may be few or
  none, and answering the questions can bring more. Once no question is left, the call can't fail.

The time grows with the square of the number's length, and is some 10 ms for 3,000 digits.

### What it tries
An identifier is digits and then one check, which is a digit or a letter of either case. These
characters are ignored, and no others:
- whitespace of any kind, `-`, `.` and `/`
- the dashes U+2010 to U+2015 and U+2212
- the invisible U+00AD, U+200B to U+200F, U+202A to U+202E, U+2060 and U+FEFF

A scheme works out the check as

    checks[(offset + Σ weight × fold(multiplier × digit)) mod modulus]

where `fold` adds up a product's digits. The offset and the weights are solved for, and the rest are
the variations. Taking the sum from the modulus is the same as negating the weights, so EAN's 1 and 3
are returned as 9 and 7, and printed as `-d0 - 3×d1`. If lengths differ, the weights are tried from
both ends. Verdicts are only about the variations that were tried, which leave out schemes such as
Verhoeff's, Damm's and those with two check digits.

Text that isn't an identifier is `:invalid`. **A bad example like that is no error, and rules nothing
out,** so the number that was meant may still be valid. Look at `unreadable_bad`, and mend those that it
lists.

Some formulas skip every number whose sum leaves a certain remainder, and that remainder is *never issued*.
Such a number has no right check, so it's a bad example whatever it ends in. Each modulus is tried with these
ways to write its remainders:

| Modulus | Special remainders |
|-|-|
| below 10 | 0 may be written as the modulus. |
| 11 | 10 may be never issued, any digit, X, or a letter that ends a good or confirmed example. If it's written as 0, then 0 may be any digit. |
| above 11 | Those from 10 up may be never issued, their last digit, all 0, or letters from A. |

### Lengths and formats
**State `lengths` if you know them.** Every scheme then takes exactly those, even one that no example
has. A number of another length is `:invalid`, and is never the question. A good example of another
length is an exception, and counts toward `max_mistyped`. The printed formula and a scheme's
`digit_counts` leave out the check, so lengths 13 and 16 print as `for 12 or 15 digits`.

With none stated, a scheme takes every length from its shortest to its longest, and both are lengths of
good or confirmed examples. **So a real number that's shorter or longer than all of those is
`:invalid`,** and one of a length in between can be `:valid`.

**State `formats` if some digits are fixed or limited,** as a card's prefix or a branch code is. A format
has a place for each digit, and then `?` for the check, as in `4532 01## #### ###?`. A place is one of:
- a digit, which stands for itself
- `#`, for any digit
- a choice in square brackets, of digits and ranges, such as `[047]`, `[1-5]` or `[0-25]` (0, 1, 2 or 5)

Outside brackets, what's ignored in an identifier is ignored here too. `Format(text)` fails with a
`FormatError` for anything else, and for an empty choice, a backward range or a format with no place.

A number matches if one format has its length and allows every one of its digits. Formats may overlap, and
their order and repeats change no verdict.
- They state the lengths too, and all share one formula.
- Every scheme takes exactly the numbers that match, even of a format that no example has. Any other is
  `:invalid`, gets no check from `check_for`, and is never the question.
- A good example that doesn't match is an exception, and counts toward `max_mistyped`. A bad one rules
  nothing out.
- A position that never varies stays undetermined, even if a format fixes it.
- A scheme's printed formula and its JSON keep its formats.

### Options
| Option | Default | |
|-|-|-|
| `max_mistyped` | 0 | How many good examples may be wrong, in any way. |
| `lengths` | none | The only lengths that exist, counting the check and no ignored characters. Order and repeats don't matter. Each is a `Length`, which refuses a number below 2. |
| `formats` | none | Every number that exists matches one of these. |
| `moduli` | 2 to 13 | Up to 36. Each is tried with the special remainders above. |
| `check_tables` | none | More ways to write remainders, such as `"TRWAGMYFPDXBNJZSQVHLCKE"` for modulus 23. A `-` marks a remainder that's never issued. |
| `folds` | `[[2, 1], [1, 2]]` | Cycles of multipliers, tried as well as no folding. These are Luhn's. `all_folds(3)` is every cycle of three. |
| `max_steps` | 10 billion | Ends a search within the times under Limits, and most within 30 seconds. Reading the examples and matching them to formats, checking the candidates against them, comparing schemes for the question and trying each slip for corrections are extra. |

## Limits
### Answers that can mislead
- **Set `max_mistyped` well above the least at which something fits.** If you only raise it until something
  fits, a slip can be `:valid`, and weights can be certain but wrong. With 50 slips among 5,000 cards that share
  a prefix, nothing fits at 20. At 21 a slip in the first digit is valid, and at 25 all 50 are doubtful.
- **A check letter other than X is never guessed for modulus 11.** It's only tried if a good or confirmed
  example ends in it, or if `check_tables` has it. So if none of your Chilean numbers ends in K, every one
  that does is `:invalid`, until you confirm one or add the table `"0123456789K"`.
- **One slip among a few numbers of a rare length can make them all exceptions,** unless you state `lengths`.
  The best candidate then leaves that length out.
- **If modulus 20 is tried too, a formula modulo 10 survives twice,** once under each modulus. The findings
  then call no weight certain, even with no question left. The best candidate's own `weights()` still has them.

### Time and size
Some 15 more examples than there are digits usually settle the weights, and it's quick
if you have that many for each mistyped one. 5,000 card numbers with 50 slips take under half a second.
A prefix that a format fixes needs no examples of its own, however long it is. 3,000 numbers under 300
formats with a prefix of 16 digits take well under two seconds. With no lengths stated, 5,000 cards with
20 lines of as many wrong lengths take about a second. So do 20,000 with a shared prefix, of which one in
100 has a dropped or doubled digit.

Expect `TooHard` if:
- a tenth of such long numbers may be mistyped
- they're tried with **moduli of 31 or more.** Moduli 2 to 30 take a few seconds for 16 digits with no
  mistakes. But above 20, each further digit doubles the work, and each mistyped example adds as much again.
  So it's too hard from 23 with 22 digits, and from 25 with 50 slips.
- no lengths are stated and a line has hundreds of digits, even if it may be mistyped
- a stated length is near a thousand, and no format fixes most of its digits
- there are just a few good examples and a hundred bad ones
- the good examples share a prefix that no format states, and some 150 or more bad ones have other
  prefixes. More good examples won't help, and nor will `lengths`. **State the prefix as a format,** such as
  `45320177#######?`, and it's quick.
- a few numbers are repeated thousands of times, or long numbers all have the same check
- no lengths are stated, and 70 or more lines are cut short or run on, to all sorts of lengths
- no lengths are stated, and there are a million examples with any of a wrong length, or 100,000 with 20
  wrong lengths. A sample of them will do.

You may also get `TooHard` for 100,000 numbers modulo 11 that share a prefix of 12 digits, with 1,000 slips of
mixed kinds. Two of four such lists gave it, and each took about a second with `lengths` stated.

| A search that uses all of the default `max_steps` | Ends within |
|-|-|
| if the numbers share 10 digits or more that no format fixes | 120 seconds |
| otherwise, with formats or without | 90 seconds |

## The guarantees in full
These words are used below:
- A scheme *fits* if it accepts every confirmed example, and rejects every bad one and at most
  `max_mistyped` good ones.
- It *takes* the lengths and formats that it's meant for. It *accepts* such a number if the check is right.
- It's *tried* if it's one of the variations above, with any offset and weights, and it takes the stated
  lengths and formats. With none stated, its shortest and longest lengths are those of good or confirmed
  examples. No folds are tried for moduli 3 and 9. `is_tried` in tried.stet says all that exactly.
- It *survives* if the findings still hold it possible. Each value of an undetermined weight makes another
  survivor, so there are often far more survivors than candidates.

These are proved, for every call that returns:
- A scheme accepts a text exactly when it's an identifier as described above, of a length and a
  format that the scheme takes, and its check is the formula's. `check_for` returns that same check.
- Every survivor fits, and every tried scheme that fits survives. If a tried scheme fits, `infer` can
  only fail with `TooHard`, `:too_few_examples` or `:lengths_differ`.
- If lengths are stated, every survivor takes each of them, and accepts no number of another length.
- If formats are stated, every survivor takes each of them, and accepts no number that matches none.
  Reading a `Format` from its text is only tested.
- A verdict is `:valid` if every survivor accepts the number, `:invalid` if none does, and `:undecided`
  only if two of them disagree.
- A weight in the findings' `weights()` is the one that every survivor has there, with the same modulus
  and fold.
- So if the real formula is tried and fits, no verdict contradicts it, and a certain weight is its
  weight. proved.stet states those two laws.
- Each candidate's scheme survives, and each survivor is some candidate's scheme with other guesses for
  the offset and that candidate's undetermined weights.
- A candidate's exceptions are exactly the good examples that its scheme rejects.
- A candidate only calls a weight certain if that position varies among the good or confirmed examples
  that it accepts. The findings only call it certain if the best candidate does.
- Both of a question's schemes survive.
- When there's no question, no number is `:undecided`, and each candidate's scheme accepts exactly the
  `:valid` ones.
- `doubtful()` lists exactly the good examples that aren't `:valid`, in order, and never fails when
  there's no question. So if the real formula is tried and fits, each one that it rejects is listed.
- Every correction is exactly one slip away from the text, and every survivor accepts it. So does the real
  formula, if it's tried and fits. Corrections are in order, with no ignored characters or small letters.
- If an identifier isn't `:valid`, its corrections include every `:valid` number that's one slip away.
  An `:undecided` number is left out, even if it's the one that was meant.
- A `:valid` number has no corrections, and nor has text that isn't an identifier. `corrections` never
  fails for text that isn't one, or when there's no question.
- `unreadable_bad` lists exactly the bad examples that aren't identifiers, in order.
- `infer` fails with `:unreadable_confirmed`, `:lengths_differ` or `:too_few_examples` exactly as described above.

These are checked on every call, so that a fault would panic and not give a wrong answer:
- A question's identifier is accepted by one of its schemes and rejected by the other. Since both
  survive, it's never a bad or a confirmed example, or of a length or a format that wasn't stated.
- Where many examples are mistyped, a method that isn't proved may guess a candidate's weights. Its guess
  is checked to be a survivor.
- Each candidate is also run on all the examples, and lists at most `max_mistyped` exceptions.

The rest are only tested, mostly against 14 formulas written out separately and a model that tries every
scheme. The model covers two digits with the default options, and three with moduli 10 and 11 or small
tables. With small tables it also draws stated lengths, formats and confirmed examples, and it draws formats
of two digits for moduli 10 to 13.
- A position is only undetermined if survivors disagree about it, or it doesn't vary in the examples
  that some candidate accepts.
- Only tried variations survive. Each has one candidate, which has the fewest exceptions that it allows.
- Leaving out folds for moduli 3 and 9 changes no verdict.
- A question changes as few digits as it can.
- No correction is listed twice.
- A good example of a length that wasn't stated takes no steps, however long it is. Nor does a good or
  bad one that matches no format, apart from the table that a new check letter adds.
- A confirmed example that's also bad, or isn't of a stated length or format, gives `:nothing_fits` and
  never `TooHard`.
- The candidates come in the order that NOTES.md gives. Formulas, JSON and formats are written correctly,
  and JSON and formats are read back correctly.
- `infer`, `verdict`, `doubtful` and `corrections` end without a panic, and ordinary examples don't need
  more than `max_steps`, even with long fixed prefixes, hundreds of formats, lines of wrong lengths or
  moduli up to 30. The programs in slow/ time that limit, and are run by hand.

## Working on the package
A change has to pass `stet prove --thorough` and `stet test --thorough --scripts`, and keep the rules in NOTES.md.

A call of `infer` goes through these files, in order:

| File | What it does |
|-|-|
| checkdigit.stet | It refuses unusable input, ranks the candidates, and answers the caller's questions. |
| evidence.stet | It reads the examples, and leaves out those of a length or a format that wasn't stated. |
| survivors.stet | It walks through the variations that variations.stet lists. |
| conditions.stet | It turns the examples into conditions on one variation's weights. |
| search.stet, solutions.stet | They solve those conditions, and know nothing of identifiers. |
| family.stet | It answers questions about the schemes that survive under one variation. |

proved.stet states the laws that a user relies on, tried.stet says which schemes they cover, and proofs/ has
the lemmas. A function whose name ends in `_spec` says what the one without that ending must return. The two
are written separately on purpose, so don't make one call the other.

| Tests | What goes there | How they're run |
|-|-|-|
| NAME.tests | These test NAME.stet from the inside. vectors.tests has the solver's brute-force helpers. | `stet test` |
| tests/ | These call the package as a user does, with a file for each subject. model.tests compares it with the model in tests/model/. | `stet test` |
| test/ | These scripts run full-size lists through an optimized build, and run the example above. | `stet test --scripts` |
| slow/ | These programs time `max_steps`, which takes minutes. Run them after a change to the search. | By hand, as each says at its top |
| fixtures/ | These make the numbers and mistakes that the three folders above share. They import nothing of the package's. | They're only imported. |
