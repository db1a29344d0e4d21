# Reviews

## 2027-01-09, at 758d53c
I found no wrong answer and no panic. I found two inputs that README.md calls quick, and that fail with
`TooHard`.

### What I tried
All of it went through a caller that isn't committed.
- Some 4,000 random problems of one to three digits, against a new model that tries every scheme. They
  drew moduli, tables, folds, lengths, formats, slips, and bad and confirmed examples. Verdicts,
  corrections, candidates, their undetermined positions, the question, the printed formula and JSON agreed.
- 20 issuers' formulas, of 3 to 43 digits, 3,000 small random samples from them, and 45 runs of answering
  questions until none was left.
- Up to two million examples, serial numbers, 20,000 formats, dates as formats, 3,000 digits, `all_folds`
  up to 4, and moduli up to 29. No search that gave up took over 25 seconds.
- README.md's examples, pasted and non-ASCII text, broken formats, and the extremes of the options.

Below, CARDS is the first 15 digits of 7^n and the Luhn check, for n from 20 to 5019. It has 5,000
numbers, and begins with 7979226629761209. ACCOUNTS is the 16 numbers of README.md's first example.

### Bugs
1. **Twenty lines of wrong lengths among 5,000 good numbers give `TooHard`.**
   - Input: CARDS, with its first 20 numbers cut or run on to the lengths 6 to 15 and 17 to 26, in that
     order. To make one, write the number twice and keep that many characters, so the first is `797922`
     and the 20th is `90954368012986169095436801`. Set `max_mistyped` to 20, and nothing else.
   - Right answer: findings whose best candidate is Luhn for 15 digits, with exceptions 0 to 19. README.md
     says that examples may be wrong "in any way", and that it's quick with some 30 examples for each
     mistyped one. This has 250. It only warns of wrong lengths for a million examples, or for a line with
     hundreds of digits.
   - What it did: failed with `TooHard` after 8 seconds. The error says to give more good examples, but
     just the first 1,000 succeed, in 6 seconds. It doesn't mention `lengths`, and with `lengths: [16]` the
     call takes 20 ms. With 20 wrong checks in place of the wrong lengths, it takes 40 ms.
   - It also failed on 20,000 cards with just 10 such lines, and on 20,000 routing numbers or ISBNs with
     200 that were cut or run on at random.
2. **Card numbers with no mistakes give `TooHard` with moduli below 30.** This one is minor.
   - Input: CARDS, with `moduli` 2 to 26, and nothing else set.
   - Right answer: findings whose best candidate is Luhn. README.md calls that many examples quick, and
     only says to expect `TooHard` for such numbers with "moduli of 30 or more".
   - What it did: failed with `TooHard` after 7 seconds. So did moduli 2 to 29, after 18 seconds, and with
     a higher `max_steps` those took 72 seconds. The default moduli take 22 ms. 200 numbers of 22 digits
     failed with just the moduli 10 and 23.

### Known gaps that could hurt a user, for the owner to decide
README.md or NOTES.md names each of these, so none is counted as a bug.
- **A formula that isn't tried can look settled.** Take the first 7 digits of 7^n and Damm's check, for n
  from 20 to 29. These 10 numbers give one scheme, with modulus 13, every weight certain and no question.
  It calls the next six real numbers `:invalid`, such as 22539347. An 11th example gives `:nothing_fits`.
  The same happened to 11 of 30 random samples of 10. Should the findings say when few examples were left
  over to confirm the formula?
- **A check letter other than X is never guessed.** Take the first 8 digits of 7^n and Chile's check, for n
  from 20 to 79, without the five that end in K. The real 26517308K is `:invalid`, and not `:undecided`.
  The 11 questions rule out X and each digit, and the scheme then says that remainder 10 is never issued.
- **A real number of a length that no example has can be `:invalid`.** The first 60 of CARDS call
  378282246310005 and 4222222222222 invalid, and leave no question.
- **Undecided numbers aren't corrections,** which is the open question in NOTES.md. With the first 12 of
  ACCOUNTS, `max_mistyped` 1 and the format `4###-###?`, the best scheme is already the real one. Yet
  46830746 gets only 46838746, which looks like a sure answer. With the first 10 it gets none, and with all
  16 it gets nine.
- **One unused number among the bad ones rules out the real formula.** ACCOUNTS, with `max_mistyped` 1 and
  41234567 as bad, gives `:nothing_fits`. The error only blames mistyped examples or an untried formula.
- **A bad example that can't be read rules nothing out.** With `4123,4567` as the bad one, 41234567 is
  `:valid`. Only `unreadable_bad` shows it.
