# Reviews

## 2027-01-09, at 758d53c
I found no wrong answer and no panic. I found two inputs that README.md calls quick, and that fail with
`TooHard`.

### What I tried
All of it went through a caller that isn't committed.
- Some 4,000 random problems of one to three digits, against a new model that tries every scheme. They
  drew moduli, tables, folds, lengths, formats, slips, and bad and confirmed examples. Verdicts,
  corrections, candidates, their undetermined positions, the question, the printed formula and JSON agreed.
- 20 issuers' formulas, of 3 to 43 digits, 3,000 small random samples from them, and 45 runs of answering
  questions until none was left.
- Up to two million examples, serial numbers, 20,000 formats, dates as formats, 3,000 digits, `all_folds`
  up to 4, and moduli up to 29. No search that gave up took over 25 seconds.
- README.md's examples, pasted and non-ASCII text, broken formats, and the extremes of the options.

Below, CARDS is the first 15 digits of 7^n and the Luhn check, for n from 20 to 5019. It has 5,000
numbers, and begins with 7979226629761209. ACCOUNTS is the 16 numbers of README.md's first example.

### Bugs
1. **Twenty lines of wrong lengths among 5,000 good numbers give `TooHard`.**
   - Input: CARDS, with its first 20 numbers cut or run on to the lengths 6 to 15 and 17 to 26, in that
     order. To make one, write the number twice and keep that many characters, so the first is `797922`
     and the 20th is `90954368012986169095436801`. Set `max_mistyped` to 20, and nothing else.
   - Right answer: findings whose best candidate is Luhn for 15 digits, with exceptions 0 to 19. README.md
     says that examples may be wrong "in any way", and that it's quick with some 30 examples for each
     mistyped one. This has 250. It only warns of wrong lengths for a million examples, or for a line with
     hundreds of digits.
   - What it did: failed with `TooHard` after 8 seconds. The error says to give more good examples, but
     just the first 1,000 succeed, in 6 seconds. It doesn't mention `lengths`, and with `lengths: [16]` the
     call takes 20 ms. With 20 wrong checks in place of the wrong lengths, it takes 40 ms.
   - It also failed on 20,000 cards with just 10 such lines, and on 20,000 routing numbers or ISBNs with
     200 that were cut or run on at random.
2. **Card numbers with no mistakes give `TooHard` with moduli below 30.** This one is minor.
   - Input: CARDS, with `moduli` 2 to 26, and nothing else set.
   - Right answer: findings whose best candidate is Luhn. README.md calls that many examples quick, and
     only says to expect `TooHard` for such numbers with "moduli of 30 or more".
   - What it did: failed with `TooHard` after 7 seconds. So did moduli 2 to 29, after 18 seconds, and with
     a higher `max_steps` those took 72 seconds. The default moduli take 22 ms. 200 numbers of 22 digits
     failed with just the moduli 10 and 23.

### Known gaps that could hurt a user, for the owner to decide
README.md or NOTES.md names each of these, so none is counted as a bug.
- **A formula that isn't tried can look settled.** Take the first 7 digits of 7^n and Damm's check, for n
  from 20 to 29. These 10 numbers give one scheme, with modulus 13, every weight certain and no question.
  It calls the next six real numbers `:invalid`, such as 22539347. An 11th example gives `:nothing_fits`.
  The same happened to 11 of 30 random samples of 10. Should the findings say when few examples were left
  over to confirm the formula?
- **A check letter other than X is never guessed.** Take the first 8 digits of 7^n and Chile's check, for n
  from 20 to 79, without the five that end in K. The real 26517308K is `:invalid`, and not `:undecided`.
  The 11 questions rule out X and each digit, and the scheme then says that remainder 10 is never issued.
- **A real number of a length that no example has can be `:invalid`.** The first 60 of CARDS call
  378282246310005 and 4222222222222 invalid, and leave no question.
- **Undecided numbers aren't corrections,** which is the open question in NOTES.md. With the first 12 of
  ACCOUNTS, `max_mistyped` 1 and the format `4###-###?`, the best scheme is already the real one. Yet
  46830746 gets only 46838746, which looks like a sure answer. With the first 10 it gets none, and with all
  16 it gets nine.
- **One unused number among the bad ones rules out the real formula.** ACCOUNTS, with `max_mistyped` 1 and
  41234567 as bad, gives `:nothing_fits`. The error only blames mistyped examples or an untried formula.
- **A bad example that can't be read rules nothing out.** With `4123,4567` as the bad one, 41234567 is
  `:valid`. Only `unreadable_bad` shows it.

## 2027-01-09, at b8ec703
A second review of the same code, where the first didn't look. I found no wrong answer and no panic. I
found two more inputs that README.md calls quick and that fail with `TooHard`, and one that takes minutes.
The first review's bugs are still open.

### What I tried
All of it went through a separate project that took the package by `stet add`, and isn't committed.
- Up to 100,000 numbers that share a prefix of 6 to 10 digits, and serial numbers, with slips and with
  dropped or doubled digits, inside the prefix too. I timed verdicts and corrections as well.
- Up to 5,000 bad examples beside 5,000 good ones, both slips of those and unrelated numbers.
- README.md's rule for how many examples are quick, with up to 300 mistyped. It held for random numbers of
  9 to 21 digits. So did real mixtures of lengths, such as 13, 15, 16 and 19.
- 42 runs of answering questions, most with a mistyped, cut or run-on line among the examples. Each ended
  within 82 questions, and none asked a question twice.
- Formats whose every number is an example, and junk lines of up to 96 digits.
- A scheme's JSON, cut short at each byte and edited in 18 ways. Each was refused, or ran without a panic.

Below, PREFIXED(N) is 45320177, the first 7 digits of 7^n and the Luhn check, for N values of n from 20
up. It begins with 4532017779792269. ACCOUNTS is as above.

### Bugs
1. **150 bad examples give `TooHard` beside 5,000 good ones that share a prefix.**
   - Input: PREFIXED(5000) as good, and the default options. For i from 0 to 149, a bad example is the
     first 15 digits of 7^(5020 + i), and then (their Luhn check + 1 + i mod 9) mod 10. The first is
     2466952977907928. They're like the rejects from a form, with wrong checks and other prefixes.
   - Right answer: findings in which Luhn survives, since it accepts every good example and no bad one.
     README.md calls this many examples quick. It only warns of "just a few good examples and a hundred bad
     ones".
   - What it did: failed with `TooHard` after 5 seconds. The error says to give more good examples, but
     20,000 fail too, and stating `lengths` doesn't help. It fails with 200, 300 or 500 bad ones, though 100
     take 74 ms and 1,000 take 3 seconds. With the prefix stated as a format, it's quick.
   - It also failed on 5,000 serial numbers under a prefix of 6 digits, with 300 random bad ones.
2. **Ten accounts of a small branch make `infer` take minutes.**
   - Input: the 400,000 numbers 40000000 + 23i, for i from 0, and then the ten from 51000000 to 51000009.
     Each gets a routing number's check, which is minus the sum by the weights 3, 7, 1, 3, 7, 1, 3, 7, mod
     10. So the first is 400000008 and the last is 510000095. None is mistyped. Set `max_mistyped` to 10,
     and the formats to `4#######?` and `5100000#?`.
   - Right answer: the same findings, in seconds. With `max_mistyped` 9, the call takes 6 seconds.
   - What it did: returned after 255 seconds, with the question 510000008. README.md's 90 seconds leave out
     finding the question, but nothing says that this can take minutes. The time grows with about the
     square of the examples, and is 18 seconds for 100,000.
   - One house account did the same: 999999992 with the format `99999999?` and `max_mistyped` 1 took a
     minute, after 200,000 others.
3. **One number in 100 with a dropped or doubled digit gives `TooHard`, if the numbers share a prefix.**
   This is like the first review's bug 1, but no length is off by more than one.
   - Input: PREFIXED(20000), with `max_mistyped` 200. For j from 0 to 199, take example 100j and its
     character j mod 15, counting from 0. Drop that character if j is even, and double it if j is odd. So
     example 0 is 532017779792269, and example 100 is 45532017725808623.
   - Right answer: findings whose best candidate lists those 200. README.md calls some 30 examples for each
     mistyped one quick, and this has 100.
   - What it did: failed with `TooHard` after 11 seconds. It takes 0.1 seconds with `lengths: [16]`, which
     the error doesn't mention, and under 2 seconds on numbers with no shared prefix.
   - It also failed on 10,000 with 200 such lines, and on 50,000 with a prefix of 6 digits and 500 mistakes.

### Known gaps that could hurt a user, for the owner to decide
Each follows from what README.md or NOTES.md says, so none is counted as a bug.
- **The best candidate's exceptions leave out slips in a shared prefix.** Take PREFIXED(5000), with
  `max_mistyped` 50. For j from 0 to 49, add 1 mod 10 to character j mod 15 of example 100j. Only 21 are
  listed, since guessed weights let the scheme accept the other 29, such as 5532017779792269. Those are
  `:undecided`, and have no corrections. Someone who cleans their records by `exceptions`, as the demo does,
  misses them. With the prefix as a format, all 50 are listed. Should the findings list undecided examples?
- **If `max_mistyped` is too low, a slip in a prefix gives a wrong certain weight, and no error.** Take
  ACCOUNTS with its first number mistyped as 56531597, and `max_mistyped` 1 where 2 is right. Every weight
  is certain, and there's no question. The slip is `:valid`, and 51234560, whose check is right, is
  `:invalid`. So it isn't safe to raise `max_mistyped` only until something fits, and README.md doesn't say so.
- **One slip in a rare length makes all of that length's numbers exceptions.** Take the first 100 of CARDS,
  and the first 14 digits of 7^n and the Luhn check, for n from 120 to 127. With `max_mistyped` 10, the best
  candidate has no exceptions. Mistype 258086210989347 as 258086210989348, and it lists all eight, though
  seven are right. The mistyped one gets no corrections.
