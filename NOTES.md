# Notes

## Rules that must always hold
1. Every scheme that I'm given rejects my bad examples and accepts my confirmed ones. It accepts each good
   one too, apart from the exceptions that it lists, and it never lists more than I allowed.
2. If I state lengths or formats, no scheme accepts a number of another length, or one that matches no format.
3. If the real formula is among those tried and fits all that I said, it survives. A search that can't
   finish says so, and never gives me a part of the answer.
4. I'm never told a certain weight for a position that never varies, or for one whose weight the
   surviving schemes disagree about. A position that differs only in a bad or mistyped example doesn't
   vary, even if bad examples leave its weight just one value.
5. A number is only called valid if every surviving scheme accepts it, and only called invalid if
   every one rejects it. Otherwise it's undecided.
6. The number that I'm asked to look up really does separate two surviving schemes, so it's never one
   that rule 1 or 2 settles. When no question is left, no number is undecided.
7. A good example is listed as doubtful exactly when its verdict isn't valid.
8. The corrections of an identifier that isn't valid are exactly the valid numbers one slip away. A
   valid number has none.

## Other rules that a user would notice
- With no lengths stated, if few enough good examples have the shortest or the longest length,
  candidates both with and without it survive.
- A letter that ends a good example is tried for modulus 11, even if that example's length wasn't stated
  or it matches no format.
- Candidates are ranked by a score: 10 for each exception with a wrong check, 1 for each of a wrong
  length or unreadable, and 3 for each extra length. Ties go to fewer lengths, then to no folding, then
  to shorter identifiers, and then to the order of `folds`, `check_tables` and `moduli`.
- If several guesses for a candidate's weights leave equally few exceptions, it may have any of them. The
  same call always gets the same one.
- If lengths differ, the findings' positions are those of the best candidate's longest identifiers.
- Each repeat of a good example counts, toward `max_mistyped` and toward `max_steps`.
- A question takes one good or confirmed example, and changes as few of its digits as will separate its
  two schemes. It only repeats a good example, to ask whether it was mistyped, if no such change gives a
  new number. If the schemes only differ at a length that no such example has, it starts from zeros.
  With formats, it's the fewest changes that give a number that matches, though the example needn't.
- Inside a format's brackets nothing is ignored, and a range is written with a plain `-`.
- A scheme prints and saves each format once, in the order stated and in one spelling: with no ignored
  characters, and with each choice in rising order, so `4 [6540]#?` becomes `4[04-6]#?`.
