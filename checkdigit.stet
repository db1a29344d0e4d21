// Works out which weighted-sum check digit schemes fit a set of known good identifiers, and says
// what further example would separate them.

pub module

import ./candidate
import ./evidence { Evidence }
import ./family { Family }
import ./formats
import ./identifier { Identifier, characters_in, is_plain }
import ./options
import ./question
import ./scheme
import ./search { Effort }
import ./slips { is_slip }
import ./survivors
import ./tried
import ./variations

pub type Options = options.Options
pub type Length = options.Length
pub type Format = formats.Format
pub type Formats = formats.Formats
pub type FormatError = formats.FormatError
pub type Fold = variations.Fold
pub type Candidate = candidate.Candidate
pub type Question = question.Question
pub type Scheme = scheme.Scheme
pub type Term = scheme.Term
pub type Direction = scheme.Direction
pub type CheckTable = scheme.CheckTable
pub type DigitCounts = scheme.DigitCounts
pub type Modulus = scheme.Modulus
pub type Multiplier = scheme.Multiplier
pub type Remainder = scheme.Remainder
pub type TooHard = search.TooHard

// `unreadable` has the index of the first good example that isn't an identifier, and
// `unreadable_confirmed` that of the first confirmed one.
pub type InferError =
  | too_few_examples
  | unreadable(Int)
  | unreadable_confirmed(Int)
  | lengths_differ
  | nothing_fits

pub InferError is Shown {
  fn text(self) -> Text {
    match self {
      :too_few_examples => "there must be more good examples than max_mistyped"
      :unreadable(at) => "good example {at} (counting from 0) isn't digits and then a check"
      :unreadable_confirmed(at) => "confirmed example {at} (counting from 0) isn't an identifier"
      :lengths_differ => "the stated lengths and the lengths of the formats differ"
      :nothing_fits => "no scheme fits: more examples may be mistyped, or the formula wasn't tried"
    }
  }
}

pub type Findings {
  // One for each variation that survives, likeliest first.
  pub readonly candidates: List<Candidate>,
  // The positions whose weight isn't certain, counted from 0 at the left of the best candidate's
  // longest identifiers.
  pub readonly undetermined: List<Int>,
  // An identifier on which two surviving schemes disagree, or none if they all agree on every one.
  pub readonly question: Question?,
  // The indexes of the bad examples that aren't identifiers, in order. They ruled nothing out.
  pub readonly unreadable_bad: List<Int>,
  good: List<Text>,
  families: List<Family>,
  max_steps: Size,
} where candidates.size >= 1
  claim every each in @candidates { survives(each.scheme, @families) }
  // Each survivor is a candidate's scheme, with other guesses for its undetermined weights.
  claim every scheme: Scheme {
    if survives(scheme, @families) { is_listed(scheme, @candidates) }
  }
  claim every scheme: Scheme {
    if survives(scheme, @families) { shares_terms(scheme, @candidates[0].scheme, @undetermined) }
  }
  claim if @question is some(asked) {
    survives(asked.accepted_by, @families) and survives(asked.rejected_by, @families)
  }
  claim if @question is none {
    every scheme: Scheme {
      if survives(scheme, @families) {
        scheme.formats == @candidates[0].scheme.formats
          and scheme.acts_like(@candidates[0].scheme, scheme.formats)
      }
    }
  }

spec fn is_listed(scheme: Scheme, candidates: [Candidate]) -> Bool {
  any each in candidates { scheme.agrees_with(each.scheme, each.undetermined) }
}

spec fn shares_terms(scheme: Scheme, best: Scheme, undetermined: [Int]) -> Bool {
  every at, term in best.terms {
    undetermined.has(at)
      or (scheme.checks.size == best.checks.size and scheme.term_at(at, best.terms.size) == term)
  }
}

// Whether a scheme survives. Each value of the undetermined weights makes another scheme.
pub spec fn Findings.has(self, scheme: Scheme) -> Bool { survives(scheme, @families) }

// What the verdict `:valid` says.
pub spec fn Findings.all_accept(self, text: [u8]) -> Bool {
  every scheme: Scheme {
    if @has(scheme) { scheme.accepts_spec(text) }
  }
}

pub spec fn Findings.good_examples(self) -> [Text] { @good }

spec fn survives(scheme: Scheme, families: [Family]) -> Bool {
  any each in families { each.has(scheme) }
}

// Whether the scheme is one of the variations that the options ask for, with any weights. Here
// the confirmed examples count as good ones.
pub spec fn is_tried(scheme: Scheme, good: [Text], options: Options) -> Bool {
  tried.is_tried(scheme, good.filter_map(text => identifier.parse(text)), options)
}

// Finds the schemes that accept the good identifiers and reject the bad ones. Some of the good ones
// may be mistyped, but none that are confirmed.
pub fn infer(
  good: [Text],
  bad: [Text] = [],
  options: Options = Options {},
  confirmed: [Text] = [],
) -> Findings fails InferError | TooHard {
  spec is_too_few = confirmed.is_empty() and good.size <= options.max_mistyped

  claim if succeeds {
    every found in result.candidates {
      found.fits(good, bad, options.max_mistyped) and found.scheme.accepts_all(confirmed)
    }
  }

  claim if succeeds {
    every found in result.candidates { found.doubts_constant_positions(good + confirmed) }
  }

  claim if succeeds {
    every at in 0..result.best().scheme.terms.size {
      if result.best().undetermined.has(at) { result.undetermined.has(at) }
    }
  }

  // No scheme that fits is missed, unless the search says that it couldn't finish.
  claim every scheme: Scheme {
    if is_tried(scheme, good + confirmed, options)
        and scheme.fits(good, bad, options.max_mistyped)
        and scheme.accepts_all(confirmed) {
      if succeeds {
        result.has(scheme)
      } else {
        fails TooHard or is_too_few or options.lengths_differ_spec()
      }
    }
  }

  claim if succeeds {
    every scheme: Scheme {
      if result.has(scheme) {
        scheme.fits(good, bad, options.max_mistyped)
          and scheme.accepts_all(confirmed)
          and options.are_kept_by(scheme)
      }
    }
  }

  claim if succeeds { lists_unreadable(result.unreadable_bad, bad) }
  claim if succeeds { result.good_examples() == good }
  claim (fails InferError.too_few_examples) == (is_too_few and not options.lengths_differ_spec())
  claim (fails InferError.lengths_differ)
    == (options.lengths_differ_spec()
      and every text in confirmed { identifier.is_identifier(text) })
  claim every at: Int {
    (fails InferError.unreadable_confirmed(at)) == is_first_unreadable(at, confirmed)
  }

  if first_unreadable(confirmed) is some(at) { fail InferError.unreadable_confirmed(at) }
  if options.lengths_differ() { fail InferError.lengths_differ }
  if confirmed.is_empty() and good.size <= options.max_mistyped { fail InferError.too_few_examples }

  evidence = Evidence.read(good, bad, options.max_mistyped, confirmed)
    else fail InferError.unreadable(first_unreadable(good) else panic("one is unreadable"))

  var effort = Effort(options.max_steps)
  families = survivors.find(evidence, options, edit effort)
  if families.is_empty() { fail InferError.nothing_fits }

  candidates = ranked_candidates(families, good, bad, options.max_mistyped, confirmed)
  Findings {
    candidates,
    undetermined: undetermined_positions(candidates),
    question: next_question(candidates, families, evidence.good + evidence.confirmed, edit effort),
    unreadable_bad: unreadable_indexes(bad),
    good: copy good,
    families,
    max_steps: options.max_steps,
  }
}

fn first_unreadable(texts: [Text]) -> Int? {
  claim every at: Int { (result == at) == is_first_unreadable(at, texts) }
  claim (result is none) == every text in texts { identifier.is_identifier(text) }

  texts.find_where(text => identifier.parse(text) is none)
}

spec fn is_first_unreadable(at: Int, texts: [Text]) -> Bool {
  0 <= at < texts.size
    and not identifier.is_identifier(texts[at])
    and every text in texts[..at] { identifier.is_identifier(text) }
}

fn unreadable_indexes(texts: [Text]) -> List<Int> {
  claim lists_unreadable(result, texts)

  List.filled_by(texts.size, at => at).filter(at => identifier.parse(texts[at]) is none)
}

spec fn lists_unreadable(indexes: [Int], texts: [Text]) -> Bool {
  (every at, text in texts { indexes.has(at) != identifier.is_identifier(text) })
    and (every at in indexes { 0 <= at < texts.size })
    and every i in 1..indexes.size { indexes[i - 1] < indexes[i] }
}

// One for each family, likeliest first.
fn ranked_candidates(
  families: [Family],
  good: [Text],
  bad: [Text],
  max_mistyped: Size,
  confirmed: [Text],
) -> List<Candidate> {
  claim result.size == families.size
  claim every found in result {
    survives(found.scheme, families)
      and found.fits(good, bad, max_mistyped)
      and found.scheme.accepts_all(confirmed)
      and found.doubts_constant_positions(good + confirmed)
  }

  claim every scheme: Scheme {
    if survives(scheme, families) { is_listed(scheme, result) }
  }

  var candidates = families.map(each => candidate_for(each, good, bad, max_mistyped, confirmed))
  candidates.sort_by(each => each.rank(good))
  candidates
}

fn candidate_for(
  schemes: Family,
  good: [Text],
  bad: [Text],
  max_mistyped: Size,
  confirmed: [Text],
) -> Candidate {
  claim schemes.has(result.scheme)
  claim result.fits(good, bad, max_mistyped) and result.scheme.accepts_all(confirmed)
  claim result.doubts_constant_positions(good + confirmed)
  claim every scheme: Scheme {
    if schemes.has(scheme) { scheme.agrees_with(result.scheme, result.undetermined) }
  }

  Candidate.checked(schemes.best(), schemes.disputed(), good, bad, max_mistyped, confirmed)
}

// Sets the best candidate against the others, and then against other guesses for the weights.
fn next_question(
  candidates: [Candidate],
  families: [Family],
  examples: [Identifier],
  edit effort: Effort,
) -> Question? {
  proved require every each in candidates { survives(each.scheme, families) }
  claim if succeeds and result is some(asked) {
    survives(asked.accepted_by, families) and survives(asked.rejected_by, families)
  }

  claim if succeeds and result is none {
    every scheme: Scheme {
      if survives(scheme, families) { scheme.acts_like(candidates[0].scheme, scheme.formats) }
    }
  }

  best = candidates[0].scheme
  rivals = candidates.map(each => each.scheme) + families.flat_map(each => each.samples())
  prove every rival in rivals { survives(rival, families) }
  for rival in rivals {
    if rival != best and question.between(best, rival, examples) is some(found) { return found }
  }

  // The samples nearly always show a disagreement, but only this search rules one out.
  for each in families {
    if each.find_unlike(best, edit effort) is some(rival) {
      return question.between(best, rival, examples) else panic("they were found to disagree")
    }
  }

  none
}

// A position is determined if every candidate is certain of it, and they all treat it alike.
fn undetermined_positions(candidates: [Candidate]) -> List<Int> {
  claim every scheme: Scheme {
    if is_listed(scheme, candidates) { shares_terms(scheme, candidates[0].scheme, result) }
  }

  claim every at in 0..candidates[0].scheme.terms.size {
    if candidates[0].undetermined.has(at) { result.has(at) }
  }

  best = candidates[0].scheme
  List.filled_by(best.terms.size, at => at).filter(at => {
    candidates.any(other => {
      shift = other.scheme.direction.skipped(other.scheme.terms.size, best.terms.size)
      other.scheme.modulus() != best.modulus() or other.certain_term(at + shift) != best.terms[at]
    })
  })
}

// The weight of each position, or none where it's undetermined.
pub fn Findings.weights(self) -> List<Int?> {
  claim result.size == @best().scheme.terms.size
  claim every at, weight in result { (weight is none) == @undetermined.has(at) }

  // A certain weight is the one that every surviving scheme has there, with the same modulus.
  claim every scheme: Scheme {
    every at, weight in result {
      if @has(scheme) and weight is some(certain) {
        scheme.modulus() == @best().scheme.modulus()
          and scheme.term_at(at, result.size) is some(term)
          and term.weight == certain
      }
    }
  }

  terms = @best().scheme.terms
  List.filled_by(terms.size, at => if @undetermined.has(at) { none } else { Int(terms[at].weight) })
}

// The likeliest candidate. Others may fit just as well.
pub fn Findings.best(self) -> read Candidate { @candidates[0] }

pub type Verdict = valid | invalid | undecided

// Asks every surviving scheme, including those with other guesses for the undetermined weights.
pub fn Findings.verdict(self, text: Str) -> Verdict fails TooHard {
  claim if succeeds {
    every scheme: Scheme {
      if @has(scheme) {
        if scheme.accepts(text) { result != :invalid } else { result != :valid }
      }
    }
  }

  claim if succeeds and result == :undecided {
    (any scheme: Scheme { @has(scheme) and scheme.accepts_spec(text) })
      and any scheme: Scheme { @has(scheme) and not scheme.accepts_spec(text) }
  }

  claim if succeeds and result == :valid {
    every each in @candidates { each.scheme.accepts(text) }
  }

  claim if succeeds and result == :invalid {
    every each in @candidates { not each.scheme.accepts(text) }
  }

  // This only saves a search. `doubtful` and `corrections` do without it, since they mostly ask
  // about numbers that every candidate accepts.
  is_accepted = @best().scheme.accepts(text)
  if @candidates[1..].any(each => each.scheme.accepts(text) != is_accepted) { return :undecided }

  number = identifier.parse(text) else return :invalid
  var effort = Effort(@max_steps)
  if not @all_answer(number, is_accepted, edit effort) { return :undecided }
  if is_accepted { :valid } else { :invalid }
}

// Whether every surviving scheme gives this answer when it's asked if it accepts the number.
// Verdicts, doubtful examples and corrections all go by this.
fn Findings.all_answer(self, number: Identifier, answer: Bool, edit effort: Effort) -> Bool {
  require number.digits.size >= 1
  claim if @question is none { succeeds }
  claim if succeeds { result == @all_answer_spec(number, answer) }

  if (@best().scheme.check_of(number.digits) == number.check) != answer { return false }

  // Once no question is left, the best scheme speaks for them all.
  if @question is none { return true }
  for each in @families {
    if each.can_answer(number, not answer, edit effort) { return false }
  }

  true
}

spec fn Findings.all_answer_spec(self, number: Identifier, answer: Bool) -> Bool {
  every scheme: Scheme {
    if @has(scheme) { scheme.passes(number) == answer }
  }
}

// The indexes of the good examples that aren't valid, in order. Unlike a candidate's exceptions,
// they include those that are undecided, as a slip in a shared prefix often is.
pub fn Findings.doubtful(self) -> List<Int> fails TooHard {
  spec good = @good_examples()

  claim if @question is none { succeeds }
  claim if succeeds {
    (every at, text in good { result.has(at) != @all_accept(text) })
      and (every at in result { 0 <= at < good.size })
      and every i in 1..result.size { result[i - 1] < result[i] }
  }

  var effort = Effort(@max_steps), doubtful = List<Int>()
  for at, text in @good {
    invariant every done in 0..at { doubtful.has(done) != @all_accept(good[done]) }
    invariant every each in doubtful { 0 <= each < at }

    if identifier.parse(text) is some(number) and @all_answer(number, true, edit effort) {
      continue
    }

    doubtful.push(at)
  }

  doubtful
}

// What a mistyped number may have been: the valid numbers that are one slip away, in rising order.
// There are none if the text is valid itself, or if it isn't an identifier.
pub fn Findings.corrections(self, text: Str) -> List<Text> fails TooHard {
  spec has_none = not identifier.is_identifier(text) or @all_accept(text)

  claim if succeeds and has_none { result.is_empty() }
  claim if @question is none or not identifier.is_identifier(text) { succeeds }
  claim if succeeds {
    every each in result {
      is_slip(characters_in(text), characters_in(each)) and @all_accept(each) and is_plain(each)
    }
  }

  claim if succeeds and not has_none {
    every meant: Text {
      if is_slip(characters_in(text), characters_in(meant)) and @all_accept(meant) {
        any each in result { characters_in(each) == characters_in(meant) }
      }
    }
  }

  claim if succeeds { result.is_sorted() }

  number = identifier.parse(text) else return []
  var effort = Effort(@max_steps)
  if @all_answer(number, true, edit effort) { return [] }

  proof identifier.parse_keeps_characters(text, number)
  valid = @valid_near(number, edit effort)
  texts = valid.map(near => near.text())
  prove every at, each in texts {
    characters_in(each) == valid[at].characters() and @all_accept(each) and is_plain(each)
  } by {
    identifier.reads_back(valid[at], each)
  }

  prove every meant: Text {
    if is_slip(characters_in(text), characters_in(meant)) and @all_accept(meant) {
      any each in texts { characters_in(each) == characters_in(meant) }
    }
  } by {
    if identifier.parse(meant) is some(near) {
      identifier.parse_keeps_characters(meant, near)
      prove valid.has(near)
    }
  }

  texts.sorted()
}

// The numbers one slip away that every surviving scheme accepts.
fn Findings.valid_near(self, number: Identifier, edit effort: Effort) -> List<Identifier> {
  require number.digits.size >= 1
  claim if @question is none { succeeds }
  claim if succeeds {
    every near: Identifier {
      result.has(near)
        == (is_slip(number.characters(), near.characters()) and @all_answer_spec(near, true))
    }
  }

  likely = slips.accepted_near(number, @best().scheme)
  var valid = List<Identifier>()
  for at, near in likely {
    invariant every other: Identifier {
      valid.has(other) == (likely[..at].has(other) and @all_answer_spec(other, true))
    }

    if @all_answer(near, true, edit effort) { valid.push(near) }
  }

  valid
}

// Every cycle of multipliers of this length, for Options.folds. There are 9^period of them.
pub fn all_folds(period: Size) -> List<Fold> {
  require period >= 1

  variations.all_folds(period)
}
