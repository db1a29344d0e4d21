// The examples that a search goes by.

part proofs/evidence

import random
import ./formats { Formats, matches_any, matches_any_spec }
import ./identifier { Identifier }
import ./options { is_stated, is_stated_spec }
import ./scheme { DigitCounts, Scheme }

pub data Evidence {
  good: List<Identifier>,
  bad: List<Identifier>,
  confirmed: List<Identifier>,
  // How many of the good ones a scheme may reject.
  spare: Size,
}

// The scheme accepts all but `spare` of the good examples, all of the confirmed and none of the
// bad.
pub spec fn Evidence.admits(self, scheme: Scheme) -> Bool {
  scheme.misses(@good) <= @spare
    and scheme.misses(@bad) == @bad.size
    and scheme.misses(@confirmed) == 0
}

pub spec fn Evidence.keeps_to(self, formats: Formats?) -> Bool {
  all_match(@good, formats) and all_match(@bad, formats) and all_match(@confirmed, formats)
}

pub spec fn all_match(numbers: [Identifier], formats: Formats?) -> Bool {
  every number in numbers { matches_any_spec(number.digits, formats) }
}

// No scheme accepts text that isn't an identifier, so a good example like that is mistyped. Returns
// none if there are more of those than may be.
pub fn Evidence.read(
  good: [Text],
  bad: [Text],
  max_mistyped: Size,
  confirmed: [Text],
) -> Evidence? {
  proved require every text in confirmed { identifier.is_identifier(text) }
  claim every scheme: Scheme {
    (result is some(evidence) and evidence.admits(scheme))
      == (scheme.fits(good, bad, max_mistyped) and scheme.accepts_all(confirmed))
  }

  claim if result is some(evidence) {
    evidence.good + evidence.confirmed
      == (good + confirmed).filter_map(text => identifier.parse(text))
  }

  readable = good.filter_map(text => identifier.parse(text))
  readable_bad = bad.filter_map(text => identifier.parse(text))
  readable_confirmed = confirmed.filter_map(text => identifier.parse(text))
  prove readable_confirmed.size == confirmed.size
  prove every scheme: Scheme {
    scheme.accepts_all(confirmed) == (scheme.misses(readable_confirmed) == 0)
  } by {
    rejected_texts(scheme, confirmed)
    prove scheme.accepts_all(confirmed)
      == (confirmed.count(text => not scheme.accepts_spec(text)) == 0)
  }

  prove every scheme: Scheme {
    scheme.fits(good, bad, max_mistyped)
      == (good.size - readable.size + scheme.misses(readable) <= max_mistyped
        and scheme.misses(readable_bad) == readable_bad.size)
  } by {
    rejected_texts(scheme, good)
    rejected_texts(scheme, bad)
  }

  spare = try Size.of(max_mistyped - (good.size - readable.size))
  Evidence { good: readable, bad: readable_bad, confirmed: readable_confirmed, spare }
}

// Every scheme rejects an example of a length or a format that wasn't stated, so this leaves it out
// before it costs any steps. Returns none if that already shows that nothing fits.
pub fn Evidence.only_stated(self, counts: DigitCounts?, formats: Formats?) -> Evidence? {
  claim every scheme: Scheme {
    if scheme.digit_counts == counts and scheme.formats == formats {
      @admits(scheme) == (result is some(kept) and kept.admits(scheme))
    }
  }

  claim if result is some(kept) { kept.keeps_to(formats) and kept.confirmed == @confirmed }
  claim if result is some(kept) and counts is none and formats is none { kept.good == @good }

  if @rules_out_confirmed(counts, formats) { return none }

  good = @good.filter(number => is_stated(number, counts, formats))
  prove every scheme: Scheme {
    if scheme.digit_counts == counts and scheme.formats == formats {
      scheme.misses(@good) == @good.size - good.size + scheme.misses(good)
    }
  } by {
    others_are_misses(scheme, @good)
  }

  bad = @bad.filter(number => matches_any(number.digits, formats))
  prove every scheme: Scheme {
    if scheme.formats == formats {
      (scheme.misses(@bad) == @bad.size) == (scheme.misses(bad) == bad.size)
    }
  } by {
    prove (scheme.misses(@bad) == @bad.size) == every number in @bad { not scheme.passes(number) }
    prove (scheme.misses(bad) == bad.size) == every number in bad { not scheme.passes(number) }
  }

  spare = try Size.of(@spare - (@good.size - good.size))
  Evidence { good, bad, confirmed: @confirmed, spare }
}

// Whether a confirmed example is also bad, or of a length or a format that wasn't stated. A search
// might run out of steps before it found that nothing fits.
fn Evidence.rules_out_confirmed(self, counts: DigitCounts?, formats: Formats?) -> Bool {
  claim result == any number in @confirmed {
    @bad.has(number) or not is_stated_spec(number, counts, formats)
  }

  accepted = Set.of(@confirmed)
  @bad.any(number => accepted.has(number))
    or @confirmed.any(number => not is_stated(number, counts, formats))
}

// The search solves groups of examples, and a group of neighboring numbers would say little. The
// seed is fixed, so that the same call always gets the same answer.
pub fn Evidence.shuffle(edit self) {
  claim is_permutation(@good, old @good)
  claim every scheme: Scheme { @admits(scheme) == (old self).admits(scheme) }

  var rng = random.new(0)
  rng.shuffle(edit @good)
}
