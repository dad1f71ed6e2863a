// Checks each claim against the text that it's about.
import ./counting { Measure, Span }
import ./naming { Subject }
import ./phrasing
import ./reading { Claim, Reading }
import ./spotting

// A passage always has two paragraphs. Where only one is shown, the second is empty.
pub type Side = Int where 0 <= it <= 1
pub type Texts = [List<Char>; 2]

// `side` is the paragraph that makes the claim, and `actual` is the right number.
pub data Verdict { side: Side, said: Claim, actual: Int }

pub fn Verdict.is_true(self) -> Bool { @said.stated == @actual }

// A count that isn't a claim, and so has no verdict.
pub data Unchecked { side: Side, span: Span }

// Both lists are in reading order.
pub data Judgment { verdicts: List<Verdict>, unchecked: List<Unchecked> }

// Gives a verdict on every claim, and lists the other counts.
pub fn judge(texts: Texts) -> Judgment {
  claim result.verdicts.map(verdict => (verdict.side, verdict.said))
    == claims_in(readings_of(texts))
  claim every verdict in result.verdicts { has_right_count(verdict, texts) }
  claim result.unchecked == unchecked_in(readings_of(texts))

  // Every count has a verdict or is listed as unchecked, and never both.
  claim every side: Side {
    every span in spotting.find_counts(phrasing.sentences(texts[side])) {
      result.unchecked.has(Unchecked { side, span }) != has_verdict(result.verdicts, side, span)
    }
  }

  // Without these, a long text that's full of claims would be counted thousands of times.
  var counts = Map<(Side, Subject, Measure), Int>()
  var vocabularies = Map<(Side, Subject), Map<Text, Int>>()
  var verdicts = List<Verdict>()
  readings = readings_of(texts)
  claims = claims_in(readings)
  for (side, said) in claims {
    invariant every key, total in counts { is_right_number(total, texts, key.0, key.1, key.2) }
    invariant every place, totals in vocabularies {
      every word: Text {
        is_right_number(totals.get(word) else 0, texts, place.0, place.1, :occurrences(word))
      }
    }

    if said.measure is :occurrences(word) {
      place = (side, said.subject)
      if not vocabularies.has(place) {
        vocabularies[place] = counting.vocabulary(subject_text(texts, side, said.subject))
      }

      verdicts.push(Verdict { side, said, actual: vocabularies[place].get(word) else 0 })
      continue
    }

    key = (side, said.subject, said.measure)
    actual = counts.get(key) else right_number(texts, side, said.subject, said.measure)
    counts[key] = actual
    verdicts.push(Verdict { side, said, actual })
  }

  unchecked = unchecked_in(readings)
  prove every side: Side {
    every span in spotting.find_counts(phrasing.sentences(texts[side])) {
      unchecked.has(Unchecked { side, span }) != has_verdict(verdicts, side, span)
    }
  } by {
    prove readings[side].unchecked.has(span)
      != any said in readings[side].claims { said.noun.end == span.end }

    verdicts_follow_claims(verdicts, claims, side, span)
    prove has_verdict(verdicts, side, span)
      == any said in readings[side].claims { said.noun.end == span.end }
  }

  Judgment { verdicts, unchecked }
}

proof fn verdicts_follow_claims(
  verdicts: [Verdict],
  claims: [(Side, Claim)],
  side: Side,
  span: Span,
) {
  require verdicts.map(verdict => (verdict.side, verdict.said)) == claims
  claim has_verdict(verdicts, side, span)
    == any made in claims { made.0 == side and made.1.noun.end == span.end }
}

// A count is known by its noun, since a claim may take less of what's before that for its number.
pub spec fn has_verdict(verdicts: [Verdict], side: Side, count: Span) -> Bool {
  any verdict in verdicts { verdict.side == side and verdict.said.noun.end == count.end }
}

// The verdict's count is that of the whole text that its claim is about, number words and all.
pub spec fn has_right_count(verdict: Verdict, texts: Texts) -> Bool {
  is_right_number(verdict.actual, texts, verdict.side, verdict.said.subject, verdict.said.measure)
}

pub spec fn tells_truth(verdict: Verdict, texts: Texts) -> Bool {
  opaque  // The proofs about colors get lost if they look into every measure.

  is_right_number(
    verdict.said.stated, texts, verdict.side, verdict.said.subject, verdict.said.measure,
  )
}

spec fn is_right_number(
  number: Int,
  texts: Texts,
  side: Side,
  subject: Subject,
  measure: Measure,
) -> Bool {
  (own, other) = if side == 0 { (texts[0], texts[1]) } else { (texts[1], texts[0]) }
  match subject {
    :paragraph => counting.is_count_of(number, own, measure)
    :sentence(_, span) =>
      span.end <= own.size and counting.is_count_of(number, own[span.start..span.end], measure)
    :neighbor => counting.is_count_of(number, other, measure)
  }
}

fn readings_of(texts: Texts) -> [Reading; 2] {
  [reading.of(texts[0]), reading.of(texts[1], is_first: false)]
}

fn claims_in(readings: [Reading; 2]) -> List<(Side, Claim)> {
  claim every made in result { readings[made.0].claims.has(made.1) }
  claim every side: Side {
    every said in readings[side].claims { result.has((side, said)) }
  }

  readings[0].claims.map(said => (Side(0), said)) + readings[1].claims.map(said => (Side(1), said))
}

fn unchecked_in(readings: [Reading; 2]) -> List<Unchecked> {
  claim every count in result { readings[count.side].unchecked.has(count.span) }
  claim every side: Side {
    every span in readings[side].unchecked { result.has(Unchecked { side, span }) }
  }

  readings[0].unchecked.map(span => Unchecked { side: 0, span })
    + readings[1].unchecked.map(span => Unchecked { side: 1, span })
}

fn right_number(texts: Texts, side: Side, subject: Subject, measure: Measure) -> Int {
  claim is_right_number(result, texts, side, subject, measure)

  counting.count(subject_text(texts, side, subject), measure)
}

pub fn subject_text(texts: Texts, side: Side, subject: Subject) -> [Char] {
  match subject {
    :paragraph => texts[side]
    :sentence(_, span) => texts[side][span.start..span.end]
    :neighbor => texts[1 - side]
  }
}
