// Checks each claim against the text that it's about.
import ./counting { Measure }
import ./naming { Subject }
import ./reading { Claim }

// A passage always has two paragraphs. Where only one is shown, the second is empty.
pub type Side = Int where 0 <= it <= 1
pub type Texts = [List<Char>; 2]

// `side` is the paragraph that makes the claim, and `actual` is the right number.
pub data Verdict { side: Side, said: Claim, actual: Int }

pub fn Verdict.is_true(self) -> Bool { @said.stated == @actual }

// Returns a verdict on every claim, in reading order.
pub fn judge(texts: Texts) -> List<Verdict> {
  claim result.map(verdict => (verdict.side, verdict.said)) == claims_in(texts)
  claim every verdict in result { has_right_count(verdict, texts) }

  // Without these, a long text that's full of claims would be counted thousands of times.
  var counts = Map<(Side, Subject, Measure), Int>()
  var verdicts = List<Verdict>()
  claims = claims_in(texts)
  for (side, said) in claims {
    invariant every key, total in counts { is_right_number(total, texts, key.0, key.1, key.2) }

    key = (side, said.subject, said.measure)
    actual = counts.get(key) else right_number(texts, side, said.subject, said.measure)
    counts[key] = actual
    verdicts.push(Verdict { side, said, actual })
  }

  verdicts
}

// The verdict's count is that of the whole text that its claim is about, number words and all.
pub spec fn has_right_count(verdict: Verdict, texts: Texts) -> Bool {
  is_right_number(verdict.actual, texts, verdict.side, verdict.said.subject, verdict.said.measure)
}

pub spec fn tells_truth(verdict: Verdict, texts: Texts) -> Bool {
  is_right_number(
    verdict.said.stated, texts, verdict.side, verdict.said.subject, verdict.said.measure,
  )
}

spec fn is_right_number(
  number: Int,
  texts: Texts,
  side: Side,
  subject: Subject,
  measure: Measure,
) -> Bool {
  (own, other) = if side == 0 { (texts[0], texts[1]) } else { (texts[1], texts[0]) }
  match subject {
    :paragraph => counting.is_count_of(number, own, measure)
    :sentence(_, span) =>
      span.end <= own.size and counting.is_count_of(number, own[span.start..span.end], measure)
    :neighbor => counting.is_count_of(number, other, measure)
  }
}

fn claims_in(texts: Texts) -> List<(Side, Claim)> {
  reading.of(texts[0]).claims.map(said => (Side(0), said))
    + reading.of(texts[1], is_first: false).claims.map(said => (Side(1), said))
}

fn right_number(texts: Texts, side: Side, subject: Subject, measure: Measure) -> Int {
  claim is_right_number(result, texts, side, subject, measure)

  counting.count(subject_text(texts, side, subject), measure)
}

pub fn subject_text(texts: Texts, side: Side, subject: Subject) -> [Char] {
  match subject {
    :paragraph => texts[side]
    :sentence(_, span) => texts[side][span.start..span.end]
    :neighbor => texts[1 - side]
  }
}
