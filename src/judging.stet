// Checks each claim against the text that it's about.
import ./counting { Measure }
import ./reading { Claim, Subject }

// A passage always has two paragraphs. Where only one is shown, the second is empty.
pub type Side = Int where 0 <= it <= 1
pub type Texts = [List<Char>; 2]

// `side` is the paragraph that makes the claim, and `actual` is the right number.
pub data Verdict { side: Side, said: Claim, actual: Int }

pub fn Verdict.is_true(self) -> Bool { @said.stated == @actual }

// Returns a verdict on every claim, in reading order.
pub fn judge(texts: Texts) -> List<Verdict> {
  // Without these, a long text that's full of claims would be counted thousands of times.
  var counts = Map<(Side, Subject, Measure), Int>()
  var verdicts = List<Verdict>()
  for side in 0..2 {
    for said in reading.find_claims(texts[side]) {
      actual = counts.get_or_insert_by((side, said.subject, said.measure), () => {
        counting.count(subject_text(texts, side, said.subject), said.measure)
      })

      verdicts.push(Verdict { side, said, actual })
    }
  }

  verdicts
}

pub fn subject_text(texts: Texts, side: Side, subject: Subject) -> [Char] {
  match subject {
    :paragraph => texts[side]
    :sentence(span) => texts[side][span.start..span.end]
    :neighbor => texts[1 - side]
  }
}
