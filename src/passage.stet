// Two paragraphs, with the verdicts on their claims and the counts that weren't checked.
import ./judging { Judgment, Side, Texts, Unchecked, Verdict }
import ./paragraph { Paragraph }
import ./phrasing
import ./spotting

pub type Passage {
  pub readonly paragraphs: [Paragraph; 2],
  pub readonly verdicts: List<Verdict>,
  pub readonly unchecked: List<Unchecked>,
}
  // Neither list is ever out of date.
  claim @verdicts == judging.judge(texts_of(@paragraphs)).verdicts
  claim @unchecked == judging.judge(texts_of(@paragraphs)).unchecked
  claim every verdict in @verdicts {
    verdict.is_true() == judging.tells_truth(verdict, texts_of(@paragraphs))
  }

  // Every count has a verdict or is listed as unchecked, and never both.
  claim every side: Side {
    every span in spotting.find_counts(phrasing.sentences(texts_of(@paragraphs)[side])) {
      @unchecked.has(Unchecked { side, span }) != judging.has_verdict(@verdicts, side, span)
    }
  }

pub fn Passage.new(take paragraphs: [Paragraph; 2]) -> Passage {
  Judgment { verdicts, unchecked } = judging.judge(texts_of(paragraphs))
  Passage { paragraphs, verdicts, unchecked }
}

pub fn Passage.with_paragraph(self, side: Side, take changed: Paragraph) -> Passage {
  Passage(if side == 0 { [changed, @paragraphs[1]] } else { [@paragraphs[0], changed] })
}

pub fn Passage.texts(self) -> Texts { texts_of(@paragraphs) }

// Whether it makes at least one claim, all that it makes are true, and no count is unchecked.
pub fn Passage.is_settled(self) -> Bool {
  not @verdicts.is_empty() and @verdicts.all(verdict => verdict.is_true()) and @unchecked.is_empty()
}

pub spec fn Passage.has_locks_of(self, other: Passage) -> Bool {
  @has_level_locks_of(other.paragraphs)
    and @paragraphs[0].locked_glyphs() == other.paragraphs[0].locked_glyphs()
    and @paragraphs[1].locked_glyphs() == other.paragraphs[1].locked_glyphs()
    and @paragraphs[0].locked_parts() == other.paragraphs[0].locked_parts()
    and @paragraphs[1].locked_parts() == other.paragraphs[1].locked_parts()
}

pub spec fn Passage.has_level_locks_of(self, paragraphs: [Paragraph; 2]) -> Bool {
  @paragraphs[0].level_glyphs() == paragraphs[0].level_glyphs()
    and @paragraphs[1].level_glyphs() == paragraphs[1].level_glyphs()
}

fn texts_of(paragraphs: [Paragraph; 2]) -> Texts { [paragraphs[0].chars(), paragraphs[1].chars()] }

test "a change to one paragraph is judged in the other" {
  passage = Passage([Paragraph("My neighbor has two words."), Paragraph("Hello")])
  expect not passage.is_settled()
  expect passage.with_paragraph(1, Paragraph("Hello there")).is_settled()
  expect not Passage([Paragraph("No claims here"), Paragraph()]).is_settled()
}
