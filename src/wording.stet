// Compares two passages apart from their numbers.
import ./judging { Side, Verdict }
import ./paragraph { Glyph, Paragraph }
import ./passage { Passage }
import ./reading { Claim }

// Other numbers can make the words around them read differently. "The other two words" are this
// paragraph's, but "the other one" is its neighbor.
pub fn is_same(after: Passage, before: Passage) -> Bool {
  claim result == is_respelling(after, before)

  if after.verdicts.size != before.verdicts.size { return false }
  var new_ends = [0, 0], old_ends = [0, 0]
  for at, was in before.verdicts {
    invariant every side in 0..2 {
      new_ends[side] == claims_end(after.verdicts, at, side)
        and old_ends[side] == claims_end(before.verdicts, at, side)
    }

    invariant every done in 0..at { is_claim_respelled(after, before, done) }

    (now, side) = (after.verdicts[at], was.side)
    if now.side != side or not is_about_the_same(now.said, was.said) { return false }
    new_parts = parts_of(after.paragraphs[side], new_ends[side], now.said)
    old_parts = parts_of(before.paragraphs[side], old_ends[side], was.said)
    if new_parts.lead_in != old_parts.lead_in or new_parts.gap != old_parts.gap { return false }
    if not is_same_noun(new_parts.noun, old_parts.noun) { return false }
    (new_ends[side], old_ends[side]) = (now.said.noun.end, was.said.noun.end)
  }

  after.paragraphs[0].glyphs[new_ends[0]..] == before.paragraphs[0].glyphs[old_ends[0]..]
    and after.paragraphs[1].glyphs[new_ends[1]..] == before.paragraphs[1].glyphs[old_ends[1]..]
}

// The text before a claim's number, between that and its noun, and of its noun.
data Parts { lead_in: [Glyph], gap: [Glyph], noun: [Glyph] }

fn parts_of(source: Paragraph, from: Int, said: Claim) -> Parts {
  Parts {
    lead_in: source.glyphs[from..said.number.start],
    gap: source.glyphs[said.number.end..said.noun.start],
    noun: source.glyphs[said.noun.start..said.noun.end],
  }
}

fn is_about_the_same(now: Claim, was: Claim) -> Bool {
  now.measure == was.measure and match (now.subject, was.subject) {
    (:sentence(one, _), :sentence(other, _)) => one == other
    else => now.subject == was.subject
  }
}

fn is_same_noun(one: [Glyph], other: [Glyph]) -> Bool {
  shared = min(one.size, other.size)
  added = if one.size > shared { one[shared..] } else { other[shared..] }
  one[..shared] == other[..shared] and match added {
    [] => true
    [last] => last.char is 's' | 'S'
    [first, last] => first.char is '\'' | '’' and last.char is 's' | 'S'
    else => false
  }
}

// The two passages make the same claims about the same texts. Cut at those claims, they're alike
// piece for piece, apart from the numbers and the nouns' plural endings.
pub spec fn is_respelling(after: Passage, before: Passage) -> Bool {
  after.verdicts.size == before.verdicts.size
    and (every at in 0..before.verdicts.size { is_claim_respelled(after, before, at) })
    and every side in 0..2 { is_same_piece(tail(after, side), tail(before, side)) }
}

spec fn is_claim_respelled(after: Passage, before: Passage, at: Int) -> Bool {
  now = after.verdicts.get(at) else return false
  was = before.verdicts.get(at) else return false
  (new_text, old_text) = (after.paragraphs[now.side].glyphs, before.paragraphs[was.side].glyphs)
  new_noun = new_text.slice(now.said.noun.start, now.said.noun.end) else return false
  old_noun = old_text.slice(was.said.noun.start, was.said.noun.end) else return false
  is_same_subject = match was.said.subject {
    :sentence(position, _) => now.said.subject is :sentence(other, _) and other == position
    :paragraph | :neighbor => now.said.subject == was.said.subject
  }

  now.side == was.side
    and now.said.measure == was.said.measure
    and is_same_subject
    and is_same_piece(
      new_text.slice(claims_end(after.verdicts, at, now.side), now.said.number.start),
      old_text.slice(claims_end(before.verdicts, at, was.side), was.said.number.start),
    )
    and is_same_piece(
      new_text.slice(now.said.number.end, now.said.noun.start),
      old_text.slice(was.said.number.end, was.said.noun.start),
    )
    and (new_noun == old_noun
      or is_plural_of(new_noun, old_noun)
      or is_plural_of(old_noun, new_noun))
}

// What follows a paragraph's last claim.
spec fn tail(source: Passage, side: Side) -> [Glyph]? {
  text = source.paragraphs[side].glyphs
  text.slice(claims_end(source.verdicts, source.verdicts.size, side), text.size)
}

// Where the last claim of this paragraph ends, among the first `count` of the passage.
spec fn claims_end(verdicts: [Verdict], count: Int, side: Side) -> Int {
  if count <= 0 or count > verdicts.size { return 0 }
  last = verdicts[count - 1]
  if last.side == side { last.said.noun.end } else { claims_end(verdicts, count - 1, side) }
}

spec fn is_same_piece(one: [Glyph]?, other: [Glyph]?) -> Bool { one is not none and one == other }

spec fn is_plural_of(plural: [Glyph], singular: [Glyph]) -> Bool {
  size = singular.size
  plural.size > size
    and plural[..size] == singular
    and plural[plural.size - 1].char is 's' | 'S'
    and (plural.size == size + 1 or (plural.size == size + 2 and plural[size].char is '\'' | '’'))
}
