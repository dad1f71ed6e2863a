// Writes other numbers into claims.
import ./counting { Span }
import ./numbers { Number }
import ./paragraph { Change, Paragraph }
import ./passage { Passage }
import ./reading { Claim }
import ./wording

// Returns the passage with these numbers, one for each of its claims. Returns none if that would
// change something that's locked, or the way that a claim reads.
pub fn renumbered(before: Passage, values: [Number]) -> Passage? {
  require values.size == before.verdicts.size
  claim if result is some(after) {
    after.has_locks_of(before) and wording.is_respelling(after, before)
  }

  var changes: [List<Change>; 2] = [[], []]
  for at, verdict in before.verdicts {
    changes[verdict.side].append(
      changes_for(before.paragraphs[verdict.side], verdict.said, values[at])
    )
  }

  after = Passage([
    try before.paragraphs[0].changed(changes[0]),
    try before.paragraphs[1].changed(changes[1]),
  ])
  if wording.is_same(after, before) { after } else { none }
}

// Returns a claim's words as they would be with this value, or none if a lock is in the way.
pub fn phrase_for(source: Paragraph, said: Claim, value: Number) -> List<Char>? {
  if changes_for(source, said, value).any(change => source.has_lock(change.span)) { return none }
  between = written(source, Span { start: said.number.end, end: said.noun.start })
  number_for(source, said, value) + between + noun_for(source, said, value)
}

fn changes_for(source: Paragraph, said: Claim, value: Number) -> List<Change> {
  parts = [
    Change { span: said.number, text: number_for(source, said, value) },
    Change { span: said.noun, text: noun_for(source, said, value) },
  ]
  parts.filter(change => change.text != written(source, change.span))
}

// A number that stays the same keeps its spelling, and a new one keeps the old one's capitals.
fn number_for(source: Paragraph, said: Claim, value: Number) -> List<Char> {
  was = written(source, said.number)
  if value == said.stated { return was }
  spelled = numbers.spell(value)
  capitals = if is_all_capitals(was) { spelled.size } else if was[0] is 'A'..='Z' { 1 } else { 0 }
  "{spelled[..capitals].upper_ascii()}{spelled[capitals..]}".char_list()
}

// It's "one z" and "one word", but "two z's" and "two words".
fn noun_for(source: Paragraph, said: Claim, value: Number) -> List<Char> {
  was = written(source, said.noun)
  is_plural = was.size > 1 and counting.plain(was[was.size - 1]) == 's'
  if value == said.stated or is_plural == (value != 1) { return was }
  ending = if said.measure is :letter(_) { "'s" } else if is_all_capitals(was) { "S" } else { "s" }
  if is_plural { copy was[..was.size - ending.size] } else { was + ending.char_list() }
}

fn written(source: Paragraph, span: Span) -> List<Char> {
  source.glyphs[span.start..span.end].map(glyph => glyph.char)
}

fn is_all_capitals(text: [Char]) -> Bool { not text.any(char => char is 'a'..='z') }
