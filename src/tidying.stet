// Takes the stray spaces out of a paragraph.
import ./counting { Span }
import ./paragraph { Change, Glyph, Paragraph, end_of, spliced }

// `removed` is where the spaces were, in order.
pub data Tidied { paragraph: Paragraph, removed: List<Span> }

pub fn of(source: Paragraph) -> Tidied {
  claim outline(result.paragraph.glyphs) == outline(source.glyphs)
  claim result.paragraph.glyphs.size == source.glyphs.size - result.removed_count()

  removed = stray_spaces(source)
  changes = removed.map(span => Change { span, text: [] })
  changed = source.changed(changes) else panic("no lock is in the way of a stray space")
  proof cuts_keep_outline(source.glyphs, changes, changes.size)
  proof cuts_shorten(source.glyphs, removed, changes, changes.size)
  spec end = end_of(changes, changes.size)
  proof outline_extends(
    spliced(source.glyphs, changes, changes.size),
    source.glyphs[..end],
    source.glyphs[end..],
  )
  Tidied { paragraph: changed, removed }
}

pub fn Tidied.removed_count(self) -> Int { @removed.sum(span => span.end - span.start) }

// Returns where a position in the old text is in the new.
pub fn Tidied.place_of(self, position: Size) -> Size {
  position - @removed.sum(span => min(span.end, position) - min(span.start, position))
}

fn stray_spaces(source: Paragraph) -> List<Span> {
  claim every span in result { is_spare(source.glyphs, span) }
  claim every at in 1..result.size { result[at - 1].end < result[at].start }

  (text, is_held) = (source.chars(), source.held())
  var found = List<Span>(), start = 0
  while start < text.size {
    invariant every span in found { is_spare(source.glyphs, span) and span.end < start }

    // Each time round takes one run of spaces that no lock holds, and what ends it.
    var end = start
    while end < text.size and text[end] == ' ' and not is_held[end] { end += 1 }
    if start < end {
      is_between_locks = start > 0 and end < text.size and is_held[start - 1] and is_held[end]
      first = if is_between_locks or needs_space(text[..start], text[end..]) {
        start + 1
      } else {
        start
      }

      if first < end { found.push(Span { start: first, end }) }
    }

    start = end + 1
  }

  found
}

// Whether a space has to stay between these two texts.
fn needs_space(before: [Char], after: [Char]) -> Bool {
  if before.last() is none | some(' ') or after.first() is none | some(' ') { return false }
  if not is_closing(after[0]) { return true }
  after.first_where(char => not is_closing(char) and not counting.is_mark(char)) is some(next)
    and counting.is_word_char(next)
}

fn is_closing(char: Char) -> Bool { char is ',' | '.' | ':' | ';' | '?' | '!' }

// Every character but the spaces, in order, and whether it's parted from the one before: by a
// space, or by being a mark that no word can have in it. So texts with one outline have the same
// words.
pub spec fn outline(text: [Glyph]) -> [(Glyph, Bool)] {
  last = text.last() else return []
  before = text[..text.size - 1]
  if last.char == ' ' { return outline(before) }
  outline(before) + [(last, ends_apart(before) or starts_apart([last]))]
}

spec fn ends_apart(text: [Glyph]) -> Bool { text.size == 0 or text[text.size - 1].char == ' ' }

spec fn starts_apart(text: [Glyph]) -> Bool {
  text.size == 0 or text[0].char is ' ' | ',' | '.' | ':' | ';' | '?' | '!'
}

// It's all spaces, and what's on its two sides is parted without them.
spec fn is_spare(text: [Glyph], span: Span) -> Bool {
  span.start < span.end <= text.size
    and (every at in span.start..span.end { text[at].char == ' ' })
    and (ends_apart(text[..span.start]) or starts_apart(text[span.end..]))
}

proof fn cuts_keep_outline(text: [Glyph], cuts: [Change], count: Int) {
  require 0 <= count <= cuts.size
  require every cut in cuts { cut.text.size == 0 and is_spare(text, cut.span) }
  require every at in 1..cuts.size { cuts[at - 1].span.end < cuts[at].span.start }
  claim outline(spliced(text, cuts, count)) == outline(text[..end_of(cuts, count)])
  claim ends_apart(spliced(text, cuts, count)) or starts_apart(text[end_of(cuts, count)..])
  claim ends_apart(text[..end_of(cuts, count)])

  if count > 0 {
    (done, span) = (end_of(cuts, count - 1), cuts[count - 1].span)
    cuts_keep_outline(text, cuts, count - 1)
    outline_extends(spliced(text, cuts, count - 1), text[..done], text[done..span.start])
    spaces_add_nothing(text, span.start, span.end)
  }
}

proof fn cuts_shorten(text: [Glyph], spans: [Span], cuts: [Change], count: Int) {
  require 0 <= count <= cuts.size and cuts.size == spans.size
  require every at, cut in cuts {
    cut.text.size == 0 and cut.span == spans[at] and cut.span.end <= text.size
  }

  require every at in 1..cuts.size { cuts[at - 1].span.end < cuts[at].span.start }
  claim spliced(text, cuts, count).size
    == end_of(cuts, count) - spans[..count].sum(span => span.end - span.start)

  if count > 0 { cuts_shorten(text, spans, cuts, count - 1) }
}

proof fn outline_extends(one: [Glyph], other: [Glyph], rest: [Glyph]) {
  require outline(one) == outline(other)
  require ends_apart(one) == ends_apart(other) or starts_apart(rest)
  claim outline(one + rest) == outline(other + rest)

  if rest.size > 0 {
    shorter = rest[..rest.size - 1]
    outline_extends(one, other, shorter)
  }
}

proof fn spaces_add_nothing(text: [Glyph], start: Int, end: Int) {
  require 0 <= start <= end <= text.size
  require every at in start..end { text[at].char == ' ' }
  claim outline(text[..end]) == outline(text[..start])

  if start < end { spaces_add_nothing(text, start, end - 1) }
}
