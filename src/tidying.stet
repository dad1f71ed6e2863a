// Takes the stray spaces out of a paragraph.
import ./counting { Span }
import ./paragraph { Change, Paragraph }

// `removed` is where the spaces were, in order.
pub data Tidied { paragraph: Paragraph, removed: List<Span> }

pub fn of(source: Paragraph) -> Tidied {
  removed = stray_spaces(source)
  changed = source.changed(removed.map(span => Change { span, text: [] }))
  Tidied { paragraph: changed else panic("no lock is in the way of a stray space"), removed }
}

pub fn Tidied.removed_count(self) -> Int { @removed.sum(span => span.end - span.start) }

// Returns where a position in the old text is in the new.
pub fn Tidied.place_of(self, position: Size) -> Size {
  position - @removed.sum(span => min(span.end, position) - min(span.start, position))
}

fn stray_spaces(source: Paragraph) -> List<Span> {
  (text, is_held) = (source.chars(), source.held())
  var found = List<Span>(), start = 0
  while start < text.size {
    // Each time round takes one run of spaces that no lock holds, and what ends it.
    var end = start
    while end < text.size and text[end] == ' ' and not is_held[end] { end += 1 }
    if start < end {
      is_between_locks = start > 0 and end < text.size and is_held[start - 1] and is_held[end]
      first = if is_between_locks or needs_space(text[..start], text[end..]) {
        start + 1
      } else {
        start
      }

      if first < end { found.push(Span { start: first, end }) }
    }

    start = end + 1
  }

  found
}

// Whether a space has to stay between these two texts.
fn needs_space(before: [Char], after: [Char]) -> Bool {
  if before.last() is none | some(' ') or after.first() is none | some(' ') { return false }
  if not is_closing(after[0]) { return true }
  after.first_where(char => not is_closing(char) and not counting.is_mark(char)) is some(next)
    and counting.is_word_char(next)
}

fn is_closing(char: Char) -> Bool { char is ',' | '.' | ':' | ';' | '?' | '!' }
