// Draws a paragraph, with its claims lit, its unchecked counts yellow and its locked parts
// underlined.
import unicode
import extra/tui { Frame, Style }
import ./counting { Span }
import ./editor { Editor }
import ./judging { Side, Verdict }
import ./layout { Layout }
import ./passage { Passage }
import ./reading { Claim }

pub fn verdict_style(verdict: Verdict) -> Style {
  Style { color: if verdict.is_true() { :green } else { :red }, bold: true }
}

pub fn unchecked_style() -> Style { Style { color: :yellow, bold: true } }

// `editing` is none for a paragraph that isn't being edited. It scrolls to the cursor if there's
// one, or else to the `hinted` claim.
pub fn draw(
  edit frame: Frame,
  shown: Passage,
  side: Side,
  wrapped: Layout,
  editing: read Editor?,
  hinted: Claim?,
) {
  styles = styles_of(shown, side, editing?.selection())
  var top = 0
  if editing is some(current) {
    (column, row) = wrapped.place_of(current.cursor)
    top = max(0, row - frame.rows + 1)
    frame.cursor = (column, row - top)
  } else if hinted is some(said) {
    // If the claim has more rows than there's room for, its start is shown.
    first_row = wrapped.place_of(said.number.start).1
    last_row = wrapped.place_of(said.noun.end - 1).1
    top = min(first_row, max(0, last_row - frame.rows + 1))
  }

  text = shown.paragraphs[side].chars()
  for row, span in wrapped.rows[top..].first_items(frame.rows) {
    var column = 0, at = span.start
    while at < span.end {
      // An accent has no cell of its own, so it's put with its letter.
      var end = at + 1
      while end < span.end and unicode.char_width(text[end]) == 0 { end += 1 }
      frame.put(column, row, Text.from_chars(text[at..end]), styles[at])
      (column, at) = (column + unicode.char_width(text[at]), end)
    }
  }
}

fn styles_of(shown: Passage, side: Side, selection: Span?) -> List<Style> {
  claim result.size == shown.paragraphs[side].glyphs.size

  // Every claim is lit from end to end.
  claim every verdict in shown.verdicts {
    every at, style in result {
      if covers(verdict, side, at) { style.color is :green | :red }
    }
  }

  // Nothing is green but a claim that's true of this text, or red but one that's false.
  claim every at, style in result {
    if style.color is :green | :red {
      any verdict in shown.verdicts {
        covers(verdict, side, at)
          and judging.tells_truth(verdict, shown.texts()) == (style.color is :green)
      }
    }
  }

  // An unchecked count is yellow wherever no claim is lit.
  claim every count in shown.unchecked {
    every at, style in result {
      if count.side == side and count.span.start <= at < count.span.end {
        style.color is :yellow | :green | :red
      }
    }
  }

  var styles = List.filled(shown.paragraphs[side].glyphs.size, Style {})
  for count in shown.unchecked {
    if count.side != side { continue }
    for at in count.span.start..count.span.end { styles[at] = unchecked_style() }
  }

  for verdict in shown.verdicts {
    if verdict.side != side { continue }
    for at in verdict.said.number.start..verdict.said.noun.end {
      styles[at] = verdict_style(verdict)
    }
  }

  for at, glyph in shown.paragraphs[side].glyphs {
    styles[at].underline = glyph.is_locked()
    if glyph.lock is :by_player {
      styles[at].italic = true
      if styles[at].color is :usual { styles[at].color = :yellow }
    }
  }

  if selection is some(span) {
    for at in span.start..span.end { styles[at].reverse = true }
  }

  styles
}

spec fn covers(verdict: Verdict, side: Side, at: Int) -> Bool {
  verdict.side == side and verdict.said.number.start <= at < verdict.said.noun.end
}
