// Wraps a paragraph into rows, and converts between positions in the text and places on the screen.
import unicode
import ./counting { Span }

// The rows cover the whole text, and there's always at least one.
pub type Layout { text: List<Char>, pub readonly rows: List<Span> }

// A row ends after a space if it can. Only a word that's wider than a row is split.
pub fn Layout.new(take text: List<Char>, columns: Int) -> Layout {
  var rows = List<Span>(), start = 0, word_start = 0, used = 0
  for at, char in text {
    while used + width_of(char) > columns and start < at {
      end = if word_start > start { word_start } else { at }
      rows.push(Span { start, end })
      (start, used) = (end, text[end..at].sum(width_of))
    }

    used += width_of(char)
    if char == ' ' { word_start = at + 1 }
  }

  rows.push(Span { start, end: text.size })
  Layout { text, rows }
}

// Returns the column and the row.
pub fn Layout.place_of(self, position: Size) -> (Int, Int) {
  row = @rows.partition_point(span => span.start <= position) - 1
  (@text[@rows[row].start..position].sum(width_of), row)
}

// Returns the position in this row that's at the column, or the last one if the row is too short.
pub fn Layout.position_at(self, column: Int, row: Size) -> Size {
  span = @rows[row]
  var used = 0, position = span.start
  for at in span.start..span.end {
    if width_of(@text[at]) > 0 { position = at }
    used += width_of(@text[at])
    if used > column { return position }
  }

  // The end of any other row is the start of the next.
  if row == @rows.size - 1 { span.end } else { position }
}

fn width_of(char: Char) -> Int { unicode.char_width(char) }
