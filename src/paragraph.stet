// A paragraph's text, and the one way to change it.
import unicode
import ./counting { Span }

pub data Glyph { char: Char }

pub type Paragraph { pub readonly glyphs: List<Glyph> }

// Puts `text` in place of what's in `span`.
pub data Change { span: Span, text: List<Char> }

pub fn Paragraph.new(text: Str = "") -> Paragraph {
  Paragraph { glyphs: visible(text).map(char => Glyph { char }) }
}

pub fn Paragraph.chars(self) -> List<Char> { @glyphs.map(glyph => glyph.char) }
pub fn Paragraph.text(self) -> Text { Text.from_chars(@chars()) }

pub fn Paragraph.changed(self, change: Change) -> Paragraph {
  var glyphs = copy @glyphs
  glyphs.replace_range(change.span.start, change.span.end, change.text.map(char => Glyph { char }))
  Paragraph { glyphs }
}

// Prepares text from outside. A character that can't be seen would change the counts for no reason
// that the player could find, so it's dropped, and any kind of space or line break becomes a space.
pub fn visible(text: Str) -> List<Char> {
  unicode.nfc(text.replace("\r\n", "\n")).char_list().filter_map(char => {
    if char.is_space() { return ' ' }
    if unicode.is_default_ignorable(char) or not unicode.is_printable(char) { return none }
    char
  })
}
