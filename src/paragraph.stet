// A paragraph's text and its locks.
import unicode
import ./counting { Span }

// The player can take off her own locks, but not a level's.
pub type Lock = free | by_player | by_level

pub data Glyph { char: Char, lock: Lock = :free }

pub fn Glyph.is_locked(self) -> Bool { @lock is not :free }

pub type Paragraph { pub readonly glyphs: List<Glyph> }

// Puts `text` in place of what's in `span`.
pub data Change { span: Span, text: List<Char> }

// A run of text that all has the same lock.
pub data Piece { text: Text, lock: Lock }

// What's in square brackets gets the lock.
pub fn Paragraph.new(marked: Str = "", lock: Lock = :by_level) -> Paragraph {
  var glyphs = List<Glyph>(), current = Lock.free
  for char in visible(marked) {
    match char {
      '[' => current = lock
      ']' => current = :free
      else => glyphs.push(Glyph { char, lock: current })
    }
  }

  Paragraph { glyphs }
}

pub fn Paragraph.of(pieces: [Piece]) -> Paragraph {
  Paragraph {
    glyphs: pieces.flat_map(piece => visible(piece.text)
      .map(char => Glyph { char, lock: piece.lock })),
  }
}

pub fn Paragraph.pieces(self) -> List<Piece> {
  @glyphs
    .chunks_by(glyph => glyph.lock)
    .map(run => Piece { text: Text.from_chars(run.map(glyph => glyph.char)), lock: run[0].lock })
}

pub fn Paragraph.chars(self) -> List<Char> { @glyphs.map(glyph => glyph.char) }
pub fn Paragraph.text(self) -> Text { Text.from_chars(@chars()) }

pub fn Paragraph.has_lock(self, span: Span) -> Bool {
  @glyphs[span.start..span.end].any(glyph => glyph.is_locked())
}

// Makes the changes, which have to be in order and apart. Returns none if they would remove
// something that's locked, split it, or join more letters to a locked word.
pub fn Paragraph.changed(self, changes: [Change]) -> Paragraph? {
  claim if result is some(after) { after.locked_glyphs() == @locked_glyphs() }
  claim if result is some(after) { after.level_glyphs() == @level_glyphs() }
  claim if result is some(after) { after.locked_parts() == @locked_parts() }
  claim if result is some(after) {
    end_of(changes, changes.size) <= @glyphs.size
      and after.glyphs
        == spliced(@glyphs, changes, changes.size) + @glyphs[end_of(changes, changes.size)..]
  }

  var glyphs = List<Glyph>(), done = 0
  for at, change in changes {
    invariant done <= @glyphs.size
    invariant done == end_of(changes, at) and glyphs == spliced(@glyphs, changes, at)
    invariant glyphs.filter(glyph => glyph.lock is not :free)
      == @glyphs[..done].filter(glyph => glyph.lock is not :free)
    invariant glyphs.filter(glyph => glyph.lock is :by_level)
      == @glyphs[..done].filter(glyph => glyph.lock is :by_level)

    if @has_lock(change.span) { return none }
    glyphs.extend(@glyphs[done..change.span.start])
    glyphs.append(change.text.map(char => Glyph { char }))
    prove @glyphs[..change.span.end]
      == @glyphs[..done]
        + @glyphs[done..change.span.start]
        + @glyphs[change.span.start..change.span.end]
    done = change.span.end
  }

  glyphs.extend(@glyphs[done..])
  after = Paragraph { glyphs }
  if after.locked_parts() == @locked_parts() { after } else { none }
}

// The text as far as the end of the first `count` changes, with those made.
pub spec fn spliced(text: [Glyph], changes: [Change], count: Int) -> [Glyph] {
  if count <= 0 or count > changes.size { return [] }
  last = changes[count - 1]
  kept = text.slice(end_of(changes, count - 1), last.span.start) else return []
  spliced(text, changes, count - 1) + kept + last.text.map(char => Glyph { char })
}

pub spec fn end_of(changes: [Change], count: Int) -> Int {
  if count <= 0 or count > changes.size { 0 } else { changes[count - 1].span.end }
}

pub spec fn Paragraph.locked_glyphs(self) -> [Glyph] {
  @glyphs.filter(glyph => glyph.lock is not :free)
}

pub spec fn Paragraph.level_glyphs(self) -> [Glyph] {
  @glyphs.filter(glyph => glyph.lock is :by_level)
}

// Returns, for each character, whether it's locked or in a word that has a lock.
pub fn Paragraph.held(self) -> List<Bool> {
  var is_held = @glyphs.map(glyph => glyph.is_locked())
  for word in counting.words(@chars()) {
    if not @has_lock(word) { continue }
    for at in word.start..word.end { is_held[at] = true }
  }

  is_held
}

// Returns each unbroken run of locked text, widened to whole words.
pub fn Paragraph.locked_parts(self) -> List<List<Glyph>> {
  is_held = @held()
  var parts = List<List<Glyph>>()
  for at, glyph in @glyphs {
    if not is_held[at] { continue }
    if at == 0 or not is_held[at - 1] { parts.push([]) }
    parts[parts.size - 1].push(glyph)
  }

  parts
}

// Locks the span and the whole of any word that it touches, or unlocks them if they're all locked
// already. Returns none if there's nothing there that the player can lock or unlock.
pub fn Paragraph.with_lock_toggled(self, span: Span) -> Paragraph? {
  claim if result is some(after) {
    after.chars() == @chars() and after.level_glyphs() == @level_glyphs()
  }

  // No lock of the level's is taken off, put on or moved.
  claim if result is some(after) {
    after.glyphs.size == @glyphs.size and every at, glyph in @glyphs {
      (after.glyphs[at].lock is :by_level) == (glyph.lock is :by_level)
    }
  }

  touched = counting.words(@chars()).filter(word => word.start < span.end and span.start < word.end)
  var start = min(span.start, touched.first()?.start else span.start)
  var end = max(span.end, touched.last()?.end else span.end)
  while start < end and @glyphs[start].char == ' ' { start += 1 }
  while start < end and @glyphs[end - 1].char == ' ' { end -= 1 }

  is_locking = @glyphs[start..end].any(glyph => glyph.char != ' ' and not glyph.is_locked())
  if not is_locking {
    // A space that stayed locked beside a free word would be hard to see, and in the way.
    while start > 0 and @glyphs[start - 1].char == ' ' { start -= 1 }
    while end < @glyphs.size and @glyphs[end].char == ' ' { end += 1 }
  }

  var glyphs = copy @glyphs
  for at in start..end {
    if glyphs[at].lock is not :by_level {
      glyphs[at].lock = if is_locking { :by_player } else { :free }
    }
  }

  if glyphs == @glyphs { none } else { Paragraph { glyphs } }
}

// Prepares text from outside. A character that can't be seen would change the counts for no reason
// that the player could find, so it's dropped, and any kind of space or line break becomes a space.
pub fn visible(text: Str) -> List<Char> {
  text.replace("\r\n", "\n").char_list().filter_map(char => {
    if char.is_space() { return ' ' }
    if unicode.is_default_ignorable(char) or not unicode.is_printable(char) { return none }
    char
  })
}
