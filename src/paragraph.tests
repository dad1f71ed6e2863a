fn change(start: Size, end: Size, text: Str) -> Change {
  Change { span: Span { start, end }, text: text.char_list() }
}

fn after_change(marked: Str, start: Size, end: Size, text: Str) -> Text? {
  Paragraph(marked).changed([change(start, end, text)])?.text()
}

test after_change {
  "nine [words]", 0, 4, "two" => "two words"
  "[my cat]", 6, 6, " naps"   => "my cat naps"
  "[my cat]", 0, 0, "Oh, "    => "Oh, my cat"
  "[my cat]", 3, 6, "cat"     => none
  "[my cat]", 2, 2, " big"    => none
  "[my cat]", 6, 6, "s"       => none
  "[twenty]-", 7, 7, "one"    => none
  "a [cat]", 1, 2, ""         => none
  "[cat] [.]", 3, 4, ""       => none
}

test "several changes are made at once" {
  expect Paragraph("one [and] two").changed([change(0, 3, "eleven"), change(8, 11, "")])?.text()
    == "eleven and "
}

test "a lock covers whole words, and comes off again" {
  free = Paragraph("my old cat naps")
  locked = free.with_lock_toggled(Span { start: 4, end: 11 })
  expect locked == Paragraph("my [old cat] naps", :by_player)
  expect locked?.with_lock_toggled(Span { start: 3, end: 4 })
    == Paragraph("my old [cat] naps", :by_player)
  expect locked?.with_lock_toggled(Span { start: 4, end: 11 }) == free
}

// The claims on `with_lock_toggled` would still hold if it refused every selection.
test "whatever is selected can be locked, and then unlocked" (
  picks: List<(u8, Lock)>,
  one: u8,
  other: u8,
) {
  chars = "ab7 ,-'\u{301}🙂".char_list()
  var shown = Paragraph {
    glyphs: picks.map(((pick, lock)) => Glyph { char: chars[pick % chars.size], lock }),
  }

  ends = [Int(one), Int(other)].map(end => end % (picks.size + 1)).sorted()
  span = Span { start: ends[0], end: ends[1] }

  var was_locked = false, was_free = false
  for _ in 0..3 {
    selected = copy shown.glyphs[span.start..span.end]
    if selected.all(glyph => glyph.is_locked() or glyph.char == ' ') { was_locked = true }
    if selected.all(glyph => glyph.lock is not :by_player) { was_free = true }
    if shown.with_lock_toggled(span) is some(next) { shown = next }
  }

  expect was_locked and was_free
}

test "a level's lock doesn't come off" {
  given = Paragraph("[my old] cat")
  everything = Span { start: 0, end: 10 }
  expect given.with_lock_toggled(Span { start: 0, end: 6 }) is none
  expect given.with_lock_toggled(everything)?.with_lock_toggled(everything) == given
}

test "only what can be seen gets in" {
  expect Paragraph("a\r\nb\tc\u{a0}d\u{200b}\x1b\u{3164}e\u{301}").text() == "a b c de\u{301}"
}
