fn change(start: Size, end: Size, text: Str) -> Change {
  Change { span: Span { start, end }, text: text.char_list() }
}

test "a change replaces a span" {
  expect Paragraph("nine words").changed(change(0, 4, "two")).text() == "two words"
}

test "only what can be seen gets in" {
  expect Paragraph("a\r\nb\tc\u{a0}d\u{200b}\x1b\u{3164}e\u{301}").text() == "a b c dé"
}
