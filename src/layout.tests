fn wrapped(text: Str, columns: Int) -> Text {
  chars = text.char_list()
  Layout(chars, columns).rows.map(row => Text.from_chars(chars[row.start..row.end])).join("/")
}

test wrapped {
  "", 5              => ""
  "one two three", 8 => "one two /three"
  "a abcdefgh", 4    => "a /abcd/efgh"
  "日本語", 4        => "日本/語"
  "ab", 0            => "a/b"
}

test "every position has a place of its own" (picks: List<u8>, columns: u8) {
  text = picks.map(pick => ['a', 'b', ' ', '語'][pick % 4])
  width = 2 + Int(columns) % 9
  layout = Layout(text, width)
  for position in 0..=text.size {
    (column, row) = layout.place_of(position)
    expect column <= width and layout.position_at(column, row) == position
  }
}
