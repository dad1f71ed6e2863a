fn editing(first: Str, second: Str = "") -> Editor {
  Editor(Passage([Paragraph(first), Paragraph(second)]))
}

// Returns the current paragraph, with a bar at the cursor.
fn Editor.picture(self) -> Text {
  text = @current().chars()
  "{Text.from_chars(text[..@cursor])}|{Text.from_chars(text[@cursor..])}"
}

test "typing and deleting happen at the cursor" {
  var editor = editing("one words")
  editor.move(:word_right)
  editor.insert(" hundredx")
  editor.delete(:left)
  expect editor.picture() == "one hundred| words"
  expect editor.passage.verdicts[0].said.stated == 100
  editor.delete(:word_left)
  editor.delete(:right)
  expect editor.picture() == "one |words"
}

test "typing replaces the selection" {
  var editor = editing("nine words")
  editor.move(:word_right, is_selecting: true)
  editor.insert("two")
  expect editor.picture() == "two| words" and editor.passage.is_settled()
}

test "the cursor stops at the ends, and never parts a letter from its accent" {
  var editor = editing("q\u{301}z")
  editor.move(:left)
  editor.delete(:left)
  editor.move(:right)
  expect editor.picture() == "q\u{301}|z"
  editor.delete(:left)
  editor.move(:end)
  editor.move(:right)
  editor.delete(:right)
  expect editor.picture() == "z|"
}

test "the selection goes round the numbers of both paragraphs" {
  var editor = editing("one word, ten e's", "So, six letters")
  var pictures = List<Text>()
  for is_forward in [true, true, true, true, false, false] {
    editor.select_number(is_forward)
    pictures.push(editor.picture())
  }

  expect pictures == [
    "one| word, ten e's", "one word, ten| e's", "So, six| letters",
    "one| word, ten e's", "So, six| letters", "one word, ten| e's",
  ]
}
