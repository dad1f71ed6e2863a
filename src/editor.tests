import ./samples { passage_of }

fn editing(first: Str, second: Str = "") -> Editor { Editor(passage_of(first, second)) }

// Returns the current paragraph, with a bar at the cursor.
fn Editor.picture(self) -> Text {
  text = @current().chars()
  "{Text.from_chars(text[..@cursor])}|{Text.from_chars(text[@cursor..])}"
}

test "typing and deleting happen at the cursor" {
  var editor = editing("one words")
  editor.move(:word_right)
  editor.insert(" hundredx")
  editor.delete(:left)
  expect editor.picture() == "one hundred| words"
  expect editor.passage.verdicts[0].said.stated == 100
  editor.delete(:word_left)
  editor.delete(:right)
  expect editor.picture() == "one |words"
}

test "typing replaces the selection" {
  var editor = editing("nine words")
  editor.move(:word_right, is_selecting: true)
  editor.insert("two")
  expect editor.picture() == "two| words" and editor.passage.is_settled()
}

test "the cursor stops at the ends, and never parts a letter from its accent" {
  var editor = editing("q\u{301}z")
  editor.move(:left)
  editor.delete(:left)
  editor.move(:right)
  expect editor.picture() == "q\u{301}|z"
  editor.delete(:left)
  editor.move(:end)
  editor.move(:right)
  editor.delete(:right)
  expect editor.picture() == "z|"
}

test "the selection goes round the numbers of both paragraphs" {
  var editor = editing("one word, ten e's", "So, six letters")
  var pictures = List<Text>()
  for is_forward in [true, true, true, true, false, false] {
    editor.select_number(is_forward)
    pictures.push(editor.picture())
  }

  expect pictures == [
    "one| word, ten e's", "one word, ten| e's", "So, six| letters",
    "one| word, ten e's", "So, six| letters", "one word, ten| e's",
  ]
}

test "a locked word can't be typed in or deleted until it's unlocked" {
  var editor = editing("my cat")
  editor.move(:end)
  editor.toggle_lock()
  expect editor.delete(:left) fails :locked
  editor.move(:left)
  expect editor.insert("r") fails :locked
  editor.toggle_lock()
  editor.insert("r")
  expect editor.picture() == "my car|t"
}

test "locked punctuation can be unlocked when no word beside it is locked" {
  var editor = editing("Well, then")
  editor.move(:end, is_selecting: true)
  editor.toggle_lock()
  for word_start in [0, 6] {
    editor.move_to(0, word_start)
    editor.toggle_lock()
  }

  expect editor.current() == Paragraph("Well[,] then", :by_player)
  editor.move_to(0, 4)
  editor.move(:right, is_selecting: true)
  editor.toggle_lock()
  expect editor.current() == Paragraph("Well, then")
}

test "typing against a locked word starts a new one" {
  var editor = editing("[cat]")
  editor.insert("m")
  editor.insert("y")
  expect editor.picture() == "my| cat"
  editor.move(:end)
  editor.insert("s")
  expect editor.picture() == "my cat s|"
  expect editor.toggle_lock() succeeds
  editor.move(:word_left)
  editor.move(:word_left)
  expect editor.toggle_lock() fails :nothing_to_lock
}

test "all that's between two locked words can be typed over" {
  var editor = editing("[has] nine [words]")
  editor.move_to(0, 3)
  editor.move_to(0, 9, is_selecting: true)
  editor.insert("f")
  editor.insert("ive")
  expect editor.picture() == "has five| words"
}

// The claims on typing would still hold if it were always refused.
test "anything can be typed over any of the free text between two locks" (
  between: Text,
  typed: Text,
  skipped: (u8, u8),
) {
  free = paragraph.visible(" {between} ")
  written = Paragraph.of([
    paragraph.Piece { text: "cat", lock: :by_level },
    paragraph.Piece { text: Text.from_chars(free), lock: :free },
    paragraph.Piece { text: "naps", lock: :by_player },
  ])
  var editor = Editor(Passage([written, Paragraph()]))
  editor.move_to(0, 3 + Int(skipped.0) % (free.size + 1))
  editor.move_to(0, 3 + free.size - Int(skipped.1) % (free.size + 1), is_selecting: true)
  editor.insert(typed)
  expect editor.picture().contains("{Text.from_chars(paragraph.visible(typed))}|")
}

test "correcting a claim can go round in a circle" {
  var editor = editing("This note has eight words and four e's")
  editor.move(:end)
  var seen = List<Int>()
  for _ in 0..4 {
    editor.correct()
    seen.push(editor.passage.verdicts[1].said.stated)
  }

  expect seen == [3, 5, 4, 3]
}

test "a number is nudged only on a claim, while it's free, and not below zero" {
  var editor = editing("So, two z's, [six] words")
  expect editor.nudge(1) fails :no_claim
  editor.select_number(true)
  editor.nudge(-1)
  expect editor.picture() == "So, one| z, six words"
  editor.nudge(-1)
  expect editor.nudge(-1) fails :out_of_range
  editor.correct()
  expect editor.picture() == "So, two| z's, six words"
  editor.select_number(true)
  expect editor.nudge(1) fails :locked
}

test "undo goes back a word, a lock or a correction at a time" {
  var editor = editing("")
  for char in "six words".chars { editor.insert("{char}") }
  editor.toggle_lock()
  editor.correct()
  expect editor.current() == Paragraph("two [words]", :by_player)
  for expected in ["six [words]", "six words", "six ", "six", ""] {
    editor.undo()
    expect editor.current() == Paragraph(expected, :by_player)
  }

  expect editor.undo() fails :nothing_to_undo
  editor.redo()
  expect editor.picture() == "six|"
  editor.insert("t")
  expect editor.redo() fails :nothing_to_redo
}

test "a hint changes nothing until it's taken, and then it can be undone" {
  var editor = editing("I have nine words")
  editor.find_hint()
  expect editor.picture() == "|I have nine words" and editor.shown().is_settled()
  editor.take_hint()
  expect editor.picture() == "I have four words|"
  expect editor.find_hint() fails :nothing_to_settle
  editor.undo()
  expect editor.current().text() == "I have nine words"
}

test "an edit withdraws the hint" {
  var editor = editing("I have nine words")
  editor.find_hint()
  editor.insert("Now ")
  editor.take_hint()
  expect editor.picture() == "Now |I have nine words"
}

test "a search that finds nothing says only that, and leaves the door open" {
  var editor = editing("This note has nine words and four e's,")
  expect editor.find_hint() fails :nothing_nearby
  expect editor.find_hint(max_steps: 1) fails :gave_up
  expect editor.hint is none
  expect Refusal.nothing_nearby.message.contains(" may ")
    and Refusal.gave_up.message.contains(" may ")
  for word in ["impossible", "unsolvable", "no solution", "no answer", "never"] {
    expect not Refusal.all.any(refusal => refusal.message.lower_ascii().contains(word))
  }
}

test "tidying drops the selection, whether or not a space goes" {
  var editor = editing(each("red green", "red  green "))
  editor.move(:word_right, is_selecting: true)
  _ = editor.tidy()
  editor.insert("s")
  expect editor.picture() == "reds| green"
}

test "tidying is an undo step of its own, between the letters of a word" {
  var editor = editing("", "a  b")
  editor.insert("x")
  expect editor.tidy() == 1
  editor.insert("y")
  for expected in ["x|a b", "x|a  b", "|a  b"] {
    editor.undo()
    expect editor.passage.paragraphs.map(one => one.text()).join("|") == expected
  }
}

test "tidying that takes out nothing leaves undo and redo as they were" {
  var editor = editing("")
  editor.insert("x")
  expect editor.tidy() == 0
  editor.insert("y")
  editor.undo()
  expect editor.picture() == "|" and editor.tidy() == 0
  editor.redo()
  expect editor.picture() == "xy|"
}

test "a cursor among stray spaces stays between the same words, and undo puts it back" {
  (position, expected) =
    each((1, "|a b"), (3, "a| b"), (4, "a |b"), (5, "a |b"), (6, "a |b"), (8, "a b|"))
  var editor = editing("x  y", "  a   b  ")
  editor.move_to(1, position)
  expect editor.tidy() == 7 and editor.picture() == expected
  editor.undo()
  expect (editor.side, editor.cursor) == (1, position)
}
