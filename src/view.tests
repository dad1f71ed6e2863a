// What the screen shows, and what it keeps in sight.
import ./keyboard as key
import ./playing { blank_page, blank_pages, lit, on_level, play }

test "each claim lights up as it's typed" {
  var state = blank_pages()
  expect lit(play(edit state, "This note has five words"), :green) == ["five words"]
  frame = play(edit state, " and three e's")
  expect lit(frame, :green).is_empty() and lit(frame, :red) == ["five words", "three e's"]
}

test "a locked word is underlined, and a key that it stops is explained" {
  var state = blank_pages()
  frame = play(edit state, "my cat{key.ctrl_k}{key.backspace}")
  expect frame.runs().flat_map(row => row).filter(run => run.style.underline).map(run => run.text)
    == ["cat"]
  expect frame.text().contains("That would change locked text")
  expect not play(edit state, " naps").text().contains("locked text")
}

test "the player's lock is italic and yellow as well as underlined, unlike the level's" {
  var state = on_level(:circles)
  runs = play(edit state, key.ctrl_k).runs().flat_map(row => row)
  expect runs.first_where(run => run.text == "note")?.style
    == Style { underline: true, italic: true, color: :yellow }
  expect runs.first_where(run => run.text == "This")?.style == Style { underline: true }
}

test "the tally is shown on a screen of 22 rows, but not on one of 21" {
  var state = App()
  expect play(edit state, "", (80, 22))
    .text()
    .contains("words 5 · letters 24 · vowels 8 · consonants 16 · longest word 8")
  shorter = play(edit state, "", (80, 21)).text()
  expect not shorter.contains("words 5 ·") and not shorter.contains("a:1")
}

test "a paragraph that's too long scrolls to the cursor" {
  var state = blank_pages()
  screen = play(edit state, key.paste("first {"filler ".repeat(200)}last")).text()
  expect screen.contains("last") and not screen.contains("first")
}

test "every level's passage and claims fit on a screen of 80 by 24" {
  var state = on_level(each(Level.all))
  screen = play(edit state, "").text()
  expect screen.count("✓") + screen.count("✗") == state.editor().passage.verdicts.size
  expect not screen.contains("…")
}

test "the list says how each claim was read, and what the count is" {
  var state = blank_pages()
  screen = play(edit state, "This note has nine words and three e's, my neighbor no vowels").text()
  expect screen.contains("Claims: 1 of 3 true")
  expect screen.contains("✗ words in A  says  9, has 12")
  expect screen.contains("✓ vowels in B says  0, has  0")
  expect screen.contains("A: words 12 · letters 48 · vowels 17 · consonants 31 · longest word 8")
  expect screen.contains("a:2 b:1 d:2 e:7 ")
}

test "the list shows what a correction or its undoing did to the counts" {
  var state = blank_pages()
  expect play(edit state, "This note has eight words and four e's{key.enter}")
    .text()
    .contains("says 3, has 5 +2")
  expect play(edit state, key.ctrl_z).text().contains("says 4, has 3 -2")
  expect play(edit state, key.ctrl_y).text().contains("three e's")
}

test "a long list turns to the page with the current claim" {
  var state = blank_pages()
  expect not play(edit state, key.paste("{"one word, ".repeat(60)}one q, no"))
    .text()
    .contains("q's in A")
  expect play(edit state, key.shift_tab).text().contains("✓ q's in A")
}

test "the list names claims about the neighbor's marks, characters and words" {
  var state = blank_pages()
  first =
    "My neighbor has forty-three characters, two apostrophes, one hyphen and one question mark. "
      + `Its shortest word has two letters. The word "cafe" appears one time in my neighbor.`
  screen = play(
    edit state,
    "{key.down}Room 101 is Ann’s well-lit café — isn’t it?{key.up}{first}",
    (80, 30),
  ).text()
  expect screen.contains("Claims: 6 of 6 true")
  for name in [
    "characters",
    "apostrophes",
    "hyphens",
    "question marks",
    "shortest word",
    `"cafe"`,
  ] {
    expect screen.contains("✓ {name} in B")
  }
}

test "a long or a wide quoted word leaves the list in columns" {
  var state = blank_page()
  claims =
    `The word "#" appears one time. The word "字字" appears one time.`.replace("#", "z".repeat(90))
  screen = play(edit state, claims).text()
  expect screen.contains("✓ \"{"z".repeat(31)}…\" says 1, has 1")
  expect screen.contains("✓ \"字字\"{" ".repeat(28)} says 1, has 1")
}

test "an unchecked count is quoted after the claims, and on the status line" {
  var state = blank_page()
  screen = play(edit state, "This note has 999 words. I have nine words.").text()
  expect screen.cut_text("✓ words").1?.contains(`? "999 words" not checked`) == true
  expect screen.contains(`"999 words" can't be checked. Reword or remove it.`)
}

test "the status line quotes the first unchecked count, and the list turns to the cursor's" {
  var state = blank_pages()
  screen = play(edit state, key.paste("1 z, {"9 words, ".repeat(60)}") + "{key.down}2 q's").text()
  expect screen.contains("62 not checked") and screen.contains(`"1 z" can't be checked`)
  expect screen.contains(`? "2 q's" not checked`) and not screen.contains("(Tab)")
}

test "a very long count leaves room for what's said about it" {
  var state = blank_page()
  screen = play(edit state, key.paste("{"9".repeat(500)} words")).text()
  expect screen.contains(`9 words" not checked`) and screen.contains("remove it.")
}

test "a search that finds nothing says on the screen that there may still be an answer" {
  (typed, message) = each(
    (
      "This note has nine words and four e's,",
      "No nearby numbers fit. Other wording, or fewer locks, may do it.",
    ),
    (
      "one word, ".repeat(600),
      "The search reached its limit and stopped. There may still be an answer.",
    ),
  )
  var state = blank_pages()
  screen = play(edit state, key.paste(typed) + key.ctrl_f).text()
  expect screen.contains(message) and not screen.contains("with the hint")
}

test "a hint at the end of a long paragraph can be seen" {
  var state = blank_page()
  typed = "{"Rain fell on the roof all night. ".repeat(24)}This sentence has ten words."
  screen = play(edit state, key.paste(typed) + key.ctrl_f).text()
  expect screen.contains("with the hint") and screen.contains("five")
}

// Every claim in this is true, wherever it's put.
fn true_filler(amount: u8) -> Text {
  "{"This sentence has five words. ".repeat(Int(amount) % 16)}{"Rain fell. ".repeat(Int(amount) / 4)}"
}

test "a hint shows each paragraph's first change and the list's, wherever they are" (
  amounts: [(u8, u8); 2],
  changed: (Bool, Bool),
  size: (u8, u8),
) {
  // A hint turns each of these into a claim that's nowhere else, and that may span two rows.
  wrong = ["This sentence has no letters.", "This sentence has no vowels."]
  is_changed = [changed.0 or not changed.1, changed.1]
  var state = blank_pages()
  for side, (before, after) in amounts {
    middle = if is_changed[side] { wrong[side] } else { "" }
    last = if is_changed[side] { "This sentence has ten words." } else { "" }
    state.editor().move_to(side, 0)
    state.editor().insert("{true_filler(before)}{middle} {true_filler(after)}{last}")
  }

  frame = play(edit state, key.ctrl_f, (80 + Int(size.0) % 30, 24 + Int(size.1) % 10))
  hint = state.editor().hint else panic("there's no hint")
  green =
    frame.runs().flat_map(row => row).filter(run => run.style.bold and run.style.color is :green)
  in_sight = green.map(run => run.text.trim()).join(" ")
  for side in 0..2 {
    said = hint.verdicts.first_where(
      verdict => verdict.side == side and verdict.said.measure is not :words
    )?.said else continue
    expect in_sight.contains(Text.from_chars(hint.texts()[side][said.number.start..said.noun.end]))
  }

  name = if is_changed[0] { "letters" } else { "vowels" }
  expect frame.text().contains("✓ {name} in sentence")
}
