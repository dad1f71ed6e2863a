// What the keys do to a passage. Ctrl-T is in tidying_on_screen.tests.
import ./counting { Span }
import ./keyboard as key
import ./playing { blank_page, blank_pages, lit, paragraphs, play }

test "Up and Down move through wrapped rows, and on into the other paragraph" {
  var state = blank_pages()
  _ = play(edit state, "aaaa bbbb cccc{key.up}1{key.down}{key.down}2{key.up}3", (17, 24))
  expect state.editor().passage.paragraphs.map(each_one => each_one.text())
    == ["aaaa1 bbbb c3ccc", "2"]
}

test "Shift-Down selects no further than its paragraph, and Ctrl-N goes round to the first level" {
  var state = blank_pages()
  _ = play(edit state, "{key.down}three{key.up}one two{key.home}{key.shift_down}")
  expect state.editor().side == 0 and state.editor().selection() is Span { start: 0, end: 7 }
  _ = play(edit state, "x")
  expect paragraphs(state) == ["x", "three"]
  expect play(edit state, key.ctrl_n).text().contains("1. Count Me In")
}

test "Backspace works whichever byte the terminal sends for it" {
  var state = blank_pages()
  _ = play(edit state, "abc{key.backspace}{key.ctrl_h}")
  expect state.editor().current().text() == "a"
}

test "Enter spells out the count, and Page Up and Page Down nudge a number" {
  var state = blank_pages()
  expect play(edit state, "I have nine words{key.enter}").text().contains("I have four words")
  expect play(edit state, "{key.page_up}{key.page_up}{key.page_down}")
    .text()
    .contains("I have five words")
}

test "a false count of commas is red until it's corrected" {
  var state = blank_page()
  frame = play(edit state, "This note has ninety commas and eight words.")
  expect lit(frame, :red) == ["ninety commas"] and not frame.text().contains("Solved")
  expect frame.text().contains("✗ commas says 90, has  0")
  screen = play(edit state, "{key.tab}{key.enter}").text()
  expect screen.contains("has zero commas and") and screen.contains("★ Solved")
}

test "the keys work on how often a word appears, and its noun agrees" {
  var state = blank_page()
  expect play(edit state, `The word "two" appears five times.`)
    .text()
    .contains(`✗ "two" says 5, has 1`)
  for (keys, written) in [("{key.tab}{key.enter}", "one time."), (key.page_up, "two times.")] {
    screen = play(edit state, keys).text()
    expect screen.contains("\"two\" appears {written}") and screen.contains("★ Solved")
  }

  frame = play(edit state, key.page_up)
  expect lit(frame, :red).join("") == "three times" and frame.text().contains("says 3, has 1")
  expect play(edit state, "{key.ctrl_k}{key.page_down}")
    .text()
    .contains("That would change locked text")
}

test "a key that can't change a number says why, and a restart says how to undo it" {
  var state = blank_page()
  for (keys, message, text) in [
    ("I have four words{key.enter}", "That claim is true already.", "I have four words"),
    (
      "{key.home}{key.enter}",
      "Put the cursor on a claim first. Tab goes to the next one.",
      "I have four words",
    ),
    (key.ctrl_r, "Back at the start. Ctrl-Z brings your version back.", ""),
    ("no words{key.page_down}", "The numbers go no further that way.", "no words"),
  ] {
    expect play(edit state, keys).text().contains(message) and paragraphs(state) == [text, ""]
  }
}

test "an unchecked count stops the search, but not the keys that work on a claim" {
  var state = blank_page()
  screen = play(edit state, "This note has 999 words. I have ten words.{key.ctrl_f}").text()
  expect screen.contains("The search can't run while a count is not checked")
    and not screen.contains("with the hint")
  expect play(edit state, "{key.tab}{key.enter}").text().contains("999 words. I have nine words.")
  expect play(edit state, key.ctrl_f).text().contains("The search can't run")
  expect play(edit state, "{key.tab}{key.page_up}{key.page_up}{key.page_down}")
    .text()
    .contains("999 words. I have ten words.")
}

test "Ctrl-F shows a hint, which Esc leaves and Enter takes" {
  var state = blank_pages()
  screen = play(edit state, "I have nine words{key.ctrl_f}").text()
  expect screen.contains("with the hint")
    and screen.contains("I have four words")
    and screen.contains("was 9")
  expect play(edit state, key.escape).text().contains("I have nine words")
  taken = play(edit state, "{key.ctrl_f}{key.enter}").text()
  expect taken.contains("I have four words") and not taken.contains("with the hint")
}

test "the example in README.md runs as shown" {
  var state = App()
  expect play(edit state, "{key.ctrl_p}{key.ctrl_p}").text().contains("A Blank Page")
  frame = play(edit state, "This note has nine words and four e's,")
  expect lit(frame, :red) == ["nine words", "four e's"]
  expect frame.text().contains("✗ words says 9, has 8")
    and frame.text().contains("✗ e's   says 4, has 3")
  expect play(edit state, key.ctrl_f).text().contains("No nearby numbers fit.")
  _ = play(edit state, "{key.home}{key.right.repeat(5)}{key.delete.repeat(4)}card")
  expect paragraphs(state) == ["This card has nine words and four e's,", ""]
  expect play(edit state, key.ctrl_f).text().contains("with the hint")
  solved = play(edit state, key.enter)
  expect paragraphs(state) == ["This card has eight words and two e's,", ""]
  expect lit(solved, :green).size == 2 and solved.text().contains("★ Solved")
}

test "a hint settles characters and hyphens together, and a space at the end doesn't upset it" {
  var state = blank_page()
  screen = play(edit state, "I have ten characters and ten hyphens.").text()
  expect screen.contains("✗ characters says 10, has 38")
    and screen.contains("✗ hyphens    says 10, has  0")
  expect play(edit state, key.ctrl_f)
    .text()
    .contains("I have forty-four characters and one hyphen.")
  expect play(edit state, key.enter).text().contains("★ Solved")
  expect play(edit state, " ").text().contains("★ Solved")
  expect state.editor().current().text().ends_with("hyphen. ")
}

test "a restart can be undone" {
  var state = App()
  expect play(edit state, "{key.enter}{key.ctrl_r}").text().contains("has nine words")
  expect play(edit state, key.ctrl_z).text().contains("has five words")
}
