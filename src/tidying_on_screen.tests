// Presses Ctrl-T, and reads the text and the screen. The rules for spaces are in tidying.tests.
import ./keyboard as key
import ./playing { blank_page, blank_pages, lit, on_level, paragraphs, play }

test "Ctrl-T takes out stray spaces, which can solve a passage, and is undone and redone" {
  var state = blank_page()
  frame = play(edit state, "I have three  spaces .")
  expect lit(frame, :red) == ["three  spaces"] and frame.text().contains("says 3, has 5")
  expect play(edit state, key.ctrl_t).text().contains("Took out 2 spaces. ★ Solved")
  expect paragraphs(state) == ["I have three spaces.", ""]
  expect play(edit state, key.ctrl_t).text().contains("Took out no spaces. ★ Solved")
  expect not play(edit state, key.ctrl_z).text().contains("Took out")
  expect paragraphs(state) == ["I have three  spaces .", ""]
  expect play(edit state, key.ctrl_y).text().contains("★ Solved")
  expect paragraphs(state) == ["I have three spaces.", ""]
}

test "a Ctrl-T that takes out nothing says so, and adds no step to undo" {
  var state = blank_page()
  typed = "  Wait . . . is it .5 , or not ?  "
  screen = play(edit state, "{typed}{key.ctrl_t}").text()
  expect screen.contains("Took out 9 spaces.") and not screen.contains("Solved")
  expect paragraphs(state) == ["Wait... is it .5, or not?", ""]
  expect play(edit state, key.ctrl_t).text().contains("Took out no spaces.")
  _ = play(edit state, key.ctrl_z)
  expect paragraphs(state) == [typed, ""]
}

test "Ctrl-T tidies both paragraphs in one step" {
  var state = blank_pages()
  frame = play(edit state, "{key.down}Hi ,  there{key.up}My neighbor has  nine characters.")
  expect lit(frame, :red) == ["nine characters"] and frame.text().contains("says  9, has 11")
  expect play(edit state, key.ctrl_t).text().contains("Took out 3 spaces. ★ Solved")
  expect paragraphs(state) == ["My neighbor has nine characters.", "Hi, there"]
  _ = play(edit state, key.ctrl_z)
  expect paragraphs(state) == ["My neighbor has  nine characters.", "Hi ,  there"]
}

test "the cursor keeps its place in the wording through Ctrl-T" {
  var state = blank_page()
  _ = play(edit state, "red   green  blue{key.ctrl_left}{key.ctrl_t}x")
  expect paragraphs(state) == ["red green xblue", ""]
}

test "Ctrl-T withdraws a hint, and tidies my own text" {
  var state = blank_page()
  screen = play(edit state, "I have  nine words{key.ctrl_f}{key.ctrl_t}").text()
  expect screen.contains("Took out 1 space.") and not screen.contains("with the hint")
  expect paragraphs(state) == ["I have nine words", ""]
}

test "Ctrl-T doesn't call a level solved that has lost a claim" {
  var state = on_level(:circles)
  screen = play(edit state, "{key.tab}{key.tab}many {key.tab}{key.enter}{key.ctrl_t}").text()
  expect screen.contains("Took out 1 space.") and not screen.contains("Solved")
  expect state.editor().passage.is_settled()
}
