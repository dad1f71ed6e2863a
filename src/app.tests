// When a level is shown as solved, and what the status line says when it isn't.
import ./keyboard as key
import ./playing { on_level, paragraphs, play }

test "the first level is solved with one key, and stays solved" {
  var state = App()
  expect not play(edit state, "").text().contains("Solved")
  expect play(edit state, key.enter).text().contains("★ Solved")
  expect play(edit state, key.ctrl_n).text().contains("2. A Moving Target")
  menu = play(edit state, key.escape).text()
  expect menu.contains("1 of 16 solved") and menu.contains("✓  1  Count Me In")
  expect play(edit state, "{key.down}{key.enter}").text().contains("3. Round in Circles")
}

test "a level that has lost a claim isn't solved, and gets no hint" {
  var state = on_level(:circles)
  screen = play(edit state, "{key.tab}{key.tab}many{key.ctrl_f}").text()
  expect screen.contains("needs its claim about e's") and not screen.contains("with the hint")
  expect not play(edit state, "{key.tab}{key.enter}").text().contains("Solved")
  expect state.editor().passage.is_settled()
}

test "a level isn't solved until its unchecked count is gone" {
  var state = App()
  screen = play(edit state, "{key.enter}{key.end} It has 7 letters.").text()
  expect not screen.contains("Solved") and not screen.contains("●")
  solved = play(edit state, key.backspace.repeat(18)).text()
  expect solved.contains("★ Solved") and solved.contains("●○")
}

test "a level's missing claim is mentioned before an unchecked count" {
  var state = App()
  screen = play(edit state, "{key.tab}5{each("", key.ctrl_f)}").text()
  expect screen.contains("needs its claim about words") and not screen.contains("Reword")
  expect screen.contains("Claims: 0 of 0 true, 1 not checked")
}

test "a sentence does for a level's paragraph, but only while it's all of it" {
  var state = on_level(:circles)
  screen = play(edit state, "{key.ctrl_shift_right}sentence{key.ctrl_f}{key.enter}").text()
  expect paragraphs(state) == ["This sentence has eight words and seven e's.", ""]
  expect screen.contains("★ Solved")
  expect play(edit state, "{key.end} ").text().contains("★ Solved")
  longer = play(edit state, "Hi.").text()
  expect longer.contains("2 of 2 true") and not longer.contains("Solved")
  expect longer.contains("claim about words has to be about the whole paragraph")
  expect not play(edit state, "{key.tab}{key.page_up}{key.ctrl_f}").text().contains("with the hint")
}
