import ./keyboard as key
import ./playing { play }

test "the list of levels has room for them all on a screen of 80 by 24" {
  var state = App()
  menu = play(edit state, key.escape).text()
  expect Level.all.all(level => menu.contains("{Int(level) + 1}  {level.puzzle().title}"))
}

test "the help fits on a screen of 80 by 24" {
  var state = App()
  screen = play(edit state, key.f1).text()
  expect screen.contains("A yellow count") and screen.contains("list of levels")
  expect screen.contains("shortest word") and screen.contains("appears three times")
  expect screen.contains("How to play") and screen.contains("back")
  expect screen.contains("Ctrl-T") and screen.contains("╰{"─".repeat(74)}╯")
}

test "Ctrl-G opens the help, and Enter closes it without correcting a claim" {
  var state = App()
  expect play(edit state, key.ctrl_g).text().contains("How to play")
  screen = play(edit state, key.enter).text()
  expect not screen.contains("How to play") and screen.contains("This sentence has nine words.")
}

test "typing doesn't reach the passage behind the help" {
  var state = App()
  expect play(edit state, "{key.f1}xyz").text().contains("How to play")
  expect play(edit state, key.escape).text().contains("This sentence has nine words.")
}
