// A Session runs the view with no terminal.
import extra/tui { Frame }
import ./keyboard as key

fn blank_pages() -> App { App { ..App(), level: :two_pages } }

fn play(edit state: App, typed: Str, size: (Int, Int) = (80, 24)) -> Frame {
  var session = ui.Session.new(size)
  _ = session.render((edit provider) => with ui.View = edit provider { show(edit state) })
  session.send_keys(typed)
  session.render((edit provider) => with ui.View = edit provider { show(edit state) })
}

// Returns the runs of text in the paragraphs that have this color.
fn lit(frame: Frame, color: tui.Color) -> List<Text> {
  frame.runs().flat_map(
    row => row
      .filter(run => run.style.color == color and run.style.bold and run.text.size > 4)
      .map(run => run.text)
  )
}

test "each claim lights up as it's typed" {
  var state = blank_pages()
  expect lit(play(edit state, "This note has five words"), :green) == ["five words"]
  frame = play(edit state, " and three e's")
  expect lit(frame, :green).is_empty() and lit(frame, :red) == ["five words", "three e's"]
}

test "Up and Down move through wrapped rows, and on into the other paragraph" {
  var state = blank_pages()
  _ = play(edit state, "aaaa bbbb cccc{key.up}1{key.down}{key.down}2{key.up}3", (17, 24))
  expect state.editor().passage.paragraphs.map(each_one => each_one.text())
    == ["aaaa1 bbbb c3ccc", "2"]
}

test "a paragraph that's too long scrolls to the cursor" {
  var state = blank_pages()
  screen = play(edit state, key.paste("first {"filler ".repeat(200)}last")).text()
  expect screen.contains("last") and not screen.contains("first")
}

test "the list says how each claim was read, and what the count is" {
  var state = blank_pages()
  screen = play(edit state, "This note has nine words and three e's, my neighbor no vowels").text()
  expect screen.contains("Claims: 1 of 3 true")
  expect screen.contains("✗ words in A  says  9, has 12")
  expect screen.contains("✓ vowels in B says  0, has  0")
  expect screen.contains("A: words 12 · letters 48 · vowels 17 · consonants 31 · longest word 8")
  expect screen.contains("a:2 b:1 d:2 e:7 ")
}

test "a long list turns to the page with the current claim" {
  var state = blank_pages()
  expect not play(edit state, key.paste("{"one word, ".repeat(60)}one q, no"))
    .text()
    .contains("q's in A")
  expect play(edit state, key.shift_tab).text().contains("✓ q's in A")
}

test "a locked word is underlined, and a key that it stops is explained" {
  var state = blank_pages()
  frame = play(edit state, "my cat{key.ctrl_k}{key.backspace}")
  expect frame.runs().flat_map(row => row).filter(run => run.style.underline).map(run => run.text)
    == ["cat"]
  expect frame.text().contains("That would change locked text")
  expect not play(edit state, " naps").text().contains("locked text")
}

test "Enter spells out the count, and Page Up and Page Down nudge a number" {
  var state = blank_pages()
  expect play(edit state, "I have nine words{key.enter}").text().contains("I have four words")
  expect play(edit state, "{key.page_up}{key.page_up}{key.page_down}")
    .text()
    .contains("I have five words")
}

test "the list shows what a correction or its undoing did to the counts" {
  var state = blank_pages()
  expect play(edit state, "This note has eight words and four e's{key.enter}")
    .text()
    .contains("says 3, has 5 +2")
  expect play(edit state, key.ctrl_z).text().contains("says 4, has 3 -2")
  expect play(edit state, key.ctrl_y).text().contains("three e's")
}

test "Ctrl-F shows a hint, which Esc leaves and Enter takes" {
  var state = blank_pages()
  screen = play(edit state, "I have nine words{key.ctrl_f}").text()
  expect screen.contains("with the hint")
    and screen.contains("I have four words")
    and screen.contains("was 9")
  expect play(edit state, key.escape).text().contains("I have nine words")
  taken = play(edit state, "{key.ctrl_f}{key.enter}").text()
  expect taken.contains("I have four words") and not taken.contains("with the hint")
}

test "a search that finds nothing says on the screen that there may still be an answer" {
  (typed, message) = each(
    (
      "This note has nine words and four e's,",
      "No nearby numbers fit. Other wording, or fewer locks, may do it.",
    ),
    (
      "one word, ".repeat(600),
      "The search reached its limit and stopped. There may still be an answer.",
    ),
  )
  var state = blank_pages()
  screen = play(edit state, key.paste(typed) + key.ctrl_f).text()
  expect screen.contains(message) and not screen.contains("with the hint")
}

test "the first level is solved with one key, and stays solved" {
  var state = App()
  expect not play(edit state, "").text().contains("Solved")
  expect play(edit state, key.enter).text().contains("★ Solved")
  expect play(edit state, key.ctrl_n).text().contains("2. A Moving Target")
  menu = play(edit state, key.escape).text()
  expect menu.contains("1 of 16 solved") and menu.contains("✓  1  Count Me In")
  expect play(edit state, "{key.down}{key.enter}").text().contains("3. Round in Circles")
}

test "the list of levels has room for them all on a screen of 80 by 24" {
  var state = App()
  menu = play(edit state, key.escape).text()
  expect Level.all.all(level => menu.contains("{Int(level) + 1}  {level.puzzle().title}"))
}

test "a level that has lost a claim isn't solved, and gets no hint" {
  var state = App { ..App(), level: :circles }
  screen = play(edit state, "{key.tab}{key.tab}many{key.ctrl_f}").text()
  expect screen.contains("needs its claim about e's") and not screen.contains("with the hint")
  expect not play(edit state, "{key.tab}{key.enter}").text().contains("Solved")
  expect state.editor().passage.is_settled()
}

test "a restart can be undone" {
  var state = App()
  expect play(edit state, "{key.enter}{key.ctrl_r}").text().contains("has nine words")
  expect play(edit state, key.ctrl_z).text().contains("has five words")
}

test "typing doesn't reach the passage behind the help" {
  var state = App()
  expect play(edit state, "{key.f1}xyz").text().contains("How to play")
  expect play(edit state, key.escape).text().contains("This sentence has nine words.")
}

test "every level's passage and claims fit on a screen of 80 by 24" {
  var state = App { ..App(), level: each(Level.all) }
  screen = play(edit state, "").text()
  expect screen.count("✓") + screen.count("✗") == state.editor().passage.verdicts.size
  expect not screen.contains("…")
}

test "Backspace works whichever byte the terminal sends for it" {
  var state = blank_pages()
  _ = play(edit state, "abc{key.backspace}{key.ctrl_h}")
  expect state.editor().current().text() == "a"
}

fn blank_page() -> App { App { ..App(), level: :blank_page } }

test "a false count in digits keeps a passage from being solved" {
  var state = blank_page()
  frame = play(edit state, "This note has 999 words. I have nine words.")
  expect lit(frame, :green) == ["nine words"] and lit(frame, :yellow) == ["999 words"]
  screen = frame.text()
  expect not screen.contains("Solved") and screen.contains("Claims: 1 of 1 true, 1 not checked")
  expect screen.cut_text("✓ words").1?.contains(`? "999 words" not checked`) == true
  expect screen.contains(`"999 words" can't be checked. Reword or remove it.`)
}

test "an unchecked count stops the search, but not the keys that work on a claim" {
  var state = blank_page()
  screen = play(edit state, "This note has 999 words. I have ten words.{key.ctrl_f}").text()
  expect screen.contains("The search can't run while a count is not checked")
    and not screen.contains("with the hint")
  expect play(edit state, "{key.tab}{key.enter}").text().contains("999 words. I have nine words.")
  expect play(edit state, key.ctrl_f).text().contains("The search can't run")
  expect play(edit state, "{key.tab}{key.page_up}{key.page_up}{key.page_down}")
    .text()
    .contains("999 words. I have ten words.")
}

test "a hedged count does too" {
  var state = blank_page()
  frame = play(edit state, "This sentence has more than two words. I have eleven words.")
  expect lit(frame, :green) == ["eleven words"] and lit(frame, :yellow) == ["two words"]
  expect not frame.text().contains("Solved")
}

test "a lookalike, or a count of the longest word, leaves nothing unchecked" {
  var state = blank_page()
  typed = each(
    "I have fourteen words, and the one I like is at one p.m.",
    "I have eleven words and seven letters in my longest word.",
  )
  frame = play(edit state, typed)
  expect frame.text().contains("★ Solved") and not frame.text().contains("not checked")
  expect lit(frame, :yellow).is_empty()
}

test "a level isn't solved until its unchecked count is gone" {
  var state = App()
  screen = play(edit state, "{key.enter}{key.end} It has 7 letters.").text()
  expect not screen.contains("Solved") and not screen.contains("●")
  solved = play(edit state, key.backspace.repeat(18)).text()
  expect solved.contains("★ Solved") and solved.contains("●○")
}

test "a level's missing claim is mentioned before an unchecked count" {
  var state = App()
  screen = play(edit state, "{key.tab}5{each("", key.ctrl_f)}").text()
  expect screen.contains("needs its claim about words") and not screen.contains("Reword")
  expect screen.contains("Claims: 0 of 0 true, 1 not checked")
}

test "the status line quotes the first unchecked count, and the list turns to the cursor's" {
  var state = blank_pages()
  screen = play(edit state, key.paste("1 z, {"9 words, ".repeat(60)}") + "{key.down}2 q's").text()
  expect screen.contains("62 not checked") and screen.contains(`"1 z" can't be checked`)
  expect screen.contains(`? "2 q's" not checked`) and not screen.contains("(Tab)")
}

test "a very long count leaves room for what's said about it" {
  var state = blank_page()
  screen = play(edit state, key.paste("{"9".repeat(500)} words")).text()
  expect screen.contains(`9 words" not checked`) and screen.contains("remove it.")
}

test "the help fits on a screen of 80 by 24" {
  var state = App()
  screen = play(edit state, key.f1).text()
  expect screen.contains("A yellow count") and screen.contains("list of levels")
  expect screen.contains("shortest word") and screen.contains("appears three times")
  expect screen.contains("How to play") and screen.contains("back")
  expect screen.contains("Ctrl-T") and screen.contains("╰{"─".repeat(74)}╯")
}

// Returns the screen of Two Blank Pages, with "Feed cats." as paragraph B.
fn beside_cats(typed: Str) -> Text {
  var state = blank_pages()
  play(edit state, "{key.down}Feed cats.{key.up}{typed}").text()
}

test "a text that's named after a list of counts takes them all" {
  screen = beside_cats("I count ten words and two e's in my neighbor.")
  expect not screen.contains("Solved")
  expect screen.contains("✗ words in B says 10, has  2")
  expect screen.contains("✓ e's in B   says  2, has  2")
}

test "a count of both paragraphs together isn't checked against one" {
  screen = beside_cats("Together we have five words.")
  expect not screen.contains("Solved") and screen.contains("0 of 0 true, 1 not checked")
  expect beside_cats("We have four words.").contains("★ Solved")
  expect beside_cats("In this sentence we have seven words.").contains("✓ words says 7, has 7")
}

test "an opinion doesn't take a claim from its subject" {
  screen = beside_cats("My neighbor has eight words in my opinion.")
  expect not screen.contains("Solved") and screen.contains("✗ words in B says 8, has 2")
  expect beside_cats("My neighbor has two words in my opinion.").contains("★ Solved")
}

test "the neighbor's own neighbor is the speaker" {
  screen = beside_cats("My neighbor says its neighbor has eight words.")
  expect screen.contains("✓ words in A says 8, has 8") and screen.contains("★ Solved")
}

test "a count of a letter that's named after its noun isn't one of all the letters" {
  var state = blank_page()
  frame = play(edit state, "This note has one letter z.")
  expect lit(frame, :red).is_empty() and lit(frame, :yellow) == ["one letter"]
  expect frame.text().contains("Claims: 0 of 0 true, 1 not checked")
}

test "a hint at the end of a long paragraph can be seen" {
  var state = blank_page()
  typed = "{"Rain fell on the roof all night. ".repeat(24)}This sentence has ten words."
  screen = play(edit state, key.paste(typed) + key.ctrl_f).text()
  expect screen.contains("with the hint") and screen.contains("five")
}

// Every claim in this is true, wherever it's put.
fn true_filler(amount: u8) -> Text {
  "{"This sentence has five words. ".repeat(Int(amount) % 16)}{"Rain fell. ".repeat(Int(amount) / 4)}"
}

test "a hint shows each paragraph's first change and the list's, wherever they are" (
  amounts: [(u8, u8); 2],
  changed: (Bool, Bool),
  size: (u8, u8),
) {
  // A hint turns each of these into a claim that's nowhere else, and that may span two rows.
  wrong = ["This sentence has no letters.", "This sentence has no vowels."]
  is_changed = [changed.0 or not changed.1, changed.1]
  var state = blank_pages()
  for side, (before, after) in amounts {
    middle = if is_changed[side] { wrong[side] } else { "" }
    last = if is_changed[side] { "This sentence has ten words." } else { "" }
    state.editor().move_to(side, 0)
    state.editor().insert("{true_filler(before)}{middle} {true_filler(after)}{last}")
  }

  frame = play(edit state, key.ctrl_f, (80 + Int(size.0) % 30, 24 + Int(size.1) % 10))
  hint = state.editor().hint else panic("there's no hint")
  green =
    frame.runs().flat_map(row => row).filter(run => run.style.bold and run.style.color is :green)
  in_sight = green.map(run => run.text.trim()).join(" ")
  for side in 0..2 {
    said = hint.verdicts.first_where(
      verdict => verdict.side == side and verdict.said.measure is not :words
    )?.said else continue
    expect in_sight.contains(Text.from_chars(hint.texts()[side][said.number.start..said.noun.end]))
  }

  name = if is_changed[0] { "letters" } else { "vowels" }
  expect frame.text().contains("✓ {name} in sentence")
}

test "a false count of commas is red until it's corrected" {
  var state = blank_page()
  frame = play(edit state, "This note has ninety commas and eight words.")
  expect lit(frame, :red) == ["ninety commas"] and not frame.text().contains("Solved")
  expect frame.text().contains("✗ commas says 90, has  0")
  screen = play(edit state, "{key.tab}{key.enter}").text()
  expect screen.contains("has zero commas and") and screen.contains("★ Solved")
}

test "Lee Sallows's count of his own punctuation is true in all 26 claims" {
  typed = "Only the fool would take trouble to verify that his sentence was composed of ten a's, "
    + "three b's, four c's, four d's, forty-six e's, sixteen f's, four g's, thirteen h's, "
    + "fifteen i's, two k's, nine l's, four m's, twenty-five n's, twenty-four o's, five p's, "
    + "sixteen r's, forty-one s's, thirty-seven t's, ten u's, eight v's, eight w's, four x's, "
    + "eleven y's, twenty-seven commas, twenty-three apostrophes, seven hyphens and, last but not "
    + "least, a single !"
  var state = blank_page()
  screen = play(edit state, key.paste(typed)).text()
  expect screen.contains("Claims: 26 of 26 true") and screen.contains("★ Solved")
}

test "a hint settles characters and hyphens together, and a space at the end doesn't upset it" {
  var state = blank_page()
  screen = play(edit state, "I have ten characters and ten hyphens.").text()
  expect screen.contains("✗ characters says 10, has 38")
    and screen.contains("✗ hyphens    says 10, has  0")
  expect play(edit state, key.ctrl_f)
    .text()
    .contains("I have forty-four characters and one hyphen.")
  expect play(edit state, key.enter).text().contains("★ Solved")
  expect play(edit state, " ").text().contains("★ Solved")
  expect state.editor().current().text().ends_with("hyphen. ")
}

test "a sentence counts its own brackets, and an unfinished one is counted" {
  var state = blank_page()
  typed =
    `"Stop, thief!" (This sentence has fifty-six characters and one period.) I have three sentences`
  screen = play(edit state, typed).text()
  expect screen.contains("Claims: 3 of 3 true") and screen.contains("★ Solved")
}

test "the shortest word is claimed as the longest is" {
  var state = blank_page()
  screen =
    play(edit state, "My longest word has eight letters, my shortest has two letters.").text()
  expect screen.contains("Claims: 2 of 2 true") and screen.contains("★ Solved")
  expect screen.contains("✓ shortest word says 2, has 2")
}

test "the keys work on how often a word appears, and its noun agrees" {
  var state = blank_page()
  expect play(edit state, `The word "two" appears five times.`)
    .text()
    .contains(`✗ "two" says 5, has 1`)
  for (keys, written) in [("{key.tab}{key.enter}", "one time."), (key.page_up, "two times.")] {
    screen = play(edit state, keys).text()
    expect screen.contains("\"two\" appears {written}") and screen.contains("★ Solved")
  }

  frame = play(edit state, key.page_up)
  expect lit(frame, :red).join("") == "three times" and frame.text().contains("says 3, has 1")
  expect play(edit state, "{key.ctrl_k}{key.page_down}")
    .text()
    .contains("That would change locked text")
}

test "a quoted word is only a specimen" {
  var state = blank_page()
  screen = play(edit state, `The word "together" appears one time, and I have eleven words.`).text()
  expect screen.contains("Claims: 2 of 2 true") and screen.contains("★ Solved")
}

test "the new kinds of claim can be about the neighbor, and the list names each" {
  var state = blank_pages()
  first =
    "My neighbor has forty-three characters, two apostrophes, one hyphen and one question mark. "
      + `Its shortest word has two letters. The word "cafe" appears one time in my neighbor.`
  screen = play(
    edit state,
    "{key.down}Room 101 is Ann’s well-lit café — isn’t it?{key.up}{first}",
    (80, 30),
  ).text()
  expect screen.contains("Claims: 6 of 6 true")
  for name in [
    "characters",
    "apostrophes",
    "hyphens",
    "question marks",
    "shortest word",
    `"cafe"`,
  ] {
    expect screen.contains("✓ {name} in B")
  }
}

test "a long or a wide quoted word leaves the list in columns" {
  var state = blank_page()
  claims =
    `The word "#" appears one time. The word "字字" appears one time.`.replace("#", "z".repeat(90))
  screen = play(edit state, claims).text()
  expect screen.contains("✓ \"{"z".repeat(31)}…\" says 1, has 1")
  expect screen.contains("✓ \"字字\"{" ".repeat(28)} says 1, has 1")
}

test "digits, a quoted letter, a single one and twice are each an unchecked count" {
  (typed, count) = each(
    ("I have 3 commas.", "3 commas"),
    (`I have ninety "e"s.`, `ninety "e"s`),
    ("I have a single z.", "a single z"),
    (`The word "the" appears twice.`, "twice"),
  )
  var state = blank_page()
  frame = play(edit state, typed)
  expect lit(frame, :yellow) == [count] and frame.text().contains("0 of 0 true, 1 not checked")
}

test "a count in one word is unchecked, and knocking three times isn't a count" {
  var state = blank_page()
  frame = play(edit state, "This nine-word note has six words.")
  expect lit(frame, :green) == ["six words"] and lit(frame, :yellow) == ["nine-word"]
  expect not frame.text().contains("Solved")
  expect play(edit state, "{key.ctrl_r}I knocked three times.").text().contains("None yet.")
}

test "a near miss keeps a passage with a true claim from being solved" {
  var state = blank_page()
  frame = play(edit state, `The word "the" appears two times and "two" appears nine times.`)
  expect lit(frame, :green) == ["two times"] and lit(frame, :yellow) == ["nine times"]
  expect frame.text().contains("1 of 1 true, 1 not checked") and not frame.text().contains("Solved")
}

test "a near miss is an unchecked count, and no claim" {
  (typed, count) = each(
    (`"The" appears nine times.`, "nine times"),
    ("The word 'the' appears twice.", "twice"),
    (`This note uses the word "the" nine times.`, "nine times"),
  )
  var state = blank_page()
  frame = play(edit state, typed)
  expect lit(frame, :yellow) == [count] and frame.text().contains("0 of 0 true, 1 not checked")
}

test "a number of times isn't a count with no quoted word before it in its sentence" {
  var state = blank_page()
  typed = each("I knocked three times.", `He said "hello". I knocked three times.`)
  expect play(edit state, typed).text().contains("None yet.")
}

fn App.written(self) -> List<Text> { @editor().passage.paragraphs.map(one => one.text()) }

test "Ctrl-T takes out stray spaces, which can solve a passage, and is undone and redone" {
  var state = blank_page()
  frame = play(edit state, "I have three  spaces .")
  expect lit(frame, :red) == ["three  spaces"] and frame.text().contains("says 3, has 5")
  expect play(edit state, key.ctrl_t).text().contains("Took out 2 spaces. ★ Solved")
  expect state.written() == ["I have three spaces.", ""]
  expect play(edit state, key.ctrl_t).text().contains("Took out no spaces. ★ Solved")
  expect not play(edit state, key.ctrl_z).text().contains("Took out")
  expect state.written() == ["I have three  spaces .", ""]
  expect play(edit state, key.ctrl_y).text().contains("★ Solved")
  expect state.written() == ["I have three spaces.", ""]
}

test "a Ctrl-T that takes out nothing says so, and adds no step to undo" {
  var state = blank_page()
  typed = "  Wait . . . is it .5 , or not ?  "
  screen = play(edit state, "{typed}{key.ctrl_t}").text()
  expect screen.contains("Took out 9 spaces.") and not screen.contains("Solved")
  expect state.written() == ["Wait... is it .5, or not?", ""]
  expect play(edit state, key.ctrl_t).text().contains("Took out no spaces.")
  _ = play(edit state, key.ctrl_z)
  expect state.written() == [typed, ""]
}

test "Ctrl-T tidies both paragraphs in one step" {
  var state = blank_pages()
  frame = play(edit state, "{key.down}Hi ,  there{key.up}My neighbor has  nine characters.")
  expect lit(frame, :red) == ["nine characters"] and frame.text().contains("says  9, has 11")
  expect play(edit state, key.ctrl_t).text().contains("Took out 3 spaces. ★ Solved")
  expect state.written() == ["My neighbor has nine characters.", "Hi, there"]
  _ = play(edit state, key.ctrl_z)
  expect state.written() == ["My neighbor has  nine characters.", "Hi ,  there"]
}

test "the cursor keeps its place in the wording through Ctrl-T" {
  var state = blank_page()
  _ = play(edit state, "red   green  blue{key.ctrl_left}{key.ctrl_t}x")
  expect state.written() == ["red green xblue", ""]
}

test "Ctrl-T withdraws a hint, and tidies my own text" {
  var state = blank_page()
  screen = play(edit state, "I have  nine words{key.ctrl_f}{key.ctrl_t}").text()
  expect screen.contains("Took out 1 space.") and not screen.contains("with the hint")
  expect state.written() == ["I have nine words", ""]
}

test "Ctrl-T doesn't call a level solved that has lost a claim" {
  var state = App { ..App(), level: :circles }
  screen = play(edit state, "{key.tab}{key.tab}many {key.tab}{key.enter}{key.ctrl_t}").text()
  expect screen.contains("Took out 1 space.") and not screen.contains("Solved")
  expect state.editor().passage.is_settled()
}

// The passage has just this unchecked count and these green claims, and nothing solves it.
fn expect_held_up(edit state: App, typed: Str, unchecked: Str, green: [Text] = []) {
  frame = play(edit state, typed)
  expect lit(frame, :yellow).join("") == unchecked and lit(frame, :green).join("") == green.join("")
  expect frame.text().contains("{green.size} of {green.size} true, 1 not checked")
  expect not frame.text().contains("Solved")
  screen = play(edit state, key.ctrl_f).text()
  expect screen.contains("The search can't run") and not screen.contains("with the hint")
}

test "a count of another sentence isn't checked against the text that it's in" {
  (typed, count) = each(
    ("The last sentence of this paragraph has two words. Hi there.", "two words"),
    ("The sentence after this one has ten words. Hi there.", "ten words"),
    ("Each sentence of this paragraph has ten words. Hi there.", "ten words"),
  )
  var state = blank_page()
  expect_held_up(edit state, typed, count)
}

test "nor against the neighbor that it's in" {
  var state = blank_pages()
  typed =
    "{key.down}Hi there. Go away now.{key.up}The first sentence of my neighbor has five words."
  expect_held_up(edit state, typed, "five words")
}

test "the longest word of this paragraph is still this paragraph's" {
  var state = blank_page()
  screen = play(edit state, "The longest word of this paragraph has nine letters.").text()
  expect screen.contains("★ Solved")
}

test "after a sentence that picks out a word, a count about It is unchecked" {
  (typed, count, green): (Str, Str, List<Text>) = each(
    (`My longest word is "elephant". It has eight letters.`, "eight letters", []),
    (
      `My longest word is "elephant". It has eight letters, and I have fourteen words.`,
      "eight letters",
      ["fourteen words"],
    ),
    (
      `The word "cat" appears one time. It has forty-five letters.`,
      "forty-five letters",
      ["one time"],
    ),
  )
  var state = blank_page()
  expect_held_up(edit state, typed, count, green)
}

test "it is still the word within its sentence, and the paragraph after any other" {
  var state = blank_page()
  typed = each(
    `My longest word is "elephant", and it has eight letters.`,
    "This paragraph has ten words. It has two sentences too.",
  )
  expect play(edit state, typed).text().contains("★ Solved")
}

test "a sentence does for a level's paragraph, but only while it's all of it" {
  var state = App { ..App(), level: :circles }
  screen = play(edit state, "{key.ctrl_shift_right}sentence{key.ctrl_f}{key.enter}").text()
  expect state.written() == ["This sentence has eight words and seven e's.", ""]
  expect screen.contains("★ Solved")
  expect play(edit state, "{key.end} ").text().contains("★ Solved")
  longer = play(edit state, "Hi.").text()
  expect longer.contains("2 of 2 true") and not longer.contains("Solved")
  expect longer.contains("claim about words has to be about the whole paragraph")
  expect not play(edit state, "{key.tab}{key.page_up}{key.ctrl_f}").text().contains("with the hint")
}

test "a clause about the paragraph or the sentence isn't about the word before it" {
  (typed, line) = each(
    ("My longest word is long, and the paragraph has nine letters.", "✗ letters says  9, has 48"),
    ("My longest word is long, and the sentence has eight letters.", "✗ letters says  8, has 48"),
  )
  var state = blank_page()
  screen = play(edit state, typed).text()
  expect screen.contains(line) and screen.contains("Claims: 0 of 1 true ")
}

test "a clause that opens with in my neighbor doesn't take the count before it" {
  var state = blank_page()
  typed = `The word "a" appears zero times, but in my neighbor the word "b" appears zero times.`
  screen = play(edit state, typed).text()
  expect screen.contains(`✗ "a"             says 0, has 1`) and not screen.contains("Solved")
  expect screen.contains(`✓ "b" in neighbor says 0, has 0`)
  mended = `The word "a" appears one time, and in my neighbor the word "b" appears zero times.`
  solved = play(edit state, "{key.ctrl_r}{mended}").text()
  expect solved.contains("2 of 2 true") and solved.contains("★ Solved")
}

test "a number of times is noticed with words before its noun, or in quotation marks" {
  (near_miss, count) = each(
    (`The word "the" appears nine or more times.`, "nine or more times"),
    (`The word "the" appears nine more times.`, "nine more times"),
    (`"The" appears nine separate times.`, "nine separate times"),
    (`"The" appears "nine" times.`, `nine" times`),
  )
  var state = blank_page()
  expect_held_up(edit state, "This sentence has five words. {near_miss}", count, ["five words"])
}

test "that needs a quoted word before it, and a quoted word isn't its number" {
  var state = blank_page()
  typed = each(
    "This sentence has five words. I knocked three more times.",
    `The word "the" appears three times and the word "nine" appears one time.`,
  )
  expect play(edit state, typed).text().contains("★ Solved")
}
