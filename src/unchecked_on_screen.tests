// Types counts that can't be checked, and wording that only looks like one, and reads the screen.
import ./app { App }
import ./keyboard as key
import ./playing { blank_page, blank_pages, lit, play }

// The passage has just this unchecked count and these green claims, and nothing solves it.
fn expect_held_up(edit state: App, typed: Str, unchecked: Str, green: [Text] = []) {
  frame = play(edit state, typed)
  expect lit(frame, :yellow).join("") == unchecked and lit(frame, :green).join("") == green.join("")
  expect frame.text().contains("{green.size} of {green.size} true, 1 not checked")
  expect not frame.text().contains("Solved")
  screen = play(edit state, key.ctrl_f).text()
  expect screen.contains("The search can't run") and not screen.contains("with the hint")
}

test "a false count in digits keeps a passage from being solved" {
  var state = blank_page()
  frame = play(edit state, "This note has 999 words. I have nine words.")
  expect lit(frame, :green) == ["nine words"] and lit(frame, :yellow) == ["999 words"]
  screen = frame.text()
  expect not screen.contains("Solved") and screen.contains("Claims: 1 of 1 true, 1 not checked")
  expect screen.cut_text("✓ words").1?.contains(`? "999 words" not checked`) == true
  expect screen.contains(`"999 words" can't be checked. Reword or remove it.`)
}

test "a hedged count does too" {
  var state = blank_page()
  frame = play(edit state, "This sentence has more than two words. I have eleven words.")
  expect lit(frame, :green) == ["eleven words"] and lit(frame, :yellow) == ["two words"]
  expect not frame.text().contains("Solved")
}

test "digits, a quoted letter, a single one and twice are each an unchecked count" {
  (typed, count) = each(
    ("I have 3 commas.", "3 commas"),
    (`I have ninety "e"s.`, `ninety "e"s`),
    ("I have a single z.", "a single z"),
    (`The word "the" appears twice.`, "twice"),
  )
  var state = blank_page()
  frame = play(edit state, typed)
  expect lit(frame, :yellow) == [count] and frame.text().contains("0 of 0 true, 1 not checked")
}

test "a count in one word is unchecked, and knocking three times isn't a count" {
  var state = blank_page()
  frame = play(edit state, "This nine-word note has six words.")
  expect lit(frame, :green) == ["six words"] and lit(frame, :yellow) == ["nine-word"]
  expect not frame.text().contains("Solved")
  expect play(edit state, "{key.ctrl_r}I knocked three times.").text().contains("None yet.")
}

test "a count of a letter that's named after its noun isn't one of all the letters" {
  var state = blank_page()
  frame = play(edit state, "This note has one letter z.")
  expect lit(frame, :red).is_empty() and lit(frame, :yellow) == ["one letter"]
  expect frame.text().contains("Claims: 0 of 0 true, 1 not checked")
}

test "a count of another sentence isn't checked against the text that it's in" {
  (typed, count) = each(
    ("The last sentence of this paragraph has two words. Hi there.", "two words"),
    ("The sentence after this one has ten words. Hi there.", "ten words"),
    ("Each sentence of this paragraph has ten words. Hi there.", "ten words"),
  )
  var state = blank_page()
  expect_held_up(edit state, typed, count)
}

test "nor against the neighbor that it's in" {
  var state = blank_pages()
  typed =
    "{key.down}Hi there. Go away now.{key.up}The first sentence of my neighbor has five words."
  expect_held_up(edit state, typed, "five words")
}

test "after a sentence that picks out a word, a count about It is unchecked" {
  (typed, count, green): (Str, Str, List<Text>) = each(
    (`My longest word is "elephant". It has eight letters.`, "eight letters", []),
    (
      `My longest word is "elephant". It has eight letters, and I have fourteen words.`,
      "eight letters",
      ["fourteen words"],
    ),
    (
      `The word "cat" appears one time. It has forty-five letters.`,
      "forty-five letters",
      ["one time"],
    ),
  )
  var state = blank_page()
  expect_held_up(edit state, typed, count, green)
}

test "a lookalike, or a count of the longest word, leaves nothing unchecked" {
  var state = blank_page()
  typed = each(
    "I have fourteen words, and the one I like is at one p.m.",
    "I have eleven words and seven letters in my longest word.",
  )
  frame = play(edit state, typed)
  expect frame.text().contains("★ Solved") and not frame.text().contains("not checked")
  expect lit(frame, :yellow).is_empty()
}

test "a near miss is an unchecked count, and no claim" {
  (typed, count) = each(
    (`"The" appears nine times.`, "nine times"),
    ("The word 'the' appears twice.", "twice"),
    (`This note uses the word "the" nine times.`, "nine times"),
  )
  var state = blank_page()
  frame = play(edit state, typed)
  expect lit(frame, :yellow) == [count] and frame.text().contains("0 of 0 true, 1 not checked")
}

test "a near miss keeps a passage with a true claim from being solved" {
  var state = blank_page()
  frame = play(edit state, `The word "the" appears two times and "two" appears nine times.`)
  expect lit(frame, :green) == ["two times"] and lit(frame, :yellow) == ["nine times"]
  expect frame.text().contains("1 of 1 true, 1 not checked") and not frame.text().contains("Solved")
}

test "a number of times is noticed with words before its noun, or in quotation marks" {
  (near_miss, count) = each(
    (`The word "the" appears nine or more times.`, "nine or more times"),
    (`The word "the" appears nine more times.`, "nine more times"),
    (`"The" appears nine separate times.`, "nine separate times"),
    (`"The" appears "nine" times.`, `nine" times`),
  )
  var state = blank_page()
  expect_held_up(edit state, "This sentence has five words. {near_miss}", count, ["five words"])
}

test "that needs a quoted word before it, and a quoted word isn't its number" {
  var state = blank_page()
  typed = each(
    "This sentence has five words. I knocked three more times.",
    `The word "the" appears three times and the word "nine" appears one time.`,
  )
  expect play(edit state, typed).text().contains("★ Solved")
}

test "a number of times isn't a count with no quoted word before it in its sentence" {
  var state = blank_page()
  typed = each("I knocked three times.", `He said "hello". I knocked three times.`)
  expect play(edit state, typed).text().contains("None yet.")
}
