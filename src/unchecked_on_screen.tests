// Types counts that can't be checked, and wording that only looks like one, and reads the screen.
import ./keyboard as key
import ./levels { Level }
import ./playing { blank_page, lit, on_level, play }

// Types a passage that has just this unchecked count and these green claims. It isn't solved, and
// the search won't run.
fn expect_held_up(typed: Str, unchecked: Str, green: [Text] = [], level: Level = :blank_page) {
  var state = on_level(level)
  frame = play(edit state, typed)
  expect lit(frame, :yellow) == [unchecked] and lit(frame, :green) == green
  expect lit(frame, :red).is_empty() and not frame.text().contains("Solved")
  expect frame.text().contains("Claims: {green.size} of {green.size} true, 1 not checked")
  screen = play(edit state, key.ctrl_f).text()
  expect screen.contains("The search can't run") and not screen.contains("with the hint")
}

test "a false count in digits keeps a passage from being solved" {
  expect_held_up("This note has 999 words. I have nine words.", "999 words", ["nine words"])
}

test "a hedged count keeps a passage from being solved" {
  typed = "This sentence has more than two words. I have eleven words."
  expect_held_up(typed, "two words", ["eleven words"])
}

test "digits, a quoted letter, a single one and twice are each an unchecked count" {
  (typed, count) = each(
    ("I have 3 commas.", "3 commas"),
    (`I have ninety "e"s.`, `ninety "e"s`),
    ("I have a single z.", "a single z"),
    (`The word "the" appears twice.`, "twice"),
  )
  expect_held_up(typed, count)
}

test "a count that's written as one word is unchecked" {
  expect_held_up("This nine-word note has six words.", "nine-word", ["six words"])
}

test "a count of a letter that's named after its noun isn't one of all the letters" {
  expect_held_up("This note has one letter z.", "one letter")
}

test "a count of both paragraphs together isn't checked against one" {
  typed = "{key.down}Feed cats.{key.up}Together we have five words."
  expect_held_up(typed, "five words", level: :two_pages)
}

test "a count of another sentence isn't checked against the text that it's in" {
  (typed, count) = each(
    ("The last sentence of this paragraph has two words. Hi there.", "two words"),
    ("The sentence after this one has ten words. Hi there.", "ten words"),
    ("Each sentence of this paragraph has ten words. Hi there.", "ten words"),
  )
  expect_held_up(typed, count)
}

test "a count of one of the neighbor's sentences isn't checked against the neighbor" {
  typed =
    "{key.down}Hi there. Go away now.{key.up}The first sentence of my neighbor has five words."
  expect_held_up(typed, "five words", level: :two_pages)
}

test "after a sentence that picks out a word, a count about It is unchecked" {
  (typed, count, green): (Str, Str, List<Text>) = each(
    (`My longest word is "elephant". It has eight letters.`, "eight letters", []),
    (
      `My longest word is "elephant". It has eight letters, and I have fourteen words.`,
      "eight letters",
      ["fourteen words"],
    ),
    (
      `The word "cat" appears one time. It has forty-five letters.`,
      "forty-five letters",
      ["one time"],
    ),
  )
  expect_held_up(typed, count, green)
}

test "a lookalike, or a count of the longest word, leaves nothing unchecked" {
  var state = blank_page()
  typed = each(
    "I have fourteen words, and the one I like is at one p.m.",
    "I have eleven words and seven letters in my longest word.",
  )
  frame = play(edit state, typed)
  expect frame.text().contains("★ Solved") and not frame.text().contains("not checked")
  expect lit(frame, :yellow).is_empty()
}

test "a number of times that isn't worded as a claim is unchecked after a quoted word" {
  (typed, count) = each(
    (`"The" appears nine times.`, "nine times"),
    ("The word 'the' appears twice.", "twice"),
    (`This note uses the word "the" nine times.`, "nine times"),
  )
  expect_held_up(typed, count)
}

test "a number of times that isn't a claim keeps a passage with a true one from being solved" {
  typed = `The word "the" appears two times and "two" appears nine times.`
  expect_held_up(typed, "nine times", ["two times"])
}

test "a number of times is noticed with words before its noun, or in quotation marks" {
  (near_miss, count) = each(
    (`The word "the" appears nine or more times.`, "nine or more times"),
    (`The word "the" appears nine more times.`, "nine more times"),
    (`"The" appears nine separate times.`, "nine separate times"),
    (`"The" appears "nine" times.`, `nine" times`),
  )
  expect_held_up("This sentence has five words. {near_miss}", count, ["five words"])
}

test "a passage is solved if its times have no quoted word before them, or are all claims" {
  var state = blank_page()
  typed = each(
    "This sentence has five words. I knocked three more times.",
    `The word "the" appears three times and the word "nine" appears one time.`,
  )
  expect play(edit state, typed).text().contains("★ Solved")
}

test "a number of times isn't a count with no quoted word before it in its sentence" {
  var state = blank_page()
  typed = each(
    "I knocked three times.",
    `He said "hello". I knocked three times.`,
    "This nine-word note has six words.{key.ctrl_r}I knocked three times.",
  )
  expect play(edit state, typed).text().contains("None yet.")
}
