// Types claims, and checks that the screen shows them as they were meant.
import ./keyboard as key
import ./playing { blank_page, blank_pages, lit, paragraphs, play }

test "Lee Sallows's count of his own punctuation is true in all 26 claims" {
  typed = "Only the fool would take trouble to verify that his sentence was composed of ten a's, "
    + "three b's, four c's, four d's, forty-six e's, sixteen f's, four g's, thirteen h's, "
    + "fifteen i's, two k's, nine l's, four m's, twenty-five n's, twenty-four o's, five p's, "
    + "sixteen r's, forty-one s's, thirty-seven t's, ten u's, eight v's, eight w's, four x's, "
    + "eleven y's, twenty-seven commas, twenty-three apostrophes, seven hyphens and, last but not "
    + "least, a single !"
  var state = blank_page()
  screen = play(edit state, key.paste(typed)).text()
  expect screen.contains("Claims: 26 of 26 true") and screen.contains("★ Solved")
}

test "a sentence counts its own brackets, and an unfinished one is counted" {
  var state = blank_page()
  typed =
    `"Stop, thief!" (This sentence has fifty-six characters and one period.) I have three sentences`
  screen = play(edit state, typed).text()
  expect screen.contains("Claims: 3 of 3 true") and screen.contains("★ Solved")
}

test "the shortest word is claimed as the longest is" {
  var state = blank_page()
  screen =
    play(edit state, "My longest word has eight letters, my shortest has two letters.").text()
  expect screen.contains("Claims: 2 of 2 true") and screen.contains("★ Solved")
  expect screen.contains("✓ shortest word says 2, has 2")
}

test "a quoted word is only a specimen" {
  var state = blank_page()
  screen = play(edit state, `The word "together" appears one time, and I have eleven words.`).text()
  expect screen.contains("Claims: 2 of 2 true") and screen.contains("★ Solved")
}

test "the longest word of this paragraph can be claimed in those words" {
  var state = blank_page()
  screen = play(edit state, "The longest word of this paragraph has nine letters.").text()
  expect screen.contains("★ Solved")
}

test "it stands for a word in the same sentence, or for the text of the sentence before" {
  var state = blank_page()
  typed = each(
    `My longest word is "elephant", and it has eight letters.`,
    "This paragraph has ten words. It has two sentences too.",
  )
  expect play(edit state, typed).text().contains("★ Solved")
}

test "a word in quotation marks doesn't pick one out by itself" {
  var state = blank_page()
  frame = play(edit state, `I like "cat". It has three letters.`)
  expect lit(frame, :red) == ["three letters"] and frame.text().contains("says  3, has 25")
  expect frame.text().contains("Claims: 0 of 1 true ") and lit(frame, :yellow).is_empty()
}

test "a clause about the paragraph or the sentence isn't about the word before it" {
  (typed, line) = each(
    ("My longest word is long, and the paragraph has nine letters.", "✗ letters says  9, has 48"),
    ("My longest word is long, and the sentence has eight letters.", "✗ letters says  8, has 48"),
  )
  var state = blank_page()
  screen = play(edit state, typed).text()
  expect screen.contains(line) and screen.contains("Claims: 0 of 1 true ")
}

test "a clause that opens with in my neighbor doesn't take the count before it" {
  var state = blank_page()
  typed = `The word "a" appears zero times, but in my neighbor the word "b" appears zero times.`
  screen = play(edit state, typed).text()
  expect screen.contains(`✗ "a"             says 0, has 1`) and not screen.contains("Solved")
  expect screen.contains(`✓ "b" in neighbor says 0, has 0`)
  mended = `The word "a" appears one time, and in my neighbor the word "b" appears zero times.`
  solved = play(edit state, "{key.ctrl_r}{mended}").text()
  expect solved.contains("2 of 2 true") and solved.contains("★ Solved")
}

// Returns the screen of Two Blank Pages, with "Feed cats." as paragraph B.
fn beside_cats(typed: Str) -> Text {
  var state = blank_pages()
  play(edit state, "{key.down}Feed cats.{key.up}{typed}").text()
}

test "a text that's named after a list of counts takes them all" {
  screen = beside_cats("I count ten words and two e's in my neighbor.")
  expect not screen.contains("Solved")
  expect screen.contains("✗ words in B says 10, has  2")
  expect screen.contains("✓ e's in B   says  2, has  2")
}

test "numbers of times that are joined by and are a list, which in my neighbor takes whole" {
  first = `The word "a" appears one time, and the word "b" appears one time in my neighbor.`
  var state = blank_pages()
  solved = play(edit state, "{first}{key.down}a b").text()
  expect solved.contains(`✓ "a" in B says 1, has 1`) and solved.contains(`✓ "b" in B says 1, has 1`)
  expect solved.contains("★ Solved")
  frame = play(edit state, "{key.home}{key.delete}{key.delete}")
  expect paragraphs(state) == [first, "b"]
  expect lit(frame, :red) == ["one time"] and frame.text().contains(`✗ "a" in B says 1, has 0`)
  expect lit(frame, :green) == ["one time"] and frame.text().contains(`✓ "b" in B says 1, has 1`)
}

test "an opinion doesn't take a claim from its subject" {
  screen = beside_cats("My neighbor has eight words in my opinion.")
  expect not screen.contains("Solved") and screen.contains("✗ words in B says 8, has 2")
  expect beside_cats("My neighbor has two words in my opinion.").contains("★ Solved")
}

test "the neighbor's own neighbor is the speaker" {
  screen = beside_cats("My neighbor says its neighbor has eight words.")
  expect screen.contains("✓ words in A says 8, has 8") and screen.contains("★ Solved")
}

test "we are the paragraph, unless another text was named" {
  expect beside_cats("We have four words.").contains("★ Solved")
  expect beside_cats("In this sentence we have seven words.").contains("✓ words says 7, has 7")
}
