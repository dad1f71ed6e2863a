import ./samples { passage_of }

fn with_numbers(marked: Str, values: List<Number>) -> Text? {
  after = try renumbered(passage_of(marked), values)
  after.paragraphs[0].text()
}

test "numbers are respelled, and nouns agree with them" {
  expect with_numbers("I have nine words, two z’s and one q.", [21, 1, 2])
    == "I have twenty-one words, one z and two q's."
  expect with_numbers("one word, one s, two s's", [0, 3, 1]) == "zero words, three s's, one s"
}

test "capitals are kept, and so is the spelling of a number that doesn't change" {
  expect with_numbers("Nine words, ONE VOWEL, no q's", [10, 22, 0])
    == "Ten words, TWENTY-TWO VOWELS, no q's"
}

test "a noun keeps its accent" {
  expect with_numbers("two é's, two e\u{301}'s, one s\u{301}", [1, 1, 2])
    == "one é, one e\u{301}, two s\u{301}'s"
}

test "a locked number or noun stays as it is" {
  expect with_numbers("[nine] words", [8]) is none
  expect with_numbers("nine [words]", [1]) is none
  expect with_numbers("nine [words], [two] e's", [8, 2]) == "eight words, two e's"
}

test "a number that would unmake its claim isn't written" {
  expect with_numbers("two a's live here", [1]) is none
}

test "a number that would change what a claim is about isn't written" {
  expect with_numbers("I keep the other two words", [1]) is none
  expect with_numbers("I keep the other two words", [3]) == "I keep the other three words"
}

test "only the last word of a noun takes the plural, so the first may be locked" {
  expect with_numbers("two commas, one [question]  mark, TEN EXCLAMATION MARKS", [1, 2, 1])
    == "one comma, two question  marks, ONE EXCLAMATION MARK"
}
