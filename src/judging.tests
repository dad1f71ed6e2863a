// Returns what each claim states, and what the right number is.
fn judged(first: Str, second: Str = "") -> List<(Int, Int)> {
  judge([first.char_list(), second.char_list()]).verdicts
    .map(verdict => (verdict.said.stated, verdict.actual))
}

test "correcting a number changes what it counts" {
  expect judged("This note has nine words and four e's,") == [(9, 8), (4, 3)]
  expect judged("This note has eight words and three e's,") == [(8, 8), (3, 5)]
  expect judged("This note has eight words and five e's,") == [(8, 8), (5, 4)]
}

test "two paragraphs can count each other" {
  expect judged("My neighbor has two words and I have ten words.", "My neighbor has one word.")
    == [(2, 5), (10, 10), (1, 10)]
  expect judged("The other paragraph has five words.") == [(5, 0)]
}

test "a sentence counts only itself" {
  expect judged("This sentence has five words. This sentence also has five words. I have no words.")
    == [(5, 5), (5, 6), (0, 15)]
}

// Lee Sallows published this in 1984, so its counts don't come from this program.
test "a famous pangram is true in all 26 claims" {
  pangram = "This pangram contains four as, one b, two cs, one d, thirty es, six fs, five gs, "
    + "seven hs, eleven is, one j, one k, two ls, two ms, eighteen ns, fifteen os, two ps, one q, "
    + "five rs, twenty-seven ss, eighteen ts, two us, seven vs, eight ws, two xs, three ys, & one z."
  results = judged(pangram.replace("s,", "'s,"))
  expect results.size == 26 and results.all(((stated, actual)) => stated == actual)
}

test "a word is counted in the text that's named, with its own quotation" {
  expect judged(
    `The word "the" appears one time. The word "the" appears one time in this sentence. The word "the" appears one time in my neighbor.`,
    `The word "time" appears one time.`,
  ) == [(1, 6), (1, 2), (1, 1), (1, 2)]
}
