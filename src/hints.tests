import ./model
import ./samples { passage_of }

fn hint_for(first: Str, second: Str = "") -> Text? {
  :found(hint) = search(passage_of(first, second), 5_000_000) else return none
  "{hint.paragraphs[0].text()} {hint.paragraphs[1].text()}".trim()
}

test "it finds numbers that settle each other" {
  expect hint_for("This sentence has ten letters.") == "This sentence has thirty-one letters."
  expect hint_for("I have one e and nine hundred words.") == "I have four e's and seven words."
  expect hint_for("My neighbor has two letters.", "My neighbor has two words and two y's.")
    is not none
}

test "a number brings its own hyphen, and a plural its apostrophe" {
  expect hint_for("I have ten letters and ten hyphens.")
    == "I have thirty-four letters and one hyphen."
  expect hint_for("I have one e and no apostrophes.") == "I have four e's and one apostrophe."
}

test "spaces and sentences are counted as they're written, in a claim and around it" {
  expect hint_for("  Ten   spaces ") == "Three   spaces"
  expect hint_for("Ten sentences. Ten sentences.Ten spaces")
    == "Two sentences. Two sentences.Four spaces"
  expect hint_for("This holds two sentences.") == "This holds one sentence."
}

test "the shortest word may be a number, or in another text, or nowhere" {
  expect hint_for("Shortest word: nine letters.") == "Shortest word: four letters."
  expect hint_for("Neighbor's shortest word: ten letters.", "Nine words")
    == "Neighbor's shortest word: three letters. Two words"
  expect hint_for("My neighbor's shortest has ten letters.", "Hello")
    == "My neighbor's shortest has five letters. Hello"
  expect hint_for("My neighbor's shortest has ten letters.", "101")
    == "My neighbor's shortest has zero letters. 101"
}

test "a number or a noun may be the word that's counted, and the quotation stays as it is" {
  expect hint_for(`The word "ten" appears ten times.`) == `The word "ten" appears one time.`
  expect hint_for(`The word "times" appears ten times, and I have no commas.`)
    == `The word "times" appears two times, and I have one comma.`
  expect hint_for(`The word "one" appears ten times, and I have no commas.`)
    == `The word "one" appears two times, and I have one comma.`
}

test "both words of a noun are counted" {
  expect hint_for("My longest word has ten letters. I have ten exclamation marks.")
    == "My longest word has eleven letters. I have zero exclamation marks."
}

test "the spec's note has no nearby answer until its wording changes" {
  expect search(passage_of("This note has nine words and four e's,"), 5_000_000) is :nothing_nearby
  expect hint_for("This memo here has nine words and four e's,")
    == "This memo here has nine words and seven e's,"
}

test "a locked number is kept, even if it's the one that's wrong" {
  expect hint_for("I have [nine] words.") is none
  expect hint_for("This sentence has [thirty-three] letters.")
    == "This sentence has thirty-three letters."
}

test "an answer whose spelling would unmake a claim is passed over" {
  expect search(passage_of("Two a's live here."), 5_000_000) is :nothing_nearby
}

test "an answer whose spelling would turn a claim on another text is passed over" {
  expect search(passage_of("I keep the other two z's.", "z"), 5_000_000) is :nothing_nearby
  expect hint_for("I keep the same two z's.", "z") == "I keep the same one z. z"
}

test "it gives up at its limit, even though there's an answer" {
  expect search(passage_of("This sentence has ten letters."), 1800) is :gave_up
  expect search(passage_of("one word, ".repeat(600)), usual_steps) is :gave_up
}

// Each has a # for its number and a ~ for its plural ending.
const counts: List<Text> = [
  "# word~",
  "# letter~",
  "# vowel~",
  "# consonant~",
  "# e'~",
  "# t'~",
  "# z'~",
  "# comma~",
  "# period~",
  "# apostrophe~",
  "# hyphen~",
  "#  question mark~",
  "# exclamation mark~",
  "# space~",
  "# character~",
  "# sentence~",
  "# letter~ in the longest word",
  "# letter~ in its longest word",
  "# letter~ in the shortest word",
  `the word "one" appears # time~`,
  `the word "two" appears # time~`,
  `the word "times" appears # time~`,
  `the word "e's" appears # time~`,
]

// Each has a # for what's counted in the text that it names.
const frames: List<Text> = [
  "I have #.",
  "My neighbor has #.",
  "This sentence has #.",
  "In me: #.",
  "In my neighbor: #.",
  "In this sentence: #.",
  "In the other paragraph: #.",
]

fn with_number(sentence: Str, value: Int) -> Text {
  spelled = sentence.replace("#", model.spell(value))
  if value == 1 { spelled.replace("'~", "").replace("~", "") } else { spelled.replace("~", "s") }
}

// Returns a passage with the two claims, in one paragraph or in two.
fn pair_with(sentences: [Text; 2], is_split: Bool, first: Int, second: Int) -> Passage {
  (one, other) = (with_number(sentences[0], first), with_number(sentences[1], second))
  if is_split { passage_of(one, other) } else { passage_of("{one} {other}") }
}

// This model writes out the numbers, and knows nothing of the search's sums.
fn expect_hint_if_nearby(sentences: [Text; 2], is_split: Bool) {
  start = pair_with(sentences, is_split, 7, 7)
  expect start.verdicts.size == 2
  outcome = search(start, 5_000_000)
  if outcome is :found(hint) {
    values = hint.verdicts.map(verdict => verdict.said.stated)
    written = pair_with(sentences, is_split, values[0], values[1])
    expect hint == written and written.is_settled() and values.size == 2
    return
  }

  expect outcome is :nothing_nearby
  (one, other) = (start.verdicts[0].actual, start.verdicts[1].actual)
  for first in max(one - 20, 0)..=one + 20 {
    for second in max(other - 20, 0)..=other + 20 {
      expect not pair_with(sentences, is_split, first, second).is_settled()
    }
  }
}

test "with two claims of any kind, it finds a hint whenever one is nearby" (picks: [u8; 3]) {
  set_time_limit(120s)
  second = frames[picks[0] % frames.size].replace("#", counts[picks[1] % counts.size])
  for frame in frames {
    first = frame.replace("#", counts[picks[2] % counts.size])
    for is_split in [false, true] { expect_hint_if_nearby([first, second], is_split) }
  }
}
