// Adds a count that can't be checked to a passage that's solved, or one hint away from it.
import ./app { App }
import ./editor { Editor }
import ./model
import ./playing { blank_pages }
import ./samples { passage_of }

const nouns: List<Text> = [
  "words", "word", "letters", "letter", "vowels", "vowel", "consonants", "consonant", "e's", "Z’s",
  "ts", "q", "a", "i", "commas", "period", "apostrophes", "hyphen", "question marks",
  "exclamation mark", "spaces", "characters", "sentence",
]

// No count can be checked in place of the #.
const settings: List<Text> = [
  "I have more than #",
  "I have # or so",
  "I don't have #",
  "I have two to #",
  "I have two–#",
  "The third sentence has #",
  "My first word has #",
]

// No count can be checked with one of these as its number. The # is a few digits.
const odd_numbers: List<Text> = [
  "#", "#,000", "#.5", "1-#", "# hundred", "٣", "a dozen", "four score", "one billion",
  "five twenty", "one-hundred-and-five", "a single",
]

fn pick(choices: [Text], at: u8) -> Str { choices[at % choices.size] }

// Paragraph A speaks only of B, so whatever is added to it leaves its claim as it was.
fn two_pages(first: Str) -> App {
  var state = blank_pages()
  state.editor() = Editor(passage_of(first, "Feed cats."))
  state
}

fn is_offered_hint(first: Str) -> Bool {
  var state = two_pages(first)
  state.find_hint() catch _ {}
  state.editor().hint is not none
}

test "no count that can't be checked leaves a passage solved, or gets it a hint" (
  number: u16,
  picks: (u8, u8),
  is_spelled: Bool,
) {
  lead_in = if is_spelled {
    pick(settings, picks.0).replace("#", "{model.spell(number)} #")
  } else {
    "I have {pick(odd_numbers, picks.0).replace("#", "{number}")} #"
  }

  added = lead_in.replace("#", pick(nouns, picks.1))
  expect not two_pages("My neighbor has two words. {added}.").is_solved(:two_pages)
  expect not is_offered_hint("{added}. My neighbor has ten words.")
}

test "any number of times after a quoted word is noticed, with up to two words before its noun" (
  number: u16,
  picks: (u8, u8, u8, u8),
  between: List<u8>,
) {
  lead_in = pick([`The word "cat" appears`, `"Cat" is there`, "I typed 'so', about"], picks.0)
  written = pick([model.spell(number), "{number}", "{number},000", "a dozen", "a single"], picks.1)
  quoted = pick(["#", `"#"`, "'#'", "“#”", "‘#,’"], picks.2).replace("#", written)
  fillers: List<Text> = [
    "or",
    "more",
    "separate",
    "and",
    "in",
    "a",
    "(long)",
    `"odd"`,
    "say,",
    "well-spaced",
  ]
  words = between.first_items(2).map(at => "{pick(fillers, at)} ").join("")
  added = "{lead_in} {quoted} {words}{pick(["times", "time", "TIMES"], picks.3)}"

  // It's either a claim, or else it stops the search.
  found = two_pages("My neighbor has two words. {added}.").editor().passage
  expect found.verdicts.size + found.unchecked.size > 1
  if found.verdicts.size == 1 {
    expect not is_offered_hint("{added}. My neighbor has ten words.")
  }
}

test "what only looks like a count stands in the way of neither" {
  added = each(
    "",
    "It's the one I like",
    "In 1984 I wrote",
    "In 1984 I, too, wrote",
    "At one p.m",
    "At 5 a.m",
    "I have ten cats",
    "I have 9 syllables",
    "That one is",
    "Give five a chance",
    "I score words",
    "The 1st word",
    "Take nine, words fail me",
    "No, I said",
  )
  expect two_pages("My neighbor has two words. {added}.").is_solved(:two_pages)
  expect is_offered_hint("{added}. My neighbor has ten words.")
}
