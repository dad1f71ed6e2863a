// The words that point to a text, and where a name that's made of them starts.
import ./clauses
import ./numbers
import ./phrasing { Word, word_before }

// These point away from the sentence or the paragraph that they're in.
pub const pointers: List<Text> = [
  "above", "another", "both", "each", "earlier", "every", "following", "later", "neighboring",
  "neighbouring", "next", "other", "preceding", "previous", "prior", "that",
]

// These pick out one of several. So does any regular ordinal, such as "fourth".
const places: List<Text> = [
  "closing", "eighth", "fifth", "final", "first", "last", "longest", "middle", "ninth", "opening",
  "second", "shortest", "third", "twelfth",
]

// As many as come before "first" in "the other paragraph's first sentence".
const max_modifiers = 2

pub fn is_place(word: Str) -> Bool {
  (whole, ending) = word.cut_last('-')
  last = ending else whole
  places.has(last)
    or last.ends_with("tieth")
    or (last.strip_suffix("th") is some(number) and numbers.is_number_word(number))
}

pub fn is_i(word: Str) -> Bool { word is "i" | "i'm" | "i've" | "i'd" | "i'll" }

pub fn is_neighbor(word: Str) -> Bool {
  (word.strip_prefix("neighbor") else word.strip_prefix("neighbour"))
    is some("" | "'s" | "s" | "ing")
}

pub fn is_text(word: Str) -> Bool {
  word is "neighbor" | "neighbour" | "note" | "paragraph" | "passage" | "sentence" | "text"
}

// Whether this word picks out some other text, as in "the third sentence" but not "this third
// sentence".
pub fn picks_another(sentence: [Word], at: Size) -> Bool {
  word = sentence[at].text
  pointers.has(word) or (is_place(word) and word_before(sentence, at) != "this")
}

pub fn is_this(sentence: [Word], at: Size) -> Bool {
  sentence[name_start(sentence, at)].text == "this"
}

// Whether a name starts here that ends in such a noun, as "its shy neighbor" does.
pub fn leads_to(sentence: [Word], at: Size, is_noun: fn(Str) -> Bool) -> Bool {
  any later in at + 1..min(at + 2 + max_modifiers, sentence.size) {
    is_noun(sentence[later].text) and determiner_of(sentence, later) == at
  }
}

// Finds the first word of the name that this word is in.
pub fn name_start(sentence: [Word], at: Size) -> Size {
  word = sentence[at].text
  if word is "this" | "my" | "me" or is_i(word) { return at }
  if word == "sentence" and word_before(sentence, at) == "a" { return at - 1 }
  determiner_of(sentence, at) else at
}

// Finds the first word of "my shy neighbor", given the position of its last.
pub fn determiner_of(sentence: [Word], at: Size) -> Size? {
  for later in reverse max(at - max_modifiers, 0)..=at {
    match word_before(sentence, later) {
      "the" | "my" | "its" | "this" => return later - 1
      other => if other == "" or clauses.joins_equals(other) { return none }
    }
  }

  none
}
