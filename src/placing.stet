// Finds the words that only say which sentence or paragraph is meant, such as "of this note" in
// "the last sentence of this note".
import ./clauses
import ./numerals
import ./phrasing { Word, word_after, word_before }
import ./pointing

const prepositions: List<Text> = [
  "above", "after", "at", "before", "below", "beside", "following", "from", "in", "inside", "of",
  "on", "preceding", "to", "under", "within",
]

// After "that" or "which", these do a preposition's job.
const verbs: List<Text> = ["begins", "closes", "ends", "follows", "opens", "precedes", "starts"]

// These can lead up to either, as in "the sentence that comes right after".
const fillers: List<Text> = ["directly", "here", "immediately", "just", "next", "right"]
const max_fillers = 3

const determiners: List<Text> = [
  "a", "another", "both", "each", "every", "its", "my", "that", "the", "this",
]

// Returns the last of those words, if they follow the noun at `at`.
pub fn end_after(sentence: [Word], at: Size) -> Size? {
  var end = try name_after(sentence, at)
  loop {
    if name_after(sentence, end) is some(next) {
      end = next
    } else if name_goes_on(sentence, end) {
      end += 1
    } else {
      return end
    }
  }
}

// Finds "this" in "the sentence after this one", given the position of "sentence".
fn name_after(sentence: [Word], at: Size) -> Size? {
  if not is_one_of_several(sentence, at) { return none }
  (link, is_plain) = try link_after(sentence, at)
  if not can_begin_name(sentence, link + 1) or clauses.starts_opinion(sentence, link) {
    return none
  }

  // This leaves out "I took this sentence from my neighbor", which speaks of both.
  says_whose = is_plain and sentence[link].text is "of" | "in"
  if pointing.is_this(sentence, at) and not says_whose { return none }

  // Without a "has" to follow, these may speak of both too: "unlike this sentence, in my neighbor",
  // "I see one sentence in my neighbor" and "I prefer the other paragraph to this one".
  is_set_off = not sentence[at + 1].follows_space()
  before = word_before(sentence, at)
  needs_verb = is_set_off
    or not is_plain
    or before == "one"
    or (sentence[at].text == "paragraph" and pointing.pointers.has(before) and not says_whose)
  if needs_verb and not clauses.leads_to_has(sentence, link + 1, is_set_off) { return none }
  link + 1
}

// "The two sentences of this note" are all of it, and "the paragraph of my neighbor" is that.
fn is_one_of_several(sentence: [Word], at: Size) -> Bool {
  match sentence[at].text {
    "sentence" => true
    "sentences" | "paragraph" | "paragraphs" => {
      is_counted = at > 0 and numerals.ends_number(sentence, at - 1)
      modifier = if is_counted { at - 2 } else { at - 1 }
      (modifier >= 0 and pointing.picks_another(sentence, modifier))
        or (sentence[at].text == "paragraph" and word_after(sentence, at) is "after" | "before")
    }
    else => false
  }
}

// Finds the word that would come just before the other text's name, and says whether only fillers
// lead up to it, unlike "the sentence written in". In "the sentence I wrote has", it's the noun.
fn link_after(sentence: [Word], noun: Size) -> (Size, Bool)? {
  is_relative = sentence.get(noun + 1)?.text is some("that" | "which")
  var is_plain = true
  for at in noun..min(noun + 2 + max_fillers, sentence.size) {
    (word, next) = (sentence[at].text, word_after(sentence, at))
    if next == "i" and sentence.get(at + 3)?.text == "has" { return (at, false) }
    if at == noun { continue }
    if next == "" or clauses.ends_clause(word) { break }
    if prepositions.has(word) or (is_relative and verbs.has(word)) { return (at, is_plain) }
    if fillers.has(word) or (is_relative and word is "that" | "which" | "comes" | "is") { continue }
    if can_begin_name(sentence, at) { break }
    is_plain = false
  }

  none
}

// Whether the name of a text could begin with this word, wherever it is in its clause.
fn can_begin_name(sentence: [Word], at: Size) -> Bool {
  match sentence[at].text {
    "paragraph" => word_after(sentence, at).trim_suffix("'s") is "a" | "b"
    word => determiners.has(word) or pointing.is_i(word) or word is "me" | "mine" | "myself"
  }
}

// A name runs to the next verb, number or name, and takes in one that follows "of" or "in".
fn name_goes_on(sentence: [Word], end: Size) -> Bool {
  (word, next) = (sentence[end].text, word_after(sentence, end))
  if word is "me" | "mine" | "myself" or next is "" | "has" | "have" | "is" | "are" { return false }
  if (word, next) is ("this" | "that" | "other", "one") | ("paragraph", "a") { return true }
  if can_begin_name(sentence, end + 1) { return word is "of" | "in" }
  not numerals.ends_number(sentence, end + 1) and not clauses.ends_clause(next)
}
