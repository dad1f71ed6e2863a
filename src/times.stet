// Finds numbers of times. They're common in ordinary prose, so it takes a quoted word to make one a
// count. From the loosest wording to the strictest:
//
// - After any quoted word, a number of times is a count, as in `"The" is here nine or more times`.
// - After `the word "…"` and its verb, it's known which word is meant, and it can be in a list.
// - If little else comes between those, it's a claim, as in `the word "the" appears nine times`.
import ./clauses
import ./nouns { Count, Noun }
import ./numerals
import ./phrasing { Word, has_any }

// As many as in "nine or more times".
const max_words_before_times = 2

// These leave `the word "the" appears three times` meaning the same.
const fillers: List<Text> = [
  "also", "exactly", "here", "itself", "just", "merely", "now", "only", "precisely", "still",
]

fn is_noun(word: Str) -> Bool { word is "time" | "times" }
fn is_frequency(word: Str) -> Bool { word is "once" | "twice" | "thrice" }

// Finds the first word that's alone in quotation marks, and isn't the sentence's last. A mark with
// a space on just one side belongs to the word on the other, so "and" isn't quoted in
// `"a b" and "c d"`.
pub fn first_quoted(sentence: [Word]) -> Size? {
  for at in 1..sentence.size {
    word = sentence[at - 1]
    is_first = word.span.start == word.gap.char_count()
    before: Str = if is_first { word.gap } else { word.gap.cut(' ').1 else word.gap }
    (after, _) = sentence[at].gap.cut_last(' ')
    if (has_any(before, "\"“") and has_any(after, "\"”"))
        or (has_any(before, "'‘’") and has_any(after, "'’")) {
      return at - 1
    }
  }

  none
}

// Finds the number of times that ends at `at`, if it's a count. Every one after the word at
// `quoted` is, and so is one that says how often a specimen appears. `previous` is the count before
// it.
pub fn count_at(sentence: [Word], at: Size, quoted: Size?, previous: Count?) -> Count? {
  if quoted is some(earlier) and earlier < at {
    return count_in_any_wording(sentence, at, taken: max(earlier, previous?.last else 0))
  }

  if not is_frequency(sentence[at].text) { return count_with_noun(sentence, at) }
  if specimen_that_appears(sentence, at) is none { none } else { Count { first: at, last: at } }
}

// Finds the "three times", "three-time" or "thrice" that ends at `at`. `taken` is the quoted word,
// or else the end of a count since then.
fn count_in_any_wording(sentence: [Word], at: Size, taken: Size) -> Count? {
  word = sentence[at].text
  if is_frequency(word) { return Count { first: at, last: at } }
  if is_noun(word) {
    return nouns.count_of_noun(sentence, at, at) else count_apart_from_noun(sentence, at, taken)
  }

  if not is_noun(try nouns.compound_noun(word)) { return none }
  Count { first: numerals.back_over_numerals(sentence, at), last: at }
}

// Finds `nine or more times` or `"nine" times`, with a number that comes after the word at `taken`.
fn count_apart_from_noun(sentence: [Word], at: Size, taken: Size) -> Count? {
  for end in reverse max(at - 1 - max_words_before_times, taken + 1)..at {
    if end == at - 1 and not sentence[at].follows_closing_quote() { continue }
    if numerals.start_of_any_number(sentence, end) is some(first) {
      return Count { first, last: at }
    }
  }

  none
}

// Finds "three times" in `the word "the" appears three times`, given the position of "times".
pub fn count_with_noun(sentence: [Word], at: Size) -> Count? {
  if noun_at(sentence, at) is none { none } else { nouns.count_of_noun(sentence, at, at) }
}

// Reads a "time" or "times" that says how often a specimen appears.
pub fn noun_at(sentence: [Word], at: Size) -> Noun? {
  word = sentence[at].text
  if not is_noun(word) { return none }
  quoted = try sentence[try specimen_that_appears(sentence, at)].specimen
  Noun { first: at, measure: :occurrences(quoted), is_plural: word == "times" }
}

// Finds the quoted word in `the word "the" appears three times`, given the position of "times".
// Other words may come between, as long as it's all one clause, and this is the first to say how
// often.
fn specimen_that_appears(sentence: [Word], at: Size) -> Size? {
  var has_verb = false
  for earlier in reverse 0..at {
    (word, next) = (sentence[earlier], sentence[earlier + 1])
    if next.gap.has(';') { break }
    if word.specimen is not none {
      return if has_verb { earlier } else { none }
    }

    if is_noun(word.text) or is_frequency(word.text) { break }
    if clauses.ends_clause(word.text) and not numerals.is_numeral(next.text) { break }
    if word.text.starts_with("appear") or word.text.starts_with("occur") { has_verb = true }
  }

  none
}

// Whether the words between a specimen and its count, which runs from `first` to `last`, say just
// that it appears so many times.
pub fn is_worded_as_claim(sentence: [Word], first: Size, last: Size) -> Bool {
  quoted = specimen_that_appears(sentence, last) else return false
  link = sentence[quoted + 1..=first]
  verb = link.find_where(word => word.text is "appears" | "occurs") else return false
  link[0].gap.trim() is "\"" | "”"
    and link[1..].all(word => word.follows_space())
    and is_filler(link[..verb])
    and is_filler(link[verb + 1..link.size - 1])
}

// Whether these words at most say where, as "only in my neighbor" does.
fn is_filler(words: [Word]) -> Bool {
  words.first_where(word => not fillers.has(word.text))?.text is none | some("in")
}
