// Spots the counts in a sentence, whether or not they can be checked. A count is a number, in words
// or digits, and after it a noun that says what it counts.
import ./clauses
import ./counting { Letter, Measure, Span }
import ./numerals
import ./phrasing { Word, ends_phrase, word_after, word_before }

// The positions, in its sentence, of a count's first word and its last.
data Count { first: Size, last: Size }

// `first` is the position of its first word, as it may have two.
pub data Noun { first: Size, measure: Measure, is_plural: Bool }

// After one of these, a number is a date or an age, as in "in 1984 I, too, wrote".
const time_words: List<Text> = ["after", "at", "before", "by", "in", "since", "until"]

// As many as in "nine or more times".
const max_words_before_times = 2

// Returns where each count is in the paragraph, in order.
pub fn find_counts(sentences: [List<Word>]) -> List<Span> {
  sentences.flat_map(sentence => counts_in(sentence, phrasing.first_quoted(sentence)).map(count => {
    Span { start: sentence[count.first].span.start, end: sentence[count.last].span.end }
  }))
}

// Whatever says how many times is a count too, if it comes after the word at `quoted`.
fn counts_in(sentence: [Word], quoted: Size?) -> List<Count> {
  var found = List<Count>()
  for at, word in sentence {
    if count_with_noun(sentence, at) is some(count) {
      found.push(count)
    } else if compound_noun(word.text) is some(noun) and read_noun(noun) is not none {
      found.push(Count { first: numerals.back_over_numerals(sentence, at), last: at })
    } else if is_frequency(word.text) and specimen_that_appears(sentence, at) is not none {
      found.push(Count { first: at, last: at })
    } else if quoted is some(earlier)
        and earlier < at
        and how_often(sentence, at, taken: max(earlier, found.last()?.last else 0)) is some(count) {
      found.push(count)
    }
  }

  found
}

// Finds the "three times", "three-time" or "thrice" that ends at `at`. `taken` is the quoted word,
// or else the end of a count since then.
fn how_often(sentence: [Word], at: Size, taken: Size) -> Count? {
  word = sentence[at].text
  if is_frequency(word) { return Count { first: at, last: at } }
  if word is "time" | "times" {
    return count_of_noun(sentence, at, at) else loose_times(sentence, at, taken)
  }

  if compound_noun(word) is not some("time" | "times") { return none }
  Count { first: numerals.back_over_numerals(sentence, at), last: at }
}

// Finds `nine or more times` or `"nine" times`, with a number that comes after the word at `taken`.
fn loose_times(sentence: [Word], at: Size, taken: Size) -> Count? {
  for end in reverse max(at - 1 - max_words_before_times, taken + 1)..at {
    if end == at - 1 and not sentence[at].follows_closing_quote() { continue }
    if numerals.start_of_any_number(sentence, end) is some(first) {
      return Count { first, last: at }
    }
  }

  none
}

pub fn ends_count(sentence: [Word], at: Size) -> Bool { count_with_noun(sentence, at) is not none }

// Finds the count whose noun ends at `at`.
fn count_with_noun(sentence: [Word], at: Size) -> Count? {
  noun_start = if is_bare_plural(sentence[at].text) {
    at
  } else {
    (try noun_at(sentence, at)).first
  }

  count_of_noun(sentence, noun_start, at)
}

// The noun runs from `noun_start` to `at`. It may be quoted, as in `four "e"s`, or come after
// "single".
fn count_of_noun(sentence: [Word], noun_start: Size, at: Size) -> Count? {
  word = sentence[at].text
  opening = sentence[noun_start]
  if not opening.gap.has(' ') or not opening.follows_space_or_quote() { return none }
  if is_lookalike(sentence, at) { return none }

  first = try numerals.start_before_noun(sentence, noun_start)
  if word == "i" and time_words.has(word_before(sentence, first)) { return none }
  Count { first, last: if has_split_ending(sentence, at) { at + 1 } else { at } }
}

// Whether a quotation mark parts this noun from its plural ending, as in `"e"s`.
pub fn has_split_ending(sentence: [Word], at: Size) -> Bool {
  sentence.get(at + 1) is some(next) and next.text == "s" and next.follows_only_quotes()
}

// Returns the noun of a word that has its number in it, such as "nine-word" or "9-letter-long".
fn compound_noun(word: Str) -> Str? {
  (number, some(noun)) = word.trim_suffix("-long").cut_last('-') else return none
  if number == "no" or numerals.is_numeral(number) { noun } else { none }
}

fn is_frequency(word: Str) -> Bool { word is "once" | "twice" | "thrice" }

// Returns, for each word, where the list that it's in starts, or else its own position. A list is
// counts that are joined only by commas and "and". What's a count only for coming after a quoted
// word is left out, so that it can't draw a claim to another text.
pub fn list_starts(sentence: [Word]) -> List<Size> {
  var starts = List.filled_by(sentence.size, at => Size(at)), previous_end: Size? = none
  for count in counts_in(sentence, quoted: none) {
    if previous_end is some(end) and next_in_list(sentence, end) == count.first {
      for at in end + 1..=count.first { starts[at] = starts[end] }
    }

    for at in count.first + 1..=count.last { starts[at] = starts[count.first] }
    previous_end = count.last
  }

  starts
}

// Returns the first word of each count, apart from those that `list_starts` leaves out.
pub fn count_starts(sentence: [Word]) -> List<Size> {
  counts_in(sentence, quoted: none).map(count => count.first)
}

// Returns where a list's next item would start, if the one before it ends at `end`.
pub fn next_in_list(sentence: [Word], end: Size) -> Size? {
  next = if sentence.get(end + 1)?.text == "and" { end + 2 } else { end + 1 }
  link = try sentence.slice(end + 1, next + 1)
  if link.all(word => word.follows_space() or word.follows_comma()) { next } else { none }
}

// Whether the count whose noun is at `at` goes on to say what it's in.
pub fn says_where(sentence: [Word], at: Size) -> Bool {
  word_after(sentence, at) == "in" and not clauses.starts_opinion(sentence, at + 1)
}

// Finds the last word of "nine letters in its longest word", given the position of "letters".
pub fn word_that_holds(sentence: [Word], at: Size) -> Size? {
  if not says_where(sentence, at) { return none }
  for later in at + 2..min(at + 2 + clauses.max_phrase_words, sentence.size) {
    if not sentence[later].follows_space() or sentence[later].text == "and" { break }
    if clauses.ends_clause(sentence[later].text) and sentence.get(later + 3)?.specimen is not none {
      break
    }

    if sentence[later].text == "word" or implies_word(sentence, later) { return later }
  }

  none
}

// Whether this is a "longest" or a "shortest" that has "word" left out, as in "my shortest" and
// "the longest has".
pub fn implies_word(sentence: [Word], at: Size) -> Bool {
  if sentence[at].text is not "longest" | "shortest" { return false }
  owner = word_before(sentence, at)
  match word_after(sentence, at).trim_suffix("'s") {
    "word" | "words" | "sentence" | "sentences" | "paragraph" | "paragraphs" => false
    "has" | "is" => true
    else => owner is "my" | "its" or owner.ends_with("'s")
  }
}

// A letter's plural with no apostrophe, such as "es". Those that are words as well are left out.
fn is_bare_plural(word: Str) -> Bool {
  word.bytes is ['a'..='z', 's'] and word is not "as" | "is" | "ms" | "us" | "vs"
}

// Reads the noun that ends with this word.
pub fn noun_at(sentence: [Word], at: Size) -> Noun? {
  word = sentence[at].text
  if word is "time" | "times" {
    quoted = try sentence[try specimen_that_appears(sentence, at)].specimen
    return Noun { first: at, measure: :occurrences(quoted), is_plural: word == "times" }
  }

  if word is not "mark" | "marks" {
    return read_noun(word).map(((measure, is_plural)) => Noun { first: at, measure, is_plural })
  }

  measure: Measure = match word_before(sentence, at) {
    "question" => :punctuation(:question_mark)
    "exclamation" => :punctuation(:exclamation_mark)
    else => return none
  }

  Noun { first: at - 1, measure, is_plural: word == "marks" }
}

// Finds the quoted word in `the word "the" appears three times`, given the position of "times".
// Other words may come between, as long as it's all one clause, and this is the first to say how
// often.
pub fn specimen_that_appears(sentence: [Word], at: Size) -> Size? {
  var has_verb = false
  for earlier in reverse 0..at {
    (word, next) = (sentence[earlier], sentence[earlier + 1])
    if next.gap.has(';') { break }
    if word.specimen is not none {
      return if has_verb { earlier } else { none }
    }

    if word.text is "time" | "times" or is_frequency(word.text) { break }
    if clauses.ends_clause(word.text) and not numerals.is_numeral(next.text) { break }
    if word.text.starts_with("appear") or word.text.starts_with("occur") { has_verb = true }
  }

  none
}

// Returns what a noun of one word counts, and whether it's plural.
fn read_noun(noun: Str) -> (Measure, Bool)? {
  if Letter.of(Char(try noun.get(0))) is some(letter) and noun[1..] is "" | "'s" {
    return (:letter(letter), noun.size > 1)
  }

  measure: Measure = match noun.trim_suffix("s") {
    "word" => :words
    "letter" => :letters
    "vowel" => :vowels
    "consonant" => :consonants
    "comma" => :punctuation(:comma)
    "period" => :punctuation(:period)
    "apostrophe" => :punctuation(:apostrophe)
    "hyphen" => :punctuation(:hyphen)
    "space" => :spaces
    "character" => :characters
    "sentence" => :sentences
    else => return none
  }

  (measure, noun.ends_with("s"))
}

// Whether the next word is the name of a letter, which may be in quotation marks.
pub fn precedes_letter(sentence: [Word], at: Size) -> Bool {
  next = sentence.get(at + 1) else return false
  next.follows_space_or_quote()
    and (read_noun(next.text) is some((:letter(_), _)) or is_bare_plural(next.text))
    and not is_lookalike(sentence, at + 1)
}

// Whether this word is spelled like a letter but isn't one, as in "the one I like" and "one p.m."
pub fn is_lookalike(sentence: [Word], at: Size) -> Bool {
  word = sentence[at].text
  (word is "a" | "i" and not ends_phrase(sentence, at))
    or (word.size == 1
      and sentence.get(at + 1) is some(next)
      and next.gap == "."
      and next.text.size == 1)
}
