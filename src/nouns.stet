// Reads the nouns that say what's counted, and finds the count that each one ends. "Times" has
// rules of its own, which are in times.stet.
import ./counting { Letter, Measure }
import ./numerals
import ./phrasing { Word, ends_phrase, word_before }

// The positions, in its sentence, of a count's first word and its last.
pub data Count { first: Size, last: Size }

// `first` is the position of its first word, as it may have two.
pub data Noun { first: Size, measure: Measure, is_plural: Bool }

// After one of these, a number is a date or an age, as in "in 1984 I, too, wrote".
const date_words: List<Text> = ["after", "at", "before", "by", "in", "since", "until"]

// Reads the noun that ends with this word.
pub fn noun_at(sentence: [Word], at: Size) -> Noun? {
  word = sentence[at].text
  if word is not "mark" | "marks" {
    return read_noun(word).map(((measure, is_plural)) => Noun { first: at, measure, is_plural })
  }

  measure: Measure = match word_before(sentence, at) {
    "question" => :punctuation(:question_mark)
    "exclamation" => :punctuation(:exclamation_mark)
    else => return none
  }

  Noun { first: at - 1, measure, is_plural: word == "marks" }
}

// Returns what a noun of one word counts, and whether it's plural.
fn read_noun(noun: Str) -> (Measure, Bool)? {
  if Letter.of(Char(try noun.get(0))) is some(letter) and noun[1..] is "" | "'s" {
    return (:letter(letter), noun.size > 1)
  }

  measure: Measure = match noun.trim_suffix("s") {
    "word" => :words
    "letter" => :letters
    "vowel" => :vowels
    "consonant" => :consonants
    "comma" => :punctuation(:comma)
    "period" => :punctuation(:period)
    "apostrophe" => :punctuation(:apostrophe)
    "hyphen" => :punctuation(:hyphen)
    "space" => :spaces
    "character" => :characters
    "sentence" => :sentences
    else => return none
  }

  (measure, noun.ends_with("s"))
}

// Finds the count whose noun ends at `at`.
pub fn count_with_noun(sentence: [Word], at: Size) -> Count? {
  noun_start = if is_bare_plural(sentence[at].text) {
    at
  } else {
    (try noun_at(sentence, at)).first
  }

  count_of_noun(sentence, noun_start, at)
}

// The noun runs from `noun_start` to `at`. It may be quoted, as in `four "e"s`, or come after
// "single".
pub fn count_of_noun(sentence: [Word], noun_start: Size, at: Size) -> Count? {
  word = sentence[at].text
  opening = sentence[noun_start]
  if not opening.gap.has(' ') or not opening.follows_space_or_quote() { return none }
  if is_lookalike(sentence, at) { return none }

  first = try numerals.start_before_noun(sentence, noun_start)
  if word == "i" and date_words.has(word_before(sentence, first)) { return none }
  Count { first, last: if has_split_ending(sentence, at) { at + 1 } else { at } }
}

// Finds a count such as "nine-word".
pub fn count_in_one_word(sentence: [Word], at: Size) -> Count? {
  if read_noun(try compound_noun(sentence[at].text)) is none { return none }
  Count { first: numerals.back_over_numerals(sentence, at), last: at }
}

// Returns the noun of a word that has its number in it, such as "nine-word" or "9-letter-long".
pub fn compound_noun(word: Str) -> Str? {
  (number, some(noun)) = word.trim_suffix("-long").cut_last('-') else return none
  if number == "no" or numerals.is_numeral(number) { noun } else { none }
}

// Whether a quotation mark parts this noun from its plural ending, as in `"e"s`.
pub fn has_split_ending(sentence: [Word], at: Size) -> Bool {
  sentence.get(at + 1) is some(next) and next.text == "s" and next.follows_only_quotes()
}

// A letter's plural with no apostrophe, such as "es". Those that are words as well are left out.
fn is_bare_plural(word: Str) -> Bool {
  word.bytes is ['a'..='z', 's'] and word is not "as" | "is" | "ms" | "us" | "vs"
}

// Whether the next word is the name of a letter, which may be in quotation marks.
pub fn precedes_letter(sentence: [Word], at: Size) -> Bool {
  next = sentence.get(at + 1) else return false
  next.follows_space_or_quote()
    and (read_noun(next.text) is some((:letter(_), _)) or is_bare_plural(next.text))
    and not is_lookalike(sentence, at + 1)
}

// Whether this word is spelled like a letter but isn't one, as in "the one I like" and "one p.m."
pub fn is_lookalike(sentence: [Word], at: Size) -> Bool {
  word = sentence[at].text
  (word is "a" | "i" and not ends_phrase(sentence, at))
    or (word.size == 1
      and sentence.get(at + 1) is some(next)
      and next.gap == "."
      and next.text.size == 1)
}
