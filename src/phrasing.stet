// Cuts a paragraph into sentences of words, each with the punctuation that comes before it.
import ./counting { Span }

// `text` is in lower case, with no accents. `gap` is what's between it and the word before.
// A specimen is the quoted word in `the word "not"`. Its `text` is empty, so that no rule of
// reading can take it for what it says, and `specimen` has its spelling.
pub data Word { span: Span, text: Text, gap: Text, specimen: Text? = none }

pub fn Word.follows_space(self) -> Bool { @gap.is_blank() }
pub fn Word.follows_comma(self) -> Bool { @gap.trim() == "," }

pub fn Word.follows_space_or_quote(self) -> Bool {
  @gap.trim_start() is "" | "\"" | "'" | "“" | "‘" | "’"
}

pub fn Word.follows_only_quotes(self) -> Bool {
  @gap.char_list().all(char => char is '"' | '\'' | '”' | '’')
}

pub fn Word.follows_closing_quote(self) -> Bool { has_any(@gap, "\"”'’") }

pub fn Word.follows_dash(self) -> Bool {
  @gap.char_list().any(char => char is '-' | '\u{2010}'..='\u{2015}' | '\u{2212}' | '/')
}

pub const conjunctions: List<Text> = ["and", "as", "but", "though", "whereas", "while", "yet"]

// These start a clause of its own, as in `the word "cat" appears when I knock three times`. "As" is
// left out, for "as many as three times".
pub const clause_words: List<Text> = [
  "and", "because", "but", "if", "so", "though", "when", "whereas", "while", "yet",
]

const adverbs: List<Text> = ["also", "altogether", "here", "now", "overall", "still", "then"]

// As many as in "the other paragraph's longest word".
pub const max_phrase_words = 5

// Returns the words of each of `counting.sentences`.
pub fn sentences(text: [Char]) -> List<List<Word>> {
  var found = List<List<Word>>(), sentence = List<Word>(), previous_end = 0
  for span in counting.words(text) {
    gap = text[previous_end..span.start]
    if counting.ends_sentence(gap) and not sentence.is_empty() {
      found.push(replace(edit sentence, []))
    }

    written = text[span.start..span.end]
    sentence.push(
      if is_specimen(sentence, gap, text[span.end..]) {
        Word { span, text: "", gap: Text.from_chars(gap), specimen: counting.spelling(written) }
      } else {
        unmarked = written.filter(char => not counting.is_mark(char))
        Word {
          span,
          text: Text.from_chars(unmarked.map(counting.plain)),
          gap: Text.from_chars(gap),
        }
      }
    )

    previous_end = span.end
  }

  if not sentence.is_empty() { found.push(sentence) }
  found
}

// `gap` is what's between the earlier words and this one, and `rest` is all that follows it.
fn is_specimen(earlier: [Word], gap: [Char], rest: [Char]) -> Bool {
  gap.last() is some('"' | '“')
    and rest.first() is some('"' | '”')
    and gap[..gap.size - 1].all(char => char == ' ')
    and earlier is [.., article, noun]
    and article.text == "the"
    and noun.text == "word"
    and noun.follows_space()
}

// Finds the first word that's alone in quotation marks, and isn't the sentence's last. A mark with
// a space on just one side belongs to the word on the other, so "and" isn't quoted in
// `"a b" and "c d"`.
pub fn first_quoted(sentence: [Word]) -> Size? {
  for at in 1..sentence.size {
    word = sentence[at - 1]
    is_first = word.span.start == word.gap.char_count()
    before: Str = if is_first { word.gap } else { word.gap.cut(' ').1 else word.gap }
    (after, _) = sentence[at].gap.cut_last(' ')
    if (has_any(before, "\"“") and has_any(after, "\"”"))
        or (has_any(before, "'‘’") and has_any(after, "'’")) {
      return at - 1
    }
  }

  none
}

fn has_any(gap: Str, marks: Str) -> Bool { gap.chars.any(char => marks.chars.has(char)) }

// Whether a phrase ends with this word, as one never does with the words "a" and "I".
pub fn ends_phrase(sentence: [Word], at: Size) -> Bool {
  word_after(sentence, at) is "" | "and" | "as" | "but" | "here" | "in" | "or" | "plus" | "too"
    | "whereas" | "with" | "yet"
}

// Whether "in my opinion" starts here, or "in my very humble opinion".
pub fn starts_opinion(sentence: [Word], at: Size) -> Bool {
  if sentence[at].text != "in" or word_after(sentence, at) != "my" { return false }
  for before in at + 1..at + 4 {
    next = word_after(sentence, before)
    if next == "" or conjunctions.has(next) { break }
    if next == "opinion" { return true }
  }

  false
}

// Whether this word comes after a semicolon or a word that starts a clause, with at most a comma
// and an adverb between, as in "but now I".
pub fn follows_conjunction(sentence: [Word], at: Size) -> Bool {
  start = if adverbs.has(word_before(sentence, at)) { at - 1 } else { at }
  word = sentence[start]
  if word.gap.has(';') { return true }
  if start == 0 or not (word.follows_space() or word.follows_comma()) { return false }
  before = sentence[start - 1].text
  clause_words.has(before) or before is "although" | "since"
}

// Whether the name that starts here is the subject of "has", as in "my shy neighbor has". If
// it's in a phrase that `is_set_off`, punctuation may end it.
pub fn leads_to_has(sentence: [Word], at: Size, is_set_off: Bool = false) -> Bool {
  for word in sentence[at + 1..].first_items(max_phrase_words) {
    if word.text is "has" | "holds" | "contains" { return is_set_off or word.follows_space() }
    if not word.follows_space() or clause_words.has(word.text) or word.text is "that" | "which" {
      break
    }
  }

  false
}

// Returns the next word, or "" if punctuation or the sentence's end comes first.
pub fn word_after(sentence: [Word], at: Size) -> Str {
  if sentence.get(at + 1) is some(next) and next.follows_space() { next.text } else { "" }
}

// Returns the word before, or "" if punctuation or the sentence's start comes first.
pub fn word_before(sentence: [Word], at: Size) -> Str {
  if at > 0 and sentence[at].follows_space() { sentence[at - 1].text } else { "" }
}
