// Cuts a paragraph into sentences of words, each with the punctuation that comes before it.
import ./counting { Span }

// `text` is in lower case, with no accents. `gap` is what's between it and the word before.
// A specimen is the quoted word in `the word "not"`. Its `text` is empty, so that no rule of
// reading can take it for what it says, and `specimen` has its spelling.
pub data Word { span: Span, text: Text, gap: Text, specimen: Text? = none }

pub fn Word.follows_space(self) -> Bool { @gap.is_blank() }
pub fn Word.follows_comma(self) -> Bool { @gap.trim() == "," }

pub fn Word.follows_space_or_quote(self) -> Bool {
  @gap.trim_start() is "" | "\"" | "'" | "“" | "‘" | "’"
}

pub fn Word.follows_only_quotes(self) -> Bool {
  @gap.char_list().all(char => char is '"' | '\'' | '”' | '’')
}

pub fn Word.follows_closing_quote(self) -> Bool { has_any(@gap, "\"”'’") }

pub fn Word.follows_dash(self) -> Bool {
  @gap.char_list().any(char => char is '-' | '\u{2010}'..='\u{2015}' | '\u{2212}' | '/')
}

// Returns the words of each of `counting.sentences`.
pub fn sentences(text: [Char]) -> List<List<Word>> {
  var found = List<List<Word>>(), sentence = List<Word>(), previous_end = 0
  for span in counting.words(text) {
    gap = text[previous_end..span.start]
    if counting.ends_sentence(gap) and not sentence.is_empty() {
      found.push(replace(edit sentence, []))
    }

    written = text[span.start..span.end]
    sentence.push(
      if is_specimen(sentence, gap, text[span.end..]) {
        Word { span, text: "", gap: Text.from_chars(gap), specimen: counting.spelling(written) }
      } else {
        unmarked = written.filter(char => not counting.is_mark(char))
        Word {
          span,
          text: Text.from_chars(unmarked.map(counting.plain)),
          gap: Text.from_chars(gap),
        }
      }
    )

    previous_end = span.end
  }

  if not sentence.is_empty() { found.push(sentence) }
  found
}

// `gap` is what's between the earlier words and this one, and `rest` is all that follows it.
fn is_specimen(earlier: [Word], gap: [Char], rest: [Char]) -> Bool {
  gap.last() is some('"' | '“')
    and rest.first() is some('"' | '”')
    and gap[..gap.size - 1].all(char => char == ' ')
    and earlier is [.., article, noun]
    and article.text == "the"
    and noun.text == "word"
    and noun.follows_space()
}

pub fn has_any(gap: Str, marks: Str) -> Bool { gap.chars.any(char => marks.chars.has(char)) }

// Whether a phrase ends with this word, as one never does with the words "a" and "I".
pub fn ends_phrase(sentence: [Word], at: Size) -> Bool {
  word_after(sentence, at) is "" | "and" | "as" | "but" | "here" | "in" | "or" | "plus" | "too"
    | "whereas" | "with" | "yet"
}

// Returns the next word, or "" if punctuation or the sentence's end comes first.
pub fn word_after(sentence: [Word], at: Size) -> Str {
  if sentence.get(at + 1) is some(next) and next.follows_space() { next.text } else { "" }
}

// Returns the word before, or "" if punctuation or the sentence's start comes first.
pub fn word_before(sentence: [Word], at: Size) -> Str {
  if at > 0 and sentence[at].follows_space() { sentence[at - 1].text } else { "" }
}
