// Finds where a number starts among a sentence's words. A claim's number has to be read, so it
// begins at `start_of_spelling`. Any other count only has to be marked, digits and all, so it
// begins at `start_of_any_number`.
import unicode
import ./numbers
import ./phrasing { Word, word_before }

// Whether a word is a number or a range, such as "999", "twenty-one" or "five-to-6".
pub fn is_numeral(word: Str) -> Bool {
  parts = word.split('-').filter(part => part is not "a" | "and" | "or" | "to")
  not parts.is_empty() and parts.all(part => is_digits(part) or numbers.is_number_word(part))
}

fn is_digits(text: Str) -> Bool {
  not text.is_empty() and text.char_list().all(char => unicode.is_digit(char))
}

// "Score" is a number only after another, as in "four score".
pub fn ends_number(sentence: [Word], at: Size) -> Bool {
  match sentence[at].text {
    "no" => true
    "score" => is_numeral(word_before(sentence, at))
    word => is_numeral(word)
  }
}

// Returns where the number words just before `end` begin, or `end` if there are none. It takes in
// every word that might belong, so that a number's tail is never read as the whole of it.
pub fn start_of_spelling(sentence: [Word], end: Size) -> Size {
  if end > 0 and sentence[end - 1].text == "no" { return end - 1 }
  var first = end
  while first > 0 {
    word = sentence[first - 1].text
    is_inside = first < end
    belongs = match word {
      "and" => is_inside and first > 1 and numbers.is_scale(sentence[first - 2].text)
      "a" => is_inside
        and sentence[first].follows_space()
        and numbers.is_scale(sentence[first].text)
      else => numbers.is_scale(word)
        or (numbers.is_number_word(word) and (not is_inside or sentence[first].follows_space()))
    }

    if not belongs { break }
    first -= 1
  }

  first
}

// Whether the number that starts here is only the end of a longer one or of a range, as in
// "twenty–one", "four and twenty" and "five to six".
pub fn continues_number(sentence: [Word], first: Size) -> Bool {
  if first == 0 { return false }
  (before, word) = (sentence[first - 1], sentence[first])
  if before.text is "and" | "to" {
    return first > 1
      and numbers.is_number_word(sentence[first - 2].text)
      and before.follows_space()
      and word.follows_space()
  }

  numbers.is_number_word(before.text)
    and not word.follows_comma()
    and (word.follows_dash() or numbers.parse("{before.text} {word.text}") is not none)
}

// Finds the first word of the number whose last is at `last`, whether or not it can be read. "A
// single" is one too.
pub fn start_of_any_number(sentence: [Word], last: Size) -> Size? {
  if sentence[last].text == "single" and word_before(sentence, last) == "a" { return last - 1 }
  if not ends_number(sentence, last) { return none }
  back_over_numerals(sentence, min(start_of_spelling(sentence, last + 1), last))
}

// Finds the first word of any number that comes right before this noun, or before a "single" that
// only stresses it, as in "one single comma".
pub fn start_before_noun(sentence: [Word], noun: Size) -> Size? {
  if noun == 0 { return none }
  last = noun - 1
  is_stressed = sentence[last].text == "single"
    and word_before(sentence, last) != ""
    and ends_number(sentence, last - 1)
  start_of_any_number(sentence, if is_stressed { last - 1 } else { last })
}

// Goes back from this word over the rest of a number that can't be read, such as "1,000", "3.5" or
// "twenty–one".
pub fn back_over_numerals(sentence: [Word], from: Size) -> Size {
  var first = from
  while first > 0 and is_numeral(sentence[first - 1].text) {
    word = sentence[first]
    if word.gap.has(' ') and not word.follows_space() and not word.follows_dash() { break }
    first -= 1
  }

  first
}
