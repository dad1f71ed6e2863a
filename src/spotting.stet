// Spots the parts of a count: a number, and a noun that says what it counts.
import ./counting { Letter, Measure }
import ./numbers
import ./phrasing { Word, ends_phrase }

// Returns what a noun counts, and whether it's plural.
pub fn read_noun(noun: Str) -> (Measure, Bool)? {
  if Letter.of(try noun.char_list().first()) is some(letter) and noun[1..] is "" | "'s" {
    return (:letter(letter), noun.size > 1)
  }

  measure: Measure = match noun.trim_suffix("s") {
    "word" => :words
    "letter" => :letters
    "vowel" => :vowels
    "consonant" => :consonants
    else => return none
  }

  (measure, noun.ends_with("s"))
}

// Whether this word is spelled like a letter but isn't one, as in "the one I like" and "one p.m."
pub fn is_lookalike(sentence: [Word], at: Size) -> Bool {
  word = sentence[at].text
  (word is "a" | "i" and not ends_phrase(sentence, at))
    or (word.size == 1
      and sentence.get(at + 1) is some(next)
      and next.gap == "."
      and next.text.size == 1)
}

// Returns where the number that ends just before `end` begins, or `end` if there's none. It takes
// in every word that might belong, so that a number's tail is never read as the whole of it.
pub fn number_start(sentence: [Word], end: Size) -> Size {
  if end > 0 and sentence[end - 1].text == "no" { return end - 1 }
  var first = end
  while first > 0 {
    word = sentence[first - 1].text
    is_inside = first < end
    belongs = match word {
      "and" => is_inside and first > 1 and numbers.is_scale(sentence[first - 2].text)
      "a" => is_inside
        and sentence[first].follows_space()
        and numbers.is_scale(sentence[first].text)
      else =>
        numbers.is_scale(word) or (numbers.is_number_word(word) and sentence[first].follows_space())
    }

    if not belongs { break }
    first -= 1
  }

  first
}
