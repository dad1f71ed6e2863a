// What a word, a letter and a sentence are, and how many of them a text has.
import unicode

// The characters from `start` up to, but not including, `end`.
pub data Span { start: Size, end: Size } where start <= end

pub fn Span.is_empty(self) -> Bool { @start == @end }

pub type Letter = Char where it is 'a'..='z'

// `char` is the mark as `plain` gives it.
pub table Punctuation | char: Char | noun: Str {
  comma               | ','        | "comma"
  period              | '.'        | "period"
  apostrophe          | '\''       | "apostrophe"
  hyphen              | '-'        | "hyphen"
  question_mark       | '?'        | "question mark"
  exclamation_mark    | '!'        | "exclamation mark"
}

// Something that can be counted. `longest_word` and `shortest_word` are the letters in those words.
// `occurrences` is how often a word appears, and holds that word's `spelling`.
pub type Measure =
  | words
  | letters
  | vowels
  | consonants
  | letter(Letter)
  | longest_word
  | shortest_word
  | punctuation(Punctuation)
  | spaces
  | characters
  | sentences
  | occurrences(Text)

pub fn count(text: [Char], measure: Measure) -> Int {
  claim is_count_of(result, text, measure)

  match measure {
    :words => words(text).size
    :letters => text.count(is_letter)
    :vowels => text.count(char => is_vowel(plain(char)))
    :consonants => text.count(char => is_consonant(plain(char)))
    :letter(letter) => text.count(char => plain(char) == letter)
    :longest_word => word_lengths(text).max() else 0
    :shortest_word => word_lengths(text).filter(length => length > 0).min() else 0
    :punctuation(kind) => text.count(char => not is_letter(char) and plain(char) == kind.char)
    :spaces => without_margins(text).count(char => char == ' ')
    :characters => {
      // An accent is part of the character before it, if there is one.
      seen = without_margins(text)
      if seen.is_empty() { 0 } else { seen.size - seen[1..].count(is_mark) }
    }
    :sentences => sentences(text).size
    :occurrences(word) => spellings(text).count(spelled => spelled == word)
  }
}

// Counts the occurrences of every word at once.
pub fn vocabulary(text: [Char]) -> Map<Text, Int> {
  claim every word: Text {
    is_count_of(result.get(word) else 0, text, :occurrences(word))
  }

  var totals = Map<Text, Int>()
  found = spellings(text)
  for at, spelled in found {
    invariant every word: Text {
      (totals.get(word) else 0) == found[..at].count(earlier => earlier == word)
    }

    totals.increment(spelled)
  }

  totals
}

fn spellings(text: [Char]) -> List<Text> {
  words(text).map(word => spelling(text[word.start..word.end]))
}

fn word_lengths(text: [Char]) -> List<Int> {
  words(text).map(word => text[word.start..word.end].count(is_letter))
}

// What each measure means. It's written apart from the code, so that one slip can't change both.
pub spec fn is_count_of(total: Int, text: [Char], measure: Measure) -> Bool {
  match measure {
    :words => total == word_starts(text, text.size)
    :letters => total == letters_in(text)
    :vowels => total == text.count(char => bare(char) is 'a' | 'e' | 'i' | 'o' | 'u')
    :consonants => total
      == text.count(char => bare(char) is 'b'..='d' | 'f'..='h' | 'j'..='n' | 'p'..='t' | 'v'..='z')
    :letter(letter) => total == text.count(char => bare(char) == letter)
    :longest_word => is_longest_length(total, text)
    :shortest_word => is_shortest_length(total, text)
    :punctuation(kind) => total == text.count(char => is_punctuation(char, kind))
    :spaces => any seen: Span {
      is_visible_part(text, seen) and total == text[seen.start..seen.end].count(char => char == ' ')
    }
    :characters => any seen: Span {
      is_visible_part(text, seen) and total == characters_in(text[seen.start..seen.end])
    }
    :sentences => total == sentence_starts(text, text.size)
    :occurrences(word) =>
      total == words(text).count(span => spelling(text[span.start..span.end]) == word)
  }
}

// It has only spaces on either side, and none at its own ends.
spec fn is_visible_part(text: [Char], part: Span) -> Bool {
  part.end <= text.size
    and (every at, char in text {
      if at < part.start or at >= part.end { char == ' ' }
    })
    and (part.start == part.end or (text[part.start] != ' ' and text[part.end - 1] != ' '))
}

spec fn characters_in(text: [Char]) -> Int {
  if text.size == 0 { 0 } else { 1 + text[1..].count(char => not is_mark(char)) }
}

// How many of the first `end` characters are the first letter or digit of the text, or the first
// since both a stop and a space.
spec fn sentence_starts(text: [Char], end: Int) -> Int {
  if end <= 0 or end > text.size { return 0 }
  gap = text[gap_before(text, end - 1)..end - 1]
  is_start = (unicode.is_letter(text[end - 1]) or unicode.is_digit(text[end - 1]))
    and (gap.size == end - 1 or (gap.has(' ') and (gap.has('.') or gap.has('!') or gap.has('?'))))
  sentence_starts(text, end - 1) + if is_start { 1 } else { 0 }
}

// Where the run of characters that aren't letters or digits, and that ends at `end`, begins.
spec fn gap_before(text: [Char], end: Int) -> Int {
  claim 0 <= result <= max(end, 0)

  if end <= 0 or end > text.size { return 0 }
  if unicode.is_letter(text[end - 1]) or unicode.is_digit(text[end - 1]) { return end }
  gap_before(text, end - 1)
}

spec fn is_punctuation(char: Char, kind: Punctuation) -> Bool {
  match kind {
    :comma => char == ','
    :period => char == '.'
    :apostrophe => char is '\'' | '’'
    :hyphen => char is '-' | '\u{2010}' | '\u{2011}'
    :question_mark => char == '?'
    :exclamation_mark => char == '!'
  }
}

spec fn letters_in(text: [Char]) -> Int { text.count(char => unicode.is_letter(char)) }

// Which letter a character is, whatever its case and its accent.
spec fn bare(char: Char) -> Char {
  if Int(char) < 128 { return char.lower_ascii() }
  if unicode.is_letter(char) { unaccented(char) } else { char }
}

// No word has more letters than this, and one has that many unless it's zero.
spec fn is_longest_length(length: Int, text: [Char]) -> Bool {
  (every word: Span {
    if is_whole_word(text, word) { letters_in(text[word.start..word.end]) <= length }
  })
    and (length == 0 or any word: Span {
      is_whole_word(text, word) and letters_in(text[word.start..word.end]) == length
    })
}

// A word with any letters has at least this many, and one has just that many. It's zero only if no
// word has a letter.
spec fn is_shortest_length(length: Int, text: [Char]) -> Bool {
  (every word: Span {
    if is_whole_word(text, word) and letters_in(text[word.start..word.end]) > 0 {
      0 < length <= letters_in(text[word.start..word.end])
    }
  })
    and (length == 0 or any word: Span {
      is_whole_word(text, word) and letters_in(text[word.start..word.end]) == length
    })
}

// Returns where each word is, in order.
pub fn words(text: [Char]) -> List<Span> {
  claim every word in result { is_whole_word(text, word) }
  claim every word: Span {
    if is_whole_word(text, word) { result.has(word) }
  }

  claim result.size == word_starts(text, text.size)

  var found = List<Span>(), start = 0
  for at in 0..text.size + 1 {
    invariant start <= at and (start == 0 or start > text.size or not is_in_word(text, start - 1))
    invariant every inner in start..at { is_in_word(text, inner) }
    invariant every word: Span {
      if is_whole_word(text, word) and word.end < at { found.has(word) }
    }

    invariant found.size + (if start < at { 1 } else { 0 }) == word_starts(text, min(at, text.size))

    if at < text.size and (is_word_char(text[at]) or (start < at and continues_word(text, at))) {
      continue
    }

    if start < at { found.push(Span { start, end: at }) }
    start = at + 1
  }

  found
}

// How many of the first `end` characters are in a word and don't follow one that is.
spec fn word_starts(text: [Char], end: Int) -> Int {
  if end <= 0 or end > text.size { return 0 }
  is_start = is_in_word(text, end - 1) and (end == 1 or not is_in_word(text, end - 2))
  word_starts(text, end - 1) + if is_start { 1 } else { 0 }
}

spec fn is_whole_word(text: [Char], word: Span) -> Bool {
  word.start < word.end <= text.size
    and (every at in word.start..word.end { is_in_word(text, at) })
    and (word.start == 0 or not is_in_word(text, word.start - 1))
    and (word.end == text.size or not is_in_word(text, word.end))
}

// A word is a run of letters and digits, with their accents. A hyphen or an apostrophe joins its
// two sides, so "twenty-one" and "e's" are one word each.
spec fn is_in_word(text: [Char], at: Int) -> Bool {
  if at < 0 or at >= text.size { return false }
  if unicode.is_letter(text[at]) or unicode.is_digit(text[at]) { return true }
  is_joiner = text[at] is '-' | '\u{2010}' | '\u{2011}' | '\'' | '’'
    and at + 1 < text.size
    and (unicode.is_letter(text[at + 1]) or unicode.is_digit(text[at + 1]))
  (is_mark(text[at]) or is_joiner) and is_in_word(text, at - 1)
}

// Whether a character that can't start a word belongs to the one just before it.
fn continues_word(text: [Char], at: Size) -> Bool {
  is_mark(text[at])
    or (plain(text[at]) is '-' | '\'' and at + 1 < text.size and is_word_char(text[at + 1]))
}

// Returns where each sentence is, with its punctuation.
pub fn sentences(text: [Char]) -> List<Span> {
  claim result.size == sentence_starts(text, text.size)

  // `gap_start` is just after the last letter or digit.
  var found = List<Span>(), start = 0, gap_start = 0
  for at, char in text {
    invariant gap_start == gap_before(text, at)
    invariant found.size + (if gap_start > 0 { 1 } else { 0 }) == sentence_starts(text, at)

    if not is_word_char(char) { continue }
    if gap_start > 0 and ends_sentence(text[gap_start..at]) {
      end = gap_start + closing_size(text[gap_start..at])
      found.push(trimmed(text, start, end))
      start = end
    }

    gap_start = at + 1
  }

  if gap_start > 0 {
    found.push(trimmed(text, start, gap_start + closing_size(text[gap_start..])))
  }

  found
}

// A sentence ends where there's both a stop and a space between two words.
pub fn ends_sentence(gap: [Char]) -> Bool { gap.has(' ') and gap.any(is_stop) }

// How much of what follows a sentence's last word is its own: up to the first space after its stop.
fn closing_size(gap: [Char]) -> Size {
  stop = gap.find_where(is_stop) else return gap.size
  stop + (gap[stop..].find(' ') else return gap.size)
}

fn without_margins(text: [Char]) -> [Char] {
  seen = trimmed(text, 0, text.size)
  text[seen.start..seen.end]
}

// Returns this part of the text without the spaces at its ends.
fn trimmed(text: [Char], from: Size, to: Size) -> Span {
  var start = from, end = to
  while start < end and text[start] == ' ' { start += 1 }
  while start < end and text[end - 1] == ' ' { end -= 1 }
  Span { start, end }
}

// Returns a text that two words share if they differ only in capitals, accents, or the style of an
// apostrophe or a hyphen. `plain` alone wouldn't do, since it keeps just the first part of 한.
pub fn spelling(word: [Char]) -> Text {
  if word.all(char => Int(char) < 128) { return Text.from_chars(word).lower_ascii() }
  parts = unicode.nfd(Text.from_chars(word)).char_list().filter(char => not is_mark(char))
  unicode.nfc(unicode.fold_full(Text.from_chars(parts.map(plain))))
}

// Returns the character in lower case and without its accent, with a typographer's hyphen or
// apostrophe made into a typewriter's.
pub fn plain(char: Char) -> Char {
  if Int(char) < 128 { return char.lower_ascii() }
  if char is '’' { return '\'' }
  if char is '\u{2010}' | '\u{2011}' { return '-' }
  if is_letter(char) { unaccented(char) } else { char }
}

fn unaccented(letter: Char) -> Char {
  parts = unicode.nfd("{letter}").char_list()
  unicode.lower_char(parts.first() else panic("a letter has at least one part"))
}

// An accent that's written as a character of its own, after its letter.
pub fn is_mark(char: Char) -> Bool {
  Int(char) >= 128 and unicode.category(char) is :nonspacing_mark | :spacing_mark | :enclosing_mark
}

fn is_letter(char: Char) -> Bool { unicode.is_letter(char) }
pub fn is_word_char(char: Char) -> Bool { is_letter(char) or unicode.is_digit(char) }
fn is_stop(char: Char) -> Bool { char is '.' | '!' | '?' }
fn is_vowel(char: Char) -> Bool { char is 'a' | 'e' | 'i' | 'o' | 'u' }
fn is_consonant(char: Char) -> Bool { char is 'a'..='z' and not is_vowel(char) }
