// Finds the claims in a paragraph. A claim is a number in words and then what it counts, as in
// "nine words" or "four e's". Wording that would change its meaning, such as "more than" or "not",
// makes it no claim at all, since it's better unlit than lit for something that it doesn't say.
import ./counting { Letter, Measure, Span }
import ./numbers { Number }

// The text that a claim is about: its own paragraph, a sentence of that, or the other paragraph.
// A sentence's `position` is how many come before it, which a change of numbers leaves alone.
pub type Subject = paragraph | sentence(position: Size, span: Span) | neighbor

// `number` and `noun` are where its two parts are in the paragraph.
pub data Claim {
  number: Span,
  noun: Span,
  stated: Number,
  measure: Measure,
  subject: Subject = :paragraph,
}

// `text` is in lower case, with no accents. `gap` is what's between it and the word before.
data Word { span: Span, text: Text, gap: Text }

fn Word.follows_space(self) -> Bool { @gap.is_blank() }
fn Word.follows_comma(self) -> Bool { @gap.trim() == "," }

fn Word.follows_dash(self) -> Bool {
  @gap.char_list().any(char => char is '-' | '\u{2010}'..='\u{2015}' | '\u{2212}' | '/')
}

// What the words before a claim have been talking about. `any_word` doesn't say which, as in "in a
// word", and lasts only until the next punctuation or "but".
type Topic = whole_text | longest_word | another_word | any_word

// `unknown` is a text that a claim can't be checked against, such as "the next sentence".
type About = known(Subject) | unknown

// These point away from the sentence or the paragraph that they're in.
const pointers: List<Text> = [
  "above", "another", "both", "each", "earlier", "every", "following", "later", "neighboring",
  "neighbouring", "next", "other", "preceding", "previous", "prior", "that",
]

// These pick out one of several. So does any regular ordinal, such as "fourth".
const places: List<Text> = [
  "closing", "eighth", "fifth", "final", "first", "last", "longest", "middle", "ninth", "opening",
  "second", "shortest", "third", "twelfth",
]

// As many as in "the other paragraph's longest word".
const max_phrase_words = 5

// As many as come before "first" in "the other paragraph's first sentence".
const max_modifiers = 2

const conjunctions: List<Text> = ["and", "as", "but", "though", "whereas", "while", "yet"]

const denials: List<Text> = ["cannot", "neither", "never", "nor", "not", "without"]

const hedges: List<Text> = [
  "about", "almost", "approximately", "around", "least", "minus", "most", "nearly", "or", "over",
  "point", "roughly", "than", "under",
]

// `is_first` says whether the text is paragraph A.
pub fn find_claims(text: [Char], is_first: Bool = true) -> List<Claim> {
  var found = List<Claim>(), subject = About.known(:paragraph)
  for position, sentence in sentences(text) {
    if not carries_on(sentence) { subject = :known(:paragraph) }
    span = Span { start: sentence[0].span.start, end: sentence[sentence.size - 1].span.end }
    subjects = subjects_in(sentence, :sentence(position, span), subject, is_first)
    found.append(claims_in(sentence, subjects))
    subject = subjects[sentence.size - 1]
  }

  found
}

// A sentence ends where there's both a stop and a space between two words.
fn sentences(text: [Char]) -> List<List<Word>> {
  var found = List<List<Word>>(), sentence = List<Word>(), previous_end = 0
  for span in counting.words(text) {
    gap = text[previous_end..span.start]
    if gap.has(' ') and gap.any(char => char is '.' | '!' | '?') and not sentence.is_empty() {
      found.push(replace(edit sentence, []))
    }

    unmarked = text[span.start..span.end].filter(char => not counting.is_mark(char))
    sentence.push(Word {
      span,
      text: Text.from_chars(unmarked.map(counting.plain)),
      gap: Text.from_chars(gap),
    })

    previous_end = span.end
  }

  if not sentence.is_empty() { found.push(sentence) }
  found
}

// Returns what the sentence is about at each of its words, which is the subject that was last
// named. One that follows "in" also reaches back, as in "There are nine words in the other
// paragraph": to "there are" or the sentence's start if it's the first to be named since then, and
// otherwise to the last "and", "but" or comma.
fn subjects_in(sentence: [Word], itself: Subject, opening: About, is_first: Bool) -> List<About> {
  var subjects = List<About>(), current = opening, is_named = carries_on(sentence)
  var clause_start = 0, reach = 0
  for at, word in sentence {
    if is_named and (word.text is "and" | "but" or not word.follows_space()) { clause_start = at }
    if says_there_are(sentence, at) { (is_named, clause_start) = (false, at) }
    if word.text == "in" { reach = clause_start }
    if subject_named_at(sentence, at, itself, current, is_first) is some(named) {
      if follows_in(sentence, at) {
        for earlier in reach..at { subjects[earlier] = named }
      }

      (current, is_named, clause_start) = (named, true, at)
    }

    subjects.push(current)
  }

  subjects
}

fn carries_on(sentence: [Word]) -> Bool { sentence[0].text is "it" | "its" | "it's" }

fn says_there_are(sentence: [Word], at: Size) -> Bool {
  sentence[at].text == "there" and word_after(sentence, at) is "is" | "are"
}

fn subject_named_at(
  sentence: [Word],
  at: Size,
  itself: Subject,
  current: About,
  is_first: Bool,
) -> About? {
  next = word_after(sentence, at).trim_suffix("'s")
  (first, second): (Subject, Subject) = if is_first {
    (:paragraph, :neighbor)
  } else {
    (:neighbor, :paragraph)
  }

  :known(match (sentence[at].text[..], next) {
    ("this", _) if leads_to_sentence(sentence, at) => itself
    (_, "sentence" | "sentences") if picks_another(sentence, at) => return :unknown
    ("sentence", "above" | "below" | "before" | "after") if word_before(sentence, at) != "this" =>
      return :unknown
    ("paragraph", "a") if is_named_already(sentence, at) => return none
    ("paragraph", "a") | ("first", "paragraph") => first
    ("paragraph", "b") | ("second", "paragraph") => second
    ("paragraph", "above" | "below") => :neighbor
    ("above" | "following" | "next" | "preceding" | "previous" | "that", "paragraph") => :neighbor
    ("other", "paragraph" | "note" | "passage" | "one") => :neighbor
    ("neighbor" | "neighbour", _) if word_before(sentence, at) is "neighbor's" | "neighbour's" =>
      :paragraph
    (word, _) if is_neighbor(word) => :neighbor
    (_, "paragraph" | "paragraphs") if picks_another(sentence, at) => return :unknown
    ("my" | "this", _) if is_neighbor(next) => return none
    ("i", _) if may_be_letter(sentence, at) => {
      if ends_phrase(sentence, at) { return none }

      // It could be either, as in "the one I like" and "one i somewhere".
      if current is not :known(:paragraph) { return :unknown }
      :paragraph
    }
    ("this" | "me" | "my" | "mine" | "myself", _) => :paragraph
    (word, _) if is_i(word) => :paragraph
    else => return none
  })
}

// Whether this word picks out some other text, as in "the third sentence" but not "this third
// sentence".
fn picks_another(sentence: [Word], at: Size) -> Bool {
  word = sentence[at].text
  pointers.has(word) or (is_place(word) and word_before(sentence, at) != "this")
}

fn is_place(word: Str) -> Bool {
  (whole, ending) = word.cut_last('-')
  last = ending else whole
  places.has(last)
    or last.ends_with("tieth")
    or (last.strip_suffix("th") is some(number) and numbers.is_number_word(number))
}

// Whether the word before "paragraph" says which one, as in "give this paragraph a name". "That"
// may not, as in "I know that paragraph A is short".
fn is_named_already(sentence: [Word], at: Size) -> Bool {
  before = word_before(sentence, at)
  before is "this" | "my" or is_place(before) or (pointers.has(before) and before != "that")
}

fn is_i(word: Str) -> Bool { word is "i" | "i'm" | "i've" | "i'd" | "i'll" }

fn is_neighbor(word: Str) -> Bool {
  (word.strip_prefix("neighbor") else word.strip_prefix("neighbour"))
    is some("" | "'s" | "s" | "ing")
}

// Whether what comes before "i" could introduce a letter, which may be in quotation marks.
fn may_be_letter(sentence: [Word], at: Size) -> Bool {
  if at == 0 or sentence[at].gap.trim_start() is not "" | "\"" | "'" | "“" | "‘" | "’" {
    return false
  }

  before = sentence[at - 1].text
  before is "no" | "an" | "letter" or numbers.is_number_word(before)
}

// Whether a phrase ends with this word, as one never does with the words "a" and "I".
fn ends_phrase(sentence: [Word], at: Size) -> Bool {
  word_after(sentence, at) is "" | "and" | "as" | "but" | "here" | "in" | "or" | "plus" | "too"
    | "whereas" | "with" | "yet"
}

// Whether "sentence" is one of the next three words, as in "this very short sentence".
fn leads_to_sentence(sentence: [Word], at: Size) -> Bool {
  for before in at..at + 3 {
    next = word_after(sentence, before)
    if next is "" | "paragraph" | "has" { break }
    if next is "sentence" | "sentence's" { return true }
  }

  false
}

// Whether the name here is part of a phrase that starts with "in", such as "in my shy neighbor".
fn follows_in(sentence: [Word], at: Size) -> Bool {
  if at >= 1 and sentence[at - 1].text == "in" { return true }
  if sentence[at].text is "this" | "my" | "me" or is_i(sentence[at].text) { return false }
  for later in reverse max(at - max_modifiers, 0)..=at {
    match word_before(sentence, later) {
      "the" | "my" | "its" | "this" => return later >= 2 and sentence[later - 2].text == "in"
      other => if other == "" or conjunctions.has(other) { return false }
    }
  }

  false
}

// Once a word is spoken of, the next count is of that word, and so are any that are listed with it.
// But a clause with a subject of its own, as in "my longest word is short, and I have ten letters",
// isn't about the word.
fn claims_in(sentence: [Word], subjects: [About]) -> List<Claim> {
  var found = List<Claim>(), topic = Topic.whole_text, has_own_subject = false, is_denied = false

  // The last word that an earlier claim has used, which can't also be a later one's topic.
  var used = -1

  // Where the noun of the last count is, if that was of a word that came before it.
  var list_end: Size? = none
  for at, word in sentence {
    if (not word.follows_space() and not is_inside_number(sentence, at)) or word.text == "but" {
      is_denied = false
      if topic is :any_word { topic = :whole_text }
    }

    if denials.has(word.text) or word.text.ends_with("n't") { is_denied = true }
    if starts_clause(sentence, at) { has_own_subject = opens_with_subject(sentence, at) }

    if read_count(sentence, at) is some(counted) {
      if has_own_subject { topic = :whole_text }
      if list_end is some(end) and is_listed(sentence, end, at, counted) { topic = :another_word }
      list_end = if topic is :whole_text { none } else { at }

      later = word_that_holds(sentence, at)
      if later is some(position) { (topic, used) = (word_topic(sentence, position), position) }
      if not is_denied
          and subjects[at] is :known(subject)
          and narrow(counted.measure, topic) is some(measure) {
        found.push(Claim { ..counted, measure, subject })
      }

      topic = :whole_text
    } else if speaks_of_word(sentence, at) and at > used {
      (topic, has_own_subject) = (word_topic(sentence, at), false)
    }
  }

  found
}

fn starts_clause(sentence: [Word], at: Size) -> Bool {
  (not sentence[at].follows_space() or conjunctions.has(word_before(sentence, at)))
    and not is_inside_number(sentence, at)
}

// Whether this word goes on with a number after its comma or its "and".
fn is_inside_number(sentence: [Word], at: Size) -> Bool {
  before = if word_before(sentence, at) == "and" { at - 2 } else { at - 1 }
  before >= 0
    and numbers.is_scale(sentence[before].text)
    and numbers.is_number_word(sentence[at].text)
    and sentence[before + 1..=at].all(word => word.follows_space() or word.follows_comma())
}

// "My neighbor's" isn't one, since that may be short for its longest word.
fn opens_with_subject(sentence: [Word], at: Size) -> Bool {
  next = word_after(sentence, at)
  match sentence[at].text {
    "this" | "paragraph" => true
    "my" => not next.ends_with("'s")
    "the" => next == "other" or is_neighbor(next)
    word => is_i(word) or says_there_are(sentence, at)
  }
}

// Whether the count whose noun is at `at` goes on from the one that ended at `end`, as in "six
// letters and two e's". One of words can't, nor one that says what it's in.
fn is_listed(sentence: [Word], end: Size, at: Size, counted: Claim) -> Bool {
  first = if sentence[end + 1].text == "and" { end + 2 } else { end + 1 }
  sentence[first].span.start == counted.number.start
    and sentence[end + 1..=first].all(word => word.follows_space() or word.follows_comma())
    and counted.measure is not :words
    and word_after(sentence, at) != "in"
}

fn speaks_of_word(sentence: [Word], at: Size) -> Bool {
  sentence[at].text == "word"
    or (sentence[at].text == "words" and is_place(word_before(sentence, at)))
}

// Of a single word, only the length of the longest can be claimed.
table narrow(measure: Measure, topic: Topic) -> Measure? {
  _        | :whole_text   => measure
  :letters | :longest_word => :longest_word
  _        | _             => none
}

// Reads a number and its noun, where the noun is at `at`.
fn read_count(sentence: [Word], at: Size) -> Claim? {
  noun = sentence[at]
  (measure, is_plural) = try read_noun(noun.text)

  // This leaves out "the one I like".
  if noun.text is "a" | "i" and not ends_phrase(sentence, at) { return none }

  // This leaves out "one p.m."
  if noun.text.size == 1
      and sentence.get(at + 1) is some(next)
      and next.gap == "."
      and next.text.size == 1 {
    return none
  }

  first = number_start(sentence, at)
  if first == at or not noun.follows_space() or continues_number(sentence, first) { return none }

  // This leaves out "a hundred (five words)", but not "one thousand, two hundred words".
  if not sentence[first + 1..at].all(word => word.follows_space() or word.follows_comma()) {
    return none
  }

  stated = try numbers.parse(sentence[first..at].map(word => word.text).join(" "))

  // This leaves out "a nine word note".
  if not is_plural and stated != 1 { return none }
  if is_hedged(sentence, first, at) { return none }

  number = Span { start: sentence[first].span.start, end: sentence[at - 1].span.end }
  Claim { number, noun: noun.span, stated, measure }
}

// Whether the count from `first` to `last` is only a bound or a guess.
fn is_hedged(sentence: [Word], first: Size, last: Size) -> Bool {
  if first > 0 and hedges.has(sentence[first - 1].text) { return true }
  if word_before(sentence, first) == "to" and word_before(sentence, first - 1) == "up" {
    return true
  }

  match sentence[last + 1..].first_items(3).map(word => word.text) {
    ["or", ..] => sentence[last + 1].follows_space() or sentence[last + 1].follows_comma()
    ["at", "least" | "most", ..] => ends_phrase(sentence, last + 2)
    ["at", "the", "least" | "most"] => ends_phrase(sentence, last + 3)
    else => false
  }
}

// Returns what a noun counts, and whether it's plural.
fn read_noun(noun: Str) -> (Measure, Bool)? {
  if Letter.of(try noun.char_list().first()) is some(letter) and noun[1..] is "" | "'s" {
    return (:letter(letter), noun.size > 1)
  }

  measure: Measure = match noun.trim_suffix("s") {
    "word" => :words
    "letter" => :letters
    "vowel" => :vowels
    "consonant" => :consonants
    else => return none
  }

  (measure, noun.ends_with("s"))
}

// Returns where the number that ends just before `end` begins, or `end` if there's none. It takes
// in every word that might belong, so that a number's tail is never read as the whole of it.
fn number_start(sentence: [Word], end: Size) -> Size {
  if end > 0 and sentence[end - 1].text == "no" { return end - 1 }
  var first = end
  while first > 0 {
    word = sentence[first - 1].text
    is_inside = first < end
    belongs = match word {
      "and" => is_inside and first > 1 and numbers.is_scale(sentence[first - 2].text)
      "a" => is_inside
        and sentence[first].follows_space()
        and numbers.is_scale(sentence[first].text)
      else =>
        numbers.is_scale(word) or (numbers.is_number_word(word) and sentence[first].follows_space())
    }

    if not belongs { break }
    first -= 1
  }

  first
}

// Whether the number that starts here is only the end of a longer one or of a range, as in
// "twenty–one", "four and twenty" and "five to six".
fn continues_number(sentence: [Word], first: Size) -> Bool {
  if first == 0 { return false }
  (before, word) = (sentence[first - 1], sentence[first])
  if before.text is "and" | "to" {
    return first > 1
      and numbers.is_number_word(sentence[first - 2].text)
      and before.follows_space()
      and word.follows_space()
  }

  numbers.is_number_word(before.text)
    and not word.follows_comma()
    and (word.follows_dash() or numbers.parse("{before.text} {word.text}") is not none)
}

// Returns the next word, or "" if punctuation or the sentence's end comes first.
fn word_after(sentence: [Word], at: Size) -> Str {
  if sentence.get(at + 1) is some(next) and next.follows_space() { next.text } else { "" }
}

// Returns the word before, or "" if punctuation or the sentence's start comes first.
fn word_before(sentence: [Word], at: Size) -> Str {
  if at > 0 and sentence[at].follows_space() { sentence[at - 1].text } else { "" }
}

// Finds the last word of "nine letters in its longest word", given the position of "letters".
fn word_that_holds(sentence: [Word], at: Size) -> Size? {
  if word_after(sentence, at) != "in" { return none }
  for later in at + 2..min(at + 2 + max_phrase_words, sentence.size) {
    if not sentence[later].follows_space() or sentence[later].text == "and" { break }
    if sentence[later].text == "word" { return later }
  }

  none
}

fn word_topic(sentence: [Word], at: Size) -> Topic {
  kind = if at > 0 { sentence[at - 1].text } else { "" }
  if kind == "longest" {
    rank = word_before(sentence, at - 1)
    return if rank == "next" or is_place(rank) { :another_word } else { :longest_word }
  }

  if kind is "the" | "this" or is_place(kind) or pointers.has(kind) {
    :another_word
  } else {
    :any_word
  }
}
