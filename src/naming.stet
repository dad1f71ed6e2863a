// Works out which text a sentence is speaking of at each of its words.
import ./clauses
import ./counting { Span }
import ./numbers
import ./numerals
import ./phrasing { Word, ends_phrase, word_after, word_before }
import ./placing
import ./pointing { is_neighbor, picks_another }
import ./spotting
import ./topics

// The text that a claim is about: its own paragraph, a sentence of that, or the other paragraph.
// A sentence's `position` is how many come before it, which a change of numbers leaves alone.
pub type Subject = paragraph | sentence(position: Size, span: Span) | neighbor

// `unknown` is a text that a claim can't be checked against, such as "the next sentence". `word`
// is an "It" that stands for a word of the sentence before, which no claim can be about either.
pub type About = known(Subject) | unknown | word

// Returns what the sentence is about at each of its words, which is the subject that was last
// named. One that follows "in" also reaches back, as in "There are nine words in the other
// paragraph": to "there are" or the sentence's start if it's the first to be named since then, and
// otherwise to the last "and", "but" or comma. If that's in a list of counts, it takes the whole
// list, unless what it names is a word, as in "in my longest word". A text that's named only to say
// which sentence or paragraph is meant isn't a subject. `opens_with_word` is whether the sentence
// begins with an "It" that stands for a word.
pub fn subjects_in(
  sentence: [Word],
  itself: Subject,
  opening: About,
  opens_with_word: Bool,
  is_first: Bool,
) -> List<About> {
  var subjects = List<About>(), current = opening, is_named = carries_on(sentence)
  var clause_start = 0, reach = 0, placing_end = -1, is_about_word = opens_with_word
  has_in = sentence.any(word => word.text == "in")
  list_starts = if has_in { spotting.list_starts(sentence) } else { [] }
  count_starts = if has_in { spotting.count_starts(sentence) } else { [] }
  for at, word in sentence {
    if is_named and clauses.limits_reach(word) { clause_start = at }
    if clauses.says_there_are(sentence, at) { (is_named, clause_start) = (false, at) }
    has_later_count = count_starts.last() is some(last) and at < last
    if has_later_count
        and (clauses.is_fronted(sentence, at) or clauses.turns_to_specimen(sentence, at)) {
      clause_start = at
    }

    if word.text == "in" {
      names_word = at > 0 and topics.word_that_holds(sentence, at - 1) is not none
      reach = if names_word { clause_start } else { list_starts[clause_start] }
    }

    var name: About? = none
    if at > placing_end {
      name = subject_named_at(sentence, at, itself, current, is_first)
      if placing.end_after(sentence, at) is some(end) {
        placing_end = end
        names_another = any later in at + 1..=end {
          subject_named_at(sentence, later, itself, current, is_first) is not none
        }

        if names_another and not is_identified(sentence, at) { name = name else :unknown }
      }
    }

    if is_about_word {
      spares_first_count = count_starts.first() is some(first) and first < reach
      is_displaced = name is not none and displaces_it(sentence, at, spares_first_count)
      is_about_word = not is_displaced and not displaces_it_unnamed(sentence, at)
    }

    if not is_about_word and name is some(named) {
      if follows_in(sentence, at) {
        for earlier in reach..at { subjects[earlier] = named }
      }

      (current, is_named, clause_start) = (named, true, at)
    }

    subjects.push(if is_about_word { :word } else { current })
  }

  subjects
}

pub fn carries_on(sentence: [Word]) -> Bool { sentence[0].text is "it" | "its" | "it's" }

// Whether a subject that names no text takes over from an "It" that stands for a word, as "there
// are" and "the shortest word" do.
fn displaces_it_unnamed(sentence: [Word], at: Size) -> Bool {
  if sentence[at].specimen is not none or clauses.says_there_are(sentence, at) { return true }
  sentence[at].text == "the"
    and clauses.starts_at(sentence, at)
    and clauses.leads_to_has(sentence, at)
}

// Whether the text that's named here takes over from an "It" that stands for a word. One that's
// named in passing doesn't, as in "It is my favorite, I think, and has eight letters". One after
// "in" may if it `spares_first_count`, as in "It has two e's, compared to ten e's in me".
fn displaces_it(sentence: [Word], at: Size, spares_first_count: Bool) -> Bool {
  start = pointing.name_start(sentence, at)
  if sentence[start].text == "its" { return false }
  if word_before(sentence, start) == "in" {
    return spares_first_count or clauses.starts_at(sentence, start - 1)
  }

  clauses.starts_at(sentence, start)
    or clauses.leads_to_has(sentence, at)
    or (sentence[at].text == "i" and word_after(sentence, at) == "have")
}

fn subject_named_at(
  sentence: [Word],
  at: Size,
  itself: Subject,
  current: About,
  is_first: Bool,
) -> About? {
  next = word_after(sentence, at).trim_suffix("'s")
  (first, second): (Subject, Subject) = if is_first {
    (:paragraph, :neighbor)
  } else {
    (:neighbor, :paragraph)
  }

  :known(match (sentence[at].text[..], next) {
    ("this", _) if leads_to_sentence(sentence, at) => itself
    (_, "sentence" | "sentences") if picks_another(sentence, at) => return :unknown
    ("sentence", "above" | "below" | "before" | "after") if word_before(sentence, at) != "this" =>
      return :unknown
    ("paragraph", "a") if is_named_already(sentence, at) => return none
    ("paragraph", "a") | ("first", "paragraph") => first
    ("paragraph", "b") | ("second", "paragraph") => second
    ("paragraph", "above" | "below") => :neighbor
    ("above" | "following" | "next" | "preceding" | "previous" | "that", "paragraph") => :neighbor
    ("other", "paragraph" | "note" | "passage" | "one") => :neighbor
    (word, _) if is_neighbor(word) and current is :known(:neighbor) and is_owned(sentence, at) =>
      :paragraph
    (word, _) if is_neighbor(word) => :neighbor
    (_, "paragraph" | "paragraphs") if picks_another(sentence, at) => return :unknown
    ("the", _) => match later_clause_noun(sentence, at) {
      "paragraph" => :paragraph
      "sentence" if current is not :unknown => itself
      else => return none
    }
    ("my" | "this", _) if is_neighbor(next) => return none
    ("my", _) if at > 0 and clauses.starts_opinion(sentence, at - 1) => return none
    ("i", _) if may_be_letter(sentence, at) => {
      if ends_phrase(sentence, at) { return none }

      // It could be either, as in "the one I like" and "one i somewhere".
      if current is not :known(:paragraph) { return :unknown }
      :paragraph
    }
    ("this" | "me" | "my" | "mine" | "myself", _) => :paragraph
    (word, _) if pointing.is_i(word) => :paragraph
    else => return none
  })
}

// Returns the noun after this "the" or "the whole", if that opens a clause other than the first.
fn later_clause_noun(sentence: [Word], at: Size) -> Str {
  if not clauses.opens_later_clause(sentence, at) { return "" }
  word_after(sentence, if word_after(sentence, at) is "whole" | "entire" { at + 1 } else { at })
}

// Whether what comes before this noun has already said which one it is.
fn is_identified(sentence: [Word], at: Size) -> Bool {
  (at > 0 and picks_another(sentence, at - 1)) or pointing.is_this(sentence, at)
}

// Whether the word before "paragraph" says which one, as in "give this paragraph a name". "That"
// may not, as in "I know that paragraph A is short".
fn is_named_already(sentence: [Word], at: Size) -> Bool {
  before = word_before(sentence, at)
  before is "this" | "my"
    or pointing.is_place(before)
    or (pointing.pointers.has(before) and before != "that")
}

// Whether what comes before "i" could introduce a letter, which may be in quotation marks.
fn may_be_letter(sentence: [Word], at: Size) -> Bool {
  if at == 0 or not sentence[at].follows_space_or_quote() { return false }
  before = sentence[at - 1].text
  if before is "letters" | "vowel" | "vowels" | "consonant" | "consonants" | "character"
      | "characters" {
    return ends_phrase(sentence, at)
  }

  before is "no" | "an" | "letter" | "single" or numbers.is_number_word(before)
}

// Whether "sentence" is one of the next three words, as in "this very short sentence". In "this
// holds one sentence", that's what is counted, and not where.
fn leads_to_sentence(sentence: [Word], at: Size) -> Bool {
  for before in at..at + 3 {
    next = word_after(sentence, before)
    if next is "" | "paragraph" | "has" { break }
    if next is "sentence" | "sentence's" {
      return before <= at + 1 or not numerals.ends_number(sentence, before)
    }
  }

  false
}

// Whether the name here is part of a phrase that starts with "in", such as "in my shy neighbor".
fn follows_in(sentence: [Word], at: Size) -> Bool {
  [at, pointing.name_start(sentence, at)].any(
    start => start >= 1 and sentence[start - 1].text == "in"
  )
}

// Whether "neighbor" here is that of the text that was last named, as in "its shy neighbor" and "my
// neighbor's neighbor".
fn is_owned(sentence: [Word], at: Size) -> Bool {
  word_before(sentence, at) is "neighbor's" | "neighbour's"
    or (pointing.determiner_of(sentence, at) is some(start) and sentence[start].text == "its")
}
