// Works out which text a sentence is speaking of at each of its words.
import ./clauses
import ./counting { Span }
import ./numbers
import ./numerals
import ./phrasing { Word, ends_phrase, word_after, word_before }
import ./placing
import ./pointing { is_neighbor, picks_another }
import ./reaching { Reach }
import ./topics { Topic }

// The text that a claim is about: its own paragraph, a sentence of that, or the other paragraph.
// A sentence's `position` is how many come before it, which a change of numbers leaves alone.
pub type Subject = paragraph | sentence(position: Size, span: Span) | neighbor

// `unknown` is a text that a claim can't be checked against, such as "the next sentence".
pub type NamedText = known(Subject) | unknown

// `text` is the one that was last named. It's kept while the topic is an `earlier_word`, since the
// sentence may come back to it.
pub data About { text: NamedText = :known(:paragraph), topic: Topic = :whole_text }

// Where a sentence is. `is_first` says whether its paragraph is A.
pub data Setting { itself: Subject, is_first: Bool }

// Returns what the sentence is about at each of its words, which is the subject that was last
// named, or one that reaches back from after "in". `antecedent` is what an opening "It" would stand
// for.
pub fn subjects_in(sentence: [Word], setting: Setting, antecedent: About) -> List<About> {
  carries_on = sentence[0].text is "it" | "its" | "it's"
  var subjects = List<About>(), current = if carries_on { antecedent } else { About {} }
  var reach = Reach(sentence, is_named: carries_on), next_name: Size = 0
  for at in 0..sentence.size {
    reach.move_to(sentence, at)
    var name: NamedText? = none
    if at >= next_name {
      (name, next_name) = read_name(sentence, at, setting, current.text)
    }

    if current.topic is :earlier_word and displaces_it(sentence, at, name, reach) {
      current.topic = :whole_text
    }

    if current.topic is :whole_text and name is some(text) {
      current.text = text
      reach.pass_name(at)
      if follows_in(sentence, at) {
        for earlier in reach.start..at { subjects[earlier] = current }
      }
    }

    subjects.push(current)
  }

  subjects
}

// Returns what "It" would stand for after this sentence, given what that's about at its end.
pub fn antecedent_after(sentence: [Word], last: About) -> About {
  if topics.picks_out_word(sentence) { About { ..last, topic: :earlier_word } } else { last }
}

// Returns any text that's named here, and the first word at which another could be. That passes
// over a text that's named only to say which sentence or paragraph is meant.
fn read_name(
  sentence: [Word],
  at: Size,
  setting: Setting,
  current: NamedText,
) -> (NamedText?, Size) {
  name = text_named_at(sentence, at, setting, current)
  end = placing.end_after(sentence, at) else return (name, at + 1)
  names_another = any later in at + 1..=end {
    text_named_at(sentence, later, setting, current) is not none
  }

  if name is none and names_another and not is_identified(sentence, at) {
    return (:unknown, end + 1)
  }

  (name, end + 1)
}

// Whether a subject here takes over from an "It" that stands for a word. It needn't have a `name`,
// as with "there are" and "and the shortest word has".
fn displaces_it(sentence: [Word], at: Size, name: NamedText?, reach: Reach) -> Bool {
  word = sentence[at]
  word.specimen is not none
    or clauses.says_there_are(sentence, at)
    or (word.text == "the"
      and clauses.starts_at(sentence, at)
      and clauses.leads_to_has(sentence, at))
    or (name is not none and not is_named_in_passing(sentence, at, reach))
}

// Whether the text that's named here leaves "It" as the subject, as in "It is my favorite, I think,
// and has eight letters". One after "in" doesn't if it has a count of its own, as in "It has two
// e's, compared to ten e's in me".
fn is_named_in_passing(sentence: [Word], at: Size, reach: Reach) -> Bool {
  start = pointing.name_start(sentence, at)
  if sentence[start].text == "its" { return true }
  if word_before(sentence, start) == "in" {
    return not reach.spares_first_count() and not clauses.starts_at(sentence, start - 1)
  }

  is_subject = clauses.starts_at(sentence, start)
    or clauses.leads_to_has(sentence, at)
    or (sentence[at].text == "i" and word_after(sentence, at) == "have")
  not is_subject
}

// `current` is the text that was last named before this word.
fn text_named_at(sentence: [Word], at: Size, setting: Setting, current: NamedText) -> NamedText? {
  next = word_after(sentence, at).trim_suffix("'s")
  (first, second): (Subject, Subject) = if setting.is_first {
    (:paragraph, :neighbor)
  } else {
    (:neighbor, :paragraph)
  }

  :known(match (sentence[at].text[..], next) {
    ("this", _) if leads_to_sentence(sentence, at) => setting.itself
    (_, "sentence" | "sentences") if picks_another(sentence, at) => return :unknown
    ("sentence", "above" | "below" | "before" | "after") if word_before(sentence, at) != "this" =>
      return :unknown
    ("paragraph", "a") if is_named_already(sentence, at) => return none
    ("paragraph", "a") | ("first", "paragraph") => first
    ("paragraph", "b") | ("second", "paragraph") => second
    ("paragraph", "above" | "below") => :neighbor
    ("above" | "following" | "next" | "preceding" | "previous" | "that", "paragraph") => :neighbor
    ("other", "paragraph" | "note" | "passage" | "one") => :neighbor
    (word, _) if is_neighbor(word) and current is :known(:neighbor) and is_owned(sentence, at) =>
      :paragraph
    (word, _) if is_neighbor(word) => :neighbor
    (_, "paragraph" | "paragraphs") if picks_another(sentence, at) => return :unknown
    ("the", _) => match later_clause_noun(sentence, at) {
      "paragraph" => :paragraph
      "sentence" if current is not :unknown => setting.itself
      else => return none
    }
    ("my" | "this", _) if is_neighbor(next) => return none
    ("my", _) if at > 0 and clauses.starts_opinion(sentence, at - 1) => return none
    ("i", _) if may_be_letter(sentence, at) => {
      if ends_phrase(sentence, at) { return none }

      // It could be either, as in "the one I like" and "one i somewhere".
      if current is not :known(:paragraph) { return :unknown }
      :paragraph
    }
    ("this" | "me" | "my" | "mine" | "myself", _) => :paragraph
    (word, _) if pointing.is_i(word) => :paragraph
    else => return none
  })
}

// Returns the noun after this "the" or "the whole", if that opens a clause other than the first.
fn later_clause_noun(sentence: [Word], at: Size) -> Str {
  if not clauses.opens_later_clause(sentence, at) { return "" }
  word_after(sentence, if word_after(sentence, at) is "whole" | "entire" { at + 1 } else { at })
}

// Whether what comes before this noun has already said which one it is.
fn is_identified(sentence: [Word], at: Size) -> Bool {
  (at > 0 and picks_another(sentence, at - 1)) or pointing.is_this(sentence, at)
}

// Whether the word before "paragraph" says which one, as in "give this paragraph a name". "That"
// may not, as in "I know that paragraph A is short".
fn is_named_already(sentence: [Word], at: Size) -> Bool {
  before = word_before(sentence, at)
  before is "this" | "my"
    or pointing.is_place(before)
    or (pointing.pointers.has(before) and before != "that")
}

// Whether what comes before "i" could introduce a letter, which may be in quotation marks.
fn may_be_letter(sentence: [Word], at: Size) -> Bool {
  if at == 0 or not sentence[at].follows_space_or_quote() { return false }
  before = sentence[at - 1].text
  if before is "letters" | "vowel" | "vowels" | "consonant" | "consonants" | "character"
      | "characters" {
    return ends_phrase(sentence, at)
  }

  before is "no" | "an" | "letter" | "single" or numbers.is_number_word(before)
}

// Whether "sentence" is one of the next three words, as in "this very short sentence". In "this
// holds one sentence", that's what is counted, and not where.
fn leads_to_sentence(sentence: [Word], at: Size) -> Bool {
  for before in at..at + 3 {
    next = word_after(sentence, before)
    if next is "" | "paragraph" | "has" { break }
    if next is "sentence" | "sentence's" {
      return before <= at + 1 or not numerals.ends_number(sentence, before)
    }
  }

  false
}

// Whether the name here is part of a phrase that starts with "in", such as "in my shy neighbor".
fn follows_in(sentence: [Word], at: Size) -> Bool {
  [at, pointing.name_start(sentence, at)].any(
    start => start >= 1 and sentence[start - 1].text == "in"
  )
}

// Whether "neighbor" here is that of the text that was last named, as in "its shy neighbor" and "my
// neighbor's neighbor".
fn is_owned(sentence: [Word], at: Size) -> Bool {
  word_before(sentence, at) is "neighbor's" | "neighbour's"
    or (pointing.determiner_of(sentence, at) is some(start) and sentence[start].text == "its")
}
