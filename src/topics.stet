// Works out whether a count is of a whole text, or of one word that its sentence has picked out.
import ./clauses
import ./counting { Measure, Span }
import ./numerals
import ./phrasing { Word, word_after, word_before }
import ./pointing
import ./spotting

// What part of a text is being talked about. `any_word` doesn't say which, as in "in a word", and
// lasts only as long as a denial would. `earlier_word` is one from a sentence before, for which
// "It" stands, and naming.stet works out how long that lasts.
pub type Topic = whole_text | longest_word | shortest_word | another_word | any_word | earlier_word

// Of a single word, only the length of the longest or the shortest can be claimed.
pub table narrow(measure: Measure, topic: Topic) -> Measure? {
  _        | :whole_text    => measure
  :letters | :longest_word  => :longest_word
  :letters | :shortest_word => :shortest_word
  _        | _              => none
}

// Follows the topic along a sentence. Once a word is picked out, the next count is of that word,
// and so are any that are listed with it. But a clause with a subject of its own, as in "my longest
// word is short, and I have ten letters", isn't about the word.
//
// At each word, call `move_to`, and then `pass_count` if a count that can be read ends there, or
// else `pass_word`.
pub type Focus {
  topic: Topic = :whole_text,
  has_own_subject: Bool = false,
  // Where the noun of the last count is, if that was of a word that came before it.
  list_end: Size? = none,
  // The words before this belong to earlier counts, so they can't be a later one's topic.
  first_unused: Size = 0,
}

pub fn Focus.new() -> Focus { Focus {} }

pub fn Focus.move_to(edit self, sentence: [Word], at: Size) {
  if @topic is :any_word and clauses.ends_denial(sentence, at) { @topic = :whole_text }

  // A clause such as "if anything" can bring a subject, but doesn't take away the one before it.
  if clauses.may_start_at(sentence, at) {
    @has_own_subject = subject_is_whole_text(sentence, at)
  } else if clauses.starts_at(sentence, at) and subject_is_whole_text(sentence, at) {
    @has_own_subject = true
  }
}

pub fn Focus.pass_word(edit self, sentence: [Word], at: Size) {
  if at >= @first_unused and speaks_of_word(sentence, at) {
    (@topic, @has_own_subject) = (word_topic(sentence, at), false)
  } else if @has_own_subject and spotting.ends_count(sentence, at) {
    @topic = :whole_text
  }
}

// Returns the topic of the count whose noun is at `at`.
pub fn Focus.pass_count(
  edit self,
  sentence: [Word],
  at: Size,
  number: Span,
  measure: Measure,
) -> Topic {
  holder = word_that_holds(sentence, at)

  // How often a word appears is a count of a whole text, so that word is still the topic afterward.
  if measure is :occurrences(_) {
    return if holder is none { :whole_text } else { :another_word }
  }

  var topic = replace(edit @topic, :whole_text)
  if @has_own_subject { topic = :whole_text }
  if @list_end is some(end) and is_listed(sentence, end, at, number, measure) {
    topic = :another_word
  }

  @list_end = if topic is :whole_text { none } else { at }
  later = holder else return topic
  @first_unused = later + 1
  word_topic(sentence, later)
}

// Whether a clause that starts here has a whole text for its subject, and not one of its words. "My
// neighbor's" isn't one, since that may be short for its longest word.
fn subject_is_whole_text(sentence: [Word], at: Size) -> Bool {
  next = word_after(sentence, at)
  match sentence[at].text {
    "this" | "paragraph" | "we" => true
    "my" => not next.ends_with("'s")
    "the" => next == "other"
      or pointing.is_neighbor(next)
      or pointing.leads_to(sentence, at, pointing.is_text)
    "that" | "our" => pointing.is_text(next)
    "its" => pointing.leads_to(sentence, at, pointing.is_neighbor)
    "in" => next is not "" | "in"
      and clauses.has_later_subject(sentence, at)
      and subject_is_whole_text(sentence, at + 1)
    word => pointing.is_i(word) or clauses.says_there_are(sentence, at)
  }
}

// Whether the count whose noun is at `at` goes on from the one that ended at `end`, as in "six
// letters and two e's". One of words can't, nor one that says what it's in.
fn is_listed(sentence: [Word], end: Size, at: Size, number: Span, measure: Measure) -> Bool {
  spotting.next_in_list(sentence, end) is some(first)
    and sentence[first].span.start == number.start
    and measure is not :words
    and not says_where(sentence, at)
}

// Whether the count whose noun is at `at` goes on to say what it's in.
fn says_where(sentence: [Word], at: Size) -> Bool {
  word_after(sentence, at) == "in" and not clauses.starts_opinion(sentence, at + 1)
}

// Finds the last word of "nine letters in its longest word", given the position of "letters".
pub fn word_that_holds(sentence: [Word], at: Size) -> Size? {
  if not says_where(sentence, at) { return none }
  for later in at + 2..min(at + 2 + clauses.max_phrase_words, sentence.size) {
    if not sentence[later].follows_space() or sentence[later].text == "and" { break }
    if clauses.ends_clause(sentence[later].text) and sentence.get(later + 3)?.specimen is not none {
      break
    }

    if sentence[later].text == "word" or implies_word(sentence, later) { return later }
  }

  none
}

// Whether a later "It" would stand for a word of this sentence. A count of "one word" doesn't pick
// one out, and nor does "in a word".
pub fn picks_out_word(sentence: [Word]) -> Bool {
  any at in 0..sentence.size {
    before = word_before(sentence, at)
    speaks_of_word(sentence, at)
      and not (before != "" and numerals.ends_number(sentence, at - 1))
      and not (before == "a" and word_before(sentence, at - 1) == "in")
  }
}

fn speaks_of_word(sentence: [Word], at: Size) -> Bool {
  sentence[at].text == "word"
    or (sentence[at].text == "words" and pointing.is_place(word_before(sentence, at)))
    or implies_word(sentence, at)
}

// Whether this is a "longest" or a "shortest" that has "word" left out, as in "my shortest" and
// "the longest has".
fn implies_word(sentence: [Word], at: Size) -> Bool {
  if sentence[at].text is not "longest" | "shortest" { return false }
  owner = word_before(sentence, at)
  match word_after(sentence, at).trim_suffix("'s") {
    "word" | "words" | "sentence" | "sentences" | "paragraph" | "paragraphs" => false
    "has" | "is" => true
    else => owner is "my" | "its" or owner.ends_with("'s")
  }
}

fn word_topic(sentence: [Word], at: Size) -> Topic {
  kind_at = if implies_word(sentence, at) { at } else { at - 1 }
  kind = sentence.get(kind_at)?.text else return :any_word
  if kind is "longest" | "shortest" {
    rank = word_before(sentence, kind_at)
    if rank == "next" or pointing.is_place(rank) { return :another_word }
    return if kind == "longest" { :longest_word } else { :shortest_word }
  }

  if kind is "the" | "this" or pointing.is_place(kind) or pointing.pointers.has(kind) {
    :another_word
  } else {
    :any_word
  }
}
