// Works out how far back a text that's named after "in" reaches, as in "There are nine words in the
// other paragraph". It goes to "there are" or the sentence's start if it's the first to be named
// since then, and otherwise to the last "and", "but" or comma. If that's in a list of counts, it
// takes the whole list, unless what it names is a word, as in "in my longest word".
import ./clauses
import ./nouns { Count }
import ./phrasing { Word }
import ./spotting
import ./topics

// Follows the reach along a sentence. Call `move_to` at each word, and then `pass_name` if a
// subject is named there.
pub type Reach {
  // The first word that the latest "in" takes.
  pub readonly start: Size = 0,
  // The first word that an "in" here would take, if there were no list.
  limit: Size = 0,
  // Whether a subject has been named since "there are" or the sentence's start.
  is_named: Bool,
  // These two don't change, and are empty if the sentence has no "in".
  counts: List<Count> = [],
  list_starts: List<Size> = [],
}

// `is_named` says whether the sentence begins with a subject from the one before.
pub fn Reach.new(sentence: [Word], is_named: Bool) -> Reach {
  if not sentence.any(word => word.text == "in") { return Reach { is_named } }
  counts = spotting.listable_counts(sentence)
  list_starts = spotting.list_starts(sentence, counts)
  Reach { is_named, counts, list_starts }
}

pub fn Reach.move_to(edit self, sentence: [Word], at: Size) {
  if @is_named and clauses.limits_reach(sentence[at]) { @limit = at }
  if clauses.says_there_are(sentence, at) { (@is_named, @limit) = (false, at) }

  // With no count to come, "there are two words, but in my neighbor" can only mean the one before.
  has_later_count = @counts.last() is some(count) and at < count.first
  if has_later_count
      and (clauses.is_fronted(sentence, at) or clauses.turns_to_specimen(sentence, at)) {
    @limit = at
  }

  if sentence[at].text == "in" {
    names_word = at > 0 and topics.word_that_holds(sentence, at - 1) is not none
    @start = if names_word { @limit } else { @list_starts[@limit] }
  }
}

pub fn Reach.pass_name(edit self, at: Size) { (@is_named, @limit) = (true, at) }

// Whether the latest "in" stops short of the sentence's first count.
pub fn Reach.spares_first_count(self) -> Bool {
  @counts.first() is some(count) and count.first < @start
}
