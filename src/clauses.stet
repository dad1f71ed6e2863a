// Finds where a sentence's clauses start and end. A comma or an "and" may or may not start one, so
// the rules of reading differ in how sure they need to be:
//
// - `starts_at` is sure. It's for a rule that would go wrong at every comma of a list.
// - `opens_later_clause` adds two places where the words that follow leave no doubt.
// - `may_start_at` takes any punctuation. It's for a rule that goes on to look for a subject.
// - `ends_denial` and `limits_reach` are about how far "not" and "in" carry.
//
// Each difference changes how some sentence is read, and clauses.tests has an example of each.
import ./numbers
import ./phrasing { Word, word_after, word_before }

// The kinds of word that join clauses.
//
// - One that `opens_clause` is followed by a new clause. "As" needn't be, as in "as many as".
// - One that `ends_clause` parts a subject from its verb, or a verb from its count. "Although" and
//   "since" may only bring in an aside, as in "my neighbor although shy has".
// - One that `joins_equals` puts something new beside what came before. After the others, a name or
//   a subject may go on, as in "my so shy neighbor" and "I have if anything ten letters".
table Joiner    | opens_clause: Bool | ends_clause: Bool | joins_equals: Bool {
  coordinating  | true               | true              | true
  subordinating | true               | true              | false
  aside         | true               | false             | false
  comparing     | false              | false             | true
}

fn joiner(word: Str) -> Joiner? {
  match word {
    "and" | "but" | "though" | "whereas" | "while" | "yet" => :coordinating
    "because" | "if" | "so" | "when" => :subordinating
    "although" | "since" => :aside
    "as" => :comparing
    else => none
  }
}

fn opens_clause(word: Str) -> Bool { joiner(word)?.opens_clause == true }
pub fn ends_clause(word: Str) -> Bool { joiner(word)?.ends_clause == true }
pub fn joins_equals(word: Str) -> Bool { joiner(word)?.joins_equals == true }

const adverbs: List<Text> = ["also", "altogether", "here", "now", "overall", "still", "then"]

// As many as in "the other paragraph's longest word".
pub const max_phrase_words = 5

// Whether this word comes after a semicolon or a word that opens a clause, with at most a comma and
// an adverb between, as in "but now I".
pub fn starts_at(sentence: [Word], at: Size) -> Bool {
  start = if adverbs.has(word_before(sentence, at)) { at - 1 } else { at }
  word = sentence[start]
  if word.gap.has(';') { return true }
  if start == 0 or not (word.follows_space() or word.follows_comma()) { return false }
  opens_clause(sentence[start - 1].text)
}

// Whether the name here is the first in a clause other than the sentence's first. It may come after
// "but in", or after any punctuation if "has" follows.
pub fn opens_later_clause(sentence: [Word], at: Size) -> Bool {
  starts_at(sentence, at)
    or (at > 0 and is_fronted(sentence, at - 1))
    or (at > 0 and not sentence[at].follows_space() and leads_to_has(sentence, at))
}

// Whether this word comes after any punctuation or a word that joins equals, outside a number.
pub fn may_start_at(sentence: [Word], at: Size) -> Bool {
  (not sentence[at].follows_space() or joins_equals(word_before(sentence, at)))
    and not is_inside_number(sentence, at)
}

// Whether a "not" before this word stops here. It carries past "and", as in "I don't have nine
// words and ten e's".
pub fn ends_denial(sentence: [Word], at: Size) -> Bool {
  word = sentence[at]
  (not word.follows_space() and not is_inside_number(sentence, at)) or word.text == "but"
}

// Whether a later "in my neighbor" takes nothing before this word from a text that's been named. It
// reaches past any joiner but "and" and "but", as in "two words as well as one e in my neighbor".
// A comma or an "and" inside a number counts too, and the reach then takes that number whole.
pub fn limits_reach(word: Word) -> Bool { word.text is "and" | "but" or not word.follows_space() }

// Whether this word goes on with a number after its comma or its "and".
fn is_inside_number(sentence: [Word], at: Size) -> Bool {
  before = if word_before(sentence, at) == "and" { at - 2 } else { at - 1 }
  before >= 0
    and numbers.is_scale(sentence[before].text)
    and numbers.is_number_word(sentence[at].text)
    and sentence[before + 1..=at].all(word => word.follows_space() or word.follows_comma())
}

// Whether this is an "in" that opens a clause, and so says nothing of the one before, as in "but in
// my neighbor there are".
pub fn is_fronted(sentence: [Word], at: Size) -> Bool {
  sentence[at].text == "in"
    and (starts_at(sentence, at)
      or (not sentence[at].follows_space() and has_later_subject(sentence, at)))
}

// Whether "there are" or `the word "…"` comes later in this clause.
pub fn has_later_subject(sentence: [Word], at: Size) -> Bool {
  for later in at + 1..sentence.size {
    word = sentence[later]
    if word.specimen is not none { return true }
    if not word.follows_space() or joins_equals(word.text) { break }
    if starts_at(sentence, later) { break }
    if says_there_are(sentence, later) { return true }
  }

  false
}

// Whether `but the word "…"` starts a clause here. After "and", it may only go on with a list.
pub fn turns_to_specimen(sentence: [Word], at: Size) -> Bool {
  sentence.get(at + 2)?.specimen is not none
    and starts_at(sentence, at)
    and not sentence[..at].last_items(2).any(word => word.text == "and")
}

pub fn says_there_are(sentence: [Word], at: Size) -> Bool {
  sentence[at].text == "there" and word_after(sentence, at) is "is" | "are"
}

// Whether the name that starts here is the subject of "has", as in "my shy neighbor has". If
// it's in a phrase that `is_set_off`, punctuation may end it.
pub fn leads_to_has(sentence: [Word], at: Size, is_set_off: Bool = false) -> Bool {
  for word in sentence[at + 1..].first_items(max_phrase_words) {
    if word.text is "has" | "holds" | "contains" { return is_set_off or word.follows_space() }
    if not word.follows_space() or ends_clause(word.text) or word.text is "that" | "which" { break }
  }

  false
}

// Whether "in my opinion" starts here, or "in my very humble opinion".
pub fn starts_opinion(sentence: [Word], at: Size) -> Bool {
  if sentence[at].text != "in" or word_after(sentence, at) != "my" { return false }
  for before in at + 1..at + 4 {
    next = word_after(sentence, before)
    if next == "" or joins_equals(next) { break }
    if next == "opinion" { return true }
  }

  false
}
