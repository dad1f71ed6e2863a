// Finds the claims in a paragraph. A claim is a number in words and then what it counts, as in
// "nine words" or "four e's". Wording that would change its meaning, such as "more than" or "not",
// leaves the count unchecked, since that's better than lit for something that it doesn't say.
import ./clauses
import ./counting { Measure, Span }
import ./naming { About, Subject }
import ./nouns { Noun }
import ./numbers { Number }
import ./numerals
import ./phrasing { Word, ends_phrase, word_after, word_before }
import ./pointing
import ./spotting
import ./times

// `number` and `noun` are where its two parts are in the paragraph. Of "question marks", `noun` is
// only the word that takes the plural.
pub data Claim {
  number: Span,
  noun: Span,
  stated: Number,
  measure: Measure,
  subject: Subject = :paragraph,
}

// `unchecked` is where each count is that isn't a claim.
pub data Reading { claims: List<Claim>, unchecked: List<Span> }

// What the words before a claim have been talking about. `any_word` doesn't say which, as in "in a
// word", and lasts only until the next punctuation or "but".
type Topic = whole_text | longest_word | shortest_word | another_word | any_word

const denials: List<Text> = ["cannot", "neither", "never", "nor", "not", "without"]

const hedges: List<Text> = [
  "about", "almost", "approximately", "around", "least", "minus", "most", "nearly", "or", "over",
  "point", "roughly", "than", "under",
]

// `is_first` says whether the text is paragraph A.
pub fn of(text: [Char], is_first: Bool = true) -> Reading {
  // Every count is either a claim or unchecked, and never both.
  claim every count in spotting.find_counts(phrasing.sentences(text)) {
    result.unchecked.has(count) != any said in result.claims { said.noun.end == count.end }
  }

  sentences = phrasing.sentences(text)
  claims = read_claims(sentences, counting.sentences(text), is_first)

  // Whatever keeps a count from being a claim leaves it here, so no rule can drop one in silence.
  claim_ends = Set.of(claims.map(said => said.noun.end))
  unchecked = spotting.find_counts(sentences).filter(count => not claim_ends.has(count.end))
  Reading { claims, unchecked }
}

fn read_claims(sentences: [List<Word>], spans: [Span], is_first: Bool) -> List<Claim> {
  var found = List<Claim>(), subject = About.known(:paragraph), follows_word = false
  for position, sentence in sentences {
    if not naming.carries_on(sentence) { (subject, follows_word) = (:known(:paragraph), false) }
    itself = Subject.sentence(position, spans[position])
    subjects = naming.subjects_in(sentence, itself, subject, follows_word, is_first)

    // "Together" may add up several texts, and no claim can be checked against that.
    if not sentence.any(word => word.text == "together") {
      found.append(claims_in(sentence, subjects))
    }

    last = subjects[sentence.size - 1]
    if last is not :word { (subject, follows_word) = (last, picks_out_word(sentence)) }
  }

  found
}

// Once a word is picked out, the next count is of that word, and so are any that are listed with
// it. But a clause with a subject of its own, as in "my longest word is short, and I have ten
// letters", isn't about the word.
fn claims_in(sentence: [Word], subjects: [About]) -> List<Claim> {
  var found = List<Claim>(), topic = Topic.whole_text, has_own_subject = false, is_denied = false

  // The last word that an earlier claim has used, which can't also be a later one's topic.
  var used = -1

  // Where the noun of the last count is, if that was of a word that came before it.
  var list_end: Size? = none

  // Whether a denial led up to the last specimen, whose quotation marks ended it.
  var is_specimen_denied = false
  for at, word in sentence {
    if word.specimen is not none { is_specimen_denied = is_denied }
    if clauses.ends_denial(sentence, at) {
      is_denied = false
      if topic is :any_word { topic = :whole_text }
    }

    if denials.has(word.text) or word.text.ends_with("n't") { is_denied = true }
    if clauses.may_start_at(sentence, at) {
      has_own_subject = subject_is_whole_text(sentence, at)
    } else if clauses.starts_at(sentence, at) {
      has_own_subject = has_own_subject or subject_is_whole_text(sentence, at)
    }

    if read_count(sentence, at) is some(counted) {
      // This is of a whole text, so the word that it picks out is still the topic.
      if counted.measure is :occurrences(_) {
        is_denied = is_denied or is_specimen_denied
        if not is_denied
            and spotting.word_that_holds(sentence, at) is none
            and subjects[at] is :known(subject) {
          found.push(Claim { ..counted, subject })
        }

        continue
      }

      if has_own_subject { topic = :whole_text }
      if list_end is some(end) and is_listed(sentence, end, at, counted) { topic = :another_word }
      list_end = if topic is :whole_text { none } else { at }

      later = spotting.word_that_holds(sentence, at)
      if later is some(position) { (topic, used) = (word_topic(sentence, position), position) }
      if not is_denied
          and subjects[at] is :known(subject)
          and narrow(counted.measure, topic) is some(measure) {
        found.push(Claim { ..counted, measure, subject })
      }

      topic = :whole_text
    } else if speaks_of_word(sentence, at) and at > used {
      (topic, has_own_subject) = (word_topic(sentence, at), false)
    } else if has_own_subject and spotting.ends_count(sentence, at) {
      topic = :whole_text
    }
  }

  found
}

// Whether a clause that starts here has a whole text for its subject, and not one of its words. "My
// neighbor's" isn't one, since that may be short for its longest word.
fn subject_is_whole_text(sentence: [Word], at: Size) -> Bool {
  next = word_after(sentence, at)
  match sentence[at].text {
    "this" | "paragraph" | "we" => true
    "my" => not next.ends_with("'s")
    "the" => next == "other"
      or pointing.is_neighbor(next)
      or pointing.leads_to(sentence, at, pointing.is_text)
    "that" | "our" => pointing.is_text(next)
    "its" => pointing.leads_to(sentence, at, pointing.is_neighbor)
    "in" => next is not "" | "in"
      and clauses.has_later_subject(sentence, at)
      and subject_is_whole_text(sentence, at + 1)
    word => pointing.is_i(word) or clauses.says_there_are(sentence, at)
  }
}

// Whether the count whose noun is at `at` goes on from the one that ended at `end`, as in "six
// letters and two e's". One of words can't, nor one that says what it's in.
fn is_listed(sentence: [Word], end: Size, at: Size, counted: Claim) -> Bool {
  spotting.next_in_list(sentence, end) is some(first)
    and sentence[first].span.start == counted.number.start
    and counted.measure is not :words
    and not spotting.says_where(sentence, at)
}

// A count of "one word" doesn't, and nor does "in a word".
fn picks_out_word(sentence: [Word]) -> Bool {
  any at in 0..sentence.size {
    before = word_before(sentence, at)
    speaks_of_word(sentence, at)
      and not (before != "" and numerals.ends_number(sentence, at - 1))
      and not (before == "a" and word_before(sentence, at - 1) == "in")
  }
}

fn speaks_of_word(sentence: [Word], at: Size) -> Bool {
  sentence[at].text == "word"
    or (sentence[at].text == "words" and pointing.is_place(word_before(sentence, at)))
    or spotting.implies_word(sentence, at)
}

// Of a single word, only the length of the longest or the shortest can be claimed.
table narrow(measure: Measure, topic: Topic) -> Measure? {
  _        | :whole_text    => measure
  :letters | :longest_word  => :longest_word
  :letters | :shortest_word => :shortest_word
  _        | _              => none
}

// Reads a number and its noun, where the noun ends at `at`.
fn read_count(sentence: [Word], at: Size) -> Claim? {
  Noun { first: end, measure, is_plural } =
    try (nouns.noun_at(sentence, at) else times.noun_at(sentence, at))
  if nouns.is_lookalike(sentence, at) or nouns.has_split_ending(sentence, at) { return none }

  // This leaves out "one letter z".
  if measure is :letters | :vowels | :consonants | :characters
      and nouns.precedes_letter(sentence, at) {
    return none
  }

  first = numerals.start_of_spelling(sentence, end)
  if first == end or not sentence[end].follows_space() { return none }
  if numerals.continues_number(sentence, first) { return none }

  // This leaves out "a hundred (five words)", but not "one thousand, two hundred words".
  if not sentence[first + 1..end].all(word => word.follows_space() or word.follows_comma()) {
    return none
  }

  stated = try numbers.parse(sentence[first..end].map(word => word.text).join(" "))

  // This leaves out "a nine word note".
  if not is_plural and stated != 1 { return none }
  if is_hedged(sentence, first, at) { return none }
  if measure is :occurrences(_) and not times.is_worded_as_claim(sentence, first, at) {
    return none
  }

  number = Span { start: sentence[first].span.start, end: sentence[end - 1].span.end }
  Claim { number, noun: sentence[at].span, stated, measure }
}

// Whether the count from `first` to `last` is only a bound or a guess.
fn is_hedged(sentence: [Word], first: Size, last: Size) -> Bool {
  if first > 0 and hedges.has(sentence[first - 1].text) { return true }
  if word_before(sentence, first) == "to" and word_before(sentence, first - 1) == "up" {
    return true
  }

  match sentence[last + 1..].first_items(3).map(word => word.text) {
    ["or", ..] => sentence[last + 1].follows_space() or sentence[last + 1].follows_comma()
    ["at", "least" | "most", ..] => ends_phrase(sentence, last + 2)
    ["at", "the", "least" | "most"] => ends_phrase(sentence, last + 3)
    else => false
  }
}

fn word_topic(sentence: [Word], at: Size) -> Topic {
  kind_at = if spotting.implies_word(sentence, at) { at } else { at - 1 }
  kind = sentence.get(kind_at)?.text else return :any_word
  if kind is "longest" | "shortest" {
    rank = word_before(sentence, kind_at)
    if rank == "next" or pointing.is_place(rank) { return :another_word }
    return if kind == "longest" { :longest_word } else { :shortest_word }
  }

  if kind is "the" | "this" or pointing.is_place(kind) or pointing.pointers.has(kind) {
    :another_word
  } else {
    :any_word
  }
}
