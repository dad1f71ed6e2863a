// Finds the claims in a paragraph. A claim is a number in words and then what it counts, as in
// "nine words" or "four e's". Wording that would change its meaning, such as "more than" or "not",
// leaves the count unchecked, since that's better than lit for something that it doesn't say.
import ./clauses
import ./counting { Measure, Span }
import ./naming { About, Setting, Subject }
import ./nouns { Noun }
import ./numbers { Number }
import ./numerals
import ./phrasing { Word, ends_phrase, word_before }
import ./spotting
import ./times
import ./topics { Focus }

// `number` and `noun` are where its two parts are in the paragraph. Of "question marks", `noun` is
// only the word that takes the plural.
pub data Claim {
  number: Span,
  noun: Span,
  stated: Number,
  measure: Measure,
  subject: Subject = :paragraph,
}

// `unchecked` is where each count is that isn't a claim.
pub data Reading { claims: List<Claim>, unchecked: List<Span> }

const denials: List<Text> = ["cannot", "neither", "never", "nor", "not", "without"]

const hedges: List<Text> = [
  "about", "almost", "approximately", "around", "least", "minus", "most", "nearly", "or", "over",
  "point", "roughly", "than", "under",
]

// `is_first` says whether the text is paragraph A.
pub fn of(text: [Char], is_first: Bool = true) -> Reading {
  // Every count is either a claim or unchecked, and never both.
  claim every count in spotting.find_counts(phrasing.sentences(text)) {
    result.unchecked.has(count) != any said in result.claims { said.noun.end == count.end }
  }

  sentences = phrasing.sentences(text)
  claims = read_claims(sentences, counting.sentences(text), is_first)

  // Whatever keeps a count from being a claim leaves it here, so no rule can drop one in silence.
  claim_ends = Set.of(claims.map(said => said.noun.end))
  unchecked = spotting.find_counts(sentences).filter(count => not claim_ends.has(count.end))
  Reading { claims, unchecked }
}

fn read_claims(sentences: [List<Word>], spans: [Span], is_first: Bool) -> List<Claim> {
  var found = List<Claim>(), antecedent = About {}
  for position, sentence in sentences {
    setting = Setting { itself: :sentence(position, spans[position]), is_first }
    subjects = naming.subjects_in(sentence, setting, antecedent)
    antecedent = naming.antecedent_after(sentence, subjects[sentence.size - 1])

    // "Together" may add up several texts, and no claim can be checked against that.
    if not sentence.any(word => word.text == "together") {
      found.append(claims_in(sentence, subjects))
    }
  }

  found
}

// `subjects` has what the sentence is about at each of its words.
fn claims_in(sentence: [Word], subjects: [About]) -> List<Claim> {
  var found = List<Claim>(), denial = Denial {}, focus = Focus()
  for at, about in subjects {
    denial.move_to(sentence, at)
    focus.move_to(sentence, at)
    counted = read_count(sentence, at) else {
      focus.pass_word(sentence, at)
      continue
    }

    if counted.measure is :occurrences(_) { denial.resume_after_specimen() }
    picked = focus.pass_count(sentence, at, counted.number, counted.measure)
    topic = if about.topic is :whole_text { picked } else { about.topic }
    if not denial.is_in_force
        and about.text is :known(subject)
        and topics.narrow(counted.measure, topic) is some(measure) {
      found.push(Claim { ..counted, measure, subject })
    }
  }

  found
}

// Follows a "not" along its sentence. `reached_specimen` is whether one led up to the last
// specimen, whose quotation marks ended it.
type Denial { is_in_force: Bool = false, reached_specimen: Bool = false }

fn Denial.move_to(edit self, sentence: [Word], at: Size) {
  word = sentence[at]
  if word.specimen is not none { @reached_specimen = @is_in_force }
  if clauses.ends_denial(sentence, at) { @is_in_force = false }
  if denials.has(word.text) or word.text.ends_with("n't") { @is_in_force = true }
}

// The denial in `I don't think the word "a" appears two times` goes on to the number of times.
fn Denial.resume_after_specimen(edit self) {
  if @reached_specimen { @is_in_force = true }
}

// Reads a number and its noun, where the noun ends at `at`.
fn read_count(sentence: [Word], at: Size) -> Claim? {
  Noun { first: end, measure, is_plural } =
    try (nouns.noun_at(sentence, at) else times.noun_at(sentence, at))
  if nouns.is_lookalike(sentence, at) or nouns.has_split_ending(sentence, at) { return none }

  // This leaves out "one letter z".
  if measure is :letters | :vowels | :consonants | :characters
      and nouns.precedes_letter(sentence, at) {
    return none
  }

  first = numerals.start_of_spelling(sentence, end)
  if first == end or not sentence[end].follows_space() { return none }
  if numerals.continues_number(sentence, first) { return none }

  // This leaves out "a hundred (five words)", but not "one thousand, two hundred words".
  if not sentence[first + 1..end].all(word => word.follows_space() or word.follows_comma()) {
    return none
  }

  stated = try numbers.parse(sentence[first..end].map(word => word.text).join(" "))

  // This leaves out "a nine word note".
  if not is_plural and stated != 1 { return none }
  if is_hedged(sentence, first, at) { return none }
  if measure is :occurrences(_) and not times.is_worded_as_claim(sentence, first, at) {
    return none
  }

  number = Span { start: sentence[first].span.start, end: sentence[end - 1].span.end }
  Claim { number, noun: sentence[at].span, stated, measure }
}

// Whether the count from `first` to `last` is only a bound or a guess.
fn is_hedged(sentence: [Word], first: Size, last: Size) -> Bool {
  if first > 0 and hedges.has(sentence[first - 1].text) { return true }
  if word_before(sentence, first) == "to" and word_before(sentence, first - 1) == "up" {
    return true
  }

  match sentence[last + 1..].first_items(3).map(word => word.text) {
    ["or", ..] => sentence[last + 1].follows_space() or sentence[last + 1].follows_comma()
    ["at", "least" | "most", ..] => ends_phrase(sentence, last + 2)
    ["at", "the", "least" | "most"] => ends_phrase(sentence, last + 3)
    else => false
  }
}
