// Looks for nearby numbers that make every claim true. The solver only proposes them: they're
// written into the text, and that text is judged like any other before it counts as found.
import ./counting
import ./judging { Texts, Verdict }
import ./numbers { Number }
import ./passage { Passage }
import ./respelling
import ./solver { Choice, Rule, Unknown }
import ./wording

// How far from a claim's present count the search looks.
pub const reach = 20

// Enough for a fraction of a second. It's in steps and not in time, so that it always ends alike.
pub const usual_steps = 400_000_000

// What it costs, in the solver's steps, to count one spelling, and to judge one character.
const steps_per_amount = 40
const steps_per_char = 200

// What a part with no words gives to the shortest word, so that any other part's is shorter.
const no_shortest_word = Int.max_value()

// There's no case for "impossible", since the search never learns that: it tries only some
// numbers, in one wording.
pub type Outcome = found(Passage) | nothing_nearby | gave_up

pub fn search(start: Passage, max_steps: Int) -> Outcome {
  claim if result is :found(hint) { is_hint_for(hint, start) }
  claim terminates

  claims = start.verdicts.size
  chars = start.paragraphs[0].glyphs.size + start.paragraphs[1].glyphs.size
  setup_steps = claims * (claims * (2 * reach + 2) * steps_per_amount + chars)
  if setup_steps > max_steps { return :gave_up }

  rest = without_claims(start)
  choices = start.verdicts.map(verdict => choices_for(start, verdict))
  unknowns = List.filled_by(claims, at => unknown_for(start.verdicts[at], at, choices, rest))
  match solver.solve(
    unknowns,
    max_steps - setup_steps,
    chars * steps_per_char,
    values => solution(start, values) is not none,
  ) {
    :found(values) => :found(solution(start, values) else panic("it was accepted a moment ago"))
    :none_fit => :nothing_nearby
    :out_of_steps => :gave_up
  }
}

// Every claim is true and none is lost, no count is unchecked, and only numbers and plural endings
// differ, none of them locked.
pub spec fn is_hint_for(hint: Passage, start: Passage) -> Bool {
  (every verdict in hint.verdicts { verdict.said.stated == verdict.actual })
    and hint.verdicts.size == start.verdicts.size
    and hint.unchecked.size == 0
    and wording.is_respelling(hint, start)
    and hint.has_locks_of(start)
}

fn solution(start: Passage, values: [Int]) -> Passage? {
  claim if result is some(hint) { is_hint_for(hint, start) }

  proposed = try respelling.renumbered(start, values.map(value => Number(value)))
  if proposed.is_settled() { proposed } else { none }
}

// Returns the texts with spaces in place of each claim, so that all positions stay the same.
fn without_claims(start: Passage) -> Texts {
  var texts = start.texts()
  for verdict in start.verdicts {
    for at in verdict.said.number.start..verdict.said.noun.end { texts[verdict.side][at] = ' ' }
  }

  texts
}

// `at` is the verdict's position, and `choices` has those of every claim.
fn unknown_for(verdict: Verdict, at: Size, choices: [List<Choice>], rest: Texts) -> Unknown {
  said = verdict.said
  others = judging.subject_text(rest, verdict.side, said.subject)
  (rule, base): (Rule, Int) = match said.measure {
    :longest_word => (:maximum, counting.count(others, :longest_word))

    // It's zero only in a text with no letters, so no claim's words are there to change it.
    :shortest_word if verdict.actual == 0 => (:minimum, 0)
    :shortest_word => {
      length = counting.count(others, :shortest_word)
      (:minimum, if length == 0 { no_shortest_word } else { length })
    }

    // Counting `others` wouldn't do, since its blanks change the spaces and the sentences.
    else => (:sum, verdict.actual - choices.sum(of_claim => of_claim[0].amounts[at]))
  }

  Unknown { base, rule, choices: choices[at] }
}

// The first is the claim as it's written.
fn choices_for(start: Passage, verdict: Verdict) -> List<Choice> {
  nearby_values(verdict).filter_map(value => {
    phrase = try respelling.phrase_for(start.paragraphs[verdict.side], verdict.said, value)
    amounts = start.verdicts.map(other => {
      if is_counted_by(verdict, other) { return counting.count(phrase, other.said.measure) }
      if other.said.measure is :shortest_word { no_shortest_word } else { 0 }
    })

    Choice { value, amounts }
  })
}

// The number that's written comes first, and then those closest to it, so that a hint changes
// little.
fn nearby_values(verdict: Verdict) -> List<Number> {
  var values: List<Number> = [verdict.said.stated]
  for value in verdict.actual - reach..=verdict.actual + reach {
    if Number.of(value) is some(number) { values.push_unique(number) }
  }

  values.sorted_by(value => (value - verdict.said.stated).abs())
}

// Whether one claim's words are in the text that another is about.
fn is_counted_by(inner: Verdict, outer: Verdict) -> Bool {
  match outer.said.subject {
    :paragraph => inner.side == outer.side
    :neighbor => inner.side != outer.side
    :sentence(_, span) =>
      inner.side == outer.side and span.start <= inner.said.number.start < span.end
  }
}
