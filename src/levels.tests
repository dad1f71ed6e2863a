import ./editor { Editor }
import ./model
import ./samples { passage_of }
import ./scoreboard

// Changes to the wording that let each level be solved, as what to find and what to type over it.
table rewording(level: Level) -> (Str, Str)? {
  :warm_up or :moving_target or :autogram or :punctuation or :echoes => none
  :circles         => ("note", "card")
  :made_to_measure => ("rest", "rest under the old tree")
  :vowels          => ("tiny", "little")
  :longest         => ("hold", "own")
  :rationed        => ("very cheerful poem", "frugal saying")
  :two_sentences   => ("merely", "just")
  :neighbors       => ("shy", "dear")
  :gossip          => ("fussy", "chatty")
  :inventory       => ("will", "might")
  :blank_page      => ("", "I have nine words.")
  :two_pages       => ("", "My neighbor has nine words.")
}

fn select(edit editing: Editor, part: Str) {
  at = editing.current().text().find_bytes(part) else panic("the level has no {part}")
  editing.move_to(0, at)
  editing.move_to(0, at + part.size, is_selecting: true)
}

test "every level can be solved with the editor's own moves" {
  set_time_limit(120s)
  level = each(Level.all)
  var editing = Editor(level.start())
  expect not level.is_solved_by(editing.passage)
  if rewording(level) is some((part, typed)) {
    // The hint alone isn't enough.
    expect editing.find_hint() fails :nothing_nearby | :nothing_to_settle
    select(edit editing, part)
    editing.insert(typed)
  }

  if level is :autogram {
    for survivor in ["five", "eight", "six"] {
      select(edit editing, survivor)
      editing.toggle_lock()
    }
  }

  if not editing.passage.is_settled() { editing.find_hint() }
  editing.take_hint()
  expect level.is_solved_by(editing.passage)
}

// Whether pressing Enter once on each of these claims solves the level, in some order.
fn is_solved_by_correcting(level: Level, editing: Editor, claims: [Size]) -> Bool {
  level.is_solved_by(editing.passage) or claims.any(at => {
    var next = copy editing
    next.move_to(0, next.passage.verdicts[at].said.number.start)
    next.correct() catch :already_true {}
    is_solved_by_correcting(level, next, claims.filter(other => other != at))
  })
}

test "correcting each claim once solves neither the level on marks nor the one on words" {
  level = each(Level.punctuation, :echoes, :warm_up)
  claims = List.filled_by(level.start().verdicts.size, at => Size(at))
  expect is_solved_by_correcting(level, Editor(level.start()), claims) == (level is :warm_up)
}

// Names the claims that a level starts with, and the number of each that's locked.
fn demands(level: Level) -> Text {
  start = level.start()
  start.verdicts
    .map(wanted => {
      name = scoreboard.claim_name(wanted, level.has_neighbor())
      if start.paragraphs[wanted.side].has_lock(wanted.said.number) {
        "{wanted.said.stated} {name}"
      } else {
        name
      }
    })
    .join(", ")
}

// A level asks only for the claims that are found in it, so one that was missed could be deleted.
test demands {
  :warm_up         => "words in sentence"
  :moving_target   => "letters in sentence"
  :circles         => "words, e's"
  :made_to_measure => "12 words, 9 e's"
  :vowels          => "vowels, consonants"
  :longest         => "longest word, letters, e's"
  :rationed        => "consonants, t's, 2 e's"
  :two_sentences   => "vowels in sentence, letters in sentence, e's"
  :neighbors       => "letters in B, e's in B, vowels in A, t's in A"
  :gossip          => "words in A, vowels in B, n's in B, longest word in B, letters in B, consonants in A, o's in A"
  :inventory       => "e's, h's, i's, n's, o's, r's, s's, t's"
  :punctuation     => "characters, spaces, commas, hyphens, apostrophes"
  :echoes          => `"one", "two", "three", "four"`
  :blank_page      => ""
  :two_pages       => ""
}

test "the autogram asks for all of its letters" {
  expect demands(:autogram).replace("'s in sentence", "")
    == "a, c, d, e, f, g, h, i, l, m, n, o, p, r, s, t, v, w, x, y, 1 z"
}

test "each of a level's claims is a different one, so that none can stand in for another" {
  verdicts = each(Level.all).start().verdicts
  expect verdicts.all(wanted => verdicts.count(made => counts_same_thing(made, wanted)) == 1)
}

test "dropping a claim, turning it on another text or changing a fixed number solves nothing" {
  for (level, text) in [
    (Level.circles, "This note has five words."),
    (:warm_up, "[This sentence has], I say, seven [words.]"),
    (:made_to_measure, "With seven words and five e's, yes."),
  ] {
    attempt = passage_of(text)
    expect attempt.is_settled() and not level.is_solved_by(attempt)
  }
}

test "a level's sentence can't leave its claim to another sentence" {
  for text in [
    "[This sentence has] many [words.] This sentence has five words.",
    "[This sentence has] many [words.] It has five words.",
    "[This sentence has] none. This sentence has five [words.]",
  ] {
    attempt = passage_of(text)
    expect attempt.is_settled() and not Level.warm_up.is_solved_by(attempt)
  }

  reworded = each(
    "Hello. Yes: [This sentence has] just seven [words.] Bye.",
    "[This sentence has] six [words.]..really",
  )
  expect Level.warm_up.is_solved_by(passage_of(reworded))
}

// Words one of a level's claims as a claim about "this sentence", with no stop.
fn about_this_sentence(wanted: Verdict, start: Passage) -> Text {
  count =
    Text.from_chars(start.texts()[wanted.side][wanted.said.number.start..wanted.said.noun.end])
  match wanted.said.measure {
    :longest_word => "This sentence has {count} in the longest word"
    :occurrences(word) => "In this sentence the word \"{word}\" appears {count}"
    else => "This sentence has {count}"
  }
}

test "a new sentence does for a level's claim just when it counts all of the same paragraph" (
  level: Level,
  picks: (u8, u8),
) {
  openings = ["", "", "  ", "(", "... ", "Hi. ", "7! "]
  endings = ["", ".", ".  ", "?!)", " . ", ". Hi.", ". ,", ". .", ". 🙂 "]
  start = level.start()
  for wanted in start.verdicts {
    written = openings[picks.0 % openings.size]
      + about_this_sentence(wanted, start)
      + endings[picks.1 % endings.size]
    attempt = start.with_paragraph(wanted.side, Paragraph(written))
    made =
      attempt.verdicts.first_where(verdict => verdict.side == wanted.side) else panic("{written}")
    counted = judging.subject_text(attempt.texts(), made.side, made.said.subject)
    is_all = model.count(counted, :characters) == model.count(written.char_list(), :characters)
    of_paragraph: Fate = if is_all { :kept } else { :narrowed }
    expect fate_of(wanted, start, attempt)
      == if wanted.said.subject is :paragraph { of_paragraph } else { :dropped }
  }
}
