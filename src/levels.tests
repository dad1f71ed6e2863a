import ./editor { Editor }

// Changes to the wording that let each level be solved, as what to find and what to type over it.
table rewording(level: Level) -> (Str, Str)? {
  :warm_up or :moving_target or :autogram => none
  :circles                                => ("note", "card")
  :made_to_measure                        => ("rest", "rest under the old tree")
  :vowels                                 => ("tiny", "little")
  :longest                                => ("hold", "own")
  :rationed                               => ("very cheerful poem", "frugal saying")
  :two_sentences                          => ("merely", "just")
  :neighbors                              => ("shy", "dear")
  :gossip                                 => ("fussy", "chatty")
  :inventory                              => ("will", "might")
  :blank_page                             => ("", "I have nine words.")
  :two_pages                              => ("", "My neighbor has nine words.")
}

fn select(edit editing: Editor, part: Str) {
  at = editing.current().text().find_bytes(part) else panic("the level has no {part}")
  editing.move_to(0, at)
  editing.move_to(0, at + part.size, is_selecting: true)
}

test "every level can be solved with the editor's own moves" {
  set_time_limit(120s)
  level = each(Level.all)
  var editing = Editor(level.start())
  expect not level.is_solved_by(editing.passage)
  if rewording(level) is some((part, typed)) {
    // The hint alone isn't enough.
    expect editing.find_hint() fails :nothing_nearby | :nothing_to_settle
    select(edit editing, part)
    editing.insert(typed)
  }

  if level is :autogram {
    for survivor in ["five", "eight", "six"] {
      select(edit editing, survivor)
      editing.toggle_lock()
    }
  }

  if not editing.passage.is_settled() { editing.find_hint() }
  editing.take_hint()
  expect level.is_solved_by(editing.passage)
}

test "each of a level's claims is a different one, so that none can stand in for another" {
  verdicts = each(Level.all).start().verdicts
  expect verdicts.all(wanted => verdicts.count(made => is_same_claim(made, wanted, false)) == 1)
}

test "dropping a claim, turning it on another text or changing a fixed number solves nothing" {
  for (level, text) in [
    (Level.circles, "This note has five words."),
    (:warm_up, "This sentence has, I say, seven words."),
    (:made_to_measure, "With seven words and five e's, yes."),
  ] {
    attempt = Passage([Paragraph(text), Paragraph()])
    expect attempt.is_settled() and not level.is_solved_by(attempt)
  }
}
