// The levels, and what it takes to solve one.
import ./counting { Span }
import ./judging { Side, Verdict }
import ./paragraph { Glyph, Paragraph }
import ./passage { Passage }
import ./phrasing
import ./spotting

pub type Level =
  | warm_up
  | moving_target
  | circles
  | made_to_measure
  | vowels
  | longest
  | rationed
  | two_sentences
  | neighbors
  | gossip
  | inventory
  | autogram
  | punctuation
  | echoes
  | blank_page
  | two_pages

// In a paragraph, what's in square brackets is locked. `second` is none if there's only one.
pub data Puzzle { title: Str, brief: Str, first: Str, second: Str? = none }

pub fn Level.puzzle(self) -> Puzzle {
  match self {
    :warm_up => Puzzle {
      title: "Count Me In",
      brief: "A red claim is false. Press Enter to spell out its count, or retype it.",
      first: "[This sentence has] nine [words.]",
    }
    :moving_target => Puzzle {
      title: "A Moving Target",
      brief: "Numbers are made of letters too. Keep pressing Enter, and watch the count.",
      first: "[This sentence has] ten [letters.]",
    }
    :circles => Puzzle {
      title: "Round in Circles",
      brief: "Tab goes to the next claim. If the numbers only chase each other, change a word that isn't underlined, or add one.",
      first: "[This] note [has] nine [words and] four e's[.]",
    }
    :made_to_measure => Puzzle {
      title: "Made to Measure",
      brief: "Now the numbers are locked. Write an ending that makes them true.",
      first: "[With twelve words and nine e's, I] rest.",
    }
    :vowels => Puzzle {
      title: "Say It Aloud",
      brief: "The vowels are a, e, i, o and u. Ctrl-F looks for nearby numbers that fit your wording.",
      first: "[Say it aloud: this] tiny verse [has] ten [vowels and] ten [consonants.]",
    }
    :longest => Puzzle {
      title: "The Long and the Short",
      brief: "A hyphen makes one word of two, so a number may be the longest of all. Ctrl-K locks a word or a number that you want to keep.",
      first: "[My longest word has] two [letters, and I] hold ten [letters and] ten e's[.]",
    }
    :rationed => Puzzle {
      title: "Rationed",
      brief: "One e is spent on saying so, and most numbers can't afford another.",
      first: "[This] very cheerful poem [has] ten [consonants,] ten t's [and only two e's.]",
    }
    :two_sentences => Puzzle {
      title: "Wheels Within Wheels",
      brief: `"This sentence" counts only itself, but "I" is the whole paragraph.`,
      first: "[This sentence has] ten [vowels. This sentence has] merely ten [letters. Altogether, I have] ten e's[.]",
    }
    :neighbors => Puzzle {
      title: "Over the Fence",
      brief: "Each paragraph describes the other, so mending one upsets its neighbor.",
      first: "[My] shy [neighbor has] ten [letters and] ten e's[.]",
      second: "[My] nosy [neighbor has] ten [vowels and] ten t's[.]",
    }
    :gossip => Puzzle {
      title: "Gossip",
      brief: "These two talk about themselves as well as each other.",
      first: "[I have] ten [words. My] fussy [neighbor has] ten [vowels and] ten n's[, and its longest word has] ten [letters.]",
      second: "[I have] ten [letters. My] quiet [neighbor has] ten [consonants and] ten o's[.]",
    }
    :inventory => Puzzle {
      title: "Taking Stock",
      brief: "These are the letters that numbers are mostly made of.",
      first: "[Here you] will [find] ten e's, ten h's, ten i's, ten n's, ten o's, ten r's, ten s's [and] ten t's[.]",
    }
    :autogram => Puzzle {
      title: "The Autogram",
      brief: "Restore a classic by Lee Sallows. All but three of its numbers have faded to ten. Lock those three, and the search stands a chance.",
      first: "[This sentence employs] ten a's, ten c's, ten d's, ten e's, five f's, ten g's, eight h's, ten i's, ten l's, ten m's, ten n's, ten o's, ten p's, ten r's, ten s's, ten t's, six v's, ten w's, ten x's, ten y's, [and one z.]",
    }
    :punctuation => Puzzle {
      title: "Mind the Marks",
      brief: "Spaces and marks are characters too, and a number may bring its own.",
      first: "[Who's counting? I have] exactly one hundred [characters,] ten [spaces,] ten commas, ten hyphens [and] ten apostrophes[!]",
    }
    :echoes => Puzzle {
      title: "Echoes",
      brief: "A quoted word counts itself, and so does any number that repeats it.",
      first: `[The word "one" appears] ten times[, the word "two" appears] ten times[, the word "three" appears] ten times[, and the word "four" appears] ten times[.]`,
    }
    :blank_page => Puzzle {
      title: "A Blank Page",
      brief: "Write whatever you like, as long as it's true.",
      first: "",
    }
    :two_pages => Puzzle {
      title: "Two Blank Pages",
      brief: `Write two paragraphs. Either can speak of "my neighbor". Up and Down go between them.`,
      first: "",
      second: "",
    }
  }
}

pub fn Level.start(self) -> Passage {
  puzzle = @puzzle()
  Passage([Paragraph(puzzle.first), Paragraph(puzzle.second else "")])
}

pub fn Level.has_neighbor(self) -> Bool { @puzzle().second is not none }

pub fn Level.is_solved_by(self, attempt: Passage) -> Bool {
  claim result
    == (attempt.verdicts.size > 0
      and attempt.unchecked.size == 0
      and (every made in attempt.verdicts { judging.tells_truth(made, attempt.texts()) })
      and every wanted in @start().verdicts { is_still_made(wanted, @start(), attempt) })

  // No count in either paragraph of a solved level was passed over.
  claim if result {
    every side: Side {
      every span in spotting.find_counts(phrasing.sentences(attempt.texts()[side])) {
        judging.has_verdict(attempt.verdicts, side, span)
      }
    }
  }

  attempt.is_settled() and @missing_claim(attempt) is none
}

// What an attempt has done with one of the claims that its level began with. A `narrowed` one was
// about the paragraph, and is now made only of a smaller sentence.
pub type Fate = kept | narrowed | dropped

// Returns the first of the level's claims that the attempt hasn't kept, and what became of it.
pub fn Level.missing_claim(self, attempt: Passage) -> (Verdict, Fate)? {
  claim (result is none)
    == every wanted in @start().verdicts { is_still_made(wanted, @start(), attempt) }

  start = @start()
  for wanted in start.verdicts {
    fate = fate_of(wanted, start, attempt)
    if fate is not :kept { return (wanted, fate) }
  }

  none
}

fn fate_of(wanted: Verdict, start: Passage, attempt: Passage) -> Fate {
  claim (result is :kept) == is_still_made(wanted, start, attempt)

  is_fixed = start.paragraphs[wanted.side].has_lock(wanted.said.number)
  written = attempt.paragraphs[wanted.side].glyphs
  first = written.find_where(glyph => glyph.char != ' ') else Int.max_value()
  last = written.find_last_where(glyph => glyph.char != ' ') else -1
  var fate = Fate.dropped

  // Without this, a long sentence that's full of claims would be searched thousands of times.
  var rejected: Span? = none
  for at, made in attempt.verdicts {
    invariant every earlier in 0..at {
      not stands_for(attempt.verdicts[earlier], attempt, wanted, start)
    }

    invariant if rejected is some(span) {
      wanted.said.subject is :sentence(_, given)
        and span.end <= attempt.paragraphs[wanted.side].glyphs.size
        and given.end <= start.paragraphs[wanted.side].glyphs.size
        and level_text(attempt, wanted.side, span) != level_text(start, wanted.side, given)
    }

    if not counts_same_thing(made, wanted) { continue }
    if is_fixed and made.said.stated != wanted.said.stated { continue }
    match (wanted.said.subject, made.said.subject) {
      (:paragraph, :paragraph) | (:neighbor, :neighbor) => return :kept
      (:paragraph, :sentence(_, span)) => {
        if span.start <= first and last < span.end { return :kept }
        fate = :narrowed
      }
      (:sentence(_, given), :sentence(_, span)) => {
        if span == rejected or not span.start <= made.said.number.start < span.end { continue }
        if level_text(attempt, made.side, span) == level_text(start, wanted.side, given) {
          return :kept
        }

        rejected = span
      }
      else => {}
    }
  }

  fate
}

// Whether one paragraph makes both claims, and they have the same measure, of whatever text.
fn counts_same_thing(made: Verdict, wanted: Verdict) -> Bool {
  made.side == wanted.side and made.said.measure == wanted.said.measure
}

// A sentence is known by the level's locked text in it, since its other words can all change.
fn level_text(source: Passage, side: Side, sentence: Span) -> List<Glyph> {
  source.paragraphs[side].glyphs[sentence.start..sentence.end].filter(
    glyph => glyph.lock is :by_level
  )
}

spec fn is_still_made(wanted: Verdict, start: Passage, attempt: Passage) -> Bool {
  any made in attempt.verdicts { stands_for(made, attempt, wanted, start) }
}

// The same paragraph counts the same thing in the same text, and gives the same number if that was
// locked. A sentence that spoke of itself still does, and has the same locked text. A sentence with
// nothing but spaces around it is the same text as its paragraph.
spec fn stands_for(made: Verdict, attempt: Passage, wanted: Verdict, start: Passage) -> Bool {
  (new_text, old_text) =
    (attempt.paragraphs[made.side].glyphs, start.paragraphs[wanted.side].glyphs)
  old_number = old_text.slice(wanted.said.number.start, wanted.said.number.end) else return false
  if made.side != wanted.side or made.said.measure != wanted.said.measure { return false }
  if old_number.any(glyph => glyph.lock is not :free) and made.said.stated != wanted.said.stated {
    return false
  }

  if wanted.said.subject is :paragraph and made.said.subject is :sentence(_, part) {
    return every at, glyph in new_text {
      if glyph.char != ' ' { part.start <= at < part.end }
    }
  }

  :sentence(_, was) = wanted.said.subject else return made.said.subject == wanted.said.subject
  :sentence(_, now) = made.said.subject else return false
  new_sentence = new_text.slice(now.start, now.end) else return false
  old_sentence = old_text.slice(was.start, was.end) else return false
  now.start <= made.said.number.start < now.end
    and new_sentence.filter(glyph => glyph.lock is :by_level)
      == old_sentence.filter(glyph => glyph.lock is :by_level)
}
