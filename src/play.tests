// Plays at random through the real screen and keys, and checks the rules after every key against a
// model that shares no code with the program's counting.
import random
import extra/term_ui as ui
import ./app { App }
import ./counting { Measure }
import ./levels { Level }
import ./passage { Passage }
import ./view

const moves: List<Text> = [
  "e",
  "s",
  " ",
  "-",
  "'",
  ".",
  " one",
  " twenty",
  " words",
  " e's",
  " my neighbor has two vowels ",
  "\x7f",
  "\x17",
  "\x1b[3~",
  "\x1b[A",
  "\x1b[B",
  "\x1b[C",
  "\x1b[D",
  "\x1b[1;5C",
  "\x1b[1;5D",
  "\x1b[1;6C",
  "\x1b[1;2D",
  "\x1b[H",
  "\x1b[F",
  "\t",
  "\t",
  "\x1b[Z",
  "\r",
  "\r",
  "\x1b[5~",
  "\x1b[6~",
  "\x06",
  "\x06",
]

// Lock, undo, redo and restart, which are the keys that may change what's locked.
const lock_moves: List<Text> = ["\x0b", "\x0b", "\x1a", "\x19", "\x12"]

fn model_words(text: Str) -> List<Text> {
  var found = List<Text>()
  for chunk in text.lower_ascii().split_in(ascii_set(" .,:")) {
    // Two joiners in a row join nothing.
    for piece in chunk.replace("'", "-").split_text("--") {
      if piece.bytes.any(byte => byte.is_letter()) { found.push(piece.replace("-", "")) }
    }
  }

  found
}

fn model_count(text: Str, measure: Measure) -> Int {
  found = model_words(text)
  letters = found.join("")
  match measure {
    :words => found.size
    :letters => letters.size
    :vowels => letters.bytes.count(byte => "aeiou".has(byte))
    :consonants => letters.bytes.count(byte => "bcdfghjklmnpqrstvwxyz".has(byte))
    :letter(letter) => letters.count("{letter}")
    :longest_word => found.map(word => word.size).max() else 0
  }
}

fn expect_honest_verdicts(shown: Passage) {
  for verdict in shown.verdicts {
    own = shown.paragraphs[verdict.side].text()
    about: Text = match verdict.said.subject {
      :paragraph => own
      :sentence(span) => own[span.start..span.end]
      :neighbor => shown.paragraphs[1 - verdict.side].text()
    }

    expect verdict.actual == model_count(about, verdict.said.measure)
  }
}

fn locked_text(shown: Passage) -> List<Text> {
  shown.paragraphs.map(
    each_one => Text.from_chars(
      each_one.glyphs.filter(glyph => glyph.is_locked()).map(glyph => glyph.char)
    )
  )
}

fn play_at_random(level: Level, seed: Int, size: (Int, Int)) -> Int {
  var state = App { ..App(), level }
  var session = ui.Session.new(size)
  var rng = random.new(seed)
  var hint_count = 0
  _ = session.render((edit provider) => with ui.View = edit provider { view.show(edit state) })
  for _ in 0..40 {
    before = copy state.editor().passage
    may_relock = rng.below(8) == 0
    session.send_keys(
      rng.choice(if may_relock { lock_moves } else { moves }) else panic("there are moves")
    )
    _ = session.render((edit provider) => with ui.View = edit provider { view.show(edit state) })

    shown = state.editor().shown()
    expect_honest_verdicts(shown)
    if not may_relock { expect locked_text(shown) == locked_text(before) }
    if state.editor().hint is some(hint) {
      expect state.editor().passage == before and hint.verdicts.size == before.verdicts.size
      expect level.is_solved_by(hint)
      hint_count += 1
    }
  }

  hint_count
}

// The largest level is left to levels.tests, since its search takes seconds without optimizing.
test "the rules hold through any play, on a screen of any size" (
  level: Level,
  seed: Int,
  columns: u8,
  rows: u8,
) {
  set_time_limit(120s)
  if level is not :autogram {
    _ = play_at_random(level, seed, (1 + Int(columns) % 100, 1 + Int(rows) % 30))
  }
}

test "random play reaches hints" {
  expect List.filled_by(4, seed => play_at_random(:moving_target, seed, (80, 24))).sum() > 0
}
