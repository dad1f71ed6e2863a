// Plays at random through the real screen and keys, and checks the rules after every key against a
// model that shares no code with the program.
import random
import extra/term_ui as ui
import ./app { App }
import ./levels { Level }
import ./model
import ./passage { Passage }
import ./view

const moves: List<Text> = [
  "e",
  "s",
  " ",
  "-",
  "'",
  ".",
  "! ",
  ",",
  "7",
  "é",
  "\u{301}",
  "’",
  "д",
  "—",
  "🙂",
  " one",
  " twenty",
  " words",
  " e's",
  " my neighbor has two vowels ",
  ". This sentence has ten letters ",
  "\x1b[200~?\r\nIt has “É\u{200b}ñ字”, twenty\u{2011}one e’s \x1b[201~",
  "\x7f",
  "\x17",
  "\x1b[3~",
  "\x1b[A",
  "\x1b[B",
  "\x1b[C",
  "\x1b[D",
  "\x1b[1;5C",
  "\x1b[1;5D",
  "\x1b[1;6C",
  "\x1b[1;2D",
  "\x1b[H",
  "\x1b[F",
  "\t",
  "\t",
  "\x1b[Z",
  "\r",
  "\r",
  "\x1b[5~",
  "\x1b[6~",
  "\x06",
  "\x06",
]

// Lock, undo, redo and restart, which are the keys that may change what's locked.
const lock_moves: List<Text> = ["\x0b", "\x0b", "\x1a", "\x19", "\x12"]

// Returns how many claims were read by the model too. The rest have only their counts checked, and
// where their sentences start and end.
fn expect_honest_verdicts(shown: Passage) -> Int {
  texts = shown.texts()
  var read_count = 0
  for side, text in texts {
    verdicts = shown.verdicts.filter(verdict => verdict.side == side)
    sentences = model.sentences(text)
    for sentence in sentences {
      expected = sentence.claims else continue
      found = verdicts
        .map(verdict => verdict.said)
        .filter(said => sentence.span.start <= said.noun.start < sentence.span.end)

      // The text is compared only so that a failure shows it.
      expect (found, Text.from_chars(text)) == (expected, Text.from_chars(text))
      read_count += expected.size
    }

    for verdict in verdicts {
      if verdict.said.subject is :sentence(span) {
        expect sentences.any(sentence => sentence.span == span)
      }

      about: [Char] = match verdict.said.subject {
        :paragraph => text
        :sentence(span) => text[span.start..span.end]
        :neighbor => texts[1 - side]
      }

      expect verdict.actual == model.count(about, verdict.said.measure)
    }
  }

  read_count
}

fn locked_text(shown: Passage) -> List<Text> {
  shown.paragraphs.map(
    each_one => Text.from_chars(
      each_one.glyphs.filter(glyph => glyph.is_locked()).map(glyph => glyph.char)
    )
  )
}

// How much a game put to the test.
data Reach { hints: Int = 0, claims: Int = 0, claims_read_by_model: Int = 0 }

fn play_at_random(level: Level, seed: Int, size: (Int, Int)) -> Reach {
  var state = App { ..App(), level }
  var session = ui.Session.new(size)
  var rng = random.new(seed)
  var reach = Reach {}
  _ = session.render((edit provider) => with ui.View = edit provider { view.show(edit state) })
  for _ in 0..40 {
    before = copy state.editor().passage
    may_relock = rng.below(8) == 0
    session.send_keys(
      rng.choice(if may_relock { lock_moves } else { moves }) else panic("there are moves")
    )
    _ = session.render((edit provider) => with ui.View = edit provider { view.show(edit state) })

    shown = state.editor().shown()
    reach.claims += shown.verdicts.size
    reach.claims_read_by_model += expect_honest_verdicts(shown)
    if not may_relock { expect locked_text(shown) == locked_text(before) }
    if state.editor().hint is some(hint) {
      expect state.editor().passage == before and hint.verdicts.size == before.verdicts.size
      expect level.is_solved_by(hint)
      reach.hints += 1
    }
  }

  reach
}

// The largest level is left to levels.tests, since its search takes seconds without optimizing.
test "the rules hold through any play, on a screen of any size" (
  level: Level,
  seed: Int,
  columns: u8,
  rows: u8,
) {
  set_time_limit(120s)
  if level is not :autogram {
    _ = play_at_random(level, seed, (1 + Int(columns) % 100, 1 + Int(rows) % 30))
  }
}

test "random play reaches hints, and the model reads most of its claims" {
  games = List.filled_by(4, seed => play_at_random(:moving_target, seed, (80, 24)))
  expect games.sum(game => game.hints) > 0
  expect 10 * games.sum(game => game.claims_read_by_model) > 9 * games.sum(game => game.claims)
}
