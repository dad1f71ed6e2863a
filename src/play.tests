// Plays at random through the real screen and keys, and checks the rules after every key against a
// model that shares no code with the program.
import random
import extra/term_ui as ui
import extra/tui { Frame }
import ./app { App }
import ./editor { Editor }
import ./levels { Level }
import ./model
import ./paragraph { Glyph, Lock }
import ./passage { Passage }
import ./view
import ./keyboard as key

const moves: List<Text> = [
  "e",
  "s",
  " ",
  "-",
  "'",
  ".",
  "! ",
  "  ; ",
  ",",
  "7",
  "é",
  "\u{301}",
  "’",
  "д",
  "—",
  "🙂",
  " one",
  " twenty",
  " 12 words",
  " words",
  "-word",
  " e's",
  " two commas",
  " no hyphens",
  " ten spaces",
  " forty characters",
  " two sentences",
  `. The word "one" appears two times`,
  " 'so' six times",
  " 'so' one",
  " more times",
  " twice",
  "\"",
  ". My shortest word has two letters",
  " one question mark",
  " my neighbor has two vowels ",
  ". This sentence has ten letters ",
  key.paste("?\r\nIt has “É\u{200b}ñ字”, twenty\u{2011}one e’s "),
  key.backspace,
  key.ctrl_w,
  key.delete,
  key.up,
  key.down,
  key.right,
  key.left,
  key.ctrl_right,
  key.ctrl_left,
  key.ctrl_shift_right,
  key.shift_left,
  key.home,
  key.end,
  key.tab,
  key.tab,
  key.shift_tab,
  key.enter,
  key.enter,
  key.page_up,
  key.page_down,
  key.ctrl_f,
  key.ctrl_f,
  key.ctrl_t,
  key.ctrl_t,
]

// Lock, undo, redo and restart, which are the keys that may change the player's own locks.
const lock_moves: List<Text> = [key.ctrl_k, key.ctrl_k, key.ctrl_z, key.ctrl_y, key.ctrl_r]

// A screen with room for all that a game types, and all of its claims.
const roomy = (240, 48)

// Returns how many claims were read by the model too. The rest have only their counts checked, and
// where their sentences start and end.
fn expect_honest_verdicts(shown: Passage) -> Int {
  texts = shown.texts()
  var read_count = 0
  for side, text in texts {
    verdicts = shown.verdicts.filter(verdict => verdict.side == side)
    sentences = model.sentences(text)
    for sentence in sentences {
      expected = sentence.claims else continue
      found = verdicts
        .map(verdict => verdict.said)
        .filter(said => sentence.span.start <= said.noun.start < sentence.span.end)

      // The text is compared only so that a failure shows it.
      expect (found, Text.from_chars(text)) == (expected, Text.from_chars(text))
      read_count += expected.size

      unlit = sentence.count_ends.filter(end => not expected.any(said => said.noun.end == end))
      unchecked = shown.unchecked
        .filter(count => count.side == side)
        .map(count => count.span.end)
        .filter(end => sentence.span.start < end <= sentence.span.end)
      expect (unchecked, Text.from_chars(text)) == (unlit, Text.from_chars(text))
    }

    for verdict in verdicts {
      if verdict.said.subject is :sentence(position, span) {
        expect sentences[position].span == span
      }

      about: [Char] = match verdict.said.subject {
        :paragraph => text
        :sentence(_, span) => text[span.start..span.end]
        :neighbor => texts[1 - side]
      }

      expect verdict.actual == model.count(about, verdict.said.measure)
    }
  }

  read_count
}

// The screen lights up the claims and nothing else, in the paragraphs and in the list.
fn expect_honest_screen(frame: Frame, shown: Passage) {
  var lit = List<(Char, Bool)>(), marks = List<Bool>(), is_in_list = false
  for row in frame.runs() {
    for run in row {
      if run.text.contains("Claims") { is_in_list = true }
      if not run.style.bold or run.style.color is not :green | :red { continue }
      if not is_in_list {
        lit.append(run.text.char_list().map(char => (char, run.style.color is :green)))
      } else if run.text is "✓ " | "✗ " {
        expect (run.text == "✓ ") == (run.style.color is :green)
        marks.push(run.text == "✓ ")
      }
    }
  }

  var expected = List<(Char, Bool)>()
  for verdict in shown.verdicts {
    phrase = shown.texts()[verdict.side][verdict.said.number.start..verdict.said.noun.end]
    expected.append(phrase.map(char => (char, verdict.said.stated == verdict.actual)))
  }

  expect lit == expected
  expect marks == shown.verdicts.map(verdict => verdict.said.stated == verdict.actual)
  if frame.text().contains("every claim is true") {
    expect not marks.is_empty() and not marks.has(false)
  }
}

// Just the unchecked counts are in bold yellow, the list has them all, and they stop any success.
fn expect_unchecked_shown(frame: Frame, shown: Passage) {
  yellow =
    frame.runs().flat_map(row => row).filter(run => run.style.bold and run.style.color is :yellow)
  phrases = shown.unchecked.map(
    count => Text.from_chars(shown.texts()[count.side][count.span.start..count.span.end])
  )
  expect yellow.map(run => run.text).join("") == phrases.join("") + "? ".repeat(phrases.size)
  screen = frame.text()
  expect phrases.all(phrase => screen.contains("? \"{phrase}\" not checked"))
  if not phrases.is_empty() {
    expect screen.contains("true, {phrases.size} not checked")
    expect not screen.contains("every claim is true")
  }
}

fn glyphs_with(shown: Passage, locks: [Lock]) -> List<List<Glyph>> {
  [0, 1].map(side => shown.paragraphs[side].glyphs.filter(glyph => locks.has(glyph.lock)))
}

// Returns each word that has a lock on any of it.
fn locked_words(shown: Passage) -> List<List<Glyph>> {
  shown.paragraphs.flat_map(
    written => model.words(model.sketch(written.chars()))
      .map(word => copy written.glyphs[word.start..word.end])
      .filter(word => word.any(glyph => glyph.lock is not :free))
  )
}

// Only spaces went, the words are the same, and one undo brings back what was there before.
fn expect_tidied(take editing: Editor, before: Passage) {
  for side, was in before.paragraphs {
    now = editing.passage.paragraphs[side]
    expect now.text().replace(" ", "") == was.text().replace(" ", "")
    expect model.count(now.chars(), :words) == model.count(was.chars(), :words)
    expect model.tidied(now.chars()) == model.tidied(was.chars())
  }

  if editing.passage != before { editing.undo() }
  expect editing.passage == before
}

// How much a game put to the test.
data Reach { hints: Int = 0, claims: Int = 0, claims_read_by_model: Int = 0, unchecked: Int = 0 }

fn play_at_random(level: Level, seed: Int, size: (Int, Int)) -> Reach {
  var state = App { ..App(), level }
  var session = ui.Session.new(size)
  var rng = random.new(seed)
  var reach = Reach {}
  _ = session.render((edit provider) => with ui.View = edit provider { view.show(edit state) })
  for _ in 0..40 {
    before = copy state.editor().passage
    may_relock = rng.below(8) == 0
    keys = rng.choice(if may_relock { lock_moves } else { moves }) else panic("there are moves")
    session.send_keys(keys)
    frame =
      session.render((edit provider) => with ui.View = edit provider { view.show(edit state) })

    shown = state.editor().shown()
    reach.claims += shown.verdicts.size
    reach.claims_read_by_model += expect_honest_verdicts(shown)
    reach.unchecked += shown.unchecked.size
    if size == roomy {
      expect_honest_screen(frame, shown)
      expect_unchecked_shown(frame, shown)
    }

    expect glyphs_with(shown, [:by_level]) == glyphs_with(level.start(), [:by_level])
    if keys == key.ctrl_k { expect shown.texts() == before.texts() }
    if keys == key.ctrl_t { expect_tidied(state.editor(), before) }
    if not may_relock {
      expect glyphs_with(shown, [:by_level, :by_player])
        == glyphs_with(before, [:by_level, :by_player])
      expect locked_words(shown) == locked_words(before)
    }

    if state.editor().hint is some(hint) {
      expect state.editor().passage == before and hint.verdicts.size == before.verdicts.size
      expect level.is_solved_by(hint) and before.unchecked.is_empty()
      reach.hints += 1
    }
  }

  reach
}

// The largest level is left to levels.tests, since its search takes seconds without optimizing.
test "the rules hold through any play, on a screen of any size" (
  level: Level,
  seed: Int,
  columns: u8,
  rows: u8,
) {
  set_time_limit(120s)
  if level is not :autogram {
    _ = play_at_random(level, seed, (1 + Int(columns) % 100, 1 + Int(rows) % 30))
  }
}

test "the screen shows the truth through any play" (level: Level, seed: Int) {
  set_time_limit(120s)
  if level is not :autogram { _ = play_at_random(level, seed, roomy) }
}

test "random play reaches hints and unchecked counts, and the model reads most of its claims" {
  set_time_limit(120s)
  games = List.filled_by(20, seed => play_at_random(:moving_target, seed, (80, 24)))
  expect games.sum(game => game.hints) > 0 and games.sum(game => game.unchecked) > 0
  expect 10 * games.sum(game => game.claims_read_by_model) > 9 * games.sum(game => game.claims)
}
