// The list of levels and the page of help.
import extra/term_ui as ui
import extra/tui { Style }
import ./app { App }
import ./levels { Level }

const key_guide: List<(Text, Text)> = [
  ("Tab, Shift-Tab", "select the next or previous claim's number"),
  ("Enter", "spell out what the text counts now"),
  ("PgUp, PgDn", "add one to the number, or take one off"),
  ("Ctrl-K", "lock or unlock a word, or a Shift-arrow selection"),
  ("Ctrl-T", "tidy away stray spaces"),
  ("Ctrl-F", "search for nearby numbers that settle everything"),
  ("Ctrl-Z, Y, R", "undo, redo, restart the level"),
  ("Ctrl-N, P, Esc", "next level, previous level, list of levels"),
]

const rules: List<Text> = [
  `Claim words, letters, vowels, consonants or one letter: "nine words", "four e's", "one z", "no q's", "my longest word has six letters".`,
  `Or commas, periods, apostrophes, hyphens, question marks, exclamation marks, spaces, characters, sentences or the shortest word. Or quote a word: the word "the" appears three times.`,
  `A claim is about its paragraph, unless it says "this sentence", "my neighbor" or "the other paragraph".`,
  `A yellow count, such as "9 words" or "about ten words", can't be checked. Nothing is solved until you reword or remove it.`,
  `Capitals and accents don't matter, and y is a consonant. "Twenty-one" is one word. So is "e's", and its e and s are counted too.`,
]

pub fn show(edit state: App) {
  match state.overlay else return {
    :menu(highlighted) => menu(edit state, highlighted)
    :help => help(edit state)
  }
}

fn menu(edit state: App, highlighted: Size) {
  solved = Level.all.count(level => state.is_solved(level))
  ui.dialog("levels", "Levels: {solved} of {Level.all.size} solved", () => {
    chosen = ui.list("level", Level.all.size, highlighted, height: :at_most(Level.all.size), at => {
      level = Level.all[at]
      (mark, style) = if state.is_solved(level) {
        ("✓", Style { color: :green })
      } else {
        (" ", Style {})
      }

      ui.label(" {mark} {"{at + 1}".pad_start(2)}  {level.puzzle().title}", style: style)
    })

    state.overlay = :menu(chosen)
    if ui.is_pressed(:enter, help: "play") {
      (state.level, state.overlay) = (Level.all[chosen], none)
    }

    if ui.is_pressed(:escape, help: "back") { state.overlay = none }
    ui.key_help()
  })
}

fn help(edit state: App) {
  ui.dialog("help", "How to play", width: :fixed(76), gap: 1, () => {
    ui.column(() => for rule in rules { ui.text(rule) })
    ui.column(
      () => for (keys, effect) in key_guide {
        ui.row(() => {
          ui.label(keys, style: Style { color: :cyan }, width: :fixed(17))
          ui.text(effect, width: :fill)
        })
      }
    )
    if ui.is_pressed(:escape, help: "back")
        or ui.is_pressed(:function(1))
        or ui.is_pressed(:enter) {
      state.overlay = none
    }

    ui.key_help()
  })
}
