// What the screen shows.
import extra/term_ui as ui
import extra/tui { Color, Run, Style }
import ./app { App, solved_message }
import ./dialogs
import ./editor { Editor }
import ./judging { Side }
import ./keys
import ./layout { Layout }
import ./levels { Level }
import ./passage { Passage }
import ./prose
import ./scoreboard

// A panel's border and padding, and a cell for the cursor at the end of a full row.
const text_margin = 5

// A shorter screen needs its room for the claims and the messages.
const rows_for_tally = 22

const shortcuts: List<(Text, Text)> = [
  ("F1", "help"),
  ("^Q", "quit"),
  ("Esc", "levels"),
  ("Tab", "claim"),
  ("Enter", "correct"),
  ("^F", "hint"),
  ("^K", "lock"),
]

// This runs again after every key, so change the state only inside a handler.
pub fn show(edit state: App) {
  ui.with_size((columns, rows) => {
    text_columns = columns - text_margin
    ui.on_event(event => keys.handle(edit state, event, text_columns))
    heading(state)
    for side in 0..state.paragraph_count() { paragraph_panel(state, side, text_columns, rows) }
    claims_panel(state)
    if rows >= rows_for_tally { tally(state) }
    ui.row(height: :fixed(2), padding: (1, 0), () => status(state))
    ui.styled_text(key_line(), wraps: false)
  })

  dialogs.show(edit state)

  // This works in a dialog too.
  ui.intercept_keys(event => {
    is_quit = event is :key(:char('q'), :ctrl)
    if is_quit { ui.quit() }
    is_quit
  })
}

fn heading(state: App) {
  puzzle = state.level.puzzle()
  ui.column(padding: (1, 0), () => {
    ui.row(() => {
      ui.label("{Int(state.level) + 1}. {puzzle.title}", style: Style { bold: true }, width: :fill)
      progress = Level.all.map(level => Run {
        text: if state.is_solved(level) { "●" } else { "○" },
        style: Style {
          color: if level == state.level {
            :cyan
          } else if state.is_solved(level) {
            :green
          } else {
            :usual
          },
          dim: level != state.level and not state.is_solved(level),
        },
      })

      ui.styled_text(progress, wraps: false)
    })

    ui.text(puzzle.brief)
  })
}

fn key_line() -> List<Run> {
  shortcuts.flat_map(((key, effect)) => [
    Run { text: " {key}", style: Style { color: :cyan } },
    Run { text: " {effect} ", style: Style { dim: true } },
  ])
}

fn paragraph_panel(state: App, side: Side, columns: Int, screen_rows: Int) {
  shown = state.editor().shown()
  wrapped = Layout(shown.paragraphs[side].chars(), columns)
  is_current = side == state.editor().side and state.editor().hint is none

  // The paragraphs share a third of the screen, and scroll if they need more.
  room = max(1, screen_rows / 3 / state.paragraph_count())
  height = min(max(wrapped.rows.size, 2), room)
  title = if state.has_neighbor() {
    "Paragraph {scoreboard.side_name(side)}"
  } else {
    "Your passage"
  }

  hinted = state.editor().first_hinted(side).map(at => shown.verdicts[at].said)
  ui.panel(titled(state, title), padding: (1, 0), border_style: border(state, is_current), () => {
    ui.canvas(height: :fixed(height), (edit frame) => {
      prose.draw(
        edit frame,
        shown,
        side,
        wrapped,
        if is_current { state.editor() } else { none },
        hinted,
      )
    })
  })
}

fn claims_panel(state: App) {
  shown = state.editor().shown()
  is_empty = shown.verdicts.is_empty() and shown.unchecked.is_empty()
  title = if is_empty { "Claims" } else { "Claims: {score(shown)}" }
  ui.panel(
    titled(state, title),
    height: :fill,
    padding: (1, 0),
    border_style: border(state, false),
    () => {
      if is_empty {
        ui.text(
          `None yet. Spell a number and say what it counts, as in "nine words" or "four e's".`
        )
      } else {
        remarks = List.filled_by(shown.verdicts.size, at => remark(state.editor(), at))
        current = if state.editor().hint is none { line_at_cursor(state.editor()) } else { none }
        in_sight =
          current else state.editor().first_hinted(0) else state.editor().first_hinted(1) else 0
        ui.canvas((edit frame) => {
          scoreboard.draw_claims(
            edit frame,
            shown,
            remarks,
            current,
            in_sight,
            state.has_neighbor(),
          )
        })
      }
    },
  )
}

fn score(shown: Passage) -> Text {
  claims = "{shown.verdicts.count(verdict => verdict.is_true())} of {shown.verdicts.size} true"
  if shown.unchecked.is_empty() { claims } else { "{claims}, {shown.unchecked.size} not checked" }
}

// The list has a line for each claim, and then one for each unchecked count.
fn line_at_cursor(editing: Editor) -> Size? {
  editing.claim_at_cursor()
    else editing.unchecked_at_cursor().map(at => Size(editing.passage.verdicts.size + at))
}

// Says what a hint would replace, or else what the last change did to the count.
fn remark(editing: Editor, at: Size) -> Text {
  if editing.hint is some(settled) {
    was = editing.passage.verdicts[at].said.stated
    return if was == settled.verdicts[at].said.stated { "" } else { "was {was}" }
  }

  drift = editing.drift(at)
  if drift > 0 { "+{drift}" } else if drift < 0 { "{drift}" } else { "" }
}

fn tally(state: App) {
  side = state.editor().side
  title = if state.has_neighbor() { "{scoreboard.side_name(side)}: " } else { "" }
  scoreboard.tally(title, state.editor().shown().paragraphs[side].chars())
}

fn status(state: App) {
  (message, color) = status_message(state)
  ui.text(message, style: Style { color }, width: :fill)
}

fn status_message(state: App) -> (Text, Color) {
  if state.editor().hint is not none {
    return (
      "With these numbers every claim is true. Enter takes them, and Esc leaves them.",
      :magenta,
    )
  }

  if not state.notice.is_empty() { return (state.notice, :yellow) }
  if state.save_problem is some(problem) { return ("Not saved: {problem}", :red) }
  if state.level.missing_claim(state.editor().passage) is some((wanted, fate)) {
    name = scoreboard.claim_name(wanted, state.has_neighbor())
    if fate is :narrowed {
      return ("This level's claim about {name} has to be about the whole paragraph.", :yellow)
    }

    return (
      "This level needs its claim about {name}, spelled out. Ctrl-Z undoes a change.",
      :yellow,
    )
  }

  if state.editor().passage.unchecked.first() is some(count) {
    quoted = scoreboard.quote(state.editor().passage, count)
    return ("{quoted} can't be checked. Reword or remove it.", :yellow)
  }

  if not state.is_solved(state.level) { return ("", :usual) }
  onward = if Level.all.all(level => state.is_solved(level)) {
    "And that's all the levels!"
  } else {
    "Ctrl-N goes to the next level."
  }

  ("{solved_message} {onward}", :green)
}

fn titled(state: App, title: Str) -> Text {
  if state.editor().hint is none { title } else { "{title}, with the hint" }
}

fn border(state: App, is_current: Bool) -> Style {
  if state.editor().hint is not none { return Style { color: :magenta } }
  if state.is_solved(state.level) { return Style { color: :green } }
  if is_current { Style { color: :cyan } } else { Style { dim: true } }
}
