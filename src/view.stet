// What the screen shows.
import extra/term_ui as ui
import extra/tui { Color, Style }
import ./app { App }
import ./editor { Editor }
import ./judging { Side }
import ./keys
import ./layout { Layout }
import ./prose
import ./scoreboard

// A panel's border and padding, and a cell for the cursor at the end of a full row.
const text_margin = 5

// This runs again after every key, so change the state only inside a handler.
pub fn show(edit state: App) {
  ui.with_size((columns, rows) => {
    text_columns = columns - text_margin
    ui.on_event(event => keys.handle(edit state, event, text_columns))
    for side in 0..state.paragraph_count() { paragraph_panel(state, side, text_columns, rows) }
    claims_panel(state)
    tally(state)
    ui.row(height: :fixed(2), padding: (1, 0), () => status(state))
  })

  if ui.is_pressed(:char('q'), mods: :ctrl) { ui.quit() }
}

fn paragraph_panel(state: App, side: Side, columns: Int, screen_rows: Int) {
  shown = state.editor.shown()
  wrapped = Layout(shown.paragraphs[side].chars(), columns)
  is_current = side == state.editor.side and state.editor.hint is none

  // The paragraphs share a third of the screen, and scroll if they need more.
  room = max(1, screen_rows / 3 / state.paragraph_count())
  height = min(max(wrapped.rows.size, 2), room)
  title = if state.has_neighbor() {
    "Paragraph {scoreboard.side_name(side)}"
  } else {
    "Your passage"
  }

  ui.panel(titled(state, title), padding: (1, 0), border_style: border(state, is_current), () => {
    ui.canvas(height: :fixed(height), (edit frame) => {
      prose.draw(edit frame, shown, side, wrapped, if is_current { state.editor } else { none })
    })
  })
}

fn claims_panel(state: App) {
  verdicts = state.editor.shown().verdicts
  score = "{verdicts.count(verdict => verdict.is_true())} of {verdicts.size} true"
  title = if verdicts.is_empty() { "Claims" } else { "Claims: {score}" }
  ui.panel(
    titled(state, title),
    height: :fill,
    padding: (1, 0),
    border_style: border(state, false),
    () => {
      if verdicts.is_empty() {
        ui.text(
          `None yet. Spell a number and say what it counts, as in "nine words" or "four e's".`
        )
      } else {
        remarks = List.filled_by(verdicts.size, at => remark(state.editor, at))
        current = state.editor.claim_at_cursor()
        ui.canvas((edit frame) => {
          scoreboard.draw_claims(edit frame, verdicts, remarks, current, state.has_neighbor())
        })
      }
    },
  )
}

// Says what a hint would replace, or else what the last change did to the count.
fn remark(editing: Editor, at: Size) -> Text {
  if editing.hint is some(settled) {
    was = editing.passage.verdicts[at].said.stated
    return if was == settled.verdicts[at].said.stated { "" } else { "was {was}" }
  }

  drift = editing.drift(at)
  if drift > 0 { "+{drift}" } else if drift < 0 { "{drift}" } else { "" }
}

fn tally(state: App) {
  side = state.editor.side
  title = if state.has_neighbor() { "{scoreboard.side_name(side)}: " } else { "" }
  scoreboard.tally(title, state.editor.shown().paragraphs[side].chars())
}

fn status(state: App) {
  (message, color): (Str, Color) = if state.editor.hint is not none {
    ("With these numbers every claim is true. Enter takes them, and Esc leaves them.", :magenta)
  } else {
    (state.notice, :yellow)
  }

  ui.text(message, style: Style { color }, width: :fill)
}

fn titled(state: App, title: Str) -> Text {
  if state.editor.hint is none { title } else { "{title}, with the hint" }
}

fn border(state: App, is_current: Bool) -> Style {
  if state.editor.hint is not none {
    Style { color: :magenta }
  } else if is_current {
    Style { color: :cyan }
  } else {
    Style { dim: true }
  }
}
