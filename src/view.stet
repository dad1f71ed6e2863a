// What the screen shows.
import extra/term_ui as ui
import extra/tui { Style }
import ./app { App }
import ./judging { Side }
import ./keys
import ./layout { Layout }
import ./prose
import ./scoreboard

// A panel's border and padding, and a cell for the cursor at the end of a full row.
const text_margin = 5

// This runs again after every key, so change the state only inside a handler.
pub fn show(edit state: App) {
  ui.with_size((columns, rows) => {
    text_columns = columns - text_margin
    ui.on_event(event => keys.handle(edit state, event, text_columns))
    for side in 0..state.paragraph_count() { paragraph_panel(state, side, text_columns, rows) }
    claims_panel(state)
    tally_title = if state.has_neighbor() {
      "{scoreboard.side_name(state.editor.side)}: "
    } else {
      ""
    }

    scoreboard.tally(tally_title, state.editor.current().chars())
    ui.row(
      height: :fixed(2),
      padding: (1, 0),
      () => ui.text(state.notice, style: Style { color: :yellow }, width: :fill),
    )
  })

  if ui.is_pressed(:char('q'), mods: :ctrl) { ui.quit() }
}

fn paragraph_panel(state: App, side: Side, columns: Int, screen_rows: Int) {
  shown = state.editor.passage
  wrapped = Layout(shown.paragraphs[side].chars(), columns)
  is_current = side == state.editor.side

  // The paragraphs share a third of the screen, and scroll if they need more.
  room = max(1, screen_rows / 3 / state.paragraph_count())
  height = min(max(wrapped.rows.size, 2), room)
  title = if state.has_neighbor() {
    "Paragraph {scoreboard.side_name(side)}"
  } else {
    "Your passage"
  }

  border = if is_current { Style { color: :cyan } } else { Style { dim: true } }
  ui.panel(title, padding: (1, 0), border_style: border, () => {
    ui.canvas(height: :fixed(height), (edit frame) => {
      prose.draw(edit frame, shown, side, wrapped, if is_current { state.editor } else { none })
    })
  })
}

fn claims_panel(state: App) {
  verdicts = state.editor.passage.verdicts
  score = "{verdicts.count(verdict => verdict.is_true())} of {verdicts.size} true"
  title = if verdicts.is_empty() { "Claims" } else { "Claims: {score}" }
  ui.panel(title, height: :fill, padding: (1, 0), border_style: Style { dim: true }, () => {
    if verdicts.is_empty() {
      ui.text(`None yet. Spell a number and say what it counts, as in "nine words" or "four e's".`)
    } else {
      remarks = List.filled_by(verdicts.size, at => drift_text(state.editor.drift(at)))
      current = state.editor.claim_at_cursor()
      ui.canvas((edit frame) => {
        scoreboard.draw_claims(edit frame, verdicts, remarks, current, state.has_neighbor())
      })
    }
  })
}

fn drift_text(drift: Int) -> Text {
  if drift > 0 { "+{drift}" } else if drift < 0 { "{drift}" } else { "" }
}
