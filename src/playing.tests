// Helpers that play the game with no terminal, and read its screen.
import extra/term_ui as ui
import extra/tui { Color, Frame }
import ./app { App }
import ./levels { Level }
import ./view

pub fn on_level(level: Level) -> App { App { ..App(), level } }
pub fn blank_page() -> App { on_level(:blank_page) }
pub fn blank_pages() -> App { on_level(:two_pages) }

// Presses the keys, and returns the screen.
pub fn play(edit state: App, typed: Str, size: (Int, Int) = (80, 24)) -> Frame {
  var session = ui.Session.new(size)
  _ = session.render((edit provider) => with ui.View = edit provider { view.show(edit state) })
  session.send_keys(typed)
  session.render((edit provider) => with ui.View = edit provider { view.show(edit state) })
}

pub fn paragraphs(state: App) -> List<Text> {
  state.editor().passage.paragraphs.map(one => one.text())
}

// Returns the counts in the paragraphs that have this color. The list's marks are too short to be
// taken for one.
pub fn lit(frame: Frame, color: Color) -> List<Text> {
  var found = List<Text>()
  for run in frame.runs().flat_map(row => row) {
    if run.style.color != color or not run.style.bold or run.text.size <= 4 { continue }

    // A count that wraps has a space at the end of its first row.
    is_wrapped = found.last()?.ends_with(" ") == true
    if is_wrapped { found[found.size - 1].add(run.text) } else { found.push(run.text) }
  }

  found
}
