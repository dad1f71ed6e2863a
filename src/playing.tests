// Helpers that play the game with no terminal, and read its screen.
import extra/term_ui as ui
import extra/tui { Color, Frame }
import ./app { App }
import ./levels { Level }
import ./view

pub fn on_level(level: Level) -> App { App { ..App(), level } }
pub fn blank_page() -> App { on_level(:blank_page) }
pub fn blank_pages() -> App { on_level(:two_pages) }

// Presses the keys, and returns the screen.
pub fn play(edit state: App, typed: Str, size: (Int, Int) = (80, 24)) -> Frame {
  var session = ui.Session.new(size)
  _ = session.render((edit provider) => with ui.View = edit provider { view.show(edit state) })
  session.send_keys(typed)
  session.render((edit provider) => with ui.View = edit provider { view.show(edit state) })
}

pub fn paragraphs(state: App) -> List<Text> {
  state.editor().passage.paragraphs.map(one => one.text())
}

// Returns the runs of text in the paragraphs that have this color.
pub fn lit(frame: Frame, color: Color) -> List<Text> {
  frame.runs().flat_map(
    row => row
      .filter(run => run.style.color == color and run.style.bold and run.text.size > 4)
      .map(run => run.text)
  )
}
