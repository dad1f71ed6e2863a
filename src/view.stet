// What the screen shows, and what each key does.
import extra/term_ui as ui
import ./app { App }
import ./counting { count }

pub fn show(edit app: App) {
  ui.intercept_keys(event => {
    match event {
      :key(:char(char), :plain) => app.text.push(char)
      :key(:backspace, :plain) => _ = app.text.pop()
      :key(:char('q'), :ctrl) => ui.quit()
      else => return false
    }

    true
  })

  ui.panel("Your passage", height: :fill, () => ui.text(Text.from_chars(app.text)))
  ui.label("{count(app.text, :words)} words, {count(app.text, :letters)} letters")
}
