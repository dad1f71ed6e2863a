// sentences [FILE]
//
// A puzzle editor for passages that count their own letters and words.
import cli
import io
import screen_io { ScreenIo }
import system
import terminal
import extra/term_ui as ui
import ./app { App }
import ./progress
import ./save_file { SaveFile }
import ./view

// Write passages that truthfully count their own letters and words.
data Options {
  file: cli.File?,  // keep your progress here; without it, what you wrote is printed at the end
}

Options is cli.Cli { file as "FILE" }

// How long the program has to finish after a signal such as SIGTERM.
const time_to_stop = 5s
const save_interval = 1s

data Game { state: App, file: SaveFile? }

fn open_game(path: Path?) -> Game {
  file = SaveFile.open(path else return Game { state: App(), file: none })
  Game { state: file.saved.resume(), file }
}

// Play goes on after a failure, and the save is tried again.
fn save(edit game: Game, is_last: Bool = false) {
  edit file = game.file else return
  game.state.save_problem = none
  file.keep(game.state, is_last) catch e { game.state.save_problem = "{e}" }
}

// Takes over the terminal, runs the view until it ends, and then puts the terminal back.
fn run_on_screen(edit game: Game) -> ui.Ending {
  options = ui.Options { uses_mouse: false }
  (ending, received) = terminal.full_screen(time_to_stop, screen => with ScreenIo = screen.io() {
    ui.run(edit game, options, (edit draft, edit provider) => with ui.View = edit provider {
      view.show(edit draft.state)
      if draft.file is not none and ui.every("save", save_interval) { save(edit draft) }
    })
  })

  // If a signal stopped the program, it exits by that signal once main has returned.
  if received is some(signal) { Signals.exit_with_signal(signal) }
  ending
}

fn main() -> u8 {
  options = cli.read<Options>("sentences") catch e { return cli.report(e) }
  var game = open_game(options.file?.path()) catch e {
    return io.report(1, "sentences: can't read your progress: {e}")
  }

  ending = run_on_screen(edit game) catch e {
    return io.report(1, "sentences: can't use the terminal: {e}")
  }

  save(edit game, is_last: true)
  if game.file is none or game.state.save_problem is not none {
    for line in progress.transcript(game.state).lines() { Console.print(line) }
  }

  if game.state.save_problem is some(problem) {
    return io.report(
      1,
      "sentences: your work is printed above, since it wasn't saved: {system.unquoted_line(problem)}",
    )
  }

  match ending {
    :quit => 0
    :interrupted => 130  // as a shell reports Ctrl-C
  }
}
