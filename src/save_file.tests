import sim
import system { FakeDisk }
import tasks

with Fs, Disk, FileInfo, FileControl = FakeDisk.new()

fn having_written(text: Str) -> App {
  var state = App { ..App(), level: :blank_page }
  state.editor().insert(text)
  state
}

fn written_in_file() -> Text {
  SaveFile.open("game.json").saved.resume().editor().current().text()
}

test "of several runs that save at once, one wins and the others are told" {
  files = ["a", "b", "c"].map(text => ("{text}", SaveFile.open("game.json")))
  winners = simulate(only: [], () => tasks.map(files, ((text, opened)) => {
    var file = copy opened
    file.keep(having_written(text)) catch io.Error { reason: :changed, .. } { return "" }
    text
  }))

  expect winners.join("") == written_in_file() and written_in_file().size == 1
}

test "after any failure of the disk, the next save goes through" {
  var file = SaveFile.open("game.json")
  simulate(
    () => for text in ["a", "ab", "abc"] {
      file.keep(having_written(text)) catch _ {}
    }
  )
  file.keep(having_written("last"))
  expect written_in_file() == "last"
}

test "a change that's undone after its save failed doesn't stay in the file" {
  var file = SaveFile.open("game.json")
  file.keep(having_written("kept"))
  simulate(() => file.keep(having_written("undone")) catch _ {})
  file.keep(having_written("kept"))
  expect written_in_file() == "kept"
}
