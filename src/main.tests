// These tests run the real main on a fake terminal. Time is simulated, so waiting takes no time.
import sockets { FakeSignals }
import system { FakeDisk, FakeEnv, FakeLog, FakeStdin, FakeStdout }
import tasks
import unix { FakeTerminal }
import ./levels
import ./keyboard as key

with Env = FakeEnv.new(),
  Fs, Disk, FileInfo, FileControl = FakeDisk.new(),
  Log = FakeLog.new(),
  Signals = FakeSignals.new(),
  Stdin = FakeStdin { input: [], stays_open: true },
  Stdout, Console = FakeStdout.new(),
  Terminal = FakeTerminal.new()

test "Ctrl-Q quits, and the terminal is put back" {
  // If the key were lost, the program would rightly keep running.
  run_as_written()
  Stdin.after(1s, "a")
  Stdin.after(2s, key.ctrl_q)
  expect main() == 0 and Terminal.mode is :normal
  expect Stdout.out.contains("Count Me In")
}

test "Ctrl-C isn't a success" {
  run_as_written()
  Stdin.after(1s, key.ctrl_c)
  expect main() == 130
}

test "the terminal is put back after SIGTERM" {
  run_as_written()  // If the signal were lost, the program would rightly keep running.
  Signals.after(1s, :term)
  _ = main()
  expect Terminal.mode is :normal and Signals.exit_signal == :term
}

test "it says so if there's no terminal" {
  Terminal.attached = false
  expect main() == 1 and Log.lines.any(line => line.contains("can't use the terminal"))
}

// Runs the program on game.json, and types the keys and then Ctrl-Q.
fn play_with_file(keys: Str) -> u8 {
  Env.arguments = ["game.json"]
  Stdin.after(500ms, keys)
  Stdin.after(3s, key.ctrl_q)
  main()
}

fn solved_in_file() -> Int {
  state = open_game("game.json").state
  levels.Level.all.count(level => state.is_solved(level))
}

test "without a file, nothing is saved and the work is printed" {
  run_as_written()
  Stdin.after(1s, "{key.enter}{key.ctrl_q}")
  expect main() == 0 and Fs.files.is_empty()
  expect Stdout.out.contains("Count Me In (solved)\n  This sentence has five words.\n")
}

test "the work is printed after Ctrl-Q in the list of levels, and after Ctrl-C" {
  run_as_written()
  (presses, exit_code): (List<Text>, u8) =
    each(([key.enter, key.escape, key.ctrl_q], 0), ([key.enter, key.ctrl_c], 130))
  for at, pressed in presses { Stdin.after(1s * (at + 1), pressed) }
  expect main() == exit_code
  expect Stdout.out.contains("Levels: 1 of 16 solved") == presses.has(key.escape)
  expect Stdout.out.ends_with("Count Me In (solved)\n  This sentence has five words.\n")
}

test "with a file, the next run goes on where this one stopped" {
  run_as_written()
  expect play_with_file("{key.enter}{key.ctrl_n}") == 0 and solved_in_file() == 1
  expect play_with_file("{key.enter}{key.enter}{key.enter}") == 0 and solved_in_file() == 2
}

test "work is saved when a signal stops the program" {
  run_as_written()
  Signals.after(700ms, :term)
  _ = play_with_file(key.enter)
  expect solved_in_file() == 1
}

test "work that can't be saved is printed" {
  run_as_written()
  Fs.free_bytes = 0
  expect play_with_file(key.enter) == 1
  expect Stdout.out.contains("Not saved")
    and Stdout.out.contains("  This sentence has five words.\n")
}

test "work is saved at the end, even if its file was deleted since the last change" {
  run_as_written()
  (exit_code, _) = tasks.all(
    () => play_with_file(key.enter),
    () => {
      _ = tasks.sleep(2s)
      io.remove("game.json")
    },
  )

  expect exit_code == 0 and solved_in_file() == 1
}

test "whatever happens to the file during play, the work ends up in it or is printed" {
  run_as_written()
  replacement: Text? = each(none, "", `{"level":"warm_up","dra`, `{"level":"gossip","drafts":[]}`)
  (exit_code, _) = tasks.all(
    () => play_with_file(key.enter),
    () => {
      _ = tasks.sleep(each(200ms, 700ms, 1500ms, 2900ms))
      if replacement is some(text) { io.save("game.json", text) } else { io.remove("game.json") }
    },
  )

  if replacement is some(text) {
    expect exit_code == 1 and Stdout.out.contains("  This sentence has five words.\n")
    expect Fs.files["game.json"] == text
  } else {
    expect exit_code == 0 and solved_in_file() == 1
  }
}

test "a run that changes nothing leaves the file to others" {
  run_as_written()
  (exit_code, _) = tasks.all(
    () => play_with_file(""),
    () => {
      _ = tasks.sleep(2s)
      io.save("game.json", "another run's")
    },
  )

  expect exit_code == 0 and Fs.files["game.json"] == "another run's"
}

test "the reason that work wasn't saved is said plainly" {
  run_as_written()
  Env.arguments = ["nowhere/game.json"]
  Stdin.after(1s, "{key.enter}{key.ctrl_q}")
  expect main() == 1
  expect Log.lines.last()?.ends_with(`saved: "nowhere/game.json": no such file or folder`) == true
}

test "a file that isn't progress is left alone" {
  Fs.files["game.json"] = copy "shopping list".bytes
  expect play_with_file(key.enter) == 1 and Fs.files["game.json"] == "shopping list"
}
