// The state of the interface. This module knows nothing about the screen.
import ./editor { Editor }
import ./levels { Level }

pub const solved_message = "★ Solved: every claim is true."

// `menu` has the position of the highlighted level.
pub type Overlay = menu(Size) | help

// Every level has an editor of its own, so leaving one loses nothing. `notice` says what came of
// the last key.
pub data App {
  level: Level = :warm_up,
  editors: List<Editor>,
  overlay: Overlay? = none,
  notice: Text = "",
  // Why the last save failed, until one succeeds.
  save_problem: Text? = none,
}

pub fn App.new() -> App {
  App { editors: Level.all.map(level => Editor(level.start())) }
}

pub fn App.editor(self) -> edit Editor { @editors[Int(@level)] }

pub fn App.has_neighbor(self) -> Bool { @level.has_neighbor() }

pub fn App.paragraph_count(self) -> Int {
  if @has_neighbor() { 2 } else { 1 }
}

pub fn App.is_solved(self, level: Level) -> Bool {
  level.is_solved_by(@editors[Int(level)].passage)
}

// Goes to the next level or the previous one, round the ends.
pub fn App.turn_level(edit self, step: Int) {
  @level = Level.all[(Int(@level) + step).floor_mod(Level.all.size)]
}

pub fn App.restart(edit self) {
  start = @level.start()
  @editor().start_over(start)
  @notice = "Back at the start. Ctrl-Z brings your version back."
}

pub fn App.tidy(edit self) {
  removed = @editor().tidy()
  @notice = if removed == 0 {
    "Took out no spaces."
  } else {
    "Took out {removed.with_noun("space")}."
  }

  if @is_solved(@level) { @notice.add(" {solved_message}") }
}

// Numbers alone can't solve a level that has lost a claim, so none are offered as if they did.
pub fn App.find_hint(edit self) {
  if @level.missing_claim(@editor().passage) is none { @editor().find_hint() }
}
