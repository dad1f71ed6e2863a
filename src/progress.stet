// What's saved between runs: the level that's open, and the text and locks of each that was
// changed. Verdicts aren't saved, so a level is solved only if its text is judged so now.
import json { Json }
import ./app { App }
import ./editor { Editor }
import ./levels { Level }
import ./paragraph { Paragraph, Piece }
import ./passage { Passage }

pub data Progress { level: Level, drafts: List<Draft> }
pub Progress is Json { is_saved = true }

pub data Draft { level: Level, first: List<Piece>, second: List<Piece> }
  where second.is_empty() or level.has_neighbor(), "this level has only one paragraph"

pub fn of(state: App) -> Progress {
  drafts = changed_levels(state).map(level => {
    paragraphs = state.editors[Int(level)].passage.paragraphs
    Draft { level, first: paragraphs[0].pieces(), second: paragraphs[1].pieces() }
  })

  Progress { level: state.level, drafts }
}

pub fn Progress.resume(self) -> App {
  var state = App { ..App(), level: @level }
  for draft in @drafts {
    state.editors[Int(draft.level)] =
      Editor(Passage([Paragraph.of(draft.first), Paragraph.of(draft.second)]))
  }

  state
}

// Returns what the player has written as plain text, to print if it isn't saved.
pub fn transcript(state: App) -> Text {
  var text = ""
  for level in changed_levels(state) {
    text.add(
      "{level.puzzle().title} ({if state.is_solved(level) { "solved" } else { "not solved yet" }})\n"
    )
    for written in state.editors[Int(level)].passage.paragraphs {
      if not written.glyphs.is_empty() { text.add("  {written.text()}\n") }
    }
  }

  text
}

fn changed_levels(state: App) -> List<Level> {
  Level.all.filter(
    level => state.editors[Int(level)].passage.paragraphs != level.start().paragraphs
  )
}
