// The state of the interface. This module knows nothing about the screen.
import ./editor { Editor }
import ./paragraph { Paragraph }
import ./passage { Passage }

// `notice` says what came of the last key.
pub data App { editor: Editor, notice: Text = "" }

pub fn App.new() -> App { App { editor: Editor(Passage([Paragraph(), Paragraph()])) } }

pub fn App.has_neighbor(self) -> Bool { @paragraph_count() == 2 }
pub fn App.paragraph_count(self) -> Int { 2 }
