// The state of the interface. This module knows nothing about the screen.
import ./editor { Editor }
import ./paragraph { Paragraph }
import ./passage { Passage }

pub data App { editor: Editor }

pub fn App.new() -> App { App { editor: Editor(Passage([Paragraph(), Paragraph()])) } }

pub fn App.has_neighbor(self) -> Bool { @paragraph_count() == 2 }
pub fn App.paragraph_count(self) -> Int { 2 }
