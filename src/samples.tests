// Builds passages for the tests.
import ./paragraph { Paragraph }
import ./passage { Passage }

// What's in square brackets is locked, as a level would lock it.
pub fn passage_of(first: Str, second: Str = "") -> Passage {
  Passage([Paragraph(first), Paragraph(second)])
}
