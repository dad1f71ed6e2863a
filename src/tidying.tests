import ./model
import ./paragraph { Glyph, Lock, Piece }

// Each _ is a space, and what's in square brackets is locked.
fn tidy(marked: Str) -> Text {
  of(Paragraph(marked.replace("_", " "))).paragraph
    .pieces()
    .map(piece => if piece.lock is :free { piece.text } else { "[{piece.text}]" })
    .join("")
    .replace(" ", "_")
}

test tidy {
  ""                                   => ""
  "___"                                => ""
  "__red___green_blue_"                => "red_green_blue"
  "__Wait_._._._is_it_.5_,_or_not_?__" => "Wait..._is_it_.5,_or_not?"
  "a_,_b_._c_:_d_;_e_?_f__!"           => "a,_b._c:_d;_e?_f!"
  "a__...b_?!é_,_.5"                   => "a_...b_?!é,_.5"
  "a_.\u{301}b_.\u{301}"               => "a_.\u{301}b.\u{301}"
  "(a_.)_-_b_'s_…_)"                   => "(a.)_-_b_'s_…_)"
  "a,b.c"                              => "a,b.c"
  "[_a__b_,_]"                         => "[_a__b_,_]"
  "_[a]__b__[c]_,_"                    => "[a]_b_[c],"
  "[a_]__b__[_c]"                      => "[a_]b[_c]"
  "[a]___[.]"                          => "[a]_[.]"
  "[a_]__[b]"                          => "[a_]_[b]"
  "[twenty]-one__[.]"                  => "[twenty]-one_[.]"
}

fn drawn(picks: [(u8, Lock)]) -> Paragraph {
  chars = "        ae7д,.:;?!-'\"\u{301}".char_list()
  Paragraph.of(picks.map(((pick, lock)) => Piece { text: "{chars[pick % chars.size]}", lock }))
}

fn words_of(written: Paragraph) -> List<List<Glyph>> {
  model.words(model.sketch(written.chars())).map(word => copy written.glyphs[word.start..word.end])
}

test "with no locks, it takes out just what the model does" (picks: List<u8>) {
  source = drawn(picks.map(pick => (pick, Lock.free)))
  expect of(source).paragraph.chars() == model.tidied(source.chars())
}

test "whatever is locked, the words and the locks stay, and once is enough" (
  picks: List<(u8, Lock)>,
) {
  source = drawn(picks)
  tidied = of(source).paragraph
  expect words_of(tidied) == words_of(source) and tidied.locked_parts() == source.locked_parts()
  expect tidied.text().replace(" ", "") == source.text().replace(" ", "")
  expect of(tidied).removed.is_empty()

  // Any space that a lock has kept is one that couldn't be deleted by hand either.
  for at, glyph in tidied.glyphs {
    if glyph.char != ' ' { continue }
    shorter =
      tidied.changed([Change { span: Span { start: at, end: at + 1 }, text: [] }]) else continue
    expect model.tidied(shorter.chars()) != model.tidied(tidied.chars())
  }
}

test "a position keeps its place in the wording" (picks: List<(u8, Lock)>) {
  source = drawn(picks)
  tidied = of(source)
  for at, glyph in source.glyphs {
    if glyph.char == ' ' { continue }
    expect tidied.paragraph.glyphs[tidied.place_of(at)] == glyph
    expect tidied.place_of(at + 1) == tidied.place_of(at) + 1
  }

  expect tidied.place_of(source.glyphs.size) == tidied.paragraph.glyphs.size
}
