import ./phrasing

fn count_in(text: Str, measure: Measure) -> Int { count(text.char_list(), measure) }

test count_in {
  "This note has nine words and four e's,", :words   => 8
  "This note has nine words and four e's,", :letter('e') => 3
  "This note has nine words and four e's,", :letters => 29
  "This note has nine words and four e's,", :vowels  => 11
  "This note has nine words and four e's,", :consonants => 18
  "This note has nine words and four e's,", :longest_word => 5
  "", :words                                         => 0
  " ... ", :longest_word                             => 0
  "twenty-one e’s", :words                           => 2
  "twenty-one e’s", :longest_word                    => 9
  "'so' - well--yes,no-", :words                     => 4
  "route 66", :words                                 => 2
  "route 66", :letters                               => 5
  "Yummy", :vowels                                   => 1
  "Éclair cafe\u{301}s", :letter('e')                => 2
  "Éclair cafe\u{301}s", :words                      => 2
  "Éclair cafe\u{301}s", :letters                    => 11
  "a \u{301} #\u{20e3} =\u{338}", :words             => 1
  "a-\u{301}b e\u{301}\u{302}-c", :words             => 3
  "да ß", :letters                                   => 3
  "да ß", :consonants                                => 0
  "1,000 cats, or so", :punctuation(:comma)          => 2
  "v1.2... ends…", :punctuation(:period)             => 4
  "'Tis ‘Ann’s’", :punctuation(:apostrophe)          => 3
  "a-b\u{2010}c\u{2011}d - e–f—g\u{2212}", :punctuation(:hyphen) => 4
  "¿Qué?! Eh?", :punctuation(:question_mark)         => 2
  "¡Qué?! Eh?", :punctuation(:exclamation_mark)      => 1
  "  a  b, c ", :spaces                              => 3
  "  a  b, c ", :characters                          => 7
  "   ", :spaces                                     => 0
  "   ", :characters                                 => 0
  "café cafe\u{301}\u{302} 字🙂", :characters        => 12
  " \u{301}=\u{338}", :characters                    => 2
  "One. Two? v1.2 is three", :sentences              => 3
  "Dr. No...  ", :sentences                          => 2
  "Room 101 is Ann’s", :shortest_word                => 2
  "the 4th, e's", :shortest_word                     => 2
  "1 2-3 ...", :shortest_word                        => 0
  " ... !", :sentences                               => 0
}

// The claim on `count` leaves it to Unicode's tables to say which letter an accented one is.
test "an accented letter counts as its plain one, and any other only as a letter" {
  for (letter, forms) in [
    ('a', "àáâãäåāăąÀÅǺ"),
    ('c', "çćčÇ"),
    ('e', "èéêëēėęěệÉỆ"),
    ('i', "ìíîïīİ"),
    ('n', "ñńňÑ"),
    ('o', "òóôõöőơÖ"),
    ('s', "śşšŠ"),
    ('u', "ùúûüůǖÜ"),
    ('y', "ýÿŸ"),
    ('z', "źżžŽ"),
  ] {
    total = forms.char_count()
    expect count_in(forms, :letter(letter)) == total and count_in(forms, :letters) == total
    expect count_in(
      forms,
      if letter is 'a' | 'e' | 'i' | 'o' | 'u' { :vowels } else { :consonants },
    ) == total
  }

  others = "æøßðþłıаеοά字한"
  expect count_in(others, :letters) == 13 and count_in(others, :words) == 1
  expect count_in(others, :vowels) == 0 and count_in(others, :consonants) == 0
}

// The search relies on this, when it counts each number's spelling apart from the rest.
test "two texts with a space between them count as their parts do" (left: Text, right: Text) {
  joined = "{left} {right}"
  for measure in [Measure.words, :letters, :vowels, :consonants, :letter('e')] {
    expect count_in(joined, measure) == count_in(left, measure) + count_in(right, measure)
  }

  expect count_in(joined, :longest_word)
    == max(count_in(left, :longest_word), count_in(right, :longest_word))
}

fn sentences_of(text: Str) -> Text {
  chars = text.char_list()
  sentences(chars).map(span => Text.from_chars(chars[span.start..span.end])).join("|")
}

test sentences_of {
  `"Stop, thief!" (He ran.) I didn't` => `"Stop, thief!"|(He ran.)|I didn't`
  "  Why?!  Because...  "             => "Why?!|Because..."
  "... so v1.2 is out :)  "           => "... so v1.2 is out :)"
  "Done . :)"                         => "Done ."
  "Wait. . . Go"                      => "Wait.|. . Go"
  "Wait .Go on"                       => "Wait .|Go on"
  " ?! . "                            => ""
}

test "a text's sentences are the same whether they're counted or read" (picks: List<u8>) {
  pieces = ["a", "7", " ", " ", ".", "?", "-", "\"", "\u{301}"]
  text = picks.map(pick => pieces[pick % pieces.size]).join("").char_list()
  expect phrasing.sentences(text).map(sentence => sentence.map(word => word.span))
    == sentences(text)
      .map(span => words(text).filter(word => span.start <= word.start and word.end <= span.end))
}

fn occurrences_in(text: Str, word: Str) -> Int {
  spelled = spelling(word.char_list())
  total = count_in(text, :occurrences(spelled))
  expect total == (vocabulary(text.char_list()).get(spelled) else 0)
  total
}

test occurrences_in {
  "The other THE, then (the)", "the"    => 3
  "twenty-one one's one", "one"         => 1
  "Café cafe\u{301} CAFE cafés", "cafè" => 3
  "isn’t isn't isnt", "ISN’T"           => 2
  "re\u{2011}do re-do redo", "re-do"    => 2
  "Straße STRASSE", "straße"            => 2
  "ΟΔΟΣ οδός", "οδος"                   => 2
  "한 하 한", "한"                      => 2
  "1,000 1 10", "1"                     => 2
  "", "a"                               => 0
}
