// Writes random prose out of claims and unchecked counts, and checks that the program reads just
// those back. What each one says, where it is and what it's about all come from the writer, and not
// from the program.
import random { Rng }
import ./counting { Measure, Span }
import ./judging { Side, Unchecked, Verdict }
import ./model
import ./naming { Subject }
import ./numbers { Number }
import ./reading { Claim }
import ./respelling
import ./samples { passage_of }

// None of these makes a claim, names a subject or ends a sentence.
const asides: List<Text> = [
  "café",
  "cafe\u{301}",
  "“quite” so",
  "д字ß",
  "well—then",
  "o’clock",
  "re\u{2011}do",
  "v1.2",
  "🙂 ah",
  "oh \u{301} ah",
  "no",
  "ten cats",
  "knock three times",
  "“quite so” three times",
  "“so” [three times], [once] or [7 times]",
  "knock twice, 'so' [twice]",
  "knock three more times, 'so' [one or more times], many times",
  "“so” “[twenty-one” times] or [9 (long) times]",
  "in 1984",
  "in my opinion",
  "[9 words]",
  "[1,250 Z's]",
  "[0.5 vowel]",
  "[a dozen ts]",
  "more than [six words]",
  "a [nine word] note",
  "a [twenty-one-word] note",
  "[a single comma]",
  "five or [six letters]",
  "(not [two e's]) ah",
]

const plurals: List<Text> = [
  "words", "letters", "vowels", "consonants", "e's", "commas", "spaces", "sentences",
  "question marks",
]

// What can be counted, apart from one letter and the length of a word.
const nouns: List<(Measure, Text)> = [
  (:words, "word"),
  (:letters, "letter"),
  (:vowels, "vowel"),
  (:consonants, "consonant"),
  (:punctuation(:comma), "comma"),
  (:punctuation(:period), "period"),
  (:punctuation(:apostrophe), "apostrophe"),
  (:punctuation(:hyphen), "hyphen"),
  (:punctuation(:question_mark), "question mark"),
  (:punctuation(:exclamation_mark), "exclamation mark"),
  (:spaces, "space"),
  (:characters, "character"),
  (:sentences, "sentence"),
]

// What can come between two claims about the same text.
const links: List<Text> = [
  ", ", " and ", "; ", ", and then ", "—", " but ", " plus ", " with ", " too, ", " as well as ",
]

// Most of these would change how a sentence reads, if they weren't quoted.
const specimens: List<Text> = [
  "the", "cafe", "e's", "twenty-one", "one", "hundred", "words", "times", "together", "not",
  "can't", "about", "or", "i", "my", "this", "neighbor", "sentence", "longest", "in", "but", "1984",
]

const list_links: List<Text> = [", ", " and ", ", and "]

// Each of these picks out a sentence or a word from the others, and not one that a claim can be of.
const places: List<Text> = [
  "first", "second", "third", "fourth", "twelfth", "twenty-first", "last", "final", "opening",
  "closing", "middle",
]

// Each of these hedges or denies a count that's put in place of its #.
const qualifiers: List<Text> = [
  "not #", "never quite #", "without #", "doesn't have #", "can't have #", "cannot have #",
  "neither # nor #", "more than #", "no fewer than #", "about #", "at least #", "at most #",
  "up to #", "# at least", "#, at most", "# at the most", "# or so", "#, or more", "# or #",
]

const first_person: List<Text> = ["I have", "I've", "I'm just", "I'd have", "I'll have", "mine has"]

// These name the paragraph too, but not as the subject of a verb.
const first_person_asides: List<Text> = ["give me", "for myself,"]

// The counts after each of these are about "It", whatever else is named on the way.
const talk_of_it: List<(Text, OpeningKind)> = [
  ("It has ", :word_has),
  ("It's ", :word_is),
  ("Its spelling has ", :word_has),
  ("Its neighbor has ", :word_has),
  ("It is my favorite, and has ", :word_has),
  ("It, I think, has ", :word_has),
  ("It is in this paragraph, and has ", :word_has),
  ("It ends my neighbor and has ", :word_has),
]

const there_are: List<(Text, OpeningKind)> = [
  ("There are ", :own_subject),
  ("I think there are ", :other),
  ("It seems there are ", :other),
]

// Each of these says which sentence is meant, by a text that's put in place of its #.
const whereabouts: List<Text> = [
  "of #",
  "in #",
  "from #",
  "within #",
  "after #",
  "just before #",
  "following #",
  "next to #",
  "that follows #",
  "which comes right after #",
  "that ends #",
  "at the end of #",
  "after this one in #",
]

const opinions: List<Text> = ["in my opinion", "in my humble opinion", "in my very own opinion"]

// What ends a sentence, and what comes between that and the next one's first word.
const stops: List<Text> = [".", "!", "?", "...", ".”", " .", "?!)"]
const breaks: List<Text> = [" ", " ", "  ", " (", " — "]

// What the rest of a sentence has to know about its opening. Talk of a word may come before one
// that `has_own_subject`. Only one that `says_has` keeps its counts from a text that follows with
// "in".
table OpeningKind | has_own_subject: Bool | says_has: Bool | is_about_word: Bool {
  own_subject     | true                  | false          | false
  text_has        | false                 | true           | false
  word_has        | false                 | true           | true
  word_is         | false                 | false          | true
  other           | false                 | false          | false
}

// The words on either side of a sentence's first claims, and what those claims are about.
data Opening { before: Text, kind: OpeningKind, subject: Subject?, after: Text = "" }

// `chars` is the text so far, and `claims` is what it says. `has_picked_word` is whether its latest
// sentence picks out a word, or goes on about one.
type Writer {
  rng: Rng,
  side: Side,
  chars: List<Char> = [],
  claims: List<Claim> = [],
  unchecked: List<Span> = [],
  has_picked_word: Bool = false,
}

fn Writer.text(self) -> Text { Text.from_chars(@chars) }

fn Writer.pick(edit self, choices: [Text]) -> Text { choices[@rng.below(choices.size)] }

// Adds the text, perhaps in capitals or with other accents and punctuation, and returns where it
// is. What's in square brackets is an unchecked count.
fn Writer.add(edit self, text: Str) -> Span {
  dressed: Text = match @rng.below(10) {
    0 => text.upper_ascii()
    1 => text.replace("e", "é")
    2 => text.replace("e", "e\u{301}")
    3 => text.replace("'", "’").replace("-", "\u{2011}")
    else => text
  }

  start = @chars.size
  var opened = start
  for char in dressed.chars {
    match char {
      '[' => opened = @chars.size
      ']' => @unchecked.push(Span { start: opened, end: @chars.size })
      else => @chars.push(char)
    }
  }

  Span { start, end: @chars.size }
}

fn Writer.add_word_name(edit self, name: Str) {
  _ = @add(name)
  @has_picked_word = true
}

// Returns words that make no claim, name no subject and end no sentence.
fn Writer.aside(edit self) -> Text {
  match @rng.below(9) {
    0 => "{@split_number()} {@pick(plurals)}]"
    1 => "{@pick(["neighbor", "neighbour"])}{@pick(["ly", "hood", "hood's", "liness", "less"])}"
    2 => "one {@pick(["a.m", "p.m", "U.S", "e.g"])}"
    3 | 4 => @pick(qualifiers).replace("#", "[{@spelling(@number())} {@pick(plurals)}]")
    5 => @count_of_named_letter()
    else => @pick(asides)
  }
}

// Returns a range, or a number whose parts are joined in a way that isn't understood. It opens
// the bracket of its count.
fn Writer.split_number(edit self) -> Text {
  (tens, unit) = (model.spell(10 * (2 + @rng.below(8))), model.spell(1 + @rng.below(9)))
  (one, other) = (model.spell(@rng.below(3000)), model.spell(@rng.below(3000)))
  link = @pick(["–", "—", "\u{2012}", "\u{2212}", "--", " - ", "- ", " -", "/"])
  match @rng.below(6) {
    0 => "[{tens}{@pick([link, "·"])}{unit}"
    1 => "{tens}{@pick([" to ", "; ", " ("])}[{unit}"
    2 => "{unit} and [{tens}"
    3 => "between {tens} and [{other}"
    4 => "{one} to [{other}"
    else => "[{one}{link}{other}"
  }
}

// Returns a count such as "one letter z", which isn't of all the letters.
fn Writer.count_of_named_letter(edit self) -> Text {
  number = @number()
  noun =
    "{@pick(["letter", "vowel", "consonant", "character"])}{if number == 1 { "" } else { "s" }}"
  letter = @pick(["a", "e", "i", "z", "t's"])
  "[{@spelling(number)} {noun}] {@pick(["#", "\"#\"", "“#”", "'#'"]).replace("#", letter)} here"
}

// Names a text that no claim can be about.
fn Writer.unknown_text(edit self) -> Text {
  @pick([
    "{@pick(["the", "my", "my neighbor's", "the other paragraph's"])} {@pick(places + ["shortest"])} sentence",
    "the {@pick(["next", "following", "preceding", "neighboring", "longest"])} sentence",
    "the sentence {@pick(["above", "below", "before", "after"])}",
    "{@pick(["each", "every", "another"])} {@pick(["sentence", "paragraph"])}",
    "the {@pick(["third", "last", "final", "longest"])} paragraph",
    "both {@pick(["sentences", "paragraphs"])}",
  ])
}

// Speaks of a letter that's also a word, but not in a claim.
fn Writer.mention_of_letter(edit self) -> Text {
  letter = @pick(["a", "i"])
  @pick([
    "[no {letter}]",
    "an {letter}",
    "the letter {letter}",
    "more than [one {letter}]",
    "[one \"{letter}]\"",
    "[two “{letter}”s]",
    "[a single {letter}]",
    "an '{letter}'",
  ])
}

fn Writer.number(edit self) -> Number { @rng.below([3, 30, 130, 3000][@rng.below(4)]) }

fn Writer.spelling(edit self, number: Number) -> Text {
  spelled = model.spell(number)
  match @rng.below(6) {
    0 if number == 0 => "no"
    1 => spelled.replace("-", " ")
    2 => spelled.replace("hundred ", "hundred and ").replace("thousand ", "thousand, ")
    3 if 100 <= number < 200 => "a{spelled.trim_prefix("one")}"
    else => spelled
  }
}

// Returns the number, and where it is.
fn Writer.add_number(edit self) -> (Number, Span) {
  number = @number()
  (number, @add(@spelling(number)))
}

// Returns a measure of one word, and what that word is called.
fn Writer.extreme(edit self) -> (Measure, Text) {
  if @rng.below(2) == 0 { (:longest_word, "longest") } else { (:shortest_word, "shortest") }
}

// A count with no subject is about a text that it can't be checked against, so it isn't a claim.
fn Writer.add_claim(edit self, subject: Subject?, may_say_length: Bool = true) {
  (stated, number) = @add_number()
  _ = @add(@pick([" ", " ", "  "]))
  letters = "abeinsyz"
  letter = Char(letters.bytes[@rng.below(letters.size)])
  (length, adjective) = @extreme()
  (measure, singular, ending): (Measure, Text, Str) = match @rng.below(7) {
    0..=3 => {
      (kind, name) = nouns[@rng.below(nouns.size)]
      (first_word, last_word) = name.cut(' ')
      if last_word is not none { _ = @add("{first_word} ") }
      (kind, last_word else first_word, "s")
    }
    4 if may_say_length => (length, "letter", "s")
    else => (:letter(letter), "{letter}", "'s")
  }

  noun = @add(if stated == 1 { singular } else { "{singular}{ending}" })
  if measure == length { @add_word_name(" in the {adjective} word") }
  if subject is some(known) {
    @claims.push(Claim { number, noun, stated, measure, subject: known })
  } else {
    @unchecked.push(Span { start: number.start, end: noun.end })
  }
}

// Returns a name for a text, and which text that is. `itself` is the sentence that's being written.
fn Writer.named_text(edit self, itself: Subject) -> (Text, Subject?) {
  (own, other) = if @side == 0 { ("A", "B") } else { ("B", "A") }
  adjective = @pick(["", "", "shy ", "very short "])
  match @rng.below(5) {
    0 => (
      @pick(["this note", "this paragraph", "paragraph {own}", "my {adjective}text"]),
      :paragraph,
    )
    1 => (
      @pick([
        "{@pick(["my", "the"])} {adjective}{@pick(["neighbor", "neighbour"])}",
        "the neighboring text",
        "the other paragraph",
        "the {@pick(["following", "preceding", "next", "previous", "above"])} paragraph",
        "paragraph {other}",
      ]),
      :neighbor,
    )
    2 => (
      @pick(["this {adjective}sentence", "this {@pick(places + ["shortest"])} sentence"]),
      itself,
    )
    3 => @text_named_by_another(itself)
    else => (@unknown_text(), none)
  }
}

// Names one text, and then a second that only says which the first is.
fn Writer.text_named_by_another(edit self, itself: Subject) -> (Text, Subject?) {
  (other, _) = @named_text(itself)
  match @rng.below(6) {
    0 => ("this {@pick(["", "short "])}sentence {@pick(["of", "in"])} {other}", itself)
    1 => ("the other paragraph {@pick(["of", "in"])} this passage", :neighbor)
    else => {
      name = @pick([
        "the {@pick(places)} sentence",
        "each sentence",
        "the sentence",
        "a sentence",
        "the last short sentence",
        "both sentences",
        "the last paragraph",
      ])
      ("{name} {@pick(whereabouts).replace("#", other)}", none)
    }
  }
}

fn Writer.add_claims(edit self, subject: Subject?) {
  @add_claim(subject)
  for _ in 0..@rng.below(4) {
    _ = @add(@pick(links))
    if @rng.below(6) == 0 { _ = @add("{@mention_of_letter()}{@pick(links)}") }
    @add_claim(subject)
    @perhaps_add_opinion()
  }
}

fn Writer.perhaps_add_opinion(edit self) {
  if @rng.below(6) == 0 { _ = @add("{@pick([" ", ", "])}{@pick(opinions)}") }
}

// Adds counts that are joined only by commas and "and". Some of them can't be checked.
fn Writer.add_list(edit self, subject: Subject?) {
  for at in 0..1 + @rng.below(4) {
    if at > 0 { _ = @add(@pick(list_links)) }
    if @rng.below(6) == 0 {
      _ = @add("[{@number()} {@pick(plurals)}]")
    } else {
      @add_claim(subject, may_say_length: false)
    }
  }
}

// Adds a list, and then names the text that it's about. Or else the list stays with `speaker`, and
// only one more count is of one of a text's words. Returns the text that was named.
fn Writer.add_list_and_name(edit self, speaker: Subject?, itself: Subject) -> Subject? {
  if @rng.below(3) > 0 {
    (name, subject) = @named_text(itself)
    @add_list(subject)
    _ = @add("{@pick(["", " here"])} in {name}")
    return subject
  }

  @add_list(speaker)
  _ = @add(@pick(list_links))
  (stated, number) = @add_number()
  _ = @add(" ")
  noun = @add(if stated == 1 { "letter" } else { "letters" })
  subject: Subject = if @rng.below(2) == 0 { :paragraph } else { :neighbor }
  (measure, adjective) = @extreme()
  owner = if subject is :neighbor { "my neighbor's" } else { "my" }
  @add_word_name(" in {owner} {adjective}{@pick([" word", ""])}")
  @claims.push(Claim { number, noun, stated, measure, subject })
  subject
}

// Speaks of one of the subject's words, and perhaps counts what's in it. The only claim in that is
// the length of the longest or the shortest.
fn Writer.add_talk_of_word(edit self, subject: Subject) {
  is_extreme = @rng.below(2) == 0
  (measure, adjective) = @extreme()
  name = if is_extreme {
    "{adjective}{@pick([" word", " words", ""])}"
  } else {
    "{@pick([@pick(places), "second {adjective}", "next {adjective}"])} {@pick(["word", "words"])}"
  }

  @add_word_name("{if subject is :neighbor { "My neighbor's" } else { "My" }} {name}")
  remark = if subject is :paragraph { @pick([" (I think) ", ", which I like, "]) } else { " " }
  _ = @add(@pick([" ", ", alas, ", ` "cat" `, remark]))
  if @rng.below(3) == 0 {
    _ = @add("can be short")
    return
  }

  _ = @add("must have ")
  (stated, number) = @add_number()
  _ = @add(" ")
  noun = @add(if stated == 1 { "letter" } else { "letters" })
  if is_extreme {
    @claims.push(Claim { number, noun, stated, measure, subject })
  } else {
    @unchecked.push(Span { start: number.start, end: noun.end })
  }

  for _ in 0..@rng.below(3) {
    _ = @add(@pick(list_links))
    _ = @add("[{@spelling(@number())} {@pick(["vowels", "consonants", "e's"])}]")
  }

  @perhaps_add_opinion()
}

// Says how often a word appears. It may be hedged, denied, in digits or in one word.
fn Writer.add_occurrences(edit self, subject: Subject?) {
  word = @pick(specimens)
  @add_word_name("the word ")
  _ = @add(@pick(["\"{word}\" ", "“{word}” "]))
  verb = @pick(["appears", "occurs", "also appears", "appears only"])
  match @rng.below(8) {
    0 => _ = @add("{verb} [{@number()} times]")
    1 => _ = @add("{verb} {@pick(["more than", "about"])} [{@spelling(@number())} times]")

    // A denial lasts until the next punctuation.
    3 => _ = @add("{@pick(["never appears", "doesn't occur"])} [{@spelling(@number())} times] (ah)")
    2 => _ = @add("{verb} [{@pick(["once", "twice", "thrice"])}]")
    else => {
      _ = @add("{verb} ")
      (stated, number) = @add_number()
      _ = @add(" ")
      noun = @add(if stated == 1 { "time" } else { "times" })
      if subject is some(known) {
        @claims.push(Claim { number, noun, stated, measure: :occurrences(word), subject: known })
      } else {
        @unchecked.push(Span { start: number.start, end: noun.end })
      }
    }
  }
}

fn Writer.add_list_of_occurrences(edit self, subject: Subject?) {
  for at in 0..1 + @rng.below(3) {
    if at > 0 { _ = @add(@pick(list_links)) }
    @add_occurrences(subject)
  }
}

// Has a text speak of its neighbor, and perhaps of that one's. Returns which text that is.
fn Writer.add_talk_of_neighbor(edit self, speaker: Subject) -> Subject {
  hops = 1 + @rng.below(3)
  subject: Subject = if (speaker is :neighbor) == (hops % 2 == 1) { :paragraph } else { :neighbor }
  name = "its {@pick(["", "shy ", "very short "])}{"neighbor's ".repeat(hops - 1)}{@pick(["neighbor", "neighbour"])}"
  match @rng.below(3) {
    0 if hops == 1 => {
      _ = @add("counts ")
      @add_list(subject)
      _ = @add(" in {name}")
    }
    1 => {
      @add_word_name("likes its longest word, and {name} has ")
      @add_claims(subject)
    }
    else => {
      _ = @add("says {name} has ")
      @add_claims(subject)
    }
  }

  subject
}

fn Writer.uncheck_claims_from(edit self, first: Size) {
  for said in @claims.split_off(first) {
    @unchecked.push(Span { start: said.number.start, end: said.noun.end })
  }

  @unchecked.sort_by(span => span.start)
}

// Chooses how a sentence starts. `last` is what the one before was about.
fn Writer.opening(edit self, last: Subject?, itself: Subject) -> Opening {
  (name, named) = @named_text(itself)
  match @rng.below(8) {
    0 if @has_picked_word => @one_of(talk_of_it, subject: none)
    0 => Opening { before: "It has ", kind: :text_has, subject: last }
    1 => @one_of([("I have ", :own_subject), ("Behold: ", :other), ("", :other)], :paragraph)
    2 => Opening { ..@one_of(there_are, named), after: ", all in {name}" }
    3 => {
      lead_in = @pick([@aside(), "the one I like, says the cat"])
      Opening { before: "{lead_in}, {name} has ", kind: :text_has, subject: named }
    }
    4 => {
      before = "{name} has, for all that's {@aside()}, just "
      Opening { before, kind: :other, subject: named }
    }
    5 => Opening { before: "Give {name} a total of ", kind: :other, subject: named }
    else => Opening { before: "{name} has ", kind: :text_has, subject: named }
  }
}

fn Writer.one_of(edit self, choices: [(Text, OpeningKind)], subject: Subject?) -> Opening {
  (before, kind) = choices[@rng.below(choices.size)]
  Opening { before, kind, subject }
}

// Goes on from a sentence's first claims to those of another text, and returns which that is.
fn Writer.add_comparison(edit self, opening: OpeningKind, itself: Subject) -> Subject? {
  (name, named) = @named_text(itself)
  match @rng.below(8) {
    0 if opening.says_has => {
      _ = @add(", compared to ")
      @add_claim(named)
      _ = @add(" in {name}")
    }
    1 => {
      _ = @add(", but there are ")
      @add_claims(named)
      _ = @add(", all in {name}")
    }
    2 => {
      others = if opening.is_about_word { [] } else { first_person_asides }
      _ = @add(", but {@pick(first_person + others)} ")
      @add_claims(:paragraph)
      return :paragraph
    }
    3 => {
      _ = @add(", but {name} counts ")
      return @add_list_and_name(named, itself)
    }
    4 if named is some(speaker) => {
      _ = @add(", but {name} ")
      return @add_talk_of_neighbor(speaker)
    }
    5 if opening.says_has => {
      _ = @add(", but in {name}{@pick([" ", ", "])}")
      @add_list_of_occurrences(named)
    }
    6 => {
      _ = @add(", but {name} says so, and ")
      @add_occurrences(named)
    }
    else => {
      _ = @add("{@pick([", while", " whereas"])} {name} has ")
      @add_claims(named)
    }
  }

  named
}

// Adds the rest of a sentence that begins at `start`. `last` is what the one before was about, and
// it returns what this one is about at its end.
fn Writer.add_sentence(edit self, position: Size, start: Size, last: Subject?) -> Subject? {
  first_claim = @claims.size

  // A few sentences have "together" in one of three places, or else the harmless "altogether".
  (is_added_up, place) = (@rng.below(3) < 2, @rng.below(24))
  together = if is_added_up { "together" } else { "altogether" }

  // This stands for the sentence until its end is known.
  unfinished = Subject.sentence(position, Span { start, end: start })
  opening = @opening(last, unfinished)
  @has_picked_word = false
  if opening.kind.has_own_subject and @rng.below(2) == 0 {
    @add_talk_of_word(if @rng.below(2) == 0 { :paragraph } else { :neighbor })
    _ = @add(@pick([", and ", "; ", " but ", " while ", ", "]))
  }

  _ = @add(opening.before)
  if place == 0 { _ = @add("{together} ") }
  @add_claims(opening.subject)
  _ = @add(opening.after)
  if place == 1 { _ = @add(", all {together}") }

  var about = opening.subject
  if @rng.below(3) == 0 {
    about = @add_comparison(opening.kind, unfinished)
  } else if opening.kind.is_about_word {
    @has_picked_word = true
  }

  if place == 2 { _ = @add(", taken {together}") }
  if place <= 2 and is_added_up { @uncheck_claims_from(first_claim) }

  @finish_sentence(first_claim, position, start, about)
}

// Adds a sentence's stop, and puts that end into its own claims and into what it's `about`.
fn Writer.finish_sentence(
  edit self,
  first_claim: Size,
  position: Size,
  start: Size,
  about: Subject?,
) -> Subject? {
  unfinished = Subject.sentence(position, Span { start, end: start })
  finished = Subject.sentence(position, Span { start, end: @add(@pick(stops)).end })
  for edit said in @claims[first_claim..] {
    if said.subject == unfinished { said.subject = finished }
  }

  if about == unfinished { finished } else { about }
}

// Adds a clause that's complete in itself, and returns the text that it's about. One that names no
// text is about `last`.
fn Writer.add_clause(edit self, last: Subject?, itself: Subject, is_first: Bool) -> Subject? {
  (name, named) = @named_text(itself)
  (opening, subject): (Text, Subject?) = match @rng.below(7) {
    0 => ("{name} has ", named)
    1 => ("the {@pick(["", "whole "])}paragraph has ", :paragraph)
    2 if not is_first => ("the sentence has ", if last is none { none } else { itself })
    3 => (
      @pick(["there are ", "the note has ", "the whole text has ", "our passage has ", "we have "]),
      last,
    )
    4 => ("{@pick(["", "here "])}in {name}{@pick([" ", ", "])}there are ", named)
    5 => {
      _ = @add("in {name}{@pick([" ", ", "])}")
      @add_occurrences(named)
      return named
    }
    else => {
      @add_occurrences(last)
      return last
    }
  }

  _ = @add(opening)
  @add_list(subject)
  subject
}

// Adds a sentence of such clauses, in any order, perhaps after talk of a word.
fn Writer.add_clauses(edit self, position: Size, start: Size) -> Subject? {
  (first_claim, unfinished) = (@claims.size, Subject.sentence(position, Span { start, end: start }))
  @has_picked_word = false
  var about: Subject? = :paragraph
  if @rng.below(2) == 0 {
    owner: Subject = if @rng.below(2) == 0 { :paragraph } else { :neighbor }
    @add_talk_of_word(owner)
    about = owner
  } else {
    about = @add_clause(about, unfinished, is_first: true)
  }

  for _ in 0..1 + @rng.below(2) {
    _ = @add(@pick([
      ", and ", ", but ", " but ", "; ", ", while ", " whereas ", ", because ", ", although ",
    ]))
    about = @add_clause(about, unfinished, is_first: false)
  }

  @finish_sentence(first_claim, position, start, about)
}

fn written(seed: Int, side: Side) -> Writer {
  var writer = Writer { rng: random.new(seed), side }, last: Subject? = :paragraph
  var start = 0
  for position in 0..writer.rng.below(5) {
    if writer.rng.below(5) == 0 {
      _ = writer.add("{writer.aside()}{writer.pick(stops)}")
      (last, writer.has_picked_word) = (:paragraph, false)
    } else if writer.rng.below(4) == 0 {
      last = writer.add_clauses(position, start)
    } else {
      last = writer.add_sentence(position, start, last)
    }

    between = writer.pick(breaks)
    start = writer.add(between).start + between.skip(0, " ")
  }

  writer
}

// Returns how many claims there were.
fn expect_read_back(seeds: (Int, Int)) -> Int {
  writers = [written(seeds.0, 0), written(seeds.1, 1)]
  var expected = List<Verdict>(), unchecked = List<Unchecked>()
  for side, writer in writers {
    unchecked.append(writer.unchecked.map(span => Unchecked { side, span }))
    for said in writer.claims {
      about: [Char] = match said.subject {
        :paragraph => writer.chars
        :sentence(_, span) => writer.chars[span.start..span.end]
        :neighbor => writers[1 - side].chars
      }

      expected.push(Verdict { side, said, actual: model.count(about, said.measure) })
    }
  }

  texts = writers.map(writer => writer.text())
  read_back = passage_of(texts[0], texts[1])
  found = read_back.verdicts

  // The texts are compared only so that a failure shows them.
  for at in 0..max(found.size, expected.size) {
    expect (found.get(at), texts) == (expected.get(at), texts)
  }

  expect (read_back.unchecked, texts) == (unchecked, texts)
  expected.size
}

test "every claim that's written is read back and counted, and nothing else is" (
  seeds: (Int, Int),
) {
  _ = expect_read_back(seeds)
}

test "thousands of claims are read back, from fixed seeds" {
  expect List.filled_by(400, seed => expect_read_back((2 * seed, 2 * seed + 1))).sum() > 2000
}

// The claim on `renumbered` would still hold if it refused every change.
test "any numbers can be written into random prose, and their nouns agree" (
  seeds: (Int, Int),
  seed: Int,
) {
  before = passage_of(written(seeds.0, 0).text(), written(seeds.1, 1).text())
  var rng = random.new(seed)
  values = before.verdicts.map(_ => Number(rng.below([3, 3000][rng.below(2)])))

  after = respelling.renumbered(before, values) else panic("{values} don't fit {before.texts()}")
  expect after.verdicts.map(verdict => verdict.said.stated) == values
  for verdict in after.verdicts {
    noun = model.sketch(after.texts()[verdict.side][verdict.said.noun.start..verdict.said.noun.end])
    expect (noun.size > 1 and noun.ends_with("s")) == (verdict.said.stated != 1)
  }
}
