// A slow, plain version of the rules in NOTES.md, for tests to compare the program with. It shares
// none of the program's code, and knows only the characters that those tests type.
import ./counting { Measure, Span }
import ./naming { Subject }
import ./reading { Claim }

// Returns one ASCII byte for each character, so that positions stay the same. A letter outside a to
// z becomes an underscore, an accent becomes a caret, and a dash becomes a tilde.
pub fn sketch(text: [Char]) -> Text {
  Text.from_chars(text.map(char => match char {
    'é' | 'É' => 'e'
    'ñ' => 'n'
    'ß' | 'д' | '字' => '_'
    '\u{301}' => '^'
    '’' => '\''
    '\u{2011}' => '-'
    '—' | '–' | '\u{2012}' | '\u{2212}' => '~'
    '“' => '"'
    '”' | '·' | '🙂' => '*'
    else => if Int(char) < 128 { char.lower_ascii() } else { panic("the model has no {char}") }
  }))
}

fn is_letter(byte: u8) -> Bool { byte is 'a'..='z' | '_' }
fn is_solid(byte: u8) -> Bool { is_letter(byte) or byte is '0'..='9' }

pub fn words(sketched: Str) -> List<Span> {
  var found = List<Span>(), end = 0
  while sketched.bytes[end..].find_where(is_solid) is some(skipped) {
    start = end + skipped
    end = start
    loop {
      match sketched.bytes[end..] {
        [next, ..] if is_solid(next) or next == '^' => end += 1
        ['-' | '\'', next, ..] if is_solid(next) => end += 2
        else => break
      }
    }

    found.push(Span { start, end })
  }

  found
}

pub fn count(text: [Char], measure: Measure) -> Int {
  sketched = sketch(text)
  lengths = words(sketched).map(word => sketched.bytes[word.start..word.end].count(is_letter))
  match measure {
    :words => lengths.size
    :letters => lengths.sum()
    :vowels => sketched.bytes.count(byte => "aeiou".has(byte))
    :consonants => sketched.bytes.count(byte => "bcdfghjklmnpqrstvwxyz".has(byte))
    :letter(letter) => sketched.count("{letter}")
    :longest_word => lengths.max() else 0
    :shortest_word => lengths.sorted().first_where(length => length > 0) else 0
    :punctuation(:comma) => sketched.count(",")
    :punctuation(:period) => sketched.count(".")
    :punctuation(:apostrophe) => sketched.count("'")
    :punctuation(:hyphen) => sketched.count("-")
    :punctuation(:question_mark) => sketched.count("?")
    :punctuation(:exclamation_mark) => sketched.count("!")
    :spaces => sketched.trim().count(" ")
    :characters => {
      seen = sketched.trim()
      seen.replace("^", "").size + if seen.starts_with("^") { 1 } else { 0 }
    }
    :sentences => sentences(text).size
    :occurrences(word) =>
      words(sketched).count(span => bare_word(text[span.start..span.end]) == word)
  }
}

// As `sketch`, but without its accents, and with the letters outside a to z told apart.
fn bare_word(word: [Char]) -> Text {
  word
    .map(char => match sketch([char]) {
      "^" => ""
      "_" => "{char}".replace("ß", "ss")
      other => other
    })
    .join("")
}

// Takes out one stray space at a time, until there's none. It knows nothing of locks.
pub fn tidied(text: [Char]) -> List<Char> {
  sketched = sketch(text)
  for at, char in text {
    if char != ' ' { continue }
    rest = sketched[at + 1..]
    marks_end = if rest.skip(0, ascii_set(",.:;?!")) > 0 {
      rest.skip(0, ascii_set(",.:;?!^"))
    } else {
      0
    }

    is_before_marks = marks_end > 0 and not (rest.get(marks_end) is some(next) and is_solid(next))
    if at == 0 or rest.is_empty() or rest.starts_with(" ") or is_before_marks {
      return tidied(copy text[..at] + copy text[at + 1..])
    }
  }

  copy text
}

// It's only right below a million.
pub fn spell(number: Int) -> Text {
  ones = "zero one two three four five six seven eight nine ten eleven twelve thirteen fourteen "
    + "fifteen sixteen seventeen eighteen nineteen"
  tens = "- - twenty thirty forty fifty sixty seventy eighty ninety"
  (head, joiner, rest): (Text, Str, Int) = match number {
    ..=19 => (ones.split(' ').list()[number], "", 0)
    20..=99 => (tens.split(' ').list()[number / 10], "-", number % 10)
    100..=999 => ("{spell(number / 100)} hundred", " ", number % 100)
    else => ("{spell(number / 1000)} thousand", " ", number % 1000)
  }

  if rest == 0 { head } else { "{head}{joiner}{spell(rest)}" }
}

// `claims` is none if the sentence has English that the model doesn't know. `count_ends` is where
// each of its counts ends, whether or not it's a claim.
pub data Sentence { span: Span, claims: List<Claim>?, count_ends: List<Size> }

// `gap` is what's between this word and the one before.
data Token { span: Span, text: Text, gap: Text }

pub fn sentences(text: [Char]) -> List<Sentence> {
  sketched = sketch(text)
  var groups = List<List<Token>>(), end = 0
  for span in words(sketched) {
    gap = sketched[end..span.start]
    if groups.is_empty() or (gap.has(' ') and gap.find_in(ascii_set(".!?")) is not none) {
      groups.push([])
    }

    groups[groups.size - 1].push(Token {
      span,
      text: sketched[span.start..span.end].replace("^", ""),
      gap,
    })

    end = span.end
  }

  var found = List<Sentence>(), subject: Subject? = :paragraph, is_it_a_word = false
  for position, tokens in groups {
    limit = groups.get(position + 1).map(next => next[0].span.start) else sketched.size
    span = Span {
      start: sketched.skip(found.last()?.span.end else 0, " "),
      end: sentence_end(sketched[..limit], tokens[tokens.size - 1].span.end),
    }

    if tokens[0].text is not "it" | "its" | "it's" { (subject, is_it_a_word) = (:paragraph, false) }
    if any at in 0..tokens.size { is_beyond_model(tokens, at) } { subject = none }

    // Whether another subject takes over from such an "It" is left to writing.tests.
    if is_it_a_word and tokens.any(token => may_name_subject(token.text)) { subject = none }
    claims: List<Claim>? = if edit subject is some(known) {
      if is_it_a_word { [] } else { claims_in(tokens, :sentence(found.size, span), edit known) }
    } else {
      none
    }

    if tokens.any(token => token.text is "word" | "longest" | "shortest") { is_it_a_word = true }

    var count_ends = List<Size>()
    for at in 0..tokens.size {
      if occurrence_at(tokens, at) is not none { continue }
      is_after_quote = tokens[..at].any(token => is_quoted(text, token.span))
      if count_end(tokens, at, is_after_quote) is some(count) {
        count_ends.push(count)
      } else if is_loose_times(text, tokens[..=at], taken: count_ends.last() else 0) {
        count_ends.push(tokens[at].span.end)
      }
    }

    found.push(Sentence { span, claims, count_ends })
  }

  found
}

// `sketched` stops short of the next sentence's first word.
fn sentence_end(sketched: Str, last_word_end: Size) -> Size {
  for at in last_word_end..sketched.size {
    if sketched[at] == ' ' and sketched[last_word_end..at].find_in(ascii_set(".!?")) is not none {
      return at
    }
  }

  sketched.trim_end().size
}

fn may_name_subject(word: Str) -> Bool {
  word is "the" | "this" | "i" | "i've" | "me" | "my" | "mine" | "neighbor" | "neighbor's"
    | "neighbors"
}

// Hedges, denials, long numbers and the rarer subjects are left to reading.tests and writing.tests.
fn is_beyond_model(tokens: [Token], at: Size) -> Bool {
  before = if at > 0 and tokens[at].gap.is_blank() { tokens[at - 1].text } else { "" }
  match tokens[at].text {
    "about" | "almost" | "approximately" | "around" | "least" | "minus" | "most" | "nearly" => true
    "or" | "over" | "point" | "roughly" | "than" | "under" | "not" | "never" | "without" => true
    "together" => true
    "hundred" | "thousand" | "score" | "dozen" | "in" | "other" | "paragraph" => true
    "a" | "i" => at > 0
      and tokens[at].gap.trim_start() is "" | "'" | "\""
      and (tokens[at - 1].text is "no" | "an" | "letter" or is_number_word(tokens[at - 1].text))
    "neighbor" | "neighbor's" | "neighbors" =>
      before == "neighbor's" or tokens[..at].last_items(3).any(token => token.text == "its")
    "word" => before is not "longest" | "shortest" and occurrence_at(tokens, at + 1) is none
    "longest" | "shortest" =>
      tokens.get(at + 1)?.text != "word" or not tokens[at + 1].gap.is_blank()
    "sentences" => not is_number(before)
    "sentence" | "sentence's" => before != "this"
    else => tokens[at].text.ends_with("n't")
  }
}

// Reads just `the word "the" appears three times`, where the quoted word is at `at`.
fn occurrence_at(tokens: [Token], at: Size) -> Claim? {
  [article, word, quoted, verb, number, times] = try tokens.slice(at - 2, at + 4) else return none
  gaps = [word.gap, quoted.gap, verb.gap, number.gap, times.gap].join("|")
  if gaps != ` | "|" | | ` or "{article.text} {word.text} {verb.text}" != "the word appears" {
    return none
  }

  stated = try spellings.find(number.text.replace("-", " "))
  is_noun = times.text == "times" or (times.text == "time" and stated == 1)
  if not is_noun or quoted.text.has('_') or has_split_ending(tokens, at + 3) { return none }
  Claim { number: number.span, noun: times.span, stated, measure: :occurrences(quoted.text) }
}

// Leaves `subject` as the last one that the sentence names.
fn claims_in(tokens: [Token], itself: Subject, edit subject: Subject) -> List<Claim> {
  var claims = List<Claim>(), word_length: Measure? = none, has_moved_on = false
  var is_about_word = false

  // The noun of the last count, if that was of the longest or the shortest word.
  var list_end: Span? = none
  for at, token in tokens {
    follows_so = at > 0 and tokens[at - 1].text == "so" and not has_moved_on
    if follows_so
        or (at > 0 and (not token.gap.is_blank() or tokens[at - 1].text is "and" | "but")) {
      is_owner =
        tokens.get(at + 1) is some(next) and next.gap.is_blank() and next.text.ends_with("'s")
      has_moved_on = token.text is "this" | "i" or (token.text == "my" and not is_owner)
    }

    if occurrence_at(tokens, at) is some(said) {
      claims.push(Claim { ..said, subject })
      (is_about_word, word_length) = (true, none)
      continue
    }

    match token.text {
      "i" if narrows_count(tokens, at) => {}
      "this" | "i" | "i've" | "me" | "my" | "mine" => subject = :paragraph
      "sentence" | "sentence's" => subject = itself
      "longest" => (is_about_word, word_length, has_moved_on) = (true, :longest_word, false)
      "shortest" => (is_about_word, word_length, has_moved_on) = (true, :shortest_word, false)
      "neighbor" | "neighbor's" | "neighbors" => subject = :neighbor
      else => {}
    }

    // A count in a clause with its own subject leaves the word behind, even if it isn't a claim.
    is_count = count_end(tokens, at, is_after_quote: false) is not none
    if has_moved_on and is_count and not token.text.has('-') { is_about_word = false }

    if is_initial(tokens, at) or has_split_ending(tokens, at) { continue }
    (measure, is_plural) = noun(noun_text(tokens, at)) else continue
    if narrows_count(tokens, at + 1) { continue }
    (number, stated) = number_before(tokens, noun_start(tokens, at)) else continue
    if not is_plural and stated != 1 { continue }
    is_listed = list_end is some(end)
      and measure is not :words
      and tokens
        .filter(between => end.start < between.span.start <= number.start)
        .map(
          between => "{between.gap.trim()}{if between.span.end <= number.start { between.text } else { "" }}"
        )
        .join("") is "" | "," | "and" | ",and" | "and," | ",and,"
    is_of_word = is_listed or (is_about_word and not has_moved_on)
    list_end = if is_of_word { token.span } else { none }
    if not is_of_word {
      claims.push(Claim { number, noun: token.span, stated, measure, subject })
    } else if measure is :letters and not is_listed and word_length is some(length) {
      claims.push(Claim { number, noun: token.span, stated, measure: length, subject })
    }

    is_about_word = false
  }

  claims
}

// Whether the word has a pair of quotation marks around it that aren't its neighbors' instead.
fn is_quoted(text: [Char], word: Span) -> Bool {
  all_words = words(sketch(text))
  previous = all_words.last_where(other => other.end <= word.start)
  next = all_words.first_where(other => other.start >= word.end) else return false
  var (start, end) = (previous?.end else 0, next.start)
  if previous is not none and text[start..word.start].find(' ') is some(space) { start += space }
  if text[word.end..end].find_last_where(char => char == ' ') is some(space) {
    end = word.end + space
  }

  before = Text.from_chars(text[start..word.start]).replace("“", "\"").replace("’", "'")
  after = Text.from_chars(text[word.end..end]).replace("”", "\"").replace("’", "'")
  (before.has('"') and after.has('"')) or (before.has('\'') and after.has('\''))
}

// Returns where a count ends, if this is its noun, or is its number and its noun in one word.
fn count_end(tokens: [Token], at: Size, is_after_quote: Bool) -> Size? {
  if is_after_quote and tokens[at].text is "once" | "twice" | "thrice" {
    return tokens[at].span.end
  }

  parts = tokens[at].text.split('-').list()
  is_times = is_after_quote and parts[parts.size - 1] is "time" | "times"
  if parts.size > 1
      and (is_times or noun(parts[parts.size - 1]) is not none)
      and is_number(parts[..parts.size - 1].join("-")) {
    return tokens[at].span.end
  }

  is_whole_kind = (is_times and parts.size == 1)
    or (tokens[at].text.size > 3 and noun(noun_text(tokens, at)) is not none)
  first = noun_start(tokens, at)
  if not (is_whole_kind or is_letter_name(tokens, at)) or first == 0 { return none }
  gap = tokens[first].gap
  if not gap.starts_with(" ") or gap.trim_start() is not "" | "'" | "\"" { return none }
  if not is_number(tokens[first - 1].text) { return none }
  tokens[if has_split_ending(tokens, at) { at + 1 } else { at }].span.end
}

fn has_split_ending(tokens: [Token], at: Size) -> Bool {
  tokens.get(at + 1) is some(next)
    and next.text == "s"
    and next.gap.trim_chars(ascii_set("'\"")) == ""
}

// Whether these end in "times", with a number a little before it that follows a quoted word. What's
// before `taken` belongs to earlier counts.
fn is_loose_times(text: [Char], tokens: [Token], taken: Size) -> Bool {
  last = tokens[tokens.size - 1]
  last.text is "time" | "times" and any at in 0..tokens.size - 1 {
    number = tokens[at].span
    is_near = match tokens.size - 2 - at {
      0 => text[number.end..last.span.start].any(char => char is '"' | '”' | '\'' | '’')
      1 | 2 => true
      else => false
    }

    is_near
      and is_number(tokens[at].text)
      and number.start >= taken
      and tokens[..at].any(token => is_quoted(text, token.span))
  }
}

fn noun_start(tokens: [Token], at: Size) -> Size {
  is_second = at > 0 and tokens[at].gap.is_blank() and tokens[at].text is "mark" | "marks"
  if is_second { at - 1 } else { at }
}

fn noun_text(tokens: [Token], at: Size) -> Text {
  tokens[noun_start(tokens, at)..=at].map(token => token.text).join(" ")
}

// Whether this is the z of "one letter z".
fn narrows_count(tokens: [Token], at: Size) -> Bool {
  0 < at < tokens.size
    and tokens[at - 1].text.trim_suffix("s") is "letter" | "vowel" | "consonant" | "character"
    and tokens[at].gap.trim_start() is "" | "'" | "\""
    and is_letter_name(tokens, at)
}

fn is_letter_name(tokens: [Token], at: Size) -> Bool {
  match tokens[at].text.bytes {
    ['a' | 'i'] if tokens.get(at + 1) is some(next) and next.gap.is_blank() =>
      "and as but here in or plus too whereas with yet".split(' ').has(next.text)
    ['a'..='z'] => not is_initial(tokens, at)
    ['a'..='z', '\'', 's'] => true
    ['a'..='z', 's'] => not ["as", "is", "ms", "us", "vs"].has(tokens[at].text)
    else => false
  }
}

fn is_initial(tokens: [Token], at: Size) -> Bool {
  tokens[at].text.size == 1 and tokens.get(at + 1)?.gap == "." and tokens[at + 1].text.size == 1
}

// Returns what the word counts, and whether it's plural.
fn noun(word: Str) -> (Measure, Bool)? {
  match word {
    "word" | "words" => (:words, word == "words")
    "letter" | "letters" => (:letters, word == "letters")
    "vowel" | "vowels" => (:vowels, word == "vowels")
    "consonant" | "consonants" => (:consonants, word == "consonants")
    "comma" | "commas" => (:punctuation(:comma), word == "commas")
    "period" | "periods" => (:punctuation(:period), word == "periods")
    "apostrophe" | "apostrophes" => (:punctuation(:apostrophe), word == "apostrophes")
    "hyphen" | "hyphens" => (:punctuation(:hyphen), word == "hyphens")
    "space" | "spaces" => (:spaces, word == "spaces")
    "character" | "characters" => (:characters, word == "characters")
    "sentence" | "sentences" => (:sentences, word == "sentences")
    "question mark" | "question marks" => (:punctuation(:question_mark), word == "question marks")
    "exclamation mark" | "exclamation marks" =>
      (:punctuation(:exclamation_mark), word == "exclamation marks")
    else => match word.bytes {
      [letter] if letter is 'a'..='z' => (:letter(Char(letter)), false)
      [letter, '\'', 's'] if letter is 'a'..='z' => (:letter(Char(letter)), true)
      else => none
    }
  }
}

const spellings: List<Text> = List.filled_by(100, number => spell(number).replace("-", " "))

fn is_number_word(word: Str) -> Bool { word.split('-').all(part => spellings.has(part)) }

fn is_number(word: Str) -> Bool {
  parts = word.split('-').filter(part => not ["a", "and", "or", "to"].has(part))
  word == "no"
    or (parts.size > 0
      and parts.all(part => spellings.has(part) or part.bytes.all(byte => byte is '0'..='9')))
}

fn number_before(tokens: [Token], at: Size) -> (Span, Int)? {
  if at == 0 or not tokens[at].gap.is_blank() { return none }
  if tokens[at - 1].text == "no" {
    return if is_tail(tokens, at - 1) { none } else { (tokens[at - 1].span, 0) }
  }

  var first = at
  while first > 0 and tokens[first].gap.is_blank() and is_number_word(tokens[first - 1].text) {
    first -= 1
  }

  phrase = tokens[first..at].map(token => token.text.replace("-", " ")).join(" ")
  value = try spellings.find(phrase)
  if is_tail(tokens, first) { return none }
  (Span { start: tokens[first].span.start, end: tokens[at - 1].span.end }, value)
}

// Whether the number that starts here is the end of a longer one, or of a range.
fn is_tail(tokens: [Token], at: Size) -> Bool {
  match tokens[..=at] {
    [.., number, link, last] if link.text is "and" | "to" =>
      is_number_word(number.text) and link.gap.is_blank() and last.gap.is_blank()
    [.., number, last] if is_number_word(number.text) and last.gap.trim() is not "" | "," =>
      last.gap.find_in(ascii_set("-~/")) is not none
        or spellings.has("{number.text} {last.text.replace("-", " ")}")
    else => false
  }
}
