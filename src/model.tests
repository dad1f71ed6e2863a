// A slow, plain version of the rules in NOTES.md, for tests to compare the program with. It shares
// none of the program's code, and knows only the characters that those tests type.
import ./counting { Measure, Span }

// Returns one ASCII byte for each character, so that positions stay the same. A letter outside a to
// z becomes an underscore, and an accent becomes a caret.
pub fn sketch(text: [Char]) -> Text {
  Text.from_chars(text.map(char => match char {
    'é' | 'É' => 'e'
    'ñ' => 'n'
    'ß' | 'д' | '字' => '_'
    '\u{301}' => '^'
    '’' => '\''
    '\u{2011}' => '-'
    '—' | '“' | '”' | '🙂' => '*'
    else => if Int(char) < 128 { char.lower_ascii() } else { panic("the model has no {char}") }
  }))
}

fn is_letter(byte: u8) -> Bool { byte is 'a'..='z' | '_' }
fn is_solid(byte: u8) -> Bool { is_letter(byte) or byte is '0'..='9' }

pub fn words(sketched: Str) -> List<Span> {
  var found = List<Span>(), end = 0
  while sketched.bytes[end..].find_where(is_solid) is some(skipped) {
    start = end + skipped
    end = start
    loop {
      match sketched.bytes[end..] {
        [next, ..] if is_solid(next) or next == '^' => end += 1
        ['-' | '\'', next, ..] if is_solid(next) => end += 2
        else => break
      }
    }

    found.push(Span { start, end })
  }

  found
}

pub fn count(text: [Char], measure: Measure) -> Int {
  sketched = sketch(text)
  lengths = words(sketched).map(word => sketched.bytes[word.start..word.end].count(is_letter))
  match measure {
    :words => lengths.size
    :letters => lengths.sum()
    :vowels => sketched.bytes.count(byte => "aeiou".has(byte))
    :consonants => sketched.bytes.count(byte => "bcdfghjklmnpqrstvwxyz".has(byte))
    :letter(letter) => sketched.count("{letter}")
    :longest_word => lengths.max() else 0
  }
}

// It's only right below a million.
pub fn spell(number: Int) -> Text {
  ones = "zero one two three four five six seven eight nine ten eleven twelve thirteen fourteen "
    + "fifteen sixteen seventeen eighteen nineteen"
  tens = "- - twenty thirty forty fifty sixty seventy eighty ninety"
  (head, joiner, rest): (Text, Str, Int) = match number {
    ..=19 => (ones.split(' ').list()[number], "", 0)
    20..=99 => (tens.split(' ').list()[number / 10], "-", number % 10)
    100..=999 => ("{spell(number / 100)} hundred", " ", number % 100)
    else => ("{spell(number / 1000)} thousand", " ", number % 1000)
  }

  if rest == 0 { head } else { "{head}{joiner}{spell(rest)}" }
}
