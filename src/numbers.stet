// Numbers in English words.

pub type Number = Int where 0 <= it < 1_000_000_000

const small: List<Text> = [
  "zero", "one", "two", "three", "four", "five", "six", "seven", "eight", "nine", "ten", "eleven",
  "twelve", "thirteen", "fourteen", "fifteen", "sixteen", "seventeen", "eighteen", "nineteen",
]

const tens: List<Text> = [
  "twenty", "thirty", "forty", "fifty", "sixty", "seventy", "eighty", "ninety",
]

// From the largest to the smallest.
const scales: List<(Text, Int)> = [("million", 1_000_000), ("thousand", 1000), ("hundred", 100)]

// Returns a spelling such as "one hundred twenty-one".
pub fn spell(number: Number) -> Text {
  decreases number

  for (name, size) in scales {
    if number < size { continue }
    head = "{spell(number / size)} {name}"
    return if number % size == 0 { head } else { "{head} {spell(number % size)}" }
  }

  if number < 20 { return small[number] }
  head = tens[number / 10 - 2]
  if number % 10 == 0 { head } else { "{head}-{small[number % 10]}" }
}

// Reads all of a lower-case phrase as one number. Besides what `spell` writes, it takes "no",
// "a hundred", "one hundred and five" and "twenty one".
pub fn parse(phrase: Str) -> Number? {
  if phrase == "no" { return 0 }
  var parts = List<Text>(), follows_scale = false
  written = parts_of(phrase)
  for at, part in written {
    if part == "a" and at == 0 and written.size > 1 {
      parts.push("one")
    } else if not (part == "and" and follows_scale and at < written.size - 1) {
      parts.push(part)
    }

    follows_scale = is_scale(part)
  }

  // Adding up accepts nonsense such as "five twenty", which isn't how its total is spelled.
  number = try add_up(parts)
  if parts_of(spell(number)) == parts { number } else { none }
}

// Whether a lower-case word, such as "hundred" or "twenty-one", can be part of a number.
pub fn is_number_word(word: Str) -> Bool {
  parts_of(word).all(part => value_of(part) is not none or is_scale(part))
}

// It knows scales that `parse` doesn't, so that "one billion and five" isn't taken for five.
pub fn is_scale(word: Str) -> Bool {
  word is "dozen" | "score" | "hundred" | "thousand" or word.ends_with("illion")
}

fn parts_of(phrase: Str) -> List<Text> { phrase.replace("-", " ").split(' ').map(part => "{part}") }

fn value_of(part: Str) -> Int? {
  small.find_where(name => name == part)
    else tens.find_where(name => name == part).map(at => 20 + 10 * at)
}

fn add_up(parts: [Text]) -> Number? {
  var total: Number = 0, group: Number = 0
  for part in parts {
    if value_of(part) is some(value) {
      group = try Number.of(group + value)
      continue
    }

    (_, size) = try scales.first_where(((name, _)) => name == part)
    group = try Number.of(group * size)
    if size > 100 { (total, group) = (try Number.of(total + group), 0) }
  }

  Number.of(total + group)
}
