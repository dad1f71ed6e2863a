// Spots the counts in a sentence, whether or not they can be checked. A count is a number, in words
// or digits, and after it a noun that says what it counts.
import ./counting { Span }
import ./nouns { Count }
import ./phrasing { Word }
import ./times

// Returns where each count is in the paragraph, in order.
pub fn find_counts(sentences: [List<Word>]) -> List<Span> {
  sentences.flat_map(sentence => counts_in(sentence, times.first_quoted(sentence)).map(count => {
    Span { start: sentence[count.first].span.start, end: sentence[count.last].span.end }
  }))
}

// `quoted` is the word in quotation marks after which any number of times is a count.
fn counts_in(sentence: [Word], quoted: Size?) -> List<Count> {
  var found = List<Count>()
  for at in 0..sentence.size {
    count = nouns.count_with_noun(sentence, at)
      else nouns.count_in_one_word(sentence, at)
      else times.count_at(sentence, at, quoted, found.last())
      else continue
    found.push(count)
  }

  found
}

// Whether a number and its noun end here as words of their own, unlike "nine-word" and "twice".
pub fn ends_count(sentence: [Word], at: Size) -> Bool {
  (nouns.count_with_noun(sentence, at) else times.count_with_noun(sentence, at)) is not none
}

// Returns the counts that can be in a list. What's a count only for coming after a quoted word is
// left out, so that it can't draw a claim to another text.
pub fn listable_counts(sentence: [Word]) -> List<Count> { counts_in(sentence, quoted: none) }

// Returns, for each word, where the list that it's in starts, or else its own position. A list is
// counts that are joined only by commas and "and".
pub fn list_starts(sentence: [Word], counts: [Count]) -> List<Size> {
  var starts = List.filled_by(sentence.size, at => Size(at)), previous_end: Size? = none
  for count in counts {
    if previous_end is some(end) and next_in_list(sentence, end) == count.first {
      for at in end + 1..=count.first { starts[at] = starts[end] }
    }

    for at in count.first + 1..=count.last { starts[at] = starts[count.first] }
    previous_end = count.last
  }

  starts
}

// Returns where a list's next item would start, if the one before it ends at `end`.
pub fn next_in_list(sentence: [Word], end: Size) -> Size? {
  next = if sentence.get(end + 1)?.text == "and" { end + 2 } else { end + 1 }
  link = try sentence.slice(end + 1, next + 1)
  if link.all(word => word.follows_space() or word.follows_comma()) { next } else { none }
}
