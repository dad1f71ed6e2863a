fn find_claims(text: [Char], is_first: Bool = true) -> List<Claim> { of(text, is_first).claims }

fn summary(text: Str) -> Text {
  find_claims(text.char_list()).map(found => "{found.stated} {name_of(found.measure)}").join(", ")
}

fn name_of(measure: Measure) -> Text {
  match measure {
    :letter(letter) => "{letter}"
    :punctuation(kind) => kind.name
    :occurrences(word) => "'{word}'"
    else => "{measure}".replace(":", "")
  }
}

test "it reads each kind of claim" {
  expect summary("This note has nine words and four e's,") == "9 words, 4 e"
  expect summary("Ten VOWELS, twenty-one consonants; no z’s") == "10 vowels, 21 consonants, 0 z"
  expect summary("one word, one a, one x and one z's") == "1 words, 1 a, 1 x, 1 z"
  expect summary("") == ""
}

test "it reads claims about punctuation" {
  expect summary("two commas, one period, no apostrophes and one HYPHEN")
    == "2 comma, 1 period, 0 apostrophe, 1 hyphen"
  expect summary("one question mark, ten exclamation marks")
    == "1 question_mark, 10 exclamation_mark"
  expect summary(each("two marks", "one question, mark you", "two question mark")) == ""
}

test "it reads claims about spaces, characters and sentences" {
  expect summary("six spaces, forty characters and one sentence")
    == "6 spaces, 40 characters, 1 sentences"
  expect unchecked_in("one character z, about two sentences") == "one character | two sentences"
}

test "an accent is ignored, even if it's a character of its own" {
  expect summary(each("two é's", "two e\u{301}'s", "two\u{301} e's")) == "2 e"
  expect summary(each("nót two e's", "no\u{301}t two e's")) == ""
}

test "a claim knows where its number and its noun are" {
  expect find_claims("I have twenty one  e's.".char_list()).map(found => (found.number, found.noun))
    == [(Span { start: 7, end: 17 }, Span { start: 19, end: 22 })]
}

test "a long number is read whole or not at all" {
  expect summary("a hundred and five letters and five words") == "105 letters, 5 words"
  expect summary("one thousand, two hundred letters") == "1200 letters"
  expect summary("at twenty, five words") == "5 words"
  expect summary(each("one billion and five words", "five twenty words", "2 hundred five words"))
    == ""
}

test "a number has no punctuation in it but commas, so a hint can't remove any" {
  expect summary(
    each("a hundred (five words)", "one thousand; two e's", `a hundred and "six words"`)
  ) == ""
}

test "the end of a longer number, or of a range, isn't read as a number of its own" {
  expect summary(
    each("twenty–one words", "twenty - one words", "four and twenty letters", "five to six words")
  ) == ""
}

test "the longest word can be named before its length or after it" {
  expect summary("Its longest word, alas, has nine letters and I have ten letters.")
    == "9 longest_word, 10 letters"
  expect summary("nine letters in my longest word and ten letters in all")
    == "9 longest_word, 10 letters"
  expect summary("I love the longest word. I have ten letters.") == "10 letters"
}

test "the shortest word can be named before its length or after it" {
  expect summary(each("My shortest word has two letters", "two letters in my shortest word"))
    == "2 shortest_word"
  expect summary(each("My second shortest word has two letters", "My shortest word has no e's"))
    == ""
}

test "the longest and the shortest needn't be called words" {
  rest = each(
    "my shortest has two letters",
    "its shortest, two letters",
    "and the shortest has two letters",
    "while the shortest is two letters long",
    "with two letters in my neighbor's shortest",
  )
  expect summary("My longest has six letters, {rest}") == "6 longest_word, 2 shortest_word"
  expect summary(each("My shortest sentence has ten letters", "My second longest has six letters"))
    == ""
  expect summary("For the longest time I had ten letters") == "10 letters"
}

test "a count of one word isn't taken for the paragraph's, or the other way round" {
  expect summary(each(`The word "cat" has three letters`, "My second longest word has six letters"))
    == ""
  expect summary("My longest word has seven letters and two e's") == "7 longest_word"
  expect summary("My longest words have seven letters") == "7 longest_word"
  expect summary("My longest word is short, and I have ten letters") == "10 letters"
  expect summary("My longest word, I think, has six letters") == "6 longest_word"
  expect summary(each("In a word, there are ten letters", "A word game, with ten letters"))
    == "10 letters"
}

test "wording that says something else isn't a claim" {
  expect summary(
    each(
      "more than nine words",
      "at least nine words",
      "five or six words",
      "nine words or more",
      "This doesn't have nine words",
      "a nine word note",
      "the one I like",
      "nine, words",
      "nine. Words",
      "9 words",
      "nine cats",
      "two score and ten words",
      "three point five letters",
      "The next sentence has two words and two e's. It has ten letters.",
      "My first word has two letters",
      "two letters in my first word",
      "My longest word has two e's",
    )
  ) == ""
}

test "a word that only looks like a letter's name leaves a count of letters alone" {
  after = each(" a day", " I like", " p.m.", ", z among them", " as well")
  expect summary("I have ten letters{after}") == "10 letters"
}

test "a count stays unlit wherever its hedge or its denial is" {
  expect summary(
    each(
      "I don't have one thousand, two hundred letters",
      "This sentence cannot have six words",
      "I have neither nine words nor ten e's",
      "I have six words at most",
      "I have up to six words",
      "I have six words, or fewer",
    )
  ) == ""
}

test "a hedge belongs to the count that follows it, if there is one" {
  expect summary("I have ten words, at least five e's") == "10 words"
}

test "a denial ends with its clause" {
  expect summary("not five words but six words") == "6 words"
  expect summary("Believe it or not, I have six words") == "6 words"
}

fn unchecked_in(text: Str) -> Text {
  chars = text.char_list()
  of(chars).unchecked.map(span => Text.from_chars(chars[span.start..span.end])).join(" | ")
}

test unchecked_in {
  "This note has 999 words. I have nine words."   => "999 words"
  "This sentence has more than two words."        => "two words"
  "Not ten vowels, but five to six Z’s"           => "ten vowels | six Z’s"
  "The third sentence has one a, and no i."       => "one a | no i"
  "My longest word has six letters and two e's"   => "two e's"
  "A nine word note with no vowel"                => "nine word | no vowel"
  "In 1984, 1,000 words; 3.5 letters"             => "1,000 words | 3.5 letters"
  "twenty–one words, 5-6 q's, 2 hundred letters"  => "twenty–one words | 5-6 q's | 2 hundred letters"
  "a dozen words and one billion and five es"     => "a dozen words | one billion and five es"
  "I have 7 i, 1 a and ٣ x"                       => "7 i | 1 a | ٣ x"
  "3 commas, about two question marks"            => "3 commas | two question marks"
  "My longest word has one hyphen"                => "one hyphen"
  "the one I like, in 1984 I, at one p.m."        => ""
  "nine cats, nine big words, a nine-day week"    => ""
  "a nine-word, 1,000-letter-long, no-comma note" => "nine-word | 1,000-letter-long | no-comma"
  "a four-e note, one-a-day pills, a by-word"     => "four-e"
  `four "e"s, twenty one “z”’s, 2 'q's, no "i"`   => `four "e"s | twenty one “z”’s | 2 'q's | no "i`
  `"Two" words, two "I like" and "two"s`          => ""
  "a single z, one single comma, a single \"i\""  => "a single z | one single comma | a single \"i"
  "every single word, a single cat, a single !"   => ""
  `the word "a" appears only once, once again`    => "once | once"
  `the word "a" never occurs twice`               => "twice"
  `the word "a" appears a single time`            => "a single time"
  `Once the word "twice" appears, thrice`         => "thrice"
  `I said the word "a" twice. It appears once.`   => "twice"
}

test "a count with a stray quotation mark in its noun is only unchecked" {
  expect summary(`one i"s`) == "" and unchecked_in(`one i"s`) == `one i"s`
}

test "any text's claims and unchecked counts are in order, and don't overlap" (
  picks: List<u8>,
  stray: Text,
) {
  vocabulary = [
    "one",
    "twenty",
    "hundred",
    "and",
    "a",
    "no",
    "words",
    "e's",
    "word",
    ",",
    ".",
    "7",
    "to",
    "-",
    "not",
    "single",
    "nine-word",
    "\"e\"s",
    "the word \"one\" appears",
    "times",
    "twice",
    "question marks",
    "one x\"s",
    "ten words”s",
    "more",
    "\"two\"",
    stray,
  ]
  text = picks.map(pick => vocabulary[pick % vocabulary.size]).join(" ").char_list()
  var end = 0
  for found in find_claims(text) {
    expect end
      <= found.number.start
      < found.number.end
      < found.noun.start
      < found.noun.end
      <= text.size
    end = found.noun.end
  }

  found = of(text)
  lit = found.claims.map(said => Span { start: said.number.start, end: said.noun.end })
  expect found.unchecked.map(span => span.start).is_sorted()
  end = 0
  for span in (lit + found.unchecked).sorted_by(span => span.start) {
    expect end <= span.start < span.end <= text.size
    end = span.end
  }
}

fn subjects_of(text: Str) -> List<Subject> {
  find_claims(text.char_list()).map(found => found.subject)
}

test "a claim is about the subject that was last named" {
  expect subjects_of("Nine words.") == [:paragraph]
  expect subjects_of("My neighbor has one i and two e's, but I have ten words.")
    == [:neighbor, :neighbor, :paragraph]
  expect subjects_of("This note says the other paragraph's longest word has six letters")
    == [:neighbor]
  expect subjects_of("This note, like no other, has nine words") == [:paragraph]
  expect subjects_of("Hi. This sentence has five words. Bye.")
    == [:sentence(1, Span { start: 4, end: 33 })]
}

test "a contraction of I names the paragraph too" {
  expect subjects_of("My neighbor is short, but I'm ten words long") == [:paragraph]
}

test "the letter i isn't taken for the word I" {
  expect subjects_of("My neighbor has one i but ten words") == [:neighbor, :neighbor]
  expect summary("I have one a but ten words") == "1 a, 10 words"
  expect subjects_of(each("My neighbor has no i, and ten words", `My neighbor: one "i", ten words`))
    == [:neighbor]

  expect subjects_of(`My neighbor has one character "i" and ten words`) == [:neighbor]
  expect subjects_of("My neighbor has a single i and ten words") == [:neighbor]

  // This could be either, so what follows is unlit.
  expect subjects_of("My neighbor has one i somewhere, and ten words").is_empty()
  expect subjects_of("This is the one I like, with ten words") == [:paragraph]
}

test "words that only look like a subject or a count aren't one" {
  expect subjects_of("This neighborly note has no words") == [:paragraph]
  expect subjects_of("I give the other paragraph a total of nine words") == [:neighbor]
  expect summary("I wrote this at one p.m. today") == ""
}

test "a count of some other sentence or paragraph isn't checked against this one" {
  other = each("The third sentence", "The sentence below", "The last paragraph")
  expect subjects_of("{other} has six words").is_empty()
  expect subjects_of("The following paragraph has six words") == [:neighbor]
  expect subjects_of("My neighbor's neighbor has six words") == [:paragraph]
  expect subjects_of("This second sentence has six words") is [:sentence(..)]
}

test "a text that only says which sentence or paragraph is meant isn't the subject" {
  other = each(
    "The last sentence of mine",
    "The first sentence, in my neighbor,",
    "The last sentence (of this paragraph)",
    "The last sentence that I wrote",
    "The last sentence written in this paragraph",
    "The last sentence on this page",
    "The sentence prior to this one",
    "Sentence two of my neighbor",
    "The last two sentences of my neighbor",
    "One sentence in my neighbor",
    "The paragraph after this one",
  )
  expect not summary("{other} has six words").contains("words")
  expect subjects_of("This sentence of mine has six words") is [:sentence(..)]
}

test "a text that's named after a sentence is the subject, unless it says which one" {
  lead_in = each(
    "The last sentence of this paragraph says my neighbor has",
    "This sentence of course says my neighbor has",
    "I say in this sentence that my neighbor has",
    "This sentence of mine comes before my neighbor, which has",
    "Unlike this sentence, in my neighbor there are",
    "The sentences of my neighbor have",
    "I took this sentence from my neighbor, which has",
    "This sentence says all of my neighbor has",
    "This sentence refers to my neighbor, which has",
    "This sentence says the rest of my neighbor has",
  )
  expect subjects_of("{lead_in} six words") == [:neighbor]
  expect subjects_of("I prefer the other paragraph to this one, which has six words")
    == [:paragraph]
  expect subjects_of("I see one sentence in my neighbor, which has six words")
    == [:neighbor, :neighbor]
}

test "whose neighbor it is depends on the text that was last named" {
  expect subjects_of("This note says its neighbor has six words") == [:neighbor]
  expect subjects_of("Meet my neighbor. Its neighbor has six words") == [:paragraph]
  expect subjects_of("My neighbor is short, and my neighbor has six words") == [:neighbor]
  expect summary("My longest word is short, and its shy neighbor has ten letters") == "10 letters"
}

test "a subject can come after its claims" {
  expect subjects_of("There are six words and two e's in the other paragraph.")
    == [:neighbor, :neighbor]
  expect subjects_of("I see six words in my neighbor and two e's in me.") == [:neighbor, :paragraph]
  expect subjects_of("I have six words, and there are ten words in my neighbor.")
    == [:paragraph, :neighbor]
}

test "a subject that comes after is read whole, and takes only the claims that lead up to it" {
  expect subjects_of("There are ten words in my shy neighbor") == [:neighbor]
  expect subjects_of("There are ten words in my first sentence").is_empty()
  expect subjects_of("I have six words in this note while paragraph B has two e's")
    == [:paragraph, :neighbor]
  expect subjects_of("I think there are ten words and two e's in my neighbor")
    == [:neighbor, :neighbor]
  expect subjects_of("Meet my neighbor. It has two words, but there are twelve words in me.")
    == [:neighbor, :paragraph]
}

test "a subject that comes after takes a whole list, and nothing that's joined in another way" {
  expect subjects_of("I count ten words, 5 vowels, and one hundred and two e's in my neighbor")
    == [:neighbor, :neighbor]
  link = each("but", "; and", "and then", "and I see")
  expect subjects_of("I have ten words {link} two e's and one z in my neighbor")
    == [:paragraph, :neighbor, :neighbor]
}

test "a subject that comes after takes nothing from a clause that's complete" {
  rest = each(
    ` but the word "b" appears one time in my neighbor`,
    `, in my neighbor the word "b" appears one time`,
    `, but, in my neighbor, the word "b" appears one time`,
    " and here in my neighbor there are two words",
    " while in my neighbor there are two words",
  )
  expect subjects_of(`The word "a" appears one time` + rest) == [:paragraph, :neighbor]
  expect subjects_of(each("Two words, in my neighbor", "There are two words, but in my neighbor"))
    == [:neighbor]
}

test "a later clause about the paragraph is about my own, and not the last text or word named" {
  expect subjects_of("This sentence is short, and the paragraph has ten words") == [:paragraph]
  expect subjects_of("My neighbor, the paragraph next door, has ten words") == [:neighbor]
  own = each("because the paragraph has", "and now I have", "but that paragraph has")
  expect summary("My longest word is long {own} ten letters") == "10 letters"
  owned = each("the paragraph's has", "in it there are", "in fact has")
  expect summary("My longest word is long, and {owned} ten letters") == "10 longest_word"
}

test "a count in the longest word doesn't take the list before it" {
  expect subjects_of("My neighbor has ten words, two e's and six letters in my longest word")
    == [:neighbor, :neighbor, :paragraph]
}

test "a subject carries on into the next sentence only through It or Its" {
  expect subjects_of(
    "Meet my neighbour. It has six words. Its longest word has two letters. Ten words!"
  ) == [:neighbor, :neighbor, :paragraph]
}

test "after a word is picked out, It is that word until there's another subject" {
  picked = each(`My favorite word is "cat"`, "My shortest is nice", `The word "a" is. It is short`)
  about_it = each(
    "It has two e's in this note, and its spelling has ten letters",
    "It has ten letters and two e's in this note",
    "It is short and has two e's in this note",
  )
  expect summary("{picked}. {about_it}") == ""
  expect summary("{picked}. It has two e's. I am short. It has ten letters") == "10 letters"
  other = each(
    "It says that I have",
    "It says my neighbor has",
    "It is short; I hold",
    "It seems there are",
    "It is short, and the note has",
  )
  expect summary("{picked}. {other} ten letters") == "10 letters"
  expect summary(`#. It is short, and the word "b" appears two times`.replace("#", picked))
    == "2 'b'"
}

test "not every mention of a word picks one out" {
  mention = each("In a word, I rest", "I have one word", "I like words", `I say "hello" now`)
  expect summary("{mention}. It has ten letters").ends_with("10 letters")
}

test "a paragraph can be named as the screen names it, or by where it is" {
  text = "Paragraph A has two words, paragraph B has two words, the first paragraph has two words."
  expect subjects_of(text) == [:paragraph, :neighbor, :paragraph]
  expect find_claims(text.char_list(), is_first: false).map(found => found.subject)
    == [:neighbor, :paragraph, :neighbor]
  expect subjects_of(each("The paragraph below has two words", "two words in the next paragraph"))
    == [:neighbor]
}

test "a sentence is still itself with an adjective" {
  expect subjects_of("This very short sentence has two words") is [:sentence(..)]
  expect subjects_of("This paragraph, my sentence, has two words") == [:paragraph]
}

test "a sentence that's counted isn't taken for the subject" {
  expect subjects_of(each("This holds one sentence", "This holds two sentences")) == [:paragraph]
  expect subjects_of("This one sentence has six words") is [:sentence(..), :sentence(..)]
}

test "it reads how often a word appears" {
  claimed = each(
    `The word "the" appears three times`,
    "THE WORD “Thé” OCCURS THREE TIMES",
    `the word "the" also appears exactly three times here`,
    `I don't lie, and the word "the" appears in this note three times`,
  )
  expect summary(claimed) == "3 'the'" and unchecked_in(claimed) == ""
  expect summary(
    `The word "a" appears one time in me but the word "b" appears a hundred and two times`
  ) == "1 'a', 102 'b'"
}

test "how often a word appears is unchecked for the usual reasons" {
  text = each(
    `The word "the" appears 3 times`,
    `The word "the" appears more than three times`,
    `The word "the" appears as many as three times`,
    `The word "the" appears, at most, three times`,
    `The word "the" appears three times or so`,
    `The word "the" appears between two and five times`,
    `The word "the" appears three time`,
    `The word "the" never appears three times`,
    `The word "the" does not occur three times`,
    `I don't think the word "the" appears three times`,
    `Neither the word "a" nor the word "the" appears three times`,
    `The word "a" and the word "the" appear three times`,
    `The word "the" appears three times in the next sentence`,
    `The word "the" appears three times in my longest word`,
    `The word "the" appears three times in both of us together`,
  )
  found = of(text.char_list())
  expect found.claims.is_empty() and found.unchecked.size == 1
}

test "a denial lasts through quoted words, until other punctuation" {
  denied = each(`The word "a" never appears`, `I don't think the word "a" appears`)
  expect summary(`# two times and the word "b" occurs one time`.replace("#", denied)) == ""
  expect summary(`# two times, and the word "b" occurs one time`.replace("#", denied)) == "1 'b'"
}

test "after one quoted word, any other number of times in the sentence is unchecked" {
  lead_in = each(
    `I said the word "cat"`,
    `The word "cat" appears when I knock`,
    `The word "cat" appears; I knock`,
    `The word "cat" appears one time, I knocked`,
    "“Cat” appears",
    "I typed 'e's'",
    "I typed ‘well-fed’",
    "I typed ’so’",
    `"Hello," I said,`,
    `" Cat " appears`,
    `I said "a b" and ("cat ")`,
    `Hi. "Say 'cat' now" appears`,
  )
  count = each(
    "three times",
    "one time",
    "no times",
    "1,000 times",
    "a hundred and two TIMES",
    "a single time",
    "three-times",
    "once",
    "Twice",
    "thrice",
  )
  expect unchecked_in("{lead_in} {count}.") == count
}

test "with no single quoted word before it, a number of times isn't a count" {
  text = each(
    "I knocked three times",
    "The sun appears three times",
    `The word "cat" appears. Three times`,
    `The word "black cat" appears three times`,
    `The word cat appears three times`,
    `Twice I said, three times, "cat" again`,
    `"Twice" is nice`,
    `The "nine" times`,
    `He said "hello." I knocked twice`,
    `He said "a b." Cats" twice`,
    `"Black cat" and "white dog" appear twice`,
    `"Dogs' tails" wag twice`,
    "'Tis the dogs' turn, and it's Ann's twice",
    `"Cat" appears many times, at times`,
  )
  expect of(text.char_list()) == Reading { claims: [], unchecked: [] }
}

test "a number is one of times only if it's near enough, and in no other count" {
  text = each(
    `"Cat" appears nine or even more times`,
    `"Cat" was nine, times were hard`,
    `"Nine" appears many times`,
    `"Cat" has a word, and I have ten words this time`,
    `The word "a" appears two times, many times`,
  )
  expect not unchecked_in(text).contains("time")
}

test "a near miss leaves the claims around it as they were" {
  text = `I think the word "a" appears two times and six times in my neighbor`
  expect summary(text) == "2 'a'" and subjects_of(text) == [:paragraph]
  expect unchecked_in(text) == "six times"
}

test "a quoted word never names a text, hedges, denies or makes a count" {
  word = each(
    "together",
    "neighbor",
    "I",
    "my",
    "this",
    "in",
    "not",
    "isn't",
    "about",
    "but",
    "hundred",
    "ten",
    "words",
    "times",
    "appears",
    "shortest",
    "nine-word",
    "twice",
  )
  text = `The word "#" appears two times, and I have ten words`.replace("#", word)
  expect summary(text) == "2 '{word.lower_ascii()}', 10 words" and unchecked_in(text) == ""
  expect subjects_of(text) == [:paragraph, :paragraph]
  expect subjects_of(`In my neighbor the word "#" occurs one time`.replace("#", word))
    == [:neighbor]
}

test "a count of the quoted word itself isn't taken for the paragraph's" {
  expect unchecked_in(`The word "cat" appears one time and has three letters`) == "three letters"
}
