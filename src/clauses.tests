// Shows that the rules on clauses can't stand in for each other. In each test, the wordings differ
// only in what joins their parts.
import ./samples { passage_of }
import ./scoreboard

// Names the claims as the list does, with a ? for each unchecked count.
fn read_as(text: Str) -> Text {
  found = passage_of(text)
  names = found.verdicts.map(verdict => scoreboard.claim_name(verdict, has_neighbor: true))
  (names + found.unchecked.map(_ => "?")).join(", ")
}

test "every joiner but as opens a clause" {
  text = "My neighbor is short # the paragraph has ten words"
  expect read_as(text.replace("#", each("and", "because", "although"))) == "words in A"
  expect read_as(text.replace("#", "as")) == "words in B"
}

test "as, although and since don't part a verb from its count" {
  text = `The word "a" appears in me # ever two times`
  expect read_as(text.replace("#", each("as", "although", "since"))) == `"a" in A`
  expect read_as(text.replace("#", each("and", "when"))) == "?"
}

test "only a word that joins equals ends the hold of a clause's own subject" {
  text = "My longest word is long, and I am short # has ten letters"
  expect read_as(text.replace("#", each("and", "as"))) == "longest word in A"
  expect read_as(text.replace("#", each("if", "although"))) == "letters in A"
}

test "a comma may start a clause, but a name after it opens one only if has follows" {
  expect read_as("My longest word is long, I have ten letters") == "letters in A"
  expect read_as("My neighbor is short, the paragraph has ten words") == "words in A"
  expect read_as("My neighbor is short, the paragraph with ten words") == "words in B"
  expect read_as("My neighbor is short; the paragraph with ten words") == "words in A"
}

test "a denial carries past every joiner except but" {
  text = "I don't have nine words # ten e's"
  expect read_as(text.replace("#", each("and", "yet", "as well as"))) == "?, ?"
  expect read_as(text.replace("#", "but")) == "e's in A, ?"
}

test "in reaches back past every joiner except and and but" {
  text = "I have two words # then one e in my neighbor"
  expect read_as(text.replace("#", each("yet", "as well as"))) == "words in B, e's in B"
  expect read_as(text.replace("#", each("and", "but"))) == "words in A, e's in B"
}

test "a comma inside a number limits the reach of in, but doesn't end a denial" {
  expect read_as("I have two words with one thousand two e's in my neighbor")
    == "words in B, e's in B"
  expect read_as("I have two words with one thousand, two e's in my neighbor")
    == "words in A, e's in B"
  expect read_as("I don't have one thousand, two e's") == "?"
}
