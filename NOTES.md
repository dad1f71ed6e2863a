# Notes

## Rules that must always hold
1. A claim lights up as true only if it's true of the text that I see now, with all that its own number, noun and quotation add. Otherwise it lights up as false.
2. A hint that I'm offered makes every claim true, and drops none of them.
3. A hint changes only numbers, and the plural endings that go with them. It never changes a quoted word.
4. Nothing that I type, no hint and no tidying changes what's locked.
5. A search always stops, and one that finds nothing never tells me that the puzzle is impossible.
6. Every level can be solved, and I can't solve one by deleting its claims, or by making them count less of the text.
7. I'm never told that a passage is solved, or offered a hint for it, while it has an unchecked count.
8. Every count that I write is either lit or shown as unchecked, and never both.
9. My saved work stays with the level that I wrote it on.
10. Tidying takes out nothing but spaces, and never joins two words.
11. After tidying has taken something out, one Ctrl-Z brings back just what I had before it.

## Other rules
These add to what SPEC.md and README.md say.

### Counting
- A word is a run of letters and digits. A single hyphen or apostrophe inside it doesn't end it, so "e's" and "twenty-one" are one word each, and the spec's note has eight words. An accent that follows no letter or digit isn't a word.
- Capitals and accents are ignored. The vowels are a, e, i, o and u, and the rest of a to z are consonants. Any other letter counts only as a letter.
- A word's length is its number of letters. The shortest word passes over words with no letter, and with none left it's zero.
- A sentence ends at a `.`, `!` or `?` that has a space with it, so an abbreviation ends one too. It runs up to the first space after its stop, or to the next word if that comes first. The next begins at the next character that isn't a space, so in "Wait. . . Go" the second is ". . Go".
- An unfinished sentence counts, and a text with no word has none. What follows the last sentence's stop and a space is in no sentence.
- Every punctuation mark counts, even inside a word or a number. ' and ’ are always apostrophes. A hyphen is any that can join a word, so – and — aren't, and … isn't a period.
- Spaces at either end of a paragraph count as neither spaces nor characters. An accent is part of whatever character it follows.
- A quoted word matches only whole words, whatever their capitals, accents, or style of apostrophe or hyphen. It's counted itself.
- Where there's only one paragraph, its neighbor is empty.

### Reading: what's a count
- A count is a number, in words or digits, and then one of the nouns that README.md lists. Between them there may be only a space, a quotation mark, a hyphen or "single", so "a single comma" and "3-D" are counts. Numbers of times have their own rules, below.
- "The one I like", "in 1984 I" and "one p.m." aren't counts. "One a" and "one i" are counts only before punctuation or a word such as "and", "but" or "in".
- A letter's plural with no apostrophe, as in "nine es", makes an unchecked count, but "as", "is", "ms", "us" and "vs" are taken for words.
- The quoted word in `the word "…"` is only a specimen. It never names a text, hedges, denies or makes a count.

### Reading: which counts are claims
- A claim has only a space between its number and its noun. A singular noun needs "one", so "a nine word note" is unchecked, but "one words" is a claim.
- A claim's number runs from zero to 999,999,999. "A hundred and five" and "twenty one" are understood. One with any punctuation between its words but a hyphen or a comma is unchecked, and so are "four and twenty" and a range such as "five to six".
- A count is unchecked if it's hedged ("more than", "about", "or", "at most") or denied ("not", "neither"). So is one of letters, vowels, consonants or characters that goes on to name one.

### Reading: numbers of times
- The quotation marks that make a later number of times a count are both single or both double, straight or curly. They may have punctuation or spaces inside them with the word, as in `"the,"`.
- "A single time" and "three-time" are numbers of times, and so is "nine (or more) times", whatever its punctuation. The sentence's first quoted word isn't the number of one, and nor is a number that's part of another count, as in "ten words this time".
- A number of times can be part of a list only if it's the first after `the word "…"`, in double quotes, and a form of "appear" or "occur", in the same clause. It's a claim only if the verb is "appears" or "occurs", and nothing else comes between the quotation and the number but a word such as "only" or "exactly", or a phrase such as "in my neighbor".

### Reading: which text a count is about
- A count is about the text that its sentence last named, unless an "in" takes it. "We" names no text, and nor does "in my opinion" or "in my humble opinion". Nor does the noun of a count, so "This holds one sentence" is about the paragraph, while "this one sentence" is the sentence itself.
- A list is counts that are joined only by commas and "and". That goes for numbers of times too, as in `The word "a" appears one time, and the word "b" appears one time in my neighbor`, where both are the neighbor's.
- A text after "in" takes the counts since "there are" or the start of the sentence. If a text has been named since then, it takes only those since the last "and", "but" or comma. It always takes the whole of a list that it reaches, unless it's a word, as in "in my longest word". It takes nothing from before its own clause, if that opens with the "in" or with `but the word "…"`.
- A sentence that begins with "It" or "Its" carries on with the subject of the one before, unless that one picked out a word. The "It" then stays the word, even in a further sentence, until there's another subject, such as "I have", "there are" or one after "and". A text that's named in passing, as in "It is my favorite" or "Its neighbor", isn't one.
- A later clause that opens with "the paragraph" is about my own, and one that opens with "the sentence" is about itself, unless it follows talk of another sentence.
- "Its neighbor" is the speaker's own paragraph if the last text named was the neighbor, and otherwise it's the neighbor.
- "This third sentence" and "this sentence of mine" are the sentence itself. Counts of any other sentence or paragraph are unchecked, as with "the third sentence" and "the last paragraph". A text that's named only to say which one I mean isn't the subject, so the same goes for "the last sentence of this paragraph", "a sentence in my neighbor", "each paragraph of this passage", and the sentence or paragraph "after this one".
- If an i could be the word "I", and that would change the subject, what follows is unchecked.

### Reading: counts of one word
- A sentence picks out a word if it says "word", other than in a count or "in a word", or names one as "my shortest" or "my last words" does. A word in quotation marks doesn't pick one out by itself, so the letters in `I like "cat". It has three letters.` are the paragraph's.
- "My shortest" and "my longest" mean that word, unless "sentence" or "paragraph" follows. So do "its shortest", "my neighbor's shortest" and "the shortest" before "has" or "is".
- Once a sentence picks out a word, its next count is of that word, and so are any listed with it, as in "my longest word has six letters and two e's". All are unchecked but the length of the longest or the shortest. Saying how often the word appears doesn't use that up, so the letters in `the word "cat" appears one time and has three letters` are unchecked. A clause with its own subject, such as "and I have", "and the note has" or "because we have", is about the text again.

### Editing
- Pasted line breaks and tabs become spaces, and invisible characters are dropped.
- A new number keeps the old one's capitals, and its noun is made singular or plural to agree. It's refused if that would change a locked noun, unmake a claim, or turn one on another text, as "the other one word" would.
- Typing against a locked word adds a space between. The last character between two locked parts can't be deleted.
- Ctrl-K locks whole words, along with any punctuation that's selected. A level's locks can't be taken off. Undo, redo and restart do restore the player's own locks along with the text.
- Of several spaces in a row, Ctrl-T keeps those that a lock holds, or else the first. An accent on a punctuation mark is passed over in looking for a letter or digit after it.
- Ctrl-T drops the selection even if no space goes, and then what could be redone still can be. No undo brings back a selection.

### Hints
- "Nearby" is within 20 of what the text counts now, or the number as it's written. A hint prefers numbers close to those written, but needn't be the closest.
- Any key but Enter withdraws a hint. While it's on offer, each paragraph that it changes shows its first changed number, and a long list shows the page with the first changed claim.
- The search's limit is in steps, about half a second's worth, so asking again gives the same result. It isn't run while a level is missing one of its claims.

### The list and the status line
- The list names a quoted word in lower case with no accents, and cuts a very long one short.
- It quotes the unchecked counts after the claims, and its heading says how many there are. Tab passes over them, but a long list turns to the one that the cursor is in.
- The status line quotes the first unchecked count, unless a level is missing one of its claims. A quotation has the number and the noun, and only the end of a very long one.

### Levels and saving
- All levels are open from the start. One is solved only while its text is, and any claims that the player adds have to be true too. A blank page needs at least one.
- A level's claim may be retyped elsewhere in its paragraph, but a sentence that counts itself has to go on doing so, in one piece. Another sentence can't stand in for it.
- A sentence is the whole paragraph if there's nothing but spaces around it, so a stray mark after its stop and a space is too much. If a level's claim about the paragraph is only made of a smaller sentence, the status line says that it has to be about the whole paragraph.
- No file is touched unless the player names one.
- The file is saved within a second of a change, and at the end.
- The locks in the file are taken as they are, so editing it by hand can take off a level's. Restarting the level puts them back.
- A file that can't be understood is left alone, and the program doesn't start. If another run has changed the file, this one doesn't overwrite it. Work that couldn't be saved is printed at the end, and the exit code is 1. So is work that was saved, if something else has changed the file since. A file that was deleted is written again, unless the run changed nothing.
