# Notes

## Open questions about the spec
- Does a word in quotation marks pick out a word by itself, as in `I like "cat". It has three letters.`? I took it that it doesn't, since it doesn't within a sentence, so that count is still the paragraph's.
- In `The word "a" appears one time, and the word "b" appears one time in my neighbor`, is the first count the neighbor's too? It still is, as in any list. With "but" in place of "and", it's my own.

## Rules that must always hold
1. A claim lights up as true only if it's true of the text that I see now, with all that its own number, noun and quotation add. Otherwise it lights up as false.
2. A hint that I'm offered makes every claim true, and drops none of them.
3. A hint changes only numbers, and the plural endings that go with them. It never changes a quoted word.
4. Nothing that I type, no hint and no tidying changes what's locked.
5. A search always stops, and one that finds nothing never tells me that the puzzle is impossible.
6. Every level can be solved, and I can't solve one by deleting its claims, or by making them count less of the text.
7. I'm never told that a passage is solved, or offered a hint for it, while it has an unchecked count.
8. Every count that I write is either lit or shown as unchecked, and never both.
9. My saved work stays with the level that I wrote it on.
10. Tidying takes out nothing but spaces, and never joins two words.
11. After tidying has taken something out, one Ctrl-Z brings back just what I had before it.

## Other rules
Counting
- A word is a run of letters and digits. A single hyphen or apostrophe inside it doesn't end it, so "e's" and "twenty-one" are one word each, and the spec's note has eight words. An accent that follows no letter or digit isn't a word.
- Capitals and accents are ignored. The vowels are a, e, i, o and u, and the rest of a to z are consonants. Any other letter counts only as a letter.
- A word's length is its number of letters. The shortest word passes over words with no letter, and with none left it's zero.
- A sentence ends at a `.`, `!` or `?` that has a space with it, so an abbreviation ends one too. An unfinished sentence counts, and a text with no word has none.
- A sentence runs up to the first space after its stop, or to the next word if that comes first. The next begins at the next character that isn't a space, so in "Wait. . . Go" the second is ". . Go". What follows the last sentence's stop and a space is in no sentence.
- Every punctuation mark counts, even inside a word or a number. ' and ’ are always apostrophes. A hyphen is any that can join a word, so – and — aren't, and … isn't a period.
- Characters are everything, spaces included, but spaces at either end of a paragraph count as neither. An accent is part of whatever character it follows.
- A quoted word matches only whole words, whatever their capitals, accents, or style of apostrophe or hyphen. It's counted itself. The list names it in lower case with no accents, and cuts a very long one short.
- Pasted line breaks and tabs become spaces, and invisible characters are dropped.

Reading
- A count is a number, in words or digits, and then, after only a space, one of the nouns that README.md lists, singular or plural. Only a number of times may be further from its noun. Any count that isn't lit as a claim is unchecked.
- A count with a quotation mark, a hyphen or "single" before its noun is unchecked, as in `four "e"s`, "a nine-word note" and "a single z". That holds for every noun, so "a single comma" and "3-D" are too. "A single !" has no noun, and isn't a count.
- The quotation marks that make a later number of times a count are both single or both double, straight or curly. They may have punctuation or spaces inside them with the word, as in `"the,"`. "A single time" and "three-time" are numbers of times too.
- Any punctuation may come with the one or two words before "times", as in "nine (or more) times". A number that's part of another count, as in "ten words this time", isn't one of times as well, and nor is the sentence's first quoted word.
- Such a count is a claim only if it's a number of times that follows `the word "…"`, in double quotes, and "appears" or "occurs". Nothing else may come between the quotation and the number but a word such as "only" or "exactly", or a phrase such as "in my neighbor".
- It's part of a list only if it's the first after `the word "…"` and a form of "appear" or "occur", in the same clause. So a near miss doesn't change what the claims around it are about.
- The quoted word in `the word "…"` is only a specimen. It never names a text, hedges, denies or makes a count.
- "The one I like", "in 1984 I" and "one p.m." aren't counts. A letter's plural with no apostrophe, as in "nine es", is an unchecked one, but "as", "is", "ms", "us" and "vs" are taken for words.
- A claim's number runs from zero to 999,999,999, and has to be in words. "A hundred and five" and "twenty one" are understood. One with any punctuation between its words but a hyphen or a comma is unchecked, and so are "four and twenty" and a range such as "five to six".
- A count that's hedged ("more than", "about", "or", "at most"), denied ("not", "neither"), or about some other word or sentence is unchecked.
- So is every count in a sentence with the word "together".
- A count of letters, vowels, consonants or characters that goes on to name one, as in "one letter z", is unchecked.
- A singular noun needs "one", so "a nine word note" is unchecked. "One words" is a claim.
- "One a" and "one i" are counts only before punctuation or a word such as "and", "but" or "in". If an i could be the word "I", and that would change the subject, what follows is unchecked.
- A claim is about the subject that its sentence last named, or one that follows with "in". A sentence that begins with "It" or "Its" carries on with the subject of the one before.
- A sentence picks out a word if it says "word", other than in a count or "in a word", or names one as "my shortest" or "my last words" does. An "It" after that stays the word, even in a further sentence, until there's another subject, such as "I have", "there are" or one after "and". A text that's named in passing, as in "It is my favorite" or "Its neighbor", isn't one.
- A subject after "in" takes in the claims since "there are", or else just those since the last "and", "but" or comma if a subject was named before. It always takes the whole of a list that it reaches, meaning counts that are joined only by commas and "and". But "in my longest word", or any other word, doesn't reach back through a list.
- An "in" that opens a clause takes in nothing before it, as in "but in my neighbor there are two words". One at the end of `but the word "b" appears one time` takes in only that.
- A later clause that opens with "the paragraph" is about my own, and one that opens with "the sentence" is about itself, unless it follows talk of another sentence.
- A text that's named only to say which sentence I mean isn't the subject. So the counts of "the last sentence of this paragraph", "a sentence in my neighbor" and "the sentence after this one" are unchecked, and those of "this sentence of mine" are about the sentence. The same goes for "each paragraph of this passage" and "the paragraph after this one".
- "We" names no text, and nor does "in my opinion" or "in my humble opinion".
- The noun of a count of sentences doesn't name one, so "This holds one sentence" is about the paragraph. "This one sentence" is still the sentence itself.
- "Its neighbor" is the speaker's own paragraph if the last text named was the neighbor, and otherwise it's the neighbor.
- Once a sentence picks out a word, its next count is of that word, and so are any listed with it, as in "my longest word has six letters and two e's". A clause with its own subject, such as "and I have", "and the note has" or "because we have", is about the text again. Saying how often the word appears doesn't use that up, so the letters in `the word "cat" appears one time and has three letters` are unchecked.
- "My shortest" and "my longest" mean that word, unless "sentence" or "paragraph" follows. So do "its shortest", "my neighbor's shortest" and "the shortest" before "has" or "is".
- "This third sentence" is the sentence itself, but "the third sentence" and "the last paragraph" aren't looked up, so their counts are unchecked.
- Where there's only one paragraph, its neighbor is empty.

Editing
- A new number keeps the old one's capitals, and its noun is made singular or plural to agree. It's refused if that would change a locked noun, unmake a claim, or turn one on another text, as "the other one word" would.
- A lock stops the player's own typing, as well as the search. Typing against a locked word adds a space between. The last character between two locked parts can't be deleted.
- Ctrl-K locks whole words, along with any punctuation that's selected. A level's locks can't be taken off. Undo, redo and restart do restore the player's own locks along with the text.
- Of several spaces in a row, Ctrl-T keeps those that a lock holds, or else the first. An accent on a punctuation mark is passed over in looking for a letter or digit after it.
- Ctrl-T drops the selection even if no space goes, and then what could be redone still can be. Undoing it brings back the text, the locks and the cursor, but as with any undo, not the selection.
- "Nearby" is within 20 of what the text counts now, or the number as it's written.
- A hint prefers numbers close to those written, but needn't be the closest. Any key but Enter withdraws it. While it's on offer, each paragraph that it changes shows its first changed number, and a long list shows the page with the first changed claim.
- The search's limit is in steps, about half a second's worth, so asking again gives the same result. It isn't run while a level is missing one of its claims, or the passage has an unchecked count.

Unchecked counts
- The list quotes them after the claims, and its heading says how many there are. Tab passes over them, but a long list turns to the one that the cursor is in.
- The status line quotes the first, unless a level is missing one of its claims. A quotation has the number and the noun, and only the end of a very long one.

Levels and saving
- All levels are open from the start. One is solved only while its text is, and any claims that the player adds have to be true too. A blank page needs at least one.
- A level's claim may be retyped elsewhere in its paragraph, but a sentence that counts itself has to go on doing so, in one piece. Another sentence can't stand in for it.
- A sentence is the whole paragraph if there's nothing but spaces around it, so a stray mark after its stop and a space is too much. If a level's claim about the paragraph is only made of a smaller sentence, the status line says that it has to be about the whole paragraph.
- No file is touched unless the player names one.
- The file is saved within a second of a change, and at the end. Undo history isn't saved.
- The locks in the file are taken as they are, so editing it by hand can take off a level's. Restarting the level puts them back.
- A file that can't be understood is left alone, and the program doesn't start. If another run has changed the file, this one doesn't overwrite it. Work that couldn't be saved is printed at the end, and the exit code is 1. So is work that was saved, if something else has changed the file since. A file that was deleted is written again, unless the run changed nothing.
