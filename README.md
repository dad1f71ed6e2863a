# Sentences About Themselves

This is a puzzle editor, in the terminal, for passages that truthfully count their own letters, words and punctuation. Each claim, such as `nine words`, lights up green or red as you type. The catch is that spelling out a corrected number changes the very things that it counts. There are fourteen puzzles, and two blank pages for your own.

## A first passage
Build the program, and start it in a terminal of 80 columns by 24 rows or more.

    stet build
    tmp/main

1. Press Ctrl-P twice. That goes back from the first puzzle to A Blank Page.
2. Type `This note has nine words and four e's,` with its comma. Both claims turn red, and the list under the text shows that there are 8 words and 3 e's.
3. Press Ctrl-F to search for numbers that make both true. The status line says "No nearby numbers fit", so the wording has to change.
4. Press Home, then Right five times, then Delete four times, and type `card`. That replaces `note`.
5. Press Ctrl-F again. This time it offers `This card has eight words and two e's,` as a hint.
6. Press Enter to take the hint. Both claims are green, and the status line says "★ Solved".
7. Press Ctrl-Q to quit. The program prints what you wrote.

To keep your work, name a file, as in `tmp/main progress.json`. The program saves your progress there, and resumes from it the next time.

## How to play
A puzzle starts with claims that are false, and with some of its words locked, which are underlined. You solve it by changing the numbers and the free words until every claim is true. You can add claims, but not drop those that the puzzle started with.

| Key | What it does |
|-|-|
| Tab, Shift-Tab | Select the next or previous claim's number |
| Enter | Spell out what the text counts now |
| PgUp, PgDn | Add one to the number, or take one off |
| Ctrl-K | Lock or unlock a word, or what you've selected with Shift and the arrows |
| Ctrl-T | Tidy the spacing of the whole passage |
| Ctrl-F | Search for nearby numbers that settle everything. Enter takes them, and Esc leaves them |
| Ctrl-Z, Ctrl-Y, Ctrl-R | Undo, redo, restart the level |
| Ctrl-N, Ctrl-P, Esc | Next level, previous level, list of levels |
| F1 or Ctrl-G, Ctrl-Q | Help, quit |

Ctrl-T takes out the spaces at either end of a paragraph, and all but one of several in a row. It also takes out the space before any of `, . : ; ? !`, unless a letter or digit comes right after the marks, as in `.5`. It leaves a space that's locked, or that keeps two locked parts apart.

### Claims
A claim is a number in words and what it counts. Each noun may be singular or plural.

| To count | Write |
|-|-|
| Words or sentences | `nine words`, `two sentences` |
| Letters, vowels or consonants | `forty letters`, `ten vowels`, `twenty-one consonants` |
| One letter | `four e's`, `one z`, `no q's` |
| Punctuation | `two commas`, `one period`, `six apostrophes`, `one hyphen`, `no question marks`, `one exclamation mark` |
| Spaces, or characters with spaces included | `nine spaces`, `sixty characters` |
| The longest or the shortest word | `my longest word has six letters`, `my shortest has one letter` |
| How often a word occurs | `the word "the" appears three times`, or `occurs` |

A claim is about its own paragraph, unless it says `this sentence`, `my neighbor`, `the other paragraph` or `paragraph B`. The list under the text shows how each was read.

If a puzzle asks for a claim about the paragraph, one about `this sentence` will do, as long as that sentence is the whole paragraph. It doesn't work the other way round.

### Counts that can't be checked
A count that the program can't check is yellow, and is listed as not checked. Nothing is solved, and Ctrl-F doesn't search, until you reword or remove it. These are the usual kinds:

- The count isn't worded as a claim, as with `999 words`, `more than two words`, `one letter z`, `four "e"s`, `a nine-word note`, `a single z` and `the word "the" appears twice`.
- Its sentence has the word `together`.
- It's about an `It` or `Its` that begins a sentence, when the one before picked out a word, as in `My longest word is "elephant". It has eight letters.`
- It's a number of times that isn't a claim, as in `"The" appears nine times`.

After one word in quotation marks, single or double, every number of times in the rest of that sentence is a count, and so are `once`, `twice` and `thrice`. The number may have one or two words between it and `time` or `times`, as in `nine or more times`, or quotation marks of its own, as in `"nine" times`. Anywhere else, `three times` isn't a count.

## Limits
- The program knows only simple rules of English. Other wording can be misread, so check the list.
- A count of anything that isn't in the table, such as syllables, isn't noticed. Apart from a number of times, one with a word before its noun, such as `ninety short words`, may go unnoticed too.
- A stop inside quotation marks ends the sentence, so the count in `The word "why?" appears nine times` goes unnoticed.
- Vowel signs and voicing marks count as accents, and some emoji count as two characters.
- Undo history isn't saved, so Ctrl-R and then Ctrl-Q loses that level's work. The history also has no limit, so it uses much memory on a very long passage.
- At 80 by 24, two long paragraphs can leave the list of claims only one line.

## What's proved
The proofs cover the counts that the program finds in your text, as it reads them. Finding and reading them are only tested, so a passage can be called solved with a count that was missed or misread. The proofs say nothing about a call that panics or runs out of memory.

**Counts and colors**
- Every claim is judged true or false, and judged again after every edit.
- A claim's count is right for the current paragraph, sentence or neighbor, number words and all. That holds for every kind of claim.
- Every count is either judged or listed as unchecked, and never both. The proof knows a count by where it ends.
- In a paragraph, each claim is given green if it's true and red if it's false, and nothing else is given those colors. No unchecked count is left without a color.

**Solving a level**
- A level counts as solved exactly when it has claims, all of them are true, no count is unchecked, and it still makes each claim that it started with.
- Each of those has to stay in its paragraph, count the same thing in the same text, and keep its number if the level locked it. A sentence with nothing but spaces around it does for its paragraph. A sentence that counted itself has to do so still, with the level's locked words in it.

**Hints**
- A search always ends.
- Asking for a hint changes nothing, and taking it gives just the text that was offered.
- A hint never stays on offer after the wording that it was found for has changed. None is on offer for a passage with an unchecked count.

**Locks**
- No editing command removes, changes or reorders a locked character, apart from Ctrl-K, undo, redo and restart.
- Ctrl-K leaves the text and the level's locks as they were. Undo and redo keep the level's locks too, provided that restarting a level gives it the same locks.

**Tidying**
- Ctrl-T changes nothing but spaces, and never joins two words or splits one. The number of spaces that it reports is how much shorter the passage got.
- If it takes something out, one undo brings back the text, the locks and the cursor. If it takes out nothing, it changes only the selection, and adds no step to undo.

### What's checked on every call
Three rules hold because the program checks its own work as it runs.

1. A hint is written out and judged like any other text before it's offered. Every claim in it has to be true, with no count unchecked.
2. A hint, or a number changed by Enter, PgUp or PgDn, has to leave the same claims, about the same texts and the same quoted words. Nothing may differ but their numbers, and an `s` or `'s` at the end of their nouns.
3. An edit is refused if it would split a locked phrase, or join letters to a locked word.

It's proved that every hint passes the first two checks, that those test just what's said here, and that no edit skips the third.

## What's only tested
**Reading English**
- Tests check that counts are spotted, that no two overlap, and that they're told from lookalikes such as "the one I like". That includes finding the quoted word that makes `three times` a count.
- They check each claim's number, what it counts and which text it's about, where "this sentence" starts and ends, and whether an `It` stands for a word.
- They check that a quoted word is never read as a number or a noun, which is what keeps hints away from it.
- For this, random prose is written from known claims and unchecked counts, and read back. Random play is compared with a separate reader after every key, and two published autograms come out true. Those tests know only a fixed set of phrases.

**Characters**
- Unicode's tables decide which characters are letters, digits or accents, which letter an accented one is, and which spellings are the same word. The proofs take that as given, and tests try accents, other scripts and curly punctuation.

**Levels**
- Tests check which claims each level starts with, that every level can be solved, and that restarting one gives it the same locks.
- They check that a sentence with only spaces around it counts as many characters as its paragraph.

**Hints and editing**
- Tests check that the search finds an answer when there's one nearby, on pairs of every kind of claim, and that its messages never call a puzzle impossible.
- They check that Enter, PgUp and PgDn go through the second check above, and that the third finds the right phrases and words.
- They check that fair changes go through, which means typing, locking, and writing any number into a claim.
- They check which spaces Ctrl-T takes out, that it never adds one or runs into a lock, and where it leaves the cursor.

**The screen and the file**
- Tests cover the keys, undo and the screen. That includes drawing the colors, the yellow of an unchecked count, keeping a hint's first changes in sight, and what the status line says of tidying or of a claim that a level lacks.
- They cover saving, with failing disks, two runs on one file, a file that's replaced during play, and an older file whose drafts have to stay on their levels.
- They paste passages of 100,000 characters into the built program.
