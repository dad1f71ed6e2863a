# Sentences About Themselves

A puzzle editor, in the terminal, for passages that truthfully count their own letters, words and punctuation. Each claim lights up green or red as you type, and spelling out a corrected number changes the very things that it counts. There are fourteen puzzles, and two blank pages for your own.

    stet build
    tmp/main                  # prints what you wrote when you quit
    tmp/main progress.json    # keeps your progress in that file, and resumes from it

It's laid out for 80 columns by 24 rows or more.

| Key | What it does |
|-|-|
| Tab, Shift-Tab | Select the next or previous claim's number |
| Enter | Spell out what the text counts now |
| PgUp, PgDn | Add one to the number, or take one off |
| Ctrl-K | Lock or unlock a word, or what you've selected with Shift and the arrows |
| Ctrl-T | Tidy the spacing of the whole passage |
| Ctrl-F | Search for nearby numbers that settle everything. Enter takes them, and Esc leaves them |
| Ctrl-Z, Ctrl-Y, Ctrl-R | Undo, redo, restart the level |
| Ctrl-N, Ctrl-P, Esc | Next level, previous level, list of levels |
| F1 or Ctrl-G, Ctrl-Q | Help, quit |

Ctrl-T takes out the spaces at either end of a paragraph, all but one of several in a row, and the space before any of `, . : ; ? !` unless a letter or digit comes right after the marks, as in `.5`. It leaves a space that's locked, or that keeps two locked parts apart.

## Claims
A claim is a number in words and what it counts. Each noun may be singular or plural.

| To count | Write |
|-|-|
| Words or sentences | `nine words`, `two sentences` |
| Letters, vowels or consonants | `forty letters`, `ten vowels`, `twenty-one consonants` |
| One letter | `four e's`, `one z`, `no q's` |
| Punctuation | `two commas`, `one period`, `six apostrophes`, `one hyphen`, `no question marks`, `one exclamation mark` |
| Spaces, or characters with spaces included | `nine spaces`, `sixty characters` |
| The longest or the shortest word | `my longest word has six letters`, `my shortest has one letter` |
| How often a word occurs | `the word "the" appears three times`, or `occurs` |

It's about its own paragraph, unless it says `this sentence`, `my neighbor`, `the other paragraph` or `paragraph B`. The list under the text shows how each was read.

A claim about `this sentence` does for a level's claim about the paragraph, while that sentence is the whole paragraph. It doesn't work the other way round.

If a sentence picks out a word, and the next begins with `It` or `Its`, the counts about that `It` are unchecked, as in `My longest word is "elephant". It has eight letters.`

A count that can't be checked, such as `999 words`, `more than two words`, `one letter z`, `four "e"s`, `a nine-word note`, `a single z`, `the word "the" appears twice` or one in a sentence with `together`, is yellow, and listed as not checked. Nothing is solved, and Ctrl-F doesn't search, until you reword or remove it.

After one word in quotation marks, single or double, every number of times in the rest of that sentence is a count, and so are `once`, `twice` and `thrice`. A number is a number of times even with one or two words between it and `time` or `times`, and even in quotation marks of its own. Those that aren't claims are unchecked, as in `"The" appears nine times`, `nine or more times` and `"nine" times`. Anywhere else, `three times` isn't a count.

The program knows only simple rules of English. Other wording can be misread, so check the list. A count of anything else, such as syllables, isn't noticed. Any other count with a word before its noun, such as `ninety short words`, may go unnoticed too.

On a blank page, type `This note has nine words and four e's,`. Both claims are red, and Ctrl-F finds nothing nearby. Change `note` to `card`, and it does.

## What's proved
The proofs cover the counts that the program finds in your text, as it reads them. Finding and reading them are only tested, so a passage can be called solved with a count that was missed or misread.

- Every claim is judged true or false, and judged again after every edit.
- Every count is either judged or listed as unchecked, and never both. The proof knows a count by where it ends. That no two counts overlap is only tested.
- A claim's count is right for the current paragraph, sentence or neighbor, number words and all. That holds for every kind of claim above. Which characters are letters, digits or accents, which letter an accented one is, and which spellings are the same word, come from Unicode's tables and are only tested.
- In a paragraph, each claim is given green if it's true and red if it's false, and nothing else is given those colors. No unchecked count is left without a color. That it's yellow, and putting the colors on the screen, are only tested.
- No editing command removes, changes or reorders a locked character, apart from Ctrl-K, undo, redo and restart.
- Ctrl-K leaves the text and the level's locks as they were. Undo and redo keep the level's locks too, provided that restarting a level gives it the same locks, which is only tested.
- Ctrl-T changes nothing but spaces, and never joins two words or splits one. The number of spaces that it reports is how much shorter the passage got. That it never adds a space is only tested.
- If Ctrl-T takes something out, one undo brings back the text, the locks and the cursor. If it takes out nothing, it changes only the selection, and adds no step to undo.
- Asking for a hint changes nothing, and taking it gives just the text that was offered. A hint never stays on offer after the wording that it was found for has changed. None is on offer for a passage with an unchecked count.
- A level counts as solved exactly when it has claims, all of them are true, no count is unchecked, and it still makes each claim that it started with. Each has to stay in its paragraph, count the same thing in the same text, and keep its number if the level locked it. A sentence with nothing but spaces around it does for its paragraph. A sentence that counted itself has to do so still, with the level's locked words in it.
- A search always ends.

These say nothing about a call that panics or runs out of memory.

## What's checked on every call
- A hint is written out and judged like any other text before it's offered, and every claim in it has to be true, with no count unchecked.
- A hint, or a number changed by Enter, PgUp or PgDn, has to leave the same claims, about the same texts. Nothing may differ but their numbers, and an `s` or `'s` at the end of their nouns. A claim about a quoted word has to be about the same word.
- An edit is refused if it would split a locked phrase, or join letters to a locked word.

It's proved that every hint passes the first two checks, and that they test just what's said here. That Enter, PgUp and PgDn go through the second is only tested. It's proved that no edit skips the third, but only tested that it finds the right phrases and words.

## What's only tested
- Spotting the counts in English, and telling them from lookalikes such as "the one I like". That includes finding the quoted word that makes `three times` a count.
- Reading the claims: their numbers, what they count, what they're about, and where "this sentence" starts and ends. Random prose is written from known claims and read back, with accents, other scripts and curly punctuation. It also has counts that have to be unchecked: digits, ranges, hedges, denials, and those of other words and sentences. Random play is compared with a separate reader after every key, and two published autograms come out true. Those tests know only a fixed set of phrases.
- Which text a count is about when a sentence names several, and whether an `It` stands for a word. The proofs only show that a count that's left unchecked stops a hint and a solved passage.
- That a quoted word is never read as a number or a noun, which is what keeps hints away from it.
- That fair changes go through: typing, locking, and writing any number into a claim.
- Which spaces Ctrl-T takes out, that it never runs into a lock, where it leaves the cursor, and what the status line says of it.
- That the search finds an answer when there's one nearby, which is tried on pairs of every kind of claim, and that its messages never call a puzzle impossible.
- That a sentence with only spaces around it counts as many characters as its paragraph, and what the status line says of a claim that a level lacks.
- Which claims each level starts with, that every level can be solved, and that an older file's drafts stay on their levels.
- That a hint's first changes are in sight.
- The screen, the keys, undo and saving, including failing disks, two runs on one file, a file that's replaced during play, and passages of 100,000 characters.
