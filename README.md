# Sentences About Themselves

A puzzle editor, in the terminal, for passages that truthfully count their own letters and words. Each claim lights up green or red as you type, and spelling out a corrected number changes the very things that it counts. There are twelve puzzles, and two blank pages for your own.

    stet build
    tmp/main                  # prints what you wrote when you quit
    tmp/main progress.json    # keeps your progress in that file, and resumes from it

It's laid out for 80 columns by 24 rows or more.

| Key | What it does |
|-|-|
| Tab, Shift-Tab | Select the next or previous claim's number |
| Enter | Spell out what the text counts now |
| PgUp, PgDn | Add one to the number, or take one off |
| Ctrl-K | Lock or unlock a word, or what you've selected with Shift and the arrows |
| Ctrl-F | Search for nearby numbers that settle everything. Enter takes them, and Esc leaves them |
| Ctrl-Z, Ctrl-Y, Ctrl-R | Undo, redo, restart the level |
| Ctrl-N, Ctrl-P, Esc | Next level, previous level, list of levels |
| F1 or Ctrl-G, Ctrl-Q | Help, quit |

## Claims
A claim is a number in words and what it counts: `nine words`, `forty letters`, `ten vowels`, `twenty-one consonants`, `four e's`, `one z`, `no q's`, `my longest word has six letters`. It's about its own paragraph, unless it says `this sentence`, `my neighbor`, `the other paragraph` or `paragraph B`. The list under the text shows how each was read.

On a blank page, type `This note has nine words and four e's,`. Both claims are red, and Ctrl-F finds nothing nearby. Change `note` to `card`, and it does.

## What's proved
- Every claim that was found in the text has a verdict, and its count is that of the current text, number words and all. No edit leaves an old verdict behind.
- The count of words is the number of unbroken runs of characters that belong to a word.
- Typing, deleting, correcting, nudging and taking a hint never remove, change or reorder a locked character.
- A hint never stays on offer after the wording that it was found for has changed.
- A level counts as solved only if all its claims are true, and each paragraph still has a claim about each thing that it counted at the start.
- A search always ends.

## What's checked on every call
- A hint is written out and judged like any other text before it's offered. Every claim in it has to be true, none may be lost, and the text around the claims has to be the same.
- An edit is refused if it would split a locked phrase, or join letters to a locked word.

It's proved that neither check can be skipped.

## What's only tested
- Finding the claims in English, what each is about, and spelling and reading numbers.
- Which characters are letters, vowels or part of a word, and the counts other than words. Random play compares them with a plain model, and a published autogram comes out true.
- That the search finds an answer when there's one nearby, and that its messages never call a puzzle impossible.
- That every level can be solved, and that turning a claim on another text, or changing a fixed number, doesn't solve one.
- The screen, the keys, undo and saving, including failing disks, two runs on one file and passages of 100,000 characters.
