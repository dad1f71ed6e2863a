# Reviews

## 2027-01-09, at 2124f76
I read the code and played the built program in a terminal. I tried about 80 wordings, Ctrl-F on every puzzle, tidying with locks, two paragraphs and undo, and screens from 1 by 1 to 500 by 200. For saving, I tried signals, a closed terminal, links, two runs on one file, and a file that was cut short, emptied or deleted. 250 random games of 500 actions never crashed, and each one's file loaded again. Seventeen pastes built to be slow, of up to about 110,000 characters, took under 5 s each, with a search, a lock, a tidy and undo.

I found no miscount, bad hint, broken lock or fault in tidying. There are two small bugs.

### Bugs
1. **A passage is solved with "nine or more times" after a quoted word.**
   - Input, on A Blank Page: `This sentence has five words. The word "the" appears nine or more times.`
   - Right answer: one unchecked count, and not solved, since "the" appears twice. The ticket and README.md say that every number of times after a quoted word is a count, so that no near miss stays unnoticed in a solved passage. `nine times or more` and `more than nine times` are unchecked, as they should be. NOTES.md wants only a space between a count's number and its noun, but the ticket makes no such exception.
   - What it did: it listed only "five words", and said "★ Solved: every claim is true." The same goes for `nine more times`, `"The" appears nine separate times` and `"The" appears "nine" times`.
2. **A deleted progress file isn't written again if the run changed nothing.**
   - Input: run `tmp/main g.json`, type `my work` on A Blank Page, and quit. Run it again, delete g.json while the work is on the screen, and press Ctrl-Q.
   - Right answer: g.json is back, with the work in it. NOTES.md says "A file that was deleted is written again", and it is if one letter is typed first. If the owner would rather a run that changes nothing never wrote, it's that line that's wrong.
   - What it did: it exited with 0, wrote no file and printed nothing, so the last copy of the work was gone. Emptying the file in place of deleting it also goes unmentioned.

### For the owner to decide
These follow from rules or gaps that README.md or NOTES.md names, but could hurt a player.

- **Some false sentences are green and solved.** README.md warns that other wording can be misread. Each of these is solved on A Blank Page, although NOTES.md says that a count that's denied, or about some other word, is unchecked:
  - `"Cat" has twenty-two letters.` It's counted as the paragraph's letters, so the true `"Cat" has three letters.` is red.
  - `I do not, sadly, have seven words.`
  - `This sentence has five words. This one has ten words.`
- **A count with a word before its noun isn't noticed.** After `This sentence has five words.`, the passage stays solved with `I have ninety short words.` or `I have nine or more words.` It also does with `I have nine exclamation points.`
- **A stop inside the quotation marks hides a near miss,** since it ends the sentence. `This sentence has five words. The word "why?" appears nine times.` is solved, and so it is with `"Mr."`. With `"the,"` the count is unchecked.
- **Different words can count as one in other scripts,** where a vowel sign or a voicing mark is taken for an accent. `The word "कम" appears two times. काम` is solved, and so is `The word "か" appears two times. が`.
- **Ctrl-R, which is next to Ctrl-T, can erase saved work.** It empties a blank page without asking. Ctrl-Z brings it back, but undo history isn't saved, so after Ctrl-R and Ctrl-Q the work is neither in the file nor printed.
- **Ctrl-T doesn't say that it left locked spaces.** With all of `a  b ,` locked, it says only "Took out no spaces." Whether they should stay is the open question in NOTES.md.

### What README.md calls proved
Two statements said more than their claims, and I corrected them. I saw the program break neither.

- "Ctrl-T adds nothing": the claims would allow it to add a space, say before a comma, as long as it reported the net change in length.
- "None of these checks can be skipped": nothing claims that Enter, PgUp and PgDn go through the check on new numbers. Their claims would allow any change that keeps the locks.
