# Reviews

## 2027-01-09, at 2124f76
I read the code and played the built program in a terminal. I tried about 80 wordings, Ctrl-F on every puzzle, tidying with locks, two paragraphs and undo, and screens from 1 by 1 to 500 by 200. For saving, I tried signals, a closed terminal, links, two runs on one file, and a file that was cut short, emptied or deleted. 250 random games of 500 actions never crashed, and each one's file loaded again. Seventeen pastes built to be slow, of up to about 110,000 characters, took under 5 s each, with a search, a lock, a tidy and undo.

I found no miscount, bad hint, broken lock or fault in tidying. There are two small bugs.

### Bugs
1. **A passage is solved with "nine or more times" after a quoted word.**
   - Input, on A Blank Page: `This sentence has five words. The word "the" appears nine or more times.`
   - Right answer: one unchecked count, and not solved, since "the" appears twice. The ticket and README.md say that every number of times after a quoted word is a count, so that no near miss stays unnoticed in a solved passage. `nine times or more` and `more than nine times` are unchecked, as they should be. NOTES.md wants only a space between a count's number and its noun, but the ticket makes no such exception.
   - What it did: it listed only "five words", and said "★ Solved: every claim is true." The same goes for `nine more times`, `"The" appears nine separate times` and `"The" appears "nine" times`.
2. **A deleted progress file isn't written again if the run changed nothing.**
   - Input: run `tmp/main g.json`, type `my work` on A Blank Page, and quit. Run it again, delete g.json while the work is on the screen, and press Ctrl-Q.
   - Right answer: g.json is back, with the work in it. NOTES.md says "A file that was deleted is written again", and it is if one letter is typed first. If the owner would rather a run that changes nothing never wrote, it's that line that's wrong.
   - What it did: it exited with 0, wrote no file and printed nothing, so the last copy of the work was gone. Emptying the file in place of deleting it also goes unmentioned.

### For the owner to decide
These follow from rules or gaps that README.md or NOTES.md names, but could hurt a player.

- **Some false sentences are green and solved.** README.md warns that other wording can be misread. Each of these is solved on A Blank Page, although NOTES.md says that a count that's denied, or about some other word, is unchecked:
  - `"Cat" has twenty-two letters.` It's counted as the paragraph's letters, so the true `"Cat" has three letters.` is red.
  - `I do not, sadly, have seven words.`
  - `This sentence has five words. This one has ten words.`
- **A count with a word before its noun isn't noticed.** After `This sentence has five words.`, the passage stays solved with `I have ninety short words.` or `I have nine or more words.` It also does with `I have nine exclamation points.`
- **A stop inside the quotation marks hides a near miss,** since it ends the sentence. `This sentence has five words. The word "why?" appears nine times.` is solved, and so it is with `"Mr."`. With `"the,"` the count is unchecked.
- **Different words can count as one in other scripts,** where a vowel sign or a voicing mark is taken for an accent. `The word "कम" appears two times. काम` is solved, and so is `The word "か" appears two times. が`.
- **Ctrl-R, which is next to Ctrl-T, can erase saved work.** It empties a blank page without asking. Ctrl-Z brings it back, but undo history isn't saved, so after Ctrl-R and Ctrl-Q the work is neither in the file nor printed.
- **Ctrl-T doesn't say that it left locked spaces.** With all of `a  b ,` locked, it says only "Took out no spaces." Whether they should stay is the open question in NOTES.md.

### What README.md calls proved
Two statements said more than their claims, and I corrected them. I saw the program break neither.

- "Ctrl-T adds nothing": the claims would allow it to add a space, say before a comma, as long as it reported the net change in length.
- "None of these checks can be skipped": nothing claims that Enter, PgUp and PgDn go through the check on new numbers. Their claims would allow any change that keeps the locks.

## 2027-01-09, at 3d72bb2
The code is as it was for the review above, so its two bugs stand, and I looked elsewhere. In the built program I tried about 100 wordings on which text or word a count is about, full paragraphs on an 80 by 24 screen, keys and pastes in the dialogs, slow and malformed pastes, and one of two million characters. For saving, I tried odd paths, a folder renamed during play, Ctrl-C, and `kill -9` while typing, in a dialog and with a hint on offer. Through a caller that I didn't commit, I read, tidied and renumbered 200,000 random passages. About 27,000 of them had one or two claims to settle, and whenever the search found nothing for one, I tried every nearby number.

I found no panic, lost work, miscount or missed hint. There are four bugs, all in reading. The first three call a false passage solved. README.md warns that wording can be misread, but NOTES.md has a rule for each of these.

### Bugs
The inputs are on A Blank Page, unless they say otherwise.

1. **A count of "the last sentence of this paragraph" is checked against the whole paragraph.**
   - Input: `The last sentence of this paragraph has two words. Hi there.` Then Ctrl-F and Enter.
   - Right answer: one unchecked count, and no hint. NOTES.md says that a count about some other sentence is unchecked, and it is in `The last sentence has two words` and in `There are two words in the last sentence of this paragraph`. NOTES.md also gives a claim to the subject that was last named, but here that only says whose sentence is meant.
   - What it did: the true claim was red (says 2, has 11). The hint made it "has eleven words", which is false, and that was "★ Solved". These are solved too:
     - `The sentence after this one has ten words. Hi there.`
     - `Each sentence of this paragraph has ten words. Hi there.`
     - On Two Blank Pages, `The first sentence of my neighbor has five words.`, where B is `Hi there. Go away now.`
2. **After a sentence about one word, "It" is taken for the paragraph.**
   - Input: `My longest word is "elephant". It has eight letters.` Then Ctrl-F and Enter.
   - Right answer: green, as it is with `, and it has eight letters`, or else unchecked. NOTES.md says that "It" carries on with the subject of the sentence before, and that a count about some other word is unchecked.
   - What it did: the true claim was red (says 8, has 40). The hint made it "It has forty letters", and that was solved. In the same way, `The word "cat" appears one time. It has three letters.` is red, and is solved with "forty-five".
3. **A count of "the paragraph" or "the sentence" is checked against the longest word.**
   - Input: `My longest word is long, and the paragraph has nine letters.`
   - Right answer: red, since the paragraph has 48 letters. NOTES.md says that a clause with its own subject is about the text again, and it is with "and this sentence has".
   - What it did: it listed "longest word says 9, has 9", and said "★ Solved". So it did for `My longest word is long, and the sentence has eight letters.`
4. **One count is both lit and unchecked,** after a slip of the Shift key. It does no other harm.
   - Input: `one i"s`
   - Right answer: one or the other, by rule 8 of NOTES.md. README.md lists "never both" as proved.
   - What it did: it listed both `✓ i's says 1, has 1` and `? "one i"s" not checked`.

### For the owner to decide
These follow from rules or gaps that README.md or NOTES.md names, but could hurt a player.

- **Round in Circles refuses a true answer, and doesn't say why.** Its brief says to change a word, and "note" invites "sentence". `This sentence here has nine words and eight e's.` shows "2 of 2 true", but isn't solved, since the claims are now about the sentence, although that's the whole paragraph. The status line says "This level needs its claim about words, spelled out", while the list shows a green claim named "words". Ctrl-F does nothing with "sentence" there.
- **Some natural ways to compare two paragraphs are misread.** Each of these is false, and is solved on Two Blank Pages:
  - `There are two words here and two words in my neighbor.`, where B is `Hi there`. Both counts go to B, so the true "eleven words here" is red.
  - `My longest word has nine letters, and my neighbor's has ten letters.`, where B is `Hello to you`. The second count is of all B's letters, so the true "five" is red.
  - `I have eight words more than my neighbor.`, where B is `Hi there`.
  - `Paragraph two has five words.`, where B is `Hi`. It's counted against A, and so is "Paragraph 2".
- **More hedges and denials get through.** `This sentence no longer has seven words.`, `This sentence has nowhere near seven words.` and `I have more than just seven words.` are solved. So is `I have seven words and fourty e's.`, since a misspelled number isn't noticed.
- **At 80 by 24, the list of claims can shrink to one line.** It does on Two Blank Pages once each paragraph has four rows and the tally has two. If a claim's name is as long as "longest word in B", only one claim shows, without the "page 1 of 3 (Tab)". That list is where README.md sends a player to look for misreadings.
- **Undo history has no limit.** In a passage of 100,000 characters, 1,000 backspaces took 23 s and 530 MB. 30,000 characters sent as single keys, as by a terminal that doesn't mark its pastes, took 111 s and 880 MB. 2,000 took under 2 s.
- **An emoji can count as two characters,** as 👍🏽 and 🇫🇷 do, while 😀 is one.
