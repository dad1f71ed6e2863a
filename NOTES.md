# Notes

## Open questions about the spec
- The spec doesn't say what a word is. Here "e's" and "twenty-one" are one word each, so both claims in its example are false: that note has eight words and three e's.
- It doesn't say what "nearby" means. Here it's near to what the text counts now, since the number that's written may be only a placeholder.
- It doesn't say whether a lock stops only the search, or the player's own typing too. Here it stops both.

## Rules that must always hold
1. A claim lights up as true only if it's true of the text that I see now, number words and all. Otherwise it lights up as false.
2. A hint that I'm offered makes every claim true, and drops none of them.
3. A hint changes only numbers, and the plural endings that go with them.
4. Nothing that I type, and no hint, changes what's locked.
5. A search always stops, and one that finds nothing never tells me that the puzzle is impossible.
6. Every level can be solved, and I can't solve one by deleting its claims.
