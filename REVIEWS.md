# Reviews

## 2027-01-08, at bbed37b: one minor bug

### What was tried
- Made reels 0 to 99,999 and the last 100. None panicked or took over 16 ms, and every trail won
  with a quarter of its time to spare.
- Checked the printed words of reels 0 to 99 against each other and the real calendar, with a
  separate script. In random play on them, showed the patrons 348,000 paragraphs, and checked their
  advice, the span, "Moved to" and each win against the pages.
- Typed 847,000 random keys through all four afternoons of 200 reels, resizing between 60 and 200
  columns, with the notebook, the help and the quit dialog in between. The marked paragraph and the
  patron's words were always whole. All 6,485 presses of f on a page, with the shop named, agreed
  with the printed words.
- Played the built program in a terminal: the ticket's cases 1, 3 and 4, the last minute, windows of
  40 by 24 and 80 by 12, and Ctrl-C. Also ran it with bad arguments, and with no terminal.

### Bug
**An anniversary that counts back to the week after the photograph names the shop.**
- Input: `tmp/main 485`, Thursday ("2 Front Street, the day the hospital opened"). Wind to May 16,
  1941, which dates the photograph. In the town notes of May 23, 1947, show 4 of 6: "Abbott's Cycles
  has lately completed 6 years at 2 Front Street."
- Right answer: she says that it may have come since, and the name stays "?". Six years back is
  Friday, May 23, 1941, the issue after the photograph's. NOTES.md allows only an anniversary "that
  counts back to that week or earlier", and says "Nothing else names it". README.md and the help
  give the same rule.
- What it did: "So it's Abbott's Cycles!", and the top line took the name.
- That is the right shop, so the player loses nothing. Six of reels 0 to 2,999 have such a sixth
  anniversary: 485, 1219, 1306, 1952, 2345 and 2438. Only 485 was played.

### For the owner to decide
None of these is counted as a bug.
1. **A patron who knows the exact week still asks for a headline.** On reel 1, Tuesday, show Holub's
   "Card of Thanks" of April 23, 1943. She says "It closed in the week of April 16, 1943." Then show
   "Still Missed", of April 28, 1950. She says "Find that headline", and at January 7, 1944, "the
   year to search is 1943". That's true, but vaguer than what she knew, and a player who goes by it
   and not by the notebook wastes time. Should she say that it gets us no closer?
2. **A key that there's no time for ends the afternoon without warning,** even with the answer
   marked and free to show. On reel 1, Monday, wind straight to June 26, 1936, press a and t by
   turns, 46 presses in all, and then f. The answer is marked, and one more a loses. README.md gives
   this rule, but the help doesn't. Should the key be refused instead?
3. **f says only "Name the shop first" on Thursday, until she names it.** The ticket asks for f on
   all four afternoons. This is the open question in NOTES.md, and it works as described there.
