# Reviews

## 2027-01-08, at bbed37b: one minor bug

### What was tried
- Made reels 0 to 99,999 and the last 100. None panicked or took over 16 ms, and every trail won
  with a quarter of its time to spare.
- Checked the printed words of reels 0 to 99 against each other and the real calendar, with a
  separate script. In random play on them, showed the patrons 348,000 paragraphs, and checked their
  advice, the span, "Moved to" and each win against the pages.
- Typed 847,000 random keys through all four afternoons of 200 reels, resizing between 60 and 200
  columns, with the notebook, the help and the quit dialog in between. The marked paragraph and the
  patron's words were always whole. All 6,485 presses of f on a page, with the shop named, agreed
  with the printed words.
- Played the built program in a terminal: the ticket's cases 1, 3 and 4, the last minute, windows of
  40 by 24 and 80 by 12, and Ctrl-C. Also ran it with bad arguments, and with no terminal.

### Bug
**An anniversary that counts back to the week after the photograph names the shop.**
- Input: `tmp/main 485`, Thursday ("2 Front Street, the day the hospital opened"). Wind to May 16,
  1941, which dates the photograph. In the town notes of May 23, 1947, show 4 of 6: "Abbott's Cycles
  has lately completed 6 years at 2 Front Street."
- Right answer: she says that it may have come since, and the name stays "?". Six years back is
  Friday, May 23, 1941, the issue after the photograph's. NOTES.md allows only an anniversary "that
  counts back to that week or earlier", and says "Nothing else names it". README.md and the help
  give the same rule.
- What it did: "So it's Abbott's Cycles!", and the top line took the name.
- That is the right shop, so the player loses nothing. Six of reels 0 to 2,999 have such a sixth
  anniversary: 485, 1219, 1306, 1952, 2345 and 2438. Only 485 was played.

### For the owner to decide
None of these is counted as a bug.
1. **A patron who knows the exact week still asks for a headline.** On reel 1, Tuesday, show Holub's
   "Card of Thanks" of April 23, 1943. She says "It closed in the week of April 16, 1943." Then show
   "Still Missed", of April 28, 1950. She says "Find that headline", and at January 7, 1944, "the
   year to search is 1943". That's true, but vaguer than what she knew, and a player who goes by it
   and not by the notebook wastes time. Should she say that it gets us no closer?
2. **A key that there's no time for ends the afternoon without warning,** even with the answer
   marked and free to show. On reel 1, Monday, wind straight to June 26, 1936, press a and t by
   turns, 46 presses in all, and then f. The answer is marked, and one more a loses. README.md gives
   this rule, but the help doesn't. Should the key be refused instead?
3. **f says only "Name the shop first" on Thursday, until she names it.** The ticket asks for f on
   all four afternoons. This is the open question in NOTES.md, and it works as described there.

## 2027-01-08, second review, at 56a3a53: one more minor bug

### What was tried
- Checked the trails that a loser is shown, for all 40,000 questions of reels 0 to 9,999. Each step
  goes the way that the one before advised, and every Thursday's dates and then names the right shop.
- Played the built program in a terminal: lost all four afternoons, scrolled and reopened the help,
  scrolled the verdicts, and showed paragraphs twice and out of order.
- On each of 30 reels, sent it 400 random keys in one burst, and again one at a time, with Tab, Home,
  End and unused keys among them. Both ways ended on the same screen.
- Tried Ctrl-Z and a resize while the film moved, a paste, SIGTERM, SIGHUP, SIGQUIT, closing the
  terminal, 16 colors and none, and windows from 1 by 1 to 130 by 50.

### Bug
**A patron can't see what a shop has to do with hers, just after saying that it took its address.**
- Input: `tmp/main 1`, Tuesday. Show Holub's advertisement of January 23, 1942 (6 of 9), which gives
  12 Front Street as its last address. In the advertisements of November 19, 1948, press Enter twice
  on 1 of 7: "12 Front Street, empty since Dvorak's Flowers went out of business."
- Right answer: the second time, "That's the right address, but it gets us no closer than we were",
  as she says when Dvorak's advertisement is shown twice. The paragraph prints the last address, and
  the help and NOTES.md both say that a newcomer there points back.
- What it did: first "Dvorak's Flowers had taken its last address by November 1948. Look earlier",
  and then "I can't see what Dvorak's Flowers tells us about the hardware store."
- It needs no repeat. She says the same at the first showing, if she has just been shown Dvorak's
  advertisement of December 20, 1946. The span stays right, so only her words are wrong.

### More on the first review's bug
It's still there, and isn't only a sixth anniversary. On reel 6614, Thursday, wind to September 1,
1933, and then show 7 of 7 in the town notes of September 8, 1950. Its "17 years" count back to the
issue after the photograph's, but she says "So it's Eckert's Hats!" Reels 0 to 9,999 have 28 such
sixth anniversaries, and this one seventeenth.

### For the owner to decide
None of these is counted as a bug.
1. **Not every paragraph about a newcomer to the last address points back,** though README.md says
   that all but memories do, and NOTES.md says "even when it moves on or closes". After Holub's
   advertisement above, Dvorak's closing ("It Works", November 5, 1948) and its "Heard About Town"
   (October 22, 1948) each leave 935 issues open. Neither prints an address, so the game seems right,
   and the two sentences too broad. Should they say that the paragraph has to give the address?
2. **Mrs. Calloway says that a shop may have moved from the address where she knows that it closed.**
   On reel 13, Thursday, date the photograph at November 4, 1921, and show Zeller's advertisement of
   the next week. Then show "28 Mill Street, empty since Zeller's Candies went out of business", of
   May 4, 1923. Of Whitlock's advertisement there, on June 6, 1924, she still says "the candy store
   may have moved". That follows NOTES.md, and no clue is lost. Should she say that it gets us no
   closer?
3. **"One way to find it" usually stops a step short.** It ends with "The answer itself" in 41% of
   those trails, with "Try those town notes" in 49%, and with just a direction in 10%. Lose Monday on
   reel 1, and its last line is June 19, 1936, "Look later". The answer and its date are printed
   above the list. Should the list always end with it?
4. **Narrow windows cut the headlines and the page's date.** At 40 by 24, reel 1's film at June 26,
   1936 has "LIBRARY IS 8 YEARS O■D", and at 50 columns the open page has no year. README.md advises
   80 columns, but the game doesn't. Should it ask for a wider window?
