# Notes

## Open questions
- SPEC.md tells of one patron and one afternoon, but also of "each question". Here a reel has three
  questions, each with an afternoon of its own, and the first is always the great-uncle's bakery.
- SPEC.md doesn't say what makes a trail. Here it's a search that a reader could make from the
  patron's words and the printed pages alone, without knowing where the answer is.
- Does "one consistent town history" allow a story to happen twice? There are ten endings for all of
  a town's shops, so on about two reels in three, several people leave to keep the light at Gannet
  Rock. The three questions never share an ending. The alternative is to give the other shops plain
  closings, which would also make the answer stand out on its page.
- Should a birthday headline satisfy "Find that headline"? Here only the opening does, though a
  player can count back from a birthday. The alternative is for the patron to do that sum too.

## Rules that must always hold
1. Every notice agrees with one history of the town, in which no two shops share a name, or have
   one address or one trade at the same time.
2. No shop advertises before it opens or after it closes.
3. A clue never sends me the wrong way.
4. Every question has a trail of clues that I can follow in the time allowed.
5. One paragraph on the reel answers the question, and nothing else wins.
6. An issue reads the same whenever I come back to it.
7. The clock charges me just what it says it will, and never runs past closing time.

## Other rules
- The reel has every Friday from 1920 to 1959, and each afternoon starts at the patron's own date.
- A shop that's asked about has moved exactly once, and its patron knows only the first address.
- "The year after" and "2 years before" count calendar years. So does the age of a public work, and
  a December birthday that's printed in January gives its year.
- An open shop misses about two issues in five, so a silent page proves nothing.
- Another shop can take over a trade in the very week of the closing. If a notice leaves that open,
  the patron says "Look here or earlier".
- A newcomer points back even when it moves on or closes. A memory of it doesn't, since that might
  be of an earlier shop.
- "A little later" is within ten weeks, and "a little earlier" within two years. The gauge and the
  notebook take her at her word.
- An issue has one headline. A public work's opening comes first, then world news, and then the
  birthday of a work. Of two works that share a birthday, only the newer is named.
- Zooming in on a page again costs its time again.
- The gauge and the notebook take in only what the patron is shown, and the opening of a public
  work that she has been shown a memory of. "Moved to" is filled in only from a notice that has the
  shop in business there.
- Nothing is saved.
