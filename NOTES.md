# Notes

## Open questions
- SPEC.md tells of one patron and one afternoon, but also of "each question". Here a reel has three
  questions, each with an afternoon of its own, and the first is always the great-uncle's bakery.
- SPEC.md doesn't say what makes a trail. Here it's a search that a reader could make from the
  patron's words and the printed pages alone, without knowing where the answer is.

## Rules that must always hold
1. Every notice agrees with one history of the town, in which no two shops share a name, or have
   one address or one trade at the same time.
2. No shop advertises before it opens or after it closes.
3. A clue never sends me the wrong way.
4. Every question has a trail of clues that I can follow in the time allowed.
5. One paragraph on the reel answers the question, and nothing else wins.
6. An issue reads the same whenever I come back to it.
7. The clock charges me just what it says it will, and never runs past closing time.
