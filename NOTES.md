# Notes

## Rules that must always hold
1. Every notice agrees with one history of the town, in which no two shops share a name, or have one
   address or one trade at the same time.
2. No shop advertises before it opens or after it closes.
3. An issue reads the same whenever I come back to it.
4. One paragraph on the reel answers the question, and nothing else wins.
5. Every question has a trail, found from the patron's words and the printed pages alone, that wins
   with a quarter of the time to spare. Thursday's dates, names and traces the shop.
6. The clock charges me just what it says it will, and never runs past closing time.
7. A clue never sends me the wrong way, at any stage.
8. A patron never starts a search for a headline to learn a year that she already knew, and never
   names just a year when she knows the week.
9. She never says that she can't see what a paragraph tells us if it prints the address in her
   question, or the last address that she knows.
10. Mrs. Calloway names only the shop that was really at the photograph's address that week. Until
    she does, or the afternoon ends, nothing but the newspaper gives away its name, owner or trade.
11. An anniversary names that shop just when a player with a calendar would say that it does.
12. Pressing f never changes the clock, the film, the open page or what the patron knows. It never
    moves the mark to a paragraph about anything but her shop, and never says "No mention on this
    page" of a page that has one.

## Other rules

### The paper
- The reel has every Friday from 1920 to 1959. An open shop misses about two issues in five.
- A paragraph about a shop names no other shop. No headline names one, and no filler names a shop or
  a public work.
- An issue has one headline. A public work's opening comes first, then world news, and then the
  birthday of a work. Of two works that share a birthday, only the newer is named.
- "The year after" and "2 years before" count calendar years. So does the age of a public work, and
  a December birthday that's printed in January gives its year.

### The questions
- The first is always the great-uncle's bakery. No two share a trade or an ending, though an ending
  may recur in the town.
- Each shop closes at least three years before the reel ends, and its trail has at least five clues.
- From Monday to Wednesday, the shop has moved exactly once, its patron knows only the first
  address, and the film starts at her date.
- Thursday's shop never moved, or moved once before or after the photograph, and she doesn't know
  which. The film starts at January 5, 1940, with the whole reel open.

### The clues
- The span, which the gauge and the notebook show, takes in only what the patron is shown, and the
  opening of a public work that dates her photograph or a memory. She notes that opening, free, when
  the film stops within six issues of it. A birthday won't do.
- "A little later" is within ten weeks, and "a little earlier" within two years. The span takes her
  at her word.
- A memory of her shop gets "Find that headline", even if its work is the photograph's. But it's no
  clue once the span is within one calendar year. If its own date is what brings the span within
  one, she says "Look earlier" and asks for no headline, but still notes that if it comes into view.
  If the headline leaves just one issue, she and the notebook give the week.
- A newcomer to the trade points back even when it moves on or closes. A memory of it doesn't, since
  that might be of an earlier shop. If a newcomer may have come in the week of the issue, she says
  "Look here or earlier".
- A newcomer's anniversary is counted back in weeks, which can rule out one issue more than the
  calendar would. One that might name Thursday's shop is counted back to the same month and day,
  with February 28 for a February 29 that's missing, and that day has to be before the issue after
  the photograph's.
- She takes an address as the shop's last, and fills in "Moved to", only from a paragraph that has
  it trading there, and either says that it moved or has it somewhere new after her date.
- Once her shop is named, a paragraph about another trade that's no news gets "That's the right
  address" if it prints the last address that she knows, and otherwise her words for a stranger if
  it prints the one in her question. Either counts whether that shop trades there or has left.
- Dating the photograph starts the span the week after. The paragraph that names its shop is an
  ordinary clue too. Until then no paragraph narrows the span, each still costs two minutes, and one
  that she turned down counts only if it's shown again.

### The screen
- Zooming in on a page that I've closed costs its time again. The notebook and the help leave the
  film and the page as they were.
- All of a patron's words fit in a window of 40 columns, and all of the marked paragraph at 80 by
  24.
- f goes by the page's numbering, from just after the mark, and wraps round as far as the mark
  itself. Every kind of paragraph about her shop counts. If it finds none, or the shop has no name
  yet, it says so under the page's title until my next key, even one that does nothing else. The
  mark and the patron's words stay.
- "How you found it" and "One way to find it" end with the closing's date and "The answer itself.",
  just once. A Thursday that's won before the photograph is dated has no list.
- The summary's best verdict is for four of four.
- Nothing is saved.
