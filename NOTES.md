# Notes

## Open questions
- Should she ignore the headline after a memory whose own date brought the span within one year?
  She doesn't ask for it, but notes it if it comes into view, and about one reel in 240 has a trail
  that goes to it. Ignoring it would change the questions of about one reel in 10,000.

## Rules that must always hold
1. Every notice agrees with one history of the town, in which no two shops share a name, or have
   one address or one trade at the same time.
2. No shop advertises before it opens or after it closes.
3. A clue never sends me the wrong way, at any stage.
4. Every question has a trail, found from the patron's words and the printed pages alone, that wins
   with a quarter of the time to spare. Thursday's dates, names and traces the shop.
5. One paragraph on the reel answers the question, and nothing else wins.
6. An issue reads the same whenever I come back to it.
7. The clock charges me just what it says it will, and never runs past closing time.
8. Mrs. Calloway names only the shop that was really at the photograph's address that week. Until
   she does, or the afternoon ends, nothing but the newspaper gives away its name, owner or trade.
9. Pressing f never changes the clock, the film, the open page or what the patron knows.
10. It never moves the mark to a paragraph about anything but her shop, and never says "No mention on
    this page" of a page that has one.
11. A patron never starts a search for a headline to learn a year that she already knew, and never
    names just a year when she knows the week.
12. She never says that she can't see what a paragraph tells us if it prints the address in her
    question, or the last address that she knows.
13. An anniversary names the shop just when a player with a calendar would say that it does.

## Other rules
- The reel has every Friday from 1920 to 1959.
- A reel has four questions, each with an afternoon of its own, and the first is always the
  great-uncle's bakery. No two share a trade or an ending, though an ending may recur in the town.
- From Monday to Wednesday, the shop has moved exactly once, its patron knows only the first
  address, and the film starts at her date.
- Only the opening satisfies "Find that headline", or dates the photograph. A birthday doesn't.
- Once the span is within one calendar year, a memory of her shop is no clue. If the memory's own
  date is what brings it within one, she says "Look earlier" and asks for no headline.
- If the span is one issue once she has seen a memory's headline, she and the notebook give the week.
- Mrs. Calloway says "Find that headline" even of the photograph's own public work.
- "The year after" and "2 years before" count calendar years. So does the age of a public work, and
  a December birthday that's printed in January gives its year.
- An open shop misses about two issues in five, so a silent page proves nothing.
- Another shop can take over a trade in the very week of the closing. If a notice leaves that open,
  the patron says "Look here or earlier".
- A newcomer to the trade points back even when it moves on or closes. A memory of it doesn't, since
  that might be of an earlier shop. A newcomer of another trade points back only in a paragraph that
  prints the last address.
- Once her shop is named, a paragraph about another trade that's no news gets "That's the right
  address" if it prints the last address that she knows, and otherwise her words for a stranger if it
  prints the one in her question. Either counts whether that shop trades there or has left.
- "A little later" is within ten weeks, and "a little earlier" within two years. The gauge and the
  notebook take her at her word.
- An issue has one headline. A public work's opening comes first, then world news, and then the
  birthday of a work. Of two works that share a birthday, only the newer is named.
- Zooming in on a page again costs its time again.
- f goes by the page's numbering, from just after the mark, and wraps round as far as the mark
  itself. Every kind of paragraph about her shop counts, and none about another shop.
- Until Thursday's shop is named, f leaves the mark and says "Name the shop first", on every page.
- If f finds nothing, it says so under the page's title until my next key, even one that does nothing
  else. The mark and the patron's words stay.
- The gauge and the notebook take in only what the patron is shown, and the opening of a public
  work that she's waiting for. "Moved to" is filled in only from a notice that has the shop in
  business there.
- "How you found it" and "One way to find it" end with the closing's date and "The answer itself.",
  just once. A Thursday that's won before the photograph is dated has no list.
- The summary's best verdict is for four of four.
- Nothing is saved.

### Thursday's photograph
- It gives an address, and the opening of a public work. The shop traded there that week, and was
  gone by 1960. It never moved, or moved once before or after, and she doesn't know which.
- The film starts at January 5, 1940, with the whole reel open.
- She dates it, free, when the film stops within six issues of the opening. The span then begins the
  week after. Until then she forgets any paragraph, which still costs two minutes.
- Once it's dated, a paragraph that has a shop trading at the address names it if it's in that very
  issue, or is a later advertisement whose "since" year is before the photograph's, or a later
  anniversary that counts back to that week or earlier. That paragraph is an ordinary clue too.
  Nothing else names it or narrows the span, and what she turned down counts only if it's shown again.
- An anniversary counts back to the same month and day, with February 28 for a February 29 that's
  missing. That day has to be before the issue after the photograph's.
- She takes an address as the shop's last only from a paragraph that says it moved there, or has it
  trading somewhere new after the photograph. Until then a stranger at any address proves nothing.
- The report of the right shop's closing wins, even before dating or naming.
- The photograph is chosen last, so a reel has the town and the first three questions that it would
  have without one, unless that town has no fair photograph. As on other days, the shop closes at
  least three years before the reel ends, and its trail has at least five clues.
