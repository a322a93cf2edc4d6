# Forty Years of Microfilm

A library patron wants to know what became of her great-uncle's bakery. You have 2,087 issues of a
small town's weekly paper, no index, and until five o'clock. One paragraph has the answer.

    stet build
    tmp/main          # a random reel
    tmp/main 1        # reel 1, which is the same every time

It looks best on a terminal of at least 80 by 24, with 256 colors. Each reel has a town of its own
and four patrons, who allow you 4, 3, 2½ and 4 hours. Thinking takes no time.

| Keys | What they do | Game time |
|-|-|-|
| ↑ ↓, ← →, [ ], { } | Wind a week, a season, a year or five years | a second an issue |
| a, t | Zoom in on the advertisements or the town notes | 5 minutes |
| f | Mark the open page's next paragraph about the patron's shop | none |
| arrows, then Enter | Show the patron a paragraph. If it's news to her, she says which way it points | 2 minutes |
| z, n, ?, q | Zoom out, look at the notebook, get help, quit | none |

Winding, zooming in or showing a paragraph without enough time ends the afternoon. The answer is
free, and can still be shown with no time left.

While a page is open, the arrows choose a paragraph, and the brackets still wind. f goes round the
paragraphs that mention her shop, or says "No mention on this page". It shows her nothing, and other
shops with the same trade or address are still yours to spot.

If the shop still advertises, moves or marks an anniversary, wind forward. If it's only remembered,
or a newer shop has its trade or its last address, wind back, but try this week's town notes too if
the newcomer has only just come. A newcomer of another trade points back only in a paragraph that
prints the last address. If the shop "closed the year after the iron bridge opened", and you don't
know the year yet, the headlines will tell you when that was. Show her the answer to win.

Thursday's patron has no name and no date, only a photograph with an address and, say, "the day the
high school opened". Date it by winding to that headline. Then name the shop, by showing her a
paragraph that has it trading at the address: one in that very issue, a later advertisement whose
"since" year is before the photograph's, or a later anniversary that counts back to its week or
earlier. Then trace it as usual, but it may never have moved, so a stranger at any address proves
nothing until you've shown her where it moved to. The answer wins at any stage. Until the shop is
named, f only says "Name the shop first", since finding it for you would give the name away.

## What's proved
The proofs are about the town's facts and the game's state. These parts of every rule below are only
tested:
- Putting facts into words, in the paper and in all that a patron says. The one exception is the
  advice that she gives for a new clue.
- Turning weeks into dates, years and anniversaries.
- Which key takes which action, and what's drawn.

**The paper**
- The facts in every notice about a shop agree with the town's history.
- No shop advertises before it opens or after it closes.
- Every closing during the reel is reported in that week's town notes, and nowhere else.
- The facts in every headline about a public work agree with the history, and each opening is that
  week's headline.
- A public work's birthday makes the headline, unless that week has an opening, world news or the
  birthday of a work that's no older. Counting back from it gives the year of the opening.

**The questions**
- The patron's shop was at her address on her date, or in the week of her photograph, and closed
  during the reel. The first three patrons' shops moved after that date.
- A photograph is never given the wrong date, nor the name of any shop but the one that was at its
  address that week.
- Until it's dated, no paragraph changes what she knows. After that, each of the three kinds of
  paragraph above names the shop, and until one has, no other tells her anything. An anniversary is
  counted back by the real calendar.

**The clues**
- Whatever you do, the clues never rule out the issue with the answer.
- She learns only from a paragraph that you show her or a headline within six issues of yours.
  When you wind or zoom out, she never overlooks the opening that she's waiting for, if the film
  stops that close to it.
- Her advice on a new clue is right. After "Look later" or "Look in that issue or later" the answer
  is in a later issue than the clue, after "Look earlier" it's in an earlier one, and after "Look
  here or earlier" it isn't in a later one. "A little later" is within a season, and "a little
  earlier" within two years. A week or a year that she tells you to search is that of the closing.
- Once the issues that are left are all in one year, a memory is no clue, and no paragraph starts a
  search for a headline.
- Once she has her shop's name, a paragraph about it rules out at least the issues that this advice
  would. That a newcomer to its trade or last address rules any out is only tested.
- Until she knows her shop's last address, a shop of another trade tells her nothing. She never has
  the wrong last address, but which paragraphs give it is only tested.
- Each question's trail of clues is found by a simulated player, which chooses every step itself.
  It isn't given the town's history, and sees no paragraphs but those of the open page. It reads
  their facts, and not their words.

**The afternoon**
- It starts with the patron's own question and all of the time that she allows.
- You win by showing the report of the right shop's closing, and in no other way.
- Winding, zooming and showing cost just the time in the table. Showing the answer is free, and so
  is asking for the page that's already open. An action that there's no time for ends the afternoon
  and leaves the film alone, and the clock never passes five.
- Winding moves the film by just the weeks asked for, or to the end of the reel, and closes the
  page. Zooming in opens the page asked for, and showing a paragraph leaves it open. Neither zooming
  nor showing moves the film.
- Leaving the notebook or the help costs no time, and leaves the film and the page alone. That
  opening them does the same is only tested.
- No action changes the reel, and the open page has just what's printed for that issue and page.
- Finding the shop (f) never changes the clock, the film, the open page, or what the patron knows
  or last said.
- Once she has the name, f marks the next paragraph about her shop, going round the page, and never
  moves to any other. It reports no mention just when the page has none. Until she has the name, it
  leaves the mark and gives the same response on every page.

## What's checked each time a reel is made
- No two shops share a name, or have one address or one trade at the same time.
- Each question's trail is played through, and has to win with a quarter of the time to spare. If
  you lose, you're shown it.

## What's only tested
- An issue reads the same on a second visit. The code that makes a page or a headline is given only
  the town and the date, and the compiler keeps it from using anything else.
- On five reels, each patron is shown every paragraph, at each of several stages of her search. Her
  advice and her reasons are set against the history.
- On three reels, every paragraph about a newcomer to the trade points back, apart from memories. So
  does every one about a newcomer to the last address, if it prints that address. A shop that never
  moved has no last address that she can learn.
- In a small town, with its clues in every order, she never asks for a headline when she knows the
  year, nor gives just a year when she knows the week.
- On three reels, once her shop is named, her words for a shop of another trade that's no news speak
  of her question's address, or the last that she knows, just when the paragraph prints it.
- The help names just the actions that can end an afternoon, and the list after a win or a loss ends
  with the answer, once.
- Until Thursday's shop is named, her words, the top line, the notebook and the help don't have its
  name, owner or trade. Her question doesn't hold them, and the code for her words isn't given the
  town.
- Thursday's trail dates, names and traces the shop. No two questions share a trade or an ending,
  and reels 1 to 100 have photographs from before a move, after one, and of shops that never moved.
- In nine towns, which between them have every public work, the words of every headline about one
  are set against the history. No headline names a shop, and no filler a shop or public work.
- In two towns that differ only in what hasn't been seen yet, the simulated player makes the same search.
- A closing is reported only once on its page.
- Open shops do advertise, and the search for a town with four fair questions comes to an end.
- The trails can be typed at the keyboard. Along the way the screen has the right issue and page,
  the whole of the patron's advice, and a gauge and a notebook that include the answer.
- Enter shows the paragraph that's marked, and the patron's words fit in a window of 40 columns.
- A paragraph prints the name of the shop that it's about, and no other, so f agrees with the words.
  Along the trails of two reels, from every mark, it brings all of its paragraph into view at 80 by 24.
- f does nothing with no page on the screen, and its message lasts just until the next key.
