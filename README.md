# Forty Years of Microfilm

A library patron wants to know what became of her great-uncle's bakery. You have 2,087 issues of a
small town's weekly paper, no index, and until five o'clock. One paragraph has the answer.

    stet build
    tmp/main          # a random reel
    tmp/main 1        # reel 1, which is the same every time

It looks best on a terminal of at least 80 by 24, with 256 colors. Each reel has a town of its own
and three patrons, who allow you 4, 3 and 2½ hours. Thinking takes no time.

| Keys | What they do | Game time |
|-|-|-|
| ↑ ↓, ← →, [ ], { } | Wind a week, a season, a year or five years | a second an issue |
| a, t | Zoom in on the advertisements or the town notes | 5 minutes |
| arrows, then Enter | Show the patron a paragraph. If it's news to her, she says which way it points | 2 minutes |
| z, n, ?, q | Zoom out, look at the notebook, get help, quit | none |

While a page is open, the arrows choose a paragraph, and the brackets still wind.

If the shop still advertises, moves or marks an anniversary, wind forward. If it's only remembered,
or a newer shop has its trade or its last address, wind back, but try this week's town notes too if
the newcomer has only just come. If it "closed the year after the iron bridge opened", the headlines
will tell you when that was. Show her the answer to win.

## What's proved
**The paper**
- The facts in every notice about a shop agree with the town's history.
- No shop advertises before it opens or after it closes.
- Every closing during the reel is reported in that week's town notes, and nowhere else.
- The facts in every headline about a public work agree with the history, and each opening is that
  week's headline. Counting back from a birthday gives the year of the opening. A birthday gives
  way only to an opening, world news or the birthday of a work that's no older.

These stop at the facts. Putting them into words is only tested, and so is the arithmetic that turns
weeks into dates, years and anniversaries.

**The clues**
- The patron's shop was at the address that she gives on the date that she gives, moved later, and
  closed during the reel.
- Whatever you do, the issues that the clues leave open include the one with the answer.
- She learns only from a paragraph that you show her or a headline within six issues of yours.
  When you wind or zoom out, she never overlooks the opening that she's waiting for.
- What she says of a new clue always ends in advice that's right. After "Look later" the answer is
  in a later issue, after "Look earlier" it's in an earlier one, and after "Look here or earlier"
  it isn't in a later one. "A little later" is within a season, and "a little earlier" within two
  years. A week or a year that she tells you to search is that of the closing. This is proved of her
  words themselves, but the reasons that she gives first are only tested.
- After news of her own shop, no issue is left open on the wrong side of it, nor more than a season
  after a portent, or two years before its store is to let.
- The simulated reader who finds the trails is shown no paragraph but those of the open page, and
  each action of a trail is its choice. It isn't given the town. It takes a paragraph's facts, and
  not its words.

**The afternoon**
- It starts with the patron's own question and all of the time that she allows.
- You win by showing the report of the right shop's closing, and in no other way.
- Each action costs just the time above, apart from showing the answer, which is free. One that
  doesn't fit ends the afternoon and leaves the film alone, and the clock never passes five.
- Winding moves the film by just the weeks asked for, or to the end of the reel, and closes the
  page. Zooming in opens the page asked for. Nothing else moves the film, and showing a paragraph
  leaves its page open.
- No action changes the reel, and the open page has just what's printed for that issue and page.

These stop at the game's state. Which key takes which action, and what's drawn, are only tested.

## What's checked each time a reel is made
- No two shops share a name, or have one address or one trade at the same time.
- Each question's trail is played through, and has to win with a quarter of the time to spare. If
  you lose, you're shown it.

## What's only tested
- An issue reads the same on a second visit. The code that makes a page or a headline is given only
  the town and the date, and the compiler keeps it from using anything else.
- On five reels, each patron is shown every paragraph, at each of several stages of her search. Her
  advice and her reasons are set against the history.
- On three reels, every paragraph about a newcomer to the trade or the last address points back,
  apart from memories.
- In nine towns, which between them have every public work, the words of every headline about one
  are set against the history. No headline names a shop, and no filler a shop or public work.
- In two towns that differ only in what hasn't been seen yet, the reader makes the same search.
- A closing is reported only once on its page.
- Open shops do advertise, and the search for a town with three fair questions comes to an end.
- The trails can be typed at the keyboard. Along the way the screen has the right issue and page,
  the whole of the patron's advice, and a gauge and a notebook that include the answer.
- Enter shows the paragraph that's marked, and the patron's words fit in a window of 40 columns.
