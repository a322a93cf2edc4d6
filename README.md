# Forty Years of Microfilm

A library patron wants to know what became of her great-uncle's bakery. You have 2,087 issues of a
small town's weekly paper, no index, and until five o'clock. One paragraph has the answer.

    stet build
    tmp/main          # a random reel
    tmp/main 1        # reel 1, which is the same every time

It looks best on a terminal of at least 80 by 24, with 256 colors. Each reel has a town of its own
and three patrons, who allow you 4, 3 and 2½ hours. Thinking takes no time.

| Keys | What they do | Game time |
|-|-|-|
| ↑ ↓, ← →, [ ], { } | Wind a week, a season, a year or five years | a second an issue |
| a, t | Zoom in on the advertisements or the town notes | 5 minutes |
| arrows, then Enter | Show the patron a paragraph. She says which way it points | 2 minutes |
| z, n, ?, q | Zoom out, look at the notebook, get help, quit | none |

If the shop still advertises, moves or marks an anniversary, wind forward. If it's only remembered,
or a newer shop has its trade or its last address, wind back, but try this week's town notes too if
the newcomer has only just come. If it "closed the year after the iron bridge opened", the headlines
will tell you when that was. Show her the answer to win.

## What's proved
- The facts in every notice about a shop agree with the town's history.
- No shop advertises before it opens or after it closes.
- Every closing during the reel is reported in that week's town notes, and in no other week.
- Whatever you do, the issues that the clues leave open include the one with the answer.
- You win by showing the report of the right shop's closing, and in no other way.
- Each action costs just the time above, apart from showing the answer, which is free. One that
  doesn't fit ends the afternoon, and the clock never passes five.

These are about facts and rules. Putting them into words, the patron's advice, the keys and the
screen are only tested.

## What's checked each time a reel is made
- No two shops share a name, or have one address or one trade at the same time.
- Each question's trail is played through, and has to win with a quarter of the time to spare. The
  trail comes from a simulated reader who goes only by what's printed. If you lose, you're shown it.

## What's only tested
- An issue reads the same on a second visit. The code that makes a page or a headline is given only
  the town and the date, and the compiler keeps it from using anything else.
- The headlines agree with the history, and the filler names no shop or public work.
- Open shops do advertise, and the search for a town with three fair questions comes to an end.
- The trails can be typed at the keyboard.
