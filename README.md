# Forty Years of Microfilm

This is a research game for the terminal. A library patron wants to know what became of her
great-uncle's bakery. You have 2,087 issues of a small town's weekly paper, no index, and until five
o'clock. One paragraph has the answer, and the everyday notices around it tell you which way to
wind.

    stet build
    tmp/main          # a random reel
    tmp/main 1        # reel 1, which is the same every time

It looks best on a terminal of at least 80 by 24, with 256 colors.

## How to play
Each reel has a town of its own, and four patrons who come on four afternoons. They allow you 4, 3,
2½ and 4 hours. You win an afternoon by showing its patron the report of her shop's closing, which
is in the town notes. Thinking takes no time.

| Keys | What they do | Game time |
|-|-|-|
| ↑ ↓, ← →, [ ], { } | Wind a week, a season, a year or five years | a second an issue |
| a, t | Zoom in on the advertisements or the town notes | 5 minutes |
| arrows, on a page | Mark a paragraph. The brackets still wind, which closes the page | none |
| f | Mark the page's next paragraph about her shop, without showing it to her | none |
| Enter | Show her the marked paragraph. If it's news to her, she says which way it points | 2 minutes |
| z, n, ?, q | Zoom out, look at the notebook, get help, or quit | none |
| Space, Esc | Space goes on from a screen of text. Esc closes a page, the notebook or the help | none |

Winding, zooming in or showing a paragraph without enough time ends the afternoon, and you're shown
one way that you could have won. The answer is free, and can still be shown with no time left.

The notices tell you which way to go, and the gauge under the film shows where the answer can still
be.
- If the shop still advertises, moves or marks an anniversary, wind forward. An open shop skips many
  weeks, so a silent page proves nothing.
- If it's only remembered, or a newer shop has its trade or its last address, wind back. A newcomer
  can arrive in the very week of the closing, so try that week's town notes too. One of another
  trade counts only in a paragraph that prints the last address. f won't find newcomers for you.
- If it "closed the year after the iron bridge opened", the headlines will tell you when that was.

Thursday's patron has no name and no date, only a photograph with an address and, say, "the day the
high school opened". Date it by winding to that headline. Then name the shop, by showing her a
paragraph that has it trading at the address. That can be one in that very issue, a later
advertisement whose "since" year is before the photograph's, or a later anniversary that counts back
to its week or earlier. Until then, f only says "Name the shop first". Then trace the shop as usual,
but it may never have moved, so a stranger at any address proves nothing until you've shown her
where it moved to. The answer wins at any stage.

## An example
Run `tmp/main 1`. Mrs. Ellery asks about Yoder's Bakery, which was at 41 Front Street in February
1925. Press the keys in each row, one after another. The last row gives away the answer.

| Press | The film is at | What you learn |
|-|-|-|
| Space | February 20, 1925 | She says, "wind on some years and try the advertisements." |
| } a f Enter | February 21, 1930 | "Still in business, but moved to 49 Mill Street. Look later." |
| } a f Enter | February 22, 1935 | "Still in business, but moved to 49 Mill Street. Look later." |
| ] ] a f | February 19, 1937 | The page says "No mention on this page", so it may be gone. |
| z ← a f Enter | November 20, 1936 | "Gone, and 49 Mill Street still empty. Look a little earlier." |
| z ← ↑ ↑ t f Enter | August 7, 1936 | "It closed in the week of June 26, 1936. Try those town notes." |
| z ↑ ↑ ↑ ↑ ↑ ↑ t f Enter | June 26, 1936 | You've won: "Found, with 3 h 11 min to spare." |

## What's proved
The proofs are about the facts behind the paper, and the state of the game.
- The facts in every notice about a shop, and in every headline about a public work, agree with the
  town's history. No shop advertises before it opens or after it closes.
- Every closing during the reel is reported in that week's town notes, and nowhere else. Every
  opening of a public work is that week's headline.
- Each patron's shop was where she says it was, and closed during the reel. You win by showing the
  report of its closing, and in no other way.
- Whatever you do, the clues never rule out the issue with the answer, and her advice on a new clue
  points toward it. She learns only from a paragraph that you show her, or a headline within six
  issues of yours.
- Once the issues that are left are all in one year, no paragraph starts a search for a headline.
- A photograph never gets the wrong date or the wrong shop. Once it's dated, the three kinds of
  paragraph above name its shop, and no others do.
- Winding, zooming and showing cost just the time in the table, and the clock never passes five. The
  answer is free, and so is asking for the page that's already open.
- Finding the shop (f) never changes the clock, the film or what the patron knows. Once she has the
  name, it marks the next paragraph about her shop, and reports no mention just when there's none.
- The simulated player that finds each question's trail of clues chooses every step itself, and sees
  no paragraphs but those of the open page. It reads their facts, and not their words.

`stet prove --list-claims` prints every claim in full.

## What's checked each time a reel is made
- No two shops share a name, or have one address or one trade at the same time.
- Each question's trail is played through, and has to win with a quarter of the time to spare.

## What's only tested
- The words of the paper and the patrons match the facts, and weeks become the right dates. Of all
  that a patron says, only her advice on a new clue is proved.
- Each key takes the right action and draws the right screen, and the trails can be typed at the
  keyboard. So can the example above.
- An issue reads the same on a second visit, and open shops do advertise.
- A newcomer to the trade or the last address does narrow the search, and the right paragraphs give
  her that address.
- She asks for no headline when she knows the year, and gives the week when she knows that.
- Until Thursday's shop is named or the afternoon ends, nothing but the newspaper gives away its
  name, owner or trade.
- The search for a town with four fair questions comes to an end.
