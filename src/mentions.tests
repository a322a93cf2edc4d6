// The key that finds the patron's shop on an open page, played at the keyboard.
import ./patrons { Patron }
import ./player { Player, down, issue_of, keys_for, left, marked_words, prose, right }
import ./wording

const no_mention = "No mention on this page"

test "f goes round the shop's paragraphs for free, and Enter shows one at the usual price" {
  var player = Player.at_film(:ellery)
  player.open("January 6, 1928", :advertisements)
  expect player.look().contains("3 h 52 min left")
  before = copy player.state.afternoon

  expect player.press("f").contains(", 8 of 11")
  expect marked_words(player.look()).starts_with("▶ YODER'S BAKERY")
  expect player.press("f").contains(", 11 of 11")
  expect marked_words(player.look()).starts_with("▶ STORE TO LET")
  expect marked_words(player.look()).contains("went to 49 Mill Street, where it trades now.")
  expect player.press("f").contains(", 8 of 11") and player.state.afternoon == before
  expect player.press("n").contains("Clues that you show her are written down here.")

  screen = prose(player.press(" f\r"))
  expect screen.contains("Still in business, but moved to 49 Mill Street. Look later.”")
  expect screen.contains("3 h 50 min left")
  expect player.state.afternoon.clues[0].evidence is :notice(:about(_, :to_let(_, _)))
}

test "f passes over a shop with the same trade and address, and stays on an only mention" {
  var player = Player.at_film(:ellery)
  player.open("January 14, 1938", :town_notes)
  expect player.look().contains("Thorne's Bakery")
  screen = player.press("f")
  expect screen.contains(", 4 of 6") and screen.contains("▶ STILL MISSED")
  expect player.press("f") == screen and not screen.contains(no_mention)
}

test "f marks the answer, which wins only at Enter" {
  var player = Player.at_film(:okafor)
  player.open("April 16, 1943", :town_notes)
  screen = player.press("f")
  expect screen.contains(", 6 of 6") and screen.contains("▶ ACCOUNTS CLOSED")
  expect player.state.afternoon.outcome == :searching
  expect player.press("\r").contains("to spare")
}

test "f finds the photograph's shop once it's named" {
  var player = Player.at_film(:calloway)
  player.open("January 7, 1944", :advertisements)
  expect player.press(right.repeat(4) + "\r").contains(", 5 of 9")

  player.open("June 16, 1944", :advertisements)
  expect player.press("f").contains(", 2 of 8") and player.press("f").contains(", 5 of 8")

  player.open("November 5, 1948", :town_notes)
  expect player.press("f").contains(", 5 of 8") and player.look().contains("▶ IT WORKS")
  expect player.press("\r").contains("to spare")
}

test "f does nothing unless a page is on the screen" {
  // The last three leave a page open behind the notebook, the help and the dialog.
  var player = Player.at_request(:ellery)
  screen = player.press(each("", " ", " n", " ?", " an", " a?", " aq"))
  before = copy player.state
  expect player.press("f") == screen and player.state == before
}

test "nor does it with a page open behind the verdict" {
  var player = Player.at_film(:ellery)
  screen = player.lose()
  before = copy player.state
  expect before.afternoon.page is not none
  expect player.press("f") == screen and player.state == before
}

test "with no time left, f doesn't close the library" {
  var player = Player.at_film(:ellery)
  expect player.press("at".repeat(24)).contains("· 0 min left")
  expect player.press("f").contains("Town Notes, ") and player.state.afternoon.outcome == :searching
}

test "f says when a page has no mention, and leaves the rest of the screen as it was" {
  var player = Player.at_film(:ellery)
  player.open("October 7, 1938", :advertisements)
  before = player.look()
  screen = player.press("f")
  expect screen.contains(", 1 of 6") and screen.lines()[2].contains(no_mention)
  expect screen.lines()[..2] == before.lines()[..2] and screen.lines()[3..] == before.lines()[3..]
  expect player.press("f") == screen
  expect player.press(right).contains(", 2 of 6") and not player.look().contains(no_mention)
}

test "any key takes the message away, and does just what it would have done" {
  keys: Str =
    each("x", "F", " ", "\t", left, down, "\r", "a", "t", "za", "]a", "n ", "? ", "q", "qn")
  var player = Player.at_film(:ellery), other = Player.at_film(:ellery)
  player.open("October 7, 1938", :advertisements)
  other.open("October 7, 1938", :advertisements)
  expect player.press("f").contains(no_mention)
  expect player.press(keys) == other.press(keys) and player.state == other.state
}

test "f's message outlasts the film's motion, a wait and a narrower window" {
  var player = Player.at_film(:ellery)

  // These go in one burst, so that f is pressed while the film is still moving.
  keys = keys_for(:wind(issue_of("October 7, 1938") - player.state.afternoon.issue))
  expect player.press(keys + "af").contains("No mention on this page")
  player.session.advance(1h)
  player.session.resize((40, 24))
  screen = prose(player.look())
  expect screen.contains("No mention on this page") and screen.contains("“{player.state.remark}”")
}

test "until the photograph's shop is named, f does the same whether or not the page has it" {
  var player = Player.at_film(:calloway)
  is_dated = each(false, true)
  if is_dated { player.open("January 7, 1944", :advertisements) }

  (date, has_shop): (Str, Bool) = each(("December 9, 1938", true), ("January 6, 1928", false))
  player.open(date, :advertisements)
  before = copy player.state
  expect (before.afternoon.findings.date() is not none) == is_dated
  expect player.paragraphs().any(words => words.contains("DVORAK'S FLOWERS")) == has_shop

  screen = player.press("f")
  expect screen.contains("Name the shop first") and not screen.contains(no_mention)
  expect screen.contains(", 1 of ")
  expect not player.press("x").contains("Name the shop first") and player.state == before
}

// Returns the words of the open page, as the screen has them.
fn Player.paragraphs(self) -> List<Text> {
  @state.afternoon.notices(@state.reel.town).map(notice => {
    paragraph = wording.paragraph(notice, @state.afternoon.issue)
    prose("{paragraph.heading.upper_ascii()} {paragraph.body}")
  })
}

// A slow model of f, which goes by the printed words and not by the facts behind them.
fn next_with_name(paragraphs: [Text], name: Str, marked: Int) -> Int? {
  for step in 1..=paragraphs.size {
    index = (marked + step) % paragraphs.size
    if paragraphs[index].upper_ascii().contains(name.upper_ascii()) { return index }
  }

  none
}

test "along each trail, from any mark, f brings all of the next paragraph with the name into view" {
  var player = Player.at_film(each(Patron.all), reel: u32(each(1, 2)))
  name = player.state.case().question.shop_in(player.state.reel.town).firm.name()
  for action in copy player.state.case().trail {
    is_named = player.look().lines()[0].contains(name)
    paragraphs = player.paragraphs()
    before = copy player.state
    for marked in 0..paragraphs.size {
      player.state.selected = marked
      screen = player.press("f")
      next = if is_named { next_with_name(paragraphs, name, marked) } else { none }
      expect marked_words(screen).starts_with("▶ {paragraphs[next else marked]}")
      expect screen.contains(no_mention) == (is_named and next is none)
      expect player.state.afternoon == before.afternoon and prose(screen).contains(before.remark)
    }

    player.state.act(action)
  }

  expect player.state.afternoon.outcome == :answered
}
