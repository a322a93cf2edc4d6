import ./calendar
import ./front_page
import ./player { Player, down, escape, issue_of, left, marked_words, prose, right, up }

test "each key winds its distance, and its opposite winds back" {
  (forward, back, weeks) = each(
    (down, up, 1),
    (right, left, 13),
    ("]", "[", 52),
    ("\x1b[6~", "\x1b[5~", 52),
    ("}", "\{", 261),
  )
  var player = Player.at_film(:ellery)
  start = player.state.afternoon.issue
  expect player.press(forward).contains(calendar.long_date(start + weeks))
  expect player.press(back).contains(calendar.long_date(start))
  expect player.state.afternoon.time_left == 4h - 2s * weeks
}

test "winding shows the masthead and a season's headlines" {
  var player = Player.at_film(:ellery)
  screen = player.press("]")
  expect screen.contains("T h e") and screen.contains("1:01 pm · 3 h 59 min left")
  for offset in -6..=6 {
    issue = player.state.afternoon.issue + offset
    headline = front_page.headline(player.state.reel.town, issue).text
    expect screen.contains(
      if offset == 0 { headline } else { "{calendar.short_date(issue)}   {headline}" }
    )
  }
}

test "small print is shown only after zooming in, at five minutes a page" {
  var player = Player.at_film(:ellery)
  expect not player.look().contains(" since 19")
  expect player.press("a").contains(" since 19") and player.press("a").contains("1:05 pm")
  expect player.press("t").contains("1:10 pm")
  expect player.press("z").contains("T h e") and player.look().contains("1:10 pm")
}

// Returns the film and both pages, without the clock or the patron.
fn Player.read_issue(edit self) -> List<Text> {
  ["a", "t", "z"].map(key => @press(key).lines()[1..19].join("\n"))
}

test "an issue reads the same on a second visit" {
  var player = Player.at_film(:ellery, reel: u32(each(1..4)))
  first_visit = player.read_issue()
  _ = player.press("}a\rt{right}\rz]a{down}z[\{")
  expect player.read_issue() == first_visit
}

test "the example in README.md runs as shown" {
  moved = "Still in business, but moved to 49 Mill Street. Look later."
  rows: List<(Text, Text, Text)> = [
    (" ", "February 20, 1925", "wind on some years and try the advertisements."),
    ("}af\r", "February 21, 1930", "“February 21, 1930. {moved}"),
    ("}af\r", "February 22, 1935", "“February 22, 1935. {moved}"),
    ("]]af", "February 19, 1937", "No mention on this page"),
    (
      "z{left}af\r",
      "November 20, 1936",
      "Gone, and 49 Mill Street still empty. Look a little earlier.",
    ),
    (
      "z{left}{up}{up}tf\r",
      "August 7, 1936",
      "It closed in the week of June 26, 1936. Try those town notes.",
    ),
    ("z{up.repeat(6)}tf\r", "June 26, 1936", "Found, with 3 h 11 min to spare."),
  ]

  var player = Player.at_request(:ellery)
  expect prose(player.look()).contains("Yoder's Bakery, 41 Front Street, February 1925")
  for (keys, date, words) in rows {
    expect prose(player.press(keys)).contains(words)
    expect player.state.afternoon.issue == issue_of(date)
  }
}

test "all four trails can be followed at the keyboard" {
  var player = Player.at_request(:ellery, reel: u32(each(1..3)))
  for _ in 0..4 {
    _ = player.press(" ")
    expect player.play(player.state.case().trail).contains("to spare")
    _ = player.press(" ")
  }

  expect player.look().contains("You answered 4 of 4. The trustees")
  _ = player.press(" ")
  expect player.session.has_quit()
}

test "along a trail, the screen has the right issue, the right page and all of the patron's advice" {
  var player = Player.at_film(:ellery, reel: u32(each(1, 2, 106))), heard = 0
  for action in copy player.state.case().trail {
    screen = prose(player.play([action]))
    played = player.state.afternoon
    if played.outcome != :searching { break }

    date = calendar.long_date(played.issue)
    expect screen.contains(
      if played.page is some(page) { "{date} {page.title}, " } else { "Friday, {date}" }
    )
    if played.clues.last() is some(clue) {
      expect screen.contains("“{calendar.long_date(clue.issue)}. {remarks.deduction(clue)}”")
      heard = played.clues.size
    }
  }

  expect heard >= 4
}

test "the gauge and the notebook close in on the answer, and never leave it out" {
  var player = Player.at_film(:ellery, reel: u32(each(1, 2, 106)))
  shop = player.state.case().question.shop_in(player.state.reel.town)
  closed = shop.closed
  :sighting(seen, _) = copy player.state.case().question else panic("it isn't a sighting")
  for action in copy player.state.case().trail {
    screen = player.play([action])
    if player.state.screen != :film { break }

    known = copy player.state.afternoon.findings
    line = screen.lines().first_where(line => line.contains("█")) else panic("there's no gauge")
    gauge = line.char_list()
    expect gauge.size == 80 and gauge[80 * closed / 2087] is '━' | '█'
    expect gauge.count(mark => mark == '━') <= 80 * known.issues_left() / 2087 + 2

    span = "Closed {calendar.long_date(known.earliest)} to {calendar.long_date(known.latest)}"
    was_at = "Was at {shop.first_address}, in {calendar.month_and_year(seen.week)}"
    moved_to = if known.last_address is none { "?" } else { shop.last_stay().address.text() }
    expect prose(player.press("n")).contains("{was_at} Moved to {moved_to} {span}")
    _ = player.press(" ")
  }

  expect player.look().contains("to spare") and player.look().contains(calendar.long_date(closed))
}

test "in a wide window, the gauge is 100 columns wide and centered" {
  var player = Player.at_film(:ellery, size: (130, 30))
  line = player.look().lines().first_where(one => one.contains("█")) else panic("there's no gauge")
  gauge = line.trim()
  expect gauge.char_count() == 100 and gauge.char_list().all(mark => mark is '─' | '━' | '█')
  expect line.trim_end() == " ".repeat(15) + gauge
}

// Returns the parts of the top line that aren't plain.
fn Player.highlights(edit self) -> List<Run> {
  @frame().runs()[0].filter(run => run.style != Style {})
}

test "the top line is plain, but for a bold red clock in the last half hour" {
  var player = Player.at_film(:ellery)
  expect player.press("at".repeat(21)).lines()[0].contains("4:30 pm · 30 min left")
  expect player.highlights() == []

  _ = player.press("z{down}")
  expect player.highlights()
    == [Run { text: " 4:31 pm · 29 min left ", style: Style { color: :red, bold: true } }]
}

test "at closing time the answer is given, and the next patron gets a new afternoon" {
  var player = Player.at_film(:ellery)
  expect player.press("at".repeat(24)).contains("5:00 pm")
  screen = prose(player.press("a"))
  expect screen.contains("The library is closing") and screen.contains("One way to find it")
  screen_after = player.press(" ")
  expect screen_after.contains("Miss Okafor") and screen_after.contains("2:00 pm")
}

test "with no time left and the answer marked, Enter wins and a loses" {
  (key, verdict): (Str, Str) = each(("\r", "0 min to spare"), ("a", "The library is closing"))
  var player = Player.at_film(:ellery)
  _ = player.wind_to("June 26, 1936")
  expect player.press("at".repeat(23) + "f").contains("· 0 min left")
  expect player.press(key).contains(verdict)
}

test "quitting asks first" {
  var player = Player.at_film(:ellery)
  expect player.press("q").contains("This is reel 1.")
  expect player.press("an").contains("1:00 pm") and not player.session.has_quit()
  _ = player.press("qy")
  expect player.session.has_quit()
}

test "Esc leaves the notebook, the help, the dialog and a page, and does nothing on the film" {
  var player = Player.at_film(:ellery)
  page = player.press("a{right}{right}")
  expect page.contains(", 3 of 8") and page.contains("1:05 pm")
  expect player.press(each("n", "?", "q")) != page and player.press(escape) == page

  strip = player.press(escape)
  expect strip.contains("Friday, February 20, 1925") and strip.contains("1:05 pm")
  expect player.press(escape) == strip

  reopened = player.press("a")
  expect reopened.contains(", 1 of 8") and reopened.contains("1:10 pm")
}

test "the largest reel can be played, and the dialog gives its number" {
  var player = Player.at_request(:ellery, reel: 4294967295)
  expect prose(player.look()).starts_with("What became of Lund's Bakery?")
  expect player.press("q").contains("This is reel 4294967295.")
}

test "any keys work on a terminal of any size" (
  number: u32,
  columns: u8,
  rows: u8,
  choices: List<u8>,
) {
  var player = Player.at_film(:ellery, reel: number, size: (columns, rows))
  for choice in choices.first_items(60) {
    events = player.session.active_events()
    player.session.send_event(events[choice % events.size])
    expect player.look().lines().size <= rows
    if player.session.has_quit() { return }
  }
}

test "the film shows both ends of the reel" {
  var player = Player.at_film(:ellery)
  expect player.press("\{".repeat(9)).contains("START OF REEL")
  expect player.press("}".repeat(9)).contains("END OF REEL")
}

test "a year can be wound straight from the advertisements" {
  var player = Player.at_film(:ellery)
  start = player.state.afternoon.issue
  expect player.press("a]").contains("Friday, {calendar.long_date(start + 52)}")
}

test "the key line of either page has all of its keys in 80 columns" {
  (key, other_page): (Str, Str) = each(("a", "t town notes"), ("t", "a ads"))
  var player = Player.at_film(:ellery)
  expect prose(player.press(key).lines()[23])
    == "↑↓←→ choose f find Enter show z zoom out {other_page} n notebook ? help"
}

test "apart from the arrows and Enter, the help's keys do the same on the film and on either page" {
  (key, action): (Str, afternoon.Action) = each(
    ("[", :wind(-52)),
    ("]", :wind(52)),
    ("\{", :wind(-261)),
    ("}", :wind(261)),
    ("a", :zoom_in(:advertisements)),
    ("t", :zoom_in(:town_notes)),
    ("z", :zoom_out),
  )
  var player = Player.at_film(:ellery)
  _ = player.press("}" + each("", "a", "t"))
  var expected = copy player.state.afternoon
  expected.act(player.state.reel.town, action)

  expect player.press("n").contains("Moved to") and player.press(" ?").contains("Which way?")
  _ = player.press(" " + key)
  expect player.state.afternoon == expected
}

test "on a page, the keys that choose a paragraph never wind, even past the last one" {
  var player = Player.at_film(:ellery)
  _ = player.press(each("a", "t"))
  before = copy player.state.afternoon
  _ = player.press("\x1b[{each("A", "B", "C", "D", "5~", "6~")}".repeat(20))
  expect player.state.afternoon == before
}

test "along a trail, all that the patron says is on the screen, at any width from 40 up" {
  var player = Player.at_film(:ellery, reel: u32(each(1, 2)), size: (each(40, 50, 60, 70, 120), 24))
  expect prose(player.look()).contains("Do show me whatever you find.”")
  for action in copy player.state.case().trail {
    expect prose(player.look()).contains("“{player.state.remark}”")
    _ = player.play([action])
  }

  expect player.state.afternoon.outcome == :answered
}

test "along Thursday's trail, all that she says is on the screen, at any width from 40 up" {
  var player = Player.at_film(:calloway, size: (each(40, 60, 80), 24))
  for action in copy player.state.case().trail {
    expect prose(player.look()).contains("“{player.state.remark}”")
    player.state.act(action)
  }

  expect player.state.afternoon.outcome == :answered
}

test "each paragraph can be read in full, and Enter shows the one that's marked" {
  var player = Player.at_film(:ellery, reel: u32(each(1..4)))
  town = copy player.state.reel.town
  shop = player.state.case().question.shop_in(town)
  page = each(Page.all)
  _ = player.play([:wind(shop.closed - player.state.afternoon.issue), :zoom_in(page)])

  for notice in paper.read(town, shop.closed, page) {
    Paragraph { heading, body } = wording.paragraph(notice, shop.closed)
    expect marked_words(player.look()).starts_with(prose("▶ {heading.upper_ascii()} {body}"))

    is_answer = notice == :about(shop.firm, :farewell(shop.fate))
    expect player.press("\r{right}").contains("to spare") == is_answer
    if is_answer { break }
  }

  expect (player.state.screen == :verdict) == (page == :town_notes)
}
