import ./calendar
import ./front_page
import ./patrons { Patron }
import ./reel { Reel }
import ./stories

// Runs the view with no terminal.
pub type Player { pub state: App, session: ui.Session }

pub fn Player.at_the_desk(number: u32, size: (Int, Int) = (80, 24)) -> Player {
  Player { state: App.new(Reel.new(number)), session: ui.Session.new(size) }
}

// Begins at the reader, having heard the first question.
fn Player.new(number: u32) -> Player {
  var player = Player.at_the_desk(number)
  _ = player.press(" ")
  player
}

pub fn Player.look(edit self) -> Text {
  @session.render((edit provider) => with ui.View = edit provider { show(edit @state) }).text()
}

// Returns the screen once the film has stopped.
pub fn Player.press(edit self, keys: Str) -> Text {
  @session.send_keys(keys, uses_alt: false)
  var screen = @look()
  while @state.is_film_moving() {
    @session.advance(film_tick)
    screen = @look()
  }

  screen
}

test "each key winds its distance, and its opposite winds back" {
  (forward, back, weeks) = each(
    ("\x1b[B", "\x1b[A", 1),
    ("\x1b[C", "\x1b[D", 13),
    ("]", "[", 52),
    ("\x1b[6~", "\x1b[5~", 52),
    ("}", "\{", 261),
  )
  var player = Player.new(1)
  start = player.state.afternoon.issue
  expect player.press(forward).contains(calendar.long_date(start + weeks))
  expect player.press(back).contains(calendar.long_date(start))
  expect player.state.afternoon.time_left == 4h - 2s * weeks
}

test "winding shows the masthead and a season's headlines" {
  var player = Player.new(1)
  screen = player.press("]")
  expect screen.contains("T h e") and screen.contains("1:01 pm · 3 h 59 min left")
  for offset in -6..=6 {
    issue = player.state.afternoon.issue + offset
    headline = front_page.headline(player.state.reel.town, issue).text
    expect screen.contains(
      if offset == 0 { headline } else { "{calendar.short_date(issue)}   {headline}" }
    )
  }
}

test "small print is shown only after zooming in, at five minutes a page" {
  var player = Player.new(1)
  expect not player.look().contains(" since 19")
  expect player.press("a").contains(" since 19") and player.press("a").contains("1:05 pm")
  expect player.press("t").contains("1:10 pm")
  expect player.press("z").contains("T h e") and player.look().contains("1:10 pm")
}

test "the patron answers each paragraph that she's shown" {
  var player = Player.new(1)
  _ = player.press("t")
  notices = player.state.afternoon.notices(player.state.reel.town)
  filler = notices.find_where(notice => notice is :filler(_, _)) else panic("there's no filler")
  screen = player.press("\x1b[C".repeat(filler) + "\r")
  expect screen.contains("what has it to do with the bakery?") and screen.contains("1:07 pm")
}

// Returns the film and both pages, without the clock or the patron.
fn Player.read_issue(edit self) -> List<Text> {
  ["a", "t", "z"].map(key => @press(key).lines()[1..19].join("\n"))
}

test "an issue reads the same on a second visit" {
  var player = Player.new(u32(each(1..4)))
  first_visit = player.read_issue()
  _ = player.press("}a\rt\x1b[C\rz]a\x1b[Bz[\{")
  expect player.read_issue() == first_visit
}

// Joins the screen's lines, so that a test can look for a sentence that was wrapped.
pub fn prose(screen: Str) -> Text { screen.replace("┃", "").words().list().join(" ") }

test "the first patron asks about her great-uncle's bakery" {
  var player = Player.at_the_desk(1)
  :sighting(question) = copy player.state.case().question else panic("it isn't a sighting")
  screen = prose(player.look())
  expect screen.contains("My great-uncle, {question.firm.owner()}, kept the bakery")
  expect screen.contains("{question.address}, {calendar.month_and_year(question.last_seen)}")
}

pub fn issue_of(date: Str) -> calendar.Issue {
  var issue: calendar.Issue = 0
  while calendar.long_date(issue) != date { issue += 1 }
  issue
}

pub fn keys_for(action: afternoon.Action) -> Text {
  match action {
    :wind(weeks) if weeks < 0 => "[".repeat(-weeks / 52) + "\x1b[A".repeat(-weeks % 52)
    :wind(weeks) => "]".repeat(weeks / 52) + "\x1b[B".repeat(weeks % 52)
    :zoom_in(page) => if page is :town_notes { "t" } else { "a" }
    :zoom_out => "z"
    :show(index) => "\x1b[C".repeat(index) + "\r"
  }
}

test "all four trails can be followed at the keyboard" {
  var player = Player.at_the_desk(u32(each(1..3)))
  for _ in 0..4 {
    keys = player.state.case().trail.map(action => keys_for(action)).join("")
    expect player.press(" " + keys).contains("to spare")
    _ = player.press(" ")
  }

  expect player.look().contains("You answered 4 of 4. The trustees")
  _ = player.press(" ")
  expect player.session.has_quit()
}

test "along a trail, the screen has the right issue, the right page and all of the patron's advice" {
  var player = Player.new(u32(each(1, 2, 106))), heard = 0
  for action in copy player.state.case().trail {
    screen = prose(player.press(keys_for(action)))
    played = player.state.afternoon
    if played.outcome != :searching { break }

    date = calendar.long_date(played.issue)
    expect screen.contains(
      if played.page is some(page) { "{date} {page.title}, " } else { "Friday, {date}" }
    )
    if played.clues.last() is some(clue) {
      expect screen.contains("“{calendar.long_date(clue.issue)}. {patrons.deduction(clue)}”")
      heard = played.clues.size
    }
  }

  expect heard >= 4
}

test "the gauge and the notebook close in on the answer, and never leave it out" {
  var player = Player.new(u32(each(1, 2, 106)))
  shop = player.state.case().question.shop_in(player.state.reel.town)
  closed = shop.closed
  :sighting(seen) = copy player.state.case().question else panic("it isn't a sighting")
  for action in copy player.state.case().trail {
    screen = player.press(keys_for(action))
    if player.state.screen != :reader { break }

    known = copy player.state.afternoon.findings
    line = screen.lines().first_where(line => line.contains("█")) else panic("there's no gauge")
    gauge = line.char_list()
    expect gauge.size == 80 and gauge[80 * closed / 2087] is '━' | '█'
    expect gauge.count(mark => mark == '━') <= 80 * known.issues_left() / 2087 + 2

    span = "Closed {calendar.long_date(known.earliest)} to {calendar.long_date(known.latest)}"
    was_at = "Was at {shop.first_address}, in {calendar.month_and_year(seen.last_seen)}"
    moved_to = if known.last_address is none { "?" } else { shop.last_stay().address.text() }
    expect prose(player.press("n")).contains("{was_at} Moved to {moved_to} {span}")
    _ = player.press(" ")
  }

  expect player.look().contains("to spare") and player.look().contains(calendar.long_date(closed))
}

test "at closing time the answer is given, and the next patron gets a new afternoon" {
  var player = Player.new(1)
  expect player.press("at".repeat(24)).contains("5:00 pm")
  screen = prose(player.press("a"))
  expect screen.contains("The library is closing") and screen.contains("One way to find it")
  screen_after = player.press(" ")
  expect screen_after.contains("Miss Okafor") and screen_after.contains("2:00 pm")
}

test "the notebook keeps the clues, and costs no time" {
  var player = Player.new(1)
  actions = copy player.state.case().trail
  answer = actions.find_last_where(action => action is :show(_)) else panic("nothing is shown")
  _ = player.press(actions[..answer].map(action => keys_for(action)).join(""))
  before = copy player.state.afternoon
  expect before.clues.size >= 4

  screen = player.press("n")
  for clue in before.clues { expect screen.contains(calendar.short_date(clue.issue)) }
  expect player.press(" ?").contains("Which way?")
  expect player.press(" ").contains("Town Notes") and player.state.afternoon == before
}

test "quitting asks first" {
  var player = Player.new(1)
  expect player.press("q").contains("This is reel 1.")
  expect player.press("an").contains("1:00 pm") and not player.session.has_quit()
  _ = player.press("qy")
  expect player.session.has_quit()
}

test "any keys work on a terminal of any size" (
  number: u32,
  columns: u8,
  rows: u8,
  choices: List<u8>,
) {
  var player = Player.at_the_desk(number, (columns, rows))
  _ = player.press(" ")
  for choice in choices.first_items(60) {
    events = player.session.active_events()
    player.session.send_event(events[choice % events.size])
    expect player.look().lines().size <= rows
    if player.session.has_quit() { return }
  }
}

test "the film shows both ends of the reel" {
  var player = Player.new(1)
  expect player.press("\{".repeat(9)).contains("START OF REEL")
  expect player.press("}".repeat(9)).contains("END OF REEL")
}

test "a year can be wound straight from the advertisements" {
  var player = Player.new(1)
  start = player.state.afternoon.issue
  expect player.press("a]").contains("Friday, {calendar.long_date(start + 52)}")
}

test "apart from the arrows and Enter, the help's keys do the same on the film and on either page" {
  (key, action): (Str, afternoon.Action) = each(
    ("[", :wind(-52)),
    ("]", :wind(52)),
    ("\{", :wind(-261)),
    ("}", :wind(261)),
    ("a", :zoom_in(:advertisements)),
    ("t", :zoom_in(:town_notes)),
    ("z", :zoom_out),
  )
  var player = Player.new(1)
  _ = player.press("}" + each("", "a", "t"))
  var expected = copy player.state.afternoon
  expected.act(player.state.reel.town, action)

  expect player.press("n").contains("Moved to") and player.press(" ?").contains("Which way?")
  _ = player.press(" " + key)
  expect player.state.afternoon == expected
}

test "on a page, the keys that choose a paragraph never wind, even past the last one" {
  var player = Player.new(1)
  _ = player.press(each("a", "t"))
  before = copy player.state.afternoon
  _ = player.press("\x1b[{each("A", "B", "C", "D", "5~", "6~")}".repeat(20))
  expect player.state.afternoon == before
}

test "the patron isn't cut short on a terminal of 60 columns" {
  var player = Player.at_the_desk(1, (60, 24))
  expect prose(player.press(" ")).contains("Do show me whatever you find.”")
}

test "along a trail, all that the patron says is on the screen, at any width from 40 up" {
  var player = Player.at_the_desk(u32(each(1, 2)), (each(40, 50, 60, 70, 120), 24))
  _ = player.press(" ")
  for action in copy player.state.case().trail {
    expect prose(player.look()).contains("“{player.state.remark}”")
    _ = player.press(keys_for(action))
  }

  expect player.state.afternoon.outcome == :answered
}

// Returns the words in the marker's column, from the marker down.
pub fn marked_words(screen: Str) -> Text {
  lines = screen.lines().map(line => line.pad_end(80).char_list())
  top = lines.find_where(line => line.has('▶')) else panic("nothing is marked")
  left = if lines[top][..40].has('▶') { 0 } else { 40 }
  prose(
    lines[top..].map(line => line[left..left + 40].map(letter => "{letter}").join("")).join(" ")
  )
}

test "each paragraph can be read in full, and Enter shows the one that's marked" {
  var player = Player.new(u32(each(1..4)))
  town = copy player.state.reel.town
  shop = player.state.case().question.shop_in(town)
  page = each(Page.all)
  _ = player.press(
    keys_for(:wind(shop.closed - player.state.afternoon.issue)) + keys_for(:zoom_in(page))
  )

  for notice in paper.read(town, shop.closed, page) {
    Paragraph { heading, body } = wording.paragraph(notice, shop.closed)
    expect marked_words(player.look()).starts_with(prose("▶ {heading.upper_ascii()} {body}"))

    is_answer = notice == :about(shop.firm, :farewell(shop.fate))
    expect player.press("\r\x1b[C").contains("to spare") == is_answer
    if is_answer { break }
  }

  expect (player.state.screen == :verdict) == (page == :town_notes)
}

test "a player who finds nothing is told each shop's own story, and gets no credit" {
  var player = Player.at_the_desk(1)
  for _ in 0..4 {
    screen = prose(player.press(" " + "at".repeat(25)))
    shop = player.state.case().question.shop_in(player.state.reel.town)
    expect screen.contains(
      "{calendar.long_date(shop.closed)} {stories.of(shop.firm, shop.fate).farewell}"
    )
    _ = player.press(" ")
  }

  expect player.look().contains("You answered 0 of 4") and player.look().count("not found") == 4
}

pub fn Player.on_thursday(take reel: Reel, size: (Int, Int) = (80, 24)) -> Player {
  Player.meeting(:calloway, reel, size)
}

fn use_up_the_time(edit state: App) {
  while state.screen != :verdict {
    state.act(:zoom_out)
    state.act(:zoom_in(:town_notes))
  }
}

// Begins at this patron's question, having lost the afternoons before hers.
pub fn Player.meeting(patron: Patron, take reel: Reel, size: (Int, Int) = (80, 24)) -> Player {
  var state = App.new(reel)
  while state.patron() != patron {
    use_up_the_time(edit state)
    state.go_on()
  }

  Player { state, session: ui.Session.new(size) }
}

// Begins at the reader, on reel 1.
pub fn helping(patron: Patron) -> Player {
  var player = Player.meeting(patron, Reel.new(1))
  _ = player.press(" ")
  player
}

pub fn Player.notebook(edit self) -> Text {
  screen = prose(@press("n"))
  _ = @press(" ")
  screen
}

// Winds in one go, so that no other headline comes into view, and returns the screen.
pub fn Player.wind_to(edit self, date: Str) -> Text {
  @state.act(:wind(issue_of(date) - @state.afternoon.issue))
  prose(@press(""))
}

// Goes by the page's own numbering, from 1, and returns the screen.
pub fn Player.show_paragraph(edit self, date: Str, page: Page, number: Size) -> Text {
  _ = @wind_to(date)
  prose(@press(keys_for(:zoom_in(page)) + keys_for(:show(number - 1))))
}

test "the help explains dating and naming, and on Thursday that needs no scrolling" {
  var monday = Player.new(1), thursday = Player.on_thursday(Reel.new(1))
  expect monday.press("?").contains("Thinking is free.")
  for screen in [monday.press("\x1b[B".repeat(20)), thursday.press(" ?")] {
    expect prose(screen).contains("Dating it Bring the opening's headline into view.")
    expect prose(screen).contains("anniversary that counts back to its week or earlier.")
  }
}

test "a win with no clues has no list of them" {
  var player = Player.on_thursday(Reel.new(1))
  town = copy player.state.reel.town
  shop = player.state.case().question.shop_in(town)
  index = paper.read(town, shop.closed, :town_notes).find(:about(shop.firm, :farewell(shop.fate)))
    else panic("it isn't reported")
  player.state.act(:wind(shop.closed - 1044))  // in one go, so as not to stop at the opening
  screen = player.press(" t{keys_for(:show(index))}")
  expect screen.contains("to spare") and not screen.contains("How you found it")
}

test "wherever a player leaves the trail, to win or to lose, the list ends with the one answer" {
  (reel, patron, wins) = (Reel.new(u32(each(1..4))), each(Patron.all), each(true, false))
  var player = Player.meeting(patron, reel, (100, 60))
  shop = player.state.case().question.shop_in(reel.town)
  answer = paper.read(reel.town, shop.closed, :town_notes)
      .find(:about(shop.firm, :farewell(shop.fate)))
    else panic("it isn't reported")

  for action in copy player.state.case().trail {
    var leaver = copy player
    if wins {
      leaver.state.act(:wind(shop.closed - leaver.state.afternoon.issue))
      leaver.state.act(:zoom_in(:town_notes))
      leaver.state.act(:show(answer))
    } else {
      use_up_the_time(edit leaver.state)
    }

    screen = prose(leaver.look())
    if wins and leaver.state.afternoon.findings.date() is none {
      expect screen.contains("to spare") and not screen.contains("How you found it")
    } else {
      expect screen.contains(if wins { "How you found it" } else { "One way to find it" })
      expect screen.contains(prose("{calendar.short_date(shop.closed)} The answer itself. Space"))
      expect screen.count("The answer itself.") == 1
    }

    player.state.act(action)
  }
}

test "f's message outlasts the film's motion, a wait and a narrower window" {
  var player = Player.new(1)
  keys = keys_for(:wind(issue_of("October 7, 1938") - player.state.afternoon.issue))
  expect player.press(keys + "af").contains("No mention on this page")
  player.session.advance(1h)
  player.session.resize((40, 24))
  screen = prose(player.look())
  expect screen.contains("No mention on this page") and screen.contains("“{player.state.remark}”")
}
