import ./calendar
import ./front_page
import ./reel { Reel }

// Runs the view with no terminal.
type Player { state: App, session: ui.Session }

fn Player.new(number: u32, size: (Int, Int) = (80, 24)) -> Player {
  Player { state: App.new(Reel.new(number)), session: ui.Session.new(size) }
}

fn Player.look(edit self) -> Text {
  @session.render((edit provider) => with ui.View = edit provider { show(edit @state) }).text()
}

// Returns the screen once the film has stopped.
fn Player.press(edit self, keys: Str) -> Text {
  @session.send_keys(keys, uses_alt: false)
  var screen = @look()
  while @state.is_film_moving() {
    @session.advance(film_tick)
    screen = @look()
  }

  screen
}

test "each key winds its distance, and its opposite winds back" {
  (forward, back, weeks) = each(
    ("\x1b[B", "\x1b[A", 1),
    ("\x1b[C", "\x1b[D", 13),
    ("]", "[", 52),
    ("\x1b[6~", "\x1b[5~", 52),
    ("}", "\{", 261),
  )
  var player = Player.new(1)
  start = player.state.afternoon.issue
  expect player.press(forward).contains(calendar.long_date(start + weeks))
  expect player.press(back).contains(calendar.long_date(start))
  expect player.state.afternoon.time_left == 4h - 2s * weeks
}

test "winding shows the masthead and a season's headlines" {
  var player = Player.new(1)
  screen = player.press("]")
  expect screen.contains("T h e") and screen.contains("1:01 pm · 3 h 59 min left")
  for offset in -6..=6 {
    expect screen.contains(
      front_page.headline(player.state.reel.town, player.state.afternoon.issue + offset).text
    )
  }
}

test "small print is shown only after zooming in, at five minutes a page" {
  var player = Player.new(1)
  expect not player.look().contains(" since 19")
  expect player.press("a").contains(" since 19") and player.press("a").contains("1:05 pm")
  expect player.press("t").contains("1:10 pm")
  expect player.press("z").contains("T h e") and player.look().contains("1:10 pm")
}

test "the patron answers each paragraph that she's shown" {
  var player = Player.new(1)
  _ = player.press("t")
  notices = player.state.afternoon.notices(player.state.reel.town)
  filler = notices.find_where(notice => notice is :filler(_, _)) else panic("there's no filler")
  screen = player.press("\x1b[C".repeat(filler) + "\r")
  expect screen.contains("what has it to do with the bakery?") and screen.contains("1:07 pm")
}

// Returns the film and both pages, without the clock or the patron.
fn Player.read_issue(edit self) -> List<Text> {
  ["a", "t", "z"].map(key => @press(key).lines()[1..19].join("\n"))
}

test "an issue reads the same on a second visit" {
  var player = Player.new(u32(each(1..4)))
  first_visit = player.read_issue()
  _ = player.press("}a\rt\x1b[C\rz]a\x1b[Bz[\{")
  expect player.read_issue() == first_visit
}
