// Plays the game at the keyboard with no terminal, for the other tests.
import extra/term_ui as ui
import extra/tui { Frame }
import ./afternoon { Action }
import ./app { App }
import ./calendar { Issue }
import ./paper { Page }
import ./patrons { Patron }
import ./reel { Reel }
import ./view
import ./wording

pub const up = "\x1b[A"
pub const down = "\x1b[B"
pub const right = "\x1b[C"
pub const left = "\x1b[D"
pub const escape = "\x1b"

pub type Player { pub state: App, pub session: ui.Session }

// Begins at this patron's request.
pub fn Player.at_request(patron: Patron, reel: u32 = 1, size: (Int, Int) = (80, 24)) -> Player {
  var player = Player { state: App.new(Reel.new(reel)), session: ui.Session.new(size) }
  while player.state.patron() != patron {
    _ = player.press(" ")
    _ = player.lose()
    _ = player.press(" ")
  }

  player
}

// Begins at the film, having heard her request.
pub fn Player.at_film(patron: Patron, reel: u32 = 1, size: (Int, Int) = (80, 24)) -> Player {
  var player = Player.at_request(patron, reel, size)
  _ = player.press(" ")
  player
}

pub fn Player.frame(edit self) -> Frame {
  @session.render((edit provider) => with ui.View = edit provider { view.show(edit @state) })
}

pub fn Player.look(edit self) -> Text { @frame().text() }

// Returns the screen once the film has stopped.
pub fn Player.press(edit self, keys: Str) -> Text {
  @session.send_keys(keys, uses_alt: false)
  var screen = @look()
  while @state.is_film_moving() {
    @session.advance(view.film_tick)
    screen = @look()
  }

  screen
}

// A paragraph's keys are those for a page that has just been opened.
pub fn keys_for(action: Action) -> Text {
  match action {
    :wind(weeks) if weeks < 0 => "[".repeat(-weeks / 52) + up.repeat(-weeks % 52)
    :wind(weeks) => "]".repeat(weeks / 52) + down.repeat(weeks % 52)
    :zoom_in(page) => if page is :town_notes { "t" } else { "a" }
    :zoom_out => "z"
    :show(index) => right.repeat(index) + "\r"
  }
}

// Takes each action by its keys, and returns the screen.
pub fn Player.play(edit self, actions: [Action]) -> Text {
  @press(actions.map(action => keys_for(action)).join(""))
}

// Runs out of time at the film, and returns the verdict. Drawing is slow, so only the last page is
// asked for by a key, and the film isn't waited for.
pub fn Player.lose(edit self) -> Text {
  while @state.afternoon.time_left >= afternoon.time_to_read {
    @state.act(:zoom_out)
    @state.act(:zoom_in(:town_notes))
  }

  @session.send_keys(if @state.afternoon.page == Page.advertisements { "t" } else { "a" })
  @look()
}

pub fn issue_of(date: Str) -> Issue {
  var issue: Issue = 0
  while calendar.long_date(issue) != date { issue += 1 }
  issue
}

// Zooms out, winds straight to that date, and returns the screen as prose.
pub fn Player.wind_to(edit self, date: Str) -> Text {
  prose(@play([:zoom_out, :wind(issue_of(date) - @state.afternoon.issue)]))
}

pub fn Player.open(edit self, date: Str, page: Page) {
  _ = @wind_to(date)
  _ = @play([:zoom_in(page)])
}

// Shows her a paragraph by the page's own numbering, from 1, and returns the screen as prose.
pub fn Player.show_paragraph(edit self, date: Str, page: Page, number: Size) -> Text {
  @open(date, page)
  prose(@play([:show(number - 1)]))
}

// Does the same for the paragraph that has these words, on whichever page it is.
pub fn Player.show_words(edit self, date: Str, words: Str) -> Text {
  issue = issue_of(date)
  for page in Page.all {
    paragraphs =
      paper.read(@state.reel.town, issue, page).map(notice => wording.paragraph(notice, issue))
    if paragraphs.find_where(one => "{one.heading}: {one.body}".contains(words)) is some(index) {
      return @show_paragraph(date, page, index + 1)
    }
  }

  panic("that issue has no such paragraph")
}

// Returns the notebook as prose, and closes it again.
pub fn Player.notebook(edit self) -> Text {
  screen = prose(@press("n"))
  _ = @press(" ")
  screen
}

// Joins the screen's lines, so that a test can look for a sentence that was wrapped.
pub fn prose(screen: Str) -> Text { screen.replace("┃", "").words().list().join(" ") }

// Returns the words in the marker's column, from the marker down.
pub fn marked_words(screen: Str) -> Text {
  lines = screen.lines().map(line => line.pad_end(80).char_list())
  top = lines.find_where(line => line.has('▶')) else panic("nothing is marked")
  start = if lines[top][..40].has('▶') { 0 } else { 40 }
  prose(
    lines[top..].map(line => line[start..start + 40].map(letter => "{letter}").join("")).join(" ")
  )
}
