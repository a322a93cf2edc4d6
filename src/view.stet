// What the screen shows, and what each key does.
import extra/term_ui as ui
import extra/tui { Key, Run, Style }
import ./afternoon { Distance, screenful }
import ./app { App, Miss, Screen }
import ./calendar
import ./cards
import ./clock
import ./film
import ./front_page
import ./paper { Page }
import ./remarks
import ./styles
import ./wording { Paragraph }

pub const theme = ui.Theme {
  selection: styles.selected_print,
  inactive_selection: styles.selected_print,
}

const widest = 100
pub const film_tick = 30ms
const nearly_closing = 30m

// The keys that wind back and forward, and by how many weeks.
type Winder = (Key, Key, Distance)

const brackets: List<Winder> = [(:char('['), :char(']'), 52), (:char('{'), :char('}'), 261)]

// On an open page, these choose a paragraph instead.
const arrows: List<Winder> = [
  (:up, :down, 1),
  (:left, :right, screenful),
  (:page_up, :page_down, 52),
]

// This runs again after every key or timer, so it changes the state only inside a handler.
pub fn show(edit state: App) {
  // This sees every key first, even one that nothing handles, and then passes it on.
  ui.intercept_keys(_ => {
    state.forget_miss()
    false
  })

  ui.with_size(
    (columns, _) => ui.column(height: :fill, padding: (max(columns - widest, 0) / 2, 0), () => {
      top_line(state)
      match state.screen {
        :film => film_screen(edit state)
        :request => card(state.screen, "thread the reel", () => cards.request(state))
        :notebook => card(state.screen, "back", () => cards.notebook(state))
        :help => card(state.screen, "back", () => cards.help(state))
        :verdict => card(state.screen, "go on", () => cards.verdict(state))
        :summary => card(state.screen, "go home", () => cards.summary(state))
      }
    })
  )

  if state.screen != :film and ui.is_pressed(:char(' ')) {
    if state.screen == :summary { ui.quit() } else { state.go_on() }
  }

  if state.screen is :notebook | :help and ui.is_pressed(:escape) { state.go_on() }
  if state.is_film_moving() and ui.every("film", film_tick) { state.move_film() }
  if ui.is_pressed(:char('q')) { state.is_confirming_quit = true }
  if state.is_confirming_quit { quit_dialog(edit state) }
}

// q is next to a, and nothing is saved.
fn quit_dialog(edit state: App) {
  ui.dialog("quit", "Leave the library?", () => {
    ui.label(" This is reel {state.reel.number}.")
    ui.label(" Your place on it won't be kept.")
    key_line([("y", "leave"), ("n", "stay")])
    if ui.is_pressed(:char('y')) { ui.quit() }
    if ui.is_pressed(:char('n')) or ui.is_pressed(:escape) { state.is_confirming_quit = false }
  })
}

fn top_line(state: App) {
  left = state.afternoon.time_left
  ui.row(() => {
    ui.label(" What became of {remarks.subject(state.afternoon.findings)}?", width: :fill)
    ui.label(
      " {clock.time_of_day(left)} · {clock.length(left)} left ",
      style: if left < nearly_closing { styles.urgent } else { Style {} },
    )
  })
}

fn key_line(keys: [(Str, Str)]) {
  var runs = List<Run>()
  for (key, meaning) in keys {
    runs.push(Run { text: " {key}", style: styles.accent })
    runs.push(Run { text: " {meaning} ", style: styles.muted })
  }

  ui.styled_text(runs, wraps: false)
}

// A screen of text, which scrolls if it's too long for the terminal.
fn card(screen: Screen, next: Str, content: fn()) {
  ui.scroll(screen.name, () => ui.column(gap: 1, padding: (2, 1), content))
  key_line([("Space", next), ("↑↓", "scroll"), ("q", "quit")])
}

fn film_screen(edit state: App) {
  if state.afternoon.page is some(page) {
    open_page(edit state, page)
  } else {
    moving_film(edit state)
  }

  wind_on(edit state, brackets)
  if ui.is_pressed(:char('a')) { state.act(:zoom_in(:advertisements)) }
  if ui.is_pressed(:char('t')) { state.act(:zoom_in(:town_notes)) }
  if ui.is_pressed(:char('n')) { state.open_notebook() }
  if ui.is_pressed(:char('?')) { state.open_help() }
}

fn moving_film(edit state: App) {
  ui.canvas((edit frame) => film.draw_strip(edit frame, state.reel.town, state.shown_issue))
  desk(state)
  key_line([
    ("↑↓", "week"),
    ("←→", "season"),
    ("[]", "year"),
    ("a", "ads"),
    ("t", "town notes"),
    ("n", "notebook"),
    ("?", "help"),
    ("q", "quit"),
  ])

  wind_on(edit state, arrows)
}

fn wind_on(edit state: App, keys: [Winder]) {
  for (back, forward, weeks) in keys {
    if ui.is_pressed(back) { state.act(:wind(-weeks)) }
    if ui.is_pressed(forward) { state.act(:wind(weeks)) }
  }
}

fn open_page(edit state: App, page: Page) {
  issue = state.afternoon.issue
  paragraphs =
    state.afternoon.notices(state.reel.town).map(notice => wording.paragraph(notice, issue))

  ui.column(height: :fill, padding: (1, 0), style: styles.newsprint, () => {
    ui.row(() => {
      ui.label(
        "{front_page.title(state.reel.town)}, {calendar.long_date(issue)}",
        style: styles.bold_print,
        width: :fill,
      )
      ui.label("{page.title}, {state.selected + 1} of {paragraphs.size}", style: styles.bold_print)
    })

    page_rule(state.miss)
    state.selected = ui.grid(
      page.title,
      paragraphs.size,
      state.selected,
      2,
      gap: 2,
      tile: index => paragraph_tile(paragraphs[index], index == state.selected),
    )
  })

  desk(state)
  other_page = if page is :town_notes { ("a", "ads") } else { ("t", "town notes") }
  key_line([
    ("↑↓←→", "choose"),
    ("f", "find"),
    ("Enter", "show"),
    ("z", "zoom out"),
    other_page,
    ("n", "notebook"),
    ("?", "help"),
  ])

  if ui.is_pressed(:char('f')) { state.find_shop() }
  if ui.is_pressed(:enter) { state.act(:show(state.selected)) }
  if ui.is_pressed(:char('z')) or ui.is_pressed(:escape) { state.act(:zoom_out) }
}

// A miss is written over the line below the page's title, where it moves and hides nothing else.
fn page_rule(miss: Miss?) {
  ui.canvas(height: :fixed(1), (edit frame) => {
    frame.put(0, 0, "═".repeat(frame.columns), styles.newsprint)
    if miss is some(reason) {
      film.put_centered(edit frame, 0, " {reason.message} ", styles.selected_print)
    }
  })
}

fn paragraph_tile(paragraph: Paragraph, is_selected: Bool) {
  style = if is_selected { styles.selected_print } else { styles.newsprint }
  marker = if is_selected { "▶ " } else { "" }  // for a terminal with no colors
  ui.label(marker + paragraph.heading.upper_ascii(), style: Style { ..style, bold: true })
  ui.text(paragraph.body, style: style)
  ui.label("")
}

// The gauge and the patron stay below the film, whether or not it's zoomed in.
fn desk(state: App) {
  ui.canvas(
    height: :fixed(2),
    (edit frame) => film.draw_gauge(edit frame, state.shown_issue, state.afternoon.findings),
  )
  ui.row(padding: (1, 0), () => {
    // She gets at least two rows, so that the film doesn't jump when she has little to say.
    ui.column(width: :fixed(0), height: :fixed(2), () => {})
    ui.styled_text(
      [
        Run { text: "{state.patron().title}: ", style: styles.accent },
        Run { text: "“{state.remark}”" },
      ],
      width: :fill,
    )
  })
}
