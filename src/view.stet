// What the screen shows, and what each key does.
import extra/term_ui as ui
import extra/tui { Key, Run }
import ./afternoon { Distance, screenful }
import ./app { App }
import ./clock
import ./film
import ./styles

const widest = 100
const film_tick = 30ms
const nearly_closing = 30m

// The keys that wind back and forward, and by how many weeks.
const winding_keys: List<(Key, Key, Distance)> = [
  (:up, :down, 1),
  (:left, :right, screenful),
  (:char('['), :char(']'), 52),
  (:page_up, :page_down, 52),
  (:char('{'), :char('}'), 261),
]

// This runs again after every key or timer, so it changes the state only inside a handler.
pub fn show(edit state: App) {
  ui.with_size(
    (columns, _) => ui.column(height: :fill, padding: (max(columns - widest, 0) / 2, 0), () => {
      title_bar(state)
      reader(edit state)
    })
  )

  if ui.is_pressed(:char('q')) { ui.quit() }
}

fn title_bar(state: App) {
  left = state.afternoon.time_left
  ui.row(style: styles.bar, () => {
    ui.label(
      " What became of {state.case().question.firm.name()}?",
      style: styles.bar,
      width: :fill,
    )
    ui.label(
      " {clock.time_of_day(left)} · {clock.length(left)} left ",
      style: if left < nearly_closing { styles.urgent_bar } else { styles.bar },
    )
  })
}

fn key_line(keys: [(Str, Str)]) {
  var runs = List<Run>()
  for (key, meaning) in keys {
    runs.push(Run { text: " {key}", style: styles.accent })
    runs.push(Run { text: " {meaning} ", style: styles.muted })
  }

  ui.styled_text(runs, wraps: false)
}

fn reader(edit state: App) {
  ui.canvas((edit frame) => film.draw_strip(edit frame, state.reel.town, state.shown_issue))
  ui.canvas(
    height: :fixed(2),
    (edit frame) => film.draw_gauge(edit frame, state.shown_issue, state.afternoon.findings),
  )
  key_line([("↑↓", "week"), ("←→", "season"), ("[]", "year"), ("q", "quit")])

  for (back, forward, weeks) in winding_keys {
    if ui.is_pressed(back) { state.act(:wind(-weeks)) }
    if ui.is_pressed(forward) { state.act(:wind(weeks)) }
  }

  if state.is_film_moving() and ui.every("film", film_tick) { state.move_film() }
}
