// Draws the strip of film, and the gauge that shows where it is on the reel.
import random
import extra/tui { Frame, Style }
import ./afternoon { headlines_in_view }
import ./calendar { Issue, last_issue }
import ./findings { Findings }
import ./front_page
import ./styles
import ./town { Town }

const edge_width = 4
const tallest_front_page = 15

// The issue's front page is lit in the middle, with a line for each of its neighbors.
pub fn draw_strip(edit frame: Frame, town: Town, issue: Issue) uses nothing {
  page_rows = (frame.rows - 2 * headlines_in_view).clamp(3, tallest_front_page)
  top = max(frame.rows - page_rows, 0) / 2

  for row in 0..frame.rows { frame.put(0, row, " ".repeat(frame.columns), styles.film) }

  for distance in 1..=headlines_in_view {
    draw_neighbor(edit frame, top - distance, town, issue - distance)
    draw_neighbor(edit frame, top + page_rows - 1 + distance, town, issue + distance)
  }

  frame.put_frame(
    edge_width,
    top,
    lit_page(town, issue, max(frame.columns - 2 * edge_width, 0), page_rows),
  )

  for row in issue % 2..frame.rows by 2 {
    frame.put(1, row, "■", styles.film_edge)
    frame.put(frame.columns - 2, row, "■", styles.film_edge)
  }
}

fn draw_neighbor(edit frame: Frame, row: Int, town: Town, week: Int) {
  if week == -1 {
    put_centered(edit frame, row, "· START OF REEL ·", styles.film_edge)
  }

  if week == last_issue + 1 {
    put_centered(edit frame, row, "· END OF REEL ·", styles.film_edge)
  }

  issue = Issue.of(week) else return

  headline = front_page.headline(town, issue)
  left = max(frame.columns / 2 - 30, edge_width)
  frame.put(left, row, "{calendar.short_date(issue)}   ", styles.film_edge)
  frame.append(
    headline.text,
    if headline.is_about_landmark() { styles.landmark } else { styles.film },
  )
}

fn lit_page(town: Town, issue: Issue, columns: Size, rows: Size) -> Frame {
  var page = Frame.new((columns, rows))
  for row in 0..rows { page.put(0, row, " ".repeat(columns), styles.newsprint) }

  masthead = front_page.title(town).char_list().map(letter => "{letter}").join(" ")
  put_centered(edit page, 0, masthead, styles.bold_print)
  page.put(0, 1, "═".repeat(columns), styles.newsprint)
  put_centered(
    edit page,
    1,
    " {front_page.volume(issue)} ═══ Friday, {calendar.long_date(issue)} ",
    styles.newsprint,
  )
  put_centered(edit page, 2, front_page.headline(town, issue).text, styles.bold_print)

  // The small print is a blur until the player zooms in.
  var rng = random.new(issue)
  for row in 3..rows {
    for column in 1..columns - 1 {
      if 1 <= column % 18 <= 16 and rng.chance(0.82) {
        page.put(column, row, "≡", styles.faint_print)
      }
    }
  }

  page
}

pub fn put_centered(edit frame: Frame, row: Int, text: Str, style: Style) {
  frame.put((frame.columns - tui.display_width(text)) / 2, row, text, style)
}

// The thick part of the gauge is where the answer can still be.
pub fn draw_gauge(edit frame: Frame, issue: Issue, findings: Findings) {
  frame.put(0, 0, "─".repeat(frame.columns), styles.muted)
  for column in gauge_column(frame.columns, findings.earliest)..=gauge_column(
    frame.columns, findings.latest,
  ) {
    frame.put(column, 0, "━", styles.accent)
  }

  frame.put(gauge_column(frame.columns, issue), 0, "█", Style {})
  for year in calendar.first_year..=calendar.last_year by 5 {
    frame.put(gauge_column(frame.columns, calendar.first_week_of(year)), 1, "└{year}", styles.muted)
  }
}

fn gauge_column(columns: Size, issue: Issue) -> Int { issue * columns / (last_issue + 1) }
