// The screens that are only text.
import extra/term_ui as ui
import ./afternoon { Clue }
import ./app { App }
import ./calendar { long_date, short_date }
import ./clock
import ./front_page
import ./remarks
import ./stories
import ./styles
import ./town { Firm, Shop }
import ./trail

fn heading(text: Str) { ui.text(text, style: styles.accent) }

pub fn request(state: App) {
  patron = state.patron()
  heading("{patron.day}, at the reference desk. {patron.title} has a question.")
  for speech in remarks.request(state.case().question) { ui.text("“{speech}”") }
  ui.text(
    "You have {front_page.title(state.reel.town)} for {calendar.first_year} to {calendar.last_year}, on one reel with no index. One paragraph in its Town Notes has the answer. Show it to her before the library closes at five."
  )
  prices()
}

fn prices() {
  ui.text(
    "Winding takes about a minute a year. Zooming in on a page takes {clock.length(afternoon.time_to_read)}, and asking what she makes of a paragraph takes {clock.length(afternoon.time_to_show)}. Thinking is free.",
    style: styles.muted,
  )
}

pub fn notebook(state: App) {
  known = state.afternoon.findings
  ui.column(() => {
    match known.question {
      :sighting(seen, _) => {
        heading(shop_and_owner(seen.firm))
        entry("Was at", "{seen.address}, in {calendar.month_and_year(seen.week)}")
      }
      :photograph(photograph) => {
        heading("The photograph")
        entry("On the back", "“{remarks.caption(photograph)}”")
        entry("Date", known.date().map(issue => long_date(issue)) else "?")
        entry("Name", known.firm().map(firm => shop_and_owner(firm)) else "?")
      }
    }

    entry("Moved to", known.last_address.map(address => address.text()) else "?")
    entry(
      "Closed",
      "{long_date(known.earliest)} to {long_date(known.latest)} ({known.issues_left().with_noun("issue", "issues")})",
    )
  })

  if state.afternoon.clues.is_empty() {
    ui.text("Clues that you show her are written down here.", style: styles.muted)
  } else {
    clue_list("Clues", state.afternoon.clues)
  }
}

fn shop_and_owner(firm: Firm) -> Text { "{firm.name()}, kept by {firm.owner()}" }

// It's all too long for 24 rows, so the part about the photograph comes last until it's needed.
pub fn help(state: App) {
  has_photograph = state.case().question is :photograph(_)
  help_with_keys()
  if has_photograph { help_with_photograph() }
  help_with_directions()
  prices()
  if not has_photograph { help_with_photograph() }
}

fn help_with_keys() {
  ui.column(() => {
    heading("Keys")
    entry("↑ ↓  ← →", "Wind a week, or a season. On a page, choose a paragraph.")
    entry("[ ]  \{ }", "Wind a year, or five years.")
    entry("a  t  z", "Zoom in on the advertisements or the town notes, or zoom out.")
    entry("f", "Mark the page's next mention of her shop, once it's named.")
    entry("Enter", "Show her the paragraph. The answer wins, and takes no time.")
    entry("n", "Look at your notebook.")
    ui.text(
      "Winding, zooming in or showing a paragraph without enough time ends the afternoon. The answer can still be shown with no time left."
    )
  })
}

fn help_with_photograph() {
  ui.column(() => {
    heading("Thursday's photograph")
    entry(
      "Dating it",
      "Bring the opening's headline into view. Plans come before it, and birthdays after. Until then she forgets all you show her.",
    )
    entry(
      "Naming it",
      "Then show a shop trading at the address: in that very issue, in a later advertisement whose “since” year is before the photograph's, or in a later anniversary that counts back to its week or earlier.",
    )
    entry(
      "Tracing it",
      "It may not have moved. Until you show her where it moved to, a stranger at any address proves nothing.",
    )
  })
}

fn help_with_directions() {
  ui.column(() => {
    heading("Which way?")
    entry("Later", "The shop advertises, moves, or has an anniversary.")
    entry(
      "Earlier",
      "It's remembered, or a newcomer has its trade or last address. One can come in the very week that it closes.",
    )
    entry(
      "Headlines",
      "People date things by public works, whose openings and birthdays make the front page.",
    )
    entry("Careful", "A shop skips many weeks, so silence is only a hint.")
    entry("The gauge", "Its thick part is where the answer can still be.")
  })
}

pub fn verdict(state: App) {
  (town, case) = (state.reel.town, state.case())
  shop = case.question.shop_in(town)
  story = stories.of(shop.firm, shop.fate)
  is_answered = state.afternoon.outcome == :answered

  heading(
    if is_answered {
      "Found, with {clock.length(state.afternoon.time_left)} to spare."
    } else {
      "The library is closing. This is the paragraph that you missed."
    }
  )

  ui.column(padding: (2, 1), style: styles.newsprint, () => {
    ui.text("{story.heading.upper_ascii()} · {long_date(shop.closed)}", style: styles.bold_print)
    ui.text(story.farewell, style: styles.newsprint)
  })

  if is_answered {
    ui.text("{state.patron().title} reads it twice. “{story.reaction}”")

    // There are none if the answer was shown before the photograph was dated.
    clues = state.afternoon.clues
    if not clues.is_empty() { way_to_answer("How you found it", clues, shop) }
  } else {
    clues = trail.follow(town, case.question, case.patron.time_allowed, case.trail).clues
    way_to_answer("One way to find it", clues, shop)
  }
}

// The answer is among the clues only if it narrowed the span.
fn way_to_answer(title: Str, clues: [Clue], shop: Shop) {
  ui.column(() => {
    clue_list(title, clues)
    if not clues.any(clue => clue.evidence == :notice(:about(shop.firm, :farewell(shop.fate)))) {
      entry(short_date(shop.closed), remarks.on_the_answer)
    }
  })
}

fn clue_list(title: Str, clues: [Clue]) {
  ui.column(() => {
    heading(title)
    for clue in clues { entry(short_date(clue.issue), remarks.deduction(clue)) }
  })
}

fn entry(label: Str, text: Str) {
  ui.row(gap: 2, () => {
    ui.label(label, style: styles.muted, width: :fixed(11))
    ui.text(text, width: :fill)
  })
}

table reputation(answered: Size) -> Str {
  0    => "You now know a great deal about loose hogs."
  1    => "One family has its story back."
  2    => "Word gets around. Somebody leaves a jar of pickles on your desk."
  3    => "People have begun to ask for you by name."
  else => "The trustees see no need to pay for an index, as long as they have you."
}

pub fn summary(state: App) {
  played = state.earlier + [state.afternoon]
  heading("Reel {state.reel.number} goes back in its box.")
  ui.column(() => {
    for index, one in played {
      ending = if one.outcome == :answered {
        "found at {clock.time_of_day(one.time_left)}"
      } else {
        "not found"
      }

      shop = one.findings.question.shop_in(state.reel.town)
      entry(state.reel.cases[index].patron.day, "{shop.firm.name()}, {ending}")
    }
  })

  answered = played.count(one => one.outcome == :answered)
  ui.text("You answered {answered} of {played.size}. {reputation(answered)}")
}
