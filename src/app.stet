// The state of the interface, and what the player can do to it.
import ./afternoon { Action, Afternoon }
import ./calendar { Issue }
import ./patrons { Patron }
import ./reel { Case, Reel }

const first_remark =
  "It was in business this week, so wind forward some years and see. Do show me whatever you find."

pub type App {
  pub readonly reel: Reel,
  pub readonly afternoon: Afternoon,
  // The film on the screen takes a moment to catch up with the afternoon's issue.
  pub readonly shown_issue: Issue,
  pub selected: Size = 0,                    // a paragraph of the open page
  pub readonly remark: Text = first_remark,  // what the patron said last
}

pub fn App.new(take reel: Reel) -> App {
  first = Afternoon.new(reel.cases[0].question, reel.cases[0].time_allowed)
  App { reel, shown_issue: first.issue, afternoon: first }
}

pub fn App.case(self) -> read Case { @reel.cases[0] }

pub fn App.patron(self) -> Patron { Patron.all[0] }

pub fn App.act(edit self, action: Action) {
  before = @afternoon
  @afternoon.act(@reel.town, action)
  if @afternoon.page != before.page { @selected = 0 }

  if @afternoon.clues.get(before.clues.size) is some(clue) {
    @remark = patrons.deduction(clue)
  } else if action is :show(index) and before.notices(@reel.town).get(index) is some(notice) {
    @remark = patrons.dismissal(notice, before.issue, before.findings)
  }
}

pub fn App.is_film_moving(self) -> Bool { @shown_issue != @afternoon.issue }

// The film slows down as it arrives.
pub fn App.move_film(edit self) {
  distance = @afternoon.issue - @shown_issue
  @shown_issue += distance.sign() * distance.abs().ceil_div(5)
}
