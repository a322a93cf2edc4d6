// The state of the interface, and what the player can do to it.
import ./afternoon { Action, Afternoon }
import ./calendar { Issue }
import ./reel { Case, Reel }

pub type App {
  pub readonly reel: Reel,
  pub readonly afternoon: Afternoon,
  // The film on the screen takes a moment to catch up with the afternoon's issue.
  pub readonly shown_issue: Issue,
}

pub fn App.new(take reel: Reel) -> App {
  first = Afternoon.new(reel.cases[0].question, reel.cases[0].time_allowed)
  App { reel, shown_issue: first.issue, afternoon: first }
}

pub fn App.case(self) -> read Case { @reel.cases[0] }

pub fn App.act(edit self, action: Action) { @afternoon.act(@reel.town, action) }

pub fn App.is_film_moving(self) -> Bool { @shown_issue != @afternoon.issue }

// The film slows down as it arrives.
pub fn App.move_film(edit self) {
  distance = @afternoon.issue - @shown_issue
  @shown_issue += distance.sign() * distance.abs().ceil_div(5)
}
