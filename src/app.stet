// The state of the interface, and what the player can do to it.
import ./afternoon { Action, Afternoon, is_her_shop }
import ./calendar { Issue }
import ./mentions
import ./patrons { Patron }
import ./remarks
import ./reel { Case, Reel }

// The film's screen has either the strip of headlines or an open page. The rest are only text.
pub type Screen = request | film | notebook | help | verdict | summary

// Why the mark couldn't be put on the patron's shop.
pub table Miss | message: Str {
  no_mention   | "No mention on this page"
  no_name      | "Name the shop first"
}

pub type App {
  pub readonly reel: Reel,
  pub readonly earlier: List<Afternoon>,  // those of the patrons who came before
  pub readonly afternoon: Afternoon,
  pub readonly screen: Screen = :request,
  // The film on the screen takes a moment to catch up with the afternoon's issue.
  pub readonly shown_issue: Issue,
  pub selected: Size = 0,           // a paragraph of the open page
  pub readonly remark: Text,        // what the patron said last
  pub readonly miss: Miss? = none,  // shown until the next key
  pub is_confirming_quit: Bool = false,
}
  // Whatever the player has done, the issues that are left include the one with the answer.
  claim any shop in @reel.town.shops { @afternoon.findings.are_right(@reel.town, shop) }

  // The question on the screen is the one that has to be answered.
  claim @reel.cases.get(@earlier.size)?.question == @afternoon.findings.question

  // The reel never changes under the player, so neither does anything that's printed from it.
  claim every method { @reel == old @reel }

// Begins the first of the reel's cases that hasn't been played.
pub fn App.new(take reel: Reel, take earlier: List<Afternoon> = []) -> App {
  claim result.reel == old reel and result.earlier == old earlier

  // The player gets the very afternoon that the case's trail was found in, with all of its time.
  claim result.reel.cases.get(result.earlier.size) is some(case)
    and result.afternoon == Afternoon.new(case.question, case.patron.time_allowed)

  Case { patron, question, .. } = reel.cases[earlier.size]
  next = Afternoon.new(question, patron.time_allowed)
  App {
    remark: remarks.first_remark(question),
    shown_issue: next.issue,
    afternoon: next,
    reel,
    earlier,
  }
}

pub fn App.case(self) -> read Case { @reel.cases[@earlier.size] }

pub fn App.patron(self) -> Patron { @case().patron }

pub fn App.open_notebook(edit self) { @screen = :notebook }

pub fn App.open_help(edit self) { @screen = :help }

// Leaves a screen of text for the one that follows it.
pub fn App.go_on(edit self) {
  // Reading the question, the notebook or the help is free.
  claim if old @screen != :verdict { @afternoon == old @afternoon }

  match @screen {
    :request | :notebook | :help => @screen = :film
    :verdict if @earlier.size + 1 < @reel.cases.size =>
      self = App.new(@reel, @earlier + [@afternoon])
    :verdict => @screen = :summary
    :film | :summary => {}
  }
}

pub fn App.act(edit self, action: Action) {
  // The player's action is taken just once, and as it was given.
  claim Afternoon.act.calls.size == 1
  claim before Afternoon.act(played, town, taken) {
    played == old @afternoon and town == old @reel.town and taken == action
  }

  // What the patron says of a new clue sends the player toward the answer.
  claim every shop in @reel.town.shops {
    if (old @afternoon).findings.are_right(@reel.town, shop)
        and @afternoon.clues.get((old @afternoon).clues.size) is some(clue) {
      remarks.points_the_right_way(@remark, clue.issue, shop.closed)
    }
  }

  before = @afternoon
  @afternoon.act(@reel.town, action)
  if @afternoon.page != before.page { @selected = 0 }
  if @afternoon.outcome != :searching { @screen = :verdict }

  if @afternoon.clues.get(before.clues.size) is some(clue) {
    @remark = "{calendar.long_date(clue.issue)}. {remarks.deduction(clue)}"
  } else if action is :show(index) and before.notices(@reel.town).get(index) is some(notice) {
    @remark = remarks.dismissal(notice, before.issue, before.findings)
  }
}

// Marks the open page's next paragraph about the patron's shop.
pub fn App.find_shop(edit self) {
  spec notices = (old @afternoon).notices(old @reel.town)

  // The clock, the film, the page and all that the patron knows or said are left alone.
  claim @afternoon == old @afternoon and @shown_issue == old @shown_issue
  claim @screen == old @screen and @remark == old @remark

  // Until she has the name, every page gets the same response, so none gives the name away.
  claim match @afternoon.findings.firm() {
    none => @miss == Miss.no_name and @selected == old @selected
    some(firm) if @miss is none => mentions.is_next_mention(@selected, notices, firm, old @selected)
    some(_) => @miss == Miss.no_mention and @selected == old @selected
  }

  // The player is never sent to anything but the shop that was asked about.
  claim if @selected != old @selected {
    notices.get(@selected) is some(:about(firm, _))
      and is_her_shop(firm, @afternoon.findings.question, @reel.town)
  }

  // Nor told that a page doesn't have it, when it does.
  claim if @miss == Miss.no_mention {
    not any notice in notices {
      notice is :about(firm, _) and is_her_shop(firm, @afternoon.findings.question, @reel.town)
    }
  }

  // This goes by what she knows. Asking the town would give away the shop in her photograph.
  firm = @afternoon.findings.firm() else {
    @miss = :no_name
    return
  }

  match mentions.next_mention(@afternoon.notices(@reel.town), firm, @selected) {
    some(index) => (@selected, @miss) = (index, none)
    none => @miss = :no_mention
  }
}

pub fn App.forget_miss(edit self) { @miss = none }

pub fn App.is_film_moving(self) -> Bool { @shown_issue != @afternoon.issue }

// The film slows down as it arrives.
pub fn App.move_film(edit self) {
  // It always gets there, and never overshoots.
  claim @afternoon == old @afternoon
  claim if old @shown_issue < @afternoon.issue {
    old @shown_issue < @shown_issue <= @afternoon.issue
  } else if old @shown_issue > @afternoon.issue {
    @afternoon.issue <= @shown_issue < old @shown_issue
  } else {
    @shown_issue == @afternoon.issue
  }

  distance = @afternoon.issue - @shown_issue
  @shown_issue += distance.sign() * distance.abs().ceil_div(5)
}
