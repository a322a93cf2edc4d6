// The solver, which searches methodically, as a player could. It's never given the town, only the
// state of the afternoon and the paragraphs of the open page, which are what a player has on the
// screen.
import ./afternoon { Action, Afternoon }
import ./calendar { Issue }
import ./findings { Findings }
import ./paper { Notice, Page }

// With this few issues left, the town notes are likelier to help than the advertisements.
const close_range = 26

const chance_of_silence = 0.35

// How far the solver has got with the present issue.
type Step = ready_to_wind | arrived | reading(unread: Page?) | has_shown

pub type Solver {
  step: Step = :ready_to_wind,
  silent_issues: List<Issue> = [],  // those that were read in full and had no clue
  has_reached_start: Bool = false,  // of the reel, in looking for a photograph's date
}

pub fn Solver.new() -> Solver { Solver {} }

pub fn Solver.next_action(edit self, seen: Afternoon, notices: [Notice]) -> Action uses nothing {
  match @step {
    // The opening could be on either side, so skim back to the start and then forward.
    :ready_to_wind if seen.findings.progress is :undated(_) => {
      if seen.issue == 0 { @has_reached_start = true }
      :wind(if @has_reached_start { afternoon.screenful } else { -afternoon.screenful })
    }
    // No earlier issue can name the shop, so try the photograph's own and then each that follows.
    :ready_to_wind if seen.findings.progress is :dated(_, taken) => {
      @step = :arrived
      :wind(taken + @silent_issues.size - seen.issue)
    }
    // A memory tells of a work that has already opened, so its headline is further back.
    :ready_to_wind if seen.findings.lead is :noted(_, _) => :wind(-afternoon.screenful)
    :ready_to_wind => {
      @step = :arrived
      :wind(@next_issue(seen.findings) - seen.issue)
    }
    :arrived => {
      (first, second) = pages_in_order(seen.findings)
      @step = :reading(second)
      :zoom_in(first)
    }
    :reading(unread) => if best_clue(seen, notices) is some(index) {
      @step = :has_shown
      :show(index)
    } else if unread is some(page) {
      @step = :reading(none)
      :zoom_in(page)
    } else {
      @silent_issues.push(seen.issue)
      @step = :ready_to_wind
      :zoom_out
    }
    :has_shown => {
      @step = :ready_to_wind
      :zoom_out
    }
  }
}

fn pages_in_order(known: Findings) -> (Page, Page) {
  if known.issues_left() <= close_range {
    (:town_notes, :advertisements)
  } else {
    (:advertisements, :town_notes)
  }
}

// Returns the issue that splits the odds in half. An open shop is often silent too, so a silent
// issue makes the later ones less likely, but rules out only itself.
fn Solver.next_issue(self, known: Findings) -> Issue {
  var running_totals = List<F64>(), total = 0.0, odds = 1.0
  for issue in known.earliest..=known.latest {
    if @silent_issues.has(Issue(issue)) { odds *= chance_of_silence } else { total += odds }
    running_totals.push(total)
  }

  known.earliest + running_totals.partition_point(sum => sum < total / 2.0)
}

fn best_clue(seen: Afternoon, notices: [Notice]) -> Size? {
  known = seen.findings
  answer =
    notices.find_where(notice => notice is :about(firm, :farewell(_)) and firm == known.firm())
  if answer is not none { return answer }

  outcomes = notices.map(notice => known.with_notice(notice, seen.issue))
  best = try outcomes.find_min_by(outcome => (outcome.issues_left(), outcome == known))
  if outcomes[best] == known { none } else { best }
}
