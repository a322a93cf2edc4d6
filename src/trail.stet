// Finds a trail of clues, by turning the pages for a solver that can't see the town.
import ./afternoon { Action, Afternoon }
import ./questions { Question }
import ./solver { Solver }
import ./town { Town }

pub fn follow(
  town: Town,
  question: Question,
  time_allowed: Duration,
  trail: [Action],
) -> Afternoon {
  var played = Afternoon.new(question, time_allowed)
  for action in trail { played.act(town, action) }
  played
}

// Returns the solver's actions, or none if the time runs out first.
pub fn find(town: Town, question: Question, time_allowed: Duration) -> List<Action>? {
  // The solver is shown no paragraph but those of the page that's open.
  claim before Solver.next_action(_, seen, notices) { notices == seen.notices(town) }

  // Every action is the solver's own choice.
  claim before Afternoon.act(_, _, action) {
    last Solver.next_action returned chosen and chosen == action
  }

  claim if result is some(trail) {
    trail.map(action => some(action)) == Solver.next_action.calls.map(call => call.result)
  }

  var played = Afternoon.new(question, time_allowed), solver = Solver.new(), trail = List<Action>()
  while played.outcome == :searching {
    action = solver.next_action(played, played.notices(town))
    played.act(town, action)
    trail.push(action)
  }

  if played.outcome == :answered { trail } else { none }
}
