// Finds a trail of clues, by turning the pages for a reader that can't see the town.
import ./afternoon { Action, Afternoon }
import ./questions { Question }
import ./reader { Reader }
import ./town { Town }

pub fn follow(
  town: Town,
  question: Question,
  time_allowed: Duration,
  trail: [Action],
) -> Afternoon {
  var played = Afternoon.new(question, time_allowed)
  for action in trail { played.act(town, action) }
  played
}

// Returns the reader's actions, or none if the time runs out first.
pub fn find(town: Town, question: Question, time_allowed: Duration) -> List<Action>? {
  // The reader is shown no paragraph but those of the page that's open.
  claim before Reader.next_action(_, seen, notices) { notices == seen.notices(town) }

  // Every action is the reader's own choice.
  claim before Afternoon.act(_, _, action) {
    last Reader.next_action returned chosen and chosen == action
  }

  claim if result is some(trail) {
    trail.map(action => some(action)) == Reader.next_action.calls.map(call => call.result)
  }

  var played = Afternoon.new(question, time_allowed), reader = Reader.new(), trail = List<Action>()
  while played.outcome == :searching {
    action = reader.next_action(played, played.notices(town))
    played.act(town, action)
    trail.push(action)
  }

  if played.outcome == :answered { trail } else { none }
}
