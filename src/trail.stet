// Finds a trail of clues by playing the afternoon as a methodical reader would. The reader goes
// only by the findings and the open page, so a player could make the same search.
import ./afternoon { Action, Afternoon }
import ./calendar { Issue }
import ./findings { Findings, Question }
import ./paper { Page }
import ./town { Town }

// With this few issues left, the town notes are likelier to help than the advertisements.
const close_range = 26

const chance_of_silence = 0.35

pub fn follow(
  town: Town,
  question: Question,
  time_allowed: Duration,
  trail: [Action],
) -> Afternoon {
  var played = Afternoon.new(question, time_allowed)
  for action in trail { played.act(town, action) }
  played
}

// Returns the reader's actions, or none if the time runs out first.
pub fn find(town: Town, question: Question, time_allowed: Duration) -> List<Action>? {
  var reader = Reader { afternoon: Afternoon.new(question, time_allowed) }
  while reader.afternoon.outcome == :searching { reader.step(town) }
  if reader.afternoon.outcome == :answered { reader.trail } else { none }
}

type Reader {
  afternoon: Afternoon,
  trail: List<Action> = [],
  silent_issues: List<Issue> = [],  // those that were read in full and had no clue
}

fn Reader.act(edit self, town: Town, action: Action) {
  @afternoon.act(town, action)
  @trail.push(action)
}

fn Reader.step(edit self, town: Town) {
  // A memory tells of a work that has already opened, so its headline is further back.
  if @afternoon.findings.lead is :open(_, _) { return @act(town, :wind(-afternoon.screenful)) }

  @act(town, :wind(@next_issue() - @afternoon.issue))
  is_close = @afternoon.findings.issues_left() <= close_range
  pages: [Page; 2] = if is_close {
    [:town_notes, :advertisements]
  } else {
    [:advertisements, :town_notes]
  }

  for page in pages {
    @act(town, :zoom_in(page))
    if @best_clue(town) is some(index) {
      @act(town, :show(index))
      return @act(town, :zoom_out)
    }
  }

  @act(town, :zoom_out)
  @silent_issues.push(@afternoon.issue)
}

// Returns the issue that splits the odds in half. An open shop is often silent too, so a silent
// issue makes the later ones less likely, but rules out only itself.
fn Reader.next_issue(self) -> Issue {
  known = @afternoon.findings
  var running_totals = List<F64>(), total = 0.0, odds = 1.0
  for issue in known.earliest..=known.latest {
    if @silent_issues.has(Issue(issue)) { odds *= chance_of_silence } else { total += odds }
    running_totals.push(total)
  }

  known.earliest + running_totals.partition_point(sum => sum < total / 2.0)
}

fn Reader.best_clue(self, town: Town) -> Size? {
  notices = @afternoon.notices(town)
  if notices.find_where(notice => @afternoon.is_answer(notice)) is some(index) { return index }

  known = @afternoon.findings
  outcomes = notices.map(notice => known.with_notice(notice, @afternoon.issue))
  best = try outcomes.find_min_by(outcome => (outcome.issues_left(), outcome == known))
  if outcomes[best] == known { none } else { best }
}
