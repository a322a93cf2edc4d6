// The rules of one afternoon at the microfilm machine: what the player can do, and what it costs.
import ./calendar { Issue, last_issue }
import ./findings { Findings }
import ./paper { Notice, Page }
import ./questions { Question }
import ./town { Firm, Landmark, Town }

pub const time_to_wind_one_issue = 1s
pub const time_to_read = 5m
pub const time_to_show = 2m

// The headlines of this many issues are in view on each side of the present one.
pub const headlines_in_view = 6

// The weeks to wind for a whole new screen of headlines, which is a quarter of a year.
pub const screenful = 2 * headlines_in_view + 1

pub type Distance = Int where -last_issue <= it <= last_issue

pub type Action =
  | wind(weeks: Distance)
  | zoom_in(Page)
  | zoom_out
  | show(paragraph: Size)  // Show the patron a paragraph of the open page.

pub type Outcome = searching | answered | out_of_time

pub type Evidence = notice(Notice) | headline(Landmark)

// Something that the patron saw, and what she knew afterward. It's written down only if it's news.
pub type Clue {
  pub readonly issue: Issue,
  pub readonly evidence: Evidence,
  pub readonly findings: Findings,
  pub readonly names_the_shop: Bool,
}

pub fn Clue.new(known: Findings, take evidence: Evidence, issue: Issue) -> Clue {
  learned = match evidence {
    :notice(notice) => known.with_notice(notice, issue)
    :headline(landmark) => known.with_headline(landmark)
  }

  Clue { issue, evidence, names_the_shop: learned.firm() != known.firm(), findings: learned }
}

// Whether the clue is printed in this town's paper, and adds just what it says to what was known.
pub spec fn Clue.follows_from(self, known: Findings, town: Town) -> Bool {
  @findings != known and @names_the_shop == (@findings.firm() != known.firm()) and match @evidence {
    :notice(notice) =>
      paper.agrees(notice, town, @issue) and @findings == known.with_notice(notice, @issue)
    :headline(landmark) => town.landmarks.has(landmark)
      and @issue == landmark.opened
      and @findings == known.with_headline(landmark)
  }
}

pub type Afternoon {
  pub readonly time_left: Duration,
  pub readonly issue: Issue,
  pub readonly page: Page? = none,
  pub readonly findings: Findings,
  pub readonly clues: List<Clue> = [],
  pub readonly outcome: Outcome = :searching,
}
  // The clock never runs past closing time.
  claim @time_left >= 0s

pub fn Afternoon.new(question: Question, time_allowed: Duration) -> Afternoon {
  require time_allowed >= 0s
  claim result.findings == Findings.new(question) and result.time_left == time_allowed
  claim result.page is none and match question {
    :sighting(seen, _) => result.issue == seen.week
    :photograph(_) => result.issue == calendar.first_week_of(1940)
  }

  claim result.outcome == :searching and result.clues.is_empty()

  Afternoon {
    time_left: time_allowed,
    issue: question.first_issue(),
    findings: Findings.new(question),
  }
}

// Returns the paragraphs that can be read now. There are none until the player zooms in.
pub fn Afternoon.notices(self, town: Town) -> List<Notice> {
  claim if @page is some(open) {
    result == paper.read(town, @issue, open)
  } else {
    result.is_empty()
  }

  page = @page else return []
  paper.read(town, @issue, page)
}

// Whether this is the patron's shop, though she may not know that yet.
pub spec fn is_her_shop(firm: Firm, question: Question, town: Town) -> Bool {
  match question {
    :sighting(seen, _) => firm == seen.firm
    :photograph(photograph) => any shop in town.shops {
      shop.firm == firm and photograph.is_of(town, shop)
    }
  }
}

spec fn shows_the_answer(before: Afternoon, town: Town, notices: [Notice], action: Action) -> Bool {
  action is :show(index)
    and notices.get(index) is some(:about(firm, :farewell(_)))
    and is_her_shop(firm, before.findings.question, town)
}

spec fn price(before: Afternoon, notices: [Notice], action: Action) -> Duration {
  match action {
    :wind(weeks) => 1s
      * if weeks < 0 { min(-weeks, before.issue) } else { min(weeks, last_issue - before.issue) }
    :zoom_in(page) => if before.page == page { 0s } else { 5m }
    :zoom_out => 0s
    :show(index) => if index < notices.size { 2m } else { 0s }
  }
}

// Where the film is, and which page is open, once an action has been carried out.
spec fn is_carried_out(action: Action, before: Afternoon, after: Afternoon) -> Bool {
  match action {
    :wind(weeks) =>
      after.issue == max(0, min(before.issue + weeks, last_issue)) and after.page is none
    :zoom_in(page) => after.issue == before.issue and after.page == page
    :zoom_out => after.issue == before.issue and after.page is none
    :show(_) => after.issue == before.issue and after.page == before.page
  }
}

// Whether the clue is the paragraph that was shown, or a headline that's on the screen afterward.
spec fn is_in_view(clue: Clue, action: Action, notices: [Notice], after: Afternoon) -> Bool {
  match clue.evidence {
    :notice(notice) =>
      action is :show(index) and notices.get(index) == notice and clue.issue == after.issue
    :headline(_) => after.page is none and after.issue - 6 <= clue.issue <= after.issue + 6
  }
}

pub fn Afternoon.act(edit self, town: Town, action: Action) {
  // An action costs just its price, and the afternoon ends only by the answer or by the clock.
  claim if old @outcome != :searching {
    self == old self
  } else if shows_the_answer(old self, town, (old self).notices(town), action) {
    @outcome == :answered and @time_left == old @time_left
  } else if price(old self, (old self).notices(town), action) <= old @time_left {
    @outcome == :searching
      and @time_left == old @time_left - price(old self, (old self).notices(town), action)
  } else {
    @outcome == :out_of_time and @time_left == 0s
  }

  // An action that there's time for is carried out, and any other leaves the film alone.
  claim if old @outcome == :searching and @outcome != :out_of_time {
    is_carried_out(action, old self, self)
  } else {
    @issue == old @issue and @page == old @page
  }

  // Nobody wins anywhere but at the town notes of the week in which the patron's shop closed.
  claim @findings.question == old @findings.question
  claim if old @outcome == :searching and @outcome == :answered {
    @page == Page.town_notes and every shop in town.shops {
      if is_her_shop(shop.firm, @findings.question, town) { @issue == shop.closed }
    }
  }

  // Nothing is learned but from one clue that's in view, and that clue is written down.
  claim (@findings == old @findings and @clues == old @clues)
    or (@clues.last() is some(clue)
      and @clues == old @clues + [clue]
      and @findings == clue.findings
      and clue.follows_from(old @findings, town)
      and is_in_view(clue, action, (old self).notices(town), self))

  // The patron takes in whatever there's time to show her.
  claim if old @outcome == :searching
      and @outcome != :out_of_time
      and action is :show(index)
      and (old self).notices(town).get(index) is some(notice) {
    @findings == (old @findings).with_notice(notice, @issue)
  }

  // She never overlooks the headline of a lead that she's noted. The solver would wind back
  // forever.
  claim if @outcome == :searching
      and action is :wind(_) | :zoom_out
      and @findings.lead is :noted(work, _) {
    every landmark in town.landmarks {
      if landmark.work == work { landmark.opened < @issue - 6 or landmark.opened > @issue + 6 }
    }
  }

  // Nor does she overlook the one that dates her photograph.
  claim if @outcome == :searching
      and action is :wind(_) | :zoom_out
      and @findings.progress is :undated(photograph) {
    every landmark in town.landmarks {
      if landmark.work == photograph.work {
        landmark.opened < @issue - 6 or landmark.opened > @issue + 6
      }
    }
  }

  // Whatever the player does, the clues never rule out the issue that has the answer.
  claim every shop in town.shops {
    if (old @findings).are_right(town, shop) { @findings.are_right(town, shop) }
  }

  if @outcome != :searching { return }
  match action {
    :wind(weeks) => @wind(town, weeks)
    :zoom_in(page) => @zoom_in(page)
    :zoom_out => @zoom_out(town)
    :show(index) => if @notices(town).get(index) is some(notice) { @show(town, notice) }
  }
}

// Returns false if the library closes before the job is done.
fn Afternoon.spend(edit self, time: Duration) -> Bool {
  if time > @time_left {
    (@time_left, @outcome) = (0s, :out_of_time)
    return false
  }

  @time_left -= time
  true
}

fn Afternoon.wind(edit self, town: Town, weeks: Distance) {
  target = (@issue + weeks).clamp(0, last_issue)  // The film stops at its ends.
  if not @spend(time_to_wind_one_issue * (target - @issue).abs()) { return }
  @issue = target
  @zoom_out(town)
}

fn Afternoon.zoom_out(edit self, town: Town) {
  @page = none
  for landmark in town.landmarks {
    if (landmark.opened - @issue).abs() <= headlines_in_view {
      @learn(:headline(landmark), landmark.opened)
    }
  }
}

fn Afternoon.zoom_in(edit self, page: Page) {
  if @page != page and @spend(time_to_read) { @page = page }
}

fn Afternoon.show(edit self, town: Town, notice: Notice) {
  // The answer takes no time, so that finding it in the last minute still counts.
  is_answer = notice is :about(firm, :farewell(_)) and @findings.question.asks_after(town, firm)
  if is_answer { @outcome = :answered } else if not @spend(time_to_show) { return }

  @learn(:notice(notice), @issue)
}

fn Afternoon.learn(edit self, take evidence: Evidence, issue: Issue) {
  clue = Clue.new(@findings, evidence, issue)
  if clue.findings == @findings { return }
  @findings = clue.findings
  @clues.push(clue)
}
