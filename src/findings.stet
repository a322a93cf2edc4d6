// What the clues so far say about when a shop closed. The code here knows only what's printed, and
// how long each kind of news runs. The town appears in its claims alone, which say that no clue
// ever rules out the true week.
import ./calendar {
  Issue, Year, date_of, first_week_of, last_issue, last_week_of, weeks_in, year_of,
}
import ./news { News, Years }
import ./paper { Notice }
import ./questions { Photograph, Question, Sighting }
import ./town { Address, Firm, Landmark, PublicWork, Shop, Town }

// A photograph has to be dated, and then its shop named, before that shop can be traced. That
// makes a sighting of it, with the photograph's address and week. Other patrons begin with theirs.
pub type Progress = undated(Photograph) | dated(Photograph, taken: Issue) | named(Sighting)

// A memory dates the closing by a public work, whose opening then has to be found in the headlines.
// She follows a noted lead whenever that headline comes into view, whether or not she asked for it.
pub type Lead = unknown | noted(work: PublicWork, years_after: Years) | followed

// The answer is in an issue from `earliest` to `latest`, including both.
pub type Findings {
  pub readonly question: Question,
  pub readonly progress: Progress,
  pub readonly earliest: Int,
  pub readonly latest: Int = last_issue,
  pub readonly last_address: Address? = none,
  pub readonly lead: Lead = :unknown,
}
  // The span never reaches beyond the reel.
  claim @earliest >= 0 and @latest <= last_issue

  // Nothing is traced until the shop has a name.
  claim @progress is :named(_) or (@lead is :unknown and @last_address is none)

pub spec fn Findings.are_right(self, town: Town, shop: Shop) -> Bool {
  @question.is_about(town, shop)
    and @earliest <= shop.closed <= @latest
    and @has_made_true_progress(town, shop)
    and (@last_address is none
      or (shop.move is some(move) and @last_address == move.to and move.week < @earliest))
    and if @lead is :noted(work, years_after) {
      any landmark in town.landmarks {
        landmark.work == work and year_of(shop.closed) == year_of(landmark.opened) + years_after
      }
    } else {
      true
    }
}

// Whether the date and the name are the true ones, as far as they're known.
spec fn Findings.has_made_true_progress(self, town: Town, shop: Shop) -> Bool {
  match @progress {
    :undated(photograph) => @question == :photograph(photograph)
    :dated(photograph, taken) => @question == :photograph(photograph)
      and town.landmarks.has(Landmark { work: photograph.work, opened: taken })
      and taken < @earliest
    :named(ours) => ours.firm == shop.firm
      and shop.stay_in(ours.week)?.address == ours.address
      and ours.week < @earliest
      and match @question {
        :sighting(seen, _) => ours == seen
        :photograph(photograph) =>
          town.landmarks.has(Landmark { work: photograph.work, opened: ours.week })
      }
  }
}

pub fn Findings.new(question: Question) -> Findings {
  match question {
    :sighting(seen, _) => Findings { question, progress: :named(seen), earliest: seen.week + 1 }
    :photograph(photograph) => Findings { question, progress: :undated(photograph), earliest: 0 }
  }
}

// Returns the week of the sighting or the photograph.
pub fn Findings.date(self) -> Issue? {
  match @progress {
    :undated(_) => none
    :dated(_, taken) => taken
    :named(ours) => ours.week
  }
}

pub fn Findings.firm(self) -> read Firm? {
  if @progress is :named(ours) { ours.firm } else { none }
}

pub fn Findings.issues_left(self) -> Int { @latest - @earliest + 1 }

fn Findings.knows_the_year(self) -> Bool {
  @earliest <= @latest and year_of(@earliest) == year_of(@latest)
}

// Whether the same month and day, that many years earlier, is before the issue after the
// photograph's. A February 29 that's missing is before an issue just when the 28th is.
spec fn is_early_enough(issue: Issue, years: Years, taken: Issue) -> Bool {
  (printed, next) = (date_of(issue), date_of(taken + 1))
  (printed.year - years, printed.month, printed.day) < (next.year, next.month, next.day)
}

spec fn is_enough_to_name(item: News, issue: Issue, address: Address, taken: Issue) -> Bool {
  match item {
    :advertisement(at, since, _) =>
      at == address and (issue == taken or (issue > taken and since < year_of(taken)))
    :anniversary(at, years) =>
      at == address and (issue == taken or (issue > taken and is_early_enough(issue, years, taken)))
    :opening(at) | :removal(_, at) | :to_let(_, some(at)) => at == address and issue == taken
    else => false
  }
}

// Returns what's known once this notice has been seen in this issue.
pub fn Findings.with_notice(self, notice: Notice, issue: Issue) -> Findings {
  // Until the shop is named, a paragraph either names it or changes nothing.
  claim match @progress {
    :dated(photograph, taken)
      if notice is :about(firm, item)
        and is_enough_to_name(item, issue, photograph.address, taken) =>
          result.firm() == firm and result.earliest > issue
    :undated(_) | :dated(_, _) => result == self
    :named(_) => result.progress == @progress
  }

  // Until its last address is known, a shop of another trade proves nothing.
  claim if @last_address is none
      and @progress is :named(ours)
      and notice is :about(firm, _)
      and firm.trade != ours.firm.trade {
    result == self
  }

  :about(firm, item) = notice else return self
  match @progress {
    :dated(photograph, taken) if places_shop(item, issue, photograph.address, taken) => {
      ours = Sighting { firm, address: photograph.address, week: taken }
      Findings { ..self, progress: :named(ours) }.with_own_news(ours, item, issue)
    }
    :undated(_) | :dated(_, _) => self
    :named(ours) if firm == ours.firm => @with_own_news(ours, item, issue)
    :named(_) => @with_other_news(firm, item, issue)
  }
}

// Whether the news in this issue shows that its shop was trading at the address in that week. An
// anniversary is counted back by the calendar, since a player can check this yes or no against one.
fn places_shop(item: News, issue: Issue, address: Address, week: Issue) -> Bool {
  if item.trading_address() != address or issue < week { return false }

  issue == week
    or (item is :advertisement(_, since, _) and since < year_of(week))
    or (item is :anniversary(_, years) and calendar.counts_back_to(issue, years, week))
}

fn Findings.with_own_news(self, ours: Sighting, item: News, issue: Issue) -> Findings {
  proved require @progress == :named(ours)

  match item {
    :portent(_) => @not_before(issue + 1).not_after(issue + news.portent_run)
    :farewell(_) => @not_before(issue).not_after(issue)
    :thanks(weeks) => @not_before(issue - weeks).not_after(issue - weeks)
    :to_let(_, none) => @not_before(issue - news.to_let_run).not_after(issue - 1)
    :memory(work, years_after) => Findings {
      ..@not_after(issue - 1),
      lead: @lead_after_memory(work, years_after),
    }
    // All other news has the shop trading. No shop moves twice, so a new address is its last.
    else => {
      is_somewhere_new = item.trading_address() != ours.address and issue > ours.week
      has_moved = item.tells_of_a_move() or is_somewhere_new
      last_address: Address? = if has_moved { item.trading_address() } else { @last_address }
      Findings { ..@not_before(issue + 1), last_address }
    }
  }
}

// She notes a lead if the year was in doubt before the memory, but asks for its headline only if
// it still is afterward. So when the memory's own date settles the year, the lead is noted and
// never asked for. Trails follow such leads, so dropping them would change some reels' questions.
fn Findings.lead_after_memory(self, work: PublicWork, years_after: Years) -> Lead {
  if @lead is :unknown and not @knows_the_year() { :noted(work, years_after) } else { @lead }
}

pub fn Findings.needs_a_headline(self) -> Bool { @lead is :noted(_, _) and not @knows_the_year() }

// A shop that has taken over our shop's trade or its last address, after ours was seen, can only
// have come once ours had closed.
fn Findings.with_other_news(self, other: Firm, item: News, issue: Issue) -> Findings {
  var known = self
  if item.trading_address() is some(address)
      and @is_in_our_place(other, address)
      and issue >= @earliest {
    known = known.not_after(latest_arrival(item, issue))
  }

  if departure(item, issue) is some(left)
      and @is_in_our_place(other, item.former_address())
      and left.earliest >= @earliest {
    known = known.not_after(min(left.latest - 1, issue))
  }

  known
}

fn Findings.is_in_our_place(self, other: Firm, address: Address?) -> Bool {
  other.trade == @firm()?.trade or (address is not none and address == @last_address)
}

// Returns the latest week in which a shop can have come to where the news has it trading. An
// anniversary is counted back in weeks, as the paper counts it. That bound is true, though it can
// be a week tighter than the calendar's, and the trails that choose each reel's questions depend on
// it.
fn latest_arrival(item: News, issue: Issue) -> Int {
  match item {
    :advertisement(_, since, _) => min(issue, last_week_of(since))
    :anniversary(_, years) => issue - weeks_in(years)
    else => issue
  }
}

// A shop moved out or closed, in a week from `earliest` to `latest`.
data Departure { earliest: Int, latest: Int }

fn departure(item: News, issue: Issue) -> Departure? {
  match item {
    :advertisement(_, since, some(_)) => Departure {
      earliest: first_week_of(since),
      latest: min(issue, last_week_of(since)),
    }
    :removal(_, _) => Departure { earliest: issue - news.arrival_run, latest: issue }
    :to_let(_, _) => Departure { earliest: issue - news.to_let_run, latest: issue }
    :portent(_) => Departure { earliest: issue + 1, latest: issue + news.portent_run }
    :farewell(_) => Departure { earliest: issue, latest: issue }
    :thanks(weeks) => Departure { earliest: issue - weeks, latest: issue - weeks }
    :advertisement(_, _, none) | :opening(_) | :anniversary(_, _) | :memory(_, _) => none
  }
}

// Returns what's known once the headline of this landmark's opening has been seen.
pub fn Findings.with_headline(self, landmark: Landmark) -> Findings {
  if @progress is :undated(photograph) and photograph.work == landmark.work {
    return Findings {
      ..@not_before(landmark.opened + 1),
      progress: :dated(photograph, landmark.opened),
    }
  }

  :noted(work, years_after) = @lead else return self
  if work != landmark.work { return self }

  year = year_of(landmark.opened) + years_after
  Findings { ..@not_before(first_week_of(year)).not_after(last_week_of(year)), lead: :followed }
}

fn Findings.not_before(self, week: Int) -> Findings {
  Findings { ..self, earliest: max(@earliest, week) }
}

fn Findings.not_after(self, week: Int) -> Findings {
  Findings { ..self, latest: min(@latest, week) }
}

pub proof fn the_patron_is_right(question: Question, town: Town, shop: Shop) {
  require question.is_about(town, shop)
  claim Findings.new(question).are_right(town, shop)
}

pub proof fn no_notice_misleads(
  findings: Findings,
  town: Town,
  shop: Shop,
  notice: Notice,
  issue: Issue,
) {
  require town.shops.has(shop), findings.are_right(town, shop), paper.agrees(notice, town, issue)
  claim findings.with_notice(notice, issue).are_right(town, shop)
}

pub proof fn no_headline_misleads(findings: Findings, town: Town, shop: Shop, landmark: Landmark) {
  require town.landmarks.has(landmark), findings.are_right(town, shop)
  claim findings.with_headline(landmark).are_right(town, shop)
}

// Once the span is within one year, no paragraph starts a search for a headline, and a memory is no
// clue at all.
pub proof fn no_known_year_is_sought(
  findings: Findings,
  town: Town,
  shop: Shop,
  notice: Notice,
  issue: Issue,
  year: Year,
) {
  require town.shops.has(shop), findings.are_right(town, shop), paper.agrees(notice, town, issue)
  require first_week_of(year) <= findings.earliest, findings.latest <= last_week_of(year)
  claim findings.with_notice(notice, issue).lead == findings.lead
  claim if notice is :about(_, :memory(_, _)) { findings.with_notice(notice, issue) == findings }
}

// She never gives a photograph the wrong date, nor names a shop that wasn't there that week.
pub proof fn no_photograph_is_mistaken(
  findings: Findings,
  town: Town,
  shop: Shop,
  photograph: Photograph,
  landmark: Landmark,
) {
  require town.shops.has(shop), findings.are_right(town, shop)
  require findings.question == :photograph(photograph)
  require town.landmarks.has(landmark), landmark.work == photograph.work
  claim findings.date() is none or findings.date() == landmark.opened
  claim if findings.firm() is some(named) {
    every other in town.shops {
      (other.firm == named) == (other.stay_in(landmark.opened)?.address == photograph.address)
    }
  }
}
