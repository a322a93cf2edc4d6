// What the patrons say: their requests, and what they make of each paragraph.
import ./afternoon { Clue }
import ./calendar { Issue, Week, long_date, month_and_year, year_of }
import ./findings { Findings }
import ./news { News }
import ./paper { Notice }
import ./questions { Keepsake, Photograph, Question, Sighting }
import ./town { Address, Firm, Shop, Town }
import ./wording

// Returns what the patron says on coming to the desk, a paragraph at a time.
pub fn request(question: Question) -> List<Text> {
  match question {
    :sighting(seen, keepsake) => tell_of_sighting(seen, keepsake)
    :photograph(photograph) => tell_of_photograph(photograph)
  }
}

fn tell_of_sighting(seen: Sighting, keepsake: Keepsake) -> List<Text> {
  firm = seen.firm
  (relative, scrap) = match keepsake {
    :receipt => ("great-uncle", "this receipt for a birthday cake")
    :calendar_page => ("mother's cousin", "this page from a wall calendar")
    :gas_bill =>
      (if firm.gender is :man { "father's uncle" } else { "father's aunt" }, "this unpaid gas bill")
  }

  [
    "My {relative}, {firm.owner()}, kept the {firm.trade.noun} here. The town never had two at once. All I have is {scrap}: {firm.name()}, {seen.address}, {month_and_year(seen.week)}.",
    "I know that it moved once, though not where to, and that it was gone by 1960. Nobody would ever tell me why. Can you find out what became of it?",
  ]
}

fn tell_of_photograph(photograph: Photograph) -> List<Text> {
  [
    "This is a cousin of ours, whom we know only as Pip, in the doorway of a shop. The back says ‘{caption(photograph)}’. I don't know its name or its trade, only that it was gone by 1960.",
    "It may have moved once, before the photograph or after, or never at all. The town never had two of a trade at once. Can you find out what became of it?",
  ]
}

// Returns what's written on the back.
pub fn caption(photograph: Photograph) -> Text {
  "{photograph.address}, the day the {photograph.work.title} opened"
}

// Returns what she calls the shop, which is by its address until it has a name.
pub fn subject(known: Findings) -> Text {
  match known.progress {
    :undated(photograph) | :dated(photograph, _) => "the shop at {photograph.address}"
    :named(ours) => ours.firm.name()
  }
}

pub fn first_remark(question: Question) -> Text {
  match question {
    :sighting(seen, _) => "It was in business in {month_and_year(seen.week)}, so wind on some years and try the advertisements. Do show me whatever you find."
    :photograph(photograph) => request_for_date(photograph)
  }
}

fn request_for_date(photograph: Photograph) -> Text {
  "First we need the photograph's date. Find the headline of the day the {photograph.work.title} opened."
}

// Whether these words about an issue end in advice that takes a player toward the closing.
pub spec fn points_the_right_way(words: Str, issue: Issue, closed: Week) -> Bool {
  (words.ends_with("Look later.") and issue < closed)
    or (words.ends_with("Look a little later.") and issue < closed <= issue + 13)
    or (words.ends_with("Look in that issue or later.") and issue < closed)
    or (words.ends_with("Look earlier.") and closed < issue)
    or (words.ends_with("Look a little earlier.") and issue - 104 <= closed < issue)
    or (words.ends_with("Look here or earlier.") and closed <= issue)
    or (words.ends_with("Find that headline.") and closed < issue)
    or (words.ends_with("The answer itself.") and closed == issue)
    or words.ends_with("the week of {long_date(closed)}. Try those town notes.")
    or words.ends_with("the year to search is {year_of(closed)}.")
}

// What the patron takes a clue to mean, set against the week of the closing.
pub spec fn fits(clue: Clue, closed: Week) -> Bool {
  known = clue.findings
  match clue.evidence {
    :headline(_) if known.progress is :dated(_, _) => clue.issue < closed
    :headline(_) if known.earliest == known.latest => closed == known.earliest
    :headline(_) => year_of(known.earliest) == year_of(closed)
    :notice(:about(firm, item)) if firm == known.firm() => match item {
      :portent(_) => clue.issue < closed <= clue.issue + 13
      :farewell(_) => closed == clue.issue
      :thanks(_) => closed == known.earliest
      :to_let(_, none) => clue.issue - 104 <= closed < clue.issue
      :memory(_, _) => closed < clue.issue
      else => clue.issue < closed
    }
    :notice(:about(_, _)) => closed <= known.latest <= clue.issue
    :notice(:filler(_, _)) => false
  }
}

// Says what follows from a clue.
pub fn deduction(clue: Clue) -> Text {
  claim every closed: Week {
    if fits(clue, closed) { points_the_right_way(result, clue.issue, closed) }
  }

  known = clue.findings
  match clue.evidence {
    :headline(_) if known.progress is :dated(photograph, _) => "That dates the photograph. Now find a notice that puts a shop at {photograph.address} that week. Look in that issue or later."
    :headline(landmark) if known.issues_left() == 1 => "The {landmark.work.title} opened in {year_of(landmark.opened)}, and just one issue is left for our shop. {week_to_try(known)}"
    :headline(landmark) => "The {landmark.work.title} opened in {year_of(landmark.opened)}, so the year to search is {year_of(known.earliest)}."
    :notice(:about(firm, item)) if firm == known.firm() => {
      naming = if clue.names_the_shop {
        "So it's {firm.name()}! Now to follow that name. "
      } else {
        ""
      }

      "{naming}{from_own_news(item, known)}"
    }
    :notice(:about(firm, _)) => {
      what = if firm.trade == known.firm()?.trade { "its customers" } else { "its last address" }

      // A newcomer can arrive in the very week of the closing.
      advice = if known.latest < clue.issue { "Look earlier." } else { "Look here or earlier." }
      "{firm.name()} had taken {what} by {month_and_year(known.latest)}. {advice}"
    }
    :notice(:filler(_, _)) => panic("filler is never a clue")
  }
}

pub const on_the_answer = "The answer itself."

fn from_own_news(item: News, known: Findings) -> Text {
  match item {
    :portent(_) => "Still in business, but something's afoot. Look a little later."
    :farewell(_) => on_the_answer
    :thanks(_) => week_to_try(known)
    :to_let(address, none) => "Gone, and {address} still empty. Look a little earlier."
    :memory(work, years_after) => {
      advice = if known.needs_a_headline() { "Find that headline." } else { "Look earlier." }
      "It closed {wording.year_by_landmark(work, years_after)}. {advice}"
    }
    else => {
      address = item.trading_address() else panic("all other news has the shop trading")
      moved = if address == known.last_address { "but moved to" } else { "at" }
      "Still in business, {moved} {address}. Look later."
    }
  }
}

fn week_to_try(known: Findings) -> Text {
  "It closed in the week of {long_date(known.earliest)}. Try those town notes."
}

// Says why a paragraph is no help.
pub fn dismissal(notice: Notice, issue: Issue, known: Findings) -> Text {
  match known.progress {
    :undated(photograph) => "I can make nothing of that yet. {request_for_date(photograph)}"
    :dated(photograph, taken) => why_unnamed(notice, issue, photograph.address, taken)
    :named(ours) => why_no_closer(notice, known, ours)
  }
}

fn why_unnamed(notice: Notice, issue: Issue, address: Address, taken: Issue) -> Text {
  is_there = notice is :about(_, item) and item.trading_address() == address
  reason = if not is_there {
    "That has no shop trading at our address."
  } else if issue < taken {
    "That shop was there before the photograph, but it may have left."
  } else {
    "That shop was there after the photograph, but it may have come since."
  }

  "{reason} Who was at {address} on {long_date(taken)}?"
}

fn why_no_closer(notice: Notice, known: Findings, ours: Sighting) -> Text {
  shop = ours.firm.trade.noun
  :about(firm, item) = notice else return "How nice. But what has it to do with the {shop}?"
  knows_that_it_moved = known.question is :sighting(_, _) or known.last_address is not none

  if firm == ours.firm {
    "That's our {shop}, but it gets us no closer than we were."
  } else if firm.trade == ours.firm.trade {
    "That {shop} was before or after ours, but it gets us no closer than we were."
  } else if known.last_address is some(address) and item.gives_address(address) {
    "That's the right address, but it gets us no closer than we were."
  } else if item.gives_address(ours.address) and knows_that_it_moved {
    "That's the old address. But the {shop} moved, you know, so a stranger there proves nothing."
  } else if item.gives_address(ours.address) {
    "That's the photograph's address. But the {shop} may have moved, so a stranger there proves nothing."
  } else {
    "I can't see what {firm.name()} tells us about the {shop}."
  }
}

pub proof fn every_clue_fits(clue: Clue, known: Findings, town: Town, shop: Shop) {
  require town.shops.has(shop), known.are_right(town, shop), clue.follows_from(known, town)
  claim fits(clue, shop.closed)
}

// News of her own shop leaves no week open that her advice about it would rule out. So if she says
// that it gets us no closer, she has no advice to add.
pub proof fn no_advice_is_lost(known: Findings, firm: Firm, item: News, issue: Issue, week: Week) {
  require known.firm() == firm
  claim {
    notice: Notice = :about(firm, item)
    learned = known.with_notice(notice, issue)
    if learned.earliest <= week <= learned.latest {
      fits(Clue.new(known, :notice(notice), issue), week)
    }
  }
}
