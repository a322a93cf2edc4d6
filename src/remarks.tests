import ./afternoon { Evidence }
import ./calendar { last_issue }
import ./paper { Page }
import ./reel { Case, Reel }
import ./sample {
  bakery, bakery_photograph, bakery_question, bridge, dated_photograph, hat_shop, laundry,
  mill_street, moved, river_road,
}
import ./trail
import ./town { Firm }

fn deduce(firm: Firm, item: News, issue: Issue) -> Text {
  deduction(Clue.new(moved, :notice(:about(firm, item)), issue))
}

test "the patron says which way to wind" {
  expect deduce(bakery.firm, :anniversary(river_road, 2), 605)
    == "Still in business, but moved to 8 River Road. Look later."
  expect deduce(bakery.firm, :portent(:lighthouse), 995).ends_with("later.")
  expect deduce(bakery.firm, :thanks(4), 1004).contains("March 3, 1939")
  expect deduce(bakery.firm, :to_let(river_road, none), 1020).ends_with("earlier.")
  expect deduce(laundry.firm, :anniversary(river_road, 10), 1553)
    == "Lund's Laundry had taken its last address by October 1939. Look earlier."
}

test "a headline gives the year" {
  remembered = moved.with_notice(:about(bakery.firm, :memory(:iron_bridge, 1)), 1400)
  expect deduction(Clue.new(remembered, :headline(bridge), 960))
    == "The iron bridge opened in 1938, so the year to search is 1939."
}

expect dismissal(:about(hat_shop.firm, :opening(mill_street)), 520, moved).contains("old address")

test "a rival that may have come this very week doesn't rule this issue out" {
  rival = Firm { ..laundry.firm, trade: :baker }
  expect deduce(rival, :opening(mill_street), 1030)
    == "Lund's Bakery had taken its customers by September 1939. Look here or earlier."
  expect deduce(rival, :anniversary(mill_street, 1), 1083)
    == "Lund's Bakery had taken its customers by September 1939. Look earlier."
}

// Whether a player who is at this issue, and does as the words say, comes toward the answer. This
// goes by the words and the history alone, and refuses any words that it doesn't know.
fn is_good_advice(words: Str, issue: Issue, town: Town, shop: Shop) -> Bool {
  weeks_ahead = shop.closed - issue
  if words.ends_with(". Look later.") { return weeks_ahead > 0 }
  if words.ends_with(". Look in that issue or later.") { return weeks_ahead > 0 }
  if words.ends_with(". Look a little later.") { return 0 < weeks_ahead <= 13 }
  if words.ends_with(". Look earlier.") { return weeks_ahead < 0 }
  if words.ends_with(". Look a little earlier.") { return -104 <= weeks_ahead < 0 }
  if words.ends_with(". Look here or earlier.") { return weeks_ahead <= 0 }
  if words == "The answer itself." { return weeks_ahead == 0 }

  year = calendar.date_of(shop.closed).year
  week = "It closed in the week of {long_date(shop.closed)}. Try those town notes."
  words == week or town.landmarks.any(landmark => {
    opened = calendar.date_of(landmark.opened).year
    when = wording.year_by_landmark(landmark.work, year - opened)
    opening = "The {landmark.work.title} opened in {opened}"
    words == "It closed {when}. Find that headline."
      or words == "{opening}, so the year to search is {year}."
      or words == "{opening}, and just one issue is left for our shop. {week}"
  })
}

// Whether what she says of the shops, before the advice, is so. She may be unaware of a move that
// came before her photograph.
fn has_true_reasons(words: Str, issue: Issue, town: Town, shop: Shop, is_unaware: Bool) -> Bool {
  if words.starts_with("That dates the photograph.") {
    return town.landmark_in(issue) is not none
      and shop.stay_in(issue) is some(stay)
      and words.contains(" at {stay.address} that week.")
  }

  if words.starts_with("So it's ") {
    news =
      words.strip_prefix("So it's {shop.firm.name()}! Now to follow that name. ") else return false
    return has_true_reasons(news, issue, town, shop, is_unaware)
  }

  if words.starts_with("Still in business") {
    address = shop.stay_in(issue)?.address else return false
    place = if address == shop.first_address or is_unaware { "at" } else { "but moved to" }
    return words.contains(", {place} {address}.") or words.contains("something's afoot")
  }

  last_address = shop.last_stay().address
  if words.starts_with("Gone") {
    return words.contains(" {last_address} still empty")
      and town.shops.all(other => other.stay_in(issue)?.address != last_address)
  }

  (name, some(rest)) = words.cut_text(" had taken its ") else return true
  other = town.shops.first_where(other => other.firm.name() == name) else return false
  any week in shop.closed..=issue {
    (other.firm.trade == shop.firm.trade
        and other.opened <= week
        and rest.starts_with("customers by {month_and_year(week)}."))
      or ([other.first_stay(), other.last_stay()].any(
        stay => stay.address == last_address and shop.closed <= stay.from <= week
      ) and rest.starts_with("last address by {month_and_year(week)}."))
  }
}

// What she might know by the time that she's shown a paragraph: nothing, only the new address, only
// the name, a memory with or without the week, or whatever she knows at some point along the trail.
fn states_of_knowledge(town: Town, case: Case, shop: Shop) -> List<Findings> {
  var states: List<Findings> = [Findings.new(case.question)]
  named = sample.once_named(town, case.question)
  if shop.move is some(move) {
    states.push(
      named.with_notice(:about(shop.firm, :removal(shop.first_address, move.to)), move.week)
    )
  }

  states.push_unique(named)
  for item in news.about(town, shop, last_issue) {
    remembered = named.with_notice(:about(shop.firm, item), last_issue)
    states += [remembered, remembered.with_notice(:about(shop.firm, :thanks(1)), shop.closed + 1)]
  }

  played = trail.follow(town, case.question, case.patron.time_allowed, case.trail)
  states + played.clues.map(clue => clue.findings)
}

// Shows each patron every paragraph on the reel and every opening's headline, and returns whatever
// she says that's wrong.
fn wrong_words(reel: Reel) -> List<Text> {
  town = reel.town
  var evidence = town.landmarks.map(landmark => (landmark.opened, Evidence.headline(landmark)))
  for issue in 0..=last_issue {
    for page in Page.all {
      for notice in paper.read(town, issue, page) { evidence.push((issue, :notice(notice))) }
    }
  }

  var wrong = List<Text>()
  for case in reel.cases {
    shop = case.question.shop_in(town)
    had_moved =
      case.question is :photograph(photograph) and photograph.address != shop.first_address
    var said = Set<(Issue, Text, Bool)>()
    for known in states_of_knowledge(town, case, shop) {
      for (issue, seen) in evidence {
        clue = Clue.new(known, seen, issue)
        if clue.findings != known {
          said.add((issue, deduction(clue), had_moved and clue.findings.last_address is none))
        }
      }
    }

    expect said.size > 200
    for (issue, words, is_unaware) in said {
      if not (is_good_advice(words, issue, town, shop)
          and has_true_reasons(words, issue, town, shop, is_unaware)) {
        wrong.push("{long_date(issue)}: {words}")
      }
    }
  }

  wrong
}

test "on reels 106 and 295, a rival opens in the very issue that has an answer" {
  reel = Reel.new(each(106, 295))
  asked = reel.cases.map(case => case.question.shop_in(reel.town))
  expect asked.any(
    shop => reel.town.shops.any(
      rival => rival.firm.trade == shop.firm.trade and rival.opened == shop.closed
    )
  )
}

test "no paragraph on a reel makes her send the player the wrong way" {
  set_time_limit(120s)
  expect wrong_words(Reel.new(each(0, 1, 2, 106, 295))) == []
}

// Returns every clue that the shop's news in these issues and the town's openings can give, in
// whatever order they're seen.
fn clues_in_any_order(town: Town, question: Question, issues: [Int]) -> List<Clue> {
  shop = question.shop_in(town)
  var states: List<Findings> = [Findings.new(question)], clues = List<Clue>(), next = 0
  while next < states.size {
    known = copy states[next]
    var tried = town.landmarks.map(one => Clue.new(known, :headline(one), one.opened))
    for issue in issues {
      for item in news.about(town, shop, issue) {
        tried.push(Clue.new(known, :notice(:about(shop.firm, item)), issue))
      }
    }

    tried.retain(clue => clue.findings != known)
    for clue in tried { states.push_unique(clue.findings) }
    clues += tried
    next += 1
  }

  clues
}

test "in any order of clues, she never asks for a year that she knows, nor gives one for a week" {
  (first, last) = (calendar.first_week_of(1939), calendar.last_week_of(1939))
  closed = each(first, first + 1, first + 20, last - 13, last)
  town = Town { ..sample.millbrook, shops: [Shop { ..bakery, closed }] }
  issues = [first - 2, first - 1, closed - 1, closed + 1, last + 1, last + 2, last + 200]
  clues = clues_in_any_order(town, bakery_question, issues)
  expect clues.any(clue => deduction(clue).contains("headline"))

  for clue in clues {
    (words, known) = (deduction(clue), clue.findings)
    if calendar.date_of(known.earliest).year == calendar.date_of(known.latest).year {
      expect not words.contains("headline")
    }

    if known.issues_left() == 1 {
      expect not words.contains("year") or words.contains("the week of {long_date(closed)}")
    }
  }
}

test "a paragraph that's no help gets no directions" {
  reel = Reel.new(1)
  case = reel.cases[0]
  shop = case.question.shop_in(reel.town)
  var said = Set<Text>()
  for known in states_of_knowledge(reel.town, case, shop)[..2] {
    for issue in 0..=last_issue {
      for page in Page.all {
        for notice in paper.read(reel.town, issue, page) {
          said.add(dismissal(notice, issue, known))
        }
      }
    }
  }

  for words in said {
    expect not ["Look", "Try", "Find", "earlier", "later"].any(word => words.contains(word))
  }
}

// Returns how she should begin to dismiss a shop of another trade, going by the printed words
// alone.
fn start_of_dismissal(printed: Str, known: Findings, asked_about: Address) -> Text {
  if known.last_address is some(last) and " {printed}".contains(" {last}") {
    "That's the right address"
  } else if not " {printed}".contains(" {asked_about}") {
    "I can't see"
  } else if known.question is :photograph(_) and known.last_address is none {
    "That's the photograph's address"
  } else {
    "That's the old address"
  }
}

test "she speaks of her shop's address just when a stranger's paragraph prints it" {
  set_time_limit(120s)
  reel = Reel.new(u32(each(0..3)))
  town = reel.town
  var printed = Map<Text, (Firm, News, Issue)>(), starts = Set<Text>()
  for issue in 0..=last_issue {
    for shop in town.shops {
      for item in news.about(town, shop, issue) {
        printed[wording.paragraph(:about(shop.firm, item), issue).body] = (shop.firm, item, issue)
      }
    }
  }

  for case in reel.cases {
    for known in states_of_knowledge(town, case, case.question.shop_in(town)) {
      :named(ours) = known.progress else continue
      for words, (firm, item, issue) in printed {
        if firm.trade == ours.firm.trade { continue }

        start = start_of_dismissal(words, known, ours.address)
        expect dismissal(:about(firm, item), issue, known).starts_with(start)
        starts.add(start)
      }
    }
  }

  expect starts.size == 4
}

test "with a photograph, she asks first for its date and then for its shop" {
  undated = Findings.new(bakery_photograph)
  request =
    "First we need the photograph's date. Find the headline of the day the iron bridge opened."
  expect first_remark(bakery_photograph) == request
  expect dismissal(:about(bakery.firm, :thanks(4)), 1004, undated)
    == "I can make nothing of that yet. {request}"
  expect deduction(Clue.new(undated, :headline(bridge), 960))
    == "That dates the photograph. Now find a notice that puts a shop at 8 River Road that week. Look in that issue or later."
}

test "she says why a paragraph doesn't name the shop, in the same words for any shop" {
  (item, issue, reason): (News, Issue, Str) = each(
    (:opening(river_road), 959, "That shop was there before the photograph, but it may have left."),
    (
      :opening(river_road),
      961,
      "That shop was there after the photograph, but it may have come since.",
    ),
    (:to_let(river_road, none), 1020, "That has no shop trading at our address."),
  )
  expect dismissal(:about(each(bakery, laundry).firm, item), issue, dated_photograph)
    == "{reason} Who was at 8 River Road on May 27, 1938?"
}

test "she doesn't say that a photographed shop moved until she knows it" {
  stranger: Notice = :about(laundry.firm, :opening(river_road))
  named = dated_photograph.with_notice(:about(bakery.firm, :anniversary(river_road, 9)), 970)
  expect dismissal(stranger, 1030, named).contains("the bakery may have moved")

  left = named.with_notice(:about(bakery.firm, :anniversary(mill_street, 1)), 1025)
  expect dismissal(stranger, 1030, left).contains("the bakery moved")

  stayed = named.with_notice(:about(bakery.firm, :removal(mill_street, river_road)), 502)
  expect dismissal(stranger, 300, stayed).starts_with("That's the right address")
}
