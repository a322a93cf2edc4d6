import ./sample { bakery, bakery_question, bridge, hat_shop, laundry, mill_street, river_road }
import ./town { Firm }

const moved = Findings.new(bakery_question)
  .with_notice(:about(bakery.firm, :removal(mill_street, river_road)), 502)

fn deduce(firm: Firm, item: News, issue: calendar.Issue) -> Text {
  notice: Notice = :about(firm, item)
  deduction(Clue { issue, evidence: :notice(notice), findings: moved.with_notice(notice, issue) })
}

test "the patron says which way to wind" {
  expect deduce(bakery.firm, :anniversary(river_road, 2), 605)
    == "Still in business, but moved to 8 River Road. Look later."
  expect deduce(bakery.firm, :portent(:lighthouse), 995).ends_with("later.")
  expect deduce(bakery.firm, :thanks(4), 1004).contains("March 3, 1939")
  expect deduce(bakery.firm, :to_let(river_road, none), 1020).ends_with("earlier.")
  expect deduce(laundry.firm, :anniversary(river_road, 10), 1553)
    == "Lund's Laundry had its last address by October 1939. Look earlier."
}

test "a headline gives the year" {
  dated =
    moved.with_notice(:about(bakery.firm, :memory(:iron_bridge, 1)), 1400).with_headline(bridge)
  expect deduction(Clue { issue: 960, evidence: :headline(bridge), findings: dated })
    == "The iron bridge opened in 1938, so the year to search is 1939."
}

expect dismissal(:about(hat_shop.firm, :opening(mill_street)), 520, moved).contains("old address")

expect deduce(Firm { ..laundry.firm, trade: :baker }, :opening(mill_street), 1030)
  == "Lund's Bakery had its customers by September 1939. Look earlier."
