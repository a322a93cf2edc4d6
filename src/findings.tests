import time
import ./reel { Reel }
import ./wording
import ./sample {
  bakery, bakery_photograph, bakery_question, bridge, dated_photograph, hat_shop, laundry,
  mill_street, moved, river_road,
}

const start = Findings.new(bakery_question)
fn Findings.span(self) -> (Int, Int) { (@earliest, @latest) }

test "the shop's own notices point forward or back" {
  expect start.span() == (201, 2086)
  advertised = start.with_notice(:about(bakery.firm, :advertisement(mill_street, 1921, none)), 300)
  expect advertised.span() == (301, 2086) and advertised.last_address is none
  expect moved.span() == (503, 2086) and moved.last_address == river_road
  expect start.with_notice(:about(bakery.firm, :to_let(river_road, none)), 1020).span()
    == (916, 1019)
  expect start.with_notice(:about(bakery.firm, :thanks(4)), 1004).span() == (1000, 1000)
}

test "a stranger at the first address proves nothing, since the shop moved" {
  notice: Notice = :about(hat_shop.firm, :advertisement(mill_street, 1929, none))
  expect start.with_notice(notice, 700) == start and moved.with_notice(notice, 700) == moved
}

test "a stranger at the last address points back, once that address is known" {
  advertisement: Notice = :about(laundry.firm, :advertisement(river_road, 1939, none))
  expect start.with_notice(advertisement, 1500) == start
  expect calendar.long_date(moved.with_notice(advertisement, 1500).latest) == "December 29, 1939"
  expect moved.with_notice(:about(laundry.firm, :anniversary(river_road, 10)), 1553).latest == 1031
}

test "an earlier tenant of the last address proves nothing" {
  expect moved.with_notice(:about(laundry.firm, :advertisement(river_road, 1915, none)), 300)
    == moved
}

test "a memory and the right headline give the year" {
  memory: Notice = :about(bakery.firm, :memory(:iron_bridge, 1))
  remembered = start.with_notice(memory, 1400)
  expect remembered.span() == (201, 1399)
  expect remembered.with_headline(Landmark { work: :bandstand, opened: 60 }) == remembered

  dated = remembered.with_headline(bridge)
  expect calendar.long_date(dated.earliest) == "January 6, 1939"
  expect calendar.long_date(dated.latest) == "December 29, 1939"
  expect dated.with_notice(memory, 1400) == dated
}

test "a later bakery points back, and an earlier one proves nothing" {
  rival = Firm { ..laundry.firm, trade: :baker }
  expect start.with_notice(:about(rival, :opening(river_road)), 1030).span() == (201, 1030)
  expect start.with_notice(:about(rival, :opening(river_road)), 10) == start
}

test "a sign that the closing is near still helps once the direction is known" {
  advertised = moved.with_notice(:about(bakery.firm, :advertisement(river_road, 1929, none)), 995)
  expect advertised.with_notice(:about(bakery.firm, :portent(:lighthouse)), 995).span()
    == (996, 1005)

  remembered = moved.with_notice(:about(bakery.firm, :memory(:iron_bridge, 1)), 1050)
  expect remembered.with_notice(:about(bakery.firm, :to_let(river_road, none)), 1050).span()
    == (946, 1049)
}

test "a later bakery points back even as it closes, and an earlier one doesn't" {
  rival = Firm { ..laundry.firm, trade: :baker }
  (item, latest): (News, Int) = each(
    (:portent(:fire), 1800),
    (:farewell(:fire), 1799),
    (:thanks(4), 1795),
    (:to_let(mill_street, none), 1799),
  )
  expect start.with_notice(:about(rival, item), 1800).span() == (201, latest)
  expect start.with_notice(:about(rival, item), 90) == start
}

test "a stranger who has left the last address points back, unless that may have been before ours came" {
  (item, latest): (News, Int) = each(
    (:removal(river_road, mill_street), 1499),
    (:to_let(river_road, mill_street), 1499),
    (:to_let(river_road, none), 1499),
    (:advertisement(mill_street, 1945, river_road), 1355),  // the last week but one of 1945
    (:advertisement(mill_street, 1929, river_road), 2086),
  )
  expect moved.with_notice(:about(laundry.firm, item), 1500).span() == (503, latest)
}

// Whether the words tell of a shop that came after ours, to its trade or to its last address. No
// paragraph can say that a shop never moved, so such a shop's address is never known to be its
// last.
fn tells_of_a_newcomer(words: Str, other: Shop, ours: Shop) -> Bool {
  address = ours.last_stay().address
  (other.firm.trade == ours.firm.trade and other.opened >= ours.closed)
    or (ours.move is not none
      and " {words}".contains(" {address}")
      and [other.first_stay(), other.last_stay()].any(
        stay => stay.address == address and stay.from >= ours.closed
      ))
}

test "every paragraph about a newcomer points back" {
  reel = Reel.new(u32(each(0..3)))
  town = reel.town
  var tried = 0
  for case in reel.cases {
    ours = case.question.shop_in(town)
    var known = sample.once_named(town, case.question)
    if ours.move is some(move) {
      known = known.with_notice(:about(ours.firm, :removal(ours.first_address, move.to)), move.week)
    }

    for issue in Issue(ours.closed)..=last_issue {
      for other in town.shops {
        for item in news.about(town, other, issue) {
          // A memory has no date of its own, so it doesn't tell a later shop from an earlier one.
          if item is :memory(_, _) { continue }

          notice: Notice = :about(other.firm, item)
          if tells_of_a_newcomer(wording.paragraph(notice, issue).body, other, ours) {
            expect known.with_notice(notice, issue).latest <= issue
            tried += 1
          }
        }
      }
    }
  }

  expect tried > 1000
}

const seen_after_the_move =
  Findings.new(:sighting(Sighting { firm: bakery.firm, address: river_road, week: 960 }, :receipt))

test "the address where it was seen is its last, once a paragraph says that it moved there" {
  (item, issue): (News, Issue) = each(
    (:removal(mill_street, river_road), 502),
    (:to_let(mill_street, river_road), 510),
    (:advertisement(river_road, 1929, mill_street), 600),
    (:advertisement(river_road, 1929, mill_street), 960),
  )
  known = seen_after_the_move.with_notice(:about(bakery.firm, item), issue)
  expect known.last_address == river_road and known.span() == (961, 2086)
}

test "neither an earlier address nor an anniversary where it was seen gives its last address" {
  known = seen_after_the_move
  expect known.with_notice(:about(bakery.firm, :advertisement(mill_street, 1921, none)), 300)
    == known
  expect known.with_notice(:about(bakery.firm, :anniversary(river_road, 9)), 970).last_address
    is none
  expect known.with_notice(:about(laundry.firm, :opening(river_road)), 1030) == known
}

const undated = Findings.new(bakery_photograph)

test "a photograph is dated by its own opening, and the span begins the week after" {
  expect undated.span() == (0, 2086) and undated.date() is none
  expect undated.with_headline(Landmark { work: :bandstand, opened: 60 }) == undated
  expect dated_photograph.span() == (961, 2086) and dated_photograph.date() == 960
  expect dated_photograph.firm() is none
    and dated_photograph.with_headline(bridge) == dated_photograph
}

test "a shop is named by a paragraph that puts it at the address in the photograph's week" {
  (item, issue): (News, Issue) = each(
    (:advertisement(river_road, 1938, none), 960),
    (:opening(river_road), 960),
    (:removal(mill_street, river_road), 960),
    (:to_let(mill_street, river_road), 960),
    (:anniversary(river_road, 1), 960),
    (:advertisement(river_road, 1937, none), 961),
    (:anniversary(river_road, 1), 1013),
    (:anniversary(river_road, 10), 1482),
  )
  named = dated_photograph.with_notice(:about(bakery.firm, item), issue)
  expect named.firm() == bakery.firm and named.date() == 960 and named.span() == (issue + 1, 2086)
  expect undated.with_notice(:about(bakery.firm, item), issue) == undated
}

test "nothing else names it or narrows the span" {
  (item, issue): (News, Issue) = each(
    (:advertisement(river_road, 1937, none), 959),
    (:anniversary(river_road, 1), 959),
    (:advertisement(river_road, 1938, none), 961),
    (:opening(river_road), 961),
    (:removal(mill_street, river_road), 961),
    (:to_let(mill_street, river_road), 961),
    (:anniversary(river_road, 1), 1014),
    (:anniversary(river_road, 10), 1483),
    (:advertisement(mill_street, 1937, river_road), 960),
    (:removal(river_road, mill_street), 960),
    (:to_let(river_road, none), 960),
    (:portent(:fire), 960),
  )
  expect dated_photograph.with_notice(:about(bakery.firm, item), issue) == dated_photograph
}

test "the photograph's own year isn't early enough, even if it was taken in that year's last week" {
  week = Issue(last_week_of(1938))
  known = undated.with_headline(Landmark { ..bridge, opened: week })
  expect known.with_notice(:about(bakery.firm, :advertisement(river_road, 1938, none)), week + 1)
    == known
}

test "for a photograph of any week, an anniversary names the shop just when the calendar says so" {
  var leap_days = 0
  for taken in 0..=last_issue {
    known = undated.with_headline(Landmark { ..bridge, opened: taken })
    for years in 1..=40 {
      for offset in -2..=2 {
        issue = Issue.of(taken + weeks_in(years) + offset) else break
        printed = calendar.date_of(issue)
        year = printed.year - years
        same_day = time.Date.of(year, printed.month, printed.day)
        if same_day is none { leap_days += 1 }

        day = same_day else time.Date { year, month: 2, day: 28 }
        learned = known.with_notice(:about(bakery.firm, :anniversary(river_road, years)), issue)
        expect (learned.firm() is not none) == (day < calendar.date_of(taken + 1))
      }
    }
  }

  expect leap_days > 0
}
