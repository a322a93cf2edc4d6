import random
import ./history
import ./names
import ./sample { bakery, hat_shop, mill_street, millbrook, river_road }
import ./town { Fate }

fn body(item: News) -> Text { paragraph(:about(bakery.firm, item), 1).body }

test "the words carry every fact of a notice" {
  expect body(:advertisement(river_road, 1929, mill_street))
    == "Rye and rolls, hot at six.\nAt 8 River Road since 1929.\nFormerly at 14 Mill Street."
  expect body(:to_let(river_road, none))
    == "8 River Road, empty since Novak's Bakery went out of business."
  expect body(:to_let(mill_street, river_road))
    .starts_with("14 Mill Street, empty since Novak's Bakery went to 8 River Road")
  expect body(:opening(mill_street)).contains("opened Novak's Bakery at 14 Mill Street")
  expect body(:removal(mill_street, river_road))
    .ends_with("from 14 Mill Street, and is open at 8 River Road.")
  expect body(:anniversary(river_road, 2)).contains("completed 2 years at 8 River Road")
  expect body(:thanks(1)).ends_with("Novak's Bakery closed, 1 week ago.")
}

test "a memory says which side of the landmark the closing was, in each of its wordings" {
  (years_after, when): (Years, Str) = each(
    (-2, "2 years before"),
    (-1, "the year before"),
    (0, "the same year that"),
    (1, "the year after"),
    (2, "2 years after"),
  )
  text = paragraph(:about(bakery.firm, :memory(:iron_bridge, years_after)), each(0..7)).body
  expect text.contains("Novak's Bakery")
  expect text.replace("closed,", "closed").contains("closed {when} the iron bridge opened")
}

test "a notice prints its shop's name, and no other shop's" {
  var rng = random.new(each(0..2))
  town = history.invent(edit rng)
  for issue in 0..=calendar.last_issue {
    for page in paper.Page.all {
      for notice in paper.read(town, issue, page) {
        :about(firm, _) = notice else continue
        Paragraph { heading, body: text } = paragraph(notice, issue)
        printed = "{heading} {text}"
        named = town.shops.filter(shop => printed.contains(shop.firm.name()))
        expect named.map(shop => shop.firm) == [firm]
      }
    }
  }
}

test "every story names its shop" {
  story = stories.of(hat_shop.firm, each(Fate.all))
  expect story.portent.contains("Finch's Hats") and story.farewell.contains("Finch's Hats")
}

test "filler names no shopkeeper and no public work" {
  for number in 0..200 {
    for issue in [0, 13, 26, 39] {
      for page in paper.Page.all {
        item = paragraph(:filler(page, number), issue)
        text = "{item.heading} {item.body}"
        expect not names.surnames.any(surname => text.contains(surname))
        expect not PublicWork.all.any(work => text.contains(work.title))
      }
    }
  }
}

test "no page repeats a paragraph" {
  page = each(paper.Page.all)
  for issue in 0..=calendar.last_issue {
    bodies = paper.read(millbrook, issue, page).map(notice => paragraph(notice, issue).body)
    expect Set.of(bodies).size == bodies.size
  }
}

// The history has only the week of a closing, and every other notice counts from that. A day
// could even be in the wrong year, as the Saturday before Friday, January 5, 1951 is.
test "every report dates its closing to this week, and to no one day" {
  issue = Issue(each(1000, calendar.first_week_of(1951)))
  report = paragraph(:about(each(bakery, hat_shop).firm, :farewell(each(Fate.all))), issue)
  text = "{report.heading} {report.body}"
  expect text.contains("this week")
  expect not ["Mon", "Tues", "Wednes", "Thurs", "Fri", "Satur", "Sun", "yester"].any(
    day => text.contains("{day}day")
  )
}
