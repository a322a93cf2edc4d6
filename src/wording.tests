import ./names
import ./sample { bakery, hat_shop, mill_street, millbrook, river_road }
import ./town { Fate }

fn body(item: News) -> Text { paragraph(:about(bakery.firm, item), 1).body }

test "the words carry every fact of a notice" {
  expect body(:advertisement(river_road, 1929, mill_street))
    == "Rye and rolls, hot at six.\nAt 8 River Road since 1929.\nFormerly at 14 Mill Street."
  expect body(:to_let(river_road, none))
    == "8 River Road, empty since Novak's Bakery went out of business."
  expect body(:to_let(mill_street, river_road))
    .starts_with("14 Mill Street, empty since Novak's Bakery went to 8 River Road")
  expect body(:opening(mill_street)).contains("opened Novak's Bakery at 14 Mill Street")
  expect body(:removal(mill_street, river_road))
    .ends_with("from 14 Mill Street, and is open at 8 River Road.")
  expect body(:anniversary(river_road, 2)).contains("completed 2 years at 8 River Road")
  expect body(:thanks(1)).ends_with("Novak's Bakery closed, 1 week ago.")
}

test "a memory says which side of the landmark the closing was" {
  expect body(:memory(:iron_bridge, -2)).contains("closed 2 years before the iron bridge opened")
  expect body(:memory(:iron_bridge, -1)).contains("closed the year before the iron bridge")
  expect body(:memory(:iron_bridge, 0)).contains("closed the same year that the iron bridge")
  expect body(:memory(:iron_bridge, 1)).contains("closed the year after the iron bridge")
  expect body(:memory(:iron_bridge, 2)).contains("closed 2 years after the iron bridge")
}

test "every story names its shop" {
  story = stories.of(hat_shop.firm, each(Fate.all))
  expect story.portent.contains("Finch's Hats") and story.farewell.contains("Finch's Hats")
}

test "filler names no shopkeeper and no public work" {
  for number in 0..200 {
    for issue in [0, 13, 26, 39] {
      for page in paper.Page.all {
        text = paragraph(:filler(page, number), issue).body
        expect not names.surnames.any(surname => text.contains(surname))
        expect not PublicWork.all.any(work => text.contains(work.title))
      }
    }
  }
}

test "no page repeats a paragraph" {
  page = each(paper.Page.all)
  for issue in 0..=calendar.last_issue {
    bodies = paper.read(millbrook, issue, page).map(notice => paragraph(notice, issue).body)
    expect Set.of(bodies).size == bodies.size
  }
}
