// Makes up the inside pages of an issue, by choosing from all that's true that week.
import random { Rng }
import ./calendar { Issue }
import ./news { News }
import ./town { Firm, Shop, Town }

pub table Page   | title: Str {
  advertisements | "Advertisements"
  town_notes     | "Town Notes"
}

// Filler says nothing of any shop. Its number picks the words.
pub type Notice = about(Firm, News) | filler(Page, number: Size)

const fewest_notices = 6

pub table page_for(item: News) -> Page {
  :advertisement(_, _, _) or :to_let(_, _) => :advertisements
  else                                     => :town_notes
}

// Most news misses some issues, so a silent page proves nothing.
fn percent_printed(item: News, shop: Shop, issue: Issue) -> Int {
  match item {
    :advertisement(_, _, _) => 62
    :to_let(_, _) | :portent(_) => 60
    :thanks(_) => 50
    :opening(_) | :removal(_, _) | :anniversary(_, _) => 80
    :memory(_, _) => if calendar.whole_years_in(issue - shop.closed) < 8 { 40 } else { 8 }
    :farewell(_) => 100
  }
}

pub spec fn agrees(notice: Notice, town: Town, issue: Issue) -> Bool {
  match notice {
    :about(firm, item) => any shop in town.shops {
      shop.firm == firm and news.is_true(item, town, shop, issue)
    }
    :filler(_, _) => true
  }
}

// Each page has a generator of its own, so it reads the same whenever it's visited.
pub fn read(town: Town, issue: Issue, page: Page) -> List<Notice> uses nothing {
  // Every notice agrees with the history.
  claim every notice in result { agrees(notice, town, issue) }

  // No shop advertises before it opens or after it closes.
  claim every notice in result {
    if notice is :about(firm, :advertisement(_, _, _)) {
      every shop in town.shops {
        if shop.firm == firm { shop.opened <= issue < shop.closed }
      }
    }
  }

  // A closing is reported only in the town notes, and none goes unreported.
  claim every notice in result {
    if notice is :about(_, :farewell(_)) { page is :town_notes }
  }

  claim every shop in town.shops {
    if shop.closed == issue and page is :town_notes {
      result.has(:about(shop.firm, :farewell(shop.fate)))
    }
  }

  var rng = random.stream(town.seed, issue * Page.all.size + Int(page))
  var notices = List<Notice>()
  for shop in town.shops { notices += choose(edit rng, town, shop, issue, page) }

  first_filler = rng.below(1_000_000)
  for index in 0..max(fewest_notices - notices.size, 1) {
    notices.push(:filler(page, first_filler + index))
  }

  rng.shuffle(edit notices)
  notices
}

fn choose(edit rng: Rng, town: Town, shop: Shop, issue: Issue, page: Page) -> List<Notice> {
  claim every notice in result {
    notice is :about(firm, item)
      and firm == shop.firm
      and news.is_true(item, town, shop, issue)
      and page_for(item) == page
  }

  claim if shop.closed == issue and page is :town_notes {
    result.has(:about(shop.firm, :farewell(shop.fate)))
  }

  var chosen = List<Notice>()
  for item in news.about(town, shop, issue) {
    if page_for(item) == page and rng.below(100) < percent_printed(item, shop, issue) {
      chosen.push(:about(shop.firm, item))
    }
  }

  chosen
}
