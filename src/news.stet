// What the paper can say about a shop, and when that's true. These are bare facts, with no wording.
import ./calendar { Issue, Year, weeks_in, whole_years_in, year_of }
import ./town { Address, Fate, PublicWork, Shop, Stay, Town }

// How many weeks each kind of news stays worth printing.
pub const arrival_run = 6
const anniversary_run = 8
pub const portent_run = 10
const thanks_run = 13
pub const to_let_run = 104

pub type Years = Int where -100 <= it <= 100
pub type Weeks = Int where 1 <= it <= thanks_run

pub type News =
  | advertisement(address: Address, since: Year, formerly: Address?)
  | to_let(address: Address, moved_to: Address?)  // With no new address, the shop has closed.
  | opening(address: Address)
  | removal(from: Address, to: Address)
  | anniversary(address: Address, years: Years)
  | portent(Fate)   // A sign of what's coming.
  | farewell(Fate)  // The only news that tells what became of the shop.
  | thanks(weeks_since_closing: Weeks)
  | memory(work: PublicWork, years_after: Years)  // It closed this long after the work opened.

// Returns where the news has its shop trading in the week that it's printed.
pub fn News.trading_address(self) -> read Address? {
  match self {
    :advertisement(address, _, _)
      | :opening(address)
      | :anniversary(address, _)
      | :removal(_, address)
      | :to_let(_, some(address)) => address
    :to_let(_, none) | :portent(_) | :farewell(_) | :thanks(_) | :memory(_, _) => none
  }
}

// Returns the address that the news says its shop has left, by moving or by closing.
pub fn News.former_address(self) -> read Address? {
  match self {
    :advertisement(_, _, some(address)) | :removal(address, _) | :to_let(address, _) => address
    :advertisement(_, _, none) | :opening(_) | :anniversary(_, _) => none
    :portent(_) | :farewell(_) | :thanks(_) | :memory(_, _) => none
  }
}

pub fn News.gives_address(self, address: Address) -> Bool {
  @trading_address() == address or @former_address() == address
}

// Whether the news says that its shop moved to where it's trading.
pub fn News.tells_of_a_move(self) -> Bool {
  @trading_address() is not none and @former_address() is not none
}

// Whether no shop has had the address from the end of this stay until this issue.
fn has_stood_empty(town: Town, stay: Stay, issue: Issue) -> Bool {
  // An address is never offered while a shop trades there, nor called empty since before one did.
  claim if result {
    stay.until <= issue and every shop in town.shops {
      every week in stay.until..=issue { shop.stay_in(week)?.address != stay.address }
    }
  }

  vacancy = Stay { address: stay.address, from: stay.until, until: issue + 1 }
  stay.until <= issue
    and town.shops.all(
      shop => not shop.first_stay().overlaps(vacancy) and not shop.last_stay().overlaps(vacancy)
    )
}

fn is_offered(town: Town, stay: Stay, issue: Issue) -> Bool {
  issue <= stay.until + to_let_run and has_stood_empty(town, stay, issue)
}

// What a reader takes the news to mean, set against the history.
pub spec fn is_true(news: News, town: Town, shop: Shop, issue: Issue) -> Bool {
  match news {
    :advertisement(address, since, formerly) => shop.stay_in(issue) is some(stay)
      and stay.address == address
      and year_of(stay.from) == since
      and (formerly is none or (formerly == shop.first_address and address != shop.first_address))
    :to_let(address, none) => shop.closed < issue <= shop.closed + to_let_run
      and address == shop.last_stay().address
      and has_stood_empty(town, shop.last_stay(), issue)
    :to_let(address, some(moved_to)) => address == shop.first_address
      and issue <= shop.first_stay().until + to_let_run
      and has_stood_empty(town, shop.first_stay(), issue)
      and shop.stay_in(issue)?.address == moved_to
    :opening(address) => shop.stay_in(issue)?.address == address
      and address == shop.first_address
      and issue < shop.opened + arrival_run
    :removal(from, to) => shop.is_open(issue)
      and from == shop.first_address
      and shop.move is some(move)
      and move.to == to
      and move.week <= issue < move.week + arrival_run
    :anniversary(address, years) => shop.stay_in(issue) is some(stay)
      and stay.address == address
      and years >= 1
      and 0 <= issue - (stay.from + weeks_in(years)) < anniversary_run
    :portent(fate) =>
      fate == shop.fate and shop.is_open(issue) and shop.closed <= issue + portent_run
    :farewell(fate) => fate == shop.fate and issue == shop.closed
    :thanks(weeks) => issue == shop.closed + weeks
    :memory(work, years_after) => year_of(shop.closed) < year_of(issue)
      and any landmark in town.landmarks {
        landmark.work == work
          and landmark.opened <= issue
          and year_of(shop.closed) == year_of(landmark.opened) + years_after
      }
  }
}

// Returns all that the paper could say about the shop in this issue.
pub fn about(town: Town, shop: Shop, issue: Issue) -> List<News> {
  claim every news in result { is_true(news, town, shop, issue) }
  claim if issue == shop.closed { result.has(:farewell(shop.fate)) }

  if issue == shop.closed { return [:farewell(shop.fate)] }
  if issue > shop.closed { after_closing(town, shop, issue) } else { while_open(town, shop, issue) }
}

fn while_open(town: Town, shop: Shop, issue: Issue) -> List<News> {
  claim every item in result { is_true(item, town, shop, issue) }

  stay = shop.stay_in(issue) else return []
  has_moved = stay.address != shop.first_address
  formerly = if has_moved { some(shop.first_address) } else { none }
  var news: List<News> = [:advertisement(stay.address, year_of(stay.from), formerly)]

  if issue < stay.from + arrival_run {
    news.push(
      if has_moved { :removal(shop.first_address, stay.address) } else { :opening(stay.address) }
    )
  }

  if is_offered(town, shop.first_stay(), issue) {
    news.push(:to_let(shop.first_address, stay.address))
  }

  years = whole_years_in(issue - stay.from)
  if years >= 1 and issue < stay.from + weeks_in(years) + anniversary_run {
    news.push(:anniversary(stay.address, years))
  }

  if shop.closed <= issue + portent_run { news.push(:portent(shop.fate)) }
  news
}

fn after_closing(town: Town, shop: Shop, issue: Issue) -> List<News> {
  require issue > shop.closed
  claim every item in result { is_true(item, town, shop, issue) }

  var news = List<News>()
  if is_offered(town, shop.last_stay(), issue) {
    news.push(:to_let(shop.last_stay().address, none))
  }

  nearest = town.landmarks.min_by(landmark => (landmark.opened - shop.closed).abs())
  if issue <= shop.closed + thanks_run {
    news.push(:thanks(issue - shop.closed))
  } else if year_of(issue) > year_of(shop.closed)
      and nearest is some(landmark)
      and year_of(issue) > year_of(landmark.opened) {
    news.push(:memory(landmark.work, year_of(shop.closed) - year_of(landmark.opened)))
  }

  news
}
