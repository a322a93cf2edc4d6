import ./sample { bakery, bakery_photograph, bakery_question, laundry, millbrook, photograph_start }

fn Afternoon.open(edit self, issue: Issue, page: Page) {
  @act(millbrook, :wind(issue - @issue))
  @act(millbrook, :zoom_in(page))
}

fn Afternoon.show_where(edit self, is_wanted: fn(Notice) -> Bool) {
  index = @notices(millbrook).find_where(is_wanted) else panic("it isn't on this page")
  @act(millbrook, :show(index))
}

fn is_farewell(notice: Notice) -> Bool { notice is :about(_, :farewell(_)) }
fn is_memory(notice: Notice) -> Bool { notice is :about(_, :memory(_, _)) }

test "winding costs seconds, and stops at the ends of the reel" {
  var afternoon = Afternoon.new(bakery_question, 4h)
  afternoon.act(millbrook, :wind(-500))
  expect afternoon.issue == 0 and afternoon.time_left == 4h - 200s
  afternoon.act(millbrook, :wind(2000))
  afternoon.act(millbrook, :wind(2000))
  expect afternoon.issue == 2086 and afternoon.time_left == 4h - 2286s
  expect afternoon.notices(millbrook).is_empty()
}

test "a page stays open until the film is wound or zoomed out" {
  (action, issue, page): (Action, Issue, Page?) = each(
    (:wind(3), 303, none),
    (:wind(0), 300, none),
    (:zoom_out, 300, none),
    (:zoom_in(:advertisements), 300, :advertisements),
    (:zoom_in(:town_notes), 300, :town_notes),
    (:show(0), 300, :town_notes),
    (:show(99), 300, :town_notes),
  )
  var afternoon = Afternoon.new(bakery_question, 4h)
  afternoon.open(300, :town_notes)
  afternoon.act(millbrook, action)
  expect afternoon.issue == issue and afternoon.page == page
}

test "a wind that there's no time for leaves the film where it was" {
  var afternoon = Afternoon.new(bakery_question, 5m + 10s)
  afternoon.open(200, :advertisements)
  afternoon.act(millbrook, :wind(11))
  expect afternoon.outcome == :out_of_time
  expect afternoon.issue == 200 and afternoon.page == Page.advertisements
}

test "the answer wins, even at the stroke of closing" {
  var afternoon = Afternoon.new(bakery_question, 800s + 5m)
  afternoon.open(1000, :town_notes)
  expect afternoon.time_left == 0s and afternoon.outcome == :searching
  afternoon.show_where(is_farewell)
  expect afternoon.outcome == :answered
}

test "with a second less, the library closes before the page is read" {
  var afternoon = Afternoon.new(bakery_question, 799s + 5m)
  afternoon.open(1000, :town_notes)
  expect afternoon.outcome == :out_of_time and afternoon.page is none
}

test "another shop's closing only wastes time" {
  var afternoon = Afternoon.new(bakery_question, 4h)
  afternoon.open(laundry.closed, :town_notes)
  afternoon.show_where(is_farewell)
  expect afternoon.outcome == :searching and afternoon.clues.is_empty()
  expect afternoon.time_left == 4h - 1600s - 7m
}

test "a lead is followed when its headline comes into view" {
  var afternoon = Afternoon.new(bakery_question, 4h), issue = 1100
  while not paper.read(millbrook, issue, :town_notes).any(is_memory) { issue += 1 }
  afternoon.open(issue, :town_notes)
  afternoon.show_where(is_memory)
  afternoon.act(millbrook, :wind(967 - issue))
  expect afternoon.clues.size == 1
  afternoon.act(millbrook, :wind(-1))
  expect afternoon.clues.map(clue => clue.issue) == [issue, 960]
  expect afternoon.findings.issues_left() == 52
}

test "a photograph is dated free, when the film stops within six issues of the opening" {
  (issue, date): (Issue, Issue?) = each((967, none), (966, 960), (954, 960), (953, none))
  var afternoon = Afternoon.new(bakery_photograph, 4h)
  afternoon.act(millbrook, :wind(issue - photograph_start))
  expect afternoon.issue == issue and afternoon.findings.date() == date
  expect afternoon.time_left == 4h - 1s * (photograph_start - issue)
}

test "until then, each paragraph costs two minutes and is forgotten" {
  var afternoon = Afternoon.new(bakery_photograph, 4h)
  afternoon.open(each(502, 995, 1004, 1100, 1800), each(Page.all))
  before = copy afternoon
  paragraphs = afternoon.notices(millbrook).size
  for index in 0..paragraphs { afternoon.act(millbrook, :show(index)) }
  expect afternoon == Afternoon { ..before, time_left: before.time_left - 2m * paragraphs }
}

test "the report of the photographed shop's closing wins, even before dating or naming" {
  var afternoon = Afternoon.new(bakery_photograph, 4h)
  if each(false, true) { afternoon.act(millbrook, :wind(960 - photograph_start)) }
  afternoon.open(bakery.closed, :town_notes)
  time_left = afternoon.time_left
  afternoon.show_where(is_farewell)
  expect afternoon.outcome == :answered and afternoon.time_left == time_left
}

fn is_bakery_news(notice: Notice) -> Bool { notice is :about(firm, _) and firm == bakery.firm }

test "only the first paragraph that places the shop is written down as naming it" {
  var afternoon = Afternoon.new(bakery_photograph, 4h), issue = 960
  while afternoon.clues.size < 3 {
    afternoon.open(issue, :advertisements)
    if afternoon.notices(millbrook).any(is_bakery_news) { afternoon.show_where(is_bakery_news) }
    issue += 1
  }

  expect afternoon.clues.map(clue => clue.names_the_shop) == [false, true, false]
}
