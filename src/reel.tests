import ./sample { photograph_start }
import ./town { Address }

test "every question on a reel can be answered in its time" (number: u32) {
  reel = Reel.new(number)
  expect reel.cases.map(case => case.patron.time_allowed) == [4h, 3h, 150m, 4h]
  firms = reel.cases.map(case => case.question.shop_in(reel.town).firm)
  expect firms[0].trade == :baker and firms[0].gender == :man
  expect Set.of(firms.map(firm => firm.trade)).size == 4
  expect Set.of(reel.cases.map(case => case.question.shop_in(reel.town).fate)).size == 4

  for case in reel.cases[..3] {
    shop = case.question.shop_in(reel.town)
    :sighting(seen, _) = case.question else panic("it isn't a sighting")
    expect shop.stay_in(seen.week)?.address == seen.address
    expect shop.move is not none
  }

  for case in reel.cases {
    shop = case.question.shop_in(reel.town)
    expect trail.find(reel.town, case.question, case.patron.time_allowed) == case.trail
    played = trail.follow(reel.town, case.question, case.patron.time_allowed, case.trail)
    expect played.outcome == :answered and played.issue == shop.closed
    expect played.time_left >= case.patron.time_allowed / 4
  }
}

test "a number always gives the same reel" { expect Reel.new(7) == Reel.new(7) }

// Returns Thursday's photograph, with its week and its shop as the history has them.
fn Reel.thursday(self) -> (Photograph, Int, Shop) {
  :photograph(photograph) = @cases[3].question else panic("it isn't a photograph")
  [landmark] =
    @town.landmarks.filter(one => one.work == photograph.work) else panic("it has no one date")
  [shop] = @town.shops.filter(one => one.stay_in(landmark.opened)?.address == photograph.address)
    else panic("it has no one shop")
  (photograph, landmark.opened, shop)
}

test "Thursday's trail dates the photograph, names its shop and traces that" (number: u32) {
  reel = Reel.new(number)
  (_, taken, shop) = reel.thursday()

  // She only looks at the headlines once the film has moved.
  expect (taken - photograph_start).abs() > 6

  played = trail.follow(reel.town, reel.cases[3].question, 3h, reel.cases[3].trail)
  expect played.outcome == :answered and played.issue == shop.closed and played.clues.size >= 5
  expect played.clues[0].findings.date() == taken and played.clues[1].findings.firm() == shop.firm
}

test "among reels 1 to 100, the photographed shop stays put, has moved, and has yet to move" {
  var kinds = Set<Text>()
  for number in 1..=100 {
    (_, taken, shop) = Reel.new(u32(number)).thursday()
    kinds.add(match shop.move {
      none => "never"
      some(move) => if move.week <= taken { "before" } else { "after" }
    })
  }

  expect kinds.size == 3
}

test "reel 1 keeps its first three questions" {
  asked = Reel.new(1).cases[..3].map(case => {
    :sighting(seen, _) = case.question else panic("it isn't a sighting")
    "{seen.firm.name()}, {calendar.month_and_year(seen.week)}"
  })

  expect asked == [
    "Yoder's Bakery, February 1925",
    "Holub's Hardware, December 1932",
    "Nakamura's Pharmacy, May 1923",
  ]
}

// Questions are chosen by playing their trails. These would be replaced if the solver skipped the
// headline after a memory that itself brings the span within one year.
test "a reel keeps a question whose choice turns on one headline" {
  (number, day, name): (u32, Size, Str) =
    each((15806, 2, "Lindqvist's Meat Market"), (31151, 1, "Larkin's Meat Market"))
  reel = Reel.new(number)
  expect reel.cases[day].question.shop_in(reel.town).firm.name() == name
}

// Returns reel 1 with another photograph, from the day the high school opened.
pub fn with_high_school_photograph(number: Int, street: Str) -> Reel {
  var reel = Reel.new(1)
  photograph = Photograph { address: Address { number, street }, work: :high_school }
  reel.cases[3] = Case { patron: :calloway, question: :photograph(photograph), trail: [] }
  reel
}
