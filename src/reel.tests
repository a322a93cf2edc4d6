test "every question on a reel can be answered in its time" (number: u32) {
  reel = Reel.new(number)
  expect reel.cases.map(case => case.time_allowed) == [4h, 3h, 150m]
  expect reel.cases[0].question.firm.trade == :baker and reel.cases[0].question.firm.gender == :man
  expect Set.of(reel.cases.map(case => case.question.firm)).size == 3

  for case in reel.cases {
    shop = reel.town.shop_of(case.question.firm) else panic("there's no such shop")
    expect shop.stay_in(case.question.last_seen)?.address == case.question.address
    expect shop.move is not none

    expect trail.find(reel.town, case.question, case.time_allowed) == case.trail
    played = trail.follow(reel.town, case.question, case.time_allowed, case.trail)
    expect played.outcome == :answered and played.issue == shop.closed
    expect played.time_left >= case.time_allowed / 4
  }
}

test "a number always gives the same reel" { expect Reel.new(7) == Reel.new(7) }
