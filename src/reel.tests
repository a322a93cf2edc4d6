test "every question on a reel can be answered in its time" (number: u32) {
  reel = Reel.new(number)
  expect reel.cases.map(case => case.time_allowed) == [4h, 3h, 150m]
  firms = reel.cases.map(case => case.question.shop_in(reel.town).firm)
  expect firms[0].trade == :baker and firms[0].gender == :man
  expect Set.of(firms).size == 3

  for case in reel.cases {
    shop = case.question.shop_in(reel.town)
    :sighting(seen) = case.question else panic("it isn't a sighting")
    expect shop.stay_in(seen.last_seen)?.address == seen.address
    expect shop.move is not none

    expect trail.find(reel.town, case.question, case.time_allowed) == case.trail
    played = trail.follow(reel.town, case.question, case.time_allowed, case.trail)
    expect played.outcome == :answered and played.issue == shop.closed
    expect played.time_left >= case.time_allowed / 4
  }
}

test "a number always gives the same reel" { expect Reel.new(7) == Reel.new(7) }
