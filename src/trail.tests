import ./questions { Photograph, Sighting }
import ./sample {
  bakery, bakery_photograph, bakery_question, bakery_sighting, bridge, hat_shop, laundry, millbrook,
  photograph_start, river_road,
}
import ./town { Landmark, Move, Shop }

test "a trail closes in on the answer, clue by clue" {
  trail = find(millbrook, bakery_question, 4h) else panic("there's no trail")
  played = follow(millbrook, bakery_question, 4h, trail)
  expect played.outcome == :answered and played.issue == bakery.closed
  expect played.clues.size >= 3
  expect played.clues.map(clue => -clue.findings.issues_left()).is_sorted()
}

expect find(millbrook, bakery_question, 20m) is none

// The solver once wound past such a headline, and then stuck at the start of the reel.
test "a lead can be followed to a headline that's already in view" {
  close_town = Town {
    ..millbrook,
    seed: u64(each(0..10)),
    shops: [Shop { ..bakery, closed: 1020 }],
    landmarks: [Landmark { work: :iron_bridge, opened: 1042 }],
  }

  // The first issue to be tried is 1044, halfway along the reel.
  question = Question.sighting(Sighting { ..bakery_sighting, week: 1 }, :receipt)
  expect find(close_town, question, 24h) is not none
}

// Expects the two searches to be the same for as long as the towns look the same, and returns the
// number of actions that took.
fn actions_in_step(one: Town, other: Town, question: Question = bakery_question) -> Size {
  trail = find(one, question, 24h) else panic("there's no trail")
  other_trail = find(other, question, 24h) else panic("there's no other trail")
  var here = Afternoon.new(question, 24h), there = Afternoon.new(question, 24h)
  for index, action in trail {
    if here != there or here.notices(one) != there.notices(other) { return index }
    expect other_trail.get(index) == action
    here.act(one, action)
    there.act(other, action)
  }

  trail.size
}

test "the search doesn't depend on anything that it hasn't yet seen in print" {
  town = Town { ..millbrook, seed: u64(each(0..10)), shops: [bakery, hat_shop] }
  changed = each(
    Shop { ..bakery, closed: 700 },
    Shop { ..bakery, closed: 999 },
    Shop { ..bakery, closed: 1001 },
    Shop { ..bakery, closed: 1900 },
    Shop { ..bakery, move: Move { week: 300, to: river_road } },
    Shop { ..bakery, fate: :orchard },
  )
  expect actions_in_step(town, Town { ..town, shops: [changed, hat_shop] }) >= 2
}

test "nor does it know where a headline is until it has come into view" {
  town = Town { ..millbrook, seed: u64(each(0..10)) }
  moved_bridge = Landmark { ..bridge, opened: each(940, 955, 980) }
  expect actions_in_step(town, Town { ..town, landmarks: [moved_bridge] }) >= 2
}

test "a photograph's trail dates it, names its shop and then traces that" {
  // It moved afterward, it had moved already, and it never moved.
  (shop, taken) = each((bakery, 300), (bakery, 960), (laundry, 1200))
  town = Town {
    ..millbrook,
    seed: u64(each(0..5)),
    landmarks: [Landmark { ..bridge, opened: taken }],
  }

  address = shop.stay_in(taken)?.address else panic("it isn't open")
  question = Question.photograph(Photograph { address, work: bridge.work })

  played = follow(town, question, 4h, find(town, question, 4h) else panic("there's no trail"))
  expect played.outcome == :answered and played.issue == shop.closed
  expect played.clues[0].evidence is :headline(_) and played.clues[0].issue == taken
  expect played.clues[1].names_the_shop and played.clues[1].findings.firm() == shop.firm
}

test "the search for a photograph's date doesn't know which way it lies" {
  town = Town { ..millbrook, landmarks: [Landmark { ..bridge, opened: 600 }] }
  other = Town { ..millbrook, landmarks: [Landmark { ..bridge, opened: 1500 }] }
  expect actions_in_step(town, other, bakery_photograph) == (photograph_start - 606).ceil_div(13)
}
