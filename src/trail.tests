import ./sample { bakery, bakery_question, millbrook }
import ./town { Landmark, Shop }

test "a trail closes in on the answer, clue by clue" {
  trail = find(millbrook, bakery_question, 4h) else panic("there's no trail")
  played = follow(millbrook, bakery_question, 4h, trail)
  expect played.outcome == :answered and played.issue == bakery.closed
  expect played.clues.size >= 3
  expect played.clues.map(clue => -clue.findings.issues_left()).is_sorted()
}

expect find(millbrook, bakery_question, 20m) is none

// The reader once wound past such a headline, and then stuck at the start of the reel.
test "a lead can be followed to a headline that's already in view" {
  close_town = Town {
    ..millbrook,
    seed: u64(each(0..10)),
    shops: [Shop { ..bakery, closed: 1020 }],
    landmarks: [Landmark { work: :iron_bridge, opened: 1042 }],
  }

  // The first issue to be tried is 1044, halfway along the reel.
  expect find(close_town, Question { ..bakery_question, last_seen: 1 }, 24h) is not none
}
