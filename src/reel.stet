// A reel is a town and the questions that patrons bring about it.
import random { Rng }
import ./calendar { last_issue }
import ./afternoon { Action }
import ./history
import ./patrons { Patron }
import ./questions { Keepsake, Photograph, Question, Sighting }
import ./town { Shop, Town }
import ./trail

// A shorter trail would be luck, and wouldn't show a player how to search.
const fewest_clues = 5

// These are in weeks. They keep the patron's date well before the move, and leave room on the reel
// for clues after the closing.
const least_time_before_move = 52
const least_time_after_closing = 156

pub data Case { patron: Patron, question: Question, trail: List<Action> }

// Whether the trail reaches the answer with a quarter of the time to spare.
pub spec fn Case.is_solvable(self, town: Town) -> Bool {
  trail.follow(town, @question, @patron.time_allowed * 3 / 4, @trail).outcome == :answered
}

// Whether all that the patron says of her shop is so, including that it moved after a sighting.
pub spec fn is_told_truly(question: Question, town: Town, shop: Shop) -> Bool {
  question.is_about(town, shop) and match question {
    :sighting(seen, _) => shop.move is some(move) and seen.week < move.week
    :photograph(_) => true
  }
}

pub type Reel { pub readonly number: u32, pub readonly town: Town, pub readonly cases: List<Case> }
  claim every case in @cases {
    any shop in @town.shops { is_told_truly(case.question, @town, shop) }
  }

// Most towns have enough questions with good trails. One that doesn't is passed over.
pub fn Reel.new(number: u32) -> Reel uses nothing {
  claim is_full_week(result.cases)
  claim every case in result.cases { is_fair(case, result.town) }

  var rng = random.new(number)
  loop {
    town = history.invent(edit rng)
    if choose_cases(edit rng, town) is some(cases) { return Reel { number, town, cases } }
  }
}

spec fn is_full_week(cases: [Case]) -> Bool {
  cases.size == 4 and every day, case in cases { (case.question is :photograph(_)) == (day == 3) }
}

spec fn is_fair(case: Case, town: Town) -> Bool {
  case.is_solvable(town) and any shop in town.shops { is_told_truly(case.question, town, shop) }
}

fn choose_cases(edit rng: Rng, town: Town) -> List<Case>? {
  claim if result is some(cases) {
    is_full_week(cases) and every case in cases { is_fair(case, town) }
  }

  var chosen = List<Case>(), subjects = List<Shop>()
  for patron in Patron.all {
    (shop, case) = try choose_case(edit rng, town, subjects, patron)
    subjects.push(shop)
    chosen.push(case)
  }

  chosen
}

fn choose_case(edit rng: Rng, town: Town, earlier: [Shop], patron: Patron) -> (Shop, Case)? {
  claim if result is some((_, case)) {
    is_fair(case, town) and (case.question is :photograph(_)) == (patron.brings is :photograph)
  }

  for shop in rng.sample(town.shops, town.shops.size) {
    if not suits(shop, earlier) or shop.closed > last_issue - least_time_after_closing { continue }

    questions = match patron.brings {
      :keepsake(keepsake) => draw_sightings(edit rng, shop, keepsake)
      :photograph => draw_photographs(edit rng, town, shop)
    }

    for question in questions {
      if make_case(town, patron, question) is some(case) { return (shop, case) }
    }
  }

  none
}

// The first question is about a great-uncle's bakery, and no two share a trade or an ending.
fn suits(shop: Shop, earlier: [Shop]) -> Bool {
  if earlier.is_empty() {
    return shop.firm.trade == :baker and shop.firm.gender == :man
  }

  earlier.all(other => other.firm.trade != shop.firm.trade and other.fate != shop.fate)
}

// Returns one sighting from well before the shop's move, if the reel has such a time.
fn draw_sightings(edit rng: Rng, shop: Shop, keepsake: Keepsake) -> List<Question> {
  claim every question in result {
    question is :sighting(seen, _)
      and seen.firm == shop.firm
      and seen.address == shop.first_address
      and shop.move is some(move)
      and shop.opened <= seen.week < move.week
  }

  move = shop.move else return []
  (first, last) = (max(shop.opened, 0), move.week - least_time_before_move)
  if first > last { return [] }

  week = rng.between(first, last)
  [:sighting(Sighting { firm: shop.firm, address: shop.first_address, week }, keepsake)]
}

// Returns a photograph from each opening that the shop saw, in a random order.
fn draw_photographs(edit rng: Rng, town: Town, shop: Shop) -> List<Question> {
  claim every question in result {
    question is :photograph(photograph) and photograph.is_of(town, shop)
  }

  var questions = List<Question>()
  for landmark in town.landmarks {
    if shop.stay_in(landmark.opened) is some(stay) {
      questions.push(:photograph(Photograph { address: stay.address, work: landmark.work }))
    }
  }

  rng.shuffle(edit questions)
  questions
}

fn make_case(town: Town, patron: Patron, question: Question) -> Case? {
  claim if result is some(case) { case.is_solvable(town) and case.question == question }

  actions = try trail.find(town, question, patron.time_allowed)
  played = trail.follow(town, question, patron.time_allowed * 3 / 4, actions)
  if played.outcome != :answered or played.clues.size < fewest_clues { return none }
  Case { patron, question, trail: actions }
}
