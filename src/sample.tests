// A town that's small enough to reason about by hand, for the other tests.
import ./findings { Findings }
import ./questions { Photograph, Question, Sighting }
import ./town { Address, Firm, Landmark, Move, Shop, Town }

pub const mill_street = Address { number: 14, street: "Mill Street" }
pub const river_road = Address { number: 8, street: "River Road" }

// It opens in 1921, moves in 1929 and closes in March 1939.
pub const bakery = Shop {
  firm: Firm { given_name: "Anton", surname: "Novak", gender: :man, trade: :baker },
  opened: 100,
  closed: 1000,
  first_address: mill_street,
  move: Move { week: 500, to: river_road },
  fate: :lighthouse,
}

// It takes the bakery's first address, while the bakery trades on at its second.
pub const hat_shop = Shop {
  firm: Firm { given_name: "Ida", surname: "Finch", gender: :woman, trade: :milliner },
  opened: 520,
  closed: 2200,
  first_address: mill_street,
  fate: :circus,
}

// It takes the bakery's last address.
pub const laundry = Shop {
  firm: Firm { given_name: "Otto", surname: "Lund", gender: :man, trade: :launderer },
  opened: 1030,
  closed: 1800,
  first_address: river_road,
  fate: :fire,
}

// It opens in 1938.
pub const bridge = Landmark { work: :iron_bridge, opened: 960 }

pub const millbrook = Town {
  name: "Millbrook",
  seed: 1,
  shops: [bakery, hat_shop, laundry],
  landmarks: [Landmark { work: :bandstand, opened: 60 }, bridge],
}

pub const bakery_sighting = Sighting { firm: bakery.firm, address: mill_street, week: 200 }
pub const bakery_question = Question.sighting(bakery_sighting, :receipt)

// It shows the bakery after its move, in week 960.
pub const bakery_photograph =
  Question.photograph(Photograph { address: river_road, work: :iron_bridge })

// What's known once the bakery's change of address has been shown.
pub const moved = Findings.new(bakery_question)
  .with_notice(:about(bakery.firm, :removal(mill_street, river_road)), 502)

pub const dated_photograph = Findings.new(bakery_photograph).with_headline(bridge)

// The film starts here, at January 5, 1940, when the question is a photograph.
pub const photograph_start = 1044

// Returns the least that a patron can know once she has her shop's name.
pub fn once_named(town: Town, question: Question) -> Findings {
  start = Findings.new(question)
  :photograph(photograph) = question else return start
  landmark =
    town.landmarks.first_where(one => one.work == photograph.work) else panic("it never opened")
  start.with_headline(landmark)
    .with_notice(:about(question.shop_in(town).firm, :opening(photograph.address)), landmark.opened)
}
