// Makes up a town by living through its history, a week at a time.
import random { Rng }
import ./calendar { Week, last_issue }
import ./names
import ./town { Address, Fate, Firm, Gender, Landmark, Move, PublicWork, Shop, Town, Trade }

const storefront_count = 11
const street_count = 4

// These are in weeks. The first shops open well before the reel begins.
const history_starts = -520
const shortest_life = 530
const longest_life = 1500
const shortest_stay = 150
const shortest_vacancy = 8
const longest_vacancy = 80

// The shops that open within one shortest life are all open together, which limits their number.
expect names.surnames.size
  >= storefront_count * (last_issue + 1 - history_starts).ceil_div(shortest_life)

type Storefront { address: Address, next_let: Int }

fn pick<T: Copy>(edit rng: Rng, items: [T]) -> T {
  require items.size > 0

  items[rng.below(items.size)]
}

pub fn invent(edit rng: Rng) -> Town {
  name = pick(edit rng, names.towns)
  shops = invent_shops(edit rng)
  landmarks = invent_landmarks(edit rng)

  // allow(slow-guard): The town's consistency is checked here, once for each town.
  Town { name, seed: rng.next(), shops, landmarks }
}

fn invent_storefronts(edit rng: Rng) -> List<Storefront> {
  streets = rng.sample(names.streets, street_count)
  numbers = rng.sample(List.filled_by(60, index => index + 2), storefront_count)
  var storefronts = List<Storefront>()
  for index, number in numbers {
    address = Address { number, street: streets[index % street_count] }

    // All are let before any shop can move, so that the town is full when the reel begins.
    storefronts.push(Storefront { address, next_let: history_starts + rng.below(shortest_stay) })
  }

  storefronts
}

fn invent_shops(edit rng: Rng) -> List<Shop> {
  var storefronts = invent_storefronts(edit rng), shops = List<Shop>()
  for week in history_starts..=last_issue {
    for storefront in storefronts {
      if week == storefront.next_let { find_tenant(edit rng, edit shops, storefront.address, week) }
    }

    // This comes second, so that it sees the storefronts that this week's moves have emptied.
    for edit storefront in storefronts {
      if shops.any(shop => leaves(shop, storefront.address, week)) {
        storefront.next_let = week + rng.between(shortest_vacancy, longest_vacancy)
      }
    }
  }

  shops
}

fn leaves(shop: Shop, address: Address, week: Week) -> Bool {
  (shop.move?.week == week and shop.first_address == address)
    or (shop.closed == week and shop.last_stay().address == address)
}

// Lets an empty storefront, either to a shop that moves there or to a new one.
fn find_tenant(edit rng: Rng, edit shops: List<Shop>, address: Address, week: Week) {
  if rng.chance(0.6) and shops.find_where(shop => may_move(shop, week)) is some(index) {
    shops[index].move = Move { week, to: address }
    return
  }

  firm = invent_firm(edit rng, shops, week)
  closed = week + rng.between(shortest_life, longest_life)
  shops.push(Shop {
    firm,
    opened: week,
    closed,
    first_address: address,
    fate: pick(edit rng, Fate.all),
  })
}

fn may_move(shop: Shop, week: Week) -> Bool {
  shop.move is none and shop.opened + shortest_stay <= week <= shop.closed - shortest_stay
}

// A new shop takes up a trade that the town lacks, and bread comes first.
fn invent_firm(edit rng: Rng, shops: [Shop], week: Week) -> Firm {
  lacking = Trade.all.filter(
    trade => not shops.any(shop => shop.is_open(week) and shop.firm.trade == trade)
  )
  trade: Trade = if lacking.has(:baker) { :baker } else { pick(edit rng, lacking) }
  unused = names.surnames.filter(name => not shops.any(shop => shop.firm.surname == name))
  gender = pick(edit rng, Gender.all)
  given_name = pick(edit rng, if gender is :man { names.men } else { names.women })
  Firm { given_name, surname: pick(edit rng, unused), gender, trade }
}

const weeks_per_landmark = 130

// Four of each decade's five works get built, each in its own quarter of the decade.
fn invent_landmarks(edit rng: Rng) -> List<Landmark> {
  var landmarks = List<Landmark>()
  for decade in PublicWork.all.chunks(5) {
    for work in rng.sample(decade, 4) {
      landmarks.push(Landmark {
        work,
        opened: landmarks.size * weeks_per_landmark + rng.between(40, 110),
      })
    }
  }

  landmarks
}
