// The one history that everything on the reel is printed from.
import ./calendar { Issue, Week }

pub table Trade | sign: Str     | noun: Str {
  baker         | "Bakery"      | "bakery"
  barber        | "Barber Shop" | "barber shop"
  bookseller    | "Books"       | "bookshop"
  butcher       | "Meat Market" | "meat market"
  cobbler       | "Shoe Repair" | "shoe shop"
  confectioner  | "Candies"     | "candy store"
  druggist      | "Pharmacy"    | "pharmacy"
  florist       | "Flowers"     | "flower shop"
  grocer        | "Grocery"     | "grocery"
  ironmonger    | "Hardware"    | "hardware store"
  launderer     | "Laundry"     | "laundry"
  mechanic      | "Cycles"      | "bicycle shop"
  milliner      | "Hats"        | "hat shop"
  photographer  | "Studio"      | "portrait studio"
  tailor        | "Tailoring"   | "tailor shop"
  watchmaker    | "Clocks"      | "clock shop"
}

pub type Gender = man | woman

// Who a shop is. This holds no dates, so a notice can carry it without giving anything away.
pub data Firm { given_name: Text, surname: Text, gender: Gender, trade: Trade }

pub fn Firm.name(self) -> Text { "{@surname}'s {@trade.sign}" }
pub fn Firm.owner(self) -> Text { "{@given_name} {@surname}" }

pub data Address { number: Int, street: Text }

pub Address is Shown {
  fn text(self) -> Text { "{@number} {@street}" }
}

// Why a shop closed.
pub type Fate =
  | fire
  | legacy
  | marriage
  | circus
  | generosity
  | invention
  | lighthouse
  | homeland
  | spring
  | orchard

pub data Move { week: Week, to: Address }

// A shop trades from the week `opened` until the week before `closed`, and moves at most once.
pub data Shop {
  firm: Firm,
  opened: Week,
  closed: Week,
  first_address: Address,
  move: Move? = none,
  fate: Fate,
}
  where opened < closed
    and (if move is some(made) {
      opened < made.week < closed and made.to != first_address
    } else {
      true
    })

pub fn Shop.is_open(self, week: Int) -> Bool { @opened <= week < @closed }

// A shop's time at one address, up to but not including the week `until`.
pub data Stay { address: Address, from: Week, until: Week }

pub fn Shop.first_stay(self) -> Stay {
  Stay { address: @first_address, from: @opened, until: @move?.week else @closed }
}

// This is the first stay too, if the shop never moves.
pub fn Shop.last_stay(self) -> Stay {
  move = @move else return @first_stay()
  Stay { address: move.to, from: move.week, until: @closed }
}

pub fn Shop.stay_in(self, week: Int) -> Stay? {
  claim (result is not none) == (@opened <= week < @closed)
  claim if result is some(stay) {
    if @move is some(move) and move.week <= week {
      stay == Stay { address: move.to, from: move.week, until: @closed }
    } else {
      stay == Stay { address: @first_address, from: @opened, until: @move?.week else @closed }
    }
  }

  if not @is_open(week) { return none }
  if @move is some(move) and week >= move.week { @last_stay() } else { @first_stay() }
}

pub fn Stay.overlaps(self, other: Stay) -> Bool {
  @address == other.address and @from < other.until and other.from < @until
}

// A town this small has only one shop of each trade at a time.
fn Shop.clashes_with(self, other: Shop) -> Bool {
  @firm.surname == other.firm.surname
    or (@firm.trade == other.firm.trade and @opened < other.closed and other.opened < @closed)
    or @first_stay().overlaps(other.first_stay())
    or @first_stay().overlaps(other.last_stay())
    or @last_stay().overlaps(other.first_stay())
    or @last_stay().overlaps(other.last_stay())
}

// In the order in which a town might come to want them.
pub table PublicWork | title: Str {
  bandstand          | "bandstand"
  water_tower        | "water tower"
  iron_bridge        | "iron bridge"
  library            | "library"
  picture_house      | "picture house"
  grain_elevator     | "grain elevator"
  post_office        | "post office"
  town_clock         | "town clock"
  reservoir          | "reservoir"
  high_school        | "high school"
  firehouse          | "firehouse"
  airfield           | "airfield"
  cannery            | "cannery"
  hospital           | "hospital"
  ballpark           | "ballpark"
  radio_station      | "radio station"
  swimming_pool      | "swimming pool"
  drive_in           | "drive-in"
  bowling_alley      | "bowling alley"
  bypass             | "bypass"
}

// An opening that makes the headlines, and that people date their memories by.
pub data Landmark { work: PublicWork, opened: Issue }

// The seed picks which of the things that are true get printed in each issue.
pub data Town { name: Text, seed: u64, shops: List<Shop>, landmarks: List<Landmark> }
  where every one in shops {
    every other in shops { one == other or not one.clashes_with(other) }
  }
    and every later in 0..shops.size {
      every sooner in 0..later { shops[sooner] != shops[later] }
    }
    and every one in landmarks {
      every other in landmarks {
        one == other or (one.work != other.work and one.opened != other.opened)
      }
    }

pub fn Town.shop_of(self, firm: Firm) -> Shop? { @shops.first_where(shop => shop.firm == firm) }

// Returns the work whose opening is this issue's headline.
pub fn Town.landmark_in(self, issue: Issue) -> PublicWork? {
  @landmarks.first_where(landmark => landmark.opened == issue)?.work
}

// What a Town's rule means for a reader, said without the helpers that check it.
pub proof fn shops_are_told_apart(town: Town, one: Shop, other: Shop, week: Week) {
  require town.shops.has(one), town.shops.has(other), one != other
  claim one.firm.surname != other.firm.surname
  claim if one.stay_in(week) is some(here) and other.stay_in(week) is some(there) {
    here.address != there.address and one.firm.trade != other.firm.trade
  }
}
