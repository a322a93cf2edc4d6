// What a patron knows when she comes to the desk.
import ./calendar { Issue, first_week_of, last_issue }
import ./town { Address, Firm, PublicWork, Shop, Town }

// A shop was trading at this address in this week. A patron either brings one, or works one out
// from her photograph.
pub data Sighting { firm: Firm, address: Address, week: Issue }

// A family's scrap of paper, which has all of a sighting on it.
pub type Keepsake = receipt | calendar_page | gas_bill

// Some shop was trading at this address in the week that the work opened. This holds no name and no
// date, so code that isn't given the town can't give them away.
pub data Photograph { address: Address, work: PublicWork }

// Either shop was gone by the end of the reel. A patron who brings a sighting also knows that her
// shop moved afterward.
pub type Question = sighting(Sighting, Keepsake) | photograph(Photograph)

pub spec fn Question.is_about(self, town: Town, shop: Shop) -> Bool {
  shop.closed <= last_issue and match self {
    :sighting(seen, _) =>
      seen.firm == shop.firm and shop.stay_in(seen.week)?.address == seen.address
    :photograph(photograph) => photograph.is_of(town, shop)
  }
}

pub spec fn Photograph.is_of(self, town: Town, shop: Shop) -> Bool {
  any landmark in town.landmarks {
    landmark.work == @work and shop.stay_in(landmark.opened)?.address == @address
  }
}

// Whether the report of this firm's closing answers the question.
pub fn Question.asks_after(self, town: Town, firm: Firm) -> Bool {
  match self {
    :sighting(seen, _) => seen.firm == firm
    :photograph(photograph) => town.shop_of(firm) is some(shop)
      and town.landmarks.any(
        landmark => landmark.work == photograph.work
          and shop.stay_in(landmark.opened)?.address == photograph.address
      )
  }
}

pub fn Question.shop_in(self, town: Town) -> Shop {
  town.shops.first_where(shop => @asks_after(town, shop.firm))
    else panic("every question is about one of the town's shops")
}

// Returns the issue that the film starts at.
pub fn Question.first_issue(self) -> Issue {
  match self {
    :sighting(seen, _) => seen.week
    :photograph(_) => first_week_of(1940)
  }
}
