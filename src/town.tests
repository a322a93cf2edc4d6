import ./sample { bakery, hat_shop, laundry, mill_street, river_road }

test "a shop is at one address in each week that it's open" {
  addresses = [99, 100, 499, 500, 999, 1000].map(week => bakery.stay_in(week)?.address)
  expect addresses == [none, mill_street, mill_street, river_road, river_road, none]
}

test "a shop may follow another at once, but not overlap it" {
  expect not bakery.clashes_with(Shop { ..laundry, opened: 1000 })
  expect bakery.clashes_with(Shop { ..laundry, opened: 999 })
  expect not bakery.clashes_with(Shop { ..hat_shop, opened: 500 })
  expect bakery.clashes_with(Shop { ..hat_shop, opened: 499 })
  expect bakery.clashes_with(Shop { ..hat_shop, move: Move { week: 999, to: river_road } })
}

test "two shops can't have one name" {
  expect bakery.clashes_with(Shop { ..laundry, firm: Firm { ..laundry.firm, surname: "Novak" } })
}

test "two shops of one trade can't be open together" {
  rival = Shop { ..hat_shop, firm: Firm { ..hat_shop.firm, trade: :baker } }
  expect bakery.clashes_with(Shop { ..rival, opened: 999 })
  expect not bakery.clashes_with(Shop { ..rival, opened: 1000 })
}
