fn town_from(seed: Int) -> Town {
  var rng = random.new(seed)
  invent(edit rng)
}

test "in every week, each open shop has an address and a trade to itself" {
  invented = town_from(each(0..10))
  expect Set.of(invented.shops.map(shop => shop.firm.surname)).size == invented.shops.size
  for week in 0..=last_issue {
    open = invented.shops.filter(shop => shop.opened <= week < shop.closed)
    expect open.size >= 4
    expect Set.of(open.filter_map(shop => shop.stay_in(week)?.address)).size == open.size
    expect Set.of(open.map(shop => shop.firm.trade)).size == open.size
  }
}

test "a seed always makes the same town" (seed: u32) { expect town_from(seed) == town_from(seed) }

expect town_from(1).shops != town_from(2).shops
expect Set.of(names.surnames).size == names.surnames.size
