import ./sample { bakery, mill_street, millbrook, river_road }

fn bakery_news(issue: Issue) -> List<News> { about(millbrook, bakery, issue) }

const first_advertisement: News = :advertisement(mill_street, 1921, none)
const later_advertisement: News = :advertisement(river_road, 1929, mill_street)

test "nothing is said of a shop until it opens" {
  expect bakery_news(99).is_empty()
  expect bakery_news(100) == [first_advertisement, :opening(mill_street)]
  expect bakery_news(106) == [first_advertisement]
}

test "an anniversary counts the years at the present address" {
  expect bakery_news(152) == [first_advertisement]
  expect bakery_news(153) == [first_advertisement, :anniversary(mill_street, 1)]
  expect bakery_news(605) == [later_advertisement, :anniversary(river_road, 2)]
}

test "after a move, the old address is to let until it has a tenant" {
  expect bakery_news(500)
    == [later_advertisement, :removal(mill_street, river_road), :to_let(mill_street, river_road)]
  expect bakery_news(519) == [later_advertisement, :to_let(mill_street, river_road)]
  expect bakery_news(520) == [later_advertisement]
}

test "a closing is foreshadowed, reported, and then remembered" {
  expect bakery_news(999) == [later_advertisement, :portent(:lighthouse)]
  expect bakery_news(1000) == [:farewell(:lighthouse)]
  expect bakery_news(1001) == [:to_let(river_road, none), :thanks(1)]
  expect bakery_news(1030).is_empty()
  expect bakery_news(1100) == [:memory(:iron_bridge, 1)]
}

test "news says where its shop is trading, where it has left, both or neither" {
  (item, trading, former): (News, Address?, Address?) = each(
    (first_advertisement, mill_street, none),
    (:opening(mill_street), mill_street, none),
    (:anniversary(river_road, 2), river_road, none),
    (later_advertisement, river_road, mill_street),
    (:removal(mill_street, river_road), river_road, mill_street),
    (:to_let(mill_street, river_road), river_road, mill_street),
    (:to_let(river_road, none), none, river_road),
    (:portent(:fire), none, none),
    (:farewell(:fire), none, none),
    (:thanks(1), none, none),
    (:memory(:iron_bridge, 1), none, none),
  )
  expect item.trading_address() == trading and item.former_address() == former
}
