import ./calendar { last_issue }
import ./history
import ./sample { bakery, millbrook }

test "a shop advertises in about half of its weeks" {
  weeks = List.filled_by(last_issue + 1, issue => issue).filter(issue => {
    read(millbrook, issue, :advertisements)
      .any(notice => notice is :about(firm, :advertisement(_, _, _)) and firm == bakery.firm)
  })

  expect weeks.all(week => 100 <= week < 1000) and 400 < weeks.size < 600
}

test "a whole reel reports each closing just once, and has no thin pages" {
  var rng = random.new(each(0..3)), reported = List<Firm>()
  invented = history.invent(edit rng)
  for issue in 0..=last_issue {
    for page in Page.all {
      notices = read(invented, issue, page)
      expect notices.size >= 6
      for notice in notices {
        if notice is :about(firm, :farewell(_)) { reported.push(firm) }
      }
    }
  }

  closed = invented.shops.filter(shop => shop.closed <= last_issue).map(shop => shop.firm)
  expect reported.sorted_by(firm => firm.name()) == closed.sorted_by(firm => firm.name())
}
