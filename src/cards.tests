// The request, the notebook, the help, the verdict and the summary, played at the keyboard.
import ./afternoon { Action }
import ./paper
import ./patrons { Patron }
import ./player { Player, down, prose }

test "the first patron asks about her great-uncle's bakery" {
  var player = Player.at_request(:ellery)
  :sighting(question, _) = copy player.state.case().question else panic("it isn't a sighting")
  screen = prose(player.look())
  expect screen.contains("My great-uncle, {question.firm.owner()}, kept the bakery")
  expect screen.contains("{question.address}, {calendar.month_and_year(question.week)}")
}

test "each patron comes on her own day, with her own keepsake" {
  (patron, day, keepsake): (Patron, Str, Str) = each(
    (:ellery, "Monday", "this receipt for a birthday cake: Yoder's Bakery"),
    (:okafor, "Tuesday", "this page from a wall calendar: Holub's Hardware"),
    (:winslow, "Wednesday", "this unpaid gas bill: Nakamura's Pharmacy"),
    (:calloway, "Thursday", "in the doorway of a shop"),
  )
  var player = Player.at_request(patron)
  screen = prose(player.look())
  expect screen.contains("{day}, at the reference desk") and screen.contains(keepsake)
}

test "the notebook keeps the clues, and costs no time" {
  var player = Player.at_film(:ellery)
  actions = copy player.state.case().trail
  answer = actions.find_last_where(action => action is :show(_)) else panic("nothing is shown")
  _ = player.play(actions[..answer])
  before = copy player.state.afternoon
  expect before.clues.size >= 4

  screen = player.press("n")
  for clue in before.clues { expect screen.contains(calendar.short_date(clue.issue)) }
  expect player.press(" ?").contains("Which way?")
  expect player.press(" ").contains("Town Notes") and player.state.afternoon == before
}

test "the help gives f on each afternoon" {
  var player = Player.at_film(each(Patron.all))
  expect prose(player.press("?")).contains(" f Mark the page's next mention of her shop")
}

test "the help explains dating and naming, and on Thursday that needs no scrolling" {
  var monday = Player.at_film(:ellery), thursday = Player.at_film(:calloway)
  expect monday.press("?").contains("Thinking is free.")
  for screen in [monday.press(down.repeat(20)), thursday.press("?")] {
    expect prose(screen).contains("Dating it Bring the opening's headline into view.")
    expect prose(screen).contains("anniversary that counts back to its week or earlier.")
  }
}

test "the help says how an afternoon is lost, with no scrolling" {
  var player = Player.at_film(each(:ellery, :calloway))
  expect prose(player.press("?")).contains(
    "Winding, zooming in or showing a paragraph without enough time ends the afternoon. The answer can still be shown with no time left."
  )
}

// A new kind of action has to be given a row here, and a choice in the test below.
table name_in_help(action: Action) -> Str {
  :wind(_)    => "winding"
  :zoom_in(_) => "zooming in"
  :zoom_out   => "zooming out"
  :show(_)    => "showing a paragraph"
}

test "each afternoon's help warns of just the actions that can end it" {
  action: Action = each(:wind(1), :zoom_in(:advertisements), :zoom_out, :show(0))
  var player = Player.at_film(each(Patron.all))
  while player.state.afternoon.time_left > 0s { _ = player.press("at") }
  sentences = prose(player.press("?")).lower_ascii()
  is_warned_of = sentences.split('.').any(
    sentence => sentence.contains(name_in_help(action)) and sentence.contains("ends the afternoon")
  )

  player.state.act(action)
  expect is_warned_of == (player.state.afternoon.outcome == :out_of_time)
}

test "a player who finds nothing is told each shop's own story, and gets no credit" {
  var player = Player.at_request(:ellery)
  for _ in 0..4 {
    _ = player.press(" ")
    screen = prose(player.lose())
    shop = player.state.case().question.shop_in(player.state.reel.town)
    expect screen.contains(
      "{calendar.long_date(shop.closed)} {stories.of(shop.firm, shop.fate).farewell}"
    )
    _ = player.press(" ")
  }

  expect player.look().contains("You answered 0 of 4") and player.look().count("not found") == 4
}

test "a player who loses is shown a trail that dates, names and traces the shop" {
  var player = Player.at_film(:calloway, reel: u32(each(1..4)), size: (100, 50))
  shop = player.state.case().question.shop_in(player.state.reel.town)
  screen = prose(player.lose())
  (dating, tracing) = screen.cut_text("So it's {shop.firm.name()}!")
  expect dating.contains("One way to find it") and dating.contains("That dates the photograph.")
  expect tracing is some(rest) and rest.count(". Look ") >= 2
}

test "the list after a loss ends with the answer" {
  (patron, ending): (Patron, Str) = each(
    (:ellery, "Look later. Jun 26 1936"),
    (:okafor, "Apr 16 1943"),
    (:winslow, "Jan 29 1932"),
    (:calloway, "Nov 5 1948"),
  )
  var player = Player.at_film(patron, size: (100, 50))
  (_, some(list)) = player.lose().cut_text("One way to find it") else panic("there's no list")
  expect prose(list).contains("{ending} The answer itself. Space")
  expect list.count("The answer itself.") == 1
  if patron == :ellery {
    expect list.lines().count(line => line.contains(" 19")) == 11
  }
}

test "a win in a week that she already knew still ends its list with the answer" {
  var player = Player.at_film(:okafor)
  _ = player.show_paragraph("April 28, 1950", :town_notes, 4)  // a memory
  _ = player.show_paragraph("April 23, 1943", :town_notes, 1)  // a card of thanks
  _ = player.wind_to("January 7, 1944")
  screen = player.show_paragraph("April 16, 1943", :town_notes, 6)
  expect screen.contains("How you found it")
  expect screen.contains(
    "It closed in the week of April 16, 1943. Try those town notes. Apr 16 1943 The answer itself. Space"
  )
}

test "wherever a player leaves the trail, to win or to lose, the list ends with the one answer" {
  var player = Player.at_film(each(Patron.all), reel: u32(each(1..4)), size: (100, 60))
  (town, wins) = (copy player.state.reel.town, each(true, false))
  shop = player.state.case().question.shop_in(town)
  answer = paper.read(town, shop.closed, :town_notes).find(:about(shop.firm, :farewell(shop.fate)))
    else panic("it isn't reported")

  for action in copy player.state.case().trail {
    var leaver = copy player
    if wins {
      leaver.state.act(:wind(shop.closed - leaver.state.afternoon.issue))
      leaver.state.act(:zoom_in(:town_notes))
      leaver.state.act(:show(answer))
    } else {
      _ = leaver.lose()
    }

    screen = prose(leaver.look())
    if wins and leaver.state.afternoon.findings.date() is none {
      expect screen.contains("to spare") and not screen.contains("How you found it")
    } else {
      expect screen.contains(if wins { "How you found it" } else { "One way to find it" })
      expect screen.contains(prose("{calendar.short_date(shop.closed)} The answer itself. Space"))
      expect screen.count("The answer itself.") == 1
    }

    player.state.act(action)
  }
}

test "the summary counts four afternoons, and keeps its best verdict for four of four" {
  (wins, verdict): ([Bool; 4], Str) = each(
    ([false, false, false, true], "You answered 1 of 4. One family"),
    ([true, true, true, false], "You answered 3 of 4. People have begun"),
    ([true, true, true, true], "You answered 4 of 4. The trustees"),
  )
  var player = Player.at_request(:ellery)
  for is_won in wins {
    _ = player.press(" ")
    _ = if is_won { player.play(player.state.case().trail) } else { player.lose() }
    _ = player.press(" ")
  }

  screen = prose(player.look())
  expect screen.contains(verdict)
  expect ["Monday Yoder's", "Tuesday Holub's", "Wednesday Nakamura's", "Thursday Dvorak's"].all(
    line => screen.contains(line)
  )
}

test "the summary says when each shop was found, and what two answers earn" {
  var player = Player.at_film(:ellery)
  for date in ["June 26, 1936", "April 16, 1943"] {
    _ = player.wind_to(date)
    expect player.press("tf\r").contains("to spare")
    _ = player.press("  ")
  }

  _ = player.lose()
  _ = player.press("  ")
  _ = player.lose()
  screen = prose(player.press(" "))
  expect screen.contains(prose("""
    Monday Yoder's Bakery, found at 1:15 pm
    Tuesday Holub's Hardware, found at 2:14 pm
    Wednesday Nakamura's Pharmacy, not found
    Thursday Dvorak's Flowers, not found
    You answered 2 of 4. Word gets around. Somebody leaves a jar of pickles on your desk. Space
    """))
}
