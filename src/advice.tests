// What the game tells a player on reel 1, played at the keyboard.
import ./afternoon { Action }
import ./patrons { Patron }
import ./player { Player, prose }

const no_closer = "but it gets us no closer than we were.”"
const the_week = "It closed in the week of April 16, 1943. Try those town notes."

fn Player.show_thanks(edit self) -> Text { @show_paragraph("April 23, 1943", :town_notes, 1) }
fn Player.show_memory(edit self) -> Text { @show_paragraph("April 28, 1950", :town_notes, 4) }

test "once she knows the week, a memory is no clue" {
  var player = Player.at_film(:okafor)
  expect player.show_thanks().contains(the_week)
  expect player.show_memory().contains("“That's our hardware store, {no_closer}")
  expect player.wind_to("January 7, 1944").contains("“That's our hardware store, {no_closer}")
  expect player.state.afternoon.clues.size == 1
}

test "nor is it one once she knows the year" {
  var player = Player.at_film(:okafor)
  _ = player.show_paragraph("March 5, 1943", :advertisements, 4)
  _ = player.show_paragraph("October 15, 1943", :advertisements, 1)
  expect player.notebook().contains("Closed March 12, 1943 to October 8, 1943")
  expect player.show_memory().contains("“That's our hardware store, {no_closer}")
}

test "while the year is in doubt, a memory sends her to the headline for it" {
  var player = Player.at_film(:okafor)
  _ = player.show_paragraph("October 15, 1943", :advertisements, 1)
  expect player.notebook().contains("Closed October 17, 1941 to October 8, 1943")
  expect player.show_memory().contains("Find that headline.”")
  expect player.wind_to("January 7, 1944").contains("the year to search is 1943.”")
  expect player.notebook().contains("(41 issues)")
}

test "if she has learned the week since she asked for a headline, it gets the week again" {
  var player = Player.at_film(:okafor)
  expect player.show_memory().contains("Find that headline.”")
  _ = player.show_thanks()
  expect player.wind_to("January 7, 1944").contains("{the_week}”")
  expect player.state.afternoon.clues.size == 3
  expect player.notebook().count(the_week) == 2 and player.notebook().contains("{the_week} Space")
}

test "the help says how an afternoon is lost, with no scrolling" {
  var player = Player.at_film(each(:ellery, :calloway))
  expect prose(player.press("?")).contains(
    "Winding, zooming in or showing a paragraph without enough time ends the afternoon. The answer can still be shown with no time left."
  )
}

test "with no time left and the answer marked, Enter wins and a loses" {
  (key, verdict): (Str, Str) = each(("\r", "0 min to spare"), ("a", "The library is closing"))
  var player = Player.at_film(:ellery)
  _ = player.wind_to("June 26, 1936")
  expect player.press("at".repeat(23) + "f").contains("· 0 min left")
  expect player.press(key).contains(verdict)
}

// A new kind of action has to be given a row here, and a choice in the test below.
table name_in_help(action: Action) -> Str {
  :wind(_)    => "winding"
  :zoom_in(_) => "zooming in"
  :zoom_out   => "zooming out"
  :show(_)    => "showing a paragraph"
}

test "each afternoon's help warns of just the actions that can end it" {
  action: Action = each(:wind(1), :zoom_in(:advertisements), :zoom_out, :show(0))
  var player = Player.at_film(each(Patron.all))
  while player.state.afternoon.time_left > 0s { _ = player.press("at") }
  sentences = prose(player.press("?")).lower_ascii()
  is_warned_of = sentences.split('.').any(
    sentence => sentence.contains(name_in_help(action)) and sentence.contains("ends the afternoon")
  )

  player.state.act(action)
  expect is_warned_of == (player.state.afternoon.outcome == :out_of_time)
}

test "she knows her shop's addresses, even from a stranger who has left them" {
  var player = Player.at_film(:okafor)
  _ = player.show_paragraph("January 23, 1942", :advertisements, 6)
  expect player.show_paragraph("November 19, 1948", :advertisements, 1)
    .contains("Dvorak's Flowers had taken its last address")

  right_address = "“That's the right address, {no_closer}"
  expect prose(player.press("\r")).contains(right_address)
  expect player.show_paragraph("May 11, 1956", :advertisements, 1).contains(right_address)
  expect player.show_paragraph("May 11, 1956", :advertisements, 4).contains(right_address)
  expect player.show_paragraph("May 11, 1956", :town_notes, 4).contains(right_address)
  expect player.show_paragraph("October 4, 1946", :advertisements, 1).contains(
    "“That's the old address. But the hardware store moved, you know, so a stranger there proves nothing.”"
  )
  expect player.show_paragraph("November 5, 1948", :town_notes, 5)
    .contains("“I can't see what Dvorak's Flowers tells us")
  expect player.notebook().contains("(355 issues)") and player.state.afternoon.clues.size == 2
}

test "a win in a week that she already knew still ends its list with the answer" {
  var player = Player.at_film(:okafor)
  _ = player.show_memory()
  _ = player.show_thanks()
  _ = player.wind_to("January 7, 1944")
  screen = player.show_paragraph("April 16, 1943", :town_notes, 6)
  expect screen.contains("How you found it")
  expect screen.contains("{the_week} Apr 16 1943 The answer itself. Space")
}

test "the list after a loss ends with the answer" {
  (patron, ending): (Patron, Str) = each(
    (:ellery, "Look later. Jun 26 1936"),
    (:okafor, "Apr 16 1943"),
    (:winslow, "Jan 29 1932"),
    (:calloway, "Nov 5 1948"),
  )
  var player = Player.at_film(patron, size: (100, 50))
  (_, some(list)) = player.lose().cut_text("One way to find it") else panic("there's no list")
  expect prose(list).contains("{ending} The answer itself. Space")
  expect list.count("The answer itself.") == 1
  if patron == :ellery {
    expect list.lines().count(line => line.contains(" 19")) == 11
  }
}
