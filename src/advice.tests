// What a patron makes of the paragraphs that she's shown, played at the keyboard.
import ./player { Player, marked_words, prose }

const no_closer = "but it gets us no closer than we were.”"
const the_week = "It closed in the week of April 16, 1943. Try those town notes."

fn Player.show_thanks(edit self) -> Text { @show_paragraph("April 23, 1943", :town_notes, 1) }
fn Player.show_memory(edit self) -> Text { @show_paragraph("April 28, 1950", :town_notes, 4) }

test "the patron answers each paragraph that she's shown" {
  var player = Player.at_film(:ellery)
  _ = player.press("t")
  notices = player.state.afternoon.notices(player.state.reel.town)
  filler = notices.find_where(notice => notice is :filler(_, _)) else panic("there's no filler")
  screen = player.play([:show(filler)])
  expect screen.contains("what has it to do with the bakery?") and screen.contains("1:07 pm")
}

test "once she knows the week, a memory is no clue" {
  var player = Player.at_film(:okafor)
  expect player.show_thanks().contains(the_week)
  expect player.show_memory().contains("“That's our hardware store, {no_closer}")
  expect player.wind_to("January 7, 1944").contains("“That's our hardware store, {no_closer}")
  expect player.state.afternoon.clues.size == 1
}

test "nor is it one once she knows the year" {
  var player = Player.at_film(:okafor)
  _ = player.show_paragraph("March 5, 1943", :advertisements, 4)
  _ = player.show_paragraph("October 15, 1943", :advertisements, 1)
  expect player.notebook().contains("Closed March 12, 1943 to October 8, 1943")
  expect player.show_memory().contains("“That's our hardware store, {no_closer}")
}

test "while the year is in doubt, a memory sends her to the headline for it" {
  var player = Player.at_film(:okafor)
  _ = player.show_paragraph("October 15, 1943", :advertisements, 1)
  expect player.notebook().contains("Closed October 17, 1941 to October 8, 1943")
  expect player.show_memory().contains("Find that headline.”")
  expect player.wind_to("January 7, 1944").contains("the year to search is 1943.”")
  expect player.notebook().contains("(41 issues)")
}

test "if she has learned the week since she asked for a headline, it gets the week again" {
  var player = Player.at_film(:okafor)
  expect player.show_memory().contains("Find that headline.”")
  _ = player.show_thanks()
  expect player.wind_to("January 7, 1944").contains("{the_week}”")
  expect player.state.afternoon.clues.size == 3
  expect player.notebook().count(the_week) == 2 and player.notebook().contains("{the_week} Space")
}

test "after a memory whose own date gives the year, she asks for no headline but still notes it" {
  span = "Closed January 11, 1952 to December 26, 1952 (51 issues)"
  var player = Player.at_film(:okafor, reel: 31151)
  expect player.show_paragraph("January 4, 1952", :advertisements, 2).contains(", 2 of 8")
  screen = player.show_paragraph("January 2, 1953", :town_notes, 5)
  expect screen.contains(", 5 of 8")
  expect screen.contains("It closed the year after the bowling alley opened. Look earlier.”")
  expect player.notebook().contains(span) and player.state.afternoon.clues.size == 2

  expect player.wind_to("April 13, 1951")
    .contains("The bowling alley opened in 1951, so the year to search is 1952.”")
  expect player.notebook().contains(span) and player.state.afternoon.clues.size == 3
}

test "a newcomer's anniversary is counted back in weeks" {
  var player = Player.at_film(:winslow)
  screen = player.show_paragraph("November 26, 1943", :town_notes, 5)
  expect screen.contains(", 5 of 6")
  expect marked_words(player.look())
    .contains("Bauer's Pharmacy has lately completed 6 years at 34 Front Street.")
  expect screen.contains(
    "Bauer's Pharmacy had taken its customers by November 1937. Look earlier.”"
  )
  expect player.notebook().contains("Closed May 11, 1923 to November 19, 1937 (759 issues)")
}

test "she knows her shop's addresses, even from a stranger who has left them" {
  var player = Player.at_film(:okafor)
  _ = player.show_paragraph("January 23, 1942", :advertisements, 6)
  expect player.show_paragraph("November 19, 1948", :advertisements, 1)
    .contains("Dvorak's Flowers had taken its last address")

  right_address = "“That's the right address, {no_closer}"
  expect prose(player.press("\r")).contains(right_address)
  expect player.show_paragraph("May 11, 1956", :advertisements, 1).contains(right_address)
  expect player.show_paragraph("May 11, 1956", :advertisements, 4).contains(right_address)
  expect player.show_paragraph("May 11, 1956", :town_notes, 4).contains(right_address)
  expect player.show_paragraph("October 4, 1946", :advertisements, 1).contains(
    "“That's the old address. But the hardware store moved, you know, so a stranger there proves nothing.”"
  )
  expect player.show_paragraph("November 5, 1948", :town_notes, 5)
    .contains("“I can't see what Dvorak's Flowers tells us")
  expect player.notebook().contains("(355 issues)") and player.state.afternoon.clues.size == 2
}
