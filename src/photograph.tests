// Dating a photograph and naming its shop, played at the keyboard.
import ./app { App }
import ./player { Player, left, prose }
import ./reel

const whole_reel = "Closed January 2, 1920 to December 25, 1959 (2,087 issues)"
const after_the_photograph = "Closed November 11, 1938 to December 25, 1959 (1,103 issues)"

fn with_photograph(number: Int, street: Str) -> Player {
  var player = Player.at_request(:calloway)
  player.state = App.new(reel.with_high_school_photograph(number, street), player.state.earlier)
  _ = player.press(" ")
  player
}

fn with_dated_photograph(number: Int, street: Str) -> Player {
  var player = with_photograph(number, street)
  _ = player.press(left.repeat(5))
  player
}

test "the opening dates the photograph, and its birthday doesn't" {
  var player = with_photograph(20, "River Road")
  expect prose(player.look()).starts_with("What became of the shop at 20 River Road? 1:00 pm")
  expect player.look().contains("Friday, January 5, 1940")
  expect player.notebook().contains(
    "“20 River Road, the day the high school opened” Date ? Name ? Moved to ? {whole_reel}"
  )

  expect player.press(left).contains("HIGH SCHOOL IS 1 YEAR OLD")
  expect player.notebook().contains("Date ?")
  _ = player.press(left.repeat(3))
  expect player.notebook().contains("Date ?")

  screen = prose(player.press(left))
  expect screen.contains("Friday, October 7, 1938") and screen.contains("3 h 58 min left")
  expect screen.contains("“November 4, 1938. That dates the photograph. Now find a notice")
  expect player.notebook()
    .contains("Date November 4, 1938 Name ? Moved to ? {after_the_photograph}")
}

test "a shop that moved after the photograph is named, and then traced" {
  var player = with_dated_photograph(20, "River Road")
  expect player.show_words("October 28, 1938", "At 20 River Road since 1937")
    .contains("may have left")
  expect player.notebook().contains("Name ? Moved to ? {after_the_photograph}")

  expect player.show_words("December 9, 1938", "At 20 River Road since 1937")
    .starts_with("What became of Dvorak's Flowers?")
  named = "Name Dvorak's Flowers, kept by Ada Dvorak Moved to ? Closed December 16, 1938 to December 25, 1959"
  expect player.notebook().contains(named)

  expect player.show_words("June 15, 1945", "At 20 River Road since 1945")
    .contains("proves nothing")
  expect player.notebook().contains(named)
  expect player.show_words("June 16, 1944", "Dvorak's Flowers:").contains("Look later.”")
  expect player.notebook().contains("Moved to 12 Front Street")
  expect player.show_words("November 5, 1948", "It Works").contains("to spare")
}

test "a shop that came in the photograph's year needs that very issue, or an early anniversary" {
  var player = with_dated_photograph(52, "Mill Street")
  anniversary = "Eckert's Studio has lately completed 1 year"
  expect player.show_words("December 2, 1938", "At 52 Mill Street since 1938")
    .contains("may have come since")
  expect player.show_words("November 24, 1939", anniversary).contains("may have come since")
  expect player.notebook().contains("Name ? Moved to ? {after_the_photograph}")

  (date, words): (Str, Str) =
    each(("October 6, 1939", anniversary), ("November 4, 1938", "opened Eckert's Studio"))
  expect player.show_words(date, words).starts_with("What became of Eckert's Studio?")
}

test "a shop that moved before the photograph has its last address there" {
  var player = with_dated_photograph(34, "Front Street")
  expect player.show_words("November 18, 1938", "since 1937.\nFormerly at 26 Elm Street")
    .starts_with("What became of Bauer's Pharmacy?")
  named = "Moved to 34 Front Street Closed November 25, 1938 to December 25, 1959"
  expect player.notebook().contains(named)

  for (date, words) in [
    ("April 9, 1937", "Bauer's Pharmacy:"),
    ("March 10, 1939", "Amato's Meat Market:"),
  ] {
    _ = player.show_words(date, words)
    expect player.notebook().contains(named)
  }

  expect player.show_words("March 23, 1956", "Chen's Cycles has just moved")
    .contains("Look here or earlier.”")
  expect player.notebook().contains("Closed November 25, 1938 to March 23, 1956")
}

test "until the photograph is dated she only asks for the date, but the answer still wins" {
  var player = with_photograph(20, "River Road")
  for (date, words) in [
    ("June 16, 1944", "Dvorak's Flowers:"),
    ("October 15, 1954", "Bauer's Pharmacy will not reopen"),
  ] {
    before = copy player.state.afternoon
    expect player.show_words(date, words).contains(
      "“I can make nothing of that yet. First we need the photograph's date. Find the headline of the day the high school opened.”"
    )
    winding = 1s * (player.state.afternoon.issue - before.issue)
    expect player.state.afternoon.time_left == before.time_left - winding - 5m - 2m
    expect player.notebook().contains(whole_reel)
  }

  screen = player.show_words("November 5, 1948", "It Works")
  expect screen.contains("to spare") and not screen.contains("How you found it")
}

test "until the shop is named, only the newspaper has its name, owner or trade" {
  var player = Player.at_request(:calloway, reel: u32(each(1..7)))
  firm = player.state.case().question.shop_in(player.state.reel.town).firm
  var seen: List<Text> = [player.look(), player.press(" ?")]
  _ = player.press(" ")
  for action in copy player.state.case().trail {
    if player.state.afternoon.findings.firm() is not none { break }
    seen += [player.notebook(), player.state.remark]  // The notebook is under the top line too.
    player.state.act(action)
  }

  for secret in [firm.surname, firm.given_name, firm.trade.sign, firm.trade.noun] {
    expect not prose(seen.join(" ")).contains(secret)
  }

  expect player.notebook().contains(firm.owner())
}

fn dated_on_reel(number: u32, date: Str) -> Player {
  var player = Player.at_film(:calloway, reel: number)
  expect player.wind_to(date).contains("“{date}. That dates the photograph.")
  player
}

test "a sixth anniversary that counts back to the issue after the photograph's names no shop" {
  var player = dated_on_reel(485, "May 16, 1941")
  expect player.show_paragraph("May 23, 1947", :town_notes, 4).contains(
    "“That shop was there after the photograph, but it may have come since. Who was at 2 Front Street on May 16, 1941?”"
  )
  expect player.notebook().contains("Name ?")

  (date, number): (Str, Size) = each(("May 16, 1947", 2), ("May 22, 1942", 3))
  expect player.show_paragraph(date, :town_notes, number).contains("So it's Abbott's Cycles!")
}

test "nor does such a seventeenth" {
  var player = dated_on_reel(6614, "September 1, 1933")
  expect player.show_paragraph("September 8, 1950", :town_notes, 7).contains("may have come since")
  expect player.notebook().contains("Name ?")
}
