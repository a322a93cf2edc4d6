import ./history
import ./names
import ./sample { bridge, millbrook }

test "a landmark's headlines say whether it's past or still to come" {
  for issue in 0..=calendar.last_issue {
    text = headline(millbrook, issue).text
    if not text.contains("IRON BRIDGE") { continue }
    expect text.ends_with("OPENS TODAY!") == (issue == bridge.opened)
    expect text.ends_with(" OLD") == (issue > bridge.opened)
  }
}

expect headline(millbrook, 960).text == "IRON BRIDGE OPENS TODAY!"
expect headline(millbrook, 960 + 522).text == "IRON BRIDGE IS 10 YEARS OLD"
expect headline(millbrook, 513).text == "WALL STREET IN PANIC"
expect title(millbrook) == "The Millbrook Clarion"

expect volume(0) == "Vol. 31 No. 1"
  and volume(52) == "Vol. 31 No. 53"
  and volume(53) == "Vol. 32 No. 1"

// The fewest and the most days until a work opens that each headline allows, with # for the work.
table days_to_go(pattern: Str) -> (Int, Int)? {
  "# NEARLY READY" or "# TO OPEN WITHIN WEEKS" or "MAYOR DRAFTS # SPEECH" => (1, 91)
  "WORK GOES ON AT # SITE" or "# PROMISED WITHIN A YEAR" or "HALF-BUILT # OVER BUDGET" => (92, 365)
  "PLANS DRAWN FOR #" or "SITE SOUGHT FOR #" or "# FUND GROWS SLOWLY" => (366, 913)
  "CITIZENS PETITION FOR #" or "NO # YET, SAYS MAYOR" or "PROPOSED # CALLED FOLLY" => (914, 1826)
  else => none
}

// Whether a headline is true of a work that opened in that issue. This goes by the words and the
// real calendar alone, and refuses any words that it doesn't know.
fn reads_true(pattern: Str, issue: Issue, opened: Issue) -> Bool {
  if issue == opened { return pattern == "# OPENS TODAY!" }
  if issue < opened {
    return days_to_go(pattern) is some((fewest, most)) and fewest <= 7 * (opened - issue) <= most
  }

  months = calendar.date_of(opened).months_until(calendar.date_of(issue))
  age = if months == 12 { "1 YEAR" } else { "{months / 12} YEARS" }

  // Counting back from the year in the headline, or else the masthead, gives that of the opening.
  year = calendar.date_of(opened).year + months / 12
  months % 12 == 0
    and pattern
      == if year == calendar.date_of(issue).year {
        "# IS {age} OLD"
      } else {
        "# WAS {age} OLD IN {year}"
      }
}

// Sets each of the town's headlines against its history, and returns the works that they name.
fn check_headlines(town: Town) -> Set<PublicWork> {
  titles = PublicWork.all.map(work => (work, work.title.upper_ascii()))
  surnames = Set.of(names.surnames.map(surname => surname.upper_ascii()))
  var named = Set<PublicWork>()
  for issue in 0..=calendar.last_issue {
    shown = headline(town, issue)
    expect not shown.text.words().any(word => surnames.has(word.trim_suffix("'S")))
    expect shown.is_about_landmark() == titles.any(((_, title)) => shown.text.contains(title))

    for (work, title) in titles {
      opened = town.landmarks.first_where(landmark => landmark.work == work)?.opened
      if opened == issue { expect shown.text == "{title} OPENS TODAY!" }
      if not shown.text.contains(title) { continue }

      expect opened is some(week) and reads_true(shown.text.replace(title, "#"), issue, week)
      named.add(work)
    }
  }

  // A birthday gives way only to bigger news, or to another birthday in the same week.
  for landmark in town.landmarks {
    for years in 1..40 {
      issue = Issue.of(landmark.opened + weeks_in(years)) else break
      expect headline(town, issue).news is :birthday(_, _, _) | :opening(_) | :world(_)
    }
  }

  named
}

test "in invented towns, the headlines tell the truth about every public work" {
  var named = Set<PublicWork>()
  for seed in 0..8 {
    var rng = random.new(seed)
    named.add_all(check_headlines(history.invent(edit rng)))
  }

  expect named.size == PublicWork.all.size
}

test "an opening is reported at either end of the reel, and whatever else is news" {
  crowded = Town {
    ..millbrook,
    landmarks: [
      Landmark { work: :bandstand, opened: 0 },
      Landmark { work: :library, opened: 53 },    // the bandstand's first birthday
      Landmark { work: :airfield, opened: 513 },  // the panic on Wall Street
      Landmark { work: :cannery, opened: 514 },
      Landmark { work: :bypass, opened: calendar.last_issue },
    ],
  }

  expect check_headlines(crowded).size == 5
}

test "a birthday that's printed after New Year says which year it fell in" {
  town = Town { ..millbrook, landmarks: [Landmark { ..bridge, opened: 991 }] }  // December 30, 1938
  expect headline(town, 991 + 53).text == "IRON BRIDGE WAS 1 YEAR OLD IN 1939"  // January 5, 1940
}

test "a new work's birthday isn't hidden by an old one's" {
  // These opened 28 years apart to the day, so they share every birthday.
  town = Town {
    ..millbrook,
    landmarks: [
      Landmark { work: :bandstand, opened: 60 },
      Landmark { work: :bypass, opened: 1521 },
    ],
  }

  expect headline(town, 60 + 53).text == "BANDSTAND IS 1 YEAR OLD"
  expect headline(town, 1521 + 53).text == "BYPASS IS 1 YEAR OLD"
}
