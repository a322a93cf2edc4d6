// What can be read while the film is moving: the masthead and the headline. No shop ever makes the
// front page, but public works do, before and after they open.
import random { Rng }
import ./calendar { Issue, Season, Year, weeks_in, whole_years_in, year_of }
import ./town { Landmark, PublicWork, Town }

pub fn title(town: Town) -> Text uses nothing {
  kinds = ["Bugle", "Clarion", "Courier", "Gazette", "Sentinel"]
  "The {town.name} {kinds[town.seed % 5]}"
}

pub fn volume(issue: Issue) -> Text uses nothing {
  year = year_of(issue)
  "Vol. {year - 1889} No. {issue - calendar.first_week_of(year) + 1}"
}

// How far along a public work is, before it opens.
pub type Stage = proposed | planned | being_built | nearly_ready

// What a headline says of the town's history, with no wording.
pub type HeadlineNews =
  | opening(PublicWork)
  | birthday(PublicWork, years: Int, fell_in: Year?)  // With no year, it's that of the issue.
  | progress(PublicWork, Stage)
  | world(Text)
  | local

pub data Headline { news: HeadlineNews, text: Text }

pub fn Headline.is_about_landmark(self) -> Bool { @news is not :world(_) | :local }

// What a reader takes the news to mean, set against the history.
pub spec fn is_true(news: HeadlineNews, town: Town, issue: Issue) -> Bool {
  match news {
    :opening(work) => any landmark in town.landmarks {
      landmark.work == work and landmark.opened == issue
    }
    :birthday(work, years, fell_in) => years >= 1 and any landmark in town.landmarks {
      landmark.work == work
        and landmark.opened < issue
        and issue == landmark.opened + weeks_in(years)
        and (fell_in else year_of(issue)) - years == year_of(landmark.opened)
    }
    :progress(work, stage) => any landmark in town.landmarks {
      landmark.work == work and match stage {
        :nearly_ready => issue < landmark.opened <= issue + 13
        :being_built => issue + 13 < landmark.opened <= issue + 52
        :planned => issue + 52 < landmark.opened <= issue + 130
        :proposed => issue + 130 < landmark.opened < issue + 260
      }
    }
    :world(_) | :local => true
  }
}

pub fn headline(town: Town, issue: Issue) -> Headline uses nothing {
  // Every headline about a public work agrees with the history.
  claim is_true(result.news, town, issue)

  // No other news ever crowds out an opening.
  claim every landmark in town.landmarks {
    if landmark.opened == issue { result.news == :opening(landmark.work) }
  }

  // A birthday gives way only to bigger news, or to that of a work that's no older. So a first
  // birthday never gives way to a later one.
  claim every landmark in town.landmarks {
    every age in 1..40 {
      if issue == landmark.opened + weeks_in(age) {
        result.news is :opening(_) | :world(_)
          or (result.news is :birthday(_, years, _) and years <= age)
      }
    }
  }

  // The inside pages use the streams from 0 up.
  var rng = random.stream(town.seed, -1 - issue)
  news: HeadlineNews = if town.landmark_in(issue) is some(work) {
    :opening(work)
  } else if world_news(calendar.date_of(issue).text()) is some(text) {
    :world(text)
  } else {
    landmark_news(edit rng, town.landmarks, issue) else :local
  }

  Headline { text: words(edit rng, news, issue).upper_ascii(), news }
}

fn landmark_news(edit rng: Rng, landmarks: [Landmark], issue: Issue) -> HeadlineNews? {
  celebrating = landmarks.filter(landmark => has_birthday(landmark, issue))
  if celebrating.max_by(landmark => landmark.opened) is some(newest) {
    years = whole_years_in(issue - newest.opened)

    // A birthday at the end of December may not be in the paper until January.
    year = year_of(newest.opened) + years
    return :birthday(newest.work, years, if year == year_of(issue) { none } else { year })
  }

  if not rng.chance(0.25) { return none }
  coming = try rng.choice(landmarks.filter(landmark => issue < landmark.opened < issue + 260))
  :progress(coming.work, stage_at(coming.opened - issue))
}

fn has_birthday(landmark: Landmark, issue: Issue) -> Bool {
  years = whole_years_in(issue - landmark.opened)
  years >= 1 and issue == landmark.opened + weeks_in(years)
}

table stage_at(weeks_to_go: Int) -> Stage {
  1..=13   => :nearly_ready
  14..=52  => :being_built
  53..=130 => :planned
  else     => :proposed
}

// This isn't given the town, so it can print only the news's own facts.
fn words(edit rng: Rng, news: HeadlineNews, issue: Issue) -> Text {
  match news {
    :opening(work) => "{work.title} opens today!"
    :birthday(work, years, none) => "{work.title} is {years.with_noun("year", "years")} old"
    :birthday(work, years, some(year)) =>
      "{work.title} was {years.with_noun("year", "years")} old in {year}"
    :progress(work, stage) =>
      rng.choice(progress(work.title, stage)) else panic("every stage has words")
    :world(text) => text
    :local => local_news(edit rng, issue)
  }
}

fn progress(work: Str, stage: Stage) -> List<Text> {
  match stage {
    :nearly_ready => [
      "{work} nearly ready",
      "{work} to open within weeks",
      "Mayor drafts {work} speech",
    ]
    :being_built => [
      "Work goes on at {work} site",
      "{work} promised within a year",
      "Half-built {work} over budget",
    ]
    :planned => ["Plans drawn for {work}", "Site sought for {work}", "{work} fund grows slowly"]
    :proposed => [
      "Citizens petition for {work}",
      "No {work} yet, says mayor",
      "Proposed {work} called folly",
    ]
  }
}

table world_news(date: Str) -> Str? {
  "1920-08-27" => "Women win the vote"
  "1927-05-27" => "Lindbergh reaches Paris"
  "1929-11-01" => "Wall Street in panic"
  "1933-03-10" => "President closes the banks"
  "1933-12-08" => "Prohibition is over"
  "1941-12-12" => "Nation at war"
  "1944-06-09" => "Allies land in France"
  "1945-05-11" => "Victory in Europe"
  "1945-08-17" => "Peace"
  "1955-04-15" => "Polio vaccine works"
  "1957-10-11" => "Russian moon circles earth"
  else         => none
}

const bodies: List<Text> = [
  "Council", "Mayor", "School board", "Grange", "Ladies' Aid", "County", "Clergy", "Judge", "Lodge",
]

const verbs: List<Text> = [
  "deplores", "looks into", "defends", "baffled by", "takes stand on", "silent on", "blamed for",
]

const topics: List<Text> = [
  "loose hogs", "dog tax", "potholes", "Sunday dancing", "pigeons", "the drains", "curfew",
  "modern youth", "ragweed", "speeding", "coal bill", "pie judging", "street lamps", "card playing",
  "river smell", "late trains", "elm beetles",
]

table seasonal(season: Season) -> [Str; 5] {
  :winter => ["Snow closes north road", "Mercury at twelve below", "River frozen over", "Grippe empties pews", "Train stuck in drift"]
  :spring => ["River over its banks", "Late frost nips blossom", "Plowing under way", "Wind takes barn roof", "Mud season sets in"]
  :summer => ["Heat wave holds", "Hail as big as eggs", "Crowds at county fair", "Farmers pray for rain", "Home nine loses again"]
  :fall   => ["Corn crop beats hopes", "Giant pumpkin disputed", "Geese go south early", "Fog halts the mail", "Apple pickers wanted"]
}

table of_its_time(year: Year) -> [Str; 3] {
  1920..=1929 => ["Still found in hayloft", "Bobbed hair spreads", "Motorcar meets cow"]
  1930..=1941 => ["Relief rolls grow", "Wheat price sinks", "Mill goes on short time"]
  1942..=1944 => ["Scrap drive tops quota", "War bond rally tonight", "Sugar ration pinches"]
  1945..=1950 => ["Houses in short supply", "Rush on stockings", "Mill adds night shift"]
  else        => ["Saucer seen over farm", "Television blamed", "Classrooms overflow"]
}

// Stepping through the lists by issue keeps a headline from repeating on one screen.
fn local_news(edit rng: Rng, issue: Issue) -> Text {
  match issue % 6 {
    0 | 3 => seasonal(calendar.season_of(issue))[issue / 3 % 5]
    1 => of_its_time(year_of(issue))[issue / 6 % 3]
    else => "{bodies[rng.below(bodies.size)]} {verbs[rng.below(verbs.size)]} {topics[issue % topics.size]}"
  }
}
