// The paper comes out each Friday, so the town's time is counted in weeks. Week 0 is the first
// issue on the reel, that of January 2, 1920.
import time

pub const first_year = 1920
pub const last_year = 1959
pub const last_issue = 2086

// The town's history begins before the reel does, and goes on after it.
pub type Week = Int where -1000 <= it <= 4000
pub type Year = Int where 1900 <= it <= 1999

// A week whose paper is on the reel.
pub type Issue = Int where 0 <= it <= last_issue

// Every fourth year of this century is a leap year, which keeps the arithmetic simple enough for
// proofs about clues.
const days_in_four_years = 1461
const first_friday = time.Date { year: first_year, month: 1, day: 2 }

pub fn year_of(week: Week) -> Year {
  first_year + (4 * (7 * week + 1)).floor_div(days_in_four_years)
}

pub fn first_week_of(year: Int) -> Int {
  require 1800 <= year <= 2100
  claim every week: Week { (week >= result) == (year_of(week) >= year) }

  (days_in_four_years * (year - first_year) - 4).ceil_div(4 * 7)
}

pub fn last_week_of(year: Int) -> Int { first_week_of(year + 1) - 1 }

pub fn whole_years_in(weeks: Int) -> Int { (4 * 7 * weeks).floor_div(days_in_four_years) }

// Returns the fewest weeks that make up that many whole years.
pub fn weeks_in(years: Int) -> Int { (days_in_four_years * years).ceil_div(4 * 7) }

pub fn date_of(week: Week) -> time.Date {
  first_friday.plus_days(7 * week) else panic("every Week is in the twentieth century")
}

// Whether the issue's month and day, that many years earlier, falls in the week of `target` or
// before it. February 28 stands for a February 29 that's missing.
pub fn counts_back_to(issue: Issue, years: Int, target: Issue) -> Bool {
  require -100 <= years <= 100

  // The paper counts anniversaries in weeks, and the calendar never reaches further back than that.
  claim if result and years >= 0 { issue - weeks_in(years) <= target }

  day = date_of(issue).plus_months(-12 * years) else panic("it's within a century of the reel")

  // At most every fourth year has a leap day.
  proof time.date_round_trip_from_day(first_friday.day_number() + 7 * issue)
  prove first_year <= date_of(issue).year <= last_year
  prove if years >= 0 {
    4 * (date_of(issue).day_number() - day.day_number()) <= days_in_four_years * years + 3
  }

  day < date_of(target + 1)
}

pub type Season = winter | spring | summer | fall

pub fn season_of(week: Week) -> Season { Season.all[date_of(week).month % 12 / 3] }

fn month_name(week: Week) -> Text { time.month_names[date_of(week).month - 1] }

pub fn month_and_year(week: Week) -> Text { "{month_name(week)} {year_of(week)}" }

pub fn long_date(week: Week) -> Text { "{month_name(week)} {date_of(week).day}, {year_of(week)}" }

// These all have the same width, so that they line up in a list.
pub fn short_date(week: Week) -> Text {
  day = "{date_of(week).day}".pad_start(2)
  "{month_name(week).first_bytes(3)} {day} {year_of(week)}"
}
