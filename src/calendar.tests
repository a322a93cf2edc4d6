test "the reel holds every Friday of forty years" {
  expect long_date(0) == "January 2, 1920" and date_of(0).weekday() == 5
  expect long_date(last_issue) == "December 25, 1959"
  expect year_of(-1) == 1919 and year_of(last_issue + 1) == 1960
}

test "years agree with the real calendar" {
  for week in -1000..=4000 { expect year_of(week) == date_of(week).year }
}

test "an anniversary is never early, nor more than a week late" {
  for start in -520..520 {
    for years in 1..=30 {
      due = start + weeks_in(years)
      expect date_of(start).months_until(date_of(due)) == 12 * years
      expect date_of(start).months_until(date_of(due - 2)) < 12 * years
      expect whole_years_in(due - start) == years and whole_years_in(due - start - 1) == years - 1
    }
  }
}

expect short_date(0) == "Jan  2 1920" and month_and_year(9) == "March 1920"

expect [0, 9, 26, 39, 50].map(week => season_of(week))
  == [:winter, :spring, :summer, :fall, :winter]
