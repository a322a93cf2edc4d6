// How the game's time is written.

const closing_time = 5h  // after noon

// A minute that has begun counts as gone, so the time of day and the time left always add up.
fn whole_minutes(time: Duration) -> Int { time.seconds() / 60 }

pub fn time_of_day(time_left: Duration) -> Text {
  minutes = whole_minutes(closing_time) - whole_minutes(time_left)
  "{minutes / 60}:{(minutes % 60).zero_pad(2)} pm"
}

pub fn length(time: Duration) -> Text {
  minutes = whole_minutes(time)
  if minutes < 60 { "{minutes} min" } else { "{minutes / 60} h {(minutes % 60).zero_pad(2)} min" }
}

expect time_of_day(4h) == "1:00 pm" and time_of_day(0s) == "5:00 pm"
expect time_of_day(3700s) == "3:59 pm" and length(3700s) == "1 h 01 min"
expect length(5m) == "5 min"
