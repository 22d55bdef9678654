import ./catering { new_york }

fn at(date: Str, hour: Str) -> Minute {
  minute_at(
    new_york(),
    time.Date.parse(date) else panic("that's a date"),
    time.TimeOfDay.parse(hour) else panic("that's a time"),
  )
}

test "times print as the wall clock shows them" {
  start = at("2027-01-07", "22:05")
  expect day_and_hour(new_york(), start) == "Thu 7 Jan 22:05"
  expect hours(new_york(), Span { start, end: start + 60 }) == "22:05-23:05"
  expect hours(new_york(), Span { start, end: start + 120 }) == "22:05 to Fri 8 Jan 00:05"
}

test "the night when the clocks go forward is an hour shorter" {
  expect at("2027-03-14", "08:00") - at("2027-03-13", "20:00") == 11 * 60
  expect at("2027-03-14", "02:30") fails :skipped
}

test "the hour that repeats can't be entered, and is labeled when it's printed" {
  expect at("2027-11-07", "01:30") fails :repeated
  start = at("2027-11-07", "00:30") + 60
  expect hours(new_york(), Span { start, end: start + 60 }) == "01:30 EDT-01:30 EST"
}

expect [0, 45, 180, 90].map(minutes => length(minutes)) == ["0m", "45m", "3h", "1h30m"]
