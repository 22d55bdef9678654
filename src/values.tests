import ./catering { new_york }

fn utc() -> Zone { Zone.new_utc() }

expect described(" Beans,  baked : Oven ,3H")
  == Described { name: "Beans, baked", details: ["oven", "3h"] }

expect described("Beans").details == []

expect designation("pareve") == :neutral

expect designation("fish") fails Mistake {
  message: "expected meat, dairy or neutral, but found \"fish\"",
}

test "a count needs its unit and its range" {
  expect count("1 tray", "tray") == 1 and count("1000000 trays", "tray") == 1_000_000
  wrong =
    each("6", "0 trays", "-1 trays", "1000001 trays", "6 portions", "99999999999999999999 trays")
  expect count(wrong, "tray") fails _
}

test "a length is in whole minutes" {
  expect minutes("1h30m") == 90 and minutes("0m") == 0 and minutes("2 days") == 2880
  expect minutes(each("", "45", "90s", "-5m", "1000001m", "9999999999999999h")) fails _
  expect some_minutes("0m") fails _
}

test "a temperature has a scale" {
  expect heat("350°f") == Heat { degrees: 350, scale: :fahrenheit }
  expect heat("-18 c") == Heat { degrees: -18, scale: :celsius }
  expect heat(each("180", "c", "beef")) is none
}

test "times and hours" {
  expect moment(utc(), "1970-01-02 8:05") == 1925
  expect span(utc(), "1970-01-01 08:00 to 09:30") == Span { start: 480, end: 570 }
  expect span(utc(), "1970-01-01 08:00 TO 09:30") == Span { start: 480, end: 570 }
  expect span(utc(), "1970-01-01 23:00 to 1970-01-02 01:00") == Span { start: 1380, end: 1500 }
  expect span(utc(), each("1970-01-01 23:00 to 01:00", "1970-01-01 08:00 to 08:00")) fails _
}

test "a time that the clocks skip or repeat is a mistake" {
  expect moment(new_york(), "2027-03-14 02:30") fails Mistake {
    message: "2027-03-14 02:30 doesn't happen, since the clocks go forward then",
  }

  expect span(new_york(), "2027-11-07 00:30 to 01:30") fails Mistake {
    message: "2027-11-07 01:30 happens twice, since the clocks go back then",
  }
}

test "a time that isn't plainly on the 24-hour clock is refused" {
  hour = each("", "4", ":10", "4:10pm", "4:10 pm", "24:00", "16:10:30")
  expect moment(utc(), "2027-01-08 {hour}") fails _
  expect moment(utc(), "2027-02-30 16:10") fails _
}
