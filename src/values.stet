// Reads the values that lines of input are made of, such as "1h30m", "180C" and "6 trays".
import time
import unicode
import zone { Zone }
import ./clock
import ./event { Count, Heat }
import ./rulings { Designation, Minutes }
import ./spans { Minute, Span }

// What's wrong with a line, in words for whoever wrote it.
pub data Mistake { message: Text }

pub fn expected(what: Str, found: Str) -> Mistake {
  Mistake {
    message: if found == "" { "expected {what}" } else { "expected {what}, but found \"{found}\"" },
  }
}

// A line such as "Braise: oven, 3h" has a name and a list of details, which are in lower case here.
pub data Described { name: Text, details: List<Text> }

pub fn described(text: Str) -> Described {
  (name, rest) = text.cut(':')
  var details = List<Text>()
  if rest is some(list) {
    details = list.split(',').map(detail => unicode.lower(tidy(detail)))
  }

  Described { name: tidy(name), details }
}

// Leaves one space between words, and none around them.
pub fn tidy(text: Str) -> Text { unicode.words(text).join(" ") }

// Refuses a detail that's given twice, since one of the two would be ignored.
pub fn note_once(edit seen: Set<Text>, detail: Str) {
  if not seen.add(detail) { fail Mistake { message: "{detail} is given twice" } }
}

pub fn designation(word: Str) -> Designation {
  if word is "pareve" | "parve" { return :neutral }
  Designation.from_name(word) else fail expected("meat, dairy or neutral", word)
}

// Reads a number and what it counts, which may be plural: "6 trays" for the unit "tray".
pub fn count(text: Str, unit: Str) -> Count {
  wrong = expected("a number of {unit}s from 1 to 1000000, as in \"6 {unit}s\"", text)
  (digits, some(noun)) = text.cut(' ') else fail wrong
  if noun.trim_suffix("s") != unit { fail wrong }
  Count.of(digits.parse_digits(10) else fail wrong) else fail wrong
}

pub fn minutes(text: Str) -> Minutes {
  wrong = expected("whole minutes up to 1000000m, as in 45m, 3h or 1h30m", text)
  length = time.parse_duration(text) else fail wrong
  if length.micros() % 60_000_000 != 0 { fail wrong }
  Minutes.of(length.seconds() / 60) else fail wrong
}

pub fn some_minutes(text: Str) -> Minutes {
  length = minutes(text)
  if length == 0 { fail expected("at least a minute", text) }
  length
}

// Reads "180c", "350°f" or "-18 c".
pub fn heat(text: Str) -> Heat? {
  (number, scale) = if text.strip_suffix("c") is some(number) {
    (number, event.Scale.celsius)
  } else {
    (try text.strip_suffix("f"), event.Scale.fahrenheit)
  }

  Heat { degrees: try number.trim_suffix("°").trim().to_int(), scale }
}

// Reads "2027-01-08 16:10".
pub fn moment(local: Zone, text: Str) -> Minute {
  wrong = expected("a date and a time, as in 2027-01-08 16:10", text)
  (day, some(hour)) = text.cut(' ') else fail wrong
  date = time.Date.parse(day) else fail wrong
  if not 4 <= hour.size <= 5 { fail wrong }
  time_of_day = time.TimeOfDay.parse(hour.pad_start(5, '0')) else fail wrong
  clock.minute_at(local, date, time_of_day) catch e {
    fail Mistake { message: "{text} {e.message}" }
  }
}

// Reads "2027-01-08 08:00 to 12:00", or "2027-01-07 18:00 to 2027-01-08 01:00".
pub fn span(local: Zone, text: Str) -> Span {
  words = text.lower_ascii()
  (from, some(to)) =
    words.cut_text(" to ") else fail expected("hours, as in 2027-01-08 08:00 to 12:00", text)
  start = moment(local, from)
  end = if to.has(' ') { moment(local, to) } else { moment(local, "{from.cut(' ').0} {to}") }
  if end <= start {
    fail Mistake {
      message: "the end has to be after the start. If it's on a later day, give its date",
    }
  }

  Span { start, end }
}
