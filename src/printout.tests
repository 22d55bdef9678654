// Reads a printed schedule as a cook would, with none of the code that printed it.
import time
import zone
import ./catering { new_york }
import ./event { Event, Phase }
import ./spans { Minute, Span }

// One line of a station's timeline.
pub data Entry {
  station: Size,
  dish: Size,
  step: Size,
  phase: Phase,
  span: Span,
  trays: List<Int>,
  heat: Text,
  fullness: Text,
  supervised: Span?,
  notes: List<Text>,
}

// One line below a visit of the supervisor's.
pub data Duty { span: Span, station: Text, job: Text, trays: List<Int> }

pub data Visit { span: Span, length: Text, duties: List<Duty> }

// `overview` and `dishes` have the cells of each of their lines.
pub data Printout {
  overview: List<List<Text>>,
  dishes: List<List<Text>>,
  titles: List<Text>,
  entries: List<Entry>,
  visits: List<Visit>,
}

// The event only supplies the names, and the year.
pub fn read_printout(event: Event, text: Str) -> Printout {
  sections = text.split_text("\n\n").map(section => section.lines())
  expect sections.size == event.stations.size + 3
  expect sections[0][0] == "PREP SCHEDULE" and sections[1][0] == "DISHES"
  timelines = sections[2..sections.size - 1]
  var entries = List<Entry>()
  for station, lines in timelines {
    if lines[1..] == ["  not used"] { continue }
    for line in lines[1..] { entries.push(read_entry(event, station, cells(line))) }
  }

  Printout {
    overview: sections[0][1..].map(line => cells(line)),
    dishes: sections[1][1..].map(line => cells(line)),
    titles: timelines.map(lines => copy lines[0]),
    entries,
    visits: read_visits(event, sections[sections.size - 1]),
  }
}

pub fn job(event: Event, dish: Size, step: Size, phase: Phase) -> Text {
  hold = if phase == :held { "hold after " } else { "" }
  "{event.dishes[dish].name}: {hold}{event.dishes[dish].steps[step].name}"
}

fn cells(line: Str) -> List<Text> {
  line.split_text("  ").filter(cell => not cell.is_blank()).map(cell => copy cell.trim())
}

fn read_entry(event: Event, station: Size, line: [Text]) -> Entry {
  [day, hours, name, trays, ..] = line else panic("a line is too short")
  dish = event.dishes.find_where(dish => name.starts_with("{dish.name}: ")) else panic("no dish")
  step = event.dishes[dish].steps.find_where(
    step => name.replace(": hold after ", ": ").ends_with(": {step.name}")
  ) else panic("no step")
  full_at = line.find_where(cell => cell.ends_with(" full")) else panic("no count of trays")
  notes = line[full_at + 1..].flat_map(cell => cell.split_text("; ").map(note => copy note))
  calls = notes.filter_map(note => read_span(event, day, try note.strip_prefix("SUPERVISOR ")))
  expect calls.is_empty() or (calls.size == 1 and notes[notes.size - 1].starts_with("SUPERVISOR "))
  Entry {
    station,
    dish,
    step,
    phase: if name.contains(": hold after ") { :held } else { :cooking },
    span: read_span(event, day, hours),
    trays: read_trays(trays),
    heat: line[4..full_at].join(""),
    fullness: line[full_at],
    supervised: calls.first(),
    notes: notes.filter(note => not note.starts_with("SUPERVISOR ")),
  }
}

fn read_visits(event: Event, lines: [Str]) -> List<Visit> {
  if lines == ["SUPERVISOR", "  no step needs him"] { return [] }
  expect lines[0] == "SUPERVISOR MUST BE PRESENT" and lines.size > 1
  var visits = List<Visit>()
  for line in lines[1..] {
    if line.starts_with("    ") {
      edit visit = visits[visits.size - 1]

      // A duty that has no day of its own is on the day in the title above it.
      var duty = cells(line)
      if duty.size == 4 { duty.insert(0, day_of(visit.span.start)) }
      [day, hours, station, name, trays] = duty[..] else panic("a duty has four or five cells")
      span = read_span(event, day, hours)
      visit.duties.push(Duty { span, station, job: name, trays: read_trays(trays) })
    } else {
      (when, some(length)) = line.cut_text(" (") else panic("a visit has a length")
      (day, hours) = cut_day(when)
      visits.push(Visit {
        span: read_span(event, day, hours),
        length: length.trim_suffix(")"),
        duties: [],
      })
    }
  }

  visits
}

// Reads "tray 3" or "trays 1-4, 7".
fn read_trays(text: Str) -> List<Int> {
  (noun, some(runs)) = text.cut(' ') else panic("no trays")
  numbers = runs.split_text(", ").flat_map(run => {
    ends = run.split('-').map(end => end.to_int() else panic("no number"))
    List.filled_by(ends[ends.size - 1] - ends[0] + 1, at => ends[0] + at)
  })

  expect noun == if numbers.size == 1 { "tray" } else { "trays" }
  numbers
}

// Reads "09:00-11:30" or "22:00 to Fri 8 Jan 06:00".
fn read_span(event: Event, day: Str, hours: Str) -> Span {
  if hours.cut_text(" to ") is (start, some(end)) {
    return Span { start: read_minute(event, day, start), end: read_day_and_hour(event, end) }
  }

  (start, some(end)) = hours.cut('-') else panic("no hours")
  Span { start: read_minute(event, day, start), end: read_minute(event, day, end) }
}

// Reads "Fri 8 Jan 06:00" or "Fri 8 Jan 2027 06:00".
pub fn read_day_and_hour(event: Event, text: Str) -> Minute {
  (day, rest) = cut_day(text)
  (year, some(hour)) = rest.cut(' ') else return read_minute(event, day, rest)
  if year.has(':') { return read_minute(event, day, rest) }
  minute = read_minute(event, day, hour)
  expect year == formatted("%Y", minute)
  minute
}

fn cut_day(text: Str) -> (Text, Text) {
  words = text.words().list()
  (words[..3].join(" "), words[3..].join(" "))
}

// An hour that the clocks show twice has to say which one it means.
fn read_minute(event: Event, day: Str, hour: Str) -> Minute {
  same_day = [0, -720, -1440, 720]
      .map(shift => event.serve + shift)
      .first_where(minute => day_of(minute) == day)
    else panic("{day} isn't near the event")
  (clock, label) = hour.cut(' ')
  wall = zone.LocalTime {
    date: new_york().to_local(Moment.from_seconds(60 * same_day)).date,
    time: time.TimeOfDay.parse(clock) else panic("{hour} isn't a time"),
  }

  match (new_york().to_moment(wall), label) {
    (:unique(moment), none) => moment.seconds() / 60
    (:ambiguous(first, _), some("EDT")) => first.seconds() / 60
    (:ambiguous(_, second), some("EST")) => second.seconds() / 60
    else => panic("{day} {hour} isn't one moment")
  }
}

pub fn day_of(minute: Minute) -> Text { formatted("%a %-d %b", minute) }

fn formatted(pattern: Str, minute: Minute) -> Text {
  new_york().format(pattern, Moment.from_seconds(60 * minute))
}
