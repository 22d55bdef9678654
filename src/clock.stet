// Converts between minutes and what the kitchen's wall clock shows.
import time
import zone { Zone }
import ./spans { Minute, Span }

pub table ClockError | message: Str {
  skipped            | "doesn't happen, since the clocks go forward then"
  repeated           | "happens twice, since the clocks go back then"
}

pub fn minute_at(local: Zone, date: time.Date, time_of_day: time.TimeOfDay) -> Minute {
  match local.to_moment(zone.LocalTime { date, time: time_of_day }) {
    :unique(moment) => moment.seconds().floor_div(60)
    :ambiguous(_, _) => fail ClockError.repeated
    :skipped(_, _) => fail ClockError.skipped
  }
}

// As in "Fri 8 Jan".
pub fn day(local: Zone, minute: Minute) -> Text { local.format("%a %-d %b", moment_of(minute)) }

// As in "16:10", or "01:30 EDT" in the hour that the clocks show twice.
pub fn hour(local: Zone, minute: Minute) -> Text {
  moment = moment_of(minute)
  is_repeated = local.to_moment(local.to_local(moment)) is :ambiguous(_, _)
  local.format(if is_repeated { "%H:%M %Z" } else { "%H:%M" }, moment)
}

// As in "Fri 8 Jan 16:10".
pub fn day_and_hour(local: Zone, minute: Minute) -> Text {
  "{day(local, minute)} {hour(local, minute)}"
}

// As in "Fri 8 Jan 2027 16:10".
pub fn in_full(local: Zone, minute: Minute) -> Text {
  "{local.format("%a %-d %b %Y", moment_of(minute))} {hour(local, minute)}"
}

// As in "09:00-11:30". The end gets its day too if it isn't the start's.
pub fn hours(local: Zone, span: Span) -> Text {
  if day(local, span.start) == day(local, span.end) {
    "{hour(local, span.start)}-{hour(local, span.end)}"
  } else {
    "{hour(local, span.start)} to {day_and_hour(local, span.end)}"
  }
}

// As in "45m", "3h" or "1h30m".
pub fn length(minutes: Int) -> Text {
  if minutes < 60 { return "{minutes}m" }
  if minutes % 60 == 0 { "{minutes / 60}h" } else { "{minutes / 60}h{minutes % 60}m" }
}

fn moment_of(minute: Minute) -> Moment { Moment.from_seconds(minute * 60) }
