// Checks that a cook and a supervisor who follow a printout to the letter keep every rule.
import ./event { Event }
import ./printout { Duty, Entry, Printout, job, read_day_and_hour }
import ./rulings { Designation }
import ./schedule { Holding, Schedule, Task }
import ./spans { Span }

pub fn audit(event: Event, printed: Printout) {
  // The proved check judges the printed times, stations and trays.
  expect Schedule.checked(event, tray_by_tray(event, printed)) succeeds
  audit_overview(event, printed)
  audit_dishes(event, printed)
  audit_timelines(event, printed)
  audit_visits(event, printed)
}

// Returns a task for each tray on each line, with the portions that the list of dishes gives it.
// A hold's line has to begin where just one of those ends.
fn tray_by_tray(event: Event, printed: Printout) -> List<Task> {
  var tasks = List<((Int, Int, Int), Task)>()
  for entry in steps_in(printed.entries) {
    Entry { dish, step, station, span, .. } = entry
    recipe = event.dishes[dish]
    line = printed.dishes.first_where(line => line[0] == recipe.name) else panic("it isn't listed")
    for tray in entry.trays {
      noted = line[line.size - 1].strip_prefix("tray {tray} has ")?.cut(' ').0.to_int()
      portions = noted else recipe.portions_per_tray
      task = Task { dish, step, station, start: span.start, end: span.end, trays: 1, portions }
      tasks.push(((dish, tray, step), task))
    }
  }

  // No number is used twice or changes between steps, which the check alone wouldn't see.
  tasks.sort_by(((key, _)) => key)
  var expected = List<(Int, Int, Int)>()
  for dish, recipe in event.dishes {
    for tray in 1..=recipe.trays() {
      for step in 0..recipe.steps.size { expected.push((dish, tray, step)) }
    }
  }

  expect tasks.map(((key, _)) => key) == expected
  for entry in printed.entries.filter(entry => entry.phase == :held) {
    for tray in entry.trays {
      at = expected.find((entry.dish, tray, entry.step)) else panic("there's no such tray")
      edit task = tasks[at].1
      expect task.held is none and task.end == entry.span.start
      task.held = Holding { station: entry.station, until: entry.span.end }
    }
  }

  tasks.map(((_, task)) => task)
}

fn steps_in(entries: [Entry]) -> List<Entry> { entries.filter(entry => entry.phase == :cooking) }

fn audit_overview(event: Event, printed: Printout) {
  expect printed.overview.map(line => line[0]) == ["Work starts", "Work ends", "Cutoff", "Serving"]
  times = printed.overview.map(line => {
    if line[1] == "none" { none } else { some(read_day_and_hour(event, line[1])) }
  })

  expect times[0] == steps_in(printed.entries).map(entry => entry.span.start).min()
  expect times[1] == steps_in(printed.entries).map(entry => entry.span.end).max()
  expect times[2] == event.cutoff and times[3] == event.serve
}

fn audit_dishes(event: Event, printed: Printout) {
  ordered = event.dishes.filter(dish => dish.portions > 0)
  expect printed.dishes.size == ordered.size
  for at, dish in ordered {
    line = printed.dishes[at]
    entries = printed.entries.filter(entry => event.dishes[entry.dish].name == dish.name)
    expect line[..4] == [
      dish.name,
      dish.food.name,
      dish.portions.with_noun("portion"),
      dish.trays().with_noun("tray"),
    ]
    expect read_day_and_hour(event, line[4].trim_prefix("ready "))
      == steps_in(entries).map(entry => entry.span.end).max()
    for side in Designation.all {
      is_used = entries.any(entry => event.stations[entry.station].designation == side)
      expect line[line.size - 1].contains("uses {side} equipment")
        == (is_used and side != dish.food)
    }
  }
}

fn audit_timelines(event: Event, printed: Printout) {
  for at, station in event.stations {
    holds = station.trays.with_noun("tray")
    expect printed.titles[at]
      == "{station.name} ({station.designation} {station.kind}, holds {holds})"
    entries = printed.entries.filter(entry => entry.station == at)
    expect entries.map(entry => (entry.span.start, entry.span.end)).is_sorted()
    rows = entries.map(entry => (entry.dish, entry.step, entry.phase, entry.span))
    expect Set.of(rows).size == rows.size
    for line, entry in entries {
      step = event.dishes[entry.dish].steps[entry.step]
      heat = if entry.phase == :held and step.hold is some(hold) { hold.heat } else { step.heat }
      expect entry.heat
        == (heat.map(set => "{set.degrees}{set.scale.name[..1].upper_ascii()}") else "")
      present = entries.filter(other => other.span.has(entry.span.start))
      expect entry.fullness == "{present.sum(other => other.trays.size)}/{station.trays} full"
      expect entry.notes == turn_down(entries, entry) + warnings(event, entries[..line], entry)
      expect entry.supervised == needs_supervisor(event, entry)
    }
  }
}

// A hold's line says to turn down if one of its trays is on a hotter line for that step, in the
// same timeline.
fn turn_down(timeline: [Entry], hold: Entry) -> List<Text> {
  cooked = steps_in(timeline).first_where(entry => {
    (entry.dish, entry.step) == (hold.dish, hold.step)
      and entry.trays.any(tray => hold.trays.has(tray))
  }) else return []

  is_lower = ["C", "F"].any(scale => {
    hold.heat.strip_suffix(scale)?.to_int() is some(low)
      and cooked.heat.strip_suffix(scale)?.to_int() is some(high)
      and low < high
  })

  if is_lower { ["turn down from {cooked.heat}"] } else { [] }
}

// A line warns of each other designation that the station has held, unless a line since then has
// already brought the same food in after as long a wait.
fn warnings(event: Event, above: [Entry], entry: Entry) -> List<Text> {
  food = event.dishes[entry.dish].food
  Designation.all.filter(earlier => earlier != food).filter_map(earlier => {
    last = try above.find_last_where(other => event.dishes[other.dish].food == earlier)
    wait = wait_after(event, entry, earlier)
    is_known = above[last + 1..].any(other => {
      event.dishes[other.dish].food == food and wait_after(event, other, earlier) >= wait
    })

    if is_known { return none }
    if wait == 0 {
      "{food} after {earlier}"
    } else {
      "{food} {length(wait)} or more after {earlier}"
    }
  })
}

fn wait_after(event: Event, entry: Entry, earlier: Designation) -> Int {
  event.rules.changeover_wait(event.contact(entry.dish, entry.station), earlier)
}

fn needs_supervisor(event: Event, entry: Entry) -> Span? {
  contact = event.contact(entry.dish, entry.station)
  needed: Int = match entry.phase {
    :cooking => event.supervised_minutes(entry.dish, entry.step, entry.station)
    :held => event.rules.supervised_minutes(contact, entry.span.end - entry.span.start)
  }

  if needed > 0 { Span { ..entry.span, end: entry.span.start + needed } } else { none }
}

fn audit_visits(event: Event, printed: Printout) {
  duties = printed.entries.filter_map(entry => Duty {
    span: try needs_supervisor(event, entry),
    station: event.stations[entry.station].name,
    job: job(event, entry.dish, entry.step, entry.phase),
    trays: entry.trays,
  })

  listed = printed.visits.flat_map(visit => visit.duties)
  expect listed.size == duties.size and duties.all(duty => listed.has(duty))
  expect listed.map(duty => duty.span.start).is_sorted()
  for at, visit in printed.visits {
    // A visit is just as long as its duties, and he can leave before the next one.
    var busy_until = visit.span.start
    for duty in visit.duties {
      expect visit.span.start <= duty.span.start <= busy_until
      busy_until = max(busy_until, duty.span.end)
    }

    expect busy_until == visit.span.end and visit.length == length(busy_until - visit.span.start)
    if at > 0 { expect printed.visits[at - 1].span.end < visit.span.start }
  }
}

fn length(minutes: Int) -> Text {
  hours = if minutes >= 60 { "{minutes / 60}h" } else { "" }
  if minutes % 60 == 0 { hours } else { "{hours}{minutes % 60}m" }
}
