// Prints a schedule: the dishes, a timeline for each station, and when the supervisor is needed.
import printf
import unicode
import zone { Zone }
import ./clock
import ./event { Event, Heat, Phase }
import ./rulings { Designation }
import ./schedule { Holding, Schedule, Stay, Task, is_cooler }
import ./spans { Span, Times, is_in_any }

// The stays of one step or hold of one dish that begin and end together at a station. `stay` is the
// first of them, and `trays` has the numbers of all their trays.
data Row { stay: Stay, trays: List<Span> }

pub fn report(local: Zone, plan: Schedule) -> Text {
  rows = rows_of(plan)
  var sections: List<Text> = [overview(local, plan), dishes(local, plan)]
  for station in 0..plan.event.stations.size {
    sections.push(timeline(local, plan, station, rows.filter(row => row.stay.station == station)))
  }

  sections.push(supervision(local, plan, rows))
  sections.join("\n")
}

// Returns the rows in order of time. A tray has the same number at each step of its dish.
fn rows_of(plan: Schedule) -> List<Row> {
  // No stay is left out, and no row is made up.
  claim every stay in plan.stays {
    any row in result { key_of(row.stay) == key_of(stay) }
  }

  claim every row in result { plan.stays.has(row.stay) }
  claim every at in 1..result.size {
    (result[at - 1].stay.start, result[at - 1].stay.end)
      <= (result[at].stay.start, result[at].stay.end)
  }

  var rows = Map<(Size, Size, Size, Phase, Int, Int), Row>()
  numbers = plan.trays_of_stays()
  for at, stay in plan.stays {
    invariant every key, row in rows { key == key_of(row.stay) and plan.stays.has(row.stay) }
    invariant every done in plan.stays[..at] { rows.has(key_of(done)) }

    rows.get_or_insert(key_of(stay), Row { stay, trays: [] }).trays.push(numbers[at])
  }

  rows.values().sorted_by(row => (row.stay.start, row.stay.end))
}

fn key_of(stay: Stay) -> (Size, Size, Size, Phase, Int, Int) {
  claim result == (stay.station, stay.dish, stay.step, stay.phase, stay.start, stay.end)

  (stay.station, stay.dish, stay.step, stay.phase, stay.start, stay.end)
}

fn overview(local: Zone, plan: Schedule) -> Text {
  var lines = List<List<Text>>()
  if plan.tasks.map(task => task.start).min() is some(first) {
    lines.push(["Work starts", clock.in_full(local, first)])
  }

  if plan.tasks.map(task => task.end).max() is some(last) {
    lines.push(["Work ends", clock.in_full(local, last)])
  }

  cutoff = plan.event.cutoff.map(minute => clock.in_full(local, minute))
  lines.push(["Cutoff", cutoff else "none"])
  lines.push(["Serving", clock.in_full(local, plan.event.serve)])
  section("PREP SCHEDULE", lines)
}

fn dishes(local: Zone, plan: Schedule) -> Text {
  section("DISHES", plan.event.ordered_dishes().map(at => {
    dish = plan.event.dishes[at]
    tasks = plan.tasks.filter(task => task.dish == at)
    ready = tasks.map(task => task.end).max() else panic("an ordered dish has tasks")
    var notes = List<Text>()
    on_last_tray = dish.portions % dish.portions_per_tray
    if on_last_tray > 0 {
      notes.push("tray {dish.trays()} has {on_last_tray.with_noun("portion")}")
    }

    stays = plan.stays.filter(stay => stay.dish == at)
    for side in Designation.all {
      if side != dish.food
          and stays.any(stay => plan.event.stations[stay.station].designation == side) {
        notes.push("uses {side} equipment")
      }
    }

    [
      dish.name,
      "{dish.food}",
      dish.portions.with_noun("portion"),
      dish.trays().with_noun("tray"),
      "ready {clock.day_and_hour(local, ready)}",
      notes.join("; "),
    ]
  }))
}

fn timeline(local: Zone, plan: Schedule, station: Size, rows: [Row]) -> Text {
  event = plan.event
  equipment = event.stations[station]
  title = "{equipment.name} ({equipment.designation} {equipment.kind}, holds {equipment.trays.with_noun("tray")})"
  if rows.is_empty() { return section(title, [["not used"]]) }

  var lines = List<List<Text>>(), history = History {}
  for row in rows {
    stay = row.stay
    var notes = history.changeovers(event, stay)
    if turned_down_from(plan, stay) is some(heat) {
      notes.insert(0, "turn down from {heat_text(heat)}")
    }

    if supervised(event, stay) is some(span) { notes.push("SUPERVISOR {clock.hours(local, span)}") }
    lines.push([
      clock.day(local, stay.start),
      clock.hours(local, Span { start: stay.start, end: stay.end }),
      job(event, stay),
      tray_numbers(row),
      stay.heat(event).map(heat => heat_text(heat)) else "",
      "{schedule.count_trays(plan.stays, station, stay.start)}/{equipment.trays} full",
      notes.join("; "),
    ])
  }

  section(title, lines)
}

// Returns the step's temperature, if the dial is turned down from it for the row that has this
// stay. The row may also have trays that come from other equipment.
fn turned_down_from(plan: Schedule, stay: Stay) -> Heat? {
  require plan.stays.has(stay)

  spec step = plan.event.dishes[stay.dish].steps[stay.step]
  claim (result is not none)
    == (is_cooler(step.hold?.heat, step.heat) and any task in plan.tasks { stays_for(task, stay) })
  claim result is none or result == step.heat

  stayer = try plan.stays.first_where(other => other.stays_in and key_of(other) == key_of(stay))
  stayer.turned_down_from(plan.event)
}

// Whether the task's trays cook at the row's station, and are then held there as part of that row.
spec fn stays_for(task: Task, row: Stay) -> Bool {
  row.phase == :held
    and (task.dish, task.step, task.station, task.end)
      == (row.dish, row.step, row.station, row.start)
    and task.held == Holding { station: row.station, until: row.end }
}

// For each food that a station has held, the other foods that have followed since it was last
// there, and the longest wait that the cook was told of for each.
data History { followers: Map<Designation, Map<Designation, Int>> = Map() }

// Returns the warnings that a station's next stay needs. The rules cover all that it has held, so
// dairy that follows meat gets one even if neutral food came between.
fn History.changeovers(edit self, event: Event, stay: Stay) -> List<Text> {
  contact = event.contact(stay.dish, stay.station)
  var warnings = List<Text>()
  for earlier in Designation.all {
    if earlier == contact.food { continue }
    edit told = @followers.get(earlier) else continue
    wait = event.rules.changeover_wait(contact, earlier)
    if told.get(contact.food) is some(longest) and wait <= longest { continue }
    told[contact.food] = wait
    pause = if wait > 0 { " {clock.length(wait)} or more" } else { "" }
    warnings.push("{contact.food}{pause} after {earlier}")
  }

  @followers[contact.food] = Map()
  warnings
}

// Lists each stretch for which the supervisor has to stay, and below it the rows that need him.
fn supervision(local: Zone, plan: Schedule, rows: [Row]) -> Text {
  event = plan.event
  duties = rows.filter_map(row => (try supervised(event, row.stay), row))
  if duties.is_empty() { return section("SUPERVISOR", [["no step needs him"]]) }

  var sections = List<Text>()
  for visit in visits(plan).spans {
    is_one_day = clock.day(local, visit.start) == clock.day(local, visit.end - 1)
    lines = duties.filter(((span, _)) => visit.has(span.start)).map(((span, row)) => {
      line: List<Text> = [
        if is_one_day { "" } else { clock.day(local, span.start) },
        clock.hours(local, span),
        event.stations[row.stay.station].name,
        job(event, row.stay),
        tray_numbers(row),
      ]

      line
    })

    title = "{clock.day(local, visit.start)} {clock.hours(local, visit)} ({clock.length(visit.end - visit.start)})"
    sections.push(indented(section(title, lines)))
  }

  "SUPERVISOR MUST BE PRESENT\n" + sections.join("")
}

fn visits(plan: Schedule) -> Times {
  // He's called for exactly the minutes that some step or hold needs him.
  claim every minute: Int {
    is_in_any(result.spans, minute)
      == any stay in plan.stays { needs_him(plan.event, stay, minute) }
  }

  // He's never called when he said that he'd be away.
  claim every minute: Int {
    if is_in_any(result.spans, minute) { is_in_any(plan.event.attendance.spans, minute) }
  }

  Times.of(plan.stays.filter_map(stay => supervised(plan.event, stay)))
}

spec fn needs_him(event: Event, stay: Stay, minute: Int) -> Bool {
  stay.start <= minute < stay.start + stay.supervised_minutes(event)
}

fn supervised(event: Event, stay: Stay) -> Span? {
  needed = stay.supervised_minutes(event)
  if needed == 0 { none } else { Span { start: stay.start, end: stay.start + needed } }
}

fn job(event: Event, stay: Stay) -> Text {
  dish = event.dishes[stay.dish]
  match stay.phase {
    :cooking => "{dish.name}: {dish.steps[stay.step].name}"
    :held => "{dish.name}: hold after {dish.steps[stay.step].name}"
  }
}

// As in "tray 3" or "trays 1-4, 7".
fn tray_numbers(row: Row) -> Text {
  runs = Times.of(row.trays).spans
  numbers = runs.map(run => if run.end - run.start == 1 {
    "{run.start}"
  } else {
    "{run.start}-{run.end - 1}"
  })

  noun = if runs.sum(run => run.end - run.start) == 1 { "tray" } else { "trays" }
  "{noun} {numbers.join(", ")}"
}

fn heat_text(heat: Heat) -> Text {
  match heat.scale {
    :celsius => "{heat.degrees}C"
    :fahrenheit => "{heat.degrees}F"
  }
}

// A title, and a table that leaves out its empty columns.
fn section(title: Str, lines: [List<Text>]) -> Text {
  var table = copy lines
  columns = if lines.first() is some(first) { first.size } else { 0 }
  for column in reverse 0..columns {
    if lines.all(line => line[column] == "") {
      for edit line in table { _ = line.remove(column) }
    }
  }

  "{printf.replace_control_chars(title)}\n{indented(unicode.format_table(table, []))}"
}

fn indented(text: Str) -> Text { text.lines().map(line => "  {line.trim_end()}\n").join("") }
