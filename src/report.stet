// Prints a schedule: the dishes, a timeline for each station, and when the supervisor is needed.
import printf
import unicode
import zone { Zone }
import ./clock
import ./event { Event, Heat }
import ./rulings { Designation }
import ./schedule { Schedule, Task }
import ./spans { Span, Times }

// The tasks that start one step of one dish together at a station. `task` is the first of them, and
// `trays` has the numbers of all their trays.
data Row { task: Task, trays: List<Span> }

pub fn report(local: Zone, plan: Schedule) -> Text {
  rows = rows_of(plan)
  var sections: List<Text> = [overview(local, plan), dishes(local, plan)]
  for station in 0..plan.event.stations.size {
    sections.push(timeline(local, plan, station, rows.filter(row => row.task.station == station)))
  }

  sections.push(supervision(local, plan.event, rows))
  sections.join("\n")
}

// Returns the rows in order of time. A tray has the same number at each step of its dish.
fn rows_of(plan: Schedule) -> List<Row> {
  var rows = Map<(Size, Size, Size, Int), Row>()
  for at, trays in schedule.tray_numbers(plan.tasks) {
    task = plan.tasks[at]
    key = (task.station, task.dish, task.step, task.start)
    rows.get_or_insert(key, Row { task, trays: [] }).trays.push(trays)
  }

  rows.values().sorted_by(row => (row.task.start, row.task.end))
}

fn overview(local: Zone, plan: Schedule) -> Text {
  var lines = List<List<Text>>()
  if plan.tasks.map(task => task.start).min() is some(first) {
    lines.push(["Work starts", clock.in_full(local, first)])
  }

  if plan.tasks.map(task => task.end).max() is some(last) {
    lines.push(["Work ends", clock.in_full(local, last)])
  }

  cutoff = plan.event.cutoff.map(minute => clock.in_full(local, minute))
  lines.push(["Cutoff", cutoff else "none"])
  lines.push(["Serving", clock.in_full(local, plan.event.serve)])
  section("PREP SCHEDULE", lines)
}

fn dishes(local: Zone, plan: Schedule) -> Text {
  section("DISHES", plan.event.ordered_dishes().map(at => {
    dish = plan.event.dishes[at]
    tasks = plan.tasks.filter(task => task.dish == at)
    ready = tasks.map(task => task.end).max() else panic("an ordered dish has tasks")
    var notes = List<Text>()
    on_last_tray = dish.portions % dish.portions_per_tray
    if on_last_tray > 0 {
      notes.push("tray {dish.trays()} has {on_last_tray.with_noun("portion")}")
    }

    for side in Designation.all {
      if side != dish.food
          and tasks.any(task => plan.event.stations[task.station].designation == side) {
        notes.push("uses {side} equipment")
      }
    }

    [
      dish.name,
      "{dish.food}",
      dish.portions.with_noun("portion"),
      dish.trays().with_noun("tray"),
      "ready {clock.day_and_hour(local, ready)}",
      notes.join("; "),
    ]
  }))
}

fn timeline(local: Zone, plan: Schedule, station: Size, rows: [Row]) -> Text {
  event = plan.event
  equipment = event.stations[station]
  title = "{equipment.name} ({equipment.designation} {equipment.kind}, holds {equipment.trays.with_noun("tray")})"
  if rows.is_empty() { return section(title, [["not used"]]) }

  var lines = List<List<Text>>()
  for at, row in rows {
    task = row.task
    var notes = List<Text>()
    if at > 0 and changeover(event, rows[at - 1].task, task) is some(note) { notes.push(note) }
    if supervised(event, task) is some(span) { notes.push("SUPERVISOR {clock.hours(local, span)}") }
    lines.push([
      clock.day(local, task.start),
      clock.hours(local, Span { start: task.start, end: task.end }),
      job(event, task),
      tray_numbers(row),
      task.recipe_step(event).heat.map(heat => heat_text(heat)) else "",
      "{schedule.count_trays(plan.tasks, station, task.start)}/{equipment.trays} full",
      notes.join("; "),
    ])
  }

  section(title, lines)
}

// Warns the cook that a station passes from one designation to another.
fn changeover(event: Event, earlier: Task, later: Task) -> Text? {
  contact = event.contact(later.dish, later.station)
  food = event.dishes[earlier.dish].food
  if food == contact.food { return none }
  wait = event.rules.changeover_wait(contact, food)
  if wait == 0 {
    "{contact.food} after {food}"
  } else {
    "{contact.food} {clock.length(wait)} or more after {food}"
  }
}

// Lists each stretch for which the supervisor has to stay, and below it the steps that need him.
fn supervision(local: Zone, event: Event, rows: [Row]) -> Text {
  duties = rows.filter_map(row => (try supervised(event, row.task), row))
  if duties.is_empty() { return section("SUPERVISOR", [["no step needs him"]]) }

  var sections = List<Text>()
  for visit in Times.of(duties.map(((span, _)) => span)).spans {
    lines = duties.filter(((span, _)) => visit.has(span.start)).map(((span, row)) => {
      line: List<Text> = [
        clock.hours(local, span),
        event.stations[row.task.station].name,
        job(event, row.task),
        tray_numbers(row),
      ]

      line
    })

    title = "{clock.day(local, visit.start)} {clock.hours(local, visit)} ({clock.length(visit.end - visit.start)})"
    sections.push(indented(section(title, lines)))
  }

  "SUPERVISOR MUST BE PRESENT\n" + sections.join("")
}

fn supervised(event: Event, task: Task) -> Span? {
  needed = event.supervised_minutes(task.dish, task.step, task.station)
  if needed == 0 { none } else { Span { start: task.start, end: task.start + needed } }
}

fn job(event: Event, task: Task) -> Text {
  "{event.dishes[task.dish].name}: {task.recipe_step(event).name}"
}

// As in "tray 3" or "trays 1-4, 7".
fn tray_numbers(row: Row) -> Text {
  runs = Times.of(row.trays).spans
  numbers = runs.map(run => if run.end - run.start == 1 {
    "{run.start}"
  } else {
    "{run.start}-{run.end - 1}"
  })

  noun = if runs.sum(run => run.end - run.start) == 1 { "tray" } else { "trays" }
  "{noun} {numbers.join(", ")}"
}

fn heat_text(heat: Heat) -> Text {
  match heat.scale {
    :celsius => "{heat.degrees}C"
    :fahrenheit => "{heat.degrees}F"
  }
}

// A title, and a table that leaves out its empty columns.
fn section(title: Str, lines: [List<Text>]) -> Text {
  var table = copy lines
  columns = if lines.first() is some(first) { first.size } else { 0 }
  for column in reverse 0..columns {
    if lines.all(line => line[column] == "") {
      for edit line in table { _ = line.remove(column) }
    }
  }

  "{printf.replace_control_chars(title)}\n{indented(unicode.format_table(table, []))}"
}

fn indented(text: Str) -> Text { text.lines().map(line => "  {line.trim_end()}\n").join("") }
