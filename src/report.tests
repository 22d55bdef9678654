import ./audit { audit }
import ./catering { catering_event, held_catering_event, new_york, oven_held_catering_event }
import ./planner
import ./printout { Printout, day_of, read_printout }
import ./rulings { ChangeoverRule, Scope }
import ./samples { allow, allow_changeovers, any_event, bake, dish, event_with, oven, then_oven }

test "a changeover's wait, an idle station and a day without the supervisor" {
  dishes = [dish(:meat, 10, [bake(60)]), dish(:dairy, 10, [bake(30)])]
  var event = event_with([oven(:neutral, 1), samples.mixer(:meat, 1)], dishes)
  event.rules.contacts = [allow(:meat, :neutral), allow(:dairy, :neutral)]
  event.rules.changeovers = [allow_changeovers(after: :meat, wait: 90)]
  :found(plan) = planner.search(event) else panic("that fits")
  expect report(Zone.new_utc(), plan).ends_with("""
    neutral oven (neutral oven, holds 1 tray)
      Thu 1 Jan  07:00-08:00  meat dish: Bake   tray 1  180C  1/1 full
      Thu 1 Jan  09:30-10:00  dairy dish: Bake  tray 1  180C  1/1 full  dairy 1h30m or more after meat

    meat mixer (meat mixer, holds 1 tray)
      not used

    SUPERVISOR
      no step needs him

    """)
}

test "each duty of a visit that runs past midnight has its day" {
  var event = event_with([oven(:meat, 1)], [dish(:meat, 40, [bake(480)])])
  event.dishes[0].steps[0].supervised = 480
  event.serve = 2760
  event.open = Times.between(0, 2760)
  event.attendance = event.open
  :found(plan) = planner.search(event) else panic("that fits")
  expect report(Zone.new_utc(), plan).ends_with("""
    SUPERVISOR MUST BE PRESENT
      Thu 1 Jan 14:00 to Fri 2 Jan 22:00 (32h)
        Thu 1 Jan  14:00-22:00               meat oven  meat dish: Bake  tray 1
        Thu 1 Jan  22:00 to Fri 2 Jan 06:00  meat oven  meat dish: Bake  tray 2
        Fri 2 Jan  06:00-14:00               meat oven  meat dish: Bake  tray 3
        Fri 2 Jan  14:00-22:00               meat oven  meat dish: Bake  tray 4

    """)
}

test "a warning isn't lost because other food came between" {
  dairy = dish(:dairy, 10, [bake(10)])
  dishes = [dish(:meat, 10, [bake(60)]), dish(:neutral, 10, [bake(10)]), dairy, dairy, dairy]
  var event = event_with([oven(:neutral, 1)], dishes)
  event.rules.contacts = [
    allow(:meat, :neutral),
    allow(:neutral, :neutral),
    allow(:dairy, :neutral),
  ]
  event.rules.changeovers = [
    allow_changeovers(),
    ChangeoverRule { allows: true, scope: Scope { food: :dairy }, after: :meat, wait: 60 },
    ChangeoverRule { allows: true, scope: Scope { dish: 4 }, after: :meat, wait: 120 },
  ]

  tasks = [(0, 0), (1, 60), (2, 120), (3, 130), (4, 180)].map(((at, start)) => {
    end = start + dishes[at].steps[0].length
    Task { dish: at, step: 0, station: 0, start, end, trays: 1, portions: 10 }
  })

  expect report(Zone.new_utc(), Schedule.checked(event, tasks)).contains("""
      Thu 1 Jan  00:00-01:00  meat dish: Bake     tray 1  180C  1/1 full
      Thu 1 Jan  01:00-01:10  neutral dish: Bake  tray 1  180C  1/1 full  neutral after meat
      Thu 1 Jan  02:00-02:10  dairy dish: Bake    tray 1  180C  1/1 full  dairy 1h or more after meat; dairy after neutral
      Thu 1 Jan  02:10-02:20  dairy dish: Bake    tray 1  180C  1/1 full
      Thu 1 Jan  03:00-03:10  dairy dish: Bake    tray 1  180C  1/1 full  dairy 2h or more after meat
    """)
}

// Two trays bake side by side in two ovens, and are then held in these.
fn printed_holds(first: Size, second: Size) -> List<Text> {
  event = event_with([oven(:meat, 2), oven(:meat, 2)], [dish(:meat, 20, [then_oven(bake(60))])])
  tasks = [(0, first), (1, second)].map(((station, holder)) => {
    held = Holding { station: holder, until: 600 }
    Task { dish: 0, step: 0, station, start: 0, end: 60, trays: 1, portions: 10, held }
  })

  text = report(Zone.new_utc(), Schedule.checked(event, tasks))
  text.lines().filter_map(line => copy (try line.cut_text("hold after Bake  ").1))
}

test "a row says to turn down if any of its trays stay in, and not if they only change ovens" {
  expect printed_holds(0, 0) == ["trays 1-2  90C   2/2 full  turn down from 180C"]
  expect printed_holds(1, 1) == ["trays 1-2  90C   2/2 full  turn down from 180C"]
  expect printed_holds(1, 0) == ["tray 2  90C   1/2 full", "tray 1  90C   1/2 full"]
}

test "a cook can follow each tray through its steps by its number" (seed: u16) {
  :found(plan) = planner.search(any_event(seed)) else return
  rows = rows_of(plan)
  for at, recipe in plan.event.dishes {
    for tray in 1..=recipe.trays() {
      visits = rows.filter(row => row.stay.dish == at and row.trays.any(run => run.has(tray)))
      expect visits.map(row => Int(row.stay.step))
        == List.filled_by(recipe.steps.size, step => step)
      expect every next in 1..visits.size { visits[next - 1].stay.end <= visits[next].stay.start }
    }
  }

  expect report(Zone.new_utc(), plan).contains("SUPERVISOR")
}

test "an event with nothing ordered has an empty list of dishes" {
  :found(plan) =
    planner.search(event_with([], [dish(:meat, 0, [bake(60)])])) else panic("that fits")
  expect report(Zone.new_utc(), plan).ends_with("\nDISHES\n\nSUPERVISOR\n  no step needs him\n")
}

data Audited { event: Event, text: Text, printed: Printout }

// Draws this many events, and audits the printout of each one that gets a schedule.
fn audit_drawn(count: Int, draw: fn(Int) -> Event) -> List<Audited> {
  var audited = List<Audited>()
  for seed in 0..count {
    event = draw(seed)
    :found(plan) = planner.search(event) else continue
    text = report(new_york(), plan)
    printed = read_printout(event, text)
    audit(event, printed)
    audited.push(Audited { event, text, printed })
  }

  audited
}

// Returns the awkward things that a printout has.
fn features(event: Event, printed: Printout, text: Str) -> List<Text> {
  var found = List<Text>()
  for words in [
    " or more after ", " has 1 portion", "; uses ", "350F", "not used", " EDT", " EST",
  ] {
    if text.contains(words) { found.push(words) }
  }

  for entry in printed.entries {
    dish = event.dishes[entry.dish]
    step = dish.steps[entry.step]
    while_closed = Times.of([entry.span]).without(event.open)
    if not while_closed.is_empty() { found.push("overnight") }
    if step.within is not none { found.push("within") }
    if dish.keeps is not none { found.push("keeps") }
    if step.supervised > 0 { found.push("supervised by its recipe") }
    if entry.trays[entry.trays.size - 1] >= entry.trays[0] + entry.trays.size {
      found.push("a gap in the trays")
    }
  }

  if printed.visits.any(visit => day_of(visit.span.start) != day_of(visit.span.end)) {
    found.push("a visit past midnight")
  }

  Set.of(found).keys()
}

test "what's printed keeps every rule, and says all that the cook and the supervisor need" {
  set_time_limit(120s)
  var seen = Map<Text, Int>()
  for Audited { event, text, printed } in audit_drawn(500, catering_event) {
    for feature in features(event, printed, text) { seen.increment(feature) }
  }

  // Each of the features has to come up, or the audit could pass without meeting it.
  expect seen.size == 13 and seen.all((_, printouts) => printouts >= 4)
}

fn hold_features(event: Event, printed: Printout) -> Set<Text> {
  var found = Set<Text>()
  holds = printed.entries.filter(entry => entry.phase == :held)
  for hold in holds {
    if hold.span.end < event.serve { _ = found.add("between steps") }
    if hold.span.end > (event.cutoff else event.serve) { _ = found.add("past the cutoff") }
    if not Times.of([hold.span]).without(event.open).is_empty() { _ = found.add("overnight") }
    if hold.supervised is not none { _ = found.add("supervised") }
    if hold.notes.any(note => note.contains(" after ")) { _ = found.add("after another food") }
    if event.stations[hold.station].kind == "oven" { _ = found.add("in an oven") }
    elsewhere = holds.filter(other => other.station != hold.station)
    if elsewhere.any(other => (other.dish, other.step) == (hold.dish, hold.step)) {
      _ = found.add("spread")
    }
  }

  found
}

test "what's printed gives every waiting tray its place" {
  set_time_limit(240s)
  var seen = Map<Text, Int>()
  for Audited { event, printed, .. } in audit_drawn(200, held_catering_event) {
    for feature in hold_features(event, printed) { seen.increment(feature) }
  }

  expect seen.size == 7 and seen.all((_, printouts) => printouts >= 4)
}

test "what's printed says when to turn an oven down" {
  set_time_limit(240s)
  var seen = Map<Text, Int>()
  for Audited { event, printed, .. } in audit_drawn(200, oven_held_catering_event) {
    for hold in printed.entries.filter(entry => entry.phase == :held) {
      oven = if event.stations[hold.station].heat_change > 0 { "slow" } else { "quick" }
      note = hold.notes.first_where(note => note.starts_with("turn down"))
      seen.increment("{oven}: {note else "as it is"}")
    }
  }

  // Both kinds of oven are turned down in both scales, and both have holds that aren't.
  expect seen.size == 6 and seen.all((_, rows) => rows >= 4)
}
