// Finds places for trays that wait after a step with a hold.
part of board

// When a station could hold one more tray. It may go in at any of `entries`, and stay for the rest
// of that stretch of `free`. One that `is_turned_down` is only for a tray that has just cooked
// there.
data Vacancy { station: Size, free: Times, entries: Times, is_turned_down: Bool }

// Books the holds for a dish whose cooking is booked, and moves none of that. Returns its tasks
// with their holds, or none if they don't all fit, and then it books nothing.
pub fn Board.add_holds(
  edit self,
  event: Event,
  dish: Size,
  holders: [Size],
  cooking: Placement,
) -> List<Task>? {
  var batches = List<Batch>()
  for tasks in cooking.tasks.chunks(event.dishes[dish].steps.size) {
    var left = Int(tasks[0].trays)
    while left > 0 {
      slots = @held_route(event, dish, holders, tasks) else {
        @remove_dish(dish)
        @restore(cooking)
        return none
      }

      var trays = left
      for slot in slots { trays = @most_held(event, slot, trays) }
      for step, slot in slots { @book_hold(dish, step, slot, trays) }
      batches.push(Batch { trays, slots })
      left -= trays
    }
  }

  tasks_of(event, dish, batches)
}

// Returns the slots of one batch's tasks, with holds that have room for at least one of its trays.
fn Board.held_route(
  edit self,
  event: Event,
  dish: Size,
  holders: [Size],
  tasks: [Task],
) -> List<Slot>? {
  var route = Route.new(event, dish)
  for task in reverse tasks {
    vacancies = @vacancies(event, dish, task.step, holders)
    slot = try @with_hold(event, vacancies, slot_of(task), route)
    route.prepend(slot)
  }

  route.slots()
}

fn Board.vacancies(
  edit self,
  event: Event,
  dish: Size,
  step: Size,
  holders: [Size],
) -> List<Vacancy> {
  wanted = event.dishes[dish].steps[step]
  var found = List<Vacancy>()
  for station in holders {
    if not event.stations[station].can_hold_after(wanted) { continue }
    found += @vacancies_at(event, dish, step, station, is_turned_down: false)
    if @may_turn_down and event.stations[station].gains_by_turning_down(wanted) {
      found += @vacancies_at(event, dish, step, station, is_turned_down: true)
    }
  }

  found
}

fn Board.vacancies_at(
  edit self,
  event: Event,
  dish: Size,
  step: Size,
  station: Size,
  is_turned_down: Bool,
) -> List<Vacancy> {
  line = @timelines[station]
  blocked = line.blocked_for_hold(event, dish, step, is_turned_down)
  free = Times.between(-forever, event.serve).without(blocked)
  @effort_spent += 10 + line.loads.size
  needed = event.rules.supervised_minutes(event.contact(dish, station), forever)
  if needed == 0 {
    return [Vacancy { station, free, entries: free, is_turned_down }]
  }

  // He's either there for as long as the rules ask, or for all of a shorter hold.
  entries = free.intersection(event.attendance.starts_for(needed))
  watched = free.intersection(event.attendance)
  [
    Vacancy { station, free, entries, is_turned_down },
    Vacancy { station, free: watched, entries: watched, is_turned_down },
  ]
}

// Returns when the next step could start, for a tray that's done at one of `ends` and needs a place
// if it waits.
fn held_until(vacancies: [Vacancy], ends: Times, may_wait: Int) -> Times {
  var spans = copy ends.spans
  for vacancy in vacancies {
    for entry in ends.intersection(vacancy.entries).spans {
      stretch =
        vacancy.free.span_at(entry.start) else panic("a tray only goes in while there's room")
      spans.push(Span { start: entry.start, end: min(entry.end + may_wait, stretch.end + 1) })
    }
  }

  Times.of(spans)
}

// Returns when a tray could come here from `source`, after the route's step to place, and stay
// until it's needed.
fn Vacancy.entries_from(self, event: Event, source: Size, route: Route) -> Times {
  step = event.dishes[route.dish].steps[route.step_to_place()]
  heat = step.heat_while(:held)
  until = route.needed_at(event)
  needs_turning =
    @station == source and heat != step.heat and event.stations[source].heat_change > 0
  if needs_turning != @is_turned_down or until > route.leave_by(event, @station, heat) {
    return Times.of([])
  }

  stretch = @free.span_at(until - 1) else return Times.of([])
  @entries.intersection(Times.between(stretch.start, until))
}

// Gives a hold to a slot for the route's step to place, if it needs one. It prefers to turn
// the slot's station down, then the dish's own designation, and then the fullest station, so that
// the others stay free.
fn Board.with_hold(
  edit self,
  event: Event,
  vacancies: [Vacancy],
  slot: Slot,
  route: Route,
) -> Slot? {
  recipe = event.dishes[route.dish]
  wait = Span { start: slot.span.end, end: route.needed_at(event) }
  if wait.start == wait.end or recipe.steps[route.step_to_place()].hold is none { return slot }

  var usable = List<(Size, Int, Bool)>()
  for vacancy in vacancies {
    if not vacancy.entries_from(event, slot.station, route).has(wait.start) { continue }

    // Other trays of the same load may have filled it since the vacancy was found.
    trays = @timelines[vacancy.station].fullest(wait)
    @effort_spent += 10 + @timelines[vacancy.station].loads.size
    if trays < event.stations[vacancy.station].trays {
      usable.push((vacancy.station, trays, vacancy.is_turned_down))
    }
  }

  (station, _, _) = try usable.min_by(((holder, trays, is_turned_down)) => {
    (not is_turned_down, event.stations[holder].designation != recipe.food, -trays)
  })

  Slot { ..slot, held: Holding { station, until: wait.end } }
}

// Returns how many of these trays the slot's hold has room for, which is all if it has no hold.
fn Board.most_held(self, event: Event, slot: Slot, trays: Int) -> Int {
  min(trays, @room_in(event, slot.hold() else return trays))
}

fn Board.book_hold(edit self, dish: Size, step: Size, slot: Slot, trays: Int) {
  hold = slot.hold() else return
  stays_in = hold.station == slot.station
  @timelines[hold.station].book(Load { dish, step, phase: :held, span: hold.span, trays, stays_in })
}
