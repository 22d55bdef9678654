// Places the trays of one dish, as late as they can go, among what's already booked.
part board_holds, board_lots

import ./event { Event, Step }
import ./route { Route, Slot }
import ./schedule { Holding, Task }
import ./spans { Minute, Span, Times }
import ./timeline { Load, Timeline, forever }

// How many starts to try for one tray. It needs more than one for each step only if its own steps
// compete, as when it goes back into an oven at another temperature.
const max_tries = 20_000

pub type Board {
  timelines: List<Timeline>,

  // Whether trays may stay in a station that has a heat change, for a cooler hold.
  may_turn_down: Bool,

  // Roughly how much has been computed, so that a search can stop at the same point on any machine.
  pub readonly effort_spent: Int = 0,
}

// The tasks for as many of a dish's trays as fitted.
pub data Placement { tasks: List<Task>, trays: Int }

// How to go about one dish. After each step its trays wait for at least that step's pause, which
// leaves a gap that another dish can use. `lot_sizes` has the sizes of lot that are worth trying.
// `stations` are for its steps, and `holders` for its holds.
pub data Approach {
  stations: List<Size>,
  holders: List<Size>,
  pauses: List<Int>,
  lot_sizes: List<Int>,

  // The longest that a tray is held between two steps.
  max_hold: Int = forever,
}

fn Approach.wait_before(self, steps: [Step], step: Size) -> Int {
  within = steps[step].within else forever
  if step > 0 and steps[step - 1].hold is not none { min(within, @max_hold) } else { within }
}

// When a step could start at one station.
data Opening { station: Size, starts: Times }

// Where and when a step could start, and where its trays could wait afterward.
data Choices { openings: List<Opening>, vacancies: List<Vacancy> }

// Trays that go through the whole recipe together, with a slot for each step, in order.
data Batch { trays: Int, slots: List<Slot> }

pub fn Board.new(event: Event, may_turn_down: Bool = false) -> Board {
  timelines = List.filled_by(event.stations.size, station => Timeline.new(event, station))
  Board { timelines, may_turn_down }
}

pub fn Board.clear(edit self) {
  for edit line in @timelines { line.clear() }
}

pub fn Board.remove_dish(edit self, dish: Size) {
  for edit line in @timelines { line.remove_dish(dish) }
}

// Books a placement again, after its dish was removed.
pub fn Board.restore(edit self, placement: Placement) {
  for task in placement.tasks { @book(task.dish, task.step, slot_of(task), task.trays) }
}

fn slot_of(task: Task) -> Slot {
  Slot { station: task.station, span: Span { start: task.start, end: task.end }, held: task.held }
}

fn Board.book(edit self, dish: Size, step: Size, slot: Slot, trays: Int) {
  @timelines[slot.station].book(Load { dish, step, span: slot.span, trays })
  @book_hold(dish, step, slot, trays)
}

fn Board.cancel(edit self, dish: Size, step: Size, slot: Slot, trays: Int) {
  @timelines[slot.station].cancel(Load { dish, step, span: slot.span, trays })
  hold = slot.hold() else return
  @timelines[hold.station].cancel(Load { dish, step, phase: :held, span: hold.span, trays })
}

// Books trays until the order is filled, or the next one doesn't fit. It tries to take up to
// `lot_size` of them through the recipe together.
pub fn Board.place_dish(
  edit self,
  event: Event,
  dish: Size,
  approach: Approach,
  lot_size: Int,
) -> Placement {
  steps = event.dishes[dish].steps
  by_hours = List.filled_by(steps.size, step => {
    approach.stations
      .filter(station => event.stations[station].kind == steps[step].kind)
      .map(station => Opening { station, starts: starts_by_hours(event, dish, step, station) })
  })

  var batches = List<Batch>(), placed = 0
  while placed < event.dishes[dish].trays() {
    left = event.dishes[dish].trays() - placed
    choices = @reachable(event, dish, approach, by_hours)
    if @book_lot(event, dish, approach, choices, min(lot_size, left)) is some(booked) {
      placed += booked.sum(batch => batch.trays)
      batches += booked
      continue
    }

    slots = @latest_route(event, dish, approach, choices) else break
    var trays = left
    for slot in slots {
      trays = min(@most_held(event, slot, trays), @room_in(event, slot))
    }

    if trays < 1 { panic("a route is only found where there's room") }
    for step, slot in slots { @book(dish, step, slot, trays) }
    batches.push(Batch { trays, slots })
    placed += trays
  }

  Placement { tasks: tasks_of(event, dish, batches), trays: placed }
}

fn Board.room_in(self, event: Event, slot: Slot) -> Int {
  event.stations[slot.station].trays - @timelines[slot.station].fullest(slot.span)
}

// Returns when a step could start in an empty kitchen, by the hours of the kitchen and the
// supervisor, the cutoff and serving time.
pub fn starts_by_hours(event: Event, dish: Size, step: Size, station: Size) -> Times {
  wanted = event.dishes[dish].steps[step]
  last_end = if event.cutoff is some(cutoff) { min(event.serve, cutoff - 1) } else { event.serve }
  open = event.open.intersection(Times.between(-forever, last_end))
  starts = if wanted.is_unattended {
    open.intersection(open.later_by(1 - wanted.length, 1 - wanted.length))
  } else {
    open.starts_for(wanted.length)
  }

  needed = event.supervised_minutes(dish, step, station)
  if needed == 0 { starts } else { starts.intersection(event.attendance.starts_for(needed)) }
}

// Narrows each step's openings to the starts that have room, and that the earlier steps can lead
// to. That saves the backward pass from most dead ends.
fn Board.reachable(
  edit self,
  event: Event,
  dish: Size,
  approach: Approach,
  by_hours: [List<Opening>],
) -> List<Choices> {
  steps = event.dishes[dish].steps
  var reached = List<Choices>(), ends = Times.between(-forever, forever)
  for step, wanted in steps {
    pause = if step > 0 { approach.pauses[step - 1] } else { 0 }
    may_wait = approach.wait_before(steps, step)
    var ready = ends.later_by(pause, may_wait)
    if step > 0 and steps[step - 1].hold is not none {
      ready = ready.intersection(held_until(reached[step - 1].vacancies, ends, may_wait))
    }

    var openings = List<Opening>()
    ends = Times.of([])
    for opening in by_hours[step] {
      line = @timelines[opening.station]
      starts = opening.starts.intersection(ready).without(line.blocked_starts(event, dish, step))
      @effort_spent += 10 + line.loads.size
      ends = ends.union(starts.later_by(wanted.length, wanted.length))
      openings.push(Opening { station: opening.station, starts })
    }

    reached.push(Choices { openings, vacancies: @vacancies(event, dish, step, approach.holders) })
  }

  reached
}

// Works backward from serving time, and gives each step of one tray its latest start. If that
// leaves no start for the step before, it goes back and takes the next latest.
fn Board.latest_route(
  edit self,
  event: Event,
  dish: Size,
  approach: Approach,
  choices: [Choices],
) -> List<Slot>? {
  steps = event.dishes[dish].steps
  var route = Route.new(event, dish)

  // This is a stack, with the openings for the step to place on top.
  var untried: List<List<Opening>> = [leading_to(event, approach, choices, route)]
  for _ in 0..steps.size + max_tries {
    @effort_spent += 10
    step = route.step_to_place()
    if @take_latest(edit untried[untried.size - 1], steps[step].length) is some(slot) {
      held = @with_hold(event, choices[step].vacancies, slot, route)
      route.prepend(held else panic("a start is only offered if the tray has somewhere to wait"))
      if route.is_whole() { return route.slots() }
      untried.push(leading_to(event, approach, choices, route))
    } else {
      _ = try route.take_back()
      _ = untried.pop()
    }
  }

  none
}

// Returns the openings for the step to place from which a tray could go on along the route.
fn leading_to(event: Event, approach: Approach, choices: [Choices], route: Route) -> List<Opening> {
  Choices { openings, vacancies } = choices[route.step_to_place()]
  openings.map(opening => {
    suits = window(event, approach, vacancies, opening.station, route)
    Opening { station: opening.station, starts: opening.starts.intersection(suits) }
  })
}

// Returns when the step to place could start at a station, for a tray to go on along the route.
fn window(
  event: Event,
  approach: Approach,
  vacancies: [Vacancy],
  station: Size,
  route: Route,
) -> Times {
  recipe = event.dishes[route.dish]
  step = route.step_to_place()
  until = route.needed_at(event)
  may_wait = if route.is_empty() {
    recipe.keeps else forever
  } else {
    approach.wait_before(recipe.steps, step + 1)
  }

  last_end =
    min(until - approach.pauses[step], route.leave_by(event, station, recipe.steps[step].heat))
  length = recipe.steps[step].length
  starts = Times.between(until - may_wait - length, last_end - length + 1)
  if recipe.steps[step].hold is none { return starts }

  // A tray that doesn't wait needs no place.
  var ends = Times.between(until, until + 1)
  for vacancy in vacancies {
    ends = ends.union(vacancy.entries_from(event, station, route))
  }

  starts.intersection(ends.later_by(-length, -length))
}

// Removes the latest start from the openings. In a tie it takes the fullest station, so that loads
// are shared and the other stations stay free.
fn Board.take_latest(self, edit openings: List<Opening>, length: Int) -> Slot? {
  start: Minute = try openings.filter_map(opening => opening.starts.last()).max()
  span = Span { start, end: start + length }
  at = try openings.find_min_by(opening => {
    if opening.starts.last() == start { -@timelines[opening.station].fullest(span) } else { 1 }
  })

  openings[at].starts = openings[at].starts.without(Times.between(start, start + 1))
  Slot { station: openings[at].station, span }
}

// Puts the batches in the order that they start. Only the last tray may be partly filled.
fn tasks_of(event: Event, dish: Size, batches: [Batch]) -> List<Task> {
  var tasks = List<Task>(), portions_left = event.dishes[dish].portions
  for batch in batches.sorted_by(batch => batch.slots.map(slot => slot.span.start)) {
    portions = min(portions_left, batch.trays * event.dishes[dish].portions_per_tray)
    portions_left -= portions
    for step, slot in batch.slots {
      Span { start, end } = slot.span
      tasks.push(Task {
        dish,
        step,
        station: slot.station,
        start,
        end,
        trays: batch.trays,
        portions,
        held: slot.held,
      })
    }
  }

  tasks
}
