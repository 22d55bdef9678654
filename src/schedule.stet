// The rules that every schedule keeps. The planner only proposes tasks, and they can't be printed
// until `Schedule.checked` has accepted them.
import ./event { Count, Dish, Event, Step }
import ./rulings { Minutes }
import ./spans { Minute, Times }

// Some trays of a dish going through one step at one station. `dish`, `step` and `station` are
// positions in the event's lists.
pub data Task {
  dish: Size,
  step: Size,
  station: Size,
  start: Minute,
  end: Minute,
  trays: Count,
  portions: Size,
}

// Trays that go through a recipe together are a batch. Each batch's tasks are side by side in
// `tasks`, in the recipe's order.
pub type Schedule { pub readonly event: Event, pub readonly tasks: List<Task> }
  claim every task in @tasks { exists_in(@event, task) }

  // All work ends before the cutoff, and by serving time.
  claim every task in @tasks { task.start < task.end <= @event.serve }
  claim if @event.cutoff is some(cutoff) {
    every task in @tasks { task.end < cutoff }
  }

  // Food touches only equipment that some rule allows, and that no rule forbids.
  claim every task in @tasks { is_allowed(@event, task) }

  // The supervisor is there for every minute that needs him.
  claim every task in @tasks { is_supervised(@event, task) }

  // Each step gets its full time on the right kind of equipment, while the kitchen is open.
  claim every task in @tasks { is_as_written(@event, task) }

  // Every ordered portion goes through every step, on trays that hold it.
  claim every dish in 0..@event.dishes.size { is_complete(@event.dishes[dish], dish, @tasks) }
  claim every task in @tasks { is_on_trays(@event, task) }

  // The steps come in order, and no food waits for longer than its recipe says.
  claim every at in 0..@tasks.size { is_in_sequence(@event, @tasks, at) }

  // No equipment ever holds more trays than it fits.
  claim every station in 0..@event.stations.size {
    every minute: Int {
      trays_at(@tasks, station, minute) <= @event.stations[station].trays
    }
  }

  // What's in one piece of equipment at the same minute has one designation and one temperature.
  claim every a in @tasks {
    every b in @tasks { agree_if_together(@event, a, b) }
  }

  // Another designation follows only by the rules, and another temperature only after a pause.
  claim every a in @tasks {
    every b in @tasks { may_follow(@event, a, b) }
  }

  // No neutral dish touches both meat and dairy equipment.
  claim every a in @tasks {
    every b in @tasks { not crosses_sides(@event, a, b) }
  }

spec fn exists_in(event: Event, task: Task) -> Bool {
  task.station < event.stations.size
    and task.dish < event.dishes.size
    and task.step < event.dishes[task.dish].steps.size
}

spec fn is_during(times: Times, minute: Int) -> Bool {
  any span in times.spans { span.start <= minute < span.end }
}

spec fn is_allowed(event: Event, task: Task) -> Bool {
  if not exists_in(event, task) { return false }
  contact = event.contact(task.dish, task.station)
  (any rule in event.rules.contacts { rule.scope.covers(contact) and rule.allows })
    and (every rule in event.rules.contacts {
      if rule.scope.covers(contact) { rule.allows }
    })
}

spec fn is_supervised(event: Event, task: Task) -> Bool {
  if not exists_in(event, task) { return false }
  needed = event.supervised_minutes(task.dish, task.step, task.station)
  every minute in task.start..task.start + needed { is_during(event.attendance, minute) }
}

spec fn is_as_written(event: Event, task: Task) -> Bool {
  if not exists_in(event, task) { return false }
  step = event.dishes[task.dish].steps[task.step]
  task.end - task.start == step.length
    and event.stations[task.station].kind == step.kind
    and is_during(event.open, task.start)
    and is_during(event.open, task.end - 1)
    and (step.is_unattended
      or every minute in task.start..task.end { is_during(event.open, minute) })
}

spec fn portions_at(tasks: [Task], dish: Int, step: Int) -> Int {
  tasks.sum(task => if task.dish == dish and task.step == step { task.portions } else { 0 })
}

spec fn is_complete(dish: Dish, at: Int, tasks: [Task]) -> Bool {
  every step in 0..dish.steps.size { portions_at(tasks, at, step) == dish.portions }
}

spec fn is_on_trays(event: Event, task: Task) -> Bool {
  exists_in(event, task) and task.portions <= task.trays * event.dishes[task.dish].portions_per_tray
}

spec fn is_in_sequence(event: Event, tasks: [Task], at: Int) -> Bool {
  if not 0 <= at < tasks.size or not exists_in(event, tasks[at]) { return false }
  task = tasks[at]
  dish = event.dishes[task.dish]
  is_last = task.step == dish.steps.size - 1
  if is_last and dish.keeps is some(keeps) and event.serve - task.end > keeps { return false }
  if task.step == 0 { return true }
  if at == 0 { return false }

  before = tasks[at - 1]
  if dish.steps[task.step].within is some(within) and task.start - before.end > within {
    return false
  }

  before.dish == task.dish
    and before.step == task.step - 1
    and before.trays == task.trays
    and before.portions == task.portions
    and before.end <= task.start
}

spec fn trays_at(tasks: [Task], station: Int, minute: Int) -> Int {
  tasks.sum(task => {
    if task.station == station and task.start <= minute < task.end { task.trays } else { 0 }
  })
}

spec fn agree_if_together(event: Event, a: Task, b: Task) -> Bool {
  if not exists_in(event, a) or not exists_in(event, b) { return false }
  if a.station != b.station or max(a.start, b.start) >= min(a.end, b.end) { return true }
  event.dishes[a.dish].food == event.dishes[b.dish].food
    and event.dishes[a.dish].steps[a.step].heat == event.dishes[b.dish].steps[b.step].heat
    and (event.stations[a.station].is_shared
      or (a.dish == b.dish and a.step == b.step and a.start == b.start))
}

spec fn may_follow(event: Event, earlier: Task, later: Task) -> Bool {
  if not exists_in(event, earlier) or not exists_in(event, later) { return false }
  if earlier.station != later.station or later.start < earlier.end { return true }
  pause = later.start - earlier.end
  old_heat = event.dishes[earlier.dish].steps[earlier.step].heat
  new_heat = event.dishes[later.dish].steps[later.step].heat
  if old_heat != new_heat and pause < event.stations[later.station].heat_change { return false }

  food = event.dishes[earlier.dish].food
  if food == event.dishes[later.dish].food { return true }
  contact = event.contact(later.dish, later.station)
  (any rule in event.rules.changeovers { rule.covers(contact, food) })
    and every rule in event.rules.changeovers {
      if rule.covers(contact, food) { rule.allows and rule.wait <= pause }
    }
}

spec fn crosses_sides(event: Event, a: Task, b: Task) -> Bool {
  exists_in(event, a)
    and exists_in(event, b)
    and a.dish == b.dish
    and event.dishes[a.dish].food == :neutral
    and event.stations[a.station].designation == :meat
    and event.stations[b.station].designation == :dairy
}

// Trays only come in when a task starts, so a station is at its fullest at one of those minutes.
proof fn fullest_at_a_start(tasks: [Task], station: Int, room: Int, minute: Int) {
  require room >= 0
  require every task in tasks {
    if task.station == station { trays_at(tasks, station, task.start) <= room }
  }

  claim trays_at(tasks, station, minute) <= room

  present = tasks.filter(task => task.station == station and task.start <= minute < task.end)
  if present.max_by(task => task.start) is some(newest) {
    prove trays_at(tasks, station, minute) <= trays_at(tasks, station, newest.start)
  }
}

// The rule that some proposed tasks break.
pub type Breach =
  | unknown_reference
  | too_late
  | not_allowed
  | unsupervised
  | not_as_written
  | wrong_portions
  | out_of_sequence
  | overfull
  | bad_sharing
  | bad_changeover
  | both_sides

pub fn Schedule.checked(take event: Event, take tasks: List<Task>) -> Schedule {
  claim if succeeds {
    identical(result.event, old event) and result.tasks == old tasks
  }

  if not tasks.all(task => task.is_in(event)) { fail Breach.unknown_reference }
  if not tasks.all(task => task.is_on_time(event)) { fail Breach.too_late }
  if not tasks.all(task => task.has_permission(event)) { fail Breach.not_allowed }
  if not tasks.all(task => task.has_supervisor(event)) { fail Breach.unsupervised }
  if not tasks.all(task => task.follows_recipe(event)) { fail Breach.not_as_written }
  if not tasks.all(task => task.fits_its_trays(event)) { fail Breach.wrong_portions }
  if not fills_the_order(event, tasks) { fail Breach.wrong_portions }
  if not keeps_the_sequence(event, tasks) { fail Breach.out_of_sequence }
  if not fits_the_stations(event, tasks) { fail Breach.overfull }
  if not tasks.all(a => tasks.all(b => a.may_share_with(b, event))) { fail Breach.bad_sharing }
  if not tasks.all(a => tasks.all(b => a.may_precede(b, event))) { fail Breach.bad_changeover }
  if tasks.any(a => tasks.any(b => a.is_across_from(b, event))) { fail Breach.both_sides }
  Schedule { event, tasks }
}

pub fn Task.recipe_step(self, event: Event) -> read Step { event.dishes[@dish].steps[@step] }

fn Task.is_in(self, event: Event) -> Bool {
  @station < event.stations.size
    and @dish < event.dishes.size
    and @step < event.dishes[@dish].steps.size
}

fn Task.is_on_time(self, event: Event) -> Bool {
  if event.cutoff is some(cutoff) and @end >= cutoff { return false }
  @start < @end <= event.serve
}

fn Task.has_permission(self, event: Event) -> Bool {
  event.rules.on_contact(event.contact(@dish, @station)) == :allowed
}

fn Task.has_supervisor(self, event: Event) -> Bool {
  needed = event.supervised_minutes(@dish, @step, @station)
  needed == 0 or holds(event.attendance, @start, @start + needed)
}

fn Task.follows_recipe(self, event: Event) -> Bool {
  step = @recipe_step(event)
  is_open = if step.is_unattended {
    event.open.has(@start) and event.open.has(@end - 1)
  } else {
    holds(event.open, @start, @end)
  }

  is_open and @end - @start == step.length and event.stations[@station].kind == step.kind
}

fn Task.fits_its_trays(self, event: Event) -> Bool {
  @portions <= @trays * event.dishes[@dish].portions_per_tray
}

fn fills_the_order(event: Event, tasks: [Task]) -> Bool {
  claim if result {
    every at in 0..event.dishes.size { is_complete(event.dishes[at], at, tasks) }
  }

  for at, dish in event.dishes {
    if not fills_each_step(dish, at, tasks) { return false }
  }

  true
}

fn fills_each_step(dish: Dish, at: Int, tasks: [Task]) -> Bool {
  claim result == is_complete(dish, at, tasks)

  for step in 0..dish.steps.size {
    if count_portions(tasks, at, step) != dish.portions { return false }
  }

  true
}

fn count_portions(tasks: [Task], dish: Int, step: Int) -> Int {
  claim result == portions_at(tasks, dish, step)

  tasks.sum(task => if task.dish == dish and task.step == step { task.portions } else { 0 })
}

fn keeps_the_sequence(event: Event, tasks: [Task]) -> Bool {
  every at, task in tasks {
    task.keeps_until_served(event)
      and (task.step == 0 or (at > 0 and task.follows(tasks[at - 1], event)))
  }
}

fn Task.keeps_until_served(self, event: Event) -> Bool {
  dish = event.dishes[@dish]
  @step < dish.steps.size - 1 or is_at_most(event.serve - @end, dish.keeps)
}

fn Task.follows(self, before: Task, event: Event) -> Bool {
  (before.dish, before.trays, before.portions) == (@dish, @trays, @portions)
    and before.step + 1 == @step
    and before.end <= @start
    and is_at_most(@start - before.end, @recipe_step(event).within)
}

fn fits_the_stations(event: Event, tasks: [Task]) -> Bool {
  claim if result {
    every station in 0..event.stations.size {
      every minute: Int {
        trays_at(tasks, station, minute) <= event.stations[station].trays
      }
    }
  }

  for station, equipment in event.stations {
    if not fits_in(tasks, station, equipment.trays) { return false }
  }

  true
}

fn fits_in(tasks: [Task], station: Int, room: Count) -> Bool {
  claim result == every minute: Int { trays_at(tasks, station, minute) <= room }

  for task in tasks {
    if task.station == station and count_trays(tasks, station, task.start) > room { return false }
  }

  prove every minute: Int { trays_at(tasks, station, minute) <= room } by {
    fullest_at_a_start(tasks, station, room, minute)
  }

  true
}

pub fn count_trays(tasks: [Task], station: Int, minute: Minute) -> Int {
  claim result == trays_at(tasks, station, minute)

  tasks.sum(task => {
    if task.station == station and task.start <= minute < task.end { task.trays } else { 0 }
  })
}

fn Task.may_share_with(self, other: Task, event: Event) -> Bool {
  if @station != other.station or @end <= other.start or other.end <= @start { return true }
  is_one_load = (@dish, @step, @start) == (other.dish, other.step, other.start)
  (is_one_load or event.stations[@station].is_shared)
    and event.dishes[@dish].food == event.dishes[other.dish].food
    and @recipe_step(event).heat == other.recipe_step(event).heat
}

fn Task.may_precede(self, later: Task, event: Event) -> Bool {
  if @station != later.station or later.start < @end { return true }
  pause = later.start - @end
  changes_heat = @recipe_step(event).heat != later.recipe_step(event).heat
  if changes_heat and pause < event.stations[@station].heat_change { return false }

  food = event.dishes[@dish].food
  if food == event.dishes[later.dish].food { return true }
  contact = event.contact(later.dish, later.station)
  event.rules.on_changeover(contact, food) == :allowed
    and pause >= event.rules.changeover_wait(contact, food)
}

fn Task.is_across_from(self, other: Task, event: Event) -> Bool {
  @dish == other.dish
    and event.dishes[@dish].food == :neutral
    and event.stations[@station].designation == :meat
    and event.stations[other.station].designation == :dairy
}

fn is_at_most(wait: Int, limit: Minutes?) -> Bool { wait <= (limit else return true) }

fn holds(times: Times, start: Minute, end: Minute) -> Bool {
  times.spans.any(span => span.start <= start and end <= span.end)
}
