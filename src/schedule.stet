// The rules that every schedule keeps. The planner only proposes tasks, and they can't be printed
// until `Schedule.checked` has accepted them.
part schedule_check

import ./event { Count, Dish, Event, Step }
import ./rulings { Minutes }
import ./spans { Minute, Span, Times }

// Some trays of a dish going through one step at one station. `dish`, `step` and `station` are
// positions in the event's lists.
pub data Task {
  dish: Size,
  step: Size,
  station: Size,
  start: Minute,
  end: Minute,
  trays: Count,
  portions: Size,
}

pub fn Task.recipe_step(self, event: Event) -> read Step { event.dishes[@dish].steps[@step] }

// Trays that go through a recipe together are a batch. Each batch's tasks are side by side in
// `tasks`, in the recipe's order.
pub type Schedule { pub readonly event: Event, pub readonly tasks: List<Task> }
  claim every task in @tasks { exists_in(@event, task) }

  // All work ends before the cutoff, and by serving time.
  claim every task in @tasks { task.start < task.end <= @event.serve }
  claim if @event.cutoff is some(cutoff) {
    every task in @tasks { task.end < cutoff }
  }

  // Food touches only equipment that some rule allows, and that no rule forbids.
  claim every task in @tasks { is_allowed(@event, task) }

  // The supervisor is there for every minute that needs him.
  claim every task in @tasks { is_supervised(@event, task) }

  // Each step gets its full time on the right kind of equipment, while the kitchen is open.
  claim every task in @tasks { is_as_written(@event, task) }

  // Every ordered portion goes through every step, on trays that hold it.
  claim every dish in 0..@event.dishes.size { is_complete(@event.dishes[dish], dish, @tasks) }
  claim every task in @tasks { is_on_trays(@event, task) }

  // No tray is empty, and every step takes just the trays that the order needs.
  claim every task in @tasks { has_no_empty_tray(@event, task) }
  claim every dish in 0..@event.dishes.size { has_its_trays(@event.dishes[dish], dish, @tasks) }

  // A dish's trays are numbered in the order of `tasks`. Each is full but the last, which has
  // what's left of the order, and each has the same number at every step.
  claim every at in 0..@tasks.size { is_filled_in_turn(@event, @tasks, at) }
  claim every at in 1..@tasks.size {
    if @tasks[at].step > 0 { trays_before(@tasks, at) == trays_before(@tasks, at - 1) }
  }

  // The steps come in order, and no food waits for longer than its recipe says.
  claim every at in 0..@tasks.size { is_in_sequence(@event, @tasks, at) }

  // No equipment ever holds more trays than it fits.
  claim every station in 0..@event.stations.size {
    every minute: Int {
      trays_at(@tasks, station, minute) <= @event.stations[station].trays
    }
  }

  // What's in one piece of equipment at the same minute has one designation and one temperature.
  claim every a in @tasks {
    every b in @tasks { agree_if_together(@event, a, b) }
  }

  // Another designation follows only by the rules, and another temperature only after a pause.
  claim every a in @tasks {
    every b in @tasks { may_follow(@event, a, b) }
  }

  // No neutral dish touches both meat and dairy equipment.
  claim every a in @tasks {
    every b in @tasks { not crosses_sides(@event, a, b) }
  }

spec fn exists_in(event: Event, task: Task) -> Bool {
  task.station < event.stations.size
    and task.dish < event.dishes.size
    and task.step < event.dishes[task.dish].steps.size
}

spec fn is_during(times: Times, minute: Int) -> Bool {
  any span in times.spans { span.start <= minute < span.end }
}

spec fn is_allowed(event: Event, task: Task) -> Bool {
  if not exists_in(event, task) { return false }
  contact = event.contact(task.dish, task.station)
  (any rule in event.rules.contacts { rule.scope.covers(contact) and rule.allows })
    and (every rule in event.rules.contacts {
      if rule.scope.covers(contact) { rule.allows }
    })
}

spec fn is_supervised(event: Event, task: Task) -> Bool {
  if not exists_in(event, task) { return false }
  needed = event.supervised_minutes(task.dish, task.step, task.station)
  every minute in task.start..task.start + needed { is_during(event.attendance, minute) }
}

spec fn is_as_written(event: Event, task: Task) -> Bool {
  if not exists_in(event, task) { return false }
  step = event.dishes[task.dish].steps[task.step]
  task.end - task.start == step.length
    and event.stations[task.station].kind == step.kind
    and is_during(event.open, task.start)
    and is_during(event.open, task.end - 1)
    and (step.is_unattended
      or every minute in task.start..task.end { is_during(event.open, minute) })
}

spec fn portions_at(tasks: [Task], dish: Int, step: Int) -> Int {
  tasks.sum(task => if task.dish == dish and task.step == step { task.portions } else { 0 })
}

spec fn is_complete(dish: Dish, at: Int, tasks: [Task]) -> Bool {
  every step in 0..dish.steps.size { portions_at(tasks, at, step) == dish.portions }
}

spec fn is_on_trays(event: Event, task: Task) -> Bool {
  exists_in(event, task) and task.portions <= task.trays * event.dishes[task.dish].portions_per_tray
}

spec fn has_no_empty_tray(event: Event, task: Task) -> Bool {
  exists_in(event, task)
    and task.portions > (task.trays - 1) * event.dishes[task.dish].portions_per_tray
}

spec fn trays_through(tasks: [Task], dish: Int, step: Int) -> Int {
  tasks.sum(task => if task.dish == dish and task.step == step { task.trays } else { 0 })
}

spec fn has_its_trays(dish: Dish, at: Int, tasks: [Task]) -> Bool {
  every step in 0..dish.steps.size { trays_through(tasks, at, step) == dish.trays() }
}

// The trays of the same dish and step that are listed before this task.
spec fn trays_before(tasks: [Task], at: Int) -> Int {
  task = tasks.get(at) else return 0
  trays_through(tasks[..at], task.dish, task.step)
}

spec fn is_filled_in_turn(event: Event, tasks: [Task], at: Int) -> Bool {
  if not 0 <= at < tasks.size or not exists_in(event, tasks[at]) { return false }
  dish = event.dishes[tasks[at].dish]
  left = dish.portions - trays_before(tasks, at) * dish.portions_per_tray
  tasks[at].portions == min(left, tasks[at].trays * dish.portions_per_tray)
}

spec fn is_in_sequence(event: Event, tasks: [Task], at: Int) -> Bool {
  if not 0 <= at < tasks.size or not exists_in(event, tasks[at]) { return false }
  task = tasks[at]
  dish = event.dishes[task.dish]
  is_last = task.step == dish.steps.size - 1
  if is_last and dish.keeps is some(keeps) and event.serve - task.end > keeps { return false }
  if task.step == 0 { return true }
  if at == 0 { return false }

  before = tasks[at - 1]
  if dish.steps[task.step].within is some(within) and task.start - before.end > within {
    return false
  }

  before.dish == task.dish
    and before.step == task.step - 1
    and before.trays == task.trays
    and before.portions == task.portions
    and before.end <= task.start
}

spec fn trays_at(tasks: [Task], station: Int, minute: Int) -> Int {
  tasks.sum(task => {
    if task.station == station and task.start <= minute < task.end { task.trays } else { 0 }
  })
}

spec fn agree_if_together(event: Event, a: Task, b: Task) -> Bool {
  if not exists_in(event, a) or not exists_in(event, b) { return false }
  if a.station != b.station or max(a.start, b.start) >= min(a.end, b.end) { return true }
  event.dishes[a.dish].food == event.dishes[b.dish].food
    and event.dishes[a.dish].steps[a.step].heat == event.dishes[b.dish].steps[b.step].heat
    and (event.stations[a.station].is_shared
      or (a.dish == b.dish and a.step == b.step and a.start == b.start))
}

spec fn may_follow(event: Event, earlier: Task, later: Task) -> Bool {
  if not exists_in(event, earlier) or not exists_in(event, later) { return false }
  if earlier.station != later.station or later.start < earlier.end { return true }
  pause = later.start - earlier.end
  old_heat = event.dishes[earlier.dish].steps[earlier.step].heat
  new_heat = event.dishes[later.dish].steps[later.step].heat
  if old_heat != new_heat and pause < event.stations[later.station].heat_change { return false }

  food = event.dishes[earlier.dish].food
  if food == event.dishes[later.dish].food { return true }
  contact = event.contact(later.dish, later.station)
  (any rule in event.rules.changeovers { rule.covers(contact, food) })
    and every rule in event.rules.changeovers {
      if rule.covers(contact, food) { rule.allows and rule.wait <= pause }
    }
}

spec fn crosses_sides(event: Event, a: Task, b: Task) -> Bool {
  exists_in(event, a)
    and exists_in(event, b)
    and a.dish == b.dish
    and event.dishes[a.dish].food == :neutral
    and event.stations[a.station].designation == :meat
    and event.stations[b.station].designation == :dairy
}
