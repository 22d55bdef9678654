// The rules that every schedule keeps. The planner only proposes tasks, and they can't be printed
// until `Schedule.checked` has accepted them.
part schedule_check

import ./event { Count, Dish, Event, Heat, Phase, Step }
import ./rulings { Minutes }
import ./spans { Minute, Span, Times }

// Some trays of a dish going through one step at one station. `dish`, `step` and `station` are
// positions in the event's lists.
pub data Task {
  dish: Size,
  step: Size,
  station: Size,
  start: Minute,
  end: Minute,
  trays: Count,
  portions: Size,
  held: Holding? = none,
}

// Where all of a task's trays are, from the minute that it ends.
pub data Holding { station: Size, until: Minute }

// Some trays in one piece of equipment, for a step or for its hold. The rules about equipment are
// the same for both.
pub data Stay {
  dish: Size,
  step: Size,
  phase: Phase,
  station: Size,
  start: Minute,
  end: Minute,
  trays: Count,

  // Whether this is a hold in the very equipment where its trays have just cooked.
  stays_in: Bool = false,
}

pub fn Task.recipe_step(self, event: Event) -> read Step { event.dishes[@dish].steps[@step] }

pub fn Task.cooking(self) -> Stay {
  Task { dish, step, station, start, end, trays, .. } = self
  Stay { dish, step, phase: :cooking, station, start, end, trays }
}

pub fn Task.holding(self) -> Stay? {
  Holding { station, until } = try @held
  Stay {
    ..@cooking(),
    phase: :held,
    station,
    start: @end,
    end: until,
    stays_in: station == @station,
  }
}

pub fn Stay.heat(self, event: Event) -> Heat? {
  event.dishes[@dish].steps[@step].heat_while(@phase)
}

// Returns the step's temperature, if the equipment is turned down from it with these trays inside.
pub fn Stay.turned_down_from(self, event: Event) -> Heat? {
  step = event.dishes[@dish].steps[@step]
  if @stays_in and step.has_cooler_hold() { step.heat } else { none }
}

// A step's own `supervised` doesn't extend to its hold.
pub fn Stay.supervised_minutes(self, event: Event) -> Size {
  match @phase {
    :cooking => event.supervised_minutes(@dish, @step, @station)
    :held => event.rules.supervised_minutes(event.contact(@dish, @station), @end - @start)
  }
}

// Trays that go through a recipe together are a batch. Each batch's tasks are side by side in
// `tasks`, in the recipe's order.
pub type Schedule {
  pub readonly event: Event,
  pub readonly tasks: List<Task>,
  pub readonly stays: List<Stay>,
}
  claim every task in @tasks { exists_in(@event, task) }

  // There's one stay for each task, and one for each task's hold.
  claim @stays == @tasks.map(task => task.cooking()) + @tasks.filter_map(task => task.holding())
  claim every stay in @stays { is_known(@event, stay) and stay.start < stay.end }

  // All work ends before the cutoff, and by serving time.
  claim every task in @tasks { task.start < task.end <= @event.serve }
  claim if @event.cutoff is some(cutoff) {
    every task in @tasks { task.end < cutoff }
  }

  // After a step with a hold, trays have one place for all the time that they wait.
  claim every at in 0..@tasks.size { is_held_as_written(@event, @tasks, at) }

  // No tray is put in or taken out between the cutoff and serving.
  claim if @event.cutoff is some(cutoff) {
    every stay in @stays {
      stay.start < cutoff and (stay.end < cutoff or stay.end == @event.serve)
    }
  }

  // Food touches only equipment that some rule allows, and that no rule forbids.
  claim every stay in @stays { is_allowed(@event, stay) }

  // The supervisor is there for every minute that needs him.
  claim every stay in @stays { is_supervised(@event, stay) }

  // Each step gets its full time on the right kind of equipment, while the kitchen is open.
  claim every task in @tasks { is_as_written(@event, task) }

  // Every ordered portion goes through every step, on trays that hold it.
  claim every dish in 0..@event.dishes.size { is_complete(@event.dishes[dish], dish, @tasks) }
  claim every task in @tasks { is_on_trays(@event, task) }

  // No tray is empty, and every step takes just the trays that the order needs.
  claim every task in @tasks { has_no_empty_tray(@event, task) }
  claim every dish in 0..@event.dishes.size { has_its_trays(@event.dishes[dish], dish, @tasks) }

  // A dish's trays are numbered in the order of `tasks`. Each is full but the last, which has
  // what's left of the order, and each has the same number at every step.
  claim every at in 0..@tasks.size { is_filled_in_turn(@event, @tasks, at) }
  claim every at in 1..@tasks.size {
    if @tasks[at].step > 0 { trays_before(@tasks, at) == trays_before(@tasks, at - 1) }
  }

  // The steps come in order, and no food waits for longer than its recipe says.
  claim every at in 0..@tasks.size { is_in_sequence(@event, @tasks, at) }

  // No equipment ever holds more trays than it fits.
  claim every station in 0..@event.stations.size {
    every minute: Int {
      trays_at(@stays, station, minute) <= @event.stations[station].trays
    }
  }

  // What's in one piece of equipment at the same minute has one designation and one temperature.
  claim every a in @stays {
    every b in @stays { agree_if_together(@event, a, b) }
  }

  // Another designation follows only by the rules, and another temperature only after a pause,
  // unless the equipment is turned down for trays that stay in.
  claim every a in @stays {
    every b in @stays { may_follow(@event, a, b) }
  }

  // No step starts, and no tray comes from other equipment, while the heat is still changing.
  claim every task in @tasks {
    every earlier in @stays {
      not is_too_soon(@event, earlier, task.cooking())
        and if task.holding() is some(hold) and hold.station != task.station {
          not is_too_soon(@event, earlier, hold)
        }
    }
  }

  // No food is ever left waiting for its equipment to warm up, or to change in some unknown way.
  claim every a in @stays {
    every b in @stays {
      if is_too_soon(@event, a, b) { is_cooler(b.heat(@event), a.heat(@event)) }
    }
  }

  // No neutral dish touches both meat and dairy equipment.
  claim every a in @stays {
    every b in @stays { not crosses_sides(@event, a, b) }
  }

// Returns the numbers of the trays in each of `stays`.
pub fn Schedule.trays_of_stays(self) -> List<Span> {
  var numbers = tray_numbers(@tasks)
  for at, task in @tasks {
    if task.held is not none { numbers.push(numbers[at]) }
  }

  numbers
}

spec fn exists_in(event: Event, task: Task) -> Bool {
  task.station < event.stations.size
    and task.dish < event.dishes.size
    and task.step < event.dishes[task.dish].steps.size
}

spec fn is_known(event: Event, stay: Stay) -> Bool {
  stay.station < event.stations.size
    and stay.dish < event.dishes.size
    and stay.step < event.dishes[stay.dish].steps.size
}

spec fn is_during(times: Times, minute: Int) -> Bool {
  any span in times.spans { span.start <= minute < span.end }
}

spec fn is_allowed(event: Event, stay: Stay) -> Bool {
  if not is_known(event, stay) { return false }
  contact = event.contact(stay.dish, stay.station)
  (any rule in event.rules.contacts { rule.scope.covers(contact) and rule.allows })
    and (every rule in event.rules.contacts {
      if rule.scope.covers(contact) { rule.allows }
    })
}

spec fn is_supervised(event: Event, stay: Stay) -> Bool {
  if not is_known(event, stay) { return false }
  if stay.phase == :held {
    contact = event.contact(stay.dish, stay.station)
    return every rule in event.rules.supervision {
      every minute in stay.start..stay.end {
        if rule.scope.covers(contact)
            and minute - stay.start < (rule.first else stay.end - stay.start) {
          is_during(event.attendance, minute)
        }
      }
    }
  }

  needed = event.supervised_minutes(stay.dish, stay.step, stay.station)
  every minute in stay.start..stay.start + needed { is_during(event.attendance, minute) }
}

spec fn is_as_written(event: Event, task: Task) -> Bool {
  if not exists_in(event, task) { return false }
  step = event.dishes[task.dish].steps[task.step]
  task.end - task.start == step.length
    and event.stations[task.station].kind == step.kind
    and is_during(event.open, task.start)
    and is_during(event.open, task.end - 1)
    and (step.is_unattended
      or every minute in task.start..task.end { is_during(event.open, minute) })
}

spec fn portions_at(tasks: [Task], dish: Int, step: Int) -> Int {
  tasks.sum(task => if task.dish == dish and task.step == step { task.portions } else { 0 })
}

spec fn is_complete(dish: Dish, at: Int, tasks: [Task]) -> Bool {
  every step in 0..dish.steps.size { portions_at(tasks, at, step) == dish.portions }
}

spec fn is_on_trays(event: Event, task: Task) -> Bool {
  exists_in(event, task) and task.portions <= task.trays * event.dishes[task.dish].portions_per_tray
}

spec fn has_no_empty_tray(event: Event, task: Task) -> Bool {
  exists_in(event, task)
    and task.portions > (task.trays - 1) * event.dishes[task.dish].portions_per_tray
}

spec fn trays_through(tasks: [Task], dish: Int, step: Int) -> Int {
  tasks.sum(task => if task.dish == dish and task.step == step { task.trays } else { 0 })
}

spec fn has_its_trays(dish: Dish, at: Int, tasks: [Task]) -> Bool {
  every step in 0..dish.steps.size { trays_through(tasks, at, step) == dish.trays() }
}

// The trays of the same dish and step that are listed before this task.
spec fn trays_before(tasks: [Task], at: Int) -> Int {
  task = tasks.get(at) else return 0
  trays_through(tasks[..at], task.dish, task.step)
}

spec fn is_filled_in_turn(event: Event, tasks: [Task], at: Int) -> Bool {
  if not 0 <= at < tasks.size or not exists_in(event, tasks[at]) { return false }
  dish = event.dishes[tasks[at].dish]
  left = dish.portions - trays_before(tasks, at) * dish.portions_per_tray
  tasks[at].portions == min(left, tasks[at].trays * dish.portions_per_tray)
}

spec fn is_in_sequence(event: Event, tasks: [Task], at: Int) -> Bool {
  if not 0 <= at < tasks.size or not exists_in(event, tasks[at]) { return false }
  task = tasks[at]
  dish = event.dishes[task.dish]
  is_last = task.step == dish.steps.size - 1
  if is_last and dish.keeps is some(keeps) and event.serve - task.end > keeps { return false }
  if task.step == 0 { return true }
  if at == 0 { return false }

  before = tasks[at - 1]
  if dish.steps[task.step].within is some(within) and task.start - before.end > within {
    return false
  }

  before.dish == task.dish
    and before.step == task.step - 1
    and before.trays == task.trays
    and before.portions == task.portions
    and before.end <= task.start
}

spec fn is_held_as_written(event: Event, tasks: [Task], at: Int) -> Bool {
  if not 0 <= at < tasks.size or not exists_in(event, tasks[at]) { return false }
  task = tasks[at]
  steps = event.dishes[task.dish].steps
  hold = steps[task.step].hold else return task.held is none
  is_last = task.step == steps.size - 1
  if not is_last and (at + 1 == tasks.size or tasks[at + 1].step != task.step + 1) { return false }

  needed_at = if is_last { event.serve } else { tasks[at + 1].start }
  held = task.held else return task.end == needed_at
  task.end < needed_at
    and held.until == needed_at
    and held.station < event.stations.size
    and event.stations[held.station].is_shared
    and event.stations[held.station].kind == hold.kind
}

spec fn trays_at(stays: [Stay], station: Int, minute: Int) -> Int {
  stays.sum(stay => {
    if stay.station == station and stay.start <= minute < stay.end { stay.trays } else { 0 }
  })
}

spec fn agree_if_together(event: Event, a: Stay, b: Stay) -> Bool {
  if not is_known(event, a) or not is_known(event, b) { return false }
  if a.station != b.station or max(a.start, b.start) >= min(a.end, b.end) { return true }
  event.dishes[a.dish].food == event.dishes[b.dish].food
    and a.heat(event) == b.heat(event)
    and (event.stations[a.station].is_shared
      or (a.dish == b.dish and a.step == b.step and a.start == b.start))
}

pub spec fn is_cooler(new_heat: Heat?, old_heat: Heat?) -> Bool {
  new_heat is some(low)
    and old_heat is some(high)
    and low.scale == high.scale
    and low.degrees < high.degrees
}

// Whether `later` begins at another temperature, before the equipment has had its time to change.
spec fn is_too_soon(event: Event, earlier: Stay, later: Stay) -> Bool {
  is_known(event, earlier)
    and is_known(event, later)
    and earlier.station == later.station
    and earlier.heat(event) != later.heat(event)
    and earlier.end <= later.start < earlier.end + event.stations[later.station].heat_change
}

spec fn may_follow(event: Event, earlier: Stay, later: Stay) -> Bool {
  if not is_known(event, earlier) or not is_known(event, later) { return false }
  if earlier.station != later.station or later.start < earlier.end { return true }
  pause = later.start - earlier.end
  old_heat = earlier.heat(event)
  is_turned_down = later.stays_in
    and old_heat == event.dishes[later.dish].steps[later.step].heat
    and is_cooler(later.heat(event), old_heat)
  if is_too_soon(event, earlier, later) and not is_turned_down { return false }

  food = event.dishes[earlier.dish].food
  if food == event.dishes[later.dish].food { return true }
  contact = event.contact(later.dish, later.station)
  (any rule in event.rules.changeovers { rule.covers(contact, food) })
    and every rule in event.rules.changeovers {
      if rule.covers(contact, food) { rule.allows and rule.wait <= pause }
    }
}

spec fn crosses_sides(event: Event, a: Stay, b: Stay) -> Bool {
  is_known(event, a)
    and is_known(event, b)
    and a.dish == b.dish
    and event.dishes[a.dish].food == :neutral
    and event.stations[a.station].designation == :meat
    and event.stations[b.station].designation == :dairy
}
