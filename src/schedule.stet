// The rules that every schedule keeps. The planner only proposes tasks, and they can't be printed
// until `Schedule.checked` has accepted them.
import ./event { Count, Event, Step }
import ./spans { Minute, Times }

// Some trays of a dish going through one step at one station. `dish`, `step` and `station` are
// positions in the event's lists.
pub data Task {
  dish: Size,
  step: Size,
  station: Size,
  start: Minute,
  end: Minute,
  trays: Count,
  portions: Size,
}

// Trays that go through a recipe together are a batch. Each batch's tasks are side by side in
// `tasks`, in the recipe's order.
pub type Schedule { pub readonly event: Event, pub readonly tasks: List<Task> }
  claim every task in @tasks { exists_in(@event, task) }

  // All work ends before the cutoff, and by serving time.
  claim every task in @tasks { task.start < task.end <= @event.serve }
  claim if @event.cutoff is some(cutoff) {
    every task in @tasks { task.end < cutoff }
  }

  // Food touches only equipment that some rule allows, and that no rule forbids.
  claim every task in @tasks { is_allowed(@event, task) }

  // The supervisor is there for every minute that needs him.
  claim every task in @tasks { is_supervised(@event, task) }

  // Each step gets its full time on the right kind of equipment, while the kitchen is open.
  claim every task in @tasks { is_as_written(@event, task) }

spec fn exists_in(event: Event, task: Task) -> Bool {
  task.station < event.stations.size
    and task.dish < event.dishes.size
    and task.step < event.dishes[task.dish].steps.size
}

spec fn is_during(times: Times, minute: Int) -> Bool {
  any span in times.spans { span.start <= minute < span.end }
}

spec fn is_allowed(event: Event, task: Task) -> Bool {
  if not exists_in(event, task) { return false }
  contact = event.contact(task.dish, task.station)
  (any rule in event.rules.contacts { rule.scope.covers(contact) and rule.allows })
    and (every rule in event.rules.contacts {
      if rule.scope.covers(contact) { rule.allows }
    })
}

spec fn is_supervised(event: Event, task: Task) -> Bool {
  if not exists_in(event, task) { return false }
  needed = event.supervised_minutes(task.dish, task.step, task.station)
  every minute in task.start..task.start + needed { is_during(event.attendance, minute) }
}

spec fn is_as_written(event: Event, task: Task) -> Bool {
  if not exists_in(event, task) { return false }
  step = event.dishes[task.dish].steps[task.step]
  task.end - task.start == step.length
    and event.stations[task.station].kind == step.kind
    and is_during(event.open, task.start)
    and is_during(event.open, task.end - 1)
    and (step.is_unattended
      or every minute in task.start..task.end { is_during(event.open, minute) })
}

// The rule that some proposed tasks break.
pub type Breach = unknown_reference | too_late | not_allowed | unsupervised | not_as_written

pub fn Schedule.checked(take event: Event, take tasks: List<Task>) -> Schedule {
  claim if succeeds {
    identical(result.event, old event) and result.tasks == old tasks
  }

  if not tasks.all(task => task.is_in(event)) { fail Breach.unknown_reference }
  if not tasks.all(task => task.is_on_time(event)) { fail Breach.too_late }
  if not tasks.all(task => task.has_permission(event)) { fail Breach.not_allowed }
  if not tasks.all(task => task.has_supervisor(event)) { fail Breach.unsupervised }
  if not tasks.all(task => task.follows_recipe(event)) { fail Breach.not_as_written }
  Schedule { event, tasks }
}

pub fn Task.recipe_step(self, event: Event) -> read Step { event.dishes[@dish].steps[@step] }

fn Task.is_in(self, event: Event) -> Bool {
  @station < event.stations.size
    and @dish < event.dishes.size
    and @step < event.dishes[@dish].steps.size
}

fn Task.is_on_time(self, event: Event) -> Bool {
  if event.cutoff is some(cutoff) and @end >= cutoff { return false }
  @start < @end <= event.serve
}

fn Task.has_permission(self, event: Event) -> Bool {
  event.rules.on_contact(event.contact(@dish, @station)) == :allowed
}

fn Task.has_supervisor(self, event: Event) -> Bool {
  needed = event.supervised_minutes(@dish, @step, @station)
  needed == 0 or holds(event.attendance, @start, @start + needed)
}

fn Task.follows_recipe(self, event: Event) -> Bool {
  step = @recipe_step(event)
  is_open = if step.is_unattended {
    event.open.has(@start) and event.open.has(@end - 1)
  } else {
    holds(event.open, @start, @end)
  }

  is_open and @end - @start == step.length and event.stations[@station].kind == step.kind
}

fn holds(times: Times, start: Minute, end: Minute) -> Bool {
  times.spans.any(span => span.start <= start and end <= span.end)
}
