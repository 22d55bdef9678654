// The check that runs on every schedule. It's proved to accept only tasks that keep the rules in
// schedule.stet.
part of schedule

// The rule that some proposed tasks break.
pub type Breach =
  | unknown_reference
  | too_late
  | not_allowed
  | unsupervised
  | not_as_written
  | wrong_portions
  | out_of_sequence
  | wrong_trays
  | wrong_hold
  | overfull
  | bad_sharing
  | bad_changeover
  | both_sides

pub fn Schedule.checked(take event: Event, take tasks: List<Task>) -> Schedule {
  claim if succeeds {
    identical(result.event, old event) and result.tasks == old tasks
  }

  if not tasks.all(task => task.is_in(event)) { fail Breach.unknown_reference }
  if not tasks.all(task => task.is_on_time(event)) { fail Breach.too_late }
  if not tasks.all(task => task.follows_recipe(event)) { fail Breach.not_as_written }
  if not tasks.all(task => task.fits_its_trays(event)) { fail Breach.wrong_portions }
  if not fills_the_order(event, tasks) { fail Breach.wrong_portions }
  if not keeps_the_sequence(event, tasks) { fail Breach.out_of_sequence }
  if not tasks.all(task => task.uses_every_tray(event)) { fail Breach.wrong_trays }
  if not takes_the_fewest_trays(event, tasks) { fail Breach.wrong_trays }
  if not fills_trays_in_turn(event, tasks) { fail Breach.wrong_trays }
  if not holds_what_waits(event, tasks) { fail Breach.wrong_hold }

  stays = tasks.map(task => task.cooking()) + tasks.filter_map(task => task.holding())
  if not stays.all(stay => stay.has_permission(event)) { fail Breach.not_allowed }
  if not stays.all(stay => stay.has_supervisor(event)) { fail Breach.unsupervised }
  if not fits_the_stations(event, stays) { fail Breach.overfull }
  if not stays.all(a => stays.all(b => a.may_share_with(b, event))) { fail Breach.bad_sharing }
  if not stays.all(a => stays.all(b => a.may_precede(b, event))) { fail Breach.bad_changeover }
  if stays.any(a => stays.any(b => a.is_across_from(b, event))) { fail Breach.both_sides }

  prove every task in tasks {
    if task.holding() is some(hold) { stays.has(hold) }
  }

  Schedule { event, tasks, stays }
}

fn Task.is_in(self, event: Event) -> Bool {
  @station < event.stations.size
    and @dish < event.dishes.size
    and @step < event.dishes[@dish].steps.size
}

fn Task.is_on_time(self, event: Event) -> Bool {
  if event.cutoff is some(cutoff) and @end >= cutoff { return false }
  @start < @end <= event.serve
}

fn Stay.has_permission(self, event: Event) -> Bool {
  event.rules.on_contact(event.contact(@dish, @station)) == :allowed
}

fn Stay.has_supervisor(self, event: Event) -> Bool {
  needed = @supervised_minutes(event)
  needed == 0 or covers(event.attendance, @start, @start + needed)
}

fn Task.follows_recipe(self, event: Event) -> Bool {
  step = @recipe_step(event)
  is_open = if step.is_unattended {
    event.open.has(@start) and event.open.has(@end - 1)
  } else {
    covers(event.open, @start, @end)
  }

  is_open and @end - @start == step.length and event.stations[@station].kind == step.kind
}

fn Task.fits_its_trays(self, event: Event) -> Bool {
  @portions <= @trays * event.dishes[@dish].portions_per_tray
}

fn fills_the_order(event: Event, tasks: [Task]) -> Bool {
  claim if result {
    every at in 0..event.dishes.size { is_complete(event.dishes[at], at, tasks) }
  }

  for at, dish in event.dishes {
    if not fills_each_step(dish, at, tasks) { return false }
  }

  true
}

fn fills_each_step(dish: Dish, at: Int, tasks: [Task]) -> Bool {
  claim result == is_complete(dish, at, tasks)

  for step in 0..dish.steps.size {
    if count_portions(tasks, at, step) != dish.portions { return false }
  }

  true
}

fn count_portions(tasks: [Task], dish: Int, step: Int) -> Int {
  claim result == portions_at(tasks, dish, step)

  tasks.sum(task => if task.dish == dish and task.step == step { task.portions } else { 0 })
}

fn keeps_the_sequence(event: Event, tasks: [Task]) -> Bool {
  claim if result {
    every at in 0..tasks.size {
      if exists_in(event, tasks[at]) { is_in_sequence(event, tasks, at) }
    }
  }

  every at, task in tasks {
    task.keeps_until_served(event)
      and (task.step == 0 or (at > 0 and task.follows(tasks[at - 1], event)))
  }
}

fn Task.keeps_until_served(self, event: Event) -> Bool {
  dish = event.dishes[@dish]
  @step < dish.steps.size - 1 or is_at_most(event.serve - @end, dish.keeps)
}

fn Task.follows(self, before: Task, event: Event) -> Bool {
  (before.dish, before.trays, before.portions) == (@dish, @trays, @portions)
    and before.step + 1 == @step
    and before.end <= @start
    and is_at_most(@start - before.end, @recipe_step(event).within)
}

fn Task.uses_every_tray(self, event: Event) -> Bool {
  @portions > (@trays - 1) * event.dishes[@dish].portions_per_tray
}

fn takes_the_fewest_trays(event: Event, tasks: [Task]) -> Bool {
  claim if result {
    every at in 0..event.dishes.size { has_its_trays(event.dishes[at], at, tasks) }
  }

  every at, dish in event.dishes {
    every step in 0..dish.steps.size { count_trays_through(tasks, at, step) == dish.trays() }
  }
}

fn count_trays_through(tasks: [Task], dish: Int, step: Int) -> Int {
  claim result == trays_through(tasks, dish, step)

  tasks.sum(task => if task.dish == dish and task.step == step { task.trays } else { 0 })
}

fn fills_trays_in_turn(event: Event, tasks: [Task]) -> Bool {
  claim if result {
    every at in 0..tasks.size {
      if exists_in(event, tasks[at]) { is_filled_in_turn(event, tasks, at) }
    }
  }

  claim if result {
    every at in 1..tasks.size {
      if tasks[at].step > 0 { trays_before(tasks, at) == trays_before(tasks, at - 1) }
    }
  }

  numbers = tray_numbers(tasks)
  every at, task in tasks {
    task.takes_its_share(numbers[at].start - 1, event)
      and (at == 0 or task.step == 0 or numbers[at].start == numbers[at - 1].start)
  }
}

fn Task.takes_its_share(self, full_trays: Int, event: Event) -> Bool {
  Dish { portions, portions_per_tray, .. } = event.dishes[@dish]
  @portions == min(portions - full_trays * portions_per_tray, @trays * portions_per_tray)
}

// Returns the numbers of each task's trays, which count from 1 for each dish and step.
pub fn tray_numbers(tasks: [Task]) -> List<Span> {
  claim result.size == tasks.size
  claim every at, numbers in result {
    numbers.start == trays_before(tasks, at) + 1 and numbers.end == numbers.start + tasks[at].trays
  }

  var numbers = List<Span>(), numbered = Map<(Size, Size), Int>()
  for at, task in tasks {
    invariant every dish: Size {
      every step: Size {
        (numbered.get((dish, step)) else 0) == trays_through(tasks[..at], dish, step)
      }
    }

    before = numbered.get((task.dish, task.step)) else 0
    numbers.push(Span { start: before + 1, end: before + 1 + task.trays })
    numbered[(task.dish, task.step)] = before + task.trays
  }

  numbers
}

fn holds_what_waits(event: Event, tasks: [Task]) -> Bool {
  claim if result {
    every at in 0..tasks.size {
      if exists_in(event, tasks[at]) { is_held_as_written(event, tasks, at) }
    }
  }

  every at, task in tasks { task.is_held_until(tasks.get(at + 1), event) }
}

fn Task.is_held_until(self, next: Task?, event: Event) -> Bool {
  step = @recipe_step(event)
  if step.hold is none { return @held is none }
  var needed_at = event.serve
  if @step < event.dishes[@dish].steps.size - 1 {
    following = next else return false
    if following.step != @step + 1 { return false }
    needed_at = following.start
  }

  Holding { station, until } = @held else return @end == needed_at
  equipment = event.stations.get(station) else return false
  @end < until and until == needed_at and equipment.can_hold_after(step)
}

fn fits_the_stations(event: Event, stays: [Stay]) -> Bool {
  claim if result {
    every station in 0..event.stations.size {
      every minute: Int {
        trays_at(stays, station, minute) <= event.stations[station].trays
      }
    }
  }

  for station, equipment in event.stations {
    if not fits_in(stays, station, equipment.trays) { return false }
  }

  true
}

fn fits_in(stays: [Stay], station: Int, room: Count) -> Bool {
  claim result == every minute: Int { trays_at(stays, station, minute) <= room }

  for stay in stays {
    if stay.station == station and count_trays(stays, station, stay.start) > room { return false }
  }

  prove every minute: Int { trays_at(stays, station, minute) <= room } by {
    fullest_at_a_start(stays, station, room, minute)
  }

  true
}

// Trays only come in when a stay starts, so a station is at its fullest at one of those minutes.
proof fn fullest_at_a_start(stays: [Stay], station: Int, room: Int, minute: Int) {
  require room >= 0
  require every stay in stays {
    if stay.station == station { trays_at(stays, station, stay.start) <= room }
  }

  claim trays_at(stays, station, minute) <= room

  present = stays.filter(stay => stay.station == station and stay.start <= minute < stay.end)
  if present.max_by(stay => stay.start) is some(newest) {
    prove trays_at(stays, station, minute) <= trays_at(stays, station, newest.start)
  }
}

pub fn count_trays(stays: [Stay], station: Int, minute: Minute) -> Int {
  claim result == trays_at(stays, station, minute)

  stays.sum(stay => {
    if stay.station == station and stay.start <= minute < stay.end { stay.trays } else { 0 }
  })
}

fn Stay.may_share_with(self, other: Stay, event: Event) -> Bool {
  if @station != other.station or @end <= other.start or other.end <= @start { return true }
  is_one_load = (@dish, @step, @start) == (other.dish, other.step, other.start)
  (is_one_load or event.stations[@station].is_shared)
    and event.dishes[@dish].food == event.dishes[other.dish].food
    and @heat(event) == other.heat(event)
}

fn Stay.may_precede(self, later: Stay, event: Event) -> Bool {
  if @station != later.station or later.start < @end { return true }
  pause = later.start - @end
  changes_heat = @heat(event) != later.heat(event)
  if changes_heat and pause < event.stations[@station].heat_change {
    higher = later.turned_down_from(event) else return false
    if @heat(event) != higher { return false }
  }

  food = event.dishes[@dish].food
  if food == event.dishes[later.dish].food { return true }
  contact = event.contact(later.dish, later.station)
  event.rules.on_changeover(contact, food) == :allowed
    and pause >= event.rules.changeover_wait(contact, food)
}

fn Stay.is_across_from(self, other: Stay, event: Event) -> Bool {
  @dish == other.dish
    and event.dishes[@dish].food == :neutral
    and event.stations[@station].designation == :meat
    and event.stations[other.station].designation == :dairy
}

fn is_at_most(wait: Int, limit: Minutes?) -> Bool { wait <= (limit else return true) }

fn covers(times: Times, start: Minute, end: Minute) -> Bool {
  times.spans.any(span => span.start <= start and end <= span.end)
}
