// A search that tries everything, and events that are tiny enough for it. The planner is compared
// with it, so it uses none of the planner's code.
import random
import ./event { Dish, Event, Station, Step }
import ./rulings { Designation }
import ./samples { allow, allow_changeovers, bake, dish, event_with, mix, mixer, oven, then_oven }
import ./schedule { Holding, Schedule, Task }
import ./spans { Times }

// Each dish has to be one tray of ten portions.
pub fn has_schedule(event: Event) -> Bool { can_be_finished(event, every_step(event), []) }

fn every_step(event: Event) -> List<(Size, Size)> {
  var steps = List<(Size, Size)>()
  for at, recipe in event.dishes {
    for step in 0..recipe.steps.size { steps.push((at, step)) }
  }

  steps
}

// Tries every start at every station for each of the remaining steps.
fn can_be_finished(event: Event, remaining: [(Size, Size)], tasks: [Task]) -> Bool {
  (at, step) = remaining.first() else return can_be_held(event, copy tasks, 0)

  wanted = event.dishes[at].steps[step]
  earliest = if step > 0 { tasks[tasks.size - 1].end } else { 0 }
  for station, equipment in event.stations {
    if equipment.kind != wanted.kind { continue }
    for start in earliest..=event.serve - wanted.length {
      task = Task {
        dish: at,
        step,
        station,
        start,
        end: start + wanted.length,
        trays: 1,
        portions: 10,
      }

      if can_be_finished(event, remaining[1..], tasks + [task]) { return true }
    }
  }

  false
}

// Tries every station for each tray that waits, from this task on.
fn can_be_held(event: Event, take tasks: List<Task>, at: Int) -> Bool {
  task = tasks.get(at) else {
    _ = Schedule.checked(event, tasks) catch _ { return false }
    return true
  }

  steps = event.dishes[task.dish].steps
  until = if task.step == steps.size - 1 { event.serve } else { tasks[at + 1].start }
  if steps[task.step].hold is none or task.end == until { return can_be_held(event, tasks, at + 1) }
  for station, equipment in event.stations {
    if not equipment.is_shared { continue }
    tasks[at].held = Holding { station, until }
    if can_be_held(event, tasks, at + 1) { return true }
  }

  false
}

// Two dishes of one tray, with eight minutes to cook them in.
pub fn tiny_event(seed: Int) -> Event {
  var rng = random.new(seed)
  dishes = List.filled_by(2, _ => {
    steps = List.filled_by(1 + rng.below(2), _ => {
      length = 1 + rng.below(3)
      Step {
        ..if rng.chance(0.7) { bake(length, 180 + rng.below(2)) } else { mix(length) },
        supervised: rng.below(2),
        within: if rng.chance(0.3) { rng.below(2) } else { none },
      }
    })

    Dish { ..dish(if rng.chance(0.7) { :meat } else { :neutral }, 10, steps), keeps: rng.below(9) }
  })

  stations: List<Station> = [
    Station { ..oven(:meat, 1 + rng.below(2)), heat_change: rng.below(2) },
    mixer(:meat, 1),
  ]
  var event = Event { ..event_with(stations, dishes), serve: 8 }
  event.attendance = Times.between(rng.below(3), 4 + rng.below(5))
  event.rules.contacts.push(allow(:neutral, :meat))
  earlier: Designation? = if rng.chance(0.5) { :neutral } else { none }
  event.rules.changeovers.push(allow_changeovers(after: earlier, wait: rng.below(2)))

  event
}

// A tiny event in which the oven takes time to change, and most steps have a hold in it.
pub fn tiny_oven_held_event(seed: Int) -> Event {
  var event = tiny_event(seed), rng = random.new(-seed)
  event.stations[0].trays = 2
  event.stations[0].heat_change = 1 + rng.below(2)
  event.cutoff = 7 + rng.below(2)
  event.attendance = Times.between(0, 2 + rng.below(6))
  for edit recipe in event.dishes {
    recipe.food = :meat
    recipe.keeps = none
    recipe.steps = recipe.steps.map(step => match rng.below(8) {
      0..=4 => then_oven(step)
      5 => then_oven(step, 180)
      else => step
    })
  }

  event
}
