// Draws events that are known to have a schedule, by cooking them forward as a cook would.
import random { Rng }
import ./event { Dish, Event, Heat, Station, Step }
import ./samples { bake, dish, event_with, mix, mixer, oven }
import ./schedule { Schedule, Task }
import ./spans { Minute, Span, Times }

// When a station is next empty, and its temperature then.
data Use { free_at: Minute = 0, heat: Heat? = none }

// One tray's tasks so far.
data Tray { ready: Minute = 0, tasks: List<Task> = [] }

// Cooks several trays at a time, in loads that are as full as each station allows. The hours and
// the waits are half as long again as the cook needed.
pub fn cooked_forward(seed: Int, dishes: Int) -> Event {
  var rng = random.new(seed), tasks = List<Task>()
  var event = event_with(any_stations(edit rng), [])
  var uses = List.filled(event.stations.size, Use {})
  for at in 0..dishes {
    trays = 1 + rng.below(10)
    steps = List.filled_by(1 + rng.below(4), _ => any_step(edit rng))
    event.dishes.push(dish(:meat, 10 * trays, steps))
    lot_size = if rng.chance(0.5) { trays } else { 2 + rng.below(7) }
    for first in 0..trays by lot_size {
      tasks += cook_lot(event, at, min(lot_size, trays - first), edit uses)
    }
  }

  event.serve = tasks.map(task => task.end).max() else panic("something was cooked")
  event.open = Times.between(-event.serve / 2, event.serve)
  limit_waits(edit event, tasks, edit rng)
  Schedule.checked(event, tasks).event
}

fn any_stations(edit rng: Rng) -> List<Station> {
  var stations = List<Station>()
  for _ in 0..1 + rng.below(2) { stations.push(mixer(:meat, 1 + rng.below(2))) }
  for _ in 0..1 + rng.below(2) {
    stations.push(Station { ..oven(:meat, 2 + rng.below(5)), heat_change: 15 * rng.below(2) })
  }

  stations + [Station { name: "Pot", kind: "pot", designation: :meat, trays: 2 + rng.below(7) }]
}

fn any_step(edit rng: Rng) -> Step {
  length = 20 + 10 * rng.below(16)
  match rng.below(4) {
    0 => bake(length, 160 + 20 * rng.below(3))
    1 => Step { name: "Simmer", kind: "pot", length }
    else => mix(5 + 5 * rng.below(4))
  }
}

fn cook_lot(event: Event, at: Size, size: Int, edit uses: List<Use>) -> List<Task> {
  var trays = List.filled(size, Tray {})
  for step, wanted in event.dishes[at].steps {
    var next = 0
    while next < size {
      station = List<Size>
          .filled_by(uses.size, station => station)
          .filter(station => event.stations[station].kind == wanted.kind)
          .min_by(station => uses[station].free_at)
        else panic("there's one of each kind")
      Station { trays: room, heat_change, .. } = event.stations[station]
      after = min(next + room, size)
      pause = if uses[station].heat == wanted.heat { 0 } else { Int(heat_change) }
      start = max(trays[after - 1].ready, uses[station].free_at + pause)
      end = start + wanted.length
      for edit tray in trays[next..after] {
        tray.ready = end
        tray.tasks.push(Task { dish: at, step, station, start, end, trays: 1, portions: 10 })
      }

      uses[station] = Use { free_at: end, heat: wanted.heat }
      next = after
    }

    trays.sort_by_int(tray => tray.ready)
  }

  trays.flat_map(tray => tray.tasks)
}

// Gives some of the dishes a `keeps`, and some of the steps a `within`.
fn limit_waits(edit event: Event, tasks: [Task], edit rng: Rng) {
  for at in 0..event.dishes.size {
    last = event.dishes[at].steps.size - 1
    var waits = List.filled(last + 1, 0), kept = 0
    for position, task in tasks {
      if task.dish != at { continue }
      if task.step == last { kept = max(kept, event.serve - task.end) }
      if task.step > 0 {
        waits[task.step] = max(waits[task.step], task.start - tasks[position - 1].end)
      }
    }

    if rng.chance(0.4) { event.dishes[at].keeps = kept + kept / 2 }
    for step in 1..=last {
      if rng.chance(0.5) {
        event.dishes[at].steps[step].within = waits[step] + waits[step] / 2
      }
    }
  }
}

// Cooks ten dishes forward in a random order, and then draws the hours tightly around what was
// done, with `slack` minutes to spare. So the event is hard, but it has a schedule.
pub fn solvable_event(seed: Int, slack: Int) -> Event {
  var rng = random.new(seed)
  stations: List<Station> = [mixer(:meat, 2), oven(:meat, 2), mixer(:dairy, 2), oven(:dairy, 2)]
  var free_at = List.filled(stations.size, 0), dishes = List<Dish>(), needed = List<Span>()
  for _ in 0..10 {
    side = rng.below(2)
    var steps = List<Step>(), ready = 0
    for at in 0..1 + rng.below(3) {
      is_baked = rng.chance(0.5)
      length = 10 + 5 * rng.below(12)
      var step = if is_baked { bake(length, 160 + 20 * rng.below(3)) } else { mix(length) }
      station = 2 * side + if is_baked { 1 } else { 0 }
      start = max(ready, free_at[station])
      if at > 0 and rng.chance(0.3) { step.within = start - ready + slack }
      if rng.chance(0.3) {
        step.supervised = length
        needed.push(Span { start: start - slack, end: start + length + slack })
      }

      ready = start + length
      free_at[station] = ready
      steps.push(step)
    }

    dishes.push(dish(stations[2 * side].designation, 20, steps))
  }

  serve = slack + (free_at.max() else panic("there are stations"))
  Event {
    ..event_with(stations, dishes),
    serve,
    open: Times.between(0, serve),
    attendance: Times.of(needed),
  }
}
