// Draws events that are known to have a schedule in which every oven is turned down.
import random { Rng }
import ./event { Event, Station, Step }
import ./samples { bake, dish, event_with, mix, mixer, oven, then_oven }
import ./schedule { Holding, Schedule, Task }
import ./spans { Minute, Span, Times }

const heat_change = 15
const serve = 600

// Each oven bakes something that needs no hold, and then a load that stays in. Food from the
// oven's own mixer joins that. The hours are drawn around this, with `slack` minutes to spare.
pub fn turned_down(seed: Int, ovens: Int, slack: Int) -> Event {
  var rng = random.new(seed), event = event_with([], []), tasks = List<Task>()
  for _ in 0..ovens { tasks += fill_oven(edit event, edit rng) }

  first = tasks.map(task => task.start).min() else panic("something was cooked")
  last = tasks.map(task => task.end).max() else panic("something was cooked")
  event.open = Times.between(first - slack, last + slack)
  event.attendance = Times.of(tasks.map(task => {
    supervised = task.recipe_step(event).supervised
    if supervised == 0 { return Span { start: 0, end: 0 } }
    Span { start: task.start - slack, end: task.start + supervised + slack }
  }))

  Schedule.checked(event, tasks).event
}

fn fill_oven(edit event: Event, edit rng: Rng) -> List<Task> {
  station = event.stations.size
  event.stations += [Station { ..oven(:meat, 1), heat_change }, mixer(:meat, 2)]
  turned_at = 200 + 5 * rng.below(20)
  degrees = 160 + 20 * rng.below(3)
  warmth = 70 + 10 * rng.below(2)
  var tasks = List<Task>()
  for _ in 0..1 + rng.below(3) {
    roast = then_oven(bake(any_length(edit rng), degrees), warmth)
    tasks.push(order(edit event, edit rng, roast, station, turned_at, holder: station))
  }

  if rng.chance(0.6) {
    loaded_at = tasks.map(task => task.start).min() else panic("something was baked")
    bread = bake(any_length(edit rng), 220)
    tasks.push(order(edit event, edit rng, bread, station, loaded_at - heat_change, holder: none))
  }

  if rng.chance(0.6) {
    soup = then_oven(mix(any_length(edit rng)), warmth)
    joins_at = turned_at + heat_change + 5 * rng.below(3)
    tasks.push(order(edit event, edit rng, soup, station + 1, joins_at, holder: station))
  }

  held = tasks.filter(task => task.held is not none).sum(task => Int(task.trays))
  event.stations[station].trays = max(held, 2) + rng.below(2)
  tasks
}

fn any_length(edit rng: Rng) -> Int { 20 + 10 * rng.below(7) }

// Adds a dish of one step to the menu, and returns its task.
fn order(
  edit event: Event,
  edit rng: Rng,
  step: Step,
  station: Size,
  end: Minute,
  holder: Size?,
) -> Task {
  trays = 1 + rng.below(2)
  supervised = if rng.chance(0.3) { 5 } else { 0 }
  event.dishes.push(dish(:meat, 10 * trays, [Step { ..step, supervised }]))
  Task {
    dish: event.dishes.size - 1,
    step: 0,
    station,
    start: end - step.length,
    end,
    trays,
    portions: 10 * trays,
    held: holder.map(at => Holding { station: at, until: serve }),
  }
}
