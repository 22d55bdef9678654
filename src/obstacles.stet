// Works out why the search found no schedule, as far as it can.
import parallel
import ./board
import ./event { Event }
import ./planner
import ./rulings { Designation }
import ./spans { Times }
import ./timeline { forever }

// Once this much effort has gone into checking the dishes, it's enough to name a few.
const slow_effort = 5 * planner.max_effort
const enough_to_name = 3

pub type Obstacle =
  | forbidden(dish: Size, step: Size)        // The rules allow no equipment for the step.
  | kitchen_closed(dish: Size, step: Size)   // The step fits in none of the kitchen's hours.
  | supervisor_away(dish: Size, step: Size)  // It fits in those, but not while he's there.
  | both_sides(dish: Size)                   // A neutral dish needs both meat and dairy equipment.
  | too_much(dish: Size, trays_placed: Int)  // The dish doesn't fit even in an empty kitchen.
  | crowded(dishes: List<Size>)              // Each dish fits alone, and these ran out of room.
  | maybe_others                             // Checking every dish would be slow.

data Check { obstacle: Obstacle?, effort: Int }

// `stuck` has the dishes that the search failed to place. `hoped` is the event with a yes to the
// questions that the supervisor has to be asked anyway.
pub fn find(event: Event, hoped: Event, stuck: [Size]) -> List<Obstacle> {
  var found = List<Obstacle>(), effort = 0
  for round in event.ordered_dishes().chunks(planner.searches_at_once) {
    if effort > slow_effort and found.size >= enough_to_name {
      return found.first_items(enough_to_name) + [:maybe_others]
    }

    checks = parallel.map(round, dish => check(event, hoped, dish))
    found += checks.filter_map(done => done.obstacle)
    effort += checks.sum(done => done.effort)
  }

  if found.is_empty() { [:crowded(copy stuck)] } else { found }
}

// Finds the first thing that stops a dish which has the kitchen to itself.
fn check(event: Event, hoped: Event, dish: Size) -> Check {
  // An order is only called too much if it gets no schedule alone, under the rules as they stand.
  claim if result.obstacle is some(:too_much(blamed, _)) {
    blamed == dish and planner.search(event.ordering_only([dish])) is :stuck(_)
  }

  if obstacle_in_steps(hoped, dish) is some(obstacle) { return Check { obstacle, effort: 0 } }

  // A yes changes what the search tries, so it can miss a schedule that it finds without one.
  var alone = planner.try_alone(event, dish), effort = alone.effort
  if not alone.fits and hoped.rules != event.rules {
    alone = planner.try_alone(hoped, dish)
    effort += alone.effort
  }

  Check { obstacle: if alone.fits { none } else { :too_much(dish, alone.most_trays) }, effort }
}

// The event has no schedule. If his hours hold back no step, the search would only fail again.
pub fn would_fit_with_supervisor(event: Event) -> Bool {
  always = always_supervised(event)
  holds_back = event.ordered_dishes().any(dish => {
    any step in 0..event.dishes[dish].steps.size {
      event.allowed_for_step(dish, step).any(station => {
        board.starts_by_hours(event, dish, step, station)
          != board.starts_by_hours(always, dish, step, station)
      })
    }
  })

  holds_back and planner.search(always) is :found(_)
}

fn always_supervised(take event: Event) -> Event {
  event.attendance = Times.between(-forever, forever)
  event
}

// Returns what would stop even one tray of a dish, and can be seen without a search.
fn obstacle_in_steps(event: Event, dish: Size) -> Obstacle? {
  recipe = event.dishes[dish]
  var only_sides = List<Designation>()
  for step in 0..recipe.steps.size {
    allowed = event.allowed_for_step(dish, step)
    if allowed.is_empty() { return :forbidden(dish, step) }
    if not has_hours(event, dish, step, allowed) {
      if has_hours(always_supervised(event), dish, step, allowed) {
        return :supervisor_away(dish, step)
      }

      return :kitchen_closed(dish, step)
    }

    side = event.stations[allowed[0]].designation
    if allowed.all(station => event.stations[station].designation == side) { only_sides.push(side) }
  }

  if recipe.food == :neutral and only_sides.has(:meat) and only_sides.has(:dairy) {
    return :both_sides(dish)
  }

  none
}

fn has_hours(event: Event, dish: Size, step: Size, stations: [Size]) -> Bool {
  stations.any(station => not board.starts_by_hours(event, dish, step, station).is_empty())
}
