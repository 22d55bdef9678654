// Works out why the search found no schedule, as far as it can.
import ./board
import ./event { Event }
import ./planner
import ./rulings { Designation }
import ./spans { Times }
import ./timeline { forever }

pub type Obstacle =
  | forbidden(dish: Size, step: Size)        // The rules allow no equipment for the step.
  | kitchen_closed(dish: Size, step: Size)   // The step fits in none of the kitchen's hours.
  | supervisor_away(dish: Size, step: Size)  // It fits in those, but not while he's there.
  | both_sides(dish: Size)                   // A neutral dish needs both meat and dairy equipment.
  | too_much(dish: Size, trays_placed: Int)  // The dish doesn't fit even in an empty kitchen.
  | crowded(dishes: List<Size>)              // Each dish fits alone, and these ran out of room.

// `stuck` has the dishes that the search failed to place.
pub fn find(event: Event, stuck: [Size]) -> List<Obstacle> {
  found = event.ordered_dishes().filter_map(dish => obstacle_to(event, dish))
  if found.is_empty() { [:crowded(copy stuck)] } else { found }
}

pub fn would_fit_with_supervisor(event: Event) -> Bool {
  planner.search(always_supervised(event)) is :found(_)
}

fn always_supervised(take event: Event) -> Event {
  event.attendance = Times.between(-forever, forever)
  event
}

// Returns the first thing that stops a dish which has the kitchen to itself.
fn obstacle_to(event: Event, dish: Size) -> Obstacle? {
  recipe = event.dishes[dish]
  var only_sides = List<Designation>()
  for step, wanted in recipe.steps {
    allowed =
      event.allowed_stations(dish).filter(station => event.stations[station].kind == wanted.kind)
    if allowed.is_empty() { return :forbidden(dish, step) }
    if not has_hours(event, dish, step, allowed) {
      if has_hours(always_supervised(event), dish, step, allowed) {
        return :supervisor_away(dish, step)
      }

      return :kitchen_closed(dish, step)
    }

    side = event.stations[allowed[0]].designation
    if allowed.all(station => event.stations[station].designation == side) { only_sides.push(side) }
  }

  if recipe.food == :neutral and only_sides.has(:meat) and only_sides.has(:dairy) {
    return :both_sides(dish)
  }

  placed = planner.trays_placed_alone(event, dish)
  if placed < recipe.trays() { :too_much(dish, placed) } else { none }
}

fn has_hours(event: Event, dish: Size, step: Size, stations: [Size]) -> Bool {
  stations.any(station => not board.starts_by_hours(event, dish, step, station).is_empty())
}
