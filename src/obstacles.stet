// Works out why the search found no schedule, as far as it can.
import parallel
import ./board
import ./event { Event }
import ./planner
import ./rulings { Designation }
import ./spans { Times }
import ./timeline { forever }

// Once this much effort has gone into checking the dishes, it's enough to name a few.
const slow_effort = 5 * planner.max_effort
const enough_to_name = 3

pub type Obstacle =
  | forbidden(dish: Size, step: Size)        // The rules allow no equipment for the step.
  | no_holder(dish: Size, step: Size)        // They forbid all equipment for the step's hold.
  | kitchen_closed(dish: Size, step: Size)   // The step fits in none of the kitchen's hours.
  | supervisor_away(dish: Size, step: Size)  // It fits in those, but not while he's there.
  | both_sides(dish: Size)                   // A neutral dish needs both meat and dairy equipment.
  | too_much(dish: Size, trays_placed: Int)  // The dish doesn't fit even in an empty kitchen.
  | crowded(dishes: List<Size>)              // Each dish fits alone, and these ran out of room.
  | maybe_others                             // Checking every dish would be slow.

data Check { obstacle: Obstacle?, effort_spent: Int }

// `stuck` has the dishes that the search failed to place. `hoped` is the event with a yes to the
// questions that the supervisor has to be asked anyway.
pub fn find(event: Event, hoped: Event, stuck: [Size]) -> List<Obstacle> {
  var found = List<Obstacle>(), effort_spent = 0
  for round in event.ordered_dishes().chunks(planner.searches_at_once) {
    if effort_spent > slow_effort and found.size >= enough_to_name {
      return found.first_items(enough_to_name) + [:maybe_others]
    }

    checks = parallel.map(round, dish => check(event, hoped, dish))
    found += checks.filter_map(done => done.obstacle)
    effort_spent += checks.sum(done => done.effort_spent)
  }

  if found.is_empty() { [:crowded(copy stuck)] } else { found }
}

// Finds the first thing that stops a dish which has the kitchen to itself.
fn check(event: Event, hoped: Event, dish: Size) -> Check {
  // An order is only called too much if it gets no schedule alone, under the rules as they stand.
  claim if result.obstacle is some(:too_much(blamed, _)) {
    blamed == dish and planner.search(event.ordering_only([dish])) is :stuck(_)
  }

  // The same goes for a hold, which is only named if it's the first that has nowhere to go.
  claim if result.obstacle is some(:no_holder(blamed, step)) {
    blamed == dish
      and planner.search(event.ordering_only([dish])) is :stuck(_)
      and first_forbidden_hold(event, dish) == step
  }

  if obstacle_in_steps(hoped, dish) is some(obstacle) { return Check { obstacle, effort_spent: 0 } }

  // A yes changes what the search tries, so it can miss a schedule that it finds without one.
  var alone = planner.try_alone(event, dish), effort_spent = alone.effort_spent
  if not alone.fits and hoped.rules != event.rules {
    alone = planner.try_alone(hoped, dish)
    effort_spent += alone.effort_spent
  }

  if alone.fits { return Check { obstacle: none, effort_spent } }

  // A tray that doesn't wait isn't held, so a hold can't be blamed until the search has failed.
  if first_forbidden_hold(event, dish) is some(step) {
    return Check { obstacle: :no_holder(dish, step), effort_spent }
  }

  if alone.most_trays == 0 and is_held_across_sides(hoped, dish) {
    return Check { obstacle: :both_sides(dish), effort_spent }
  }

  Check { obstacle: :too_much(dish, alone.most_trays), effort_spent }
}

fn first_forbidden_hold(event: Event, dish: Size) -> Size? {
  claim if result is some(step) { is_forbidden_hold(event, dish, step) }
  claim every step in 0..(result else event.dishes[dish].steps.size) {
    not is_forbidden_hold(event, dish, step)
  }

  event.dishes[dish].steps.find_where(step => {
    step.hold is not none and every station, equipment in event.stations {
      not equipment.can_hold_after(step) or event.forbids(dish, station)
    }
  })
}

spec fn is_forbidden_hold(event: Event, dish: Size, step: Int) -> Bool {
  if dish >= event.dishes.size or not 0 <= step < event.dishes[dish].steps.size { return false }
  hold = event.dishes[dish].steps[step].hold else return false
  every station, equipment in event.stations {
    if equipment.is_shared and equipment.kind == hold.kind {
      event.rules.on_contact(event.contact(dish, station)) == :forbidden
    }
  }
}

// Whether the rules forbid a dish every piece of this kind, even those that can't hold.
pub fn forbids_every(event: Event, dish: Size, kind: Str) -> Bool {
  every station, equipment in event.stations {
    equipment.kind != kind or event.forbids(dish, station)
  }
}

// Returns the stations that the rules allow for a hold that has nowhere to go, which only lack
// `shared`. They're in the order that they were entered.
pub fn unmarked_holders(event: Event) -> List<Size> {
  var unmarked = Set<Size>()
  for dish in event.ordered_dishes() {
    for hold in event.dishes[dish].steps.filter_map(step => step.hold) {
      allowed = event.allowed_where(dish, equipment => equipment.kind == hold.kind)
      if not allowed.any(station => event.stations[station].is_shared) { unmarked.extend(allowed) }
    }
  }

  unmarked.keys().sorted()
}

// Whether a neutral dish can be cooked, but its holds would take it to both sides.
fn is_held_across_sides(event: Event, dish: Size) -> Bool {
  var needs = List<List<Size>>()
  for step in 0..event.dishes[dish].steps.size {
    needs.push(event.allowed_for_step(dish, step))
    needs.push(event.allowed_for_hold(dish, step))
  }

  needs_both_sides(event, dish, needs) and planner.try_alone(event.without_holds(), dish).fits
}

// The event has no schedule, and nor has `hoped`.
pub fn would_fit_without_holds(event: Event, hoped: Event) -> Bool {
  if not event.has_holds() { return false }
  planner.search(hoped.without_holds()) is :found(_)
    or (hoped.rules != event.rules and planner.search(event.without_holds()) is :found(_))
}

// The event has no schedule. If his hours hold nothing back, the search would only fail again.
pub fn would_fit_with_supervisor(event: Event) -> Bool {
  always = always_supervised(event)
  holds_back = event.ordered_dishes().any(dish => {
    may_miss_a_hold(event, dish) or any step in 0..event.dishes[dish].steps.size {
      event.allowed_for_step(dish, step).any(station => {
        board.starts_by_hours(event, dish, step, station)
          != board.starts_by_hours(always, dish, step, station)
      })
    }
  })

  holds_back and planner.search(always) is :found(_)
}

fn may_miss_a_hold(event: Event, dish: Size) -> Bool {
  opening = event.open.spans.first() else return false
  away = Times.between(opening.start, event.serve).without(event.attendance)
  not away.is_empty() and event.allowed_holders(dish).any(station => {
    event.rules.supervised_minutes(event.contact(dish, station), forever) > 0
  })
}

fn always_supervised(take event: Event) -> Event {
  event.attendance = Times.between(-forever, forever)
  event
}

// Returns what would stop even one tray of a dish, and can be seen without a search.
fn obstacle_in_steps(event: Event, dish: Size) -> Obstacle? {
  needs = List.filled_by(event.dishes[dish].steps.size, step => event.allowed_for_step(dish, step))
  for step, allowed in needs {
    if allowed.is_empty() { return :forbidden(dish, step) }
    if not has_hours(event, dish, step, allowed) {
      if has_hours(always_supervised(event), dish, step, allowed) {
        return :supervisor_away(dish, step)
      }

      return :kitchen_closed(dish, step)
    }
  }

  if needs_both_sides(event, dish, needs) { :both_sides(dish) } else { none }
}

// Each of `needs` lists stations, one of which the dish has to use.
fn needs_both_sides(event: Event, dish: Size, needs: [List<Size>]) -> Bool {
  event.dishes[dish].food == :neutral and [Designation.meat, Designation.dairy].all(side => {
    needs.any(stations => {
      not stations.is_empty() and stations.all(at => event.stations[at].designation == side)
    })
  })
}

fn has_hours(event: Event, dish: Size, step: Size, stations: [Size]) -> Bool {
  stations.any(station => not board.starts_by_hours(event, dish, step, station).is_empty())
}
