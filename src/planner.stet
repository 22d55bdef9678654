// Searches for a schedule. It can miss one that exists, but it can't return a wrong one, since all
// that it proposes has to pass `Schedule.checked`.
//
// This file decides what's tried, and in what order, and its parts have the searches themselves.
// The first to succeed gives the schedule, so a new search goes last, where it changes none of
// theirs.
//
// The whole menu is tried first, by `try_together`.
// 1. Place the dishes one at a time, in one order after another. A menu with holds first gets the
//    schedule that it would get without them, by any of these searches, and goes on to 2 and 3.
// 2. Add the holds to that schedule, which is quick and moves no cooking.
// 3. Place the cooking and the holds together, in case the cooking has to make room for them.
//
// If that fails, `try_each_group` splits the menu into groups that share no equipment.
// 4. Give each group 1 to 3 by itself, so that it has the same luck as if it were ordered alone.
//
// A group that's still stuck, which may be the whole menu, goes to `try_stuck_group`.
// 5. Give it 1 to 3 beside a few other groups, in case it only fits by the luck that they bring.
// 6. Place it one food at a time, in case the rules make one food go before another.
// 7. Add its holds to cooking that keeps to its own equipment, in case they only fit around that.
//
// Whatever places holds does so with turning down, and then without (`turning_down_first`). Before
// a schedule is printed, `keep_to_own` may run all of this again, under stricter rules.
part planner_approaches, planner_attempts, planner_groups, planner_holds
part planner_turning_down, planner_turns

import parallel
import random
import ./board { Approach, Board, Placement }
import ./event { Dish, Event }
import ./rulings { Designation }
import ./schedule { Schedule, Task }
import ./timeline { forever, wait_after }

// How many separate searches run side by side. It's fixed, so every machine gives the same answer.
pub const searches_at_once = 4

// `stuck` has the dishes that failed to fit, beginning with the one that failed most often.
pub type Search = found(Schedule) | stuck(List<Size>)

pub fn search(event: Event) -> Search {
  // The schedule is for the event that was asked about.
  claim if result is :found(found) { identical(found.event, event) }

  // Groups are only searched apart if the search of the whole menu fails.
  claim if try_together(event).proposal is :tasks(tasks) {
    result is :found(found) and found.tasks == tasks
  }

  match propose(event).proposal {
    :tasks(tasks) => :found(checked(event, tasks))
    :stuck(dishes) => :stuck(dishes)
  }
}

// Returns a schedule in which every dish that has its own equipment keeps to it, or `plan` if the
// search finds none. It's apart from `search`, since only a schedule that's printed is worth the
// time.
pub fn keep_to_own(plan: Schedule) -> Schedule {
  claim identical(result.event, plan.event)
  claim if any_leaves_own(result) { search(plan.event.kept_to_own()) is :stuck(_) }

  // Nothing moves unless that lets every such dish keep to its own.
  claim if not any_leaves_own(plan) or any_leaves_own(result) { result.tasks == plan.tasks }

  if not any_leaves_own(plan) { return plan }
  :found(kept) = search(plan.event.kept_to_own()) else return plan
  checked(plan.event, kept.tasks)
}

fn any_leaves_own(plan: Schedule) -> Bool {
  plan.stays.any(stay => plan.event.leaves_own(stay.dish, stay.station))
}

fn checked(event: Event, tasks: [Task]) -> Schedule {
  Schedule.checked(event, copy tasks) catch breach { panic("the planner broke a rule: {breach}") }
}

// `most_trays` is the most that were placed, if the dish doesn't fit.
pub data Alone { fits: Bool, most_trays: Int, effort_spent: Int }

// Finds out whether a dish gets a schedule when nothing else is ordered.
pub fn try_alone(event: Event, dish: Size) -> Alone {
  claim if not result.fits { search(event.ordering_only([dish])) is :stuck(_) }

  // With no effort to spend, this only tries what the whole search is sure to try. Most dishes fit
  // that way, which saves finding their best size of lot. As there, the cooking has to fit first.
  alone = event.ordering_only([dish])
  var trial = try_orders(alone.without_holds(), 0)
  if alone.has_holds() and trial.proposal is :tasks(_) { trial = move_cooking(alone, 0) }
  if trial.proposal is :stuck(_) { trial = propose(alone) }
  if trial.is_stuck_without_holds { trial = counting_holds(alone, trial) }
  Alone {
    fits: trial.proposal is :tasks(_),
    most_trays: trial.most_trays,
    effort_spent: trial.effort_spent,
  }
}

type Proposal = tasks(List<Task>) | stuck(dishes: List<Size>)

// `most_trays` is the most that were placed of a dish that didn't fit.
data Trial {
  proposal: Proposal,
  most_trays: Int,
  effort_spent: Int,

  // Whether the menu has holds, which weren't tried because its cooking doesn't fit.
  is_stuck_without_holds: Bool = false,
}

fn propose(event: Event) -> Trial {
  together = try_together(event)
  :stuck(dishes) = together.proposal else return together
  if together.is_stuck_without_holds and not holds_add_splits(event) { return together }
  if event.ordered_dishes().any(dish => is_hopeless(event, dish)) { return together }
  Trial { ..together, proposal: try_each_group(event, dishes) }
}

// Searches 1 to 3.
fn try_together(event: Event) -> Trial {
  if not event.has_holds() { return try_orders(event, max_effort) }

  unheld = propose(event.without_holds())
  :tasks(cooking) = unheld.proposal else return Trial { ..unheld, is_stuck_without_holds: true }
  if add_holds(event, cooking) is some(tasks) { return Trial { ..unheld, proposal: :tasks(tasks) } }

  moved = move_cooking(event, max_effort)
  Trial { ..moved, effort_spent: unheld.effort_spent + moved.effort_spent }
}

// Search 4. `stuck` has the dishes that the search of the whole menu failed to place.
fn try_each_group(event: Event, take stuck: List<Size>) -> Proposal {
  var groups = separate_groups(event)
  if groups.size < 2 {
    return :tasks(try_stuck_group(event, groups[0], groups) else return :stuck(stuck))
  }

  // The likeliest to fail go first, since one failure settles it.
  groups.sort_by_int(group => stuck.find_where(dish => group.has(dish)) else stuck.size)
  var tasks = List<Task>()
  for round in groups.chunks(searches_at_once) {
    (placed, stuck_groups) = try_apart(event, round)
    tasks += placed
    for group in stuck_groups {
      tasks += try_stuck_group(event, group.dishes, groups) else {
        // A dish whose group got a schedule isn't short of room.
        short = stuck.filter(dish => stuck_groups.any(other => other.dishes.has(dish)))
        return :stuck(if short.is_empty() { group.stuck } else { short })
      }
    }
  }

  :tasks(tasks)
}

// Searches 5 to 7.
fn try_stuck_group(event: Event, group: Group, groups: [Group]) -> List<Task>? {
  try_in_company(event, group, groups)
    else try_in_turns(event.ordering_only(group))
    else try_holds_on_own(event, group, groups)
}

// Whether one of the dish's steps has no allowed equipment, or no hours, so no search can place it.
fn is_hopeless(event: Event, dish: Size) -> Bool {
  any step in 0..event.dishes[dish].steps.size {
    event.allowed_for_step(dish, step)
      .all(station => { board.starts_by_hours(event, dish, step, station).is_empty() })
  }
}
