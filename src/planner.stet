// Searches for a schedule. It places one dish at a time, and starts again in another order when a
// dish doesn't fit. That can miss a schedule that exists, but it can't return a wrong one.
part planner_approaches, planner_attempts, planner_groups, planner_holds
part planner_turning_down, planner_turns

import parallel
import random
import ./board { Approach, Board, Placement }
import ./event { Dish, Event }
import ./rulings { Designation }
import ./schedule { Schedule, Task }
import ./timeline { forever, wait_after }

// How many separate searches run side by side. It's fixed, so every machine gives the same answer.
pub const searches_at_once = 4

// `stuck` has the dishes that failed to fit, beginning with the one that failed most often.
pub type Search = found(Schedule) | stuck(List<Size>)

pub fn search(event: Event) -> Search {
  // The schedule is for the event that was asked about.
  claim if result is :found(found) { identical(found.event, event) }

  // Groups are only searched apart if the search of the whole menu fails.
  claim if try_together(event).proposal is :tasks(tasks) {
    result is :found(found) and found.tasks == tasks
  }

  match propose(event).proposal {
    :tasks(tasks) => :found(checked(event, tasks))
    :stuck(dishes) => :stuck(dishes)
  }
}

// Returns a schedule in which every dish that has its own equipment keeps to it, or `plan` if the
// search finds none. It's apart from `search`, since only a schedule that's printed is worth the
// time.
pub fn keep_to_own(plan: Schedule) -> Schedule {
  claim identical(result.event, plan.event)
  claim if any_leaves_own(result) { search(plan.event.kept_to_own()) is :stuck(_) }

  // Nothing moves unless that lets every such dish keep to its own.
  claim if not any_leaves_own(plan) or any_leaves_own(result) { result.tasks == plan.tasks }

  if not any_leaves_own(plan) { return plan }
  :found(kept) = search(plan.event.kept_to_own()) else return plan
  checked(plan.event, kept.tasks)
}

fn any_leaves_own(plan: Schedule) -> Bool {
  plan.stays.any(stay => plan.event.leaves_own(stay.dish, stay.station))
}

fn checked(event: Event, tasks: [Task]) -> Schedule {
  Schedule.checked(event, copy tasks) catch breach { panic("the planner broke a rule: {breach}") }
}

// `most_trays` is the most that were placed, if the dish doesn't fit.
pub data Alone { fits: Bool, most_trays: Int, effort_spent: Int }

// Finds out whether a dish gets a schedule when nothing else is ordered.
pub fn try_alone(event: Event, dish: Size) -> Alone {
  claim if not result.fits { search(event.ordering_only([dish])) is :stuck(_) }

  // With no effort to spend, this only tries what the whole search is sure to try. Most dishes fit
  // that way, which saves finding their best size of lot. As there, the cooking has to fit first.
  alone = event.ordering_only([dish])
  var trial = try_orders(alone.without_holds(), 0)
  if alone.has_holds() and trial.proposal is :tasks(_) { trial = move_cooking(alone, 0) }
  if trial.proposal is :stuck(_) { trial = propose(alone) }
  if trial.is_stuck_without_holds { trial = counting_holds(alone, trial) }
  Alone {
    fits: trial.proposal is :tasks(_),
    most_trays: trial.most_trays,
    effort_spent: trial.effort_spent,
  }
}

type Proposal = tasks(List<Task>) | stuck(dishes: List<Size>)

// `most_trays` is the most that were placed of a dish that didn't fit.
data Trial {
  proposal: Proposal,
  most_trays: Int,
  effort_spent: Int,

  // Whether the menu has holds, which weren't tried because its cooking doesn't fit.
  is_stuck_without_holds: Bool = false,
}

fn propose(event: Event) -> Trial {
  together = try_together(event)
  :stuck(dishes) = together.proposal else return together
  if together.is_stuck_without_holds and not holds_add_splits(event) { return together }
  Trial { ..together, proposal: propose_apart(event, dishes) }
}
