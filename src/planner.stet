// Searches for a schedule. It places one dish at a time, and starts again in another order when a
// dish doesn't fit. That can miss a schedule that exists, but it can't return a wrong one.
part planner_groups, planner_holds, planner_turning_down, planner_turns

import parallel
import random
import ./board { Approach, Board, Placement }
import ./event { Dish, Event }
import ./rulings { Designation }
import ./schedule { Schedule, Task }
import ./timeline { forever, wait_after }

// The search gives up after `max_attempts`. On a large event it stops sooner, once it has spent
// `max_effort`, which is a second or two, and tried the dishes in up to `min_attempts` orders.
const max_attempts = 2_000
const min_attempts = 4
pub const max_effort = 20_000_000

// How many separate searches run side by side. It's fixed, so every machine gives the same answer.
pub const searches_at_once = 4

// `stuck` has the dishes that failed to fit, beginning with the one that failed most often.
pub type Search = found(Schedule) | stuck(List<Size>)

pub fn search(event: Event) -> Search {
  // The schedule is for the event that was asked about.
  claim if result is :found(found) { identical(found.event, event) }

  // Groups are only searched apart if the search of the whole menu fails.
  claim if try_together(event).proposal is :tasks(tasks) {
    result is :found(found) and found.tasks == tasks
  }

  match propose(event).proposal {
    :tasks(tasks) => :found(checked(event, tasks))
    :stuck(dishes) => :stuck(dishes)
  }
}

// Returns a schedule in which every dish that has its own equipment keeps to it, or `plan` if the
// search finds none. It's apart from `search`, since only a schedule that's printed is worth the
// time.
pub fn keep_to_own(plan: Schedule) -> Schedule {
  claim identical(result.event, plan.event)
  claim if any_leaves_own(result) { search(plan.event.kept_to_own()) is :stuck(_) }

  // Nothing moves unless that lets every such dish keep to its own.
  claim if not any_leaves_own(plan) or any_leaves_own(result) { result.tasks == plan.tasks }

  if not any_leaves_own(plan) { return plan }
  :found(kept) = search(plan.event.kept_to_own()) else return plan
  checked(plan.event, kept.tasks)
}

fn any_leaves_own(plan: Schedule) -> Bool {
  plan.stays.any(stay => plan.event.leaves_own(stay.dish, stay.station))
}

fn checked(event: Event, tasks: [Task]) -> Schedule {
  Schedule.checked(event, copy tasks) catch breach { panic("the planner broke a rule: {breach}") }
}

// `most_trays` is the most that were placed, if the dish doesn't fit.
pub data Alone { fits: Bool, most_trays: Int, effort_spent: Int }

// Finds out whether a dish gets a schedule when nothing else is ordered.
pub fn try_alone(event: Event, dish: Size) -> Alone {
  claim if not result.fits { search(event.ordering_only([dish])) is :stuck(_) }

  // With no effort to spend, this only tries what the whole search is sure to try. Most dishes fit
  // that way, which saves finding their best size of lot. As there, the cooking has to fit first.
  alone = event.ordering_only([dish])
  var trial = try_orders(alone.without_holds(), 0)
  if alone.has_holds() and trial.proposal is :tasks(_) { trial = move_cooking(alone, 0) }
  if trial.proposal is :stuck(_) { trial = propose(alone) }
  if trial.is_stuck_without_holds { trial = counting_holds(alone, trial) }
  Alone {
    fits: trial.proposal is :tasks(_),
    most_trays: trial.most_trays,
    effort_spent: trial.effort_spent,
  }
}

type Proposal = tasks(List<Task>) | stuck(dishes: List<Size>)

// `most_trays` is the most that were placed of a dish that didn't fit.
data Trial {
  proposal: Proposal,
  most_trays: Int,
  effort_spent: Int,

  // Whether the menu has holds, which weren't tried because its cooking doesn't fit.
  is_stuck_without_holds: Bool = false,
}

fn propose(event: Event) -> Trial {
  together = try_together(event)
  :stuck(dishes) = together.proposal else return together
  if together.is_stuck_without_holds and not holds_add_splits(event) { return together }
  Trial { ..together, proposal: propose_apart(event, dishes) }
}

// With `turns`, a dish only changes places within its turn, and there are just `min_attempts`.
fn try_orders(
  event: Event,
  effort_limit: Int,
  may_turn_down: Bool = false,
  turns: Turns = [],
) -> Trial {
  var order = event.ordered_dishes().sorted_by(dish => freedom(event.dishes[dish]))
  var approaches = List.filled_by(event.dishes.size, dish => usual_approaches(event, dish))
  var kitchen = Board.new(event, may_turn_down), failures = Map<Size, Int>(), most_trays = 0
  var rng = random.new(1)  // The seed is fixed, so the same event always gets the same schedule.
  for attempt in 0..max_attempts {
    if attempt >= min(min_attempts, order.size) and kitchen.effort_spent > effort_limit { break }
    if not turns.is_empty() {
      if attempt >= min_attempts { break }
      order = turns.flat_map(turn => order.filter(dish => turn.has(dish)))
    }

    kitchen.clear()
    var tasks = List<Task>()
    thrift = thrift_for(event, attempt, edit rng)
    stuck_at = order.find_where(dish => {
      placement =
        place(edit kitchen, event, dish, with_thrift(approaches[dish], thrift), effort_limit)
      tasks += placement.tasks
      is_stuck = placement.trays < event.dishes[dish].trays()
      if is_stuck { most_trays = max(most_trays, placement.trays) }
      is_stuck
    }) else return Trial { proposal: :tasks(tasks), most_trays, effort_spent: kitchen.effort_spent }

    stuck = order.remove(stuck_at)
    failures.increment(stuck)

    // At first the stuck dish just gets first pick. That can go round in circles, so chance takes
    // over after a while.
    if attempt <= order.size {
      order.insert(0, stuck)
    } else {
      order.insert(rng.below(max(stuck_at, 1)), stuck)
      if rng.chance(0.1) { rng.shuffle(edit order) }
      varied = if rng.chance(0.5) { stuck } else { order[rng.below(order.size)] }
      approaches[varied] = varied_approaches(event, varied, edit rng)
    }
  }

  most_often_first = failures.entry_list().sorted_by(entry => -entry.value)
  Trial {
    proposal: :stuck(most_often_first.map(entry => entry.key)),
    most_trays,
    effort_spent: kitchen.effort_spent,
  }
}

// Dishes with the least freedom get first pick of the late hours.
fn freedom(dish: Dish) -> (Int, Bool, Int) {
  (dish.keeps else Int.max_value(), not dish.has_holds(), -dish.steps.sum(step => step.length))
}

// Tries each approach until one takes the whole order, and books it in its best size of lot. If
// none does, this books nothing, and returns the placement that came closest. Past
// `effort_limit`, it only tries the first size of lot.
fn place(
  edit kitchen: Board,
  event: Event,
  dish: Size,
  approaches: [Approach],
  effort_limit: Int,
) -> Placement {
  var best = Placement { tasks: [], trays: 0 }
  for approach in approaches {
    for lot_size in approach.lot_sizes {
      placement = kitchen.place_dish(event, dish, approach, lot_size)
      kitchen.remove_dish(dish)
      if merit(placement) > merit(best) { best = placement }
      if kitchen.effort_spent > effort_limit { break }
    }

    if best.trays == event.dishes[dish].trays() {
      kitchen.restore(best)
      break
    }
  }

  best
}

// More trays are better, and then a later start, which fuller loads allow.
fn merit(placement: Placement) -> (Int, Int) {
  (placement.trays, placement.tasks.map(task => task.start).min() else 0)
}

// Trays can go by themselves, in lots that fill one of the stations, or all together.
fn lot_sizes(event: Event, dish: Size, stations: [Size]) -> List<Int> {
  trays = event.dishes[dish].trays()
  var sizes: List<Int> = [1]
  for station in stations { sizes.push_unique(min(event.stations[station].trays, trays)) }
  sizes.push_unique(trays)
  sizes
}

// Returns an approach for each set of allowed stations that a dish could keep to. The first has
// only equipment of its own designation, so a neutral dish stays neutral if it can.
fn usual_approaches(event: Event, dish: Size) -> List<Approach> {
  food = event.dishes[dish].food
  sides: List<List<Designation>> = if food == :neutral {
    [[:neutral], [:neutral, :meat], [:neutral, :dairy]]
  } else {
    [[food], [:meat, :dairy, :neutral]]
  }

  var approaches = List<Approach>()
  for side in sides {
    stations =
      event.allowed_stations(dish).filter(station => side.has(event.stations[station].designation))
    approaches.push_unique(Approach {
      stations,
      holders: holders_by_fit(event, dish)
        .filter(station => side.has(event.stations[station].designation)),
      pauses: List.filled(event.dishes[dish].steps.size, 0),
      lot_sizes: lot_sizes(event, dish, stations),
    })
  }

  approaches
}

// Returns the usual approaches in any order, after one that leaves some stations or some time for
// other dishes.
fn varied_approaches(event: Event, dish: Size, edit rng: random.Rng) -> List<Approach> {
  var approaches = usual_approaches(event, dish)
  rng.shuffle(edit approaches)
  var generous = copy approaches[0]
  if rng.chance(0.3) { generous.stations.retain(_ => rng.chance(0.7)) }
  if rng.chance(0.5) {
    generous.lot_sizes = [1 + rng.below(event.dishes[dish].trays())]
  }

  if rng.chance(0.5) {
    other = rng.choice(event.ordered_dishes()) else panic("this dish is ordered")
    room = event.dishes[other].steps.sum(step => step.length)
    step = rng.below(generous.pauses.size)
    generous.pauses[step] = 1 + rng.below(room + 1)
  }

  // A dish with no holds draws nothing here, since that would change what's tried after it.
  if event.dishes[dish].has_holds() {
    rng.shuffle(edit generous.holders)
    if rng.chance(0.3) { generous.holders.retain(_ => rng.chance(0.7)) }
  }

  approaches.insert(0, generous)
  approaches
}
