// The basic search, which the others are built on. An attempt places one dish at a time, each as
// late as it can go. If one doesn't fit, the next attempt starts again in another order.
part of planner

// The search gives up after `max_attempts`. On a large event it stops sooner, once it has spent
// `max_effort`, which is a second or two, and tried the dishes in up to `min_attempts` orders.
const max_attempts = 2_000
const min_attempts = 4
pub const max_effort = 20_000_000

// With `turns`, a dish only changes places within its turn, and there are just `min_attempts`.
fn try_orders(
  event: Event,
  effort_limit: Int,
  may_turn_down: Bool = false,
  turns: Turns = [],
) -> Trial {
  var order = event.ordered_dishes().sorted_by(dish => freedom(event.dishes[dish]))
  var approaches = List.filled_by(event.dishes.size, dish => usual_approaches(event, dish))
  var kitchen = Board.new(event, may_turn_down), failures = Map<Size, Int>(), most_trays = 0
  var rng = random.new(1)  // The seed is fixed, so the same event always gets the same schedule.
  for attempt in 0..max_attempts {
    if attempt >= min(min_attempts, order.size) and kitchen.effort_spent > effort_limit { break }
    if not turns.is_empty() {
      if attempt >= min_attempts { break }
      order = turns.flat_map(turn => order.filter(dish => turn.has(dish)))
    }

    kitchen.clear()
    var tasks = List<Task>()
    thrift = thrift_for(event, attempt, edit rng)
    stuck_at = order.find_where(dish => {
      placement =
        place(edit kitchen, event, dish, with_thrift(approaches[dish], thrift), effort_limit)
      tasks += placement.tasks
      is_stuck = placement.trays < event.dishes[dish].trays()
      if is_stuck { most_trays = max(most_trays, placement.trays) }
      is_stuck
    }) else return Trial { proposal: :tasks(tasks), most_trays, effort_spent: kitchen.effort_spent }

    stuck = order.remove(stuck_at)
    failures.increment(stuck)

    // At first the stuck dish just gets first pick. That can go round in circles, so chance takes
    // over after a while.
    if attempt <= order.size {
      order.insert(0, stuck)
    } else {
      order.insert(rng.below(max(stuck_at, 1)), stuck)
      if rng.chance(0.1) { rng.shuffle(edit order) }
      varied = if rng.chance(0.5) { stuck } else { order[rng.below(order.size)] }
      approaches[varied] = varied_approaches(event, varied, edit rng)
    }
  }

  most_often_first = failures.entry_list().sorted_by(entry => -entry.value)
  Trial {
    proposal: :stuck(most_often_first.map(entry => entry.key)),
    most_trays,
    effort_spent: kitchen.effort_spent,
  }
}

// Dishes with the least freedom get first pick of the late hours.
fn freedom(dish: Dish) -> (Int, Bool, Int) {
  (dish.keeps else Int.max_value(), not dish.has_holds(), -dish.steps.sum(step => step.length))
}
