// The basic search, which the others are built on. An attempt places one dish at a time, each as
// late as it can go. If one doesn't fit, the next attempt starts again in another order.
part of planner

// The search gives up after `max_attempts`. On a large event it stops sooner, once it has spent
// `max_effort`, which is a second or two.
const max_attempts = 2_000
pub const max_effort = 20_000_000

// Even a banquet that has spent its effort gets this many attempts, so that every saving is tried.
// A menu of fewer dishes than this is only sure of one attempt for each dish.
const min_attempts = Saving.all.size

fn try_orders(event: Event, effort_limit: Int, may_turn_down: Bool = false) -> Trial {
  var attempts = Attempts.new(event, effort_limit, may_turn_down)
  while attempts.failed < max_attempts and attempts.can_afford_another() {
    if attempts.make_one(event) is some(tasks) { return attempts.ending_in(:tasks(tasks)) }
  }

  attempts.given_up()
}

// What a search carries from one attempt to the next.
type Attempts {
  kitchen: Board,
  effort_limit: Int,
  rng: random.Rng,

  // The order in which the next attempt places the dishes, and how it goes about each.
  order: List<Size>,
  approaches: List<List<Approach>>,

  // How many attempts have failed, how many of them at each dish, and the most trays that were
  // placed of a dish that didn't fit.
  failed: Size = 0,
  failures: Map<Size, Int> = Map(),
  most_trays: Int = 0,
}

// `position` is the dish's place in the order.
type Attempt = placed(List<Task>) | stuck_at(position: Size, trays_placed: Int)

fn Attempts.new(event: Event, effort_limit: Int, may_turn_down: Bool) -> Attempts {
  Attempts {
    kitchen: Board.new(event, may_turn_down),
    effort_limit,
    rng: random.new(1),  // The seed is fixed, so the same event always gets the same schedule.
    order: event.ordered_dishes().sorted_by(dish => freedom(event.dishes[dish])),
    approaches: List.filled_by(event.dishes.size, dish => usual_approaches(event, dish)),
  }
}

// Dishes with the least freedom get first pick of the late hours.
fn freedom(dish: Dish) -> (Int, Bool, Int) {
  (dish.keeps else Int.max_value(), not dish.has_holds(), -dish.steps.sum(step => step.length))
}

fn Attempts.can_afford_another(self) -> Bool {
  @kitchen.effort_spent <= @effort_limit or @failed < min(min_attempts, @order.size)
}

// Returns the tasks if every dish fits, and otherwise gets ready for the next attempt.
fn Attempts.make_one(edit self, event: Event) -> List<Task>? {
  match @place_in_order(event) {
    :placed(tasks) => tasks
    :stuck_at(position, trays_placed) => {
      @failures.increment(@order[position])
      @most_trays = max(@most_trays, trays_placed)
      @failed += 1
      @rearrange(event, position)
      none
    }
  }
}

// Starts from an empty kitchen, and stops at the first dish that doesn't fit.
fn Attempts.place_in_order(edit self, event: Event) -> Attempt {
  @kitchen.clear()
  thrift = thrift_for(event, @failed, edit @rng)
  var tasks = List<Task>()
  for position, dish in @order {
    approaches = with_thrift(@approaches[dish], thrift)
    placement = place(edit @kitchen, event, dish, approaches, @effort_limit)
    if placement.trays < event.dishes[dish].trays() { return :stuck_at(position, placement.trays) }
    tasks += placement.tasks
  }

  :placed(tasks)
}

// At first the stuck dish just gets first pick. That can go round in circles, so chance takes over
// once there have been more failures than dishes.
fn Attempts.rearrange(edit self, event: Event, stuck_at: Size) {
  is_early = @failed <= @order.size
  stuck = @order.remove(stuck_at)
  if is_early {
    @order.insert(0, stuck)
    return
  }

  position = @rng.below(max(stuck_at, 1))
  @order.insert(position, stuck)
  if @rng.chance(0.1) { @rng.shuffle(edit @order) }
  varied = if @rng.chance(0.5) { stuck } else { @order[@rng.below(@order.size)] }
  @approaches[varied] = varied_approaches(event, varied, edit @rng)
}

fn Attempts.given_up(self) -> Trial {
  most_often_first = @failures.entry_list().sorted_by(entry => -entry.value)
  @ending_in(:stuck(most_often_first.map(entry => entry.key)))
}

fn Attempts.ending_in(self, take proposal: Proposal) -> Trial {
  Trial { proposal, most_trays: @most_trays, effort_spent: @kitchen.effort_spent }
}
