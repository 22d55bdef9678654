// Searches a menu one food at a time, for when the rules make one go before another.
//
// The usual search moves one stuck dish at a time. If neutral food has to be baked before meat, it
// can take a try for every meat dish to get them all to the end, and a long menu only gets a few.
part of planner

// The ordered dishes, in sets that are placed one after another. That's backward from serving time,
// so the first set is cooked last.
type Turns = List<List<Size>>

// Each begins with the food that's cooked last.
const food_orders: List<List<Designation>> = [
  [:meat, :dairy, :neutral],
  [:dairy, :meat, :neutral],
  [:meat, :neutral, :dairy],
  [:dairy, :neutral, :meat],
  [:neutral, :meat, :dairy],
  [:neutral, :dairy, :meat],
]

fn try_in_turns(event: Event) -> List<Task>? {
  for round in ways_to_take_turns(event).chunks(searches_at_once) {
    trials = parallel.map(round, turns => {
      turning_down_first(event, may_turn_down => try_orders_within(event, turns, may_turn_down))
    })

    for trial in trials {
      if trial.proposal is :tasks(tasks) { return tasks }
    }
  }

  none
}

// This is like `try_orders`, but a dish only changes places within its turn. There can be a dozen
// ways to take turns, so each gets just `min_attempts`.
fn try_orders_within(event: Event, turns: Turns, may_turn_down: Bool) -> Trial {
  var attempts = Attempts.new(event, max_effort, may_turn_down)
  while attempts.failed < min_attempts and attempts.can_afford_another() {
    attempts.order = turns.flat_map(turn => attempts.order.filter(dish => turn.has(dish)))
    if attempts.make_one(event) is some(tasks) { return attempts.ending_in(:tasks(tasks)) }
  }

  attempts.given_up()
}

// Returns the ways that go least against the rules, or none at all if no food holds up another.
fn ways_to_take_turns(event: Event) -> List<Turns> {
  waits = longest_waits(event)
  if waits.all((_, wait) => wait == 0) { return [] }
  fewest =
    food_orders.map(foods => pairs_out_of_turn(waits, foods)).min() else panic("there are six")
  likeliest = food_orders.filter(foods => pairs_out_of_turn(waits, foods) == fewest)

  // A dish that doesn't keep may have to be cooked late, even after a food that should follow it.
  ordered = event.ordered_dishes()
  perishable = ordered.filter(dish => event.dishes[dish].keeps is not none)
  lasting = ordered.filter(dish => event.dishes[dish].keeps is none)
  var ways = List<Turns>()
  for foods in likeliest { ways.push_unique(by_food(event, ordered, foods)) }
  for foods in likeliest {
    ways.push_unique(by_food(event, perishable, foods) + by_food(event, lasting, foods))
  }

  ways
}

fn by_food(event: Event, dishes: [Size], foods: [Designation]) -> Turns {
  foods
    .map(food => dishes.filter(dish => event.dishes[dish].food == food))
    .filter(turn => not turn.is_empty())
}

// For a later food and an earlier one, the longest wait between them in any equipment that both may
// use.
type Waits = Map<(Designation, Designation), Int>

fn longest_waits(event: Event) -> Waits {
  var users = List.filled(event.stations.size, List<Size>()), waits: Waits = Map()
  for dish in event.ordered_dishes() {
    for station in event.allowed_equipment(dish) { users[station].push(dish) }
  }

  for station, dishes in users {
    for earlier in Set.of(dishes.map(dish => event.dishes[dish].food)) {
      for dish in dishes {
        edit longest = waits.get_or_insert((event.dishes[dish].food, earlier), 0)
        longest = max(longest, wait_after(event, event.contact(dish, station), earlier))
      }
    }
  }

  waits
}

// Counts the pairs of foods in which the one that's cooked later may not always follow the other.
fn pairs_out_of_turn(waits: Waits, foods: [Designation]) -> Int {
  [(0, 1), (0, 2), (1, 2)].count(((later, earlier)) => {
    waits.get((foods[later], foods[earlier])) == forever
  })
}
