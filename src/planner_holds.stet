// Searches a menu that has holds.
part of planner

// Adds the holds to the schedule that the menu gets without them. Cooking only moves if that fails.
fn try_together(event: Event) -> Trial {
  if not event.has_holds() { return try_orders(event, max_effort) }

  unheld = propose(event.without_holds())
  if unheld.proposal is :tasks(cooking) and add_holds(event, cooking) is some(tasks) {
    return Trial { ..unheld, proposal: :tasks(tasks) }
  }

  moved = try_orders(event, max_effort)
  Trial { ..moved, effort: unheld.effort + moved.effort }
}

// If each hold has one allowed station there's nothing to choose, so this can't miss.
fn add_holds(event: Event, cooking: [Task]) -> List<Task>? {
  var kitchen = Board.new(event), tasks = List<Task>()
  placements = List.filled_by(event.dishes.size, dish => {
    Placement {
      tasks: cooking.filter(task => task.dish == dish),
      trays: event.dishes[dish].trays(),
    }
  })

  for placement in placements { kitchen.restore(placement) }

  // Dishes with the fewest places get first pick.
  for dish in event.ordered_dishes().sorted_by(dish => event.allowed_holders(dish).size) {
    tasks += try hold_dish(edit kitchen, event, dish, placements[dish])
  }

  tasks
}

// An approach has to take in the stations where the dish cooks, so a neutral one keeps to one side.
fn hold_dish(edit kitchen: Board, event: Event, dish: Size, cooking: Placement) -> List<Task>? {
  for approach in usual_approaches(event, dish) {
    if not cooking.tasks.all(task => approach.stations.has(task.station)) { continue }
    if kitchen.add_holds(event, dish, approach.holders, cooking) is some(tasks) { return tasks }
  }

  none
}
