// The searches that place a menu's holds, either around its cooking or together with it.
part of planner

// Moves none of the cooking. If each hold has one allowed station there's nothing to choose, so
// this can't miss.
fn add_holds(event: Event, cooking: [Task]) -> List<Task>? {
  // This is one pass and not a search, so its trays and its effort aren't counted.
  trial = turning_down_first(event, may_turn_down => {
    Trial {
      proposal: hold_each_dish(event, cooking, may_turn_down),
      most_trays: 0,
      effort_spent: 0,
    }
  })

  :tasks(tasks) = trial.proposal else return none
  tasks
}

fn hold_each_dish(event: Event, cooking: [Task], may_turn_down: Bool) -> Proposal {
  var kitchen = Board.new(event, may_turn_down), tasks = List<Task>()
  placements = List.filled_by(event.dishes.size, dish => {
    Placement {
      tasks: cooking.filter(task => task.dish == dish),
      trays: event.dishes[dish].trays(),
    }
  })

  for placement in placements { kitchen.restore(placement) }

  // Dishes with the fewest places get first pick.
  for dish in event.ordered_dishes().sorted_by(dish => event.allowed_holders(dish).size) {
    tasks += hold_dish(edit kitchen, event, dish, placements[dish]) else return :stuck([dish])
  }

  :tasks(tasks)
}

// An approach has to take in the stations where the dish cooks, so a neutral one keeps to one side.
fn hold_dish(edit kitchen: Board, event: Event, dish: Size, cooking: Placement) -> List<Task>? {
  for approach in usual_approaches(event, dish) {
    if not cooking.tasks.all(task => approach.stations.has(task.station)) { continue }
    if kitchen.add_holds(event, dish, approach.holders, cooking) is some(tasks) { return tasks }
  }

  none
}

// Places the cooking and its holds together.
fn move_cooking(event: Event, effort_limit: Int) -> Trial {
  turning_down_first(event, may_turn_down => try_orders(event, effort_limit, may_turn_down))
}

// A dish that's too much to cook may have room to hold fewer trays still.
fn counting_holds(alone: Event, take unheld: Trial) -> Trial {
  held = move_cooking(alone, max_effort)
  if held.proposal is :stuck(_) { unheld.most_trays = held.most_trays }
  unheld.effort_spent += held.effort_spent
  unheld
}

// Tries `add_holds_to_own` for the group alone, beside a few others, and with the whole menu.
fn try_holds_on_own(event: Event, group: Group, groups: [Group]) -> List<Task>? {
  whole = event.ordered_dishes()
  for menu in menus_with(group, groups).filter(menu => menu.size < whole.size) + [whole] {
    tasks = add_holds_to_own((copy event).ordering_only(menu)) else continue
    return tasks.filter(task => group.has(task.dish))
  }

  none
}

// Without its holds, a menu may be printed with the cooking that `keep_to_own` finds. Holds that
// have one place each mustn't be refused if they can be added to that.
fn add_holds_to_own(event: Event) -> List<Task>? {
  if not event.has_holds() or has_choice_of_holders(event) { return none }
  unheld = event.without_holds()
  could_leave_own = unheld.ordered_dishes().any(dish => {
    unheld.allowed_stations(dish).any(station => unheld.leaves_own(dish, station))
  })

  if not could_leave_own { return none }
  :tasks(cooking) = propose(unheld.kept_to_own()).proposal else return none
  add_holds(event, cooking)
}

fn has_choice_of_holders(event: Event) -> Bool {
  event.ordered_dishes().any(dish => {
    any step in 0..event.dishes[dish].steps.size { event.allowed_for_hold(dish, step).size > 1 }
  })
}
