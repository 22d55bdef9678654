// Searches separately for groups of dishes that have no allowed equipment in common.
//
// In one search they share its tries and its stream of chance, so a salad changes what's tried for
// a brisket. Here each group gets just the search that it would get if nothing else were ordered.
part of planner

// Every choice of this many other groups is tried beside a group that's stuck alone. One more
// would double that work.
const max_companions = 3

// `stuck` has the dishes that the search of the whole menu failed to place.
fn propose_apart(event: Event, take stuck: List<Size>) -> Proposal {
  if event.ordered_dishes().any(dish => is_hopeless(event, dish)) { return :stuck(stuck) }
  var groups = separate_groups(event)
  if groups.size < 2 {
    return :tasks(last_resort(event, groups[0], groups) else return :stuck(stuck))
  }

  // The likeliest to fail go first, since one failure settles it.
  groups.sort_by_int(group => stuck.find_where(dish => group.has(dish)) else stuck.size)
  var tasks = List<Task>()
  for round in groups.chunks(searches_at_once) {
    var unplaced = List<(List<Size>, List<Size>)>()
    for at, proposal in parallel.map(round, group => propose_only(event, group)) {
      match proposal {
        :tasks(placed) => tasks += placed
        :stuck(dishes) => unplaced.push((round[at], dishes))
      }
    }

    for (group, stuck_alone) in unplaced {
      tasks += tasks_in_company(event, group, groups) else last_resort(event, group, groups) else {
        // A dish whose group got a schedule isn't short of room.
        short = stuck.filter(dish => unplaced.any(((other, _)) => other.has(dish)))
        return :stuck(if short.is_empty() { stuck_alone } else { short })
      }
    }
  }

  :tasks(tasks)
}

fn propose_only(event: Event, dishes: [Size]) -> Proposal {
  try_together(event.ordering_only(dishes)).proposal
}

// This comes after every other search for a group, so it changes no schedule that they find.
fn last_resort(event: Event, group: List<Size>, groups: [List<Size>]) -> List<Task>? {
  if try_in_turns(event.ordering_only(group)) is some(tasks) { return tasks }
  whole = event.ordered_dishes()
  for menu in menus_with(group, groups).filter(menu => menu.size < whole.size) + [whole] {
    tasks = add_holds_to_own((copy event).ordering_only(menu)) else continue
    return tasks.filter(task => group.has(task.dish))
  }

  none
}

// A menu only gets a schedule with its holds if it gets one without them. So once that has failed,
// searching apart again can only help if it tries other splits. That takes holds that join some of
// the groups, when there were too many to try them in every way.
fn holds_add_splits(event: Event) -> Bool {
  unjoined = separate_groups(event.without_holds()).size
  unjoined > max_companions + 1 and separate_groups(event).size < unjoined
}

// Splits the ordered dishes into as many groups as it can, with no allowed equipment in common.
fn separate_groups(event: Event) -> List<List<Size>> {
  allowed = List.filled_by(event.dishes.size, dish => event.allowed_equipment(dish))
  var groups = List<List<Size>>()
  for dish in event.ordered_dishes() {
    joined = groups.filter(group => group.any(other => allowed[other].has_any(allowed[dish])))
    groups.retain(group => not joined.has(group))
    groups.push((joined.flat_map(group => group) + [dish]).sorted())
  }

  groups
}

// Whether one of the dish's steps has no allowed equipment, or no hours, so no search can place it.
fn is_hopeless(event: Event, dish: Size) -> Bool {
  any step in 0..event.dishes[dish].steps.size {
    event.allowed_for_step(dish, step)
      .all(station => { board.starts_by_hours(event, dish, step, station).is_empty() })
  }
}

// By chance, a group that's stuck alone can get a schedule when some others are ordered too. That
// menu mustn't lose it when the rest are added.
fn tasks_in_company(event: Event, group: List<Size>, groups: [List<Size>]) -> List<Task>? {
  // The group alone and the whole menu have both been searched.
  menus =
    menus_with(group, groups).filter(menu => group.size < menu.size < event.ordered_dishes().size)
  for proposal in parallel.map(menus, menu => propose_only(event, menu)) {
    if proposal is :tasks(tasks) { return tasks.filter(task => group.has(task.dish)) }
  }

  none
}

// Returns the group alone, and with every choice of the first few others.
fn menus_with(group: List<Size>, groups: [List<Size>]) -> List<List<Size>> {
  var menus: List<List<Size>> = [group]
  for companion in groups.filter(other => other != group).first_items(max_companions) {
    menus += menus.map(menu => menu + companion)
  }

  menus
}
