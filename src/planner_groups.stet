// Searches separately for groups of dishes that have no allowed equipment in common.
//
// In one search they share its tries and its stream of chance, so a salad changes what's tried for
// a brisket. Here each group gets just the search that it would get if nothing else were ordered.
part of planner

// Every choice of this many other groups is tried beside a group that's stuck alone. One more
// would double that work.
const max_companions = 3

// Ordered dishes that have no allowed equipment in common with the rest of the menu.
type Group = List<Size>

// `stuck` has those of its dishes that failed to fit when the group was searched by itself.
data StuckGroup { dishes: Group, stuck: List<Size> }

// Returns the tasks of the groups that get a schedule by themselves, and the groups that don't.
fn try_apart(event: Event, groups: [Group]) -> (List<Task>, List<StuckGroup>) {
  var tasks = List<Task>(), stuck_groups = List<StuckGroup>()
  for at, proposal in parallel.map(groups, group => propose_only(event, group)) {
    match proposal {
      :tasks(placed) => tasks += placed
      :stuck(stuck) => stuck_groups.push(StuckGroup { dishes: groups[at], stuck })
    }
  }

  (tasks, stuck_groups)
}

fn propose_only(event: Event, dishes: [Size]) -> Proposal {
  try_together(event.ordering_only(dishes)).proposal
}

// A menu only gets a schedule with its holds if it gets one without them. So once that has failed,
// searching apart again can only help if it tries other splits. That takes holds that join some of
// the groups, when there were too many to try them in every way.
fn holds_add_splits(event: Event) -> Bool {
  unjoined = separate_groups(event.without_holds()).size
  unjoined > max_companions + 1 and separate_groups(event).size < unjoined
}

// Splits the ordered dishes into as many groups as it can, with no allowed equipment in common.
fn separate_groups(event: Event) -> List<Group> {
  allowed = List.filled_by(event.dishes.size, dish => event.allowed_equipment(dish))
  var groups = List<Group>()
  for dish in event.ordered_dishes() {
    joined = groups.filter(group => group.any(other => allowed[other].has_any(allowed[dish])))
    groups.retain(group => not joined.has(group))
    groups.push((joined.flat_map(group => group) + [dish]).sorted())
  }

  groups
}

// By chance, a group that's stuck alone can get a schedule when some others are ordered too. That
// menu mustn't lose it when the rest are added.
fn try_in_company(event: Event, group: Group, groups: [Group]) -> List<Task>? {
  // The group alone and the whole menu have both been searched.
  menus =
    menus_with(group, groups).filter(menu => group.size < menu.size < event.ordered_dishes().size)
  for proposal in parallel.map(menus, menu => propose_only(event, menu)) {
    if proposal is :tasks(tasks) { return tasks.filter(task => group.has(task.dish)) }
  }

  none
}

// Returns the group alone, and with every choice of the first few others.
fn menus_with(group: Group, groups: [Group]) -> List<List<Size>> {
  var menus: List<List<Size>> = [group]
  for companion in groups.filter(other => other != group).first_items(max_companions) {
    menus += menus.map(menu => menu + companion)
  }

  menus
}
