import ./event { Station, Step }
import ./planner { planned, planned_holds }
import ./rulings { ContactRule, Scope, SupervisionRule }
import ./samples {
  allow, allow_anything, any_held_event, bake, dish, event_with, fridge, mix, mixer, oven,
  slow_oven, then_fridge, then_oven,
}
import ./schedule { Holding }
import ./spans { Times }

// One oven, one mixer and one fridge, which every food may use.
fn with_one_of_each(take event: Event) -> Event {
  event.stations = event.stations.first_items(2) + event.stations.last_items(1)
  event.rules.contacts = [allow_anything()]
  event
}

// Gives each tray that waits the first station of its hold's kind, whether or not it fits there.
fn held_by_hand(event: Event, cooking: [Task]) -> List<Task> {
  var tasks = copy cooking
  for at, task in cooking {
    steps = event.dishes[task.dish].steps
    hold = steps[task.step].hold else continue
    station = event.stations.find_where(each => each.kind == hold.kind) else panic("there's one")
    until = if task.step == steps.size - 1 { event.serve } else { cooking[at + 1].start }
    if task.end < until { tasks[at].held = Holding { station, until } }
  }

  tasks
}

test "only the trays that wait are held, and a load is spread over fridges, its own side's first" {
  stations = [oven(:meat, 3), fridge(:neutral, 9), fridge(:meat, 2)]
  var event = event_with(stations, [dish(:meat, 60, [then_fridge(bake(60))])])
  expect planned_holds(event) is none
  event.rules.contacts.push(allow(:meat, :neutral))
  expect planned_holds(event) == [(0, 1, 540, 600, 1), (0, 2, 540, 600, 2)]
}

test "a neutral dish is held on the side where it was cooked" {
  stations = [oven(:dairy, 1), fridge(:meat, 1), fridge(:dairy, 1)]
  var event = event_with(stations, [dish(:neutral, 20, [then_fridge(bake(60))])])
  event.rules.contacts = [allow(:neutral, :meat), allow(:neutral, :dairy)]
  expect planned_holds(event) == [(0, 2, 540, 600, 1)]
}

test "cooking moves so that the supervisor sees the trays go in" {
  var event =
    event_with([mixer(:meat, 1), fridge(:meat, 1)], [dish(:meat, 10, [then_fridge(mix(20))])])
  event.rules.supervision = [SupervisionRule { scope: Scope { kind: "fridge" }, first: 5 }]
  event.attendance = Times.between(0, 300)
  expect planned_holds(event) == []
  expect planned_holds(Event { ..event, cutoff: 500 }) == [(0, 1, 295, 600, 1)]
}

test "a tray that has nowhere to wait goes straight to its next step" {
  steps = [then_fridge(Step { ..bake(60), supervised: 60 }), mix(10)]
  var event =
    event_with([oven(:meat, 2), mixer(:meat, 2), fridge(:meat, 1)], [dish(:meat, 20, steps)])
  event.attendance = Times.between(0, 60)
  expect planned(event) == [(0, 0, 0), (0, 0, 0), (0, 1, 60), (0, 1, 590)]
  expect planned_holds(event) == [(0, 2, 60, 590, 1)]
}

test "ovens are set aside for holding, though each dish would rather cook in them" {
  stations = List.filled(4, slow_oven(8))
  dishes = List.filled_by(12, at => dish(:meat, 20, [then_oven(bake(25, 150 + at))]))
  expect planned_holds(Event { ..event_with(stations, dishes), cutoff: 500 }) is not none
}

// Left to themselves, the roasts would wait in the fridge all day, to be sliced at the last moment.
test "trays don't linger between steps in a fridge that others need" {
  cook = then_fridge(Step { ..bake(60), supervised: 60 })
  roast = dish(:meat, 10, [cook, mix(5)])
  dishes = List.filled(8, roast) + List.filled(8, dish(:meat, 10, [cook]))
  var event = event_with([oven(:meat, 16), mixer(:meat, 1), fridge(:meat, 8)], dishes)
  event.attendance = Times.between(0, 120)

  // A banquet only gets as many tries as this.
  expect try_orders(event, 0).proposal is :tasks(_)
}

test "each temperature gets the oven that's the right size for it" {
  warm = List.filled(6, dish(:meat, 10, [then_oven(mix(5), 70)]))
  hot = List.filled(2, dish(:meat, 10, [then_oven(mix(5), 90)]))
  stations = [mixer(:meat, 1), oven(:meat, 2), oven(:meat, 6)]
  event = Event { ..event_with(stations, warm[..1] + hot + warm[1..]), cutoff: 500 }
  expect try_orders(event, 0).proposal is :tasks(_)
}

test "a dish that's too much to cook only counts the trays that can be held too" {
  var event =
    event_with([oven(:meat, 2), fridge(:meat, 3)], [dish(:meat, 90, [then_fridge(bake(200))])])
  expect try_alone(event.without_holds(), 0) is Alone { fits: false, most_trays: 6, .. }

  // Two more come out of the oven just as they're served.
  expect try_alone(event, 0) is Alone { fits: false, most_trays: 5, .. }
  event.stations[1].trays = 9
  expect try_alone(event, 0) is Alone { fits: false, most_trays: 6, .. }
}

// The supervisor is out from 450 to 540, so the dough can't wait for the neutral oven until 500.
test "holds that only fit once the cooking keeps to its own equipment are added to that" {
  dishes = [
    dish(:neutral, 10, [then_fridge(Step { ..mix(100), supervised: 100 }), bake(100)]),
    dish(:neutral, 10, [Step { ..bake(60), supervised: 60 }]),
  ]
  var event =
    event_with([oven(:neutral, 1), oven(:meat, 1), mixer(:neutral, 1), fridge(:neutral, 1)], dishes)
  event.dishes[0].keeps = 60
  event.dishes[1].keeps = 90
  event.open = Times.between(330, 600)
  event.attendance = Times.between(330, 450).union(Times.between(540, 600))
  event.rules.contacts.push(allow(:neutral, :meat))
  event.rules.supervision = [SupervisionRule { scope: Scope { kind: "fridge" }, first: none }]

  :found(unheld) = search(event.without_holds()) else panic("it fits")
  expect any_leaves_own(unheld) and add_holds(event, unheld.tasks) is none
  tasks = try_stuck_group(event, [0, 1], [[0, 1]]) else panic("it fits")
  expect not any_leaves_own(Schedule.checked(event, tasks))
  expect tasks.map(task => (Int(task.dish), task.start)).sorted() == [(0, 340), (0, 440), (1, 540)]
}

test "whatever the holds, what's proposed keeps the rules" {
  set_time_limit(240s)
  found = List.filled_by(300, seed => planned_holds(any_held_event(seed)) is some([_, ..]))
  expect found.count(is_found => is_found) >= 20
}

test "holds that have one place each, and fit around the cooking, are always added to it" {
  set_time_limit(240s)
  var addable = 0
  for seed in 0..700 {
    event = with_one_of_each(any_held_event(seed))
    if event.ordered_dishes().any(dish => is_hopeless(event, dish)) { continue }
    :found(unheld) = search(event.without_holds()) else continue
    by_hand = Schedule.checked(event, held_by_hand(event, unheld.tasks)) catch _ { continue }
    expect search(event) is :found(found) and Set.of(found.stays) == Set.of(by_hand.stays)
    if by_hand.stays.any(stay => stay.phase == :held) { addable += 1 }
  }

  expect addable >= 50
}
