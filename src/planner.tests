import ./event { Station, Step }
import ./exhaustive { has_schedule, tiny_event, tiny_oven_held_event }
import ./forward_cook { cooked_forward, solvable_event }
import ./rulings { ChangeoverRule, ContactRule, Scope, SupervisionRule }
import ./schedule { Holding }
import ./samples {
  allow, any_event, any_held_event, any_oven_held_event, bake, dish, event_with, fridge, mix, mixer,
  oven, then_fridge, then_oven, tight_brisket,
}
import ./spans { Span, Times }
import ./turning_cook { turned_down }

// Returns the dish, station and start of each task.
fn planned(event: Event) -> List<(Int, Int, Int)>? {
  :found(found) = search(event) else return none
  found.tasks.map(task => (Int(task.dish), Int(task.station), task.start)).sorted()
}

test "a dish that's stuck gets to go first" {
  dishes = [dish(:meat, 10, [bake(100)]), dish(:meat, 10, [Step { ..bake(60), supervised: 60 }])]
  event = Event { ..event_with([oven(:meat, 1)], dishes), attendance: Times.between(540, 600) }
  expect planned(event) == [(0, 0, 440), (1, 0, 540)]
}

test "a neutral dish stays on neutral equipment if it can" {
  var event = event_with([oven(:meat, 9), oven(:neutral, 1)], [dish(:neutral, 20, [bake(60)])])
  event.rules.contacts.push(allow(:neutral, :meat))
  expect planned(event) == [(0, 1, 480), (0, 1, 540)]
  event.dishes[0].keeps = 30
  expect planned(event) == [(0, 0, 540)]
}

test "designations take turns in the order that the rules allow" {
  dishes = [dish(:neutral, 10, [bake(90)]), dish(:meat, 10, [bake(60)])]
  var event = event_with([oven(:meat, 2)], dishes)
  event.rules.contacts.push(allow(:neutral, :meat))
  expect planned(event) is none
  event.rules.changeovers = [
    ChangeoverRule { allows: true, scope: Scope {}, after: :neutral, wait: 10 },
  ]
  expect planned(event) == [(0, 0, 440), (1, 0, 540)]
}

test "an order that can't be filled gets no schedule at all" {
  expect planned(event_with([oven(:meat, 2)], [dish(:meat, 200, [bake(60)])])) is not none
  expect search(event_with([oven(:meat, 2)], [dish(:meat, 201, [bake(60)])])) is :stuck([0])
}

// `search` panics if it proposes anything that the check refuses.
test "whatever the event, what's proposed keeps the rules" {
  set_time_limit(120s)
  found = List.filled_by(300, seed => search(any_event(seed)) is :found(_))
  expect found.count(is_found => is_found) >= 90
}

test "tight events that have a schedule get one" {
  set_time_limit(120s)
  slack = each(0, 15)
  missed =
    List.filled_by(200, seed => seed).filter(seed => planned(solvable_event(seed, slack)) is none)
  expect missed == []
}

test "tiny events get a schedule whenever trying everything finds one" {
  set_time_limit(120s)
  missed = List.filled_by(500, seed => seed).filter(seed => {
    event = tiny_event(seed)
    has_schedule(event) != (planned(event) is not none)
  })

  expect missed == []
}

test "trays share a load even though they leave it one at a time" {
  steps: List<Step> = [bake(20, 250), Step { ..bake(120, 160), within: 30 }, mix(10)]
  roasts = event_with([oven(:meat, 6), mixer(:meat, 1)], [dish(:meat, 60, steps)])
  in_oven = (planned(roasts) else panic("it fits")).filter(((_, station, _)) => station == 0)
  expect Set.of(in_oven.map(((_, _, start)) => start)).keys() == [400, 420]
}

test "a pot that holds the whole order gets a schedule, though it's emptied a tray at a time" {
  pot = Station { name: "Stockpot", kind: "pot", designation: :meat, trays: 4 }
  steps: List<Step> = [Step { name: "Simmer", kind: "pot", length: 150 }, mix(10)]
  var soup = event_with([pot, mixer(:meat, 1)], [dish(:meat, 40, steps)])
  soup.dishes[0].keeps = 60
  soup.dishes[0].steps[1].within = 60
  expect planned(soup) is not none
}

test "orders of many trays on stations of unlike sizes get a schedule, with time to spare" {
  set_time_limit(120s)
  dishes = each(1, 3)
  seeds = List.filled_by(400, seed => seed)
  expect seeds.filter(seed => planned(cooked_forward(seed, dishes)) is none) == []
}

// Orders a side dish for each bit that's set in `sides`. Each has a mixer to itself.
fn with_sides(take event: Event, sides: Int) -> Event {
  mixers = event.stations.filter(station => station.kind == "mixer")
  for bit, station in mixers {
    event.dishes.push(dish(station.designation, 10 * ((sides >> bit) & 1), [mix(5)]))
  }

  event
}

// Some of these briskets are only placed alone, and some only when other dishes are ordered.
test "a menu keeps its schedule when dishes that share nothing with it are added" {
  set_time_limit(240s)
  var scheduled = 0, lost = List<Int>()
  for seed in List.filled_by(8, at => 140 + at) + [170, 175] {
    fits = List.filled_by(8, sides => planned(with_sides(tight_brisket(seed), sides)) is not none)
    for sides in 0..8 {
      for added in 0..8 {
        if fits[sides] and not fits[sides | added] { lost.push_unique(seed) }
      }
    }

    if fits.has(true) { scheduled += 1 }
  }

  expect lost == []
  expect scheduled >= 8
}

// The second event is cooked beside the first, as dairy, in a kitchen of its own.
fn side_by_side(take first: Event, second: Event) -> Event {
  first.stations += second.stations.map(station => Station { ..station, designation: :dairy })
  first.dishes += second.dishes.map(recipe => Dish { ..recipe, food: :dairy })
  first
}

test "two tight dishes that each get a schedule get one in separate kitchens" {
  set_time_limit(240s)
  seeds =
    List.filled_by(24, at => 172 + at).filter(seed => planned(tight_brisket(seed)) is not none)
  var lost = List<Int>()
  for at in 1..seeds.size {
    both = side_by_side(tight_brisket(seeds[at - 1]), tight_brisket(seeds[at]))
    if planned(both) is none { lost.push(seeds[at]) }
  }

  expect lost == []
  expect seeds.size >= 20
}

test "dishes are in one group if a third may use the equipment of both" {
  dishes = [
    dish(:meat, 10, [bake(9)]),
    dish(:dairy, 10, [bake(9)]),
    dish(:meat, 10, [mix(9)]),
    dish(:neutral, 10, [bake(9)]),
  ]
  var event = event_with([oven(:meat, 1), oven(:dairy, 1), mixer(:meat, 1)], dishes)
  event.rules.contacts.push(allow(:neutral, :meat))
  expect separate_groups(event) == [[1], [2], [0, 3]]
  event.rules.contacts.push(allow(:neutral, :dairy))
  expect separate_groups(event) == [[2], [0, 1, 3]]
  expect separate_groups(event.ordering_only([0, 1, 2])) == [[0], [1], [2]]
  expect separate_groups(event.ordering_only([])) == []
}

test "room isn't said to run out for a dish whose group gets a schedule" {
  set_time_limit(120s)
  var event = tight_brisket(147)
  event.dishes += List.filled(2, dish(:dairy, 10, [mix(2000)]))
  :stuck(dishes) = search(event) else panic("there's time to mix only one")
  expect dishes.sorted() == [1, 2]
}

// Returns the dish, station, start, end and trays of each hold.
fn holds(event: Event) -> List<(Int, Int, Int, Int, Int)>? {
  :found(found) = search(event) else return none
  found.stays
    .filter(stay => stay.phase == :held)
    .map(stay => (Int(stay.dish), Int(stay.station), stay.start, stay.end, Int(stay.trays)))
    .sorted()
}

test "only the trays that wait are held, and a load is spread over fridges, its own side's first" {
  stations = [oven(:meat, 3), fridge(:neutral, 9), fridge(:meat, 2)]
  var event = event_with(stations, [dish(:meat, 60, [then_fridge(bake(60))])])
  expect holds(event) is none
  event.rules.contacts.push(allow(:meat, :neutral))
  expect holds(event) == [(0, 1, 540, 600, 1), (0, 2, 540, 600, 2)]
}

test "a neutral dish is held on the side where it was cooked" {
  stations = [oven(:dairy, 1), fridge(:meat, 1), fridge(:dairy, 1)]
  var event = event_with(stations, [dish(:neutral, 20, [then_fridge(bake(60))])])
  event.rules.contacts = [allow(:neutral, :meat), allow(:neutral, :dairy)]
  expect holds(event) == [(0, 2, 540, 600, 1)]
}

test "dishes that may share a fridge are in one group" {
  dishes = [dish(:meat, 10, [then_fridge(bake(9))]), dish(:meat, 10, [then_fridge(mix(9))])]
  event = event_with([oven(:meat, 1), mixer(:meat, 1), fridge(:meat, 1)], dishes)
  expect separate_groups(event) == [[0, 1]]
  expect search(Event { ..event, cutoff: 500 }) is :stuck(_)
}

test "cooking moves so that the supervisor sees the trays go in" {
  var event =
    event_with([mixer(:meat, 1), fridge(:meat, 1)], [dish(:meat, 10, [then_fridge(mix(20))])])
  event.rules.supervision = [SupervisionRule { scope: Scope { kind: "fridge" }, first: 5 }]
  event.attendance = Times.between(0, 300)
  expect holds(event) == []
  expect holds(Event { ..event, cutoff: 500 }) == [(0, 1, 295, 600, 1)]
}

test "a tray that has nowhere to wait goes straight to its next step" {
  steps = [then_fridge(Step { ..bake(60), supervised: 60 }), mix(10)]
  var event =
    event_with([oven(:meat, 2), mixer(:meat, 2), fridge(:meat, 1)], [dish(:meat, 20, steps)])
  event.attendance = Times.between(0, 60)
  expect planned(event) == [(0, 0, 0), (0, 0, 0), (0, 1, 60), (0, 1, 590)]
  expect holds(event) == [(0, 2, 60, 590, 1)]
}

test "a tray can stay in an oven that's turned down, but not in one that has to stand empty" {
  var event = event_with([oven(:meat, 1)], [dish(:meat, 10, [then_oven(bake(60))])])
  event.cutoff = 501
  event.stations[0].heat_change = each(0, 1)
  expect holds(event) == [(0, 0, 500, 600, 1)]

  event.dishes[0].steps[0] = then_oven(bake(60), 181)
  event.stations[0].heat_change = 0
  expect holds(event) == [(0, 0, 500, 600, 1)]
  event.stations[0].heat_change = 1
  expect holds(event) is none
}

test "whatever the holds, what's proposed keeps the rules" {
  set_time_limit(240s)
  found = List.filled_by(300, seed => holds(any_held_event(seed)) is some([_, ..]))
  expect found.count(is_found => is_found) >= 20
}

test "ovens are set aside for holding, though each dish would rather cook in them" {
  stations = List.filled(4, Station { ..oven(:meat, 8), heat_change: 15 })
  dishes = List.filled_by(12, at => dish(:meat, 20, [then_oven(bake(25, 150 + at))]))
  expect holds(Event { ..event_with(stations, dishes), cutoff: 500 }) is not none
}

// Left to themselves, the roasts would wait in the fridge all day, to be sliced at the last moment.
test "trays don't linger between steps in a fridge that others need" {
  cook = then_fridge(Step { ..bake(60), supervised: 60 })
  roast = dish(:meat, 10, [cook, mix(5)])
  dishes = List.filled(8, roast) + List.filled(8, dish(:meat, 10, [cook]))
  var event = event_with([oven(:meat, 16), mixer(:meat, 1), fridge(:meat, 8)], dishes)
  event.attendance = Times.between(0, 120)

  // A banquet only gets as many tries as this.
  expect try_orders(event, 0).proposal is :tasks(_)
}

test "each temperature gets the oven that's the right size for it" {
  warm = List.filled(6, dish(:meat, 10, [then_oven(mix(5), 70)]))
  hot = List.filled(2, dish(:meat, 10, [then_oven(mix(5), 90)]))
  stations = [mixer(:meat, 1), oven(:meat, 2), oven(:meat, 6)]
  event = Event { ..event_with(stations, warm[..1] + hot + warm[1..]), cutoff: 500 }
  expect try_orders(event, 0).proposal is :tasks(_)
}

test "a dish that's too much to cook only counts the trays that can be held too" {
  var event =
    event_with([oven(:meat, 2), fridge(:meat, 3)], [dish(:meat, 90, [then_fridge(bake(200))])])
  expect try_alone(event.without_holds(), 0) is Alone { fits: false, most_trays: 6, .. }

  // Two more come out of the oven just as they're served.
  expect try_alone(event, 0) is Alone { fits: false, most_trays: 5, .. }
  event.stations[1].trays = 9
  expect try_alone(event, 0) is Alone { fits: false, most_trays: 6, .. }
}

// Adds five salads with a bench each. All but the last wait in a fridge with the brisket.
fn with_held_salads(take event: Event) -> Event {
  event.dishes[0].steps[2] = then_fridge(event.dishes[0].steps[2])
  event.stations.push(fridge(:meat, 20))
  for salad in 0..5 {
    toss = Step { name: "Toss", kind: "bench{salad}", length: 5 }
    event.stations.push(Station { name: "Bench {salad}", kind: toss.kind, designation: :meat })
    event.dishes.push(dish(:meat, 10, [if salad < 4 { then_fridge(toss) } else { toss }]))
  }

  event
}

test "holds only add ways to split a menu if they join groups, and there are more than four" {
  event = with_held_salads(tight_brisket(0))
  expect holds_add_splits(event) and holds_add_splits(event.ordering_only([0, 1, 2, 3, 5]))
  expect not holds_add_splits(event.ordering_only([0, 1, 2, 5]))
  expect not holds_add_splits(event.without_holds())
}

test "a group that a fridge joins keeps its schedule when another is added" {
  set_time_limit(240s)
  var scheduled = 0, lost = List<Int>()
  for seed in List.filled_by(8, at => 140 + at) + [170, 175] {
    event = with_held_salads(tight_brisket(seed))
    if planned(event.ordering_only([0, 1, 2, 3, 4])) is none { continue }
    scheduled += 1
    if planned(event) is none { lost.push(seed) }
  }

  expect lost == []
  expect scheduled >= 8
}

// One oven, one mixer and one fridge, which every food may use.
fn with_one_of_each(take event: Event) -> Event {
  event.stations = event.stations.first_items(2) + event.stations.last_items(1)
  event.rules.contacts = [ContactRule { allows: true, scope: Scope {} }]
  event
}

// Gives each tray that waits the first station of its hold's kind, whether or not it fits there.
fn held_by_hand(event: Event, cooking: [Task]) -> List<Task> {
  var tasks = copy cooking
  for at, task in cooking {
    steps = event.dishes[task.dish].steps
    hold = steps[task.step].hold else continue
    station = event.stations.find_where(each => each.kind == hold.kind) else panic("there's one")
    until = if task.step == steps.size - 1 { event.serve } else { cooking[at + 1].start }
    if task.end < until { tasks[at].held = Holding { station, until } }
  }

  tasks
}

test "holds that have one place each, and fit around the cooking, are always added to it" {
  set_time_limit(240s)
  var addable = 0
  for seed in 0..700 {
    event = with_one_of_each(any_held_event(seed))
    if event.ordered_dishes().any(dish => is_hopeless(event, dish)) { continue }
    :found(unheld) = search(event.without_holds()) else continue
    by_hand = Schedule.checked(event, held_by_hand(event, unheld.tasks)) catch _ { continue }
    expect search(event) is :found(found) and Set.of(found.stays) == Set.of(by_hand.stays)
    if by_hand.stays.any(stay => stay.phase == :held) { addable += 1 }
  }

  expect addable >= 50
}

test "tiny events that turn the oven down get a schedule whenever trying everything finds one" {
  set_time_limit(240s)
  var moved = 0
  for seed in 0..300 {
    event = tiny_oven_held_event(seed)
    fits = has_schedule(event)
    expect (planned(event) is not none) == fits
    if fits and needs_turning_and_moving(event) { moved += 1 }
  }

  expect moved >= 20
}

fn needs_turning_and_moving(event: Event) -> Bool {
  :found(unheld) = search(event.without_holds()) else return false
  add_holds(event, unheld.tasks, may_turn_down: true) is none
    and try_orders(event, 0).proposal is :stuck(_)
}

test "events that are built around ovens that are turned down get a schedule" {
  set_time_limit(240s)
  (ovens, slack) = each((1, 0), (1, 30), (2, 30))
  seeds = List.filled_by(30, seed => seed)
  expect seeds.filter(seed => planned(turned_down(seed, ovens, slack)) is none) == []
}

fn slow_oven(trays: Int) -> Station { Station { ..oven(:meat, trays), heat_change: 15 } }

test "the roast moves earlier, so that the oven has cooled when the soup joins it" {
  dishes = [dish(:meat, 20, [then_oven(bake(60))]), dish(:meat, 10, [then_oven(mix(30))])]
  event = Event { ..event_with([slow_oven(3), mixer(:meat, 1)], dishes), cutoff: 501 }
  expect holds(event) == [(0, 0, 485, 600, 2), (1, 0, 500, 600, 1)]
}

test "trays wait in the turned-down oven for their turn on a smaller station" {
  roast = dish(:meat, 30, [then_oven(Step { ..bake(60), supervised: 5 }), mix(10)])
  var event = event_with([slow_oven(3), mixer(:meat, 1)], [roast])
  event.attendance = Times.between(510, 515)
  expect holds(event) == [(0, 0, 570, 580, 1), (0, 0, 570, 590, 1)]
}

test "an oven that's turned down only takes the trays of its last load" {
  event = Event {
    ..event_with([slow_oven(6)], [dish(:meat, 80, [then_oven(bake(60))])]),
    cutoff: 501,
  }

  expect try_alone(event, 0) is Alone { fits: false, most_trays: 6, .. }
}

test "a neutral dish stays in its own oven, though it may move to a meat one" {
  stations = [slow_oven(1), Station { ..slow_oven(1), designation: :neutral }]
  var event = Event {
    ..event_with(stations, [dish(:neutral, 10, [then_oven(bake(60))])]),
    cutoff: 501,
  }

  event.rules.contacts.push(allow(:neutral, :meat))
  expect holds(event) == [(0, 1, 500, 600, 1)]

  // Here the cooking has to move too.
  event.rules.supervision = [SupervisionRule { scope: Scope {}, first: 5 }]
  event.attendance = Times.between(0, 450)
  expect holds(event) == [(0, 1, 445, 600, 1)]
}

test "every oven is turned down at a banquet that fills them all" {
  dishes = List.filled_by(12, at => dish(:meat, 20, [then_oven(bake(60, 150 + at / 2))]))
  event = Event { ..event_with(List.filled(6, slow_oven(4)), dishes), cutoff: 501 }

  // A banquet only gets as many tries as this.
  expect move_cooking(event, 0).proposal is :tasks(_)
}

test "whatever is turned down, what's proposed keeps the rules" {
  set_time_limit(240s)
  var turned = 0
  for seed in 0..1000 {
    event = any_oven_held_event(seed)
    :tasks(tasks) = try_orders(event, 0, may_turn_down: true).proposal else continue
    stays = Schedule.checked(event, tasks).stays
    if stays.any(stay => stay.turned_down_from(event) is not none) { turned += 1 }
  }

  expect turned >= 50
}

test "turning down never costs a menu its schedule" {
  set_time_limit(240s)
  var rescued = 0
  for seed in 0..1300 {
    event = any_oven_held_event(seed)
    if try_orders(event, 0).proposal is :stuck(_) { continue }
    expect move_cooking(event, 0).proposal is :tasks(_)
    if try_orders(event, 0, may_turn_down: true).proposal is :stuck(_) { rescued += 1 }
  }

  expect rescued >= 3
}

test "with no cooler hold in a step's own kind of equipment, turning down changes nothing" {
  set_time_limit(240s)
  for seed in 0..300 {
    var event = any_oven_held_event(seed)
    for edit recipe in event.dishes {
      recipe.steps = recipe.steps.map(step => {
        if step.kind == "oven" and step.hold is not none { then_oven(step, 200) } else { step }
      })
    }

    plain = try_orders(event, 0)
    expect move_cooking(event, 0) == plain and try_orders(event, 0, may_turn_down: true) == plain
  }
}

// Two neutral dishes, a meat one and a dairy one. Meat may follow neutral food in the meat oven.
fn neutral_before_meat() -> Event {
  dishes = [Designation.neutral, :meat, :neutral, :dairy].map(food => dish(food, 10, [bake(60)]))
  var event = event_with([oven(:meat, 1), oven(:dairy, 1)], copy dishes)
  event.rules.contacts.push(allow(:neutral, :meat))
  event.rules.changeovers = [ChangeoverRule { allows: true, scope: Scope {}, after: :neutral }]
  event
}

test "foods take turns in the orders that the rules allow, and only if one holds up another" {
  var event = neutral_before_meat().ordering_only([0, 1, 2])
  expect ways_to_take_turns(event) == [[[1], [0, 2]]]
  event.rules.changeovers[0].after = :meat
  expect ways_to_take_turns(event) == [[[0, 2], [1]]]
  event.rules.changeovers[0].after = none
  expect ways_to_take_turns(event) == []
  event.rules.changeovers[0].wait = 1
  expect ways_to_take_turns(event) == [[[1], [0, 2]], [[0, 2], [1]]]
  expect ways_to_take_turns(neutral_before_meat().ordering_only([0, 2, 3])) == []
}

test "a dish that doesn't keep may be cooked out of its food's turn" {
  var event = neutral_before_meat().ordering_only([0, 1, 2])
  event.dishes[2].keeps = 0
  event.rules.changeovers.push(ChangeoverRule {
    allows: true,
    scope: Scope { dish: 2 },
    after: :meat,
  })

  tasks = try_in_turns(event) else panic("it fits")
  expect tasks.map(task => (Int(task.dish), task.start)) == [(2, 540), (1, 480), (0, 420)]
}

test "a dish that's stuck gets to go first within its turn" {
  var event = neutral_before_meat().ordering_only([0, 1, 2])
  event.dishes[2].steps[0].supervised = 60
  event.attendance = Times.between(480, 540)
  tasks = try_in_turns(event) else panic("it fits")
  expect tasks.map(task => (Int(task.dish), task.start)) == [(1, 540), (2, 480), (0, 420)]
}

// The supervisor is out from 450 to 540, so the dough can't wait for the neutral oven until 500.
test "holds that only fit once the cooking keeps to its own equipment are added to that" {
  dishes = [
    dish(:neutral, 10, [then_fridge(Step { ..mix(100), supervised: 100 }), bake(100)]),
    dish(:neutral, 10, [Step { ..bake(60), supervised: 60 }]),
  ]
  var event =
    event_with([oven(:neutral, 1), oven(:meat, 1), mixer(:neutral, 1), fridge(:neutral, 1)], dishes)
  event.dishes[0].keeps = 60
  event.dishes[1].keeps = 90
  event.open = Times.between(330, 600)
  event.attendance = Times.between(330, 450).union(Times.between(540, 600))
  event.rules.contacts.push(allow(:neutral, :meat))
  event.rules.supervision = [SupervisionRule { scope: Scope { kind: "fridge" }, first: none }]

  :found(unheld) = search(event.without_holds()) else panic("it fits")
  expect strays(unheld) and add_holds(event, unheld.tasks, may_turn_down: false) is none
  tasks = last_resort(event, [0, 1], [[0, 1]]) else panic("it fits")
  expect not strays(Schedule.checked(event, tasks))
  expect tasks.map(task => (Int(task.dish), task.start)).sorted() == [(0, 340), (0, 440), (1, 540)]
}
