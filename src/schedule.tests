// Each test gives the check some tasks that just keep a rule, and some that just break it.
import ./event { Hold, Station }
import ./rulings { ChangeoverRule, ContactRule, Scope, SupervisionRule }
import ./samples {
  allow, allow_changeovers, bake, dish, event_with, fridge, mix, mixer, oven, slow_oven,
  then_fridge, then_oven,
}
import ./spans { Span }

fn breach(event: Event, tasks: [Task]) -> Breach? {
  _ = Schedule.checked(event, copy tasks) catch found { return found }
  none
}

// An hour's task for one full tray.
fn task(start: Minute, dish: Size = 0, step: Size = 0, station: Size = 0) -> Task {
  Task { dish, step, station, start, end: start + 60, trays: 1, portions: 10 }
}

fn one_roast() -> Event { event_with([oven(:meat, 2)], [dish(:meat, 10, [bake(60)])]) }

test "a task has to name things that exist" {
  wrong = each(task(0, dish: 1), task(0, step: 1), task(0, station: 1))
  expect breach(one_roast(), [wrong]) == :unknown_reference
}

test "work may end at serving time, but not at the cutoff" {
  expect breach(one_roast(), [task(540)]) is none
  expect breach(one_roast(), [task(541)]) == :too_late
  expect breach(Event { ..one_roast(), cutoff: 300 }, [task(239)]) is none
  expect breach(Event { ..one_roast(), cutoff: 300 }, [task(240)]) == :too_late
}

test "equipment that's uncovered or forbidden is refused" {
  var event = event_with([oven(:meat, 2)], [dish(:neutral, 10, [bake(60)])])
  expect breach(event, [task(0)]) == :not_allowed
  event.rules.contacts.push(allow(:neutral, :meat))
  expect breach(event, [task(0)]) is none
  event.rules.contacts.push(ContactRule { allows: false, scope: Scope { kind: "oven" } })
  expect breach(event, [task(0)]) == :not_allowed
}

test "the supervisor is needed by a recipe or by a rule" {
  var event = Event { ..one_roast(), attendance: Times.between(100, 110) }
  if each(false, true) {
    event.dishes[0].steps[0].supervised = 5
  } else {
    event.rules.supervision.push(SupervisionRule { scope: Scope {}, first: 5 })
  }

  expect breach(event, [task(each(100, 105))]) is none
  expect breach(event, [task(each(99, 106))]) == :unsupervised
}

test "a step gets its full time on its kind of equipment" {
  expect breach(one_roast(), [Task { ..task(0), end: 59 }]) == :not_as_written
  expect breach(Event { ..one_roast(), stations: [mixer(:meat, 2)] }, [task(0)]) == :not_as_written
}

test "only an unattended step goes on while the kitchen is closed" {
  var event = one_roast()
  event.open = Times.of([Span { start: 0, end: 100 }, Span { start: 120, end: 600 }])
  expect breach(event, [task(90)]) == :not_as_written
  event.dishes[0].steps[0].is_unattended = true
  expect breach(event, [task(90)]) is none
  expect breach(event, [task(each(50, 110))]) == :not_as_written
}

test "the portions have to be the order's, and fit on their trays" {
  event = event_with([oven(:meat, 2)], [dish(:meat, 15, [bake(60)])])
  expect breach(event, [task(0), Task { ..task(60), portions: 5 }]) is none
  expect breach(event, []) == :wrong_portions
  expect breach(event, [task(0), Task { ..task(60), portions: each(4, 6) }]) == :wrong_portions
  expect breach(event, [Task { ..task(0), portions: 15 }]) == :wrong_portions
}

test "no tray is empty, and only the last is partly filled" {
  event = event_with([oven(:meat, 3)], [dish(:meat, 15, [bake(60)])])
  holding = Task { ..task(0), trays: 2, portions: 15 }
  expect breach(event, [holding]) is none
  expect breach(event, [Task { ..holding, trays: 3 }]) == :wrong_trays
  expect breach(event, [holding, Task { ..task(60), portions: 0 }]) == :wrong_trays
  expect breach(event, [Task { ..task(0), portions: 8 }, Task { ..task(60), portions: 7 }])
    == :wrong_trays
  expect breach(event, [Task { ..task(0), portions: 5 }, task(60)]) == :wrong_trays
}

test "trays are numbered for each dish and step" {
  tasks = [Task { ..task(0), trays: 2 }, task(0, step: 1), task(0, dish: 1), task(60)]
  expect tray_numbers(tasks).map(numbers => (numbers.start, numbers.end - 1))
    == [(1, 2), (1, 1), (1, 1), (3, 3)]
}

test "steps come in order, and food waits no longer than its recipe says" {
  var event = event_with([oven(:meat, 2)], [dish(:meat, 10, [bake(60), bake(60)])])
  expect breach(event, [task(0)]) == :wrong_portions
  expect breach(event, [task(0), task(59, step: 1)]) == :out_of_sequence
  expect breach(event, [task(0, step: 1), task(60)]) == :out_of_sequence

  event.dishes[0].steps[1].within = 10
  expect breach(event, [task(0), task(each(60, 70), step: 1)]) is none
  expect breach(event, [task(0), task(71, step: 1)]) == :out_of_sequence

  event.dishes[0].keeps = 470
  expect breach(event, [task(0), task(70, step: 1)]) is none
  expect breach(event, [task(0), task(69, step: 1)]) == :out_of_sequence
}

test "an oven is never overfull, even for a minute" {
  event = event_with([oven(:meat, 2)], [dish(:meat, 30, [bake(60)])])
  expect breach(event, [task(0), task(30), task(60)]) is none
  expect breach(event, [task(0), task(30), task(59)]) == :overfull
}

test "two temperatures don't share an oven, and it gets time to change" {
  dishes = [dish(:meat, 10, [bake(60)]), dish(:meat, 10, [bake(60, 220)])]
  var event = event_with([oven(:meat, 2)], dishes)
  expect breach(event, [task(0), task(59, dish: 1)]) == :bad_sharing
  expect breach(event, [task(0), task(60, dish: 1)]) is none
  event.stations[0].heat_change = 15
  expect breach(event, [task(0), task(74, dish: 1)]) == :bad_changeover
  expect breach(event, [task(0), task(75, dish: 1)]) is none
}

test "a mixer takes one load of one dish at a time" {
  event = event_with([mixer(:meat, 3)], [dish(:meat, 20, [mix(60)]), dish(:meat, 10, [mix(60)])])
  expect breach(event, [task(0), task(0), task(60, dish: 1)]) is none
  expect breach(event, [task(0), task(1), task(90, dish: 1)]) == :bad_sharing
  expect breach(event, [task(0), task(0), task(0, dish: 1)]) == :bad_sharing
}

test "meat and dairy never share an oven, and follow each other only by a rule" {
  dishes = [dish(:meat, 10, [bake(60)]), dish(:dairy, 10, [bake(60)])]
  var event = event_with([oven(:neutral, 2)], dishes)
  event.rules.contacts = [allow(:meat, :neutral), allow(:dairy, :neutral)]
  expect breach(event, [task(0), task(500, dish: 1)]) == :bad_changeover

  event.rules.changeovers = [allow_changeovers(after: :meat, wait: 30)]
  expect breach(event, [task(0), task(90, dish: 1)]) is none
  expect breach(event, [task(0), task(89, dish: 1)]) == :bad_changeover
  expect breach(event, [task(500), task(0, dish: 1)]) == :bad_changeover
  expect breach(event, [task(0), task(59, dish: 1)]) == :bad_sharing
}

test "a neutral dish doesn't touch both sides" {
  var event = event_with([oven(:meat, 1), oven(:dairy, 1)], [dish(:neutral, 20, [bake(60)])])
  event.rules.contacts = [allow(:neutral, :meat), allow(:neutral, :dairy)]
  expect breach(event, [task(0), task(60)]) is none
  expect breach(event, [task(0), task(60, station: 1)]) == :both_sides
}

fn Task.held_in(self, station: Size, until: Minute = 600) -> Task {
  Task { ..self, held: Holding { station, until } }
}

fn chilled_roast() -> Event {
  event_with([oven(:meat, 2), fridge(:meat, 1)], [dish(:meat, 10, [then_fridge(bake(60))])])
}

test "a tray is held from its last step until serving, past closing and the cutoff" {
  event = Event { ..chilled_roast(), cutoff: 61, open: Times.between(0, 60) }
  expect breach(event, [task(0).held_in(1)]) is none
  expect breach(event, [task(0)]) == :wrong_hold
  expect breach(event, [task(0).held_in(1, each(599, 601))]) == :wrong_hold
}

test "a tray is held until its next step, and only if it waits after a step with a hold" {
  var event = chilled_roast()
  event.dishes[0].steps.push(bake(60))
  expect breach(event, [task(0).held_in(1, 90), task(90, step: 1)]) is none
  expect breach(event, [task(0), task(60, step: 1)]) is none
  expect breach(event, [task(0), task(61, step: 1)]) == :wrong_hold
  expect breach(event, [task(0).held_in(1, each(89, 91, 600)), task(90, step: 1)]) == :wrong_hold
  expect breach(event, [task(0).held_in(1, 60), task(60, step: 1)]) == :wrong_hold
  expect breach(event, [task(0), task(60, step: 1).held_in(1)]) == :wrong_hold
}

test "a hold needs shared equipment of its kind, which the rules allow" {
  var event = chilled_roast()
  event.stations += [fridge(:dairy, 1), fridge(:meat, 1)]
  event.stations[3].is_shared = false
  expect breach(event, [task(0).held_in(each(0, 3, 4))]) == :wrong_hold
  expect breach(event, [task(0).held_in(2)]) == :not_allowed
}

test "a rule calls the supervisor to a hold, for no longer than it lasts, and a recipe doesn't" {
  var event = Event { ..chilled_roast(), attendance: Times.between(0, 100) }
  event.dishes[0].steps[0].supervised = 90
  expect breach(event, [task(40).held_in(1)]) is none
  event.rules.supervision = [SupervisionRule { scope: Scope { kind: "fridge" }, first: 30 }]
  expect breach(event, [task(10).held_in(1)]) is none
  expect breach(event, [task(11).held_in(1)]) == :unsupervised
  expect breach(Event { ..event, serve: 100 }, [task(39).held_in(1, 100)]) is none

  event.rules.supervision[0].first = none
  event.serve = each(101, 5_000_000)
  expect breach(event, [task(0).held_in(1, event.serve)]) == :unsupervised
  event.attendance = Times.between(0, event.serve)
  expect breach(event, [task(0).held_in(1, event.serve)]) is none
}

test "held and cooking trays share an oven's room, temperature and designation" {
  dishes = [dish(:meat, 10, [then_oven(mix(60), 180)]), dish(:meat, 10, [bake(60)])]
  var event = event_with([oven(:meat, 1), mixer(:meat, 1)], dishes)
  soup = task(100, station: 1).held_in(0)
  expect breach(event, [soup, task(100, dish: 1)]) is none
  expect breach(event, [soup, task(101, dish: 1)]) == :overfull
  event.stations[0].trays = 2
  expect breach(event, [soup, task(101, dish: 1)]) is none

  if each(false, true) {
    event.dishes[1].steps[0] = bake(60, 220)
    event.stations[0].heat_change = 15
  } else {
    event.dishes[1].food = :neutral
    event.rules.contacts.push(allow(:neutral, :meat))
    event.rules.changeovers = [allow_changeovers(wait: 15)]
  }

  expect breach(event, [soup, task(101, dish: 1)]) == :bad_sharing
  expect breach(event, [soup, task(86, dish: 1)]) == :bad_changeover
  expect breach(event, [soup, task(85, dish: 1)]) is none
}

test "a neutral dish isn't cooked on one side and held on the other" {
  var event = chilled_roast()
  event.stations.push(fridge(:dairy, 1))
  event.dishes[0].food = :neutral
  event.rules.contacts = [allow(:neutral, :meat), allow(:neutral, :dairy)]
  expect breach(event, [task(0).held_in(1)]) is none
  expect breach(event, [task(0).held_in(2)]) == :both_sides
}

fn two_ovens_and_a_mixer(dishes: [Dish]) -> Event {
  event_with([slow_oven(4), slow_oven(4), mixer(:meat, 1)], dishes)
}

fn roast_to_keep_warm() -> Dish { dish(:meat, 10, [then_oven(bake(60))]) }

test "trays only stay in without a pause at a lower temperature in the same scale" {
  heats: List<Heat?> = [
    none,
    Heat { degrees: 179, scale: :celsius },
    Heat { degrees: 180, scale: :celsius },
    Heat { degrees: 170, scale: :fahrenheit },
    Heat { degrees: 400, scale: :fahrenheit },
  ]

  from = each(0..5)
  to = each(0..5)
  step = Step { ..bake(60), heat: heats[from], hold: Hold { kind: "oven", heat: heats[to] } }
  found = breach(two_ovens_and_a_mixer([dish(:meat, 10, [step])]), [task(0).held_in(0)])
  if from == to or (from, to) is (2, 1) | (4, 3) {
    expect found is none
  } else {
    expect found == :bad_changeover
  }
}

test "an oven is turned down once the other trays are out, and they may stay in too" {
  var event = two_ovens_and_a_mixer([roast_to_keep_warm(), dish(:meat, 10, [bake(60)])])
  roast = task(100).held_in(0)
  expect breach(event, [roast, task(each(99, 100), dish: 1)]) is none
  expect breach(event, [roast, task(101, dish: 1)]) == :bad_sharing

  event.dishes[1] = roast_to_keep_warm()
  expect breach(event, [roast, task(100, dish: 1).held_in(0)]) is none
  expect breach(event, [roast, task(99, dish: 1).held_in(0)]) == :bad_sharing
}

test "trays from other equipment join once the heat change has gone by, even the same dish's" {
  var event = two_ovens_and_a_mixer([roast_to_keep_warm(), dish(:meat, 10, [then_oven(mix(60))])])
  roast = task(0).held_in(0)
  expect breach(event, [roast, task(15, dish: 1, station: 2).held_in(0)]) is none
  expect breach(event, [roast, task(each(0, 14), dish: 1, station: 2).held_in(0)])
    == :bad_changeover

  event.dishes = [Dish { ..roast_to_keep_warm(), portions: 20 }]
  expect breach(event, [roast, task(15, station: 1).held_in(0)]) is none
  expect breach(event, [roast, task(0, station: 1).held_in(0)]) == :bad_changeover
  expect breach(event, [task(0).held_in(1), task(0, station: 1).held_in(0)]) == :bad_changeover
}

test "after it's turned down, a step waits for the heat change, and turning up needs it empty" {
  var event = two_ovens_and_a_mixer([dish(:meat, 10, [then_oven(bake(60)), bake(60, 90)])])
  expect breach(event, [task(0).held_in(0, 75), task(75, step: 1)]) is none
  expect breach(event, [task(0).held_in(0, 74), task(74, step: 1)]) == :bad_changeover

  event.dishes[0].steps[1] = bake(60)
  expect breach(event, [task(0).held_in(0, 200), task(200, step: 1)]) == :bad_changeover
  expect breach(event, [task(0).held_in(0, 200), task(200, step: 1, station: 1)]) is none
}
