import ./rulings { ChangeoverRule, Scope }
import ./samples { allow, allow_changeovers, bake, dish, event_with, oven }
import ./spans { Times }

// Two neutral dishes, a meat one and a dairy one. Meat may follow neutral food in the meat oven.
fn neutral_before_meat() -> Event {
  dishes = [Designation.neutral, :meat, :neutral, :dairy].map(food => dish(food, 10, [bake(60)]))
  var event = event_with([oven(:meat, 1), oven(:dairy, 1)], copy dishes)
  event.rules.contacts.push(allow(:neutral, :meat))
  event.rules.changeovers = [allow_changeovers(after: :neutral)]
  event
}

test "foods take turns in the orders that the rules allow, and only if one holds up another" {
  var event = neutral_before_meat().ordering_only([0, 1, 2])
  expect ways_to_take_turns(event) == [[[1], [0, 2]]]
  event.rules.changeovers[0].after = :meat
  expect ways_to_take_turns(event) == [[[0, 2], [1]]]
  event.rules.changeovers[0].after = none
  expect ways_to_take_turns(event) == []
  event.rules.changeovers[0].wait = 1
  expect ways_to_take_turns(event) == [[[1], [0, 2]], [[0, 2], [1]]]
  expect ways_to_take_turns(neutral_before_meat().ordering_only([0, 2, 3])) == []
}

test "a dish that doesn't keep may be cooked out of its food's turn" {
  var event = neutral_before_meat().ordering_only([0, 1, 2])
  event.dishes[2].keeps = 0
  event.rules.changeovers.push(ChangeoverRule {
    allows: true,
    scope: Scope { dish: 2 },
    after: :meat,
  })

  tasks = try_in_turns(event) else panic("it fits")
  expect tasks.map(task => (Int(task.dish), task.start)) == [(2, 540), (1, 480), (0, 420)]
}

test "a dish that's stuck gets to go first within its turn" {
  var event = neutral_before_meat().ordering_only([0, 1, 2])
  event.dishes[2].steps[0].supervised = 60
  event.attendance = Times.between(480, 540)
  tasks = try_in_turns(event) else panic("it fits")
  expect tasks.map(task => (Int(task.dish), task.start)) == [(1, 540), (2, 480), (0, 420)]
}
