import ./event { Dish, Station, Step }
import ./forward_cook { cooked_forward }
import ./rulings { ContactRule, Scope, SupervisionRule }
import ./samples { allow, bake, dish, event_with, fridge, mix, mixer, oven, then_fridge, then_oven }

fn obstacles(event: Event) -> List<Obstacle> {
  :stuck(dishes) = planner.search(event) else return []
  find(event, event, dishes)
}

test "a step with no allowed equipment" {
  event = event_with([mixer(:meat, 1), oven(:dairy, 1)], [dish(:meat, 10, [mix(5), bake(60)])])
  expect obstacles(event) == [:forbidden(0, 1)]
}

test "a step that's longer than the day, or than the supervisor's stay" {
  var event = event_with([oven(:meat, 1)], [dish(:meat, 10, [Step { ..bake(60), supervised: 60 }])])
  expect obstacles(Event { ..event, cutoff: 60 }) == [:kitchen_closed(0, 0)]
  expect not would_fit_with_supervisor(Event { ..event, cutoff: 60 })
  event.attendance = Times.between(0, 59)
  expect obstacles(event) == [:supervisor_away(0, 0)] and would_fit_with_supervisor(event)
}

test "a neutral dish that needs both sides" {
  var event =
    event_with([mixer(:dairy, 1), oven(:meat, 1)], [dish(:neutral, 10, [mix(5), bake(60)])])
  event.rules.contacts = [allow(:neutral, :meat), allow(:neutral, :dairy)]
  expect obstacles(event) == [:both_sides(0)]
}

test "too much of one dish, or of all of them" {
  expect obstacles(event_with([oven(:meat, 2)], [dish(:meat, 70, [bake(200)])]))
    == [:too_much(0, 6)]
  dishes = [
    dish(:meat, 10, [bake(400)]),
    dish(:dairy, 10, [bake(9)]),
    dish(:meat, 10, [bake(300, 220)]),
  ]
  [:crowded(stuck)] =
    obstacles(event_with([oven(:meat, 2), oven(:dairy, 1)], dishes)) else panic("each fits alone")
  expect stuck.sorted() == [0, 2]
}

test "a dish that gets a schedule by itself isn't blamed for another that doesn't" {
  pot = Station { name: "Pot", kind: "pot", designation: :meat, trays: 2 }
  simmer = Step { name: "Simmer", kind: "pot", length: 110, within: 15 }
  steps: List<Step> = [bake(130), simmer, Step { ..bake(110), within: 200 }]
  brisket = Dish { ..dish(:meat, 60, steps), keeps: 275 }
  var event = event_with([oven(:meat, 2), pot, pot, mixer(:meat, 1)], [brisket])
  event.open = Times.between(-2000, 600)
  expect obstacles(event) == []
  event.dishes.push(dish(:meat, 10, [mix(3000)]))
  expect obstacles(event) == [:kitchen_closed(1, 0)]
}

test "a dish is blamed exactly when ordering nothing else would give no schedule" {
  set_time_limit(120s)
  var blamed = 0, wrong = List<Int>()
  for seed in 0..100 {
    var event = cooked_forward(seed, 1)
    edit recipe = event.dishes[0]
    recipe.keeps = recipe.keeps.map(keeps => keeps / 2)
    for edit step in recipe.steps { step.within = step.within.map(within => within / 2) }
    fits_alone = planner.search(event) is :found(_)
    event.dishes.push(dish(:dairy, 10, [mix(5)]))
    if fits_alone != (find(event, event, [1]) == [:forbidden(1, 0)]) { wrong.push(seed) }
    if not fits_alone { blamed += 1 }
  }

  expect wrong == []
  expect blamed >= 5
}

test "every dish that doesn't fit is named when that's quick" {
  event = event_with([oven(:meat, 2)], List.filled(12, dish(:meat, 70, [bake(200)])))
  expect obstacles(event) == List<Obstacle>.filled_by(12, at => :too_much(at, 6))
}

test "the first forbidden hold is named, but only if the dish doesn't fit" {
  steps = [then_oven(mix(5)), then_fridge(mix(5)), then_fridge(mix(5))]
  var event =
    event_with([mixer(:meat, 1), oven(:meat, 1), fridge(:dairy, 1)], [dish(:meat, 10, steps)])
  event.rules.contacts.push(ContactRule { allows: false, scope: Scope { equipment: :dairy } })
  expect obstacles(Event { ..event, cutoff: 500 }) == [:no_holder(0, 1)]
  expect obstacles(Event { ..event, cutoff: 5 }) == [:kitchen_closed(0, 0)]
  event.dishes.push(dish(:meat, 10, [bake(601)]))
  expect obstacles(event) == [:kitchen_closed(1, 0)] and not would_fit_without_holds(event, event)
}

test "a hold that needs the supervisor after he has left" {
  var event =
    event_with([mixer(:meat, 1), fridge(:meat, 1)], [dish(:meat, 10, [then_fridge(mix(5))])])
  event.cutoff = 500
  event.attendance = Times.between(0, 599)
  event.rules.supervision = [SupervisionRule { scope: Scope { kind: "fridge" }, first: none }]
  expect obstacles(event) == [:too_much(0, 0)]
  expect would_fit_with_supervisor(event) and would_fit_without_holds(event, event)
}

test "a neutral dish that could only be held on the other side" {
  var event =
    event_with([oven(:meat, 1), fridge(:dairy, 1)], [dish(:neutral, 10, [then_fridge(bake(60))])])
  event.rules.contacts = [allow(:neutral, :meat), allow(:neutral, :dairy)]
  expect obstacles(event) == []
  event.cutoff = 500
  expect obstacles(event) == [:both_sides(0)]
  event.dishes[0].keeps = 60
  expect obstacles(event) == [:too_much(0, 0)]
}
