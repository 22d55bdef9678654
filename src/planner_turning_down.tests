import ./event { Station, Step }
import ./exhaustive { has_schedule, tiny_oven_held_event }
import ./planner { planned, planned_holds }
import ./rulings { Scope, SupervisionRule }
import ./samples {
  allow, any_oven_held_event, bake, dish, event_with, mix, mixer, oven, slow_oven, then_oven,
}
import ./spans { Times }
import ./turning_cook { turned_down }

fn needs_turning_and_moving(event: Event) -> Bool {
  :found(unheld) = search(event.without_holds()) else return false
  add_holds(event, unheld.tasks) is none and try_orders(event, 0).proposal is :stuck(_)
}

test "a tray can stay in an oven that's turned down, but not in one that has to stand empty" {
  var event = event_with([oven(:meat, 1)], [dish(:meat, 10, [then_oven(bake(60))])])
  event.cutoff = 501
  event.stations[0].heat_change = each(0, 1)
  expect planned_holds(event) == [(0, 0, 500, 600, 1)]

  event.dishes[0].steps[0] = then_oven(bake(60), 181)
  event.stations[0].heat_change = 0
  expect planned_holds(event) == [(0, 0, 500, 600, 1)]
  event.stations[0].heat_change = 1
  expect planned_holds(event) is none
}

test "the roast moves earlier, so that the oven has cooled when the soup joins it" {
  dishes = [dish(:meat, 20, [then_oven(bake(60))]), dish(:meat, 10, [then_oven(mix(30))])]
  event = Event { ..event_with([slow_oven(3), mixer(:meat, 1)], dishes), cutoff: 501 }
  expect planned_holds(event) == [(0, 0, 485, 600, 2), (1, 0, 500, 600, 1)]
}

test "trays wait in the turned-down oven for their turn on a smaller station" {
  roast = dish(:meat, 30, [then_oven(Step { ..bake(60), supervised: 5 }), mix(10)])
  var event = event_with([slow_oven(3), mixer(:meat, 1)], [roast])
  event.attendance = Times.between(510, 515)
  expect planned_holds(event) == [(0, 0, 570, 580, 1), (0, 0, 570, 590, 1)]
}

test "an oven that's turned down only takes the trays of its last load" {
  event = Event {
    ..event_with([slow_oven(6)], [dish(:meat, 80, [then_oven(bake(60))])]),
    cutoff: 501,
  }

  expect try_alone(event, 0) is Alone { fits: false, most_trays: 6, .. }
}

test "a neutral dish stays in its own oven, though it may move to a meat one" {
  stations = [slow_oven(1), Station { ..slow_oven(1), designation: :neutral }]
  var event = Event {
    ..event_with(stations, [dish(:neutral, 10, [then_oven(bake(60))])]),
    cutoff: 501,
  }

  event.rules.contacts.push(allow(:neutral, :meat))
  expect planned_holds(event) == [(0, 1, 500, 600, 1)]

  // Here the cooking has to move too.
  event.rules.supervision = [SupervisionRule { scope: Scope {}, first: 5 }]
  event.attendance = Times.between(0, 450)
  expect planned_holds(event) == [(0, 1, 445, 600, 1)]
}

test "every oven is turned down at a banquet that fills them all" {
  dishes = List.filled_by(12, at => dish(:meat, 20, [then_oven(bake(60, 150 + at / 2))]))
  event = Event { ..event_with(List.filled(6, slow_oven(4)), dishes), cutoff: 501 }

  // A banquet only gets as many tries as this.
  expect move_cooking(event, 0).proposal is :tasks(_)
}

test "tiny events that turn the oven down get a schedule whenever trying everything finds one" {
  set_time_limit(240s)
  var moved = 0
  for seed in 0..300 {
    event = tiny_oven_held_event(seed)
    fits = has_schedule(event)
    expect (planned(event) is not none) == fits
    if fits and needs_turning_and_moving(event) { moved += 1 }
  }

  expect moved >= 20
}

test "events that are built around ovens that are turned down get a schedule" {
  set_time_limit(240s)
  (ovens, slack) = each((1, 0), (1, 30), (2, 30))
  seeds = List.filled_by(30, seed => seed)
  expect seeds.filter(seed => planned(turned_down(seed, ovens, slack)) is none) == []
}

test "whatever is turned down, what's proposed keeps the rules" {
  set_time_limit(240s)
  var turned = 0
  for seed in 0..1000 {
    event = any_oven_held_event(seed)
    :tasks(tasks) = try_orders(event, 0, may_turn_down: true).proposal else continue
    stays = Schedule.checked(event, tasks).stays
    if stays.any(stay => stay.turned_down_from(event) is not none) { turned += 1 }
  }

  expect turned >= 50
}

test "turning down never costs a menu its schedule" {
  set_time_limit(240s)
  var rescued = 0
  for seed in 0..1300 {
    event = any_oven_held_event(seed)
    if try_orders(event, 0).proposal is :stuck(_) { continue }
    expect move_cooking(event, 0).proposal is :tasks(_)
    if try_orders(event, 0, may_turn_down: true).proposal is :stuck(_) { rescued += 1 }
  }

  expect rescued >= 3
}

test "with no cooler hold in a step's own kind of equipment, turning down changes nothing" {
  set_time_limit(240s)
  for seed in 0..300 {
    var event = any_oven_held_event(seed)
    for edit recipe in event.dishes {
      recipe.steps = recipe.steps.map(step => {
        if step.kind == "oven" and step.hold is not none { then_oven(step, 200) } else { step }
      })
    }

    plain = try_orders(event, 0)
    expect move_cooking(event, 0) == plain and try_orders(event, 0, may_turn_down: true) == plain
  }
}
