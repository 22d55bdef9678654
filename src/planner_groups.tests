import ./event { Station, Step }
import ./planner { planned }
import ./samples {
  allow, bake, dish, event_with, fridge, mix, mixer, oven, then_fridge, tight_brisket,
}

// Orders a side dish for each bit that's set in `sides`. Each has a mixer to itself.
fn with_sides(take event: Event, sides: Int) -> Event {
  mixers = event.stations.filter(station => station.kind == "mixer")
  for bit, station in mixers {
    event.dishes.push(dish(station.designation, 10 * ((sides >> bit) & 1), [mix(5)]))
  }

  event
}

// The second event is cooked beside the first, as dairy, in a kitchen of its own.
fn side_by_side(take first: Event, second: Event) -> Event {
  first.stations += second.stations.map(station => Station { ..station, designation: :dairy })
  first.dishes += second.dishes.map(recipe => Dish { ..recipe, food: :dairy })
  first
}

// Adds five salads with a bench each. All but the last wait in a fridge with the brisket.
fn with_held_salads(take event: Event) -> Event {
  event.dishes[0].steps[2] = then_fridge(event.dishes[0].steps[2])
  event.stations.push(fridge(:meat, 20))
  for salad in 0..5 {
    toss = Step { name: "Toss", kind: "bench{salad}", length: 5 }
    event.stations.push(Station { name: "Bench {salad}", kind: toss.kind, designation: :meat })
    event.dishes.push(dish(:meat, 10, [if salad < 4 { then_fridge(toss) } else { toss }]))
  }

  event
}

test "dishes are in one group if a third may use the equipment of both" {
  dishes = [
    dish(:meat, 10, [bake(9)]),
    dish(:dairy, 10, [bake(9)]),
    dish(:meat, 10, [mix(9)]),
    dish(:neutral, 10, [bake(9)]),
  ]
  var event = event_with([oven(:meat, 1), oven(:dairy, 1), mixer(:meat, 1)], dishes)
  event.rules.contacts.push(allow(:neutral, :meat))
  expect separate_groups(event) == [[1], [2], [0, 3]]
  event.rules.contacts.push(allow(:neutral, :dairy))
  expect separate_groups(event) == [[2], [0, 1, 3]]
  expect separate_groups(event.ordering_only([0, 1, 2])) == [[0], [1], [2]]
  expect separate_groups(event.ordering_only([])) == []
}

test "dishes that may share a fridge are in one group" {
  dishes = [dish(:meat, 10, [then_fridge(bake(9))]), dish(:meat, 10, [then_fridge(mix(9))])]
  event = event_with([oven(:meat, 1), mixer(:meat, 1), fridge(:meat, 1)], dishes)
  expect separate_groups(event) == [[0, 1]]
  expect search(Event { ..event, cutoff: 500 }) is :stuck(_)
}

test "holds only add ways to split a menu if they join groups, and there are more than four" {
  event = with_held_salads(tight_brisket(0))
  expect holds_add_splits(event) and holds_add_splits(event.ordering_only([0, 1, 2, 3, 5]))
  expect not holds_add_splits(event.ordering_only([0, 1, 2, 5]))
  expect not holds_add_splits(event.without_holds())
}

// Some of these briskets are only placed alone, and some only when other dishes are ordered.
test "a menu keeps its schedule when dishes that share nothing with it are added" {
  set_time_limit(240s)
  var scheduled = 0, lost = List<Int>()
  for seed in List.filled_by(8, at => 140 + at) + [170, 175] {
    fits = List.filled_by(8, sides => planned(with_sides(tight_brisket(seed), sides)) is not none)
    for sides in 0..8 {
      for added in 0..8 {
        if fits[sides] and not fits[sides | added] { lost.push_unique(seed) }
      }
    }

    if fits.has(true) { scheduled += 1 }
  }

  expect lost == []
  expect scheduled >= 8
}

test "two tight dishes that each get a schedule get one in separate kitchens" {
  set_time_limit(240s)
  seeds =
    List.filled_by(24, at => 172 + at).filter(seed => planned(tight_brisket(seed)) is not none)
  var lost = List<Int>()
  for at in 1..seeds.size {
    both = side_by_side(tight_brisket(seeds[at - 1]), tight_brisket(seeds[at]))
    if planned(both) is none { lost.push(seeds[at]) }
  }

  expect lost == []
  expect seeds.size >= 20
}

test "a group that a fridge joins keeps its schedule when another is added" {
  set_time_limit(240s)
  var scheduled = 0, lost = List<Int>()
  for seed in List.filled_by(8, at => 140 + at) + [170, 175] {
    event = with_held_salads(tight_brisket(seed))
    if planned(event.ordering_only([0, 1, 2, 3, 4])) is none { continue }
    scheduled += 1
    if planned(event) is none { lost.push(seed) }
  }

  expect lost == []
  expect scheduled >= 8
}

test "room isn't said to run out for a dish whose group gets a schedule" {
  set_time_limit(120s)
  var event = tight_brisket(147)
  event.dishes += List.filled(2, dish(:dairy, 10, [mix(2000)]))
  :stuck(dishes) = search(event) else panic("there's time to mix only one")
  expect dishes.sorted() == [1, 2]
}
