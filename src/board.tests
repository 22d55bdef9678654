import ./event { Step }
import ./samples { bake, dish, event_with, mix, mixer, oven }
import ./schedule { Schedule }

// Places the dishes in order, and returns the station, start and trays of each task.
fn placed(event: Event, pause: Int = 0, lot_size: Int = 1) -> List<(Int, Minute, Int)> {
  var board = Board.new(event), tasks = List<Task>()
  stations = List<Size>.filled_by(event.stations.size, at => at)
  for at, recipe in event.dishes {
    approach = Approach {
      stations,
      holders: stations,
      pauses: List.filled(recipe.steps.size, pause),
      lot_sizes: [lot_size],
    }

    tasks += board.place_dish(event, at, approach, lot_size).tasks
  }

  if not tasks.is_empty() { _ = Schedule.checked(event, tasks) }
  tasks.map(task => (Int(task.station), task.start, Int(task.trays)))
}

test "steps are placed backward from serving time, or from just before the cutoff" {
  event = event_with([mixer(:meat, 1), oven(:meat, 1)], [dish(:meat, 10, [mix(20), bake(60)])])
  expect placed(event) == [(0, 520, 1), (1, 540, 1)]
  expect placed(Event { ..event, cutoff: 301 }) == [(0, 220, 1), (1, 240, 1)]
  expect placed(Event { ..event, cutoff: 900 }) == placed(event)
}

test "a large order takes several loads" {
  event = event_with([oven(:meat, 3)], [dish(:meat, 61, [bake(60)])])
  expect placed(event) == [(0, 420, 1), (0, 480, 3), (0, 540, 3)]
}

test "dishes share an oven only at the same temperature" {
  dishes = [
    dish(:meat, 10, [bake(60, 220)]),
    dish(:meat, 10, [bake(60)]),
    dish(:meat, 10, [bake(30)]),
  ]
  expect placed(event_with([oven(:meat, 3)], dishes)) == [(0, 540, 1), (0, 480, 1), (0, 510, 1)]
}

test "a load is shared in preference to heating another oven" {
  dishes = [dish(:meat, 10, [bake(60)]), dish(:meat, 10, [bake(60)])]
  expect placed(event_with([oven(:meat, 2), oven(:meat, 2)], dishes)) == [(0, 540, 1), (0, 540, 1)]
}

test "a supervised step moves into the supervisor's hours, and holds back a step that can't wait" {
  steps: List<Step> = [Step { ..mix(20), supervised: 20 }, bake(60)]
  var event = event_with([mixer(:meat, 1), oven(:meat, 1)], [dish(:meat, 10, steps)])
  event.attendance = Times.between(100, 200)
  expect placed(event) == [(0, 180, 1), (1, 540, 1)]
  event.dishes[0].steps[1].within = 30
  expect placed(event) == [(0, 180, 1), (1, 230, 1)]
  event.dishes[0].keeps = 300
  expect placed(event) == []
}

test "an unattended step can run through the night" {
  var event = event_with([oven(:meat, 1)], [dish(:meat, 10, [bake(300)])])
  event.open = Times.of([Span { start: 0, end: 280 }, Span { start: 500, end: 600 }])
  expect placed(event) == []
  event.dishes[0].steps[0].is_unattended = true
  expect placed(event) == [(0, 279, 1)]
}

test "a tray leaves time for the oven to change between its own steps" {
  steps: List<Step> = [bake(10, 250), Step { ..mix(5), within: 0 }, Step { ..bake(60), within: 30 }]
  var event = event_with([mixer(:meat, 1), oven(:meat, 1)], [dish(:meat, 10, steps)])
  event.stations[1].heat_change = 20
  expect placed(event) == [(1, 510, 1), (0, 520, 1), (1, 540, 1)]
  event.stations[1].heat_change = 36
  expect placed(event) == []
}

test "a pause leaves a gap after each step" {
  event = event_with([mixer(:meat, 1), oven(:meat, 1)], [dish(:meat, 10, [mix(20), bake(60)])])
  expect placed(event, pause: 10) == [(0, 500, 1), (1, 530, 1)]
}

test "a lot's load ends in time for all its trays, and the lot shrinks if they can't wait" {
  steps: List<Step> = [mix(60), bake(10)]
  var event = event_with([mixer(:meat, 3), oven(:meat, 1)], [dish(:meat, 30, steps)])
  expect placed(event, lot_size: 3)
    == [(0, 510, 1), (1, 570, 1), (0, 510, 1), (1, 580, 1), (0, 510, 1), (1, 590, 1)]
  event.dishes[0].steps[1].within = 10
  expect placed(event, lot_size: 3)
    == [(0, 460, 1), (1, 530, 1), (0, 520, 1), (1, 580, 1), (0, 520, 1), (1, 590, 1)]
}

test "a lot that doesn't fit leaves nothing booked" {
  steps: List<Step> = [mix(10), Step { ..bake(60), within: 0 }]
  event = event_with([mixer(:meat, 1), oven(:meat, 3)], [dish(:meat, 30, steps)])
  expect placed(event, lot_size: 3) == placed(event)
}
