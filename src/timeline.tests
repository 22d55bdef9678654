import ./samples { allow_changeovers, bake, dish, event_with, mix, mixer, oven }

// Books an hour of the first dish's first step.
fn booked(event: Event, loads: [(Minute, Int)]) -> Timeline {
  var timeline = Timeline.new(event, 0)
  for (start, trays) in loads {
    timeline.book(Load { dish: 0, step: 0, span: Span { start, end: start + 60 }, trays })
  }

  timeline
}

test "a shared oven is blocked only while it's full" {
  event = event_with([oven(:meat, 3)], [dish(:meat, 10, [bake(60)]), dish(:meat, 10, [bake(10)])])
  timeline = booked(event, [(100, 2), (130, 1)])
  expect timeline.blocked_starts(event, 1, 0) == Times.between(121, 160)
  expect timeline.fullest(Span { start: 0, end: 100 }) == 0
  expect timeline.fullest(Span { start: 0, end: 130 }) == 2
  expect timeline.fullest(Span { start: 159, end: 200 }) == 3
}

test "another temperature needs a pause on each side" {
  dishes = [dish(:meat, 10, [bake(60)]), dish(:meat, 10, [bake(10, 220)])]
  var event = event_with([oven(:meat, 3)], dishes)
  event.stations[0].heat_change = 15
  expect booked(event, [(100, 1)]).blocked_starts(event, 1, 0) == Times.between(76, 175)
}

test "another designation can only go on the side that a rule allows" {
  dishes = [dish(:meat, 10, [bake(60)]), dish(:neutral, 10, [bake(10)])]
  var event = event_with([oven(:meat, 3)], dishes)
  day = Times.between(0, 600)
  expect day.without(booked(event, [(100, 1)]).blocked_starts(event, 1, 0)).is_empty()

  event.rules.changeovers = [allow_changeovers(after: :meat, wait: 30)]
  expect day.without(booked(event, [(100, 1)]).blocked_starts(event, 1, 0))
    == Times.between(190, 600)
}

test "a mixer's load can be joined at its start until it's full" {
  event = event_with([mixer(:meat, 2)], [dish(:meat, 30, [mix(60)]), dish(:meat, 10, [mix(60)])])
  expect not booked(event, [(100, 1)]).blocked_starts(event, 0, 0).has(100)
  expect booked(event, [(100, 1)]).blocked_starts(event, 0, 0).has(each(99, 101))
  expect booked(event, [(100, 1)]).blocked_starts(event, 1, 0) == Times.between(41, 160)
  expect booked(event, [(100, 1), (100, 1)]).blocked_starts(event, 0, 0) == Times.between(41, 160)
}
