import ./rule_lines
import ./event { Station, Step }
import ./samples {
  allow, allow_anything, any_event, bake, dish, event_with, fridge, mix, mixer, oven, then_fridge,
  then_oven,
}
import ./spans { Times }

fn asked(event: Event) -> List<Text>? {
  (try worth_asking(event)).map(question => question.rule_text())
}

test "a step with no allowed equipment raises a question, unless it's forbidden" {
  var event = event_with([oven(:meat, 1)], [dish(:neutral, 10, [bake(60)])])
  expect asked(event) == ["neutral on meat oven"]
  expect unavoidable(event) == worth_asking(event)
  event.rules.contacts.push(ContactRule { allows: false, scope: Scope { food: :neutral } })
  expect asked(event) is none and unavoidable(event) == []
}

test "so does a shortage that other equipment would cure, and the mildest question is asked" {
  event =
    event_with([oven(:dairy, 1), oven(:neutral, 1), oven(:meat, 1)], [dish(:meat, 20, [bake(400)])])
  expect asked(event) == ["meat on neutral oven"] and unavoidable(event) == []
}

test "a changeover is a question of its own" {
  event =
    event_with([oven(:meat, 1)], [dish(:meat, 10, [bake(90)]), dish(:neutral, 10, [bake(60)])])
  questions = worth_asking(event) else panic("a yes would do")
  expect questions.map(question => question.rule_text())
    == ["neutral on meat oven", "neutral after meat on meat oven"]
  expect questions.map(question => question.dishes(event)) == [[1], [1]]
}

test "a changeover doesn't concern a dish that may never use the equipment" {
  bread = dish(:neutral, 10, [bake(60)])
  var event = event_with([oven(:meat, 1), oven(:neutral, 1)], [bread, bread])
  event.rules.contacts += [
    allow(:neutral, :meat),
    ContactRule { allows: false, scope: Scope { equipment: :meat, dish: 1 } },
  ]

  question = Question { food: :neutral, after: :meat, equipment: :meat, kind: "oven" }
  expect question.dishes(event) == [0]
}

// In both of these, the search finds a plan with more answers than the plan needs, but misses it
// with just those that it does need.
test "the search finds a schedule with just the answers that were asked for" {
  stations = [oven(:dairy, 3), mixer(:dairy, 3), oven(:neutral, 3), mixer(:neutral, 3)]
  var event = event_with(stations, [
    dish(:meat, 19, [bake(53, 200)]),
    dish(:meat, 14, [mix(59), bake(44, 200)]),
    dish(:dairy, 41, [bake(47), bake(16, 200), bake(40, 200)]),
  ])

  event.open = Times.between(441, 600)
  event.rules.contacts.push(allow(:meat, :dairy))
  questions = worth_asking(event) else panic("a yes would do")
  expect planner.search(assuming(event, questions)) is :found(_)
}

test "the supervisor is never sent an empty list of questions" {
  slow_oven = Station { ..oven(:neutral, 4), heat_change: 10 }
  var event = event_with(
    [oven(:neutral, 2), mixer(:meat, 1), slow_oven, mixer(:dairy, 2)],
    [
      dish(:meat, 13, [mix(41), bake(57, 200), bake(31)]),
      dish(:neutral, 24, [mix(31), bake(41, 200), bake(44)]),
      dish(:meat, 2, [bake(50), bake(48), bake(20)]),
    ],
  )

  event.open = Times.between(403, 600)
  event.rules.contacts.push(allow_anything())
  event.rules.changeovers = [
    ChangeoverRule { allows: true, scope: Scope { kind: "oven" }, after: none, wait: 9 },
  ]

  expect planner.search(event) is :stuck(_)
  expect worth_asking(event) is some([_, ..])
}

test "a yes to each question gives a schedule, and a no settles it" {
  set_time_limit(120s)
  var answered = 0
  for seed in 0..120 {
    event = any_event(seed)
    if planner.search(event) is :found(_) { continue }
    questions = worth_asking(event) else continue
    expect not questions.is_empty()
      and questions.all(question => not question.dishes(event).is_empty())

    // The claims would also let him be asked about following a food that isn't on the menu.
    menu = event.ordered_dishes().map(at => event.dishes[at].food)
    expect questions.all(question => menu.has(question.after else question.food))

    var yes = copy event, no = copy event
    for question in questions {
      rule_lines.add_rule(
        edit yes.rules,
        :allow,
        question.rule_text(),
        event.stations,
        event.dishes,
      )
      rule_lines.add_rule(
        edit no.rules,
        :forbid,
        question.rule_text(),
        event.stations,
        event.dishes,
      )
    }

    expect planner.search(yes) is :found(_)
    expect not uncovered(no).any(question => questions.has(question))
    answered += 1
  }

  expect answered >= 15
}

test "a hold only raises questions about equipment that can hold" {
  var stations: List<Station> = [
    mixer(:meat, 1),
    fridge(:neutral, 1),
    fridge(:meat, 1),
    fridge(:dairy, 1),
  ]
  for edit station in stations[2..] { station.is_shared = false }
  chill = Step { name: "Chill", kind: "fridge", length: 30 }
  var event = event_with(stations, [dish(:meat, 10, [then_fridge(each(mix(5), chill))])])
  event.cutoff = 500
  expect asked(event) == ["meat on neutral fridge"]
  expect unavoidable(event) == worth_asking(event)
}

test "a hold that follows another food is a changeover" {
  dishes = [dish(:meat, 10, [then_oven(mix(60))]), dish(:neutral, 10, [bake(60)])]
  var event = Event { ..event_with([oven(:meat, 1), mixer(:meat, 1)], dishes), cutoff: 500 }
  event.rules.contacts.push(allow(:neutral, :meat))
  expect asked(event) == ["meat after neutral on meat oven"]
  expect worth_asking(event)?.map(question => question.dishes(event)) == [[0]]
}
