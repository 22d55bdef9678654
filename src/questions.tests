import ./rule_lines
import ./samples { any_event, bake, dish, event_with, oven }

fn asked(event: Event) -> List<Text>? {
  (try worth_asking(event)).map(question => question.rule_text())
}

test "a step with no allowed equipment raises a question, unless it's forbidden" {
  var event = event_with([oven(:meat, 1)], [dish(:neutral, 10, [bake(60)])])
  expect asked(event) == ["neutral on meat oven"]
  expect unavoidable(event) == worth_asking(event)
  event.rules.contacts.push(ContactRule { allows: false, scope: Scope { food: :neutral } })
  expect asked(event) is none and unavoidable(event) == []
}

test "so does a shortage that other equipment would cure, and the mildest question is asked" {
  event =
    event_with([oven(:dairy, 1), oven(:neutral, 1), oven(:meat, 1)], [dish(:meat, 20, [bake(400)])])
  expect asked(event) == ["meat on neutral oven"] and unavoidable(event) == []
}

test "a changeover is a question of its own" {
  event =
    event_with([oven(:meat, 1)], [dish(:meat, 10, [bake(90)]), dish(:neutral, 10, [bake(60)])])
  questions = worth_asking(event) else panic("a yes would do")
  expect questions.map(question => question.rule_text())
    == ["neutral on meat oven", "neutral after meat on meat oven"]
  expect questions.map(question => question.dishes(event)) == [[1], [1]]
}

test "a yes to each question gives a schedule, and a no settles it" {
  set_time_limit(120s)
  var answered = 0
  for seed in 0..120 {
    event = any_event(seed)
    if planner.search(event) is :found(_) { continue }
    questions = worth_asking(event) else continue
    expect not questions.is_empty()
      and questions.all(question => not question.dishes(event).is_empty())

    var yes = copy event, no = copy event
    for question in questions {
      rule_lines.add_rule(
        edit yes.rules,
        :allow,
        question.rule_text(),
        event.stations,
        event.dishes,
      )
      rule_lines.add_rule(
        edit no.rules,
        :forbid,
        question.rule_text(),
        event.stations,
        event.dishes,
      )
    }

    expect planner.search(yes) is :found(_)
    expect not uncovered(no).any(question => questions.has(question))
    answered += 1
  }

  expect answered >= 15
}
