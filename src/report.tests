import ./planner
import ./rulings { ChangeoverRule, Scope }
import ./samples { allow, any_event, bake, dish, event_with, oven }

test "a changeover's wait, an idle station and a day without the supervisor" {
  dishes = [dish(:meat, 10, [bake(60)]), dish(:dairy, 10, [bake(30)])]
  var event = event_with([oven(:neutral, 1), samples.mixer(:meat, 1)], dishes)
  event.rules.contacts = [allow(:meat, :neutral), allow(:dairy, :neutral)]
  event.rules.changeovers = [
    ChangeoverRule { allows: true, scope: Scope {}, after: :meat, wait: 90 },
  ]
  :found(plan) = planner.search(event) else panic("that fits")
  expect report(Zone.new_utc(), plan).ends_with("""
    neutral oven (neutral oven, holds 1 tray)
      Thu 1 Jan  07:00-08:00  meat dish: Bake   tray 1  180C  1/1 full
      Thu 1 Jan  09:30-10:00  dairy dish: Bake  tray 1  180C  1/1 full  dairy 1h30m or more after meat

    meat mixer (meat mixer, holds 1 tray)
      not used

    SUPERVISOR
      no step needs him

    """)
}

test "a cook can follow each tray through its steps by its number" (seed: u16) {
  :found(plan) = planner.search(any_event(seed)) else return
  rows = rows_of(plan)
  for at, recipe in plan.event.dishes {
    for tray in 1..=recipe.trays() {
      visits = rows.filter(row => row.task.dish == at and row.trays.any(run => run.has(tray)))
      expect visits.map(row => Int(row.task.step))
        == List.filled_by(recipe.steps.size, step => step)
      expect every next in 1..visits.size { visits[next - 1].task.end <= visits[next].task.start }
    }
  }

  expect report(Zone.new_utc(), plan).contains("SUPERVISOR")
}

test "an event with nothing ordered has an empty list of dishes" {
  :found(plan) =
    planner.search(event_with([], [dish(:meat, 0, [bake(60)])])) else panic("that fits")
  expect report(Zone.new_utc(), plan).ends_with("\nDISHES\n\nSUPERVISOR\n  no step needs him\n")
}
