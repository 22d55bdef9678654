// Decides whether a search may turn equipment down, with the trays left in.
part of planner

// Runs a search with turning down, if that could save a heat change. Trays that stay in can take an
// oven that others need, so if it fails, it's run again without.
// The argument of `run_search` says whether it may turn down.
fn turning_down_first(event: Event, run_search: fn(Bool) -> Trial) -> Trial {
  if not gains_by_turning_down(event) { return run_search(false) }
  turned = run_search(true)
  if turned.proposal is :tasks(_) { return turned }

  plain = run_search(false)
  Trial {
    proposal: if plain.proposal is :tasks(_) { plain.proposal } else { turned.proposal },
    most_trays: max(turned.most_trays, plain.most_trays),
    effort_spent: turned.effort_spent + plain.effort_spent,
  }
}

fn gains_by_turning_down(event: Event) -> Bool {
  event.ordered_dishes().any(dish => {
    event.allowed_holders(dish).any(station => {
      event.dishes[dish].steps.any(step => event.stations[station].gains_by_turning_down(step))
    })
  })
}
