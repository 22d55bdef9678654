// Decides whether a search may turn equipment down, with the trays left in.
part of planner

fn gains_by_turning_down(event: Event) -> Bool {
  event.ordered_dishes().any(dish => {
    event.allowed_holders(dish).any(station => {
      event.dishes[dish].steps.any(step => event.stations[station].gains_by_turning_down(step))
    })
  })
}
