import ./event { Station, Step }
import ./exhaustive { has_schedule, tiny_event }
import ./forward_cook { cooked_forward, solvable_event }
import ./samples { allow, allow_changeovers, any_event, bake, dish, event_with, mix, mixer, oven }
import ./spans { Times }

// Returns the dish, station and start of each task.
pub fn planned(event: Event) -> List<(Int, Int, Int)>? {
  :found(found) = search(event) else return none
  found.tasks.map(task => (Int(task.dish), Int(task.station), task.start)).sorted()
}

// Returns the dish, station, start, end and trays of each hold.
pub fn planned_holds(event: Event) -> List<(Int, Int, Int, Int, Int)>? {
  :found(found) = search(event) else return none
  found.stays
    .filter(stay => stay.phase == :held)
    .map(stay => (Int(stay.dish), Int(stay.station), stay.start, stay.end, Int(stay.trays)))
    .sorted()
}

test "a dish that's stuck gets to go first" {
  dishes = [dish(:meat, 10, [bake(100)]), dish(:meat, 10, [Step { ..bake(60), supervised: 60 }])]
  event = Event { ..event_with([oven(:meat, 1)], dishes), attendance: Times.between(540, 600) }
  expect planned(event) == [(0, 0, 440), (1, 0, 540)]
}

test "a neutral dish stays on neutral equipment if it can" {
  var event = event_with([oven(:meat, 9), oven(:neutral, 1)], [dish(:neutral, 20, [bake(60)])])
  event.rules.contacts.push(allow(:neutral, :meat))
  expect planned(event) == [(0, 1, 480), (0, 1, 540)]
  event.dishes[0].keeps = 30
  expect planned(event) == [(0, 0, 540)]
}

test "designations take turns in the order that the rules allow" {
  dishes = [dish(:neutral, 10, [bake(90)]), dish(:meat, 10, [bake(60)])]
  var event = event_with([oven(:meat, 2)], dishes)
  event.rules.contacts.push(allow(:neutral, :meat))
  expect planned(event) is none
  event.rules.changeovers = [allow_changeovers(after: :neutral, wait: 10)]
  expect planned(event) == [(0, 0, 440), (1, 0, 540)]
}

test "an order that can't be filled gets no schedule at all" {
  expect planned(event_with([oven(:meat, 2)], [dish(:meat, 200, [bake(60)])])) is not none
  expect search(event_with([oven(:meat, 2)], [dish(:meat, 201, [bake(60)])])) is :stuck([0])
}

test "trays share a load even though they leave it one at a time" {
  steps: List<Step> = [bake(20, 250), Step { ..bake(120, 160), within: 30 }, mix(10)]
  roasts = event_with([oven(:meat, 6), mixer(:meat, 1)], [dish(:meat, 60, steps)])
  in_oven = (planned(roasts) else panic("it fits")).filter(((_, station, _)) => station == 0)
  expect Set.of(in_oven.map(((_, _, start)) => start)).keys() == [400, 420]
}

test "a pot that holds the whole order gets a schedule, though it's emptied a tray at a time" {
  pot = Station { name: "Stockpot", kind: "pot", designation: :meat, trays: 4 }
  steps: List<Step> = [Step { name: "Simmer", kind: "pot", length: 150 }, mix(10)]
  var soup = event_with([pot, mixer(:meat, 1)], [dish(:meat, 40, steps)])
  soup.dishes[0].keeps = 60
  soup.dishes[0].steps[1].within = 60
  expect planned(soup) is not none
}

// `search` panics if it proposes anything that the check refuses.
test "whatever the event, what's proposed keeps the rules" {
  set_time_limit(120s)
  found = List.filled_by(300, seed => search(any_event(seed)) is :found(_))
  expect found.count(is_found => is_found) >= 90
}

test "tight events that have a schedule get one" {
  set_time_limit(120s)
  slack = each(0, 15)
  missed =
    List.filled_by(200, seed => seed).filter(seed => planned(solvable_event(seed, slack)) is none)
  expect missed == []
}

test "tiny events get a schedule whenever trying everything finds one" {
  set_time_limit(120s)
  missed = List.filled_by(500, seed => seed).filter(seed => {
    event = tiny_event(seed)
    has_schedule(event) != (planned(event) is not none)
  })

  expect missed == []
}

test "orders of many trays on stations of unlike sizes get a schedule, with time to spare" {
  set_time_limit(120s)
  dishes = each(1, 3)
  seeds = List.filled_by(400, seed => seed)
  expect seeds.filter(seed => planned(cooked_forward(seed, dishes)) is none) == []
}
