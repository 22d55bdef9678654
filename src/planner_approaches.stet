// The ways to go about one dish: which stations it may take, in what lots, and how thriftily.
part of planner

// Tries each approach until one takes the whole order, and books it in its best size of lot. If
// none does, this books nothing, and returns the placement that came closest. Past
// `effort_limit`, it only tries the first size of lot.
fn place(
  edit kitchen: Board,
  event: Event,
  dish: Size,
  approaches: [Approach],
  effort_limit: Int,
) -> Placement {
  var best = Placement { tasks: [], trays: 0 }
  for approach in approaches {
    for lot_size in approach.lot_sizes {
      placement = kitchen.place_dish(event, dish, approach, lot_size)
      kitchen.remove_dish(dish)
      if merit(placement) > merit(best) { best = placement }
      if kitchen.effort_spent > effort_limit { break }
    }

    if best.trays == event.dishes[dish].trays() {
      kitchen.restore(best)
      break
    }
  }

  best
}

// More trays are better, and then a later start, which fuller loads allow.
fn merit(placement: Placement) -> (Int, Int) {
  (placement.trays, placement.tasks.map(task => task.start).min() else 0)
}

// Returns an approach for each set of allowed stations that a dish could keep to. The first has
// only equipment of its own designation, so a neutral dish stays neutral if it can.
fn usual_approaches(event: Event, dish: Size) -> List<Approach> {
  food = event.dishes[dish].food
  sides: List<List<Designation>> = if food == :neutral {
    [[:neutral], [:neutral, :meat], [:neutral, :dairy]]
  } else {
    [[food], [:meat, :dairy, :neutral]]
  }

  var approaches = List<Approach>()
  for side in sides {
    stations =
      event.allowed_stations(dish).filter(station => side.has(event.stations[station].designation))
    approaches.push_unique(Approach {
      stations,
      holders: holders_by_fit(event, dish)
        .filter(station => side.has(event.stations[station].designation)),
      pauses: List.filled(event.dishes[dish].steps.size, 0),
      lot_sizes: lot_sizes(event, dish, stations),
    })
  }

  approaches
}

// Trays can go by themselves, in lots that fill one of the stations, or all together.
fn lot_sizes(event: Event, dish: Size, stations: [Size]) -> List<Int> {
  trays = event.dishes[dish].trays()
  var sizes: List<Int> = [1]
  for station in stations { sizes.push_unique(min(event.stations[station].trays, trays)) }
  sizes.push_unique(trays)
  sizes
}

// Puts first the smallest holder that takes all that could wait with this dish until serving, or if
// none does, the largest. That leaves the others for other foods and temperatures.
fn holders_by_fit(event: Event, dish: Size) -> List<Size> {
  holders = event.allowed_holders(dish)
  recipe = event.dishes[dish]
  hold = recipe.steps.last()?.hold else return holders
  alike = event.dishes.sum(other => {
    if other.food == recipe.food and other.steps.last()?.hold == hold { other.trays() } else { 0 }
  })

  holders.sorted_by(station => {
    spare = event.stations[station].trays - alike
    (spare < 0, spare.abs())
  })
}

// Returns the usual approaches in any order, after one that leaves some stations or some time for
// other dishes.
fn varied_approaches(event: Event, dish: Size, edit rng: random.Rng) -> List<Approach> {
  var approaches = usual_approaches(event, dish)
  rng.shuffle(edit approaches)
  var generous = copy approaches[0]
  if rng.chance(0.3) { generous.stations.retain(_ => rng.chance(0.7)) }
  if rng.chance(0.5) {
    generous.lot_sizes = [1 + rng.below(event.dishes[dish].trays())]
  }

  if rng.chance(0.5) {
    other = rng.choice(event.ordered_dishes()) else panic("this dish is ordered")
    room = event.dishes[other].steps.sum(step => step.length)
    step = rng.below(generous.pauses.size)
    generous.pauses[step] = 1 + rng.below(room + 1)
  }

  // A dish with no holds draws nothing here, since that would change what's tried after it.
  if event.dishes[dish].has_holds() {
    rng.shuffle(edit generous.holders)
    if rng.chance(0.3) { generous.holders.retain(_ => rng.chance(0.7)) }
  }

  approaches.insert(0, generous)
  approaches
}

// The ways to save room for holding. The attempts at a menu with holds take them in rotation.
type Saving =
  | nothing
  | brief_holds        // Trays are held between steps for at most `brief_hold`.
  | no_holds_between   // They're only held after their last step.
  | holders_set_aside  // Some of the equipment that could hold, chosen by chance, doesn't cook.

// An hour lets a load wait its turn for a smaller station, but not fill a fridge all day. It's a
// rule of thumb, and no rule depends on it, though changing it changes which schedule is found.
const brief_hold = 60

// How all the dishes save room for holding, during one attempt. They're held between steps for at
// most `max_hold`, and don't cook in the stations that are `set_aside`.
data Thrift { max_hold: Int, set_aside: List<Size> }

fn thrift_for(event: Event, attempt: Size, edit rng: random.Rng) -> Thrift? {
  if not event.has_holds() { return none }
  match Saving.all[attempt % Saving.all.size] {
    :nothing => none
    :brief_holds => Thrift { max_hold: brief_hold, set_aside: [] }
    :no_holds_between => Thrift { max_hold: 0, set_aside: [] }
    :holders_set_aside => {
      holders = Set.of(event.ordered_dishes().flat_map(dish => event.allowed_holders(dish)))
      Thrift { max_hold: forever, set_aside: holders.keys().filter(_ => rng.chance(0.5)) }
    }
  }
}

// Puts a thrifty version before each approach, so that a dish only takes more if it has to.
fn with_thrift(approaches: [Approach], thrift: Thrift?) -> List<Approach> {
  Thrift { max_hold, set_aside } = thrift else return copy approaches
  var all = List<Approach>()
  for approach in approaches {
    stations = approach.stations.filter(station => not set_aside.has(station))
    all.push_unique(Approach { ..approach, stations, max_hold })
    all.push_unique(approach)
  }

  all
}
