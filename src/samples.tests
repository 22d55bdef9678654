// Small events for the other tests. Their minutes count from 0, when the kitchen opens.
import random
import ./event { Dish, Event, Heat, Hold, Station, Step }
import ./rulings { ChangeoverRule, ContactRule, Designation, Rules, Scope, SupervisionRule }
import ./spans { Span, Times }

pub fn oven(designation: Designation, trays: Int) -> Station {
  Station { name: "{designation} oven", kind: "oven", designation, trays, is_shared: true }
}

pub fn slow_oven(trays: Int) -> Station { Station { ..oven(:meat, trays), heat_change: 15 } }

pub fn mixer(designation: Designation, trays: Int) -> Station {
  Station { name: "{designation} mixer", kind: "mixer", designation, trays }
}

pub fn fridge(designation: Designation, trays: Int) -> Station {
  Station { name: "{designation} fridge", kind: "fridge", designation, trays, is_shared: true }
}

pub fn bake(length: Int, degrees: Int = 180) -> Step {
  Step { name: "Bake", kind: "oven", length, heat: Heat { degrees, scale: :celsius } }
}

pub fn mix(length: Int) -> Step { Step { name: "Mix", kind: "mixer", length } }

pub fn then_fridge(take step: Step) -> Step { Step { ..step, hold: Hold { kind: "fridge" } } }

pub fn then_oven(take step: Step, degrees: Int = 90) -> Step {
  Step { ..step, hold: Hold { kind: "oven", heat: Heat { degrees, scale: :celsius } } }
}

// A dish with ten portions to a tray.
pub fn dish(food: Designation, portions: Size, steps: [Step]) -> Dish {
  Dish { name: "{food} dish", food, portions_per_tray: 10, steps: copy steps, portions }
}

pub fn allow(food: Designation, equipment: Designation) -> ContactRule {
  ContactRule { allows: true, scope: Scope { food, equipment } }
}

pub fn allow_anything() -> ContactRule { ContactRule { allows: true, scope: Scope {} } }

// Lets any food follow this one, or with none, any other.
pub fn allow_changeovers(after: Designation? = none, wait: Int = 0) -> ChangeoverRule {
  ChangeoverRule { allows: true, scope: Scope {}, after, wait }
}

// The kitchen is open and supervised until serving time at 600, and each food may use its own
// equipment.
pub fn event_with(stations: [Station], dishes: [Dish]) -> Event {
  Event {
    serve: 600,
    cutoff: none,
    open: Times.between(0, 600),
    attendance: Times.between(0, 600),
    stations: copy stations,
    dishes: copy dishes,
    rules: Rules { contacts: Designation.all.map(own => allow(own, own)) },
  }
}

// A brisket that takes the search many tries, if it's placed at all. Nothing uses the mixers yet.
pub fn tight_brisket(seed: Int) -> Event {
  var rng = random.new(seed)
  pot = Station { name: "Pot", kind: "pot", designation: :meat }
  steps: List<Step> = [
    bake(25 + 5 * rng.below(5)),
    Step {
      name: "Simmer",
      kind: "pot",
      length: 60 + 5 * rng.below(8),
      within: 15 + 5 * rng.below(6),
    },
    Step { ..bake(70 + 5 * rng.below(8)), within: 60 + 5 * rng.below(12) },
  ]

  brisket = Dish { ..dish(:meat, 70 + 10 * rng.below(3), steps), keeps: 200 + 5 * rng.below(20) }
  stations = [
    oven(:meat, 3),
    pot,
    Station { ..pot, trays: 2 },
    mixer(:neutral, 1),
    mixer(:dairy, 1),
    mixer(:meat, 1),
  ]
  Event { ..event_with(stations, [brisket]), open: Times.between(-1560, 600) }
}

pub fn any_designation(edit rng: random.Rng) -> Designation { Designation.all[rng.below(3)] }

fn any_scope(edit rng: random.Rng) -> Scope {
  Scope {
    food: if rng.chance(0.7) { any_designation(edit rng) } else { none },
    equipment: if rng.chance(0.7) { any_designation(edit rng) } else { none },
    kind: if rng.chance(0.3) { "oven" } else { none },
  }
}

fn any_times(edit rng: random.Rng) -> Times {
  Times.of(List.filled_by(3, _ => {
    start = rng.below(500) - 50
    Span { start, end: start + rng.below(300) }
  }))
}

fn any_step(edit rng: random.Rng) -> Step {
  length = 1 + rng.below(60)
  Step {
    ..if rng.chance(0.6) { bake(length, 180 + 20 * rng.below(2)) } else { mix(length) },
    supervised: if rng.chance(0.2) { rng.below(80) } else { 0 },
    within: if rng.chance(0.3) { rng.below(40) } else { none },
    is_unattended: rng.chance(0.2),
  }
}

// A small, busy event that may use every feature, and may have no schedule.
pub fn any_event(seed: Int) -> Event {
  var rng = random.new(seed), stations = List<Station>()
  for _ in 0..1 + rng.below(3) {
    stations.push(Station {
      ..oven(any_designation(edit rng), 1 + rng.below(4)),
      heat_change: 10 * rng.below(3),
    })

    stations.push(mixer(any_designation(edit rng), 1 + rng.below(3)))
  }

  dishes = List.filled_by(1 + rng.below(4), _ => {
    steps = List.filled_by(1 + rng.below(3), _ => any_step(edit rng))
    Dish {
      ..dish(any_designation(edit rng), rng.below(50), steps),
      keeps: if rng.chance(0.2) { rng.below(500) } else { none },
    }
  })

  var event = event_with(stations, dishes)
  event.cutoff = if rng.chance(0.5) { 400 + rng.below(300) } else { none }
  event.open = any_times(edit rng)
  event.attendance = any_times(edit rng)
  for _ in 0..rng.below(8) {
    event.rules.contacts.push(ContactRule { allows: rng.chance(0.9), scope: any_scope(edit rng) })
    event.rules.changeovers.push(ChangeoverRule {
      allows: rng.chance(0.9),
      scope: any_scope(edit rng),
      after: if rng.chance(0.5) { any_designation(edit rng) } else { none },
      wait: rng.below(30),
    })
  }

  if rng.chance(0.3) {
    event.rules.supervision.push(SupervisionRule { scope: any_scope(edit rng), first: 5 })
  }

  event
}

// The same with two fridges, and holds after about half of the steps.
pub fn any_held_event(seed: Int) -> Event {
  var event = any_event(seed), rng = random.new(-seed)
  for _ in 0..2 {
    event.stations.push(fridge(any_designation(edit rng), 1 + rng.below(8)))
  }

  for edit recipe in event.dishes {
    recipe.steps = recipe.steps.map(step => match rng.below(8) {
      0..=2 => then_fridge(step)
      3 => then_oven(step, 90 + 90 * rng.below(2))
      else => step
    })
  }

  if rng.chance(0.3) {
    first: Int? = if rng.chance(0.7) { 1 + rng.below(30) } else { none }
    event.rules.supervision.push(SupervisionRule { scope: Scope { kind: "fridge" }, first })
  }

  event
}

// Every oven takes time to change, and most steps in one have a cooler hold.
pub fn any_oven_held_event(seed: Int) -> Event {
  var event = any_event(seed), rng = random.new(-seed)
  event.rules.contacts.push(allow_anything())
  for edit station in event.stations { station.heat_change += 5 }
  for edit recipe in event.dishes {
    recipe.steps = recipe.steps.map(step => {
      if rng.chance(0.6) { then_oven(step, 90 + 90 * rng.below(2)) } else { step }
    })
  }

  event
}
