// Draws events as a caterer could enter them: with real dates, distinct names and every feature.
import random { Rng }
import zone { Zone }
import ./event { Dish, Event, Heat, Hold, Station, Step }
import ./rulings { ChangeoverRule, ContactRule, Designation, Rules, Scope, SupervisionRule }
import ./samples { allow_anything, allow_changeovers, any_designation }
import ./spans { Minute, Span, Times }

pub const new_york_tz = "EST5EDT,M3.2.0,M11.1.0"

pub fn new_york() -> Zone { zone.parse_posix(new_york_tz) else panic("that's a zone") }

// 18:00 in New York before an ordinary night, a new year, and each change of the clocks.
const evenings: List<Text> = [
  "2027-01-07T18:00-05:00",
  "2027-12-31T18:00-05:00",
  "2027-03-13T18:00-05:00",
  "2027-11-06T18:00-04:00",
]

const kinds: List<Text> = ["oven", "bench", "fridge"]

// Some of these have words that mean something in a rule.
const dish_names: List<Text> = [
  "Brisket",
  "Eggs on toast for two",
  "Beans, baked",
  "Crème brûlée",
  "חלה",
  "Mint after dinner #2",
]

// An evening's and a morning's cooking, which often has a schedule and often raises a question.
pub fn catering_event(seed: Int) -> Event {
  var rng = random.new(seed), stations = List<Station>()
  for kind in kinds {
    for number in 1..=1 + rng.below(2) { stations.push(any_station(edit rng, kind, number)) }
  }

  var dishes = rng.sample(dish_names, 2 + rng.below(4)).map(name => any_dish(edit rng, name))
  if rng.chance(0.2) { dishes[0].portions = 0 }

  // No time that's entered falls in the small hours, when the clocks may change.
  evening = any_evening(edit rng)
  closing = evening + 200 + rng.below(200)
  morning = evening + 600 + rng.below(100)
  serve = morning + 60 + rng.below(if rng.chance(0.5) { 60 } else { 400 })
  hours = [Span { start: evening, end: closing }, Span { start: morning, end: serve + 30 }]
  all_night = Times.between(evening, serve)
  is_all_night = rng.chance(0.5)
  visits = hours.map(span => Span { start: span.start + rng.below(40), end: span.end - 45 })
  Event {
    serve,
    cutoff: if rng.chance(0.6) { serve - 80 + rng.below(100) } else { none },
    open: if is_all_night { all_night } else { Times.of(copy hours[..]) },
    attendance: if is_all_night and rng.chance(0.8) { all_night } else { Times.of(visits) },
    rules: any_rules(edit rng, dishes),
    stations,
    dishes,
  }
}

// The same with more equipment, and holds after about half of the steps.
pub fn held_catering_event(seed: Int) -> Event {
  var event = catering_event(seed), rng = random.new(-seed)
  for at, kind in ["warmer", "warmer", "warmer", "fridge", "oven", "oven"] {
    event.stations.push(Station { ..any_station(edit rng, kind, 3 + at), trays: 2 + rng.below(8) })
  }

  holders = event.stations.filter(station => station.is_shared)
  for edit dish in event.dishes {
    for edit step in dish.steps {
      if rng.chance(0.5) {
        step.hold = any_hold(edit rng, holders[rng.below(holders.size)].kind)
      }
    }
  }

  event
}

// The same as `catering_event`, but most dishes end by being baked and then held in an oven. That's
// usually at a lower temperature.
pub fn oven_held_catering_event(seed: Int) -> Event {
  var event = catering_event(seed), rng = random.new(-seed)
  event.stations.push(any_station(edit rng, "oven", 3))
  for edit station in event.stations { station.trays += 3 }

  heat = if rng.chance(0.5) {
    Heat { degrees: 180, scale: :celsius }
  } else {
    Heat { degrees: 350, scale: :fahrenheit }
  }

  for edit dish in event.dishes {
    if rng.chance(0.3) { continue }
    edit last = dish.steps[dish.steps.size - 1]
    hold = Hold { kind: "oven", heat: Heat { ..heat, degrees: 80 } }
    last = Step { ..last, kind: "oven", heat, hold }
    if rng.chance(0.2) { last.hold = any_hold(edit rng, "oven") }
  }

  event
}

// The same as `held_catering_event`, with time to spare and any food allowed anywhere. Most steps
// and holds have a small piece of equipment of their dish's own designation too.
pub fn lenient_catering_event(seed: Int) -> Event {
  var event = held_catering_event(seed), rng = random.new(1000 + seed)
  event.open = Times.between(event.open.spans[0].start - 600, event.serve)
  event.attendance = event.open
  event.rules.contacts.push(allow_anything())
  event.rules.changeovers.push(allow_changeovers())
  for at, designation in Designation.all {
    for kind in kinds + ["warmer"] {
      if rng.chance(0.8) {
        event.stations.push(Station { ..any_station(edit rng, kind, 10 + at), designation })
      }
    }
  }

  event
}

fn any_hold(edit rng: Rng, kind: Str) -> Hold {
  if kind != "oven" and rng.chance(0.7) { return Hold { kind } }
  Hold { kind, heat: Heat { degrees: if rng.chance(0.5) { 70 } else { 180 }, scale: :celsius } }
}

fn any_evening(edit rng: Rng) -> Minute {
  parsed = zone.parse_iso8601(evenings[rng.below(evenings.size)]) else panic("that's a time")
  (parsed.moment() else panic("it has an offset")).seconds() / 60
}

fn any_station(edit rng: Rng, kind: Str, number: Int) -> Station {
  Station {
    name: "Our {kind} #{number}",
    kind,
    designation: any_designation(edit rng),
    trays: 1 + rng.below(4),
    is_shared: kind == "oven" or rng.chance(0.5),
    heat_change: 10 * rng.below(3),
  }
}

fn any_dish(edit rng: Rng, name: Str) -> Dish {
  portions_per_tray = 1 + rng.below(12)
  Dish {
    name,
    food: any_designation(edit rng),
    portions_per_tray,
    steps: List.filled_by(1 + rng.below(3), at => any_step(edit rng, at)),
    portions: 1 + rng.below(5 * portions_per_tray),
    keeps: if rng.chance(0.2) { 200 + rng.below(600) } else { none },
  }
}

fn any_step(edit rng: Rng, at: Int) -> Step {
  kind = kinds[rng.below(kinds.size)]
  is_overnight = kind == "fridge" and rng.chance(0.3)
  length = if is_overnight { 360 + rng.below(200) } else { 1 + rng.below(70) }
  heats = [Heat { degrees: 180, scale: :celsius }, Heat { degrees: 350, scale: :fahrenheit }]
  var step = Step { name: "Step {at + 1}", kind, length }
  step.is_unattended = is_overnight or rng.chance(0.1)
  if kind == "oven" { step.heat = rng.choice(heats) }
  if kind == "fridge" and rng.chance(0.3) { step.heat = Heat { degrees: -18, scale: :celsius } }
  if rng.chance(0.3) {
    step.supervised = if rng.chance(0.5) { length } else { 1 + rng.below(20) }
  }

  if at > 0 and rng.chance(0.3) { step.within = 10 * rng.below(9) }
  step
}

fn any_rules(edit rng: Rng, dishes: [Dish]) -> Rules {
  var rules = Rules {}
  if rng.chance(0.8) { rules.contacts.push(allow_anything()) }

  if rng.chance(0.8) { rules.changeovers.push(allow_changeovers()) }

  for _ in 0..rng.below(5) {
    rules.contacts.push(ContactRule { allows: rng.chance(0.8), scope: any_scope(edit rng, dishes) })
  }

  for _ in 0..rng.below(7) {
    scope = any_scope(edit rng, dishes)
    earlier = any_designation(edit rng)
    allows = rng.chance(0.85)
    rules.changeovers.push(ChangeoverRule {
      allows,
      scope,
      after: if earlier == scope.food { none } else { earlier },
      wait: if allows { 15 * rng.below(7) } else { 0 },
    })
  }

  for _ in 0..rng.below(3) {
    first: Int? = if rng.chance(0.7) { 1 + rng.below(15) } else { none }
    rules.supervision.push(SupervisionRule { scope: any_scope(edit rng, dishes), first })
  }

  rules
}

fn any_scope(edit rng: Rng, dishes: [Dish]) -> Scope {
  dish = rng.below(dishes.size)
  Scope {
    food: if rng.chance(0.6) { dishes[dish].food } else { none },
    equipment: if rng.chance(0.5) { any_designation(edit rng) } else { none },
    kind: if rng.chance(0.3) { rng.choice(kinds) } else { none },
    dish: if rng.chance(0.3) { dish } else { none },
  }
}
