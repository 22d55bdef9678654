// Dishes keep to equipment of their own designation.
import server/scenarios { CommandResult }
import ../audit { audit }
import ../catering { lenient_catering_event, new_york }
import ../event { Event }
import ../main { run_on, run_typed, with_tool }
import ../planner
import ../printout { read_printout }
import ../report
import ../rulings { ContactRule, Scope }

test "the potatoes roast first, so that the kugel stays in its own oven" with scenarios {
  event = """
    serve 2027-01-08 19:00
    cutoff 2027-01-08 16:11
    open 2027-01-08 14:00 to 16:00
    equipment Pareve oven: neutral oven, 6 trays, heat change 15m
    equipment Meat oven: meat oven, 6 trays, heat change 15m
    allow neutral on neutral
    allow neutral on meat oven
    recipe Kugel: neutral, 20 portions per tray
    step Bake: oven, 45m, 180C, then hold in oven at 80C
    recipe Potatoes: neutral, 20 portions per tray
    step Roast: oven, 1h, 200C
    order Kugel: 40 portions
    order Potatoes: 40 portions
    """

  stdout = """
    PREP SCHEDULE
      Work starts  Fri 8 Jan 2027 14:00
      Work ends    Fri 8 Jan 2027 16:00
      Cutoff       Fri 8 Jan 2027 16:11
      Serving      Fri 8 Jan 2027 19:00

    DISHES
      Kugel     neutral  40 portions  2 trays  ready Fri 8 Jan 16:00
      Potatoes  neutral  40 portions  2 trays  ready Fri 8 Jan 15:00

    Pareve oven (neutral oven, holds 6 trays)
      Fri 8 Jan  14:00-15:00  Potatoes: Roast         trays 1-2  200C  2/6 full
      Fri 8 Jan  15:15-16:00  Kugel: Bake             trays 1-2  180C  2/6 full
      Fri 8 Jan  16:00-19:00  Kugel: hold after Bake  trays 1-2  80C   2/6 full  turn down from 180C

    Meat oven (meat oven, holds 6 trays)
      not used

    SUPERVISOR
      no step needs him

    """

  with_tool(() => { expect run_on(event) == CommandResult { stdout } })
}

test "the kugel keeps out of the meat fridge, though the tzimmes needs the meat pot"
    with scenarios {
  event = """
    serve 2027-01-08 19:00
    cutoff 2027-01-08 16:11
    open 2027-01-08 13:00 to 16:00
    equipment Pareve oven: neutral oven, 1 tray
    equipment Bench: neutral bench, 4 trays
    equipment Pareve fridge: neutral fridge, 1 tray, shared
    equipment Meat fridge: meat fridge, 20 trays, shared
    equipment Kettle: meat pot
    allow neutral on neutral
    allow neutral on meat fridge
    allow neutral on meat pot
    recipe Kugel: neutral, 20 portions per tray
    step Mix: bench, 1h, then hold in fridge
    step Bake: oven, 30m, 180C
    recipe Tzimmes: neutral, 40 portions per tray
    step Simmer: pot, 3h
    order Kugel: 80 portions
    order Tzimmes: 40 portions
    """

  stdout = """
    PREP SCHEDULE
      Work starts  Fri 8 Jan 2027 13:00
      Work ends    Fri 8 Jan 2027 16:00
      Cutoff       Fri 8 Jan 2027 16:11
      Serving      Fri 8 Jan 2027 19:00

    DISHES
      Kugel    neutral  80 portions  4 trays  ready Fri 8 Jan 16:00
      Tzimmes  neutral  40 portions  1 tray   ready Fri 8 Jan 16:00  uses meat equipment

    Pareve oven (neutral oven, holds 1 tray)
      Fri 8 Jan  14:00-14:30  Kugel: Bake  tray 1  180C  1/1 full
      Fri 8 Jan  14:30-15:00  Kugel: Bake  tray 2  180C  1/1 full
      Fri 8 Jan  15:00-15:30  Kugel: Bake  tray 3  180C  1/1 full
      Fri 8 Jan  15:30-16:00  Kugel: Bake  tray 4  180C  1/1 full

    Bench (neutral bench, holds 4 trays)
      Fri 8 Jan  13:00-14:00  Kugel: Mix  trays 1-2  2/4 full
      Fri 8 Jan  14:00-15:00  Kugel: Mix  trays 3-4  2/4 full

    Pareve fridge (neutral fridge, holds 1 tray)
      Fri 8 Jan  14:00-14:30  Kugel: hold after Mix  tray 2  1/1 full
      Fri 8 Jan  15:00-15:30  Kugel: hold after Mix  tray 4  1/1 full

    Meat fridge (meat fridge, holds 20 trays)
      not used

    Kettle (meat pot, holds 1 tray)
      Fri 8 Jan  13:00-16:00  Tzimmes: Simmer  tray 1  1/1 full

    SUPERVISOR
      no step needs him

    """

  with_tool(() => { expect run_on(event) == CommandResult { stdout } })
}

// Returns each dish that has allowed equipment of its own designation for every step and hold,
// paired with each station of another designation.
fn out_of_bounds(event: Event) -> List<(Size, Size)> {
  var pairs = List<(Size, Size)>()
  for dish, recipe in event.dishes {
    var kinds = Set<Text>(), holding_kinds = Set<Text>(), foreign = List<(Size, Size)>()
    for station, equipment in event.stations {
      if equipment.designation != recipe.food {
        foreign.push((dish, station))
      } else if event.rules.on_contact(event.contact(dish, station)) == :allowed {
        kinds.add(equipment.kind)
        if equipment.is_shared { holding_kinds.add(equipment.kind) }
      }
    }

    holds = recipe.steps.filter_map(step => step.hold)
    if recipe.steps.all(step => kinds.has(step.kind))
        and holds.all(hold => holding_kinds.has(hold.kind)) {
      pairs += foreign
    }
  }

  pairs
}

test "dishes keep to their own equipment if they all can, and otherwise the schedule stays as it is"
    with scenarios {
  set_time_limit(240s)
  with_tool(() => {
    var moved = 0, already = 0, unable = 0, wrong = List<Int>()
    for seed in 0..60 {
      event = lenient_catering_event(seed)
      :found(first) = planner.search(event) else continue
      barred = out_of_bounds(event)
      var strict = copy event
      for (dish, station) in barred {
        scope = Scope { dish, equipment: event.stations[station].designation }
        strict.rules.contacts.push_unique(ContactRule { allows: false, scope })
      }

      printed = run_typed(event, seed).stdout
      any_leaves_own = first.stays.any(stay => barred.has((stay.dish, stay.station)))
      if any_leaves_own and planner.search(strict) is :found(_) {
        printout = read_printout(event, printed)
        audit(event, printout)
        if printout.entries.any(entry => barred.has((entry.dish, entry.station))) {
          wrong.push(seed)
        }

        moved += 1
      } else {
        expect printed == report.report(new_york(), first)
        if any_leaves_own { unable += 1 } else { already += 1 }
      }
    }

    expect wrong == []
    expect moved >= 5 and already >= 20 and unable >= 5
  })
}

test "the potatoes take the meat oven, when the pareve one has no time for both dishes"
    with scenarios {
  event = """
    serve 2027-01-08 19:00
    cutoff 2027-01-08 16:11
    open 2027-01-08 15:00 to 16:00
    equipment Pareve oven: neutral oven, 2 trays
    equipment Meat oven: meat oven, 2 trays
    allow neutral on neutral
    allow neutral on meat oven for Potatoes
    recipe Potatoes: neutral, 20 portions per tray
    step Roast: oven, 1h, 200C
    recipe Kugel: neutral, 20 portions per tray
    step Bake: oven, 1h, 180C
    order Potatoes: 40 portions
    order Kugel: 40 portions
    """

  stdout = """
    PREP SCHEDULE
      Work starts  Fri 8 Jan 2027 15:00
      Work ends    Fri 8 Jan 2027 16:00
      Cutoff       Fri 8 Jan 2027 16:11
      Serving      Fri 8 Jan 2027 19:00

    DISHES
      Potatoes  neutral  40 portions  2 trays  ready Fri 8 Jan 16:00  uses meat equipment
      Kugel     neutral  40 portions  2 trays  ready Fri 8 Jan 16:00

    Pareve oven (neutral oven, holds 2 trays)
      Fri 8 Jan  15:00-16:00  Kugel: Bake  trays 1-2  180C  2/2 full

    Meat oven (meat oven, holds 2 trays)
      Fri 8 Jan  15:00-16:00  Potatoes: Roast  trays 1-2  200C  2/2 full

    SUPERVISOR
      no step needs him

    """

  with_tool(() => { expect run_on(event) == CommandResult { stdout } })
}
