import random
import ./audit { audit }
import ./catering { catering_event, held_catering_event, new_york }
import ./event { Dish, Hold, Station, Step }
import ./printout { read_printout }
import ./reader { Source }
import ./report
import ./rulings { ChangeoverRule, ContactRule, Designation, Scope }
import ./samples {
  allow, any_designation, bake, dish, event_with, fridge, mix, mixer, oven, then_fridge,
  tight_brisket,
}
import ./spans { Times }
import ./typist { typed }

fn refusal(event: Event) -> Refusal? {
  :stuck(dishes) = planner.search(event) else return none
  explain(event, dishes)
}

fn printed(event: Event) -> Text { (refusal(event) else panic("it has a schedule")).text }

// Returns the rest of each line that has these words.
fn after_each(text: Str, words: Str) -> List<Text> {
  text.lines().filter_map(line => copy (try line.cut_text(words).1).trim())
}

// Reads the event again, with a file of the supervisor's answers.
fn answered(event: Event, answers: [Text]) -> Event {
  files = typed(new_york(), event, 0) + [answers.join("\n")]
  reader.read_event(new_york(), files.map(text => Source { name: "file", text }))
}

// Returns each recipe and station that the rules allow, by itself or after another food.
fn permissions(event: Event) -> List<(Int, Int, Designation?)> {
  var allowed = List<(Int, Int, Designation?)>()
  for recipe in 0..event.dishes.size {
    for station in 0..event.stations.size {
      contact = event.contact(recipe, station)
      if event.rules.on_contact(contact) == :allowed { allowed.push((recipe, station, none)) }
      for earlier in Designation.all {
        if event.rules.on_changeover(contact, earlier) == :allowed {
          allowed.push((recipe, station, earlier))
        }
      }
    }
  }

  allowed
}

// Leaves out one of the rules that allow everything, or both. Most events get the whole night too,
// so that the rules are all that's in the way.
fn with_gaps_in_the_rules(take event: Event, seed: Int) -> Event {
  if seed % 3 != 0 { event.rules.contacts.retain(rule => rule.scope != Scope {}) }
  if seed % 3 != 1 {
    event.rules.changeovers.retain(rule => rule.scope != Scope {})
  }

  if seed % 5 != 0 {
    event.open = Times.between(event.open.spans[0].start - 600, event.serve)
    event.attendance = event.open
  }

  event
}

// Whether every yes that lets one food follow another is put to the supervisor as a choice of wait.
// This goes by what the printed lines do when they're typed in.
fn asks_how_soon(event: Event, text: Str) -> Bool {
  paragraphs = text.split_text("\n\n").list()
  var has_changeover = false
  for paragraph in paragraphs {
    yeses = after_each(paragraph, "  allow ").map(rule => "allow " + rule.replace("LENGTH", "45m"))
    added = copy answered(event, yeses).rules.changeovers[event.rules.changeovers.size..]
    if paragraph.contains(", and how soon?\n") == added.is_empty() { return false }
    at_once = added.first() else continue
    if at_once.wait != 0 or added[1..] != [ChangeoverRule { ..at_once, wait: 45 }] { return false }
    has_changeover = true
  }

  paragraphs[0].ends_with(", with no wait.") == has_changeover
}

// Types in a yes and a no to each event's questions. Returns how many of the events await a ruling,
// and how many ask how soon.
fn try_answers(events: [Event]) -> (Int, Int) {
  var events_asked_about = 0, asked_how_soon = 0
  for seed, drawn in events {
    event = with_gaps_in_the_rules(drawn, seed)
    why = refusal(event) else continue
    expect asks_how_soon(event, why.text)
    if why.text.contains("how soon") { asked_how_soon += 1 }
    yes = after_each(why.text, "If so, add this line:")
      + after_each(why.text, "If at once, add this:")
    first_of_no = after_each(why.text, "If not, add this line:")
    no = first_of_no + after_each(why.text, "and this one:")
    if why.awaits_ruling {
      allowed = answered(event, yes)
      :found(plan) = planner.search(allowed) else panic("event {seed} doesn't fit after a yes")
      audit(allowed, read_printout(allowed, report.report(new_york(), plan)))
      events_asked_about += 1
    }

    // A no allows nothing and takes nothing back, and closes just the cases that a yes would.
    refused = answered(event, no)
    expect permissions(refused) == permissions(event)
    for question in questions.uncovered(event) {
      is_asked = no.any(line => line.cut_text(" for ").0 == "forbid {question.rule_text()}")
      expect is_asked == yes.has("allow {question.rule_text()}")
      if is_asked { expect not questions.uncovered(refused).has(question) }
    }

    expect first_of_no.size == yes.size and no.all(line => line.starts_with("forbid "))
    expect not why.text.contains("It concerns .")
  }

  (events_asked_about, asked_how_soon)
}

test "the printed lines for a yes give a schedule, and those for a no settle the questions" {
  set_time_limit(240s)
  (events_asked_about, asked_how_soon) =
    try_answers(List.filled_by(160, seed => catering_event(seed)))
  expect events_asked_about >= 60 and asked_how_soon >= 15
}

test "so do the lines for an event with holds" {
  set_time_limit(240s)
  (events_asked_about, asked_how_soon) =
    try_answers(List.filled_by(40, seed => held_catering_event(seed)))
  expect events_asked_about >= 10 and asked_how_soon >= 3
}

test "a question about a changeover names both foods, and only the dishes that it's open for" {
  var dishes: List<Dish> = [dish(:meat, 10, [Step { ..bake(90), supervised: 90 }])]
  for (name, portions) in [("Kugel", 10), ("Challah", 10), ("Rolls", 10), ("Cake", 0)] {
    dishes.push(Dish { ..dish(:neutral, portions, [bake(300)]), name })
  }

  var event = Event { ..event_with([oven(:meat, 3)], dishes), attendance: Times.between(0, 90) }
  event.rules.contacts.push(allow(:neutral, :meat))
  event.rules.changeovers = [
    ChangeoverRule { allows: true, scope: Scope { dish: 2 }, after: :meat },
  ]
  expect printed(event).ends_with("""

    1. May neutral food use a meat oven after meat food, and how soon?
       It concerns Kugel, Rolls.
       If at once, add this:   allow neutral after meat on meat oven
       If after a wait, add:   allow neutral after meat on meat oven: wait LENGTH
       If not, add this line:  forbid neutral after meat on meat oven for Kugel
                and this one:  forbid neutral after meat on meat oven for Rolls

    """)
}

test "each obstacle is put into words" {
  watched = Step { ..bake(60), supervised: 60 }
  var event = event_with(
    [mixer(:dairy, 1), oven(:meat, 1)],
    [
      Dish { ..dish(:meat, 10, [bake(601)]), name: "Cholent" },
      Dish { ..dish(:meat, 10, [watched]), name: "Liver" },
      Dish { ..dish(:neutral, 10, [mix(5), bake(60)]), name: "Challah" },
      Dish { ..dish(:meat, 10, [bake(400), bake(400)]), name: "Brisket" },
    ],
  )

  event.attendance = Times.between(0, 59)
  event.rules.contacts += [allow(:neutral, :meat), allow(:neutral, :dairy)]
  expect printed(event) == """
    NO SCHEDULE FOUND
    - Cholent: Bake (10h1m) doesn't fit in the kitchen's hours before the cutoff and serving time.
    - Liver: Bake (1h) needs the supervisor, and doesn't fit in his hours.
    - Challah is neutral, and would touch both meat and dairy equipment. That's never planned, so take it to the supervisor.
    - Brisket: its steps don't fit one after another, in the hours and the waits that are given.

    """

  dishes = [dish(:meat, 10, [bake(400)]), dish(:meat, 10, [bake(400)])]
  expect printed(event_with([oven(:meat, 1)], dishes)) == """
    NO SCHEDULE FOUND
    - Each dish fits alone, but no way was found to fit them all. Room ran out most often for meat dish, meat dish.

    """
}

// Adds dairy dishes that each fit alone, though no two fit together.
fn with_crowd(take event: Event, size: Int) -> Event {
  event.stations.retain(station => station.kind != "mixer" or station.designation == :dairy)
  event.dishes += List.filled(size, dish(:dairy, 10, [mix(2000)]))
  event
}

// Adds a dish that raises a question. A yes would let the brisket use another pot too, which
// changes what the search tries for it.
fn with_question(take event: Event) -> Event {
  simmer = Step { name: "Simmer", kind: "pot", length: 5 }
  scope = Scope { equipment: :meat, dish: event.dishes.size }
  event.rules.contacts.push(ContactRule { allows: false, scope })
  event.dishes.push(Dish { ..dish(:meat, 10, [simmer]), name: "Liver" })
  event.stations.push(Station { name: "Spare pot", kind: "pot", designation: :neutral })
  event
}

test "however long the menu, a dish is blamed exactly when it gets no schedule alone" {
  set_time_limit(240s)
  others = each(2, 39)
  var blamed = 0, wrong = List<Int>()
  for seed in 144..150 {
    fits_alone = planner.search(tight_brisket(seed)) is :found(_)
    text = printed(with_crowd(tight_brisket(seed), others))
    is_blamed = text.contains("- meat dish")
    if is_blamed == fits_alone or text.contains("Each dish fits alone") != fits_alone {
      wrong.push(seed)
    }

    if is_blamed { blamed += 1 }
  }

  expect wrong == []
  expect blamed >= 1
}

test "a yes that's assumed for another dish doesn't get one that fits blamed" {
  set_time_limit(240s)
  wrong = List.filled_by(4, at => 118 + at).filter(seed => {
    event = tight_brisket(seed)
    planner.search(event) is :found(_)
      and printed(with_crowd(with_question(event), 2)).contains("- meat dish")
  })

  expect wrong == []
}

test "that it would fit without holds is the last reason, and comes before any question" {
  roast = dish(:meat, 20, [then_fridge(Step { ..bake(60), supervised: 60 })])
  var event = event_with([oven(:meat, 1), fridge(:neutral, 1)], [roast])
  event.attendance = Times.between(0, 300)
  expect printed(event).starts_with("""
    NO SCHEDULE FOUND
    - meat dish: only 1 of its 2 trays could be placed, even with the kitchen to itself.
    - It would fit if the supervisor could be there at other hours too.
    - It would fit if no food had to be held.

    The supervisor also has to rule on these cases, which the rules don't cover.

    1. May meat food use a neutral fridge?
    """)
}

// Three recipes that wait in a fridge or a warmer until serving, and six places of which the first
// two are shared. The rules say anything about each recipe and designation.
fn half_shared_event(seed: Int) -> Event {
  var rng = random.new(seed)
  kinds: List<Text> = ["fridge", "warmer"]
  places = List.filled_by(6, at => Station {
    ..fridge(any_designation(edit rng), 9),
    name: "Place {at}",
    kind: kinds[at % 2],
    is_shared: at < 2 or rng.chance(0.2),
  })

  dishes = List.filled_by(3, at => {
    step = Step { ..mix(5), hold: Hold { kind: kinds[rng.below(2)] } }
    Dish { ..dish(:meat, if rng.chance(0.8) { 10 } else { 0 }, [step]), name: "Dish {at}" }
  })

  var event = Event { ..event_with(places + [mixer(:meat, 1)], dishes), cutoff: 500 }
  event.rules.contacts = [ContactRule { allows: true, scope: Scope { kind: "mixer" } }]
  for dish in 0..3 {
    for equipment in Designation.all {
      if rng.chance(0.2) { continue }
      scope = Scope { dish, equipment, kind: dishes[dish].steps[0].hold?.kind }
      event.rules.contacts.push(ContactRule { allows: rng.chance(0.5), scope })
    }
  }

  event
}

test "what a refusal says of a hold is true, and it names the equipment that only lacks shared" {
  set_time_limit(240s)
  var wrong = List<Int>(), wordings = Set<Text>(), exits_with_hints = Set<Bool>()
  for seed in 0..80 {
    event = half_shared_event(seed)
    why = refusal(event) else continue
    var unmarked = Set<Size>()
    for dish in event.ordered_dishes() {
      kind = event.dishes[dish].steps[0].hold?.kind else panic("each has a hold")
      var allowed = List<Size>(), is_all_forbidden = true
      for station, equipment in event.stations {
        if equipment.kind != kind { continue }
        ruling = event.rules.on_contact(event.contact(dish, station))
        if ruling == :allowed { allowed.push(station) }
        if ruling != :forbidden { is_all_forbidden = false }
      }

      if allowed.all(station => not event.stations[station].is_shared) { unmarked.extend(allowed) }
      for said in after_each(why.text, "Dish {dish}: hold after Mix: the rules forbid every") {
        if said != if is_all_forbidden { "{kind}." } else { "shared {kind}." } {
          wrong.push_unique(seed)
        }

        wordings.add(said)
      }
    }

    hints = unmarked.keys().sorted().map(station => {
      "Place {station} isn't marked shared, so it can't hold food.\n"
    })

    if not hints.is_empty() { exits_with_hints.add(why.awaits_ruling) }
    if why.text.count("marked shared") != hints.size
        or (not hints.is_empty() and not why.text.ends_with("\n\n" + hints.join("")))
        or why.text.ends_with("\n\n") {
      wrong.push_unique(seed)
    }
  }

  expect wrong == []
  expect wordings.size == 4 and exits_with_hints.size == 2
}
