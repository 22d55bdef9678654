// Reads what follows the word `equipment`, `recipe` or `step` on a line.
import ./event { Count, Dish, Hold, Station, Step }
import ./rulings { Designation, Minutes }
import ./values { Described, Mistake, expected, note_once }

// Reads "Big oven: meat oven, 6 trays, heat change 15m".
pub fn station(text: Str) -> Station {
  Described { name, details } = named(text, "Big oven: meat oven, 6 trays")
  [designation, kind] = details[0].words().list()
    else fail expected("a designation and a one-word kind, as in \"meat oven\"", details[0])
  var found = Station {
    name,
    kind,
    designation: values.designation(designation),
    is_shared: kind == "oven",
  }

  var seen = Set<Text>()
  for detail in details[1..] {
    if detail == "shared" {
      found.is_shared = true
    } else if detail.strip_prefix("heat change ") is some(length) {
      note_once(edit seen, "the heat change")
      found.heat_change = values.minutes(length)
    } else if detail.contains("tray") {
      note_once(edit seen, "the number of trays")
      found.trays = values.count(detail, "tray")
    } else {
      fail expected("a detail such as \"6 trays\", \"shared\" or \"heat change 15m\"", detail)
    }
  }

  found
}

// A recipe's first line. It isn't a Dish until it has a step.
pub data Heading { name: Text, food: Designation, portions_per_tray: Count, keeps: Minutes? }

// Reads "Brisket: meat, 12 portions per tray, keeps 6h".
pub fn heading(text: Str) -> Heading {
  Described { name, details } = named(text, "Brisket: meat, 12 portions per tray")
  food = values.designation(details[0])
  var per_tray: Count? = none, keeps: Minutes? = none, seen = Set<Text>()
  for detail in details[1..] {
    if detail.strip_suffix(" per tray") is some(portions) {
      note_once(edit seen, "the size of a tray")
      per_tray = values.count(portions, "portion")
    } else if detail.strip_prefix("keeps ") is some(length) {
      note_once(edit seen, "keeps")
      keeps = values.minutes(length)
    } else {
      fail expected("a detail such as \"12 portions per tray\" or \"keeps 6h\"", detail)
    }
  }

  portions_per_tray =
    per_tray else fail expected("a tray's size, as in \"12 portions per tray\"", "")
  Heading { name, food, portions_per_tray, keeps }
}

pub fn Heading.dish(self, take steps: List<Step>) -> Dish {
  if steps.is_empty() { fail Mistake { message: "{@name} has no steps" } }
  Dish { name: @name, food: @food, portions_per_tray: @portions_per_tray, steps, keeps: @keeps }
}

// Reads "Braise: oven, 3h, 160C, supervised first 5m, within 30m, unattended".
pub fn step(text: Str) -> Step {
  Described { name, details } = named(text, "Braise: oven, 3h, 160C")
  [kind, length, ..] = details[..]
    else fail expected("a kind of equipment and a length, as in \"oven, 3h\"", details[0])
  if kind.words().count() != 1 { fail expected("a one-word kind of equipment", kind) }

  var found = Step { name, kind, length: values.some_minutes(length) }, seen = Set<Text>()
  for detail in details[2..] {
    if detail == "unattended" {
      found.is_unattended = true
    } else if detail == "supervised" {
      note_once(edit seen, "supervised")
      found.supervised = found.length
    } else if detail.strip_prefix("supervised first ") is some(first) {
      note_once(edit seen, "supervised")
      found.supervised = values.some_minutes(first)
    } else if detail.strip_prefix("within ") is some(wait) {
      note_once(edit seen, "within")
      found.within = values.minutes(wait)
    } else if detail.words().has("hold") {
      note_once(edit seen, "the hold")
      found.hold = hold(detail)
    } else {
      found.heat = values.heat(detail) else fail expected(step_details, detail)
      if found.hold is some(held) and held.heat is none {
        fail Mistake { message: temperature_after_hold }
      }

      note_once(edit seen, "the temperature")
    }
  }

  if found.hold == (Hold { kind: "oven" }) {
    fail Mistake { message: `an oven hold needs a temperature, as in "then hold in oven at 90C"` }
  }

  if kind == "oven" and found.heat is none {
    fail Mistake { message: "an oven step needs a temperature, such as 180C or 350F" }
  }

  found
}

// Reads "then hold in fridge" or "then hold in warmer at 70c".
fn hold(detail: Str) -> Hold {
  wrong = expected(`a hold such as "then hold in fridge" or "then hold in warmer at 70C"`, detail)
  (kind, temperature) = (detail.strip_prefix("then hold in ") else fail wrong).cut_text(" at ")
  if kind.words().count() != 1 { fail wrong }
  if temperature is some(text) {
    return Hold { kind, heat: values.heat(text) else fail wrong }
  }

  Hold { kind }
}

const temperature_after_hold = `use "at" for the hold's temperature, as in `
  + `"then hold in warmer at 70C", or put the step's temperature before the hold`

const step_details =
  `a detail such as "180C", "supervised", "supervised first 5m", "within 30m" or "unattended"`

// Returns a name and at least one detail.
fn named(text: Str, example: Str) -> Described {
  found = values.described(text)
  if found.name == "" or found.details.is_empty() {
    fail expected("a name, a colon and details, as in \"{example}\"", "")
  }

  found
}
