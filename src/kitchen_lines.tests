import ./event { Heat }

test "equipment" {
  expect station("Big oven: Meat oven, 6 trays, heat change 15m") == Station {
    name: "Big oven",
    kind: "oven",
    designation: :meat,
    trays: 6,
    is_shared: true,
    heat_change: 15,
  }

  expect station("Hobart: dairy mixer")
    == Station { name: "Hobart", kind: "mixer", designation: :dairy }
  expect station("Cooler: neutral fridge, shared").is_shared
}

test "equipment with a detail that's missing, unknown or repeated is refused" {
  wrong = each(
    "A",
    ": meat oven",
    "A: oven",
    "A: fish oven",
    "A: meat oven, big",
    "A: meat oven, 1 tray, 2 trays",
  )
  expect station(wrong) fails _
}

test "recipes" {
  expect heading("Brisket: meat, keeps 6h, 12 portions per tray")
    == Heading { name: "Brisket", food: :meat, portions_per_tray: 12, keeps: 360 }
  expect heading(each("A: meat", "A: 12 portions per tray", "A: meat, 0 portions per tray")) fails _
}

test "steps" {
  expect step("Braise: oven, 3h, 160C, supervised first 5m, within 30m, unattended") == Step {
    name: "Braise",
    kind: "oven",
    length: 180,
    heat: Heat { degrees: 160, scale: :celsius },
    supervised: 5,
    within: 30,
    is_unattended: true,
  }

  expect step("Check: bench, 20m, supervised").supervised == 20
}

test "a step that's incomplete or misspelled is refused, and not taken to be unsupervised" {
  expect step(
    each("A: oven", "A: oven, 1h", "A: bench, 0m", "A: meat bench, 5m", "A: , 5m")
  ) fails _
  expect step("A: bench, 1h, {each("supervized", "supervised 5m", "supervised first 0m")}") fails _
  expect step("A: oven, 1h, 180C, 200C") fails Mistake { message: "the temperature is given twice" }
}

test "a hold has its own temperature, or none" {
  expect step("Chill: fridge, 6h, 4C, then hold in fridge").hold == Hold { kind: "fridge" }
  roast = step("Roast: oven, 1h, Then hold in Warmer at 70 C, 190C")
  expect roast.hold == Hold { kind: "warmer", heat: Heat { degrees: 70, scale: :celsius } }
  expect roast.heat == Heat { degrees: 190, scale: :celsius }
}

test "a hold that's incomplete or repeated is refused" {
  wrong = each(
    "then hold",
    "then hold in",
    "hold in fridge",
    "then hold in meat fridge",
    "then hold in warmer at",
    "then hold in warmer at 70",
    "then hold in warmer 70C",
    "then hold in at 70C",
    "then hold in oven",
    "then hold in oven, 90C",
    "then hold in fridge, then hold in fridge",
  )
  expect step("A: bench, 1h, {wrong}") fails _
  expect step("A: oven, 1h, then hold in oven at 90C") fails _
}

// Returns every order of every choice of the details.
fn arrangements(details: [Text]) -> List<List<Text>> {
  var found: List<List<Text>> = [[]]
  for first in details {
    for rest in arrangements(details.filter(other => other != first)) { found.push([first] + rest) }
  }

  found
}

fn advice_on(line: Str) -> Text {
  _ = step(line) catch mistake { return mistake.message }
  ""
}

test "wherever a temperature is, it's only the step's if it can't have been meant for the hold" {
  held = "then hold in {each("warmer", "oven")}{each("", " at 70C")}"
  kind = each("bench", "oven")
  for details in arrangements([held, "190C", "80F", "unattended", "within 5m"]) {
    line = (["A: {kind}, 1h"] + details).join(", ")
    heats = details.filter(detail => detail is "190C" | "80F")
    hold_at = details.find(held) else details.size
    if not held.contains(" at ") and details[hold_at..].any(detail => heats.has(detail)) {
      expect advice_on(line).starts_with(`use "at" for the hold's temperature`)
    } else if heats.size > 1
        or (kind == "oven" and heats.is_empty())
        or details.has("then hold in oven") {
      expect step(line) fails _
    } else {
      found = step(line)
      expect found.heat?.degrees == heats.first().map(heat => if heat == "190C" { 190 } else { 80 })
      expect (found.hold?.heat is not none) == details.any(detail => detail.ends_with(" at 70C"))
    }
  }
}
