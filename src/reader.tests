import ./catering { catering_event, held_catering_event, new_york }
import ./typist { typed }

const whole = """
  # A comment
  serve 1970-01-01 10:00  # Another one
  cutoff 1970-01-01 09:00
  open 1970-01-01 03:00 to 10:00
  OPEN 1970-01-01 01:00 to 03:00
  supervisor 1970-01-01 02:00 to 04:00
  order roast: 15 portions
  order Roast: 5 portions
  allow meat on meat oven for Roast

  equipment Oven #2: meat oven, 2 trays
  recipe Roast: meat, 10 portions per tray
    step Sear: oven, 10m, 250C
    # A comment doesn't end a recipe.
    step Finish: oven, 1h, 180C, within 20m
  """

fn read(texts: [Str], local: Zone = Zone.new_utc()) -> Event {
  read_event(local, List.filled_by(texts.size, at => Source { name: "file{at}", text: texts[at] }))
}

fn mistakes(texts: [Str]) -> List<Text> {
  _ = read(texts) catch bad { return bad.messages }
  []
}

test "a whole event" {
  event = read([whole])
  expect event.serve == 600 and event.cutoff == 540
  expect event.open == Times.between(60, 600) and event.attendance == Times.between(120, 240)
  expect event.stations.map(station => station.name) == ["Oven #2"]
  expect event.dishes.map(dish => (dish.portions, dish.steps.size)) == [(20, 2)]
  expect event.rules.on_contact(event.contact(0, 0)) == :allowed
}

test "an event is read as it was typed, in any order and spelling" {
  seed = each(0..300)
  event = if each(false, true) { held_catering_event(seed) } else { catering_event(seed) }
  expect read(typed(new_york(), event, seed).map(text => text[..]), new_york()) == event
}

test "a slip in any word of a rule, an order or a time is refused, and never read another way" {
  line = each(
    "allow meat on any oven for Roast",
    "forbid dairy after meat on neutral",
    "allow any after any on pareve oven: wait 5m",
    "supervise meat on meat for Roast: first 5m",
    "order Roast: 5 portions",
    "open 1970-01-02 01:00 to 1970-01-02 02:00",
    "supervisor 1970-01-02 01:00 to 02:00",
  )

  expect mistakes([whole, line]) == []
  for at in 0..=line.size {
    expect mistakes([whole, line[..at] + "x" + line[at..]]).size == 1
  }
}

test "an event can be spread over files, which may come from Windows" {
  (first, some(second)) = whole.cut_text("\n\n") else panic("there's a blank line")
  expect read(["\u{feff}" + second.replace("\n", "\r\n"), first]) == read([whole])
}

test "a comment ends at any kind of line break, so it can't swallow a rule" {
  line_break = each("\n", "\r\n", "\r", "\u{b}", "\u{c}", "\u{85}", "\u{2028}", "\u{2029}")
  event = read([whole, "# Stricter{line_break}forbid meat on meat"])
  expect event.rules.on_contact(event.contact(0, 0)) == :forbidden
  expect read([whole.replace("\n", line_break)]) == read([whole])
  expect mistakes([whole, "{line_break}{line_break}cutoff none"])
    == ["file1:3: cutoff is already given at file0:3"]
}

test "a Hebrew name is the same with or without the marks that an editor puts around it" {
  recipe = "recipe חלה\u{200f}: neutral, 9 portions per tray\nstep Bake: oven, 1h, 180C\n"
  expect read([whole, recipe + "order חלה: 9 portions"]).dishes[1].portions == 9
  expect mistakes([whole, recipe, recipe.replace("\u{200f}", "")])
    == ["file2:1: there's already a recipe named חלה"]
}

test "the cutoff can't be forgotten, only waived" {
  expect read([whole.replace("cutoff 1970-01-01 09:00", "cutoff none")]).cutoff is none
  expect mistakes([whole.replace("cutoff 1970-01-01 09:00", "")]) == [
    `there's no "cutoff" line: give one, as in "cutoff 2027-01-08 16:10", or write "cutoff none"`,
  ]
  expect mistakes([whole, "cutoff none"]) == ["file1:1: cutoff is already given at file0:3"]
  expect mistakes([""]).size == 4
}

test "each mistake is reported once, with its place" {
  more = """
    step Stray: oven, 1h, 180C
    recipe Empty: meat, 1 portion per tray
    recipe ROAST: meat, 1 portion per tray
      step Early: oven, 1h, 180C, within 5m
    recipe Broken: fish
      step Fine: oven, 1h, 180C
    order Broken: 1 portion
    equipment oven #2: dairy oven
    forbd meat on dairy
    """

  expect mistakes([whole, more]) == [
    "file1:1: a step has to come right below its recipe",
    "file1:2: Empty has no steps",
    `file1:4: "within" counts from the step before, and this is the first`,
    "file1:3: there's already a recipe named ROAST",
    `file1:5: expected meat, dairy or neutral, but found "fish"`,
    "file1:8: there's already equipment named oven #2",
    "file1:9: expected {keywords}, but found \"forbd\"",
  ]
}

test "only an ordered recipe needs its equipment" {
  soup = "recipe Soup: meat, 9 portions per tray\nstep Boil: pot, 1h\n"
  expect mistakes([whole, soup]) == []
  expect mistakes([whole, soup + "order Soup: 1 portion\norder Stew: 1 portion"]) == [
    `file1:3: no equipment is of the kind "pot", which Soup needs for Boil`,
    `file1:4: there's no recipe named "Stew"`,
  ]
}

test "an ordered hold needs an oven or shared equipment" {
  soup = "recipe Soup: meat, 9 portions per tray\nstep Heat: oven, 1h, 99C, then hold in warmer\n"
  order = "order Soup: 1 portion"
  expect mistakes([whole, soup]) == []
  expect mistakes([whole, soup, order, each("", "equipment Box: meat warmer")]) == [
    `file2:1: no shared equipment is of the kind "warmer", which Soup needs for its hold after Heat`,
  ]
  expect mistakes([whole, soup, order, "equipment Box: meat warmer, shared"]) == []
  expect mistakes([whole, soup.replace("warmer", "oven at 70C"), order]) == []
}

test "damaged input is read or refused, without a panic" (position: u16, patch: Text, removed: u8) {
  at = Int(position) % whole.size
  _ = mistakes([whole[..at] + patch + whole[min(at + removed % 8, whole.size)..]])
}

type Entered = recipe | commented_recipe | step | remark

fn spellings(entered: Entered, number: Int) -> List<Text> {
  heading = "Dish {number}: meat, 9 portions per tray"
  match entered {
    :recipe => ["recipe {heading}", "recipe {heading} # recipe card: lost"]
    :commented_recipe => [
      "# recipe {heading}",
      "#recipe {heading}",
      "\t#  RECIPE {heading}",
      "#\u{200f}\u{a0}Recipe חלה: neutral",
    ]
    :step => ["step {number}: oven, 1h, 180C", "step {number}: oven, 1h, 180C # recipe says: 2h"]
    :remark => [
      "",
      "#",
      "# recipe from the old binder",
      "# recipes: see the binder",
      "# Old recipe {heading}",
      "# step {number}: oven, 1h, 180C",
    ]
  }
}

test "a step belongs to the nearest recipe line above it, and is refused if that's commented out" (
  lines: List<(Entered, u8)>,
) {
  var text = "", recipes = List<(Int, List<Text>)>(), wrong = List<Int>()
  var is_open = false, previous = Entered.remark
  for at, (entered, choice) in lines {
    ways = spellings(entered, at + 1)
    text += "{ways[Int(choice) % ways.size]}\n"
    match entered {
      :remark => continue
      :recipe => recipes.push((at + 1, []))
      :commented_recipe => {}
      :step if is_open => recipes[recipes.size - 1].1.push("{at + 1}")
      :step => if previous != :step { wrong.push(at + 1) }
    }

    if entered != :step { is_open = entered == :recipe }
    previous = entered
  }

  wrong += recipes.filter(((_, steps)) => steps.is_empty()).map(((number, _)) => number)
  expect mistakes([whole, text]).map(message => copy message.cut_text(": ").0)
    == wrong.sorted().map(number => "file1:{number}")
  if wrong.is_empty() {
    expect read([whole, text]).dishes[1..].map(dish => dish.steps.map(step => step.name))
      == recipes.map(((_, steps)) => steps)
  }
}
