// Reads an event from the caterer's files. The files, and most lines, may come in any order.
import unicode
import zone { Zone }
import ./event { Dish, Event, Station, Step }
import ./kitchen_lines { Heading }
import ./rule_lines { Verb }
import ./rulings { Rules }
import ./spans { Minute, Span, Times }
import ./values { Mistake, expected }

pub data Source { name: Text, text: Text }

// One message for each mistake, with its file and line if it has one.
pub data BadInput { messages: List<Text> }

// `keyword` is in lower case, and `rest` has no comment and no extra spaces.
data Line { place: Text, keyword: Text, rest: Text }

data Draft {
  serve: Minute? = none,
  cutoff: Minute? = none,
  open: List<Span> = [],
  attendance: List<Span> = [],
  stations: List<Station> = [],
  dishes: List<Dish> = [],
  rules: Rules = Rules {},
  messages: List<Text> = [],
}

pub fn read_event(local: Zone, sources: [Source]) -> Event {
  var draft = Draft {}, lines = List<Line>()
  for source in sources {
    file_lines = lines_of(source)
    draft.read_recipes(file_lines)
    lines += file_lines
  }

  for line in lines {
    draft.read_fact(local, line) catch mistake { draft.note(line, mistake) }
  }

  // Orders and rules name recipes and equipment, so a mistake in those would be reported again.
  if draft.messages.is_empty() {
    for line in lines {
      draft.read_order_or_rule(line) catch mistake { draft.note(line, mistake) }
    }
  }

  draft.count_lines(lines)
  if not draft.messages.is_empty() { fail BadInput { messages: draft.messages } }
  Event {
    serve: draft.serve else panic("a missing serving time is a mistake"),
    cutoff: draft.cutoff,
    open: Times.of(draft.open),
    attendance: Times.of(draft.attendance),
    stations: draft.stations,
    dishes: draft.dishes,
    rules: draft.rules,
  }
}

// A comment starts with a # that's first on its line or a word by itself, so "Oven #2" is a name.
fn lines_of(source: Source) -> List<Line> {
  var lines = List<Line>()
  text = source.text.trim_prefix("\u{feff}").replace("\r\n", "\n")
  for at, raw in unicode.split_where(text, is_line_break) {
    words = "{values.tidy(without_direction_marks(raw))} "
    place = "{source.name}:{at + 1}"
    if is_commented_recipe(words) { lines.push(Line { place, keyword: "# recipe", rest: "" }) }

    if words == " " or words.starts_with("#") { continue }
    (keyword, rest) = words.cut_text(" # ").0.trim().cut(' ')
    lines.push(Line { place, keyword: unicode.lower(keyword), rest: rest else "" })
  }

  lines
}

// Such a comment is kept as a line, so that the steps below it can't join the recipe above.
fn is_commented_recipe(words: Str) -> Bool {
  comment = words.strip_prefix("#") else return false
  unicode.lower(comment.trim().cut(' ').0) == "recipe" and comment.has(':')
}

// An editor shows any of these as a new line. If one were taken for a space, a comment would
// swallow the rule below it.
fn is_line_break(c: Char) -> Bool { c is '\n'..='\r' | '\u{85}' | '\u{2028}' | '\u{2029}' }

// Editors put these invisible marks beside Hebrew, which would make two names of one.
fn without_direction_marks(text: Str) -> Text {
  var plain = ""
  for c in text.chars {
    if c is '\u{200e}' | '\u{200f}' | '\u{61c}' { continue }
    if c is '\u{202a}'..='\u{202c}' | '\u{2066}'..='\u{2069}' { continue }
    plain.push_char(c)
  }

  plain
}

fn Draft.note(edit self, line: Line, mistake: Mistake) {
  @messages.push("{line.place}: {mistake.message}")
}

// A recipe's steps are the lines right below it.
fn Draft.read_recipes(edit self, lines: [Line]) {
  for at, line in lines {
    if line.keyword == "recipe" {
      below = lines[at + 1..]
      @read_recipe(line, below[..below.find_where(next => next.keyword != "step") else below.size])
    } else if line.keyword == "step"
        and (at == 0 or lines[at - 1].keyword is not "recipe" | "step") {
      @note(line, Mistake { message: "a step has to come right below its recipe" })
    }
  }
}

fn Draft.read_recipe(edit self, first: Line, step_lines: [Line]) {
  heading: Heading? = kitchen_lines.heading(first.rest) catch mistake {
    @note(first, mistake)
    none
  }

  var steps = List<Step>()
  for at, line in step_lines {
    step = kitchen_lines.step(line.rest) catch mistake {
      @note(line, mistake)
      continue
    }

    if at == 0 and step.within is not none {
      @note(line, Mistake {
        message: "\"within\" counts from the step before, and this is the first",
      })
    }

    steps.push(step)
  }

  if heading is some(found) and steps.size == step_lines.size {
    @add_dish(found.dish(steps)) catch mistake { @note(first, mistake) }
  }
}

fn Draft.add_dish(edit self, take dish: Dish) {
  if @dishes.any(other => is_same_name(other.name, dish.name)) {
    fail Mistake { message: "there's already a recipe named {dish.name}" }
  }

  @dishes.push(dish)
}

fn Draft.read_fact(edit self, local: Zone, line: Line) {
  match line.keyword {
    "serve" => @serve = values.moment(local, line.rest)
    "cutoff" => if line.rest.lower_ascii() != "none" { @cutoff = values.moment(local, line.rest) }
    "open" => @open.push(values.span(local, line.rest))
    "supervisor" => @attendance.push(values.span(local, line.rest))
    "equipment" => {
      station = kitchen_lines.station(line.rest)
      if @stations.any(other => is_same_name(other.name, station.name)) {
        fail Mistake { message: "there's already equipment named {station.name}" }
      }

      @stations.push(station)
    }
    "recipe" | "# recipe" | "step" | "order" | "allow" | "forbid" | "supervise" => {}
    else => fail expected(keywords, line.keyword)
  }
}

const keywords =
  "serve, cutoff, open, supervisor, order, equipment, recipe, step, allow, forbid or supervise"

fn Draft.read_order_or_rule(edit self, line: Line) {
  if Verb.from_name(line.keyword) is some(verb) {
    rule_lines.add_rule(edit @rules, verb, line.rest, @stations, @dishes)
  } else if line.keyword == "order" {
    order = values.described(line.rest)
    [portions] =
      order.details else fail expected("an order, as in \"Brisket: 80 portions\"", line.rest)
    edit dish = @dishes[rule_lines.find_dish(@dishes, order.name)]
    dish.portions += values.count(portions, "portion")
    for step in dish.steps {
      if not @stations.any(station => station.kind == step.kind) {
        fail Mistake {
          message: "no equipment is of the kind \"{step.kind}\", which {dish.name} needs for {step.name}",
        }
      }

      if step.hold is some(hold) and not @stations.any(station => station.can_hold_after(step)) {
        fail Mistake {
          message: "no shared equipment is of the kind \"{hold.kind}\", which {dish.name} needs for its hold after {step.name}",
        }
      }
    }
  }
}

table Needed | is_single: Bool | advice: Str {
  serve      | true            | "give the serving time, as in \"serve 2027-01-08 18:00\""
  cutoff     | true            | "give one, as in \"cutoff 2027-01-08 16:10\", or write \"cutoff none\""
  open       | false           | "give the kitchen's hours, as in \"open 2027-01-08 06:00 to 16:00\""
  order      | false           | "order a dish, as in \"order Brisket: 80 portions\""
}

fn Draft.count_lines(edit self, lines: [Line]) {
  for needed in Needed.all {
    found = lines.filter(line => line.keyword == needed.name)
    if found.is_empty() {
      @messages.push("there's no \"{needed.name}\" line: {needed.advice}")
    }

    if needed.is_single and found.get(1) is some(second) {
      @note(second, Mistake { message: "{needed.name} is already given at {found[0].place}" })
    }
  }
}

fn is_same_name(a: Str, b: Str) -> Bool { unicode.name_key(a) == unicode.name_key(b) }
