// Types an event into files as README.md describes them, in any of the ways that it allows.
import random { Rng }
import unicode
import zone { Zone }
import ./event { Dish, Event, Heat, Station, Step }
import ./rulings { Designation, Scope }
import ./spans { Minute, Span, Times }

type Typist { local: Zone, rng: Rng }

// Returns the text of one to three files.
pub fn typed(local: Zone, event: Event, seed: Int) -> List<Text> {
  var typist = Typist { local, rng: random.new(seed) }
  var queues: List<List<Text>> = [
    typist.facts(event),
    event.stations.map(station => typist.equipment(station)),
    event.dishes.map(dish => typist.recipe(dish)),
  ]

  queues += typist.rules(event)

  // The queues are interleaved, but each keeps its order, as the event's lists do.
  var files: List<Text> = [""]
  loop {
    queues.retain(queue => not queue.is_empty())
    if queues.is_empty() { return files }
    if files.size < 3 and typist.rng.chance(0.05) { files.push("") }
    files[files.size - 1] += queues[typist.rng.below(queues.size)].remove(0)
  }
}

fn Typist.facts(edit self, event: Event) -> List<Text> {
  cutoff = event.cutoff.map(minute => @moment(minute)) else @word("none")
  var lines: List<Text> = [@line("serve", @moment(event.serve)), @line("cutoff", cutoff)]
  lines += @hours("open", event.open)
  lines += @hours("supervisor", event.attendance)
  for dish in event.dishes {
    first = @rng.below(dish.portions + 1)
    for portions in [first, dish.portions - first] {
      if portions == 0 { continue }
      lines.push(@line("order", "{@word(dish.name)}: {@word(portions.with_noun("portion"))}"))
    }
  }

  @rng.shuffle(edit lines)
  lines
}

// Some hours are given as two lines, which touch or overlap.
fn Typist.hours(edit self, keyword: Str, times: Times) -> List<Text> {
  var pieces = List<Span>()
  for span in times.spans {
    if span.end - span.start > 60 and @rng.chance(0.4) {
      pieces.push(Span { ..span, end: span.start + 20 + 10 * @rng.below(2) })
      pieces.push(Span { ..span, start: span.start + 20 })
    } else {
      pieces.push(span)
    }
  }

  pieces.map(span => {
    start = @moment(span.start)
    end = @moment(span.end)
    short_end = end.trim_prefix(if @rng.chance(0.7) { start.first_bytes(11) } else { "" })
    @line(keyword, "{start} {@word("to")} {short_end}")
  })
}

fn Typist.equipment(edit self, station: Station) -> Text {
  var details = List<Text>()
  if station.trays > 1 or @rng.chance(0.5) { details.push(station.trays.with_noun("tray")) }
  if station.is_shared and station.kind != "oven" { details.push("shared") }
  if station.heat_change > 0 { details.push("heat change {@length(station.heat_change)}") }
  first = "{@designation(station.designation)} {station.kind}"
  @line("equipment", @described(station.name, first, details))
}

fn Typist.recipe(edit self, dish: Dish) -> Text {
  var details: List<Text> = ["{dish.portions_per_tray.with_noun("portion")} per tray"]
  if dish.keeps is some(keeps) { details.push("keeps {@length(keeps)}") }
  heading = @line("recipe", @described(dish.name, @designation(dish.food), details))
  heading + dish.steps.map(step => @step(step)).join("")
}

fn Typist.step(edit self, step: Step) -> Text {
  var first = "{step.kind}, {@length(step.length)}", details = List<Text>()

  // The details are shuffled, and a temperature can't follow a hold that has none.
  if step.heat is some(heat) {
    if step.hold is some(hold) and hold.heat is none {
      first += ", {@heat(heat)}"
    } else {
      details.push(@heat(heat))
    }
  }

  if step.hold is some(hold) {
    temperature = hold.heat.map(heat => " at {@heat(heat)}") else ""
    details.push("then hold in {hold.kind}{temperature}")
  }

  if step.supervised == step.length {
    details.push("supervised")
  } else if step.supervised > 0 {
    details.push("supervised first {@length(step.supervised)}")
  }

  if step.within is some(within) { details.push("within {@length(within)}") }
  if step.is_unattended { details.push("unattended") }
  @line("step", @described(step.name, first, details))
}

fn Typist.heat(edit self, heat: Heat) -> Text {
  sign = if @rng.chance(0.3) { "°" } else { "" }
  "{heat.degrees}{sign}{if heat.scale == :celsius { "C" } else { "F" }}"
}

fn Typist.rules(edit self, event: Event) -> List<List<Text>> {
  contacts = event.rules.contacts.map(rule => {
    @line(verb(rule.allows), @word(@scope(event, rule.scope, "")))
  })

  changeovers = event.rules.changeovers.map(rule => {
    scope = @scope(event, rule.scope, " after {@designation(rule.after)}")
    wait = if rule.wait > 0 { ": wait {@length(rule.wait)}" } else { "" }
    @line(verb(rule.allows), @word(scope + wait))
  })

  supervision = event.rules.supervision.map(rule => {
    first = rule.first.map(minutes => ": first {@length(minutes)}") else ""
    @line("supervise", @word(@scope(event, rule.scope, "") + first))
  })

  [contacts, changeovers, supervision]
}

fn verb(allows: Bool) -> Str {
  if allows { "allow" } else { "forbid" }
}

fn Typist.scope(edit self, event: Event, scope: Scope, after: Str) -> Text {
  kind = scope.kind.map(word => " {word}") else ""
  recipe = scope.dish.map(dish => " for {event.dishes[dish].name}") else ""
  "{@designation(scope.food)}{after} on {@designation(scope.equipment)}{kind}{recipe}"
}

fn Typist.described(edit self, name: Str, first: Str, take details: List<Text>) -> Text {
  @rng.shuffle(edit details)
  details.insert(0, first)
  "{name}: {@word(details.join(if @rng.chance(0.8) { ", " } else { "," }))}"
}

fn Typist.line(edit self, keyword: Str, rest: Str) -> Text {
  spaces = [" ", " ", "  ", "\t", "\u{a0}"]
  endings = ["\n", "\n", "\r\n", "\r", "\n\n", " # allow any on any\n", "\n#cutoff none\n"]
  space = spaces[@rng.below(spaces.size)]
  words = "{space.repeat(@rng.below(2))}{@word(keyword)} {rest}".replace(" ", space)
  @with_direction_marks(words) + endings[@rng.below(endings.size)]
}

// An editor may leave these anywhere on a line that has Hebrew, and they can't be seen.
fn Typist.with_direction_marks(edit self, line: Str) -> Text {
  marks = "\u{200e}\u{200f}\u{61c}\u{202a}\u{202b}\u{202c}\u{2066}\u{2067}\u{2068}\u{2069}"
  var marked = ""
  for c in line.chars {
    if @rng.chance(0.01) {
      marked.push_char(marks.char_list()[@rng.below(marks.char_count())])
    }

    marked.push_char(c)
  }

  marked
}

fn Typist.word(edit self, text: Str) -> Text {
  if @rng.chance(0.2) { unicode.upper(text) } else { text }
}

fn Typist.designation(edit self, designation: Designation?) -> Text {
  named = designation else return "any"
  if named == :neutral and @rng.chance(0.3) { "pareve" } else { named.name }
}

fn Typist.length(edit self, minutes: Int) -> Text {
  if @rng.chance(0.5) { "{minutes}m" } else { "{minutes / 60}h{minutes % 60}m" }
}

fn Typist.moment(edit self, minute: Minute) -> Text {
  pattern = if @rng.chance(0.7) { "%Y-%m-%d %H:%M" } else { "%Y-%m-%d %-H:%M" }
  @local.format(pattern, Moment.from_seconds(60 * minute))
}
