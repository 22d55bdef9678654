// Says what to do next when there's no schedule to print.
import printf
import ./clock
import ./event { Event }
import ./obstacles { Obstacle }
import ./planner
import ./questions { Question }

// `awaits_ruling` is true if the supervisor's answers are all that's missing.
pub data Refusal { awaits_ruling: Bool, text: Text }

// `asked` is what goes to the supervisor. `stuck` has the dishes that wouldn't fit even if he
// allowed all of that, and is none if they all would.
data Referral { asked: List<Question>, stuck: List<Size>? }

fn refer(event: Event, stuck: [Size]) -> Referral {
  // He's only asked about cases that this menu could run into, and that no rule answers.
  claim every question in result.asked { questions.is_open(event, question) }

  // If the schedule awaits his ruling, there's something to ask, and a yes gives a schedule.
  claim if result.stuck is none { questions.would_fit(event, result.asked) }
  claim if result.stuck is none and planner.search(event) is :stuck(_) {
    not result.asked.is_empty()
  }

  // If something else is in the way too, he's still asked about each step or hold that has no
  // equipment.
  claim if result.stuck is not none {
    every question: Question {
      result.asked.has(question) == questions.is_unavoidable(event, question)
    }
  }

  // A schedule that a yes to every open case would give is never reported as impossible.
  claim if result.stuck is not none {
    questions.uncovered(event).is_empty()
      or not questions.would_fit(event, questions.uncovered(event))
  }

  if questions.worth_asking(event) is some(asked) { return Referral { asked, stuck: none } }

  // Look past the questions that have to be asked anyway, to what else is wrong.
  asked = questions.unavoidable(event)
  if asked.is_empty() { return Referral { asked, stuck: copy stuck } }
  match planner.search(questions.assuming(event, asked)) {
    :found(_) => Referral { asked, stuck: none }
    :stuck(dishes) => Referral { asked, stuck: dishes }
  }
}

// `stuck` has the dishes that the search failed to place.
pub fn explain(event: Event, stuck: [Size]) -> Refusal {
  referral = refer(event, stuck)
  asked = referral.asked
  still_stuck = referral.stuck else return for_supervisor(event, asked)
  hoped = questions.assuming(event, asked)
  var text = "NO SCHEDULE FOUND\n"
  for obstacle in obstacles.find(event, hoped, still_stuck) {
    text += "- {describe(event, obstacle)}\n"
  }

  if obstacles.would_fit_with_supervisor(hoped) {
    text += "- It would fit if the supervisor could be there at other hours too.\n"
  }

  if obstacles.would_fit_without_holds(event, hoped) {
    text += "- It would fit if no food had to be held.\n"
  }

  if not asked.is_empty() {
    text += "\nThe supervisor also has to rule on these cases, which the rules don't cover.\n"
    text += question_list(event, asked)
  }

  Refusal { awaits_ruling: false, text: safe_to_print(text + not_shared(event)) }
}

fn for_supervisor(event: Event, asked: [Question]) -> Refusal {
  wait = if asked.any(question => question.after is not none) { ", with no wait" } else { "" }
  text = "NO SCHEDULE UNTIL THE SUPERVISOR RULES\n"
    + "The rules don't cover the cases below. The cooking fits if he allows them all{wait}.\n"
    + question_list(event, asked)
  Refusal { awaits_ruling: true, text: safe_to_print(text + not_shared(event)) }
}

fn not_shared(event: Event) -> Text {
  lines = obstacles.unmarked_holders(event).map(station => {
    "{event.stations[station].name} isn't marked shared, so it can't hold food.\n"
  })

  if lines.is_empty() { "" } else { "\n" + lines.join("") }
}

fn describe(event: Event, obstacle: Obstacle) -> Text {
  match obstacle {
    :forbidden(dish, step) => {
      "{step_name(event, dish, step)}: the rules forbid every {event.dishes[dish].steps[step].kind}."
    }
    :no_holder(dish, step) => {
      wanted = event.dishes[dish].steps[step]
      hold = wanted.hold else panic("only a step with a hold is blamed for it")
      shared = if obstacles.forbids_every(event, dish, hold.kind) { "" } else { "shared " }
      "{event.dishes[dish].name}: hold after {wanted.name}: the rules forbid every {shared}{hold.kind}."
    }
    :kitchen_closed(dish, step) => {
      "{step_name(event, dish, step)} doesn't fit in the kitchen's hours before the cutoff and serving time."
    }
    :supervisor_away(dish, step) => {
      "{step_name(event, dish, step)} needs the supervisor, and doesn't fit in his hours."
    }
    :both_sides(dish) => {
      "{event.dishes[dish].name} is neutral, and would touch both meat and dairy equipment. "
        + "That's never planned, so take it to the supervisor."
    }
    :too_much(dish, 0) => {
      "{event.dishes[dish].name}: its steps don't fit one after another, in the hours and the waits that are given."
    }
    :too_much(dish, placed) => {
      "{event.dishes[dish].name}: only {placed} of its {event.dishes[dish].trays()} trays could be placed, "
        + "even with the kitchen to itself."
    }
    :crowded(dishes) => {
      "Each dish fits alone, but no way was found to fit them all. "
        + "Room ran out most often for {names(event, dishes.first_items(3))}."
    }
    :maybe_others => "Other dishes may not fit either."
  }
}

fn step_name(event: Event, dish: Size, step: Size) -> Text {
  wanted = event.dishes[dish].steps[step]
  "{event.dishes[dish].name}: {wanted.name} ({clock.length(wanted.length)})"
}

fn question_list(event: Event, asked: [Question]) -> Text {
  var text = ""
  for at, question in asked {
    place = "a {question.equipment} {question.kind}"
    after = question.after.map(earlier => " after {earlier} food, and how soon") else ""
    text += "\n{at + 1}. May {question.food} food use {place}{after}?\n"
    text += "   It concerns {names(event, question.dishes(event))}.\n"
    if question.after is none {
      text += "   If so, add this line:   allow {question.rule_text()}\n"
    } else {
      text += "   If at once, add this:   allow {question.rule_text()}\n"
      text += "   If after a wait, add:   allow {question.rule_text()}: wait LENGTH\n"
    }

    for line, rule in question.rule_texts_for_no(event) {
      lead = if line == 0 { "If not, add this line:" } else { "and this one:" }
      text += "   {lead.pad_start(22)}  forbid {rule}\n"
    }
  }

  text
}

fn safe_to_print(text: Str) -> Text {
  text.lines().map(line => printf.replace_control_chars(line) + "\n").join("")
}

fn names(event: Event, dishes: [Size]) -> Text {
  dishes.map(dish => event.dishes[dish].name).join(", ")
}
