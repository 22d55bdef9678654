// Says what to do next when there's no schedule to print.
import printf
import ./event { Event }
import ./questions { Question }

pub fn for_supervisor(event: Event, asked: [Question]) -> Text {
  "NO SCHEDULE UNTIL THE SUPERVISOR RULES\n"
    + "The rules don't cover the cases below. The cooking fits if he allows them all.\n"
    + question_list(event, asked)
}

fn question_list(event: Event, asked: [Question]) -> Text {
  var text = ""
  for at, question in asked {
    place = "a {question.equipment} {question.kind}"
    case = if question.after is some(earlier) { "{place} after {earlier} food" } else { place }
    text += "\n{at + 1}. May {question.food} food use {case}?\n"
    text += "   It concerns {names(event, question.dishes(event))}.\n"
    text += "   If so, add this line:   allow {question.rule_text()}\n"
    text += "   If not, add this line:  forbid {question.rule_text()}\n"
  }

  text.lines().map(line => printf.replace_control_chars(line) + "\n").join("")
}

fn names(event: Event, dishes: [Size]) -> Text {
  dishes.map(dish => event.dishes[dish].name).join(", ")
}
