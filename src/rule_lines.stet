// Reads the authority's rules, whose lines have this form:
//
//     allow|forbid|supervise FOOD [after FOOD] on DESIGNATION [KIND] [for RECIPE] [: DETAIL]
import unicode
import ./event { Dish, Station }
import ./rulings {
  ChangeoverRule, ContactRule, Designation, Minutes, Rules, Scope, SupervisionRule,
}
import ./values { Mistake, expected }

pub type Verb = allow | forbid | supervise

// Adds the rule that follows the verb on a line. A kind or a recipe that it names has to exist,
// since a misspelled one would quietly forbid nothing.
pub fn add_rule(edit rules: Rules, verb: Verb, text: Str, stations: [Station], dishes: [Dish]) {
  // A line adds one rule of its own sort or is refused, and leaves the earlier rules alone.
  claim if succeeds { adds_one_rule(old rules, rules, verb) } else { identical(rules, old rules) }

  line = values.described(text)
  (subject, recipe) = unicode.lower(line.name).cut_text(" for ")
  (foods, some(place)) = subject.cut_text(" on ")
    else fail expected("a food and equipment, as in \"{verb} neutral on meat\"", line.name)
  (food, after) = foods.cut_text(" after ")
  (equipment, kind) = place.cut(' ')

  var scope = Scope { food: designation_or_any(food), equipment: designation_or_any(equipment) }
  if kind is some(word) {
    if not stations.any(station => station.kind == word) {
      fail Mistake { message: "no equipment is of the kind \"{word}\"" }
    }

    scope.kind = word
  }

  if recipe is some(name) {
    dish = find_dish(dishes, name)
    if scope.food is some(named) and named != dishes[dish].food {
      fail Mistake { message: "{dishes[dish].name} is {dishes[dish].food}, not {named}" }
    }

    scope.dish = dish
  }

  earlier_food = after else return add_contact_rule(edit rules, verb, scope, line.details)
  if verb == :supervise {
    fail Mistake { message: "\"after\" only goes with allow or forbid" }
  }

  earlier = designation_or_any(earlier_food)
  if earlier is not none and earlier == scope.food {
    fail Mistake { message: "\"after\" is for foods of two different designations" }
  }

  if verb == :forbid { refuse_details(line.details) }
  wait = length_detail(line.details, "wait") else 0
  rules.changeovers.push(ChangeoverRule { allows: verb == :allow, scope, after: earlier, wait })
}

spec fn adds_one_rule(before: Rules, after: Rules, verb: Verb) -> Bool {
  same_contacts = after.contacts == before.contacts
  same_changeovers = after.changeovers == before.changeovers
  if verb == :supervise {
    added = after.supervision.last() else return false
    return after.supervision == before.supervision + [added] and same_contacts and same_changeovers
  }

  if after.supervision != before.supervision { return false }
  if same_changeovers {
    added = after.contacts.last() else return false
    after.contacts == before.contacts + [added] and added.allows == (verb == :allow)
  } else {
    added = after.changeovers.last() else return false
    after.changeovers == before.changeovers + [added]
      and added.allows == (verb == :allow)
      and same_contacts
  }
}

pub fn find_dish(dishes: [Dish], name: Str) -> Size {
  key = unicode.name_key(name)
  dishes.find_where(dish => unicode.name_key(dish.name) == key)
    else fail Mistake { message: "there's no recipe named \"{name}\"" }
}

fn add_contact_rule(edit rules: Rules, verb: Verb, scope: Scope, details: [Text]) {
  if verb == :supervise {
    rules.supervision.push(SupervisionRule { scope, first: length_detail(details, "first") })
  } else {
    refuse_details(details)
    rules.contacts.push(ContactRule { allows: verb == :allow, scope })
  }
}

fn designation_or_any(word: Str) -> Designation? {
  if word == "any" { none } else { values.designation(word) }
}

// Reads a rule's one detail, such as "wait 30m", if it has one.
fn length_detail(details: [Text], word: Str) -> Minutes? {
  detail = try details.first()
  refuse_details(details[1..])
  length =
    detail.strip_prefix("{word} ") else fail expected("a detail such as \"{word} 10m\"", detail)
  values.some_minutes(length)
}

fn refuse_details(details: [Text]) {
  if details.first() is some(detail) { fail expected("the end of the line", detail) }
}
