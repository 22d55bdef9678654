// Finds what to ask the supervisor when the rules don't cover a case that the cooking needs.
//
// To see which cases matter, this plans as if he had said yes. Those plans never leave this module.
import ./event { Event }
import ./planner
import ./rulings { ChangeoverRule, Contact, ContactRule, Designation, Scope }
import ./schedule { Task }

// May this food go on this equipment? With `after`, may it follow that food there?
pub data Question { food: Designation, after: Designation?, equipment: Designation, kind: Text }

// Returns questions such that the event has a schedule if he allows them all. Each is one that the
// search couldn't do without. Returns none if no answers would help.
pub fn worth_asking(event: Event) -> List<Question>? {
  // Once he has allowed them all, running the program again gives a schedule.
  claim if result is some(asked) { would_fit(event, asked) }

  candidates = uncovered(event)
  if candidates.is_empty() { return none }
  boldest_first = candidates.sorted_by(question => -question.boldness())
  var relied_on = try needed_with(event, candidates), kept = copy candidates
  for question in boldest_first {
    others = kept.filter(other => other != question)
    if relied_on.has(question) { relied_on = needed_with(event, others) else continue }
    kept = others
  }

  if would_fit(event, kept) { return kept }

  // The search can miss a plan once it has fewer answers, even ones that the plan didn't rely on.
  // That's rare, so only then is it run again for every question that's dropped.
  kept = candidates
  for question in boldest_first {
    others = kept.filter(other => other != question)
    if would_fit(event, others) { kept = others }
  }

  kept
}

// Whether the search would find a schedule if he allowed each of these.
pub fn would_fit(event: Event, questions: [Question]) -> Bool {
  planner.search(assuming(event, questions)) is :found(_)
}

// Returns the questions about steps that have no allowed equipment at all.
pub fn unavoidable(event: Event) -> List<Question> {
  var questions = List<Question>()
  for dish in event.ordered_dishes() {
    contacts = event.stations_for(dish).map(station => event.contact(dish, station))
    for contact in contacts {
      if contacts.any(
        other => other.kind == contact.kind and event.rules.on_contact(other) == :allowed
      ) {
        continue
      }

      if ask(event, contact, none) is some(question) { questions.push_unique(question) }
    }
  }

  questions
}

// Returns the event as it would be if he allowed each of these. What's forbidden stays forbidden.
pub fn assuming(take event: Event, questions: [Question]) -> Event {
  for question in questions {
    scope = Scope { food: question.food, equipment: question.equipment, kind: question.kind }
    if question.after is some(after) {
      event.rules.changeovers.push(ChangeoverRule { allows: true, scope, after })
    } else {
      event.rules.contacts.push(ContactRule { allows: true, scope })
    }
  }

  event
}

// Returns the ordered dishes that could raise this question.
pub fn Question.dishes(self, event: Event) -> List<Size> {
  event.ordered_dishes().filter(dish => {
    event.stations_for(dish)
      .any(station => ask(event, event.contact(dish, station), @after) == self)
  })
}

// The question in the words of a rule, as in "neutral after meat on meat oven".
pub fn Question.rule_text(self) -> Text {
  after = @after.map(food => " after {food}") else ""
  "{@food}{after} on {@equipment} {@kind}"
}

// The boldest questions are dropped first, so he isn't asked about meat in a dairy oven when
// vegetables in a meat oven would do.
fn Question.boldness(self) -> Int {
  involved = [@food, @equipment, @after else @food]
  if involved.has(:meat) and involved.has(:dairy) { return 2 }
  if @food != :neutral and @equipment == :neutral { 1 } else { 0 }
}

// Returns the question that a contact raises, or a changeover to it, if the rules don't settle it.
fn ask(event: Event, contact: Contact, after: Designation?) -> Question? {
  if after == contact.food { return none }
  ruling = if after is some(earlier) {
    event.rules.on_changeover(contact, earlier)
  } else {
    event.rules.on_contact(contact)
  }

  if ruling != :uncovered { return none }
  Question { food: contact.food, after, equipment: contact.equipment, kind: contact.kind }
}

// Returns every uncovered case that this menu could run into.
fn uncovered(event: Event) -> List<Question> {
  var questions = List<Question>()
  for dish in event.ordered_dishes() {
    for station in event.stations_for(dish) {
      contact = event.contact(dish, station)
      if event.rules.on_contact(contact) == :forbidden { continue }
      if ask(event, contact, none) is some(question) { questions.push_unique(question) }
      for earlier in Designation.all {
        if ask(event, contact, earlier) is some(question) { questions.push_unique(question) }
      }
    }
  }

  questions
}

// Plans as if the questions were allowed, and returns the ones that the plan relies on.
fn needed_with(event: Event, questions: [Question]) -> List<Question>? {
  :found(plan) = planner.search(assuming(event, questions)) else return none
  raised_by(event, plan.tasks)
}

fn raised_by(event: Event, tasks: [Task]) -> List<Question> {
  var questions = List<Question>(), held = List.filled(event.stations.size, List<Designation>())
  for task in tasks.sorted_by(task => task.start) {
    contact = event.contact(task.dish, task.station)
    if ask(event, contact, none) is some(question) { questions.push_unique(question) }
    for earlier in held[task.station] {
      if ask(event, contact, earlier) is some(question) { questions.push_unique(question) }
    }

    held[task.station].push_unique(contact.food)
  }

  questions
}
