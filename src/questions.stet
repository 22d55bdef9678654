// Finds what to ask the supervisor when the rules don't cover a case that the cooking needs.
//
// To see which cases matter, this plans as if he had said yes. Those plans never leave this module.
import ./event { Dish, Event, Station }
import ./planner
import ./rulings { ChangeoverRule, Contact, ContactRule, Designation, Ruling, Scope }
import ./schedule { Stay }

// May this food go on this equipment? With `after`, may it follow that food there?
pub data Question { food: Designation, after: Designation?, equipment: Designation, kind: Text }

// Whether this menu could run into the question's case, and the rules don't cover it.
pub spec fn is_open(event: Event, question: Question) -> Bool {
  any dish in 0..event.dishes.size {
    event.dishes[dish].portions > 0 and raises(event, dish, question)
  }
}

// Whether the question is open, and about a step or a hold that has no allowed equipment at all.
pub spec fn is_unavoidable(event: Event, question: Question) -> Bool {
  any dish in 0..event.dishes.size {
    event.dishes[dish].portions > 0 and hangs_on(event, dish, question)
  }
}

spec fn raises(event: Event, dish: Size, question: Question) -> Bool {
  opaque
  dish < event.dishes.size and any station in 0..event.stations.size {
    could_use(event.dishes[dish], event.stations[station])
      and is_open_for(event, event.contact(dish, station), question)
  }
}

spec fn hangs_on(event: Event, dish: Size, question: Question) -> Bool {
  question.after is none
    and raises(event, dish, question)
    and names_last_resort(event, dish, question)
}

spec fn names_last_resort(event: Event, dish: Size, question: Question) -> Bool {
  opaque
  any station in 0..event.stations.size {
    is_last_resort(event, dish, station)
      and event.stations[station].kind == question.kind
      and event.stations[station].designation == question.equipment
  }
}

spec fn could_use(dish: Dish, station: Station) -> Bool {
  opaque
  cooks_in(dish, station) or waits_in(dish, station)
}

spec fn cooks_in(dish: Dish, station: Station) -> Bool {
  any step in dish.steps { step.kind == station.kind }
}

spec fn waits_in(dish: Dish, station: Station) -> Bool {
  any step in dish.steps { station.can_hold_after(step) }
}

// Whether the question is about this contact, and no rule answers it or forbids the contact.
spec fn is_open_for(event: Event, contact: Contact, question: Question) -> Bool {
  is_about = question.food == contact.food
    and question.equipment == contact.equipment
    and question.kind == contact.kind
  earlier = question.after else return is_about and event.rules.on_contact(contact) == :uncovered
  is_about
    and earlier != contact.food
    and event.rules.on_contact(contact) != :forbidden
    and event.rules.on_changeover(contact, earlier) == :uncovered
}

// Whether the station could serve a step or a hold for which the rules allow nothing.
spec fn is_last_resort(event: Event, dish: Size, station: Size) -> Bool {
  opaque
  if dish >= event.dishes.size or station >= event.stations.size { return false }
  equipment = event.stations[station]
  (cooks_in(event.dishes[dish], equipment) and has_nowhere(event, dish, equipment.kind, false))
    or (waits_in(event.dishes[dish], equipment) and has_nowhere(event, dish, equipment.kind, true))
}

spec fn has_nowhere(event: Event, dish: Size, kind: Text, must_be_shared: Bool) -> Bool {
  opaque
  dish < event.dishes.size and every station in 0..event.stations.size {
    if event.stations[station].kind == kind
        and (event.stations[station].is_shared or not must_be_shared) {
      event.rules.on_contact(event.contact(dish, station)) != :allowed
    }
  }
}

// Returns questions such that the event has a schedule if he allows them all. Each is one that the
// search couldn't do without. Returns none if no answers would help.
pub fn worth_asking(event: Event) -> List<Question>? {
  // Once he has allowed them all, running the program again gives a schedule.
  claim if result is some(asked) { would_fit(event, asked) }
  claim if result is some(asked) {
    every question in asked { is_open(event, question) }
  }

  // It only gives up if there's nothing to ask, or a yes to everything wouldn't help.
  claim if result is none {
    uncovered(event).is_empty() or not would_fit(event, uncovered(event))
  }

  candidates = uncovered(event)
  if candidates.is_empty() { return none }
  boldest_first = candidates.sorted_by(question => -question.boldness())
  var relied_on = try needed_with(event, candidates), kept = copy candidates
  for question in boldest_first {
    others = kept.filter(other => other != question)
    if relied_on.has(question) { relied_on = needed_with(event, others) else continue }
    kept = others
  }

  if would_fit(event, kept) { return kept }

  // The search can miss a plan once it has fewer answers, even ones that the plan didn't rely on.
  // That's rare, so only then is it run again for every question that's dropped.
  kept = candidates
  for question in boldest_first {
    others = kept.filter(other => other != question)
    if would_fit(event, others) { kept = others }
  }

  kept
}

// Whether the search would find a schedule if he allowed each of these.
pub fn would_fit(event: Event, questions: [Question]) -> Bool {
  planner.search(assuming(event, questions)) is :found(_)
}

// Returns the questions about steps and holds that have no allowed equipment at all.
pub fn unavoidable(event: Event) -> List<Question> {
  claim every question: Question { result.has(question) == is_unavoidable(event, question) }

  var questions = List<Question>()
  for dish, recipe in event.dishes {
    if recipe.portions > 0 { add_new(edit questions, unavoidable_for(event, dish)) }
  }

  questions
}

fn unavoidable_for(event: Event, dish: Size) -> List<Question> {
  proved require dish < event.dishes.size
  claim every question: Question { result.has(question) == hangs_on(event, dish, question) }

  raised = uncovered_for(event, dish)
  var questions = List<Question>()
  for at, question in raised {
    invariant every other: Question {
      questions.has(other) == (raised[..at].has(other) and hangs_on(event, dish, other))
    }

    if question.after is none and is_about_last_resort(event, dish, question) {
      questions.push(question)
    }
  }

  questions
}

fn is_about_last_resort(event: Event, dish: Size, question: Question) -> Bool {
  proved require dish < event.dishes.size
  claim result == names_last_resort(event, dish, question)

  any station, equipment in event.stations {
    equipment.kind == question.kind
      and equipment.designation == question.equipment
      and has_no_other(event, dish, station)
  }
}

fn has_no_other(event: Event, dish: Size, station: Size) -> Bool {
  proved require dish < event.dishes.size and station < event.stations.size
  claim result == is_last_resort(event, dish, station)

  kind = event.stations[station].kind
  (event.stations_for(dish).has(station)
      and not has_allowed(event, dish, kind, must_be_shared: false))
    or (event.holders_for(dish).has(station)
      and not has_allowed(event, dish, kind, must_be_shared: true))
}

fn has_allowed(event: Event, dish: Size, kind: Text, must_be_shared: Bool) -> Bool {
  proved require dish < event.dishes.size
  claim result == not has_nowhere(event, dish, kind, must_be_shared)

  any station, equipment in event.stations {
    equipment.kind == kind
      and (equipment.is_shared or not must_be_shared)
      and event.allows(dish, station)
  }
}

// Returns the event as it would be if he allowed each of these. What's forbidden stays forbidden.
pub fn assuming(take event: Event, questions: [Question]) -> Event {
  claim if questions.is_empty() { identical(result, old event) }
  claim identical(result, Event { ..old event, rules: result.rules })
  claim result.rules.supervision == (old event).rules.supervision
  claim every rule in (old event).rules.contacts { result.rules.contacts.has(rule) }
  claim every rule in (old event).rules.changeovers { result.rules.changeovers.has(rule) }

  // A yes allows the case that was asked about if no rule covered it, and changes no other ruling.
  claim every contact: Contact {
    result.rules.on_contact(contact)
      == after_yes((old event).rules.on_contact(contact), questions, contact, none)
  }

  claim every contact: Contact {
    every earlier: Designation {
      result.rules.on_changeover(contact, earlier)
        == after_yes((old event).rules.on_changeover(contact, earlier), questions, contact, earlier)
    }
  }

  for at, question in questions {
    invariant every contact: Contact {
      event.rules.on_contact(contact)
        == after_yes((old event).rules.on_contact(contact), questions[..at], contact, none)
    }

    invariant every contact: Contact {
      every earlier: Designation {
        event.rules.on_changeover(contact, earlier) == after_yes(
          (old event).rules.on_changeover(contact, earlier),
          questions[..at],
          contact,
          earlier,
        )
      }
    }

    scope = Scope { food: question.food, equipment: question.equipment, kind: question.kind }
    if question.after is some(after) {
      event.rules.changeovers.push(ChangeoverRule { allows: true, scope, after })
    } else {
      event.rules.contacts.push(ContactRule { allows: true, scope })
    }
  }

  event
}

spec fn after_yes(
  before: Ruling,
  asked: [Question],
  contact: Contact,
  after: Designation?,
) -> Ruling {
  Contact { food, equipment, kind, .. } = contact
  is_asked = asked.has(Question { food, after, equipment, kind })
  if before == :uncovered and is_asked { :allowed } else { before }
}

// Returns the ordered dishes that could raise this question.
pub fn Question.dishes(self, event: Event) -> List<Size> {
  claim every dish: Size {
    result.has(dish) == (raises(event, dish, self) and event.dishes[dish].portions > 0)
  }

  event.ordered_dishes().filter(dish => uncovered_for(event, dish).has(self))
}

// The question in the words of a rule, as in "neutral after meat on meat oven".
pub fn Question.rule_text(self) -> Text {
  after = @after.map(food => " after {food}") else ""
  "{@food}{after} on {@equipment} {@kind}"
}

// The words of the rules that a no adds. One that forbids always wins, so if the rules allow some
// recipe by name, these name the dishes that he was asked about.
pub fn Question.rule_texts_for_no(self, event: Event) -> List<Text> {
  allows_some = any dish, recipe in event.dishes {
    contact = Contact { dish, food: recipe.food, equipment: @equipment, kind: @kind }
    recipe.food == @food and ruling_on(event, contact, @after) == :allowed
  }

  if not allows_some { return [@rule_text()] }
  @dishes(event).map(dish => "{@rule_text()} for {event.dishes[dish].name}")
}

// The boldest questions are dropped first, so he isn't asked about meat in a dairy oven when
// vegetables in a meat oven would do.
fn Question.boldness(self) -> Int {
  involved = [@food, @equipment, @after else @food]
  if involved.has(:meat) and involved.has(:dairy) { return 2 }
  if @food != :neutral and @equipment == :neutral { 1 } else { 0 }
}

// Returns the question that a contact raises, or a changeover to it, if the rules don't settle it.
fn ask(event: Event, contact: Contact, after: Designation?) -> Question? {
  if after == contact.food or ruling_on(event, contact, after) != :uncovered { return none }
  Question { food: contact.food, after, equipment: contact.equipment, kind: contact.kind }
}

fn ruling_on(event: Event, contact: Contact, after: Designation?) -> Ruling {
  earlier = after else return event.rules.on_contact(contact)
  event.rules.on_changeover(contact, earlier)
}

// Returns every uncovered case that this menu could run into.
pub fn uncovered(event: Event) -> List<Question> {
  claim every question: Question { result.has(question) == is_open(event, question) }

  var questions = List<Question>()
  for dish, recipe in event.dishes {
    if recipe.portions > 0 { add_new(edit questions, uncovered_for(event, dish)) }
  }

  questions
}

fn uncovered_for(event: Event, dish: Size) -> List<Question> {
  proved require dish < event.dishes.size
  claim every question: Question { result.has(question) == raises(event, dish, question) }

  usable_by(event, dish).flat_map(station => uncovered_at(event, event.contact(dish, station)))
}

fn usable_by(event: Event, dish: Size) -> List<Size> {
  proved require dish < event.dishes.size
  claim every station: Size {
    result.has(station)
      == (station < event.stations.size and could_use(event.dishes[dish], event.stations[station]))
  }

  event.stations_for(dish) + event.holders_for(dish)
}

fn uncovered_at(event: Event, contact: Contact) -> List<Question> {
  claim every question: Question {
    result.has(question) == is_open_for(event, contact, question)
  }

  if event.rules.on_contact(contact) == :forbidden { return [] }
  earlier: List<Designation?> = [none, :meat, :dairy, :neutral]
  earlier.filter_map(after => ask(event, contact, after))
}

fn add_new(edit questions: List<Question>, more: [Question]) {
  claim every question: Question {
    questions.has(question) == ((old questions).has(question) or more.has(question))
  }

  for question in more { questions.push_unique(question) }
}

// Plans as if the questions were allowed, and returns the ones that the plan relies on.
fn needed_with(event: Event, questions: [Question]) -> List<Question>? {
  :found(plan) = planner.search(assuming(event, questions)) else return none
  raised_by(event, plan.stays)
}

fn raised_by(event: Event, stays: [Stay]) -> List<Question> {
  var questions = List<Question>(), held = List.filled(event.stations.size, List<Designation>())
  for stay in stays.sorted_by(stay => stay.start) {
    contact = event.contact(stay.dish, stay.station)
    if ask(event, contact, none) is some(question) { questions.push_unique(question) }
    for earlier in held[stay.station] {
      if ask(event, contact, earlier) is some(question) { questions.push_unique(question) }
    }

    held[stay.station].push_unique(contact.food)
  }

  questions
}
