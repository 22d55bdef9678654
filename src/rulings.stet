// What the certifying authority's rules say about a case. Nothing here knows any law of its own:
// with no rules, every case is uncovered.

pub type Designation = meat | dairy | neutral

// A number of minutes. The limit, of nearly two years, only keeps sums of them in range.
pub type Minutes = Int where 0 <= it <= 1_000_000

// One dish on one kind of equipment. `dish` is the position of its recipe.
pub data Contact { dish: Size, food: Designation, equipment: Designation, kind: Text }

// The contacts that a rule is about. A field that's none matches anything.
pub data Scope {
  food: Designation? = none,
  equipment: Designation? = none,
  kind: Text? = none,
  dish: Size? = none,
}

// Allows or forbids a food on equipment.
pub data ContactRule { allows: Bool, scope: Scope }

// Allows or forbids a food on equipment that has held a food of another designation. The equipment
// has to be free of the earlier food for `wait`, as for cleaning.
pub data ChangeoverRule { allows: Bool, scope: Scope, after: Designation?, wait: Minutes = 0 }

// Calls for the supervisor during the first minutes of a step or a hold, or with none, all of it.
pub data SupervisionRule { scope: Scope, first: Minutes? }

pub data Rules {
  contacts: List<ContactRule> = [],
  changeovers: List<ChangeoverRule> = [],
  supervision: List<SupervisionRule> = [],
}

pub type Ruling = allowed | forbidden | uncovered

pub fn Scope.covers(self, contact: Contact) -> Bool {
  // Each thing that the rule names has to match, and nothing else matters.
  claim result
    == ((@food is none or @food == contact.food)
      and (@equipment is none or @equipment == contact.equipment)
      and (@kind is none or @kind == contact.kind)
      and (@dish is none or @dish == contact.dish))

  if @food is some(food) and food != contact.food { return false }
  if @equipment is some(equipment) and equipment != contact.equipment { return false }
  if @kind is some(kind) and kind != contact.kind { return false }
  if @dish is some(dish) and dish != contact.dish { return false }
  true
}

pub fn ChangeoverRule.covers(self, contact: Contact, earlier: Designation) -> Bool {
  // The scope is about the later food, and `after` about the earlier one.
  claim result == (@scope.covers(contact) and (@after is none or @after == earlier))

  if @after is some(after) and after != earlier { return false }
  @scope.covers(contact)
}

pub fn Rules.on_contact(self, contact: Contact) -> Ruling {
  claim (result == :forbidden)
    == any rule in @contacts { rule.scope.covers(contact) and not rule.allows }
  claim (result == :uncovered) == every rule in @contacts { not rule.scope.covers(contact) }

  if @contacts.any(rule => not rule.allows and rule.scope.covers(contact)) { return :forbidden }
  if @contacts.any(rule => rule.scope.covers(contact)) { :allowed } else { :uncovered }
}

// Forbids a dish all equipment but that of one designation.
pub fn Rules.keep_to_own(edit self, dish: Size, own: Designation) {
  claim identical(self, Rules { ..old self, contacts: @contacts })
  claim every contact: Contact {
    @on_contact(contact)
      == if contact.dish == dish and contact.equipment != own {
        :forbidden
      } else {
        (old self).on_contact(contact)
      }
  }

  for equipment in [Designation.meat, :dairy, :neutral] {
    if equipment != own {
      @contacts.push(ContactRule { allows: false, scope: Scope { dish, equipment } })
    }
  }
}

pub fn Rules.on_changeover(self, contact: Contact, earlier: Designation) -> Ruling {
  claim (result == :forbidden)
    == any rule in @changeovers { rule.covers(contact, earlier) and not rule.allows }
  claim (result == :uncovered) == every rule in @changeovers { not rule.covers(contact, earlier) }

  if @changeovers.any(rule => not rule.allows and rule.covers(contact, earlier)) {
    return :forbidden
  }

  if @changeovers.any(rule => rule.covers(contact, earlier)) { :allowed } else { :uncovered }
}

// Returns the longest wait that any rule asks for between the earlier food and this contact.
pub fn Rules.changeover_wait(self, contact: Contact, earlier: Designation) -> Minutes {
  claim every rule in @changeovers {
    if rule.covers(contact, earlier) { rule.wait <= result }
  }

  claim result == 0
    or any rule in @changeovers { rule.covers(contact, earlier) and rule.wait == result }

  var longest: Minutes = 0
  for rule in @changeovers {
    if rule.covers(contact, earlier) { longest = max(longest, rule.wait) }
  }

  longest
}

// Returns for how long the rules need the supervisor, from the start of a step or a hold of this
// length. Nobody enters a hold's length, so it can be more than `Minutes` allows.
pub fn Rules.supervised_minutes(self, contact: Contact, length: Size) -> Size {
  claim result <= length
  claim every rule in @supervision {
    if rule.scope.covers(contact) { result >= min(rule.first else length, length) }
  }

  claim if result > 0 {
    any rule in @supervision {
      rule.scope.covers(contact) and result <= (rule.first else length)
    }
  }

  var longest: Size = 0
  for rule in @supervision {
    if rule.scope.covers(contact) { longest = max(longest, min(rule.first else length, length)) }
  }

  longest
}
