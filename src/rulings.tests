fn challah_in(equipment: Designation) -> Contact {
  Contact { dish: 0, food: :neutral, equipment, kind: "oven" }
}

test "with no rules, nothing is allowed" (contact: Contact, earlier: Designation) {
  expect Rules {}.on_contact(contact) == :uncovered
  expect Rules {}.on_changeover(contact, earlier) == :uncovered
}

test "a rule covers only what it names" {
  scope = Scope { food: :neutral, equipment: :meat, kind: "oven", dish: 0 }
  rules = Rules { contacts: [ContactRule { allows: true, scope }] }
  challah = challah_in(:meat)
  expect rules.on_contact(challah) == :allowed
  expect rules.on_contact(challah_in(:dairy)) == :uncovered
  expect rules.on_contact(Contact { ..challah, food: :dairy }) == :uncovered
  expect rules.on_contact(Contact { ..challah, kind: "pot" }) == :uncovered
  expect rules.on_contact(Contact { ..challah, dish: 1 }) == :uncovered
}

test "a rule that forbids wins, in either order" {
  var contacts: List<ContactRule> = [
    ContactRule { allows: false, scope: Scope { equipment: :meat } },
    ContactRule { allows: true, scope: Scope { dish: 0 } },
  ]

  if each(false, true) { contacts.reverse() }
  expect Rules { contacts }.on_contact(challah_in(:meat)) == :forbidden
  expect Rules { contacts }.on_contact(challah_in(:dairy)) == :allowed
}

test "a changeover is ruled on by the earlier food, and the longest wait applies" {
  rules = Rules {
    changeovers: [
      ChangeoverRule { allows: true, scope: Scope {}, after: :meat, wait: 90 },
      ChangeoverRule { allows: true, scope: Scope { kind: "oven" }, after: none, wait: 30 },
      ChangeoverRule { allows: false, scope: Scope { equipment: :meat }, after: :dairy },
    ],
  }

  expect rules.on_changeover(challah_in(:meat), :meat) == :allowed
  expect rules.on_changeover(challah_in(:meat), :dairy) == :forbidden
  expect rules.changeover_wait(challah_in(:neutral), :meat) == 90
  expect rules.changeover_wait(challah_in(:neutral), :dairy) == 30
}

test "the longest supervision applies, but never outlasts the step" {
  rules = Rules {
    supervision: [
      SupervisionRule { scope: Scope { equipment: :meat }, first: none },
      SupervisionRule { scope: Scope { kind: "oven" }, first: 5 },
    ],
  }

  expect rules.supervised_minutes(challah_in(:meat), 40) == 40
  expect rules.supervised_minutes(challah_in(:dairy), 40) == 5
  expect rules.supervised_minutes(challah_in(:dairy), 3) == 3
  expect rules.supervised_minutes(Contact { ..challah_in(:dairy), kind: "pot" }, 40) == 0
}
