import ./samples { bake, dish, oven }

fn read(verb: Verb, text: Str) -> Rules {
  var rules = Rules {}
  dishes = [
    dish(:meat, 0, [bake(60)]),
    Dish { ..dish(:neutral, 0, [bake(60)]), name: "Eggs on toast for two" },
  ]
  add_rule(edit rules, verb, text, [oven(:meat, 1)], dishes)
  rules
}

test "a rule on what may touch what" {
  expect read(:forbid, "Dairy on meat") == Rules {
    contacts: [ContactRule { allows: false, scope: Scope { food: :dairy, equipment: :meat } }],
  }

  expect read(:allow, "any on neutral oven for EGGS on toast for two").contacts
    == [ContactRule { allows: true, scope: Scope { equipment: :neutral, kind: "oven", dish: 1 } }]
}

test "a rule on what may follow what" {
  scope = Scope { food: :dairy, equipment: :neutral }
  expect read(:allow, "dairy after meat on neutral: wait 24h")
    == Rules { changeovers: [ChangeoverRule { allows: true, scope, after: :meat, wait: 1440 }] }
  expect read(:forbid, "dairy after any on neutral").changeovers
    == [ChangeoverRule { allows: false, scope, after: none }]
}

test "a rule on supervision" {
  expect read(:supervise, "any on any oven: first 5m")
    == Rules { supervision: [SupervisionRule { scope: Scope { kind: "oven" }, first: 5 }] }
  expect read(:supervise, "meat on any").supervision
    == [SupervisionRule { scope: Scope { food: :meat }, first: none }]
}

test "a rule that could never apply is refused" {
  expect read(:forbid, "meat on dairy ovn") fails Mistake {
    message: "no equipment is of the kind \"ovn\"",
  }

  expect read(:forbid, "meat on dairy for Stew") fails Mistake {
    message: "there's no recipe named \"stew\"",
  }

  expect read(:forbid, "dairy on any for meat dish") fails Mistake {
    message: "meat dish is meat, not dairy",
  }

  expect read(:forbid, "meat after meat on any") fails _
}

test "nothing on a rule's line is ignored" {
  expect read(
    :allow,
    each("", "meat", "meat on", "meat on dairy: if cold", "meat on meat oven if cold"),
  ) fails _
  expect read(
    :allow,
    each("meat on meat: wait 5m", "any after any on any: wait 5m, covered"),
  ) fails _
  expect read(:forbid, "any after any on any: wait 5m") fails _
  expect read(:supervise, each("any after meat on any", "any on any: wait 5m")) fails _
}
