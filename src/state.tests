// These tests break each rule in `State.rules` on purpose. The mutations never do, so nothing else
// would notice if a rule were weakened or removed.

// Bob is the farm's builder, Ann and Cy are relatives, and Wes is waiting. Eve builds the mill.
// Wes and Rex were once removed, and so have answers too.
fn sample_state() -> State {
  var sample = State {}
  for id in ["farm", "mill"] { set_budget(edit sample, id, 1000) }
  seat(edit sample, "farm", "bob", :builder)
  seat(edit sample, "farm", "ann", :relative)
  seat(edit sample, "farm", "cy", :relative)
  seat(edit sample, "farm", "wes", :waiting)
  seat(edit sample, "mill", "eve", :builder)
  for id in ["ann", "wes", "rex"] {
    sample.save_ballot("farm", id, [Answer { winner: 1, loser: 2 }])
  }

  sample
}

fn set_budget(edit db: State, id: Str, budget: Money) {
  db.houses.put(id, Private(id, House { name: "A house", budget, currency: :pounds }))
}

fn seat(edit db: State, house_id: Str, user_id: Str, standing: Standing) {
  db.seats.put((house_id, user_id), Seat { standing })
}

// Naming the rule matters, since another might refuse the change after this one was weakened.
fn broken_rule(user_id: Str, role: Int = 0, make_edit: fn(edit State)) -> Text? {
  before = sample_state()
  var after = copy before, tx = saved_state.fake_tx(user_id, Moment.epoch(), role)
  make_edit(edit after)
  saved_state.run_rules(before, after, edit tx)
  "{try tx.broken_rule}"
}

fn is_allowed(user_id: Str, role: Int = 0, make_edit: fn(edit State)) -> Bool {
  broken_rule(user_id, role, make_edit) is none
}

test "only staff can set someone else's name" {
  expect is_allowed("ann", db => db.names.put("ann", "Ann"))
  expect not is_allowed("bo", db => db.names.put("ann", "Ann"))
  expect is_allowed("bo", Role.staff.rank(), db => db.names.put("ann", "Ann"))
}

test "only the builder changes costs, jobs and the budget" {
  rule = "only the builder changes costs, jobs and the budget"
  expect is_allowed("bob", db => set_budget(edit db, "farm", 5))

  other = each("ann", "wes", "eve", "")
  expect broken_rule(other, Role.admin.rank(), db => set_budget(edit db, "farm", 5)) == rule
  expect broken_rule(other, db => db.houses.remove("farm")) == rule
  expect broken_rule(other, db => set_budget(edit db, "barn", 5)) == rule
}

test "a house keeps the one builder who started it" {
  rule = "a house keeps the one builder who started it"
  expect is_allowed("ann", db => {
    set_budget(edit db, "barn", 5)
    seat(edit db, "barn", "ann", :builder)
  })

  expect broken_rule(each("ann", "bob"), db => seat(edit db, "farm", "ann", :builder)) == rule
  expect broken_rule("bob", db => seat(edit db, "barn", "ann", :builder)) == rule
  expect broken_rule("bob", db => seat(edit db, "farm", "bob", :relative)) == rule
  expect broken_rule("bob", db => db.seats.remove(("farm", "bob"))) == rule
}

test "only the builder lets people in, or removes them" {
  expect is_allowed("di", db => seat(edit db, "farm", "di", :waiting))
  expect is_allowed("bob", db => seat(edit db, "farm", "wes", :relative))
  expect is_allowed("ann", db => db.seats.remove(("farm", "ann")))

  other = each("ann", "wes", "eve")
  expect not is_allowed(other, db => seat(edit db, "farm", "wes", :relative))
  expect not is_allowed(other, db => db.seats.remove(("farm", "cy")))
}

test "relatives can change only their own answers" {
  expect is_allowed("ann", db => db.save_ballot("farm", "ann", []))
  expect is_allowed("ann", db => db.ballots.remove(("farm", "ann")))
  for other in ["cy", "bob", "wes", "eve", ""] {
    expect not is_allowed(other, db => db.save_ballot("farm", "ann", []))
    expect not is_allowed(other, db => db.ballots.remove(("farm", "ann")))
  }

  for outsider in ["bob", "wes", "eve"] {
    expect not is_allowed(outsider, db => db.save_ballot("farm", outsider, []))
  }
}

test "the answers of someone who is outside a house are kept for their return" {
  outsider = each("wes", "rex")
  expect broken_rule(each(outsider, "bob"), db => db.ballots.remove(("farm", outsider)))
    == "relatives can change only their own answers"
}

test "a deleted house leaves no people or answers behind" {
  (removes_people, removes_answers) = (each(true, false), each(true, false))
  is_deleted = is_allowed("bob", db => {
    db.houses.remove("farm")
    if removes_answers {
      for key in db.ballots.all().under("farm").keys() { db.ballots.remove(key) }
    }

    if removes_people {
      for key in db.seats.all().under("farm").keys() { db.seats.remove(key) }
    }
  })

  expect is_deleted == (removes_people and removes_answers)
}

test "nobody joins a house that doesn't exist" {
  standing: Standing = each(:builder, :waiting)
  expect broken_rule("di", db => seat(edit db, "barn", "di", standing))
    == "nobody joins a house that doesn't exist"
}

test "a private row belongs to the house in its key" {
  house = House { name: "A house", budget: 5, currency: :pounds }
  ballot: Ballot = []
  expect broken_rule("bob", db => db.houses.put("farm", Private("mill", house)))
    == "a house's private row belongs to that house"
  expect broken_rule("ann", db => db.ballots.put(("farm", "ann"), Private("mill", ballot)))
    == "relatives can change only their own answers"
}
