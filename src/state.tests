// These tests break each rule in `State.rules` on purpose. The mutations never do, so nothing else
// would notice if a rule were weakened or removed. The same works for a rule that you add.

// Ann coordinates Alto, and Bo coordinates Boca. Nothing refers to Cruz.
fn sample() -> State {
  var db = State {}
  for id in ["alto", "boca", "cruz"] { db.villages.put(id, Village { name: id, households: 10 }) }
  db.coordinators.put("ann", "alto")
  db.coordinators.put("bo", "boca")
  db
}

// Returns whether the rules let `user_id` make this edit to the sample.
fn is_allowed(user_id: Str, make_edit: fn(edit State)) -> Bool {
  before = sample()
  role = if user_id == "priest" { Role.priest } else { Role.member }
  var after = copy before, tx = saved_state.fake_tx(user_id, Moment.epoch(), role.rank())
  make_edit(edit after)
  saved_state.run_rules(before, after, edit tx)
  tx.broken_rule is none  // It's an Error, whose text() is the rule's message, or else its name.
}

test "only a priest sets someone else's name" {
  expect is_allowed(each("ann", "priest"), db => db.names.put("ann", "Ann"))
  expect not is_allowed("bo", db => db.names.put("ann", "Ann"))
}

test "only a priest changes a village" {
  smaller = Village { name: "Alto", households: 1 }
  expect is_allowed("priest", db => db.villages.put("alto", smaller))
  expect not is_allowed("ann", db => db.villages.put("alto", smaller))
}

test "only a priest says who coordinates a village, which has to exist" {
  expect is_allowed("priest", db => db.coordinators.put("ann", "boca"))
  expect not is_allowed("ann", db => db.coordinators.put("ann", "boca"))
  expect not is_allowed("priest", db => db.coordinators.put("ann", "nowhere"))
}

test "a village that's in use isn't removed" {
  expect is_allowed("priest", db => db.villages.remove("cruz"))
  expect not is_allowed("priest", db => db.villages.remove("alto"))
}
