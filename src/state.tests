// These tests break each rule in `State.rules` and `State.invariants` on purpose. The mutations
// never do, so nothing else would notice if a rule were weakened or removed.
import ./parish { both_ways_plan, down, lent_plan, up }
import ./round { Status }

// Ann coordinates Alto, and Bo coordinates Boca. The rounds stop at both, and at Cruz. Delta has a
// coordinator and no round, Eden has only a canceled round, and Spare has neither.
fn sample() -> State {
  var db = State {}
  for id in ["alto", "boca", "cruz", "delta", "eden", "spare"] {
    db.villages.put(id, Village { name: id, households: 10 })
  }

  db.coordinators.put("ann", "alto")
  db.coordinators.put("bo", "boca")
  db.coordinators.put("di", "delta")
  db.rounds.put("lent", Round { plan: lent_plan() })
  db.rounds.put("under way", having_received("alto", 20))
  db.rounds.put("over", Round { ..having_received("alto", 20), status: :finished })
  db.rounds.put("over, with no fuel", Round { plan: lent_plan(), status: :finished })
  db.rounds.put("called off", Round { plan: lent_plan(), status: :canceled })
  db.rounds.put("to eden", Round { plan: lent_plan(cruz: "eden"), status: :canceled })
  db.rounds.put("both ways", coming_back(up("alto"), 20))
  db.pledges.put(("lent", "alto", "up"), pledge_of(20))
  db
}

fn pledge_of(liters: Liters) -> Pledge {
  Pledge { liters, note: "", author_id: "ann", at: Moment.epoch() }
}

fn having_received(village_id: Str, given: Liters, bought: Liters = 0) -> Round {
  var round = Round { plan: lent_plan() }
  round.receipts[up(village_id)] = SavedReceipt { given, bought }
  round
}

fn coming_back(marked: Visit, liters: Liters) -> Round {
  var round = Round { plan: both_ways_plan() }
  round.receipts[marked] = SavedReceipt { given: liters }
  round
}

// Returns whether the rules let `user_id` make this edit to the sample.
fn is_allowed(user_id: Str, make_edit: fn(edit State)) -> Bool {
  before = sample()
  role = if user_id == "priest" { Role.priest } else { Role.member }
  var after = copy before, tx = saved_state.fake_tx(user_id, Moment.epoch(), role.rank())
  make_edit(edit after)
  saved_state.run_rules(before, after, edit tx)
  tx.broken_rule is none  // It's an Error, whose text() is the rule's message, or else its name.
}

// ## People

test "only a priest sets someone else's name" {
  expect is_allowed(each("ann", "priest"), db => db.names.put("ann", "Ann"))
  expect not is_allowed("bo", db => db.names.put("ann", "Ann"))
}

test "only its owner sets a phone number" {
  phone = Private<Phone>("ann", "965 555 011")
  expect is_allowed("ann", db => db.phones.put("ann", phone))
  expect not is_allowed(each("bo", "priest"), db => db.phones.put("ann", phone))
}

test "a phone number isn't saved as someone else's to read" {
  expect not is_allowed("ann", db => db.phones.put("ann", Private<Phone>("bo", "965 555 011")))
}

// ## Villages

test "only a priest changes a village" {
  smaller = Village { name: "Alto", households: 1 }
  expect is_allowed("priest", db => db.villages.put("alto", smaller))
  expect not is_allowed("ann", db => db.villages.put("alto", smaller))
}

test "only a priest says who coordinates a village, which has to exist" {
  expect is_allowed("priest", db => db.coordinators.put("ann", "boca"))
  expect not is_allowed("ann", db => db.coordinators.put("ann", "boca"))
  expect not is_allowed("priest", db => db.coordinators.put("ann", "nowhere"))
}

test "a village that's in use isn't removed" {
  expect is_allowed("priest", db => db.villages.remove("spare"))
  expect not is_allowed("priest", db => db.villages.remove(each("alto", "cruz")))
}

test "a village isn't removed while it has a coordinator, though it's on no route" {
  expect not is_allowed("priest", db => db.villages.remove("delta"))
  expect is_allowed("priest", db => {
    db.coordinators.remove("di")
    db.villages.remove("delta")
  })
}

test "a village isn't removed if its only round was canceled, since that may be reopened" {
  expect not is_allowed("priest", db => db.villages.remove("eden"))
}

// ## Rounds and their routes

test "only a priest changes a round" {
  roomier = Round { plan: Plan { ..lent_plan(), capacity: 80 } }
  expect is_allowed("priest", db => db.rounds.put("lent", roomier))
  expect not is_allowed("ann", db => db.rounds.put(each("lent", "easter"), roomier))
}

test "a round is never deleted" {
  expect not is_allowed("priest", db => db.rounds.remove(each("lent", "under way", "called off")))
}

test "a route has only villages that exist, each once" {
  unsound = Round { plan: lent_plan(cruz: each("nowhere", "alto", "boca")) }
  expect not is_allowed("priest", db => db.rounds.put("lent", unsound))
}

test "a route goes up before it comes down, and has no village twice running" {
  (order, is_sound) = each(
    ("01234", true),
    ("023", true),
    ("", false),
    ("3", false),
    ("032", false),
    ("013", false),
    ("02343", false),
  )
  whole = both_ways_plan()
  plan = Plan { ..whole, stops: order.bytes.map(digit => whole.stops[digit - '0']) }
  expect is_allowed("priest", db => db.rounds.put("lent", Round { plan })) == is_sound
}

// ## Pledges

test "only a village's own coordinator changes its pledge" {
  expect is_allowed("ann", db => db.pledges.put(("lent", "alto", "up"), pledge_of(5)))
  expect not is_allowed("ann", db => db.pledges.put(("lent", "boca", "up"), pledge_of(5)))
  other = each("bo", "priest", "onlooker")
  expect not is_allowed(other, db => db.pledges.put(("lent", "alto", "up"), pledge_of(5)))
  expect not is_allowed(other, db => db.pledges.remove(("lent", "alto", "up")))
}

test "a pledge changes only while the boat is still to come" {
  expect is_allowed("bo", db => db.pledges.put(("under way", "boca", "up"), pledge_of(5)))
  expect not is_allowed(
    "ann",
    db => db.pledges.put((each("under way", "no round"), "alto", "up"), pledge_of(5)),
  )
}

test "a pledge for the way down is its own coordinator's, and needs that stop to be ahead" {
  expect is_allowed("ann", db => db.pledges.put(("both ways", "alto", "down"), pledge_of(5)))
  expect not is_allowed("bo", db => db.pledges.put(("both ways", "alto", "down"), pledge_of(5)))
  (id, way) = each(("both ways", "up"), ("both ways", "sideways"), ("lent", "down"))
  expect not is_allowed("ann", db => db.pledges.put((id, "alto", way), pledge_of(5)))
}

// ## Fuel that was received or bought

test "fuel is received only along the route, and only as much as fits" {
  expect is_allowed("priest", db => db.rounds.put("lent", having_received("alto", 50)))
  expect not is_allowed("priest", db => db.rounds.put("lent", having_received("alto", 51)))
  expect not is_allowed("priest", db => db.rounds.put("lent", having_received("spare", each(0, 1))))
}

test "fuel is received coming down only at a stop that goes that way, and only as much as fits" {
  expect is_allowed("priest", db => db.rounds.put("lent", coming_back(down("boca"), 50)))
  expect not is_allowed("priest", db => db.rounds.put("lent", coming_back(down("boca"), 51)))
  expect not is_allowed("priest", db => db.rounds.put("lent", coming_back(down("cruz"), 0)))
}

test "only a priest enters bought fuel, and only along the route" {
  buying = having_received("alto", 0, bought: 30)
  expect is_allowed("priest", db => db.rounds.put("lent", buying))
  expect not is_allowed("ann", db => db.rounds.put("lent", buying))
  expect not is_allowed(
    "priest",
    db => db.rounds.put("lent", having_received("spare", 0, bought: 1)),
  )
}

test "what's given and what's bought have to fit in the boat together" {
  (given, bought, fits) =
    each((20, 30, true), (20, 31, false), (0, 51, false), (9_999, 9_999, false))
  round = having_received("alto", given, bought: bought)
  expect is_allowed("priest", db => db.rounds.put("lent", round)) == fits
}

// ## Closed rounds

test "a closed round stays as it is until it's reopened" {
  expect is_allowed("priest", db => db.rounds.put("over", having_received("alto", 20)))
  expect not is_allowed("priest", db => db.rounds.remove("over"))
  corrected = Round { ..having_received("alto", 30), status: :finished }
  expect not is_allowed("priest", db => db.rounds.put("over", corrected))
}

test "a closed round isn't closed the other way" {
  (id, status) = each(("over, with no fuel", Status.canceled), ("called off", Status.finished))
  expect is_allowed("priest", db => db.rounds.put(id, Round { plan: lent_plan() }))
  expect not is_allowed("priest", db => db.rounds.put(id, Round { plan: lent_plan(), status }))
}

test "a closed round's plan doesn't change, even as it's reopened" {
  roomier = Round {
    plan: Plan { ..lent_plan(), capacity: 80 },
    status: each(Status.canceled, Status.open),
  }

  expect not is_allowed("priest", db => db.rounds.put("called off", roomier))
}

test "a closed round's pledges don't change" {
  id = each("over, with no fuel", "called off")
  expect not is_allowed("bo", db => db.pledges.put((id, "boca", "up"), pledge_of(5)))
}

test "what was bought on a finished round doesn't change" {
  corrected = Round { ..having_received("alto", 20, bought: 5), status: :finished }
  expect not is_allowed("priest", db => db.rounds.put("over", corrected))
}

test "a round that has received fuel isn't canceled" {
  canceled = Round { ..having_received("alto", 20), status: :canceled }
  expect not is_allowed("priest", db => db.rounds.put("under way", canceled))
}

test "a round on which fuel was bought isn't canceled" {
  canceled = Round { ..having_received("alto", 0, bought: 1), status: :canceled }
  expect not is_allowed("priest", db => db.rounds.put("lent", canceled))
}

test "a round can be canceled if all that was marked is 0 L" {
  (liters, may_cancel) = each((0, true), (1, false))
  canceled = Round { ..having_received("alto", liters), status: :canceled }
  expect is_allowed("priest", db => db.rounds.put("lent", canceled)) == may_cancel
}
