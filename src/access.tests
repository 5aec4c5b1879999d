import calls { Edit, Seen }
import server/access_test { Customer }
import server/request_search
import server/scenarios { TestClient, anonymous }
import server/two_worlds
import ../share/receipt { Marking, Receipt }
import ./account { Profile, signed_in }
import ./entered_plan { EnteredPlan }
import ./main { play }
import ./people { Duty, Invitation, invited }
import ./parish { Parish, both_ways_plan }
import ./plan { Plan }
import ./pledges { Offer }
import ./villages { Details }
import ./rounds { Progress }
import ./receipts

// This finds each export by itself, so one that's added later is refused to members until it's
// listed below.
test "each route refuses those who may not use it" with scenarios {
  set_time_limit(5m)

  // The whole parish works on the same villages and rounds.
  access_test.run(play, set_up_users, [:shared("/*")])
}

test "no generated request breaks a rule or crashes the server" (seed: request_search.Seed)
    with scenarios {
  set_time_limit(15m)
  request_search.run(play, seed, set_up_users, requests: 300)
}

// This plays a scene twice, changing only a secret, and fails if any route then sends an outsider
// something different.
test "only a priest can tell what a member's email address is" with scenarios {
  set_time_limit(5m)
  two_worlds.run(play, worlds => {
    (priest, (bo, _)) = (signed_in("priest"), invited("bo"))
    _ = worlds.secretly_either(
      owner: priest,
      outsiders: [bo, anonymous()],
      () => priest.post_call(Server.people.invite(ann_at("ann@example.com"))),
      () => priest.post_call(Server.people.invite(ann_at("amy@example.com"))),
    )

    // A route has to end at home, so the test can't make one up.
    _ = bo.post_call(Server.rounds.add(EnteredPlan(both_ways_plan())))
  })
}

fn ann_at(email: Str) -> Invitation { Invitation { name: "Ann", email, duty: :onlooker } }

test "a coordinator can't tell what another's phone number is" with scenarios {
  set_time_limit(5m)
  two_worlds.run(play, worlds => {
    Parish { ann, bo, .. } = Parish()
    change =
      Edit.of(Profile { name: "ann", phone: none }, Profile { name: "ann", phone: "965 555 011" })
    _ = worlds.secretly(
      owner: ann,
      outsiders: [bo, anonymous()],
      () => ann.post_call(Server.account.update(change)),
    )
  })
}

const closed_to_members = """
  /_calls/* except /_calls/account/* /_calls/reset/* /_calls/session /_calls/sign_out
  /_calls/villages/list /_calls/reports/* /_calls/giving/* /_calls/pledges/set /_calls/contacts/list
  """

const closed_to_leavers = """
  /_calls/* except /_calls/account/sign_in /_calls/reset/* /_calls/session /_calls/sign_out
  """

// This is called for each of two users, on one server.
fn set_up_users(name: Str) -> Customer {
  priest = signed_in("priest")
  ids = ["Alto", "Boca", "Cruz", "Spare"].map(place => {
    priest.send(Server.villages.add(Details { name: "{place} {name}", households: 10 }))
  })

  add_and_remove_village(priest, Details { name: "Mistake {name}", households: 10 })
  (member, _) = invited(name, :coordinator(ids[0]))
  set_up_rounds(priest, member, both_ways_plan(ids[0], ids[1], ids[2]))

  priest.send(Server.people.invite(ann_at("pending-{name}@example.com")))
  (leaver, leaver_id) = invited("left-{name}")
  _ = priest.send(Server.people.set_duty(leaver_id, Edit.of(Duty.onlooker, Duty.priest)))
  priest.send(Server.people.set_disabled(leaver_id, true))
  Customer {
    people: [copy member],
    staff: [priest],
    staff_only: ["/_calls/people/*"],
    refused: [(member, closed_to_members), (leaver, closed_to_leavers)],
  }
}

// ## Calls from which the tests above learn what a request that works looks like

fn add_and_remove_village(priest: TestClient, details: Details) {
  id = priest.send(Server.villages.add(details))
  _ = priest.send(Server.villages.update(id, Edit.of(details, Details {
    ..details,
    households: 12,
  })))

  listed = priest.send(Server.villages.list())
  added = listed.first_where(it => it.id == id) else panic("it was just added")
  priest.send(Server.villages.remove(Seen.of(added)))
}

fn set_up_rounds(priest: TestClient, coordinator: TestClient, plan: Plan) {
  (first, second, last) = (plan.stops[0].visit(), plan.stops[1].visit(), plan.stops[4].visit())
  open = priest.send(Server.rounds.add(EnteredPlan(plan)))
  _ = priest.send(Server.rounds.replan(open, Edit.of(EnteredPlan(plan), EnteredPlan(plan))))
  for visit in [first, last] {
    _ = coordinator.send(Server.pledges.set(open, visit, Edit.of(none, some(Offer { liters: 5 }))))
  }

  under_way = priest.send(Server.rounds.add(EnteredPlan(plan)))
  priest.send(Server.receipts.unmark(under_way, first, Seen.of(none)))
  buying = Edit.of(Marking.unmarked, :entered(Receipt { given: 30, bought: 20 }))
  _ = priest.send(Server.receipts.mark(under_way, second, buying))
  priest.send(Server.receipts.unmark(under_way, last, Seen.of(none)))
  nothing = Edit.of(Marking.unmarked, :entered(Receipt { given: 0 }))
  _ = priest.send(Server.receipts.mark(under_way, last, nothing))

  spare = Progress {
    id: priest.send(Server.rounds.add(EnteredPlan(plan))),
    status: :open,
    received: 0,
    bought: 0,
  }

  priest.send(Server.rounds.set_status(Seen.of(spare), :canceled))
  priest.send(Server.rounds.set_status(Seen.of(Progress { ..spare, status: :canceled }), :open))
  priest.send(Server.rounds.set_status(Seen.of(spare), :finished))
  priest.send(Server.rounds.set_status(Seen.of(Progress { ..spare, status: :finished }), :finished))
}
