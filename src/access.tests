import calls { Edit }
import server/access_test { Customer }
import server/scenarios { anonymous }
import server/two_worlds
import ./account { Profile, signed_in }
import ./main { play }
import ./people { Invitation, invited }
import ./parish { Parish, lent_plan }
import ./pledges { Offer }
import ./villages { Details }
import ./rounds

// This finds each export by itself, so one that's added later is refused to members until it's
// listed below.
test "each route refuses those who may not use it" with scenarios {
  set_time_limit(5m)

  // The whole parish works on the same villages and rounds.
  access_test.run(play, set_up_users, [:shared("/*")])
}

// This plays a scene twice, changing only a secret, and fails if any route then sends an outsider
// something different.
test "only a priest can tell what a member's email address is" with scenarios {
  set_time_limit(5m)
  two_worlds.run(play, worlds => {
    (priest, (bo, _)) = (signed_in("priest"), invited("bo"))
    _ = worlds.secretly_either(
      owner: priest,
      outsiders: [bo, anonymous()],
      () => priest.post_call(Server.people.invite(ann_at("ann@example.com"))),
      () => priest.post_call(Server.people.invite(ann_at("amy@example.com"))),
    )
  })
}

fn ann_at(email: Str) -> Invitation { Invitation { name: "Ann", email, duty: :onlooker } }

test "a coordinator can't tell what another's phone number is" with scenarios {
  set_time_limit(5m)
  two_worlds.run(play, worlds => {
    Parish { ann, bo, .. } = Parish()
    change =
      Edit.of(Profile { name: "ann", phone: none }, Profile { name: "ann", phone: "965 555 011" })
    _ = worlds.secretly(
      owner: ann,
      outsiders: [bo, anonymous()],
      () => ann.post_call(Server.account.update(change)),
    )
  })
}

const closed_to_members = """
  /_calls/* except /_calls/account/* /_calls/reset/* /_calls/session /_calls/sign_out
  /_calls/villages/list /_calls/reports/* /_calls/giving/* /_calls/pledges/set /_calls/contacts/list
  """

const closed_to_leavers = """
  /_calls/* except /_calls/account/sign_in /_calls/reset/* /_calls/session /_calls/sign_out
  """

// This is called for each of two users, on one server.
fn set_up_users(name: Str) -> Customer {
  priest = signed_in("priest")
  ids = ["Alto", "Boca", "Cruz", "Spare"].map(place => {
    priest.send(Server.villages.add(Details { name: "{place} {name}", households: 10 }))
  })

  (member, _) = invited(name, :coordinator(ids[0]))
  plan = lent_plan(ids[0], ids[1], ids[2])
  round_id = priest.send(Server.rounds.add(plan))
  _ = priest.send(Server.rounds.replan(round_id, Edit.of(plan, plan)))
  _ = member.send(Server.pledges.set(round_id, ids[0], Edit.of(none, some(Offer { liters: 5 }))))

  (leaver, leaver_id) = invited("left-{name}", :priest)
  priest.send(Server.people.set_disabled(leaver_id, true))
  Customer {
    people: [copy member],
    staff: [priest],
    staff_only: ["/_calls/people/*"],
    refused: [(member, closed_to_members), (leaver, closed_to_leavers)],
  }
}
