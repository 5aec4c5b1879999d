import test_tabs { BrowserTab, css }
import server/scenarios { TestClient, anonymous, checkpoint }
import ./account { mailed_code, signed_in }
import ./main { play }
import ./parish { Parish }
import ./people
import ./reset
import ./villages { Details }

// Returns someone whom the priest has invited, and their account's id.
pub fn invited(name: Str, duty: Duty = :onlooker) -> (TestClient, Text) {
  (priest, since) = (signed_in("priest"), checkpoint())
  priest.send(Server.people.invite(Invitation { name, email: "{name}@example.com", duty }))
  anonymous().send(Server.reset.set_password(mailed_code(name, since), "a-password"))
  (signed_in(name), id_of(priest, name))
}

fn id_of(priest: TestClient, name: Str) -> Text {
  everyone = priest.send(Server.people.list())
  copy (everyone.first_where(it => it.email == "{name}@example.com") else panic("not listed")).id
}

test "a priest invites a coordinator, changes what she is, and disables her"
    with scenarios, test_tabs {
  play(() => {
    priest = signed_in("priest")
    _ = priest.send(Server.villages.add(Details { name: "Alto", households: 10 }))
    (tab, since) = (priest.open_tab("/people"), checkpoint())
    tab.click("Invite someone")
    tab.type("Their name", "Ann")
    tab.type("Their email", "ann@example.com")
    tab.type("Their role", "A village's coordinator")
    tab.type("Their village", "Alto")
    tab.click("Invite")
    expect tab.texts(css("tbody tr"))
      == ["Ann ann@example.com Coordinator of Alto Invited", "The priest priest@example.com Priest"]
    anonymous().send(Server.reset.set_password(mailed_code("ann", since), "a-password"))
    ann = signed_in("ann")
    expect ann.send(Server.villages.list())[0].coordinators == ["Ann"]

    change_role(tab, "A priest")
    expect ann.send(Server.people.list()).size == 2
    expect ann.send(Server.villages.list())[0].coordinators.is_empty()
    change_role(tab, "An onlooker")
    expect ann.send(Server.people.list()) fails e and e.kind is :forbidden

    tab.click("Options for Ann")
    tab.click("Disable their account")
    expect ann.send(Server.people.list()) fails e and e.kind is :signed_out
  })
}

fn change_role(tab: BrowserTab, role: Str) {
  tab.click("Options for Ann")
  tab.click("Change their role")
  tab.type("Their role", role)
  tab.click("Save")
}

test "nobody gives themselves a village, or gets one that doesn't exist" with scenarios {
  play(() => {
    (priest, (ann, ann_id)) = (signed_in("priest"), invited("ann"))
    alto =
      Duty.coordinator(priest.send(Server.villages.add(Details { name: "Alto", households: 10 })))
    expect ann.send(Server.people.set_duty(ann_id, Edit.of(Duty.onlooker, alto))) fails e
      and e.kind is :forbidden
    expect priest.send(
      Server.people.set_duty(id_of(priest, "priest"), Edit.of(Duty.priest, alto))
    ) fails e and e.kind is :forbidden
    nowhere = Edit.of(Duty.onlooker, Duty.coordinator("nowhere"))
    expect priest.send(Server.people.set_duty(ann_id, nowhere)) fails e
      and e.message == "Choose one of the villages."
  })
}

test "a priest can disable another, even the first, but not themselves" with scenarios {
  play(() => {
    ((ann, ann_id), first) = (invited("ann", :priest), signed_in("priest"))
    ann.send(Server.people.set_disabled(id_of(ann, "priest"), true))
    expect first.send(Server.people.list()) fails e and e.kind is :signed_out
    expect ann.send(Server.people.set_disabled(ann_id, true)) fails e and e.kind is :forbidden
  })
}

test "a village no longer lists someone who is disabled, or whose invitation is withdrawn"
    with scenarios {
  play(() => {
    Parish { priest, cruz, .. } = Parish()
    priest.send(Server.people.invite(Invitation {
      name: "cy",
      email: "cy@example.com",
      duty: :coordinator(cruz),
    }))

    priest.send(Server.people.withdraw(id_of(priest, "cy")))
    priest.send(Server.people.set_disabled(id_of(priest, "ann"), true))
    expect priest.send(Server.villages.list()).map(it => it.coordinators.join(","))
      == ["", "bo", ""]
  })
}

test "someone who is disabled can't be given a village until they're enabled" with scenarios {
  play(() => {
    Parish { priest, cruz, .. } = Parish()
    ann = id_of(priest, "ann")
    to_cruz = Server.people.set_duty(ann, Edit.of(Duty.onlooker, Duty.coordinator(cruz)))
    priest.send(Server.people.set_disabled(ann, true))
    expect priest.send(to_cruz) fails e
      and e.message == "Enable their account before you give them a village."

    priest.send(Server.people.set_disabled(ann, false))
    _ = priest.send(to_cruz)
    expect priest.send(Server.villages.list())[2].coordinators == ["ann"]
  })
}

type Job = coordinating | looking_on | being_priest
type Step = invite(Job) | set_duty(Job) | set_disabled(Bool) | withdraw

fn Job.duty(self, village_id: Str) -> Duty {
  match self {
    :coordinating => :coordinator(village_id)
    :looking_on => :onlooker
    :being_priest => :priest
  }
}

// The priest does this to Ann's account. It may be refused.
fn attempt(priest: TestClient, step: Step, village_id: Str) {
  _ = match (step, priest.send(Server.people.list()).first_where(it => it.name == "ann")) {
    (:invite(job), _) => priest.post_call(Server.people.invite(Invitation {
      name: "ann",
      email: "ann@example.com",
      duty: job.duty(village_id),
    }))
    (:set_duty(job), some(ann)) =>
      priest.post_call(Server.people.set_duty(ann.id, Edit.of(ann.duty, job.duty(village_id))))
    (:set_disabled(is_disabled), some(ann)) =>
      priest.post_call(Server.people.set_disabled(ann.id, is_disabled))
    (:withdraw, some(ann)) => priest.post_call(Server.people.withdraw(ann.id))
    (_, none) => return
  }
}

test "whatever is done to an account, a village lists only coordinators who aren't disabled" (
  has_joined: Bool,
  steps: [Step; 60],
) with scenarios {
  play(() => {
    priest = signed_in("priest")
    alto = priest.send(Server.villages.add(Details { name: "Alto", households: 10 }))
    if has_joined { _ = invited("ann") }
    for step in steps {
      attempt(priest, step, alto)
      able = priest.send(Server.people.list())
        .filter(it => it.duty == Duty.coordinator(alto) and not it.is_disabled)
      expect priest.send(Server.villages.list())[0].coordinators == able.map(it => it.name)
    }
  })
}
