// Who may pledge and when, and which stop a pledge belongs to.
import tasks
import server/scenarios { anonymous, kill, start }
import ../share/visit { Way }
import ./account { signed_in }
import ./main { play }
import ./parish { Parish, both_ways_plan }
import ./people { Duty, invited }
import ./plan { Plan }
import ./reports

with scenarios

test "nobody but a village's coordinator can pledge for it, not even the priest" {
  play(() => {
    parish = Parish()
    for other in [copy parish.bo, copy parish.priest, invited("cy").0] {
      expect other.send(parish.pledging(parish.alto, 5)) fails e
        and e.message == "Only a village's own coordinator can change its pledge."
      expect not other.send(Server.reports.one(parish.round_id)).stops[0].may_pledge
    }

    expect anonymous().send(parish.pledging(parish.alto, 5)) fails e and e.kind is :signed_out
  })
}

test "a coordinator who is replaced can't change the pledge, and it stands" {
  play(() => {
    parish = Parish()
    (cy, cy_id) = invited("cy", :coordinator(parish.cruz))
    _ = cy.send(parish.pledging(parish.cruz, 40))
    _ = parish.priest.send(
      Server.people.set_duty(cy_id, Edit.of(Duty.coordinator(parish.cruz), Duty.onlooker))
    )
    expect cy.send(parish.pledging(parish.cruz, 0)) fails e and e.kind is :forbidden
    expect parish.report().from_villages == 40
  })
}

test "she can change her pledge for the way down until the boat has passed there too" {
  play(() => {
    parish = Parish.both_ways_with_enough()
    parish.receive(parish.alto, 30)
    expect parish.ann.send(parish.pledging(parish.alto, 35)) fails e
      and e.message
        == "The boat has already been to your village (going up), so its pledge can't change."
    _ = parish.ann.send(parish.pledging(parish.alto, 15, way: :down))
    expect parish.report().stretches[5].passage.left == 5
    for way in Way.all {
      expect parish.bo.send(parish.pledging(parish.alto, 5, way: way)) fails e
        and e.message == "Only a village's own coordinator can change its pledge."
    }

    parish.receive(parish.boca, 0, way: :down)
    expect parish.aboard() == [30, 30, 0, 0, 0, 15]
    for (name, open_stops) in [("ann", [4]), ("bo", []), ("cy", [])] {
      stops = signed_in(name).send(Server.reports.one(parish.round_id)).stops
      expect stops.filter(it => it.may_pledge).map(it => it.visit)
        == open_stops.map(at => stops[at].visit)
    }

    expect parish.bo.send(parish.pledging(parish.boca, 5, way: :down)) fails e
      and e.message.contains("already been to your village (coming down)")
    _ = parish.ann.send(parish.pledging(parish.alto, 20, way: :down))
  })
}

// ## When the route changes

test "a skipped village's pledge is set aside until the stop is put back" {
  play(() => {
    parish = Parish()
    stops = parish.report().plan.stops
    _ = parish.ann.send(parish.pledging(parish.alto, 15))
    parish.replan(it => it.stops = stops[1..])
    expect parish.report().from_villages == 0
    expect parish.ann.send(parish.pledging(parish.alto, 5)) fails e
      and e.message == "This round doesn't stop at your village."
    parish.replan(it => it.stops = stops)
    expect parish.report().from_villages == 15
  })
}

test "a skipped stop's pledge is set aside, and doesn't move to the village's other stop" {
  play(() => {
    parish = Parish.both_ways_with_enough()
    whole = parish.report()
    parish.replan(it => {
      _ = it.stops.remove(0)
      it.stops[0].needed = 60
    })

    expect parish.pledges() == [some(30), some(50), none, some(10)]
    expect parish.aboard() == [30, 30, 50, 30, 20]
    expect parish.ann.send(parish.pledging(parish.alto, 5)) fails e
      and e.message == "This round doesn't stop at your village (going up)."

    parish.replan(it => it.stops = whole.plan.stops)
    expect parish.report() == whole
  })
}

test "a stop that's added going up has no answer, though the village has pledged coming down" {
  play(() => {
    parish = Parish()
    plan = both_ways_plan(parish.alto, parish.boca, parish.cruz)
    other = parish.with_new_round(Plan { ..plan, stops: plan.stops[1..] })
    _ = parish.ann.send(other.pledging(parish.alto, 10, way: :down))
    other.replan(it => it.stops = plan.stops)
    expect other.pledges() == [none, none, none, none, some(10)]
  })
}

// ## Saves that cross, or are sent again

test "when three coordinators save at once, each village keeps one pledge" {
  play(() => {
    parish = Parish()
    people = [copy parish.ann, invited("amy", :coordinator(parish.alto)).0, copy parish.bo]
    saves = [
      parish.pledging(parish.alto, 10),
      parish.pledging(parish.alto, 20),
      parish.pledging(parish.boca, 5),
    ]
    replies = simulate(only: [], () => tasks.map_index(3, i => people[i].post_call(saves[i])))
    is_saved = replies.map(reply => reply.status() == 200)
    expect is_saved[0] != is_saved[1] and is_saved[2]
    expect parish.report().from_villages == (if is_saved[0] { 15 } else { 25 })
  })
}

test "when a village's two pledges are saved at once, each stop keeps its own" {
  play(() => {
    parish = Parish.both_ways()
    people = [copy parish.ann, invited("amy", :coordinator(parish.alto)).0]
    saves = [parish.pledging(parish.alto, 30), parish.pledging(parish.alto, 10, way: :down)]
    replies = simulate(only: [], () => tasks.map_index(2, i => people[i].post_call(saves[i])))
    expect replies.all(reply => reply.status() == 200)
    expect parish.pledges() == [some(30), none, none, none, some(10)]
  })
}

test "a pledge that's sent again after a crash is saved, and lasts through a restart" {
  play(() => {
    parish = Parish()
    (ann, save) =
      (parish.ann.with_header("idempotency-key", "first"), parish.pledging(parish.alto, 15))
    _ = simulate(() => ann.post_call(save))
    _ = ann.send(save)
    kill()
    start([])
    expect parish.report().from_villages == 15
  })
}
