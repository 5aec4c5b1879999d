import tasks
import test_tabs { css }
import server/scenarios { anonymous, becomes_true, kill, start, wait }
import ../share/visit { Way }
import ./account { signed_in }
import ./main { play }
import ./parish { Parish, both_ways_plan }
import ./people { Duty, invited }
import ./plan { Plan }
import ./reports

with scenarios

test "a pledge counts only for the stretches after its village" {
  play(() => {
    parish = Parish()
    _ = parish.bo.send(parish.pledging(parish.boca, 60))
    expect parish.report().first_short == 1 and parish.report().missing == 15
    _ = parish.ann.send(parish.pledging(parish.alto, 15))
    expect parish.report().first_short is none
  })
}

test "a pledge counts only as far as it fits" {
  play(() => {
    parish = Parish()
    _ = parish.ann.send(parish.pledging(parish.alto, 500))
    report = parish.report()
    expect report.from_villages == 50 and report.first_short == 3 and report.missing == 20
  })
}

test "a pledge counts only for its own round" {
  play(() => {
    parish = Parish()
    other = parish.with_new_round(parish.report().plan)
    _ = parish.ann.send(parish.pledging(parish.alto, 15))
    report = parish.ann.send(Server.reports.one(other.round_id))
    expect report.missing == 70 and report.stops[0].pledge is none
  })
}

test "nobody but a village's coordinator can pledge for it, not even the priest" {
  play(() => {
    parish = Parish()
    for other in [copy parish.bo, copy parish.priest, invited("cy").0] {
      expect other.send(parish.pledging(parish.alto, 5)) fails e
        and e.message == "Only a village's own coordinator can change its pledge."
      expect not other.send(Server.reports.one(parish.round_id)).stops[0].may_pledge
    }

    expect anonymous().send(parish.pledging(parish.alto, 5)) fails e and e.kind is :signed_out
  })
}

test "a coordinator who is replaced can't change the pledge, and it stands" {
  play(() => {
    parish = Parish()
    (cy, cy_id) = invited("cy", :coordinator(parish.cruz))
    _ = cy.send(parish.pledging(parish.cruz, 40))
    _ = parish.priest.send(
      Server.people.set_duty(cy_id, Edit.of(Duty.coordinator(parish.cruz), Duty.onlooker))
    )
    expect cy.send(parish.pledging(parish.cruz, 0)) fails e and e.kind is :forbidden
    expect parish.report().from_villages == 40
  })
}

test "a skipped village's pledge is set aside until the stop is put back" {
  play(() => {
    parish = Parish()
    stops = parish.report().plan.stops
    _ = parish.ann.send(parish.pledging(parish.alto, 15))
    parish.replan(it => it.stops = stops[1..])
    expect parish.report().from_villages == 0
    expect parish.ann.send(parish.pledging(parish.alto, 5)) fails e
      and e.message == "This round doesn't stop at your village."
    parish.replan(it => it.stops = stops)
    expect parish.report().from_villages == 15
  })
}

test "when three coordinators save at once, each village keeps one pledge" {
  play(() => {
    parish = Parish()
    people = [copy parish.ann, invited("amy", :coordinator(parish.alto)).0, copy parish.bo]
    saves = [
      parish.pledging(parish.alto, 10),
      parish.pledging(parish.alto, 20),
      parish.pledging(parish.boca, 5),
    ]
    replies = simulate(only: [], () => tasks.map_index(3, i => people[i].post_call(saves[i])))
    is_saved = replies.map(reply => reply.status() == 200)
    expect is_saved[0] != is_saved[1] and is_saved[2]
    expect parish.report().from_villages == (if is_saved[0] { 15 } else { 25 })
  })
}

test "a pledge that's sent again after a crash is saved, and lasts through a restart" {
  play(() => {
    parish = Parish()
    (ann, save) =
      (parish.ann.with_header("idempotency-key", "first"), parish.pledging(parish.alto, 15))
    _ = simulate(() => ann.post_call(save))
    _ = ann.send(save)
    kill()
    start([])
    expect parish.report().from_villages == 15
  })
}

// ## Both ways

test "fuel that's pledged for the way down gets the boat home, where one tank wouldn't" {
  play(() => {
    parish = Parish.both_ways_with_enough()
    expect parish.aboard() == [30, 30, 30, 50, 30, 20] and parish.report().first_short is none
    expect parish.report().stretches[5].passage.left == 0

    parish.replan(it => (it.stops, it.needed_home) = (it.stops[..3], 60))
    expect parish.report().missing == 10 and parish.report().beyond_help == 10
  })
}

test "she can change her pledge for the way down until the boat has passed there too" {
  play(() => {
    parish = Parish.both_ways_with_enough()
    parish.receive(parish.alto, 30)
    expect parish.ann.send(parish.pledging(parish.alto, 35)) fails e
      and e.message
        == "The boat has already been to your village (going up), so its pledge can't change."
    _ = parish.ann.send(parish.pledging(parish.alto, 15, way: :down))
    expect parish.report().stretches[5].passage.left == 5
    for way in Way.all {
      expect parish.bo.send(parish.pledging(parish.alto, 5, way: way)) fails e
        and e.message == "Only a village's own coordinator can change its pledge."
    }

    parish.receive(parish.boca, 0, way: :down)
    expect parish.aboard() == [30, 30, 0, 0, 0, 15]
    for (name, open_stops) in [("ann", [4]), ("bo", []), ("cy", [])] {
      stops = signed_in(name).send(Server.reports.one(parish.round_id)).stops
      expect stops.filter(it => it.may_pledge).map(it => it.visit)
        == open_stops.map(at => stops[at].visit)
    }

    expect parish.bo.send(parish.pledging(parish.boca, 5, way: :down)) fails e
      and e.message.contains("already been to your village (coming down)")
    _ = parish.ann.send(parish.pledging(parish.alto, 20, way: :down))
  })
}

test "a skipped stop's pledge is set aside, and doesn't move to the village's other stop" {
  play(() => {
    parish = Parish.both_ways_with_enough()
    whole = parish.report()
    parish.replan(it => {
      _ = it.stops.remove(0)
      it.stops[0].needed = 60
    })

    expect parish.pledges() == [some(30), some(50), none, some(10)]
    expect parish.aboard() == [30, 30, 50, 30, 20]
    expect parish.ann.send(parish.pledging(parish.alto, 5)) fails e
      and e.message == "This round doesn't stop at your village (going up)."

    parish.replan(it => it.stops = whole.plan.stops)
    expect parish.report() == whole
  })
}

test "a stop that's added going up has no answer, though the village has pledged coming down" {
  play(() => {
    parish = Parish()
    plan = both_ways_plan(parish.alto, parish.boca, parish.cruz)
    other = parish.with_new_round(Plan { ..plan, stops: plan.stops[1..] })
    _ = parish.ann.send(other.pledging(parish.alto, 10, way: :down))
    other.replan(it => it.stops = plan.stops)
    expect other.pledges() == [none, none, none, none, some(10)]
  })
}

test "when a village's two pledges are saved at once, each stop keeps its own" {
  play(() => {
    parish = Parish.both_ways()
    people = [copy parish.ann, invited("amy", :coordinator(parish.alto)).0]
    saves = [parish.pledging(parish.alto, 30), parish.pledging(parish.alto, 10, way: :down)]
    replies = simulate(only: [], () => tasks.map_index(2, i => people[i].post_call(saves[i])))
    expect replies.all(reply => reply.status() == 200)
    expect parish.pledges() == [some(30), none, none, none, some(10)]
  })
}

// ## Through the page

test "a coordinator pledges, and the priest's open screen shows it" with test_tabs {
  play(() => {
    parish = Parish()
    (priest, ann) = (parish.open(parish.priest), parish.open(parish.ann))
    expect not priest.is_visible("Send the pledge")
    expect ann.is_visible("The boat should have room for 50 L when it reaches you on Tue, Mar 9.")
    _ = parish.bo.send(parish.pledging(parish.boca, 0))
    ann.type("Liters", "-5")
    ann.click("Send the pledge")
    expect ann.is_visible("Enter whole liters, from 0 to 9,999.")

    ann.type("Liters", "58")
    ann.type("Note", "At the school")
    ann.click("Send the pledge")
    expect ann.has_text(css(".sent"), "The priest has your pledge of 58 L, sent by ann")
    expect becomes_true(
      5s,
      () => priest.is_visible("The boat would run short between Cruz and Mission."),
    )
    expect priest.texts(css(".stats dd")) == ["100 L", "30 L", "50 L", "20 L"]
    expect priest.texts(css(".village .badge"))
      == ["Pledged 58 L", "None this time", "No answer yet"]
    expect priest.texts(css(".remark")) == ["“At the school”", "8 L of it won't fit in the boat."]
  })
}

test "a pledge gets through a poor connection, with no false alarm" with test_tabs {
  play(() => {
    parish = Parish()
    tab = parish.open(parish.ann)
    tab.type("Liters", "15")
    tab.set_network(each(:lost_request(1), :lost_reply(1), :repeat(5s)))
    tab.click("Send the pledge")
    wait(45s)
    expect tab.is_visible("Pledged 15 L") and tab.count(css(".form-error")) == 0
  })
}

test "a pledge that's typed with no connection is there to send the next day" with test_tabs {
  play(() => {
    parish = Parish()
    tab = parish.open(parish.ann)
    tab.set_network(:offline)
    tab.type("Liters", "15")
    tab.click("Send the pledge")
    wait(1m)
    expect tab.count(css(".sent")) == 0 and parish.report().from_villages == 0
    tab.hide()
    wait(24h)
    tab.set_network(:ok)
    tab.show()
    wait(1m)
    tab.reload()
    expect tab.value("Liters") == "15"
    tab.click("Send the pledge")
    expect tab.is_visible("Pledged 15 L")
  })
}

test "a coordinator is asked before she overwrites her colleague's pledge" with test_tabs {
  play(() => {
    parish = Parish()
    amy = parish.open(invited("amy", :coordinator(parish.alto)).0)
    amy.type("Liters", "20")
    _ = parish.ann.send(parish.pledging(parish.alto, 10))
    amy.click("Send the pledge")
    expect parish.report().from_villages == 10
    amy.click("Keep mine")
    amy.click("Send the pledge")
    expect parish.report().from_villages == 20
  })
}

test "a coordinator sees both of her stops, and saves each by itself" with test_tabs {
  play(() => {
    parish = Parish.both_ways()
    tab = parish.open(parish.ann)
    expect tab.texts(css("form hgroup")) == [
      "What can Alto (going up) give? The boat should have room for 50 L when it reaches you on Tue, Mar 9.",
      "What can Alto (coming down) give? The boat should have room for 50 L when it reaches you on Sat, Mar 13.",
    ]
    tab.type("Liters (going up)", "30")
    tab.type("Note (going up)", "At the school")
    expect tab.value("Liters (coming down)") == "" and tab.value("Note (coming down)") == ""

    tab.type("Liters (coming down)", "10")
    tab.type("Note (coming down)", "At the dock")
    tab.click("Send the pledge (coming down)")
    expect parish.pledges() == [none, none, none, none, some(10)]
    expect tab.value("Liters (going up)") == "30"

    tab.click("Send the pledge (going up)")
    expect parish.report().stops.filter_map(it => it.pledge?.offer)
      == [Offer { liters: 30, note: "At the school" }, Offer { liters: 10, note: "At the dock" }]
  })
}

test "what she typed going up doesn't move to the way down when that stop goes" with test_tabs {
  play(() => {
    parish = Parish.both_ways()
    tab = parish.open(parish.ann)
    tab.type("Liters (going up)", "33")
    if each(true, false) {
      parish.receive(parish.alto, 30)
    } else {
      parish.replan(it => { _ = it.stops.remove(0) })
    }

    expect becomes_true(5s, () => not tab.is_visible("Send the pledge (going up)"))
    expect tab.value("Liters (coming down)") == ""
    tab.reload()
    expect tab.value("Liters (coming down)") == ""
  })
}

test "each stop's unsent pledge comes back to its own form" with test_tabs {
  play(() => {
    parish = Parish.both_ways()
    tab = parish.open(parish.ann)
    tab.type("Liters (going up)", "33")
    tab.type("Liters (coming down)", "7")
    wait(5s)
    tab.reload()
    expect tab.value("Liters (going up)") == "33" and tab.value("Liters (coming down)") == "7"
  })
}
