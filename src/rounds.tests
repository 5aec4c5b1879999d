import tasks
import test_tabs { css }
import server/scenarios { anonymous }
import ../share/visit { Visit }
import ./entered_plan { Leg }
import ./main { play }
import ./parish { Parish, day, down, up }
import ./plan { Stop }
import ./reports
import ./villages

with scenarios

test "a planned round is followed from home to home" {
  play(() => {
    report = Parish().report()
    expect report.stretches.map(it => "{it.from} to {it.to}: {it.passage.missing}")
      == ["Mission to Alto: 0", "Alto to Boca: 15", "Boca to Cruz: 15", "Cruz to Mission: 40"]
    expect report.first_short == 1 and report.needed == 100 and report.missing == 70
  })
}

fn refusal(parish: Parish, make_edit: fn(edit Plan)) -> Text {
  parish.replan(make_edit) catch e { return e.message }
  "It was saved."
}

test "a plan that makes no sense is refused, with the reason" {
  play(() => {
    parish = Parish()
    expect refusal(parish, it => it.starting_fuel = 61) == "The boat holds only 60 L."
    expect refusal(parish, it => it.capacity = 0) == "The boat has to hold some fuel."
    expect refusal(parish, it => it.stops.clear()) == "Add at least one village to the route."
    expect refusal(parish, it => it.stops[2].village_id = parish.alto)
      == "A round can stop at each village only once going up, and once coming down."
    expect refusal(parish, it => it.stops[2].village_id = "nowhere")
      .starts_with("A village on this route has been removed.")

    too_early = "That's before the boat sets out for here."
    expect refusal(parish, it => it.stops[2].day = day("2027-03-08")) == too_early
    expect refusal(parish, it => it.leaves = day("2027-03-10")) == too_early
    expect refusal(parish, it => it.leaves = day("2027-03-09")) == "It was saved."
    expect refusal(parish, it => it.starting_fuel = 60) == "It was saved."
  })
}

fn refusal_of_route(parish: Parish, visits: [Visit]) -> Text {
  stops = visits.map(it => Stop { village_id: it.village_id, way: it.way, needed: 10 })
  refusal(parish, it => it.stops = stops)
}

test "a route goes up and then comes down, with a village once each way and never twice running" {
  play(() => {
    parish = Parish()
    (a, b, c) = (parish.alto, parish.boca, parish.cruz)
    twice = "A round can stop at each village only once going up, and once coming down."
    expect refusal_of_route(parish, [up(a), up(b), up(a)]) == twice
    expect refusal_of_route(parish, [up(c), down(a), down(b), down(a)]) == twice
    expect refusal_of_route(parish, [up(a), up(b), up(c), down(c)])
      == "A round can't stop at the same village twice running."
    expect refusal_of_route(parish, [up(a), down(b), up(c)])
      == "Every stop going up has to come before those coming down."
    expect refusal_of_route(parish, [down(b)]) == "A route has to begin with a stop going up."
    expect refusal_of_route(parish, [up(a), up(c), down(b)]) == "It was saved."
  })
}

test "a route that doesn't come home just once, at its end, is refused" {
  play(() => {
    parish = Parish()
    var entered = EnteredPlan(parish.report().plan)
    legs = copy entered.route
    entered.route = each(List<Leg>(), legs[..3].list(), [Leg { needed: 5 }] + legs)
    expect parish.priest.send(Server.rounds.add(entered)) fails e
      and e.message == "A route has to come home once, at its end."
  })
}

test "the days can't go backward on the way down" {
  play(() => {
    parish = Parish.both_ways()
    expect refusal(parish, it => it.stops[4].day = day("2027-03-11"))
      == "That's before the boat sets out for here."
    expect refusal(parish, it => it.stops[4].day = day("2027-03-12")) == "It was saved."
  })
}

test "only the priest plans a round, and a visitor can't see one" {
  play(() => {
    parish = Parish()
    plan = parish.ann.send(Server.reports.one(parish.round_id)).plan
    expect parish.ann.send(Server.rounds.add(EnteredPlan(plan))) fails e
      and e.message == "Only the priest can plan a round."
    expect parish.ann.send(
      Server.rounds.replan(parish.round_id, Edit.of(EnteredPlan(plan), EnteredPlan(plan)))
    ) fails e and e.message == "Only the priest can change a round's route."
    expect anonymous().send(Server.reports.one(parish.round_id)) fails e and e.kind is :signed_out
  })
}

test "an edit from a screen that's out of date doesn't undo a newer one" {
  play(() => {
    parish = Parish()
    seen = parish.report().plan
    parish.replan(it => it.capacity = 80)
    renaming = Edit.of(EnteredPlan(seen), EnteredPlan(Plan { ..seen, name: "March round" }))
    expect parish.priest.send(Server.rounds.replan(parish.round_id, renaming)) fails e
      and e.code == "changed_elsewhere"
    expect parish.report().plan.capacity == 80
  })
}

test "a village on a route can't be removed" {
  play(() => {
    parish = Parish()
    cruz = parish.priest.send(Server.villages.list())[2]
    expect parish.priest.send(Server.villages.remove(calls.Seen.of(cruz))) fails e
      and e.message.contains("is on a round's route")
  })
}

test "if a village is removed as it's put on a route, just one of the two is saved" {
  play(() => {
    parish = Parish()
    with_cruz = parish.report().plan
    parish.replan(it => it.stops.truncate(2))
    cruz = parish.priest.send(Server.villages.list())[2]
    are_saved = simulate(only: [], () => tasks.map_index(2, i => {
      reply = if i == 0 {
        parish.priest.post_call(Server.villages.remove(Seen.of(cruz)))
      } else {
        parish.priest.post_call(Server.rounds.add(EnteredPlan(with_cruz)))
      }

      reply.status() == 200
    }))

    expect are_saved[0] != are_saved[1]
    counts = (
      parish.ann.send(Server.villages.list()).size,
      parish.ann.send(Server.reports.upcoming()).size,
    )
    expect counts == if are_saved[0] { (2, 1) } else { (3, 2) }
  })
}

test "a finished round takes no changes until the priest reopens it" with test_tabs {
  play(() => {
    parish = Parish()
    _ = parish.bo.send(parish.pledging(parish.boca, 30))
    parish.receive(parish.alto, 25)
    tab = parish.open(parish.priest)
    tab.click("More")
    expect not tab.is_visible("Cancel the round")
    tab.click("Finish the round")
    expect tab.has_text(css("dialog"), "The fuel pledged at Boca isn't marked as received")
    tab.click("Finish")
    expect tab.is_visible("The villages gave 25 L toward the 100 L that it needed.")
    expect tab.texts(css(".fuel")) == ["Received 25 L", "30 L not received", "No pledge"]

    closed = "This round is finished. Reopen it to change it."
    expect parish.receive(parish.boca, 30) fails e and e.message == closed
    expect refusal(parish, it => it.capacity = 80) == closed
    expect parish.bo.send(parish.pledging(parish.boca, 5)) fails e
      and e.message == "This round is over."

    tab.click("Reopen")
    parish.receive(parish.boca, 30)
  })
}

test "a canceled round takes no pledges" with test_tabs {
  play(() => {
    parish = Parish()
    tab = parish.open(parish.priest)
    for button in ["More", "Cancel the round", "Cancel it"] { tab.click(button) }
    expect tab.is_visible("This round was canceled.")
    expect parish.bo.send(parish.pledging(parish.boca, 5)) fails e
      and e.message == "This round has been canceled."
  })
}

test "a closed round has to be reopened before it's closed the other way" {
  play(() => {
    parish = Parish()
    (first, other) = each((Status.finished, Status.canceled), (Status.canceled, Status.finished))
    parish.priest.send(parish.making_it(first))
    expect parish.priest.send(parish.making_it(other)) fails e
      and e.message == "This round is {first.name}. Reopen it to change it."
    expect parish.report().status == first

    parish.priest.send(parish.making_it(:open))
    parish.priest.send(parish.making_it(other))
    expect parish.report().status == other
  })
}

test "if a round is finished and canceled at once, the first to arrive stands" {
  play(() => {
    parish = Parish()
    closings = [parish.making_it(:finished), parish.making_it(:canceled)]
    are_saved = simulate(
      only: [],
      () => tasks.map_index(2, i => parish.priest.post_call(closings[i]).status() == 200),
    )
    expect are_saved[0] != are_saved[1]
    expect parish.report().status == if are_saved[0] { Status.finished } else { Status.canceled }
  })
}

test "a round isn't closed by a coordinator or from an old screen, or canceled once it has fuel" {
  play(() => {
    parish = Parish()
    finishing = parish.making_it(:finished)
    expect parish.ann.send(finishing) fails e and e.kind is :forbidden
    parish.receive(parish.alto, 25)
    expect parish.priest.send(finishing) fails e and e.code == "changed_elsewhere"
    expect parish.priest.send(parish.making_it(:canceled)) fails e
      and e.message == "Fuel has been received on this round, so finish it instead."
  })
}
