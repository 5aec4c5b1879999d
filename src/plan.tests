// Which plans are refused, and why.
import server/scenarios
import ../share/visit { Visit }
import ./entered_plan { EnteredPlan, EnteredStretch }
import ./main { play }
import ./parish { Parish, day, down, up }
import ./rounds

with scenarios

fn refusal(parish: Parish, make_edit: fn(edit Plan)) -> Text {
  parish.replan(make_edit) catch e { return e.message }
  "It was saved."
}

test "a plan that makes no sense is refused, with the reason" {
  play(() => {
    parish = Parish()
    expect refusal(parish, it => it.starting_fuel = 61) == "The boat holds only 60 L."
    expect refusal(parish, it => it.capacity = 0) == "The boat has to hold some fuel."
    expect refusal(parish, it => it.stops.clear()) == "Add at least one village to the route."
    expect refusal(parish, it => it.stops[2].village_id = parish.alto)
      == "A round can stop at each village only once going up, and once coming down."
    expect refusal(parish, it => it.stops[2].village_id = "nowhere")
      .starts_with("A village on this route has been removed.")

    too_early = "That's before the boat sets out for here."
    expect refusal(parish, it => it.stops[2].day = day("2027-03-08")) == too_early
    expect refusal(parish, it => it.leaves = day("2027-03-10")) == too_early
    expect refusal(parish, it => it.leaves = day("2027-03-09")) == "It was saved."
    expect refusal(parish, it => it.starting_fuel = 60) == "It was saved."
  })
}

test "the days can't go backward on the way down" {
  play(() => {
    parish = Parish.both_ways()
    expect refusal(parish, it => it.stops[4].day = day("2027-03-11"))
      == "That's before the boat sets out for here."
    expect refusal(parish, it => it.stops[4].day = day("2027-03-12")) == "It was saved."
  })
}

fn refusal_of_route(parish: Parish, visits: [Visit]) -> Text {
  stops = visits.map(it => Stop { village_id: it.village_id, way: it.way, needed: 10 })
  refusal(parish, it => it.stops = stops)
}

test "a route goes up and then comes down, with a village once each way and never twice running" {
  play(() => {
    parish = Parish()
    (a, b, c) = (parish.alto, parish.boca, parish.cruz)
    twice = "A round can stop at each village only once going up, and once coming down."
    expect refusal_of_route(parish, [up(a), up(b), up(a)]) == twice
    expect refusal_of_route(parish, [up(c), down(a), down(b), down(a)]) == twice
    expect refusal_of_route(parish, [up(a), up(b), up(c), down(c)])
      == "A round can't stop at the same village twice running."
    expect refusal_of_route(parish, [up(a), down(b), up(c)])
      == "Every stop going up has to come before those coming down."
    expect refusal_of_route(parish, [down(b)]) == "A route has to begin with a stop going up."
    expect refusal_of_route(parish, [up(a), up(c), down(b)]) == "It was saved."
  })
}

test "a route that doesn't come home just once, at its end, is refused" {
  play(() => {
    parish = Parish()
    var entered = EnteredPlan(parish.report().plan)
    stretches = copy entered.route
    entered.route = each(
      List<EnteredStretch>(),
      stretches[..3].list(),
      [EnteredStretch { needed: 5 }] + stretches,
    )
    expect parish.priest.send(Server.rounds.add(entered)) fails e
      and e.message == "A route has to come home once, at its end."
  })
}
