// Which fuel the boat can count on, and where it would run short. parish.tests has the routes.
import server/scenarios
import ./main { play }
import ./parish { Parish }
import ./reports

with scenarios

test "a planned round is followed from home to home" {
  play(() => {
    report = Parish().report()
    expect report.stretches.map(it => "{it.from} to {it.to}: {it.passage.missing}")
      == ["Mission to Alto: 0", "Alto to Boca: 15", "Boca to Cruz: 15", "Cruz to Mission: 40"]
    expect report.first_short == 1 and report.needed == 100 and report.missing == 70
  })
}

test "a pledge counts only for the stretches after its village" {
  play(() => {
    parish = Parish()
    _ = parish.bo.send(parish.pledging(parish.boca, 60))
    expect parish.report().first_short == 1 and parish.report().missing == 15
    _ = parish.ann.send(parish.pledging(parish.alto, 15))
    expect parish.report().first_short is none
  })
}

test "a pledge counts only as far as it fits" {
  play(() => {
    parish = Parish()
    _ = parish.ann.send(parish.pledging(parish.alto, 500))
    report = parish.report()
    expect report.from_villages == 50 and report.first_short == 3 and report.missing == 20
  })
}

test "a pledge counts only for its own round" {
  play(() => {
    parish = Parish()
    other = parish.with_new_round(parish.report().plan)
    _ = parish.ann.send(parish.pledging(parish.alto, 15))
    report = parish.ann.send(Server.reports.one(other.round_id))
    expect report.missing == 70 and report.stops[0].pledge is none
  })
}

test "fuel that's pledged for the way down gets the boat home, where one tank wouldn't" {
  play(() => {
    parish = Parish.both_ways_with_enough()
    expect parish.aboard() == [30, 30, 30, 50, 30, 20] and parish.report().first_short is none
    expect parish.report().stretches[5].passage.left == 0

    parish.replan(it => (it.stops, it.needed_home) = (it.stops[..3], 60))
    expect parish.report().missing == 10 and parish.report().beyond_help == 10
  })
}

test "what won't fit going up isn't carried over, and a pledge of 0 is for one stop" {
  play(() => {
    parish = Parish.both_ways()
    parish.pledge_going_up(70, 10, 50)
    expect parish.report().stops.map(it => it.left_behind) == [20, 0, 0, 0, 0]
    expect parish.report().first_short == 5 and parish.report().missing == 10
    expect parish.asked() == [0, 0, 0, 10, 0]

    _ = parish.bo.send(parish.pledging(parish.boca, 0, way: :down))
    expect parish.asked() == [0, 0, 0, 0, 10] and parish.aboard() == [30, 50, 30, 50, 30, 10]
  })
}

test "what's received takes the place of the pledge, until it's unmarked" {
  play(() => {
    parish = Parish()
    _ = parish.ann.send(parish.pledging(parish.alto, 30))
    parish.receive(parish.alto, 11)
    out_of_date = parish.unmarking(parish.alto)
    parish.receive(parish.alto, 12)
    expect parish.report().from_villages == 12 and parish.report().first_short == 1

    expect parish.priest.send(out_of_date) fails e and e.code == "changed_elsewhere"
    parish.unmark(parish.alto)
    expect parish.report().from_villages == 30
  })
}

test "a pledge that the boat has gone past doesn't count, and can't change" {
  play(() => {
    parish = Parish()
    _ = parish.ann.send(parish.pledging(parish.alto, 30))
    parish.receive(parish.boca, 5)
    expect parish.report().from_villages == 5
    expect parish.ann.send(parish.pledging(parish.alto, 40)) fails e
      and e.message == "The boat has already been to your village, so its pledge can't change."
  })
}
