import tasks
import server/scenarios
import ./main { play }
import ./parish { Parish }

with scenarios

test "what's received takes the place of the pledge, until it's unmarked" {
  play(() => {
    parish = Parish()
    _ = parish.ann.send(parish.pledging(parish.alto, 30))
    parish.receive(parish.alto, 12)
    expect parish.report().loaded_on_the_way == 12 and parish.report().first_short == 1

    expect parish.priest.send(unmarking(parish, 11)) fails e and e.code == "changed_elsewhere"
    parish.priest.send(unmarking(parish, 12))
    expect parish.report().loaded_on_the_way == 30
  })
}

fn unmarking(parish: Parish, seen: Liters) -> calls.ExportCall<()> {
  Server.receipts.unmark(parish.lent, parish.alto, Seen.of(some(seen)))
}

test "a pledge that the boat has gone past doesn't count, and can't change" {
  play(() => {
    parish = Parish()
    _ = parish.ann.send(parish.pledging(parish.alto, 30))
    parish.receive(parish.boca, 5)
    expect parish.report().loaded_on_the_way == 5
    expect parish.ann.send(parish.pledging(parish.alto, 40)) fails e
      and e.message == "The boat has already been to your village, so its pledge can't change."
  })
}

test "a coordinator can't mark fuel as received, even from her own village" {
  play(() => {
    parish = Parish()
    expect parish.ann.send(parish.marking(parish.alto, 10)) fails e
      and e.message == "Only the priest can mark fuel as received."
    parish.receive(parish.alto, 10)
    expect parish.ann.send(unmarking(parish, 10)) fails e and e.kind is :forbidden
  })
}

test "no more is received than fits, whichever stop is marked first" {
  play(() => {
    parish = Parish()
    expect parish.receive(parish.alto, 51) fails e
      and e.message.contains("at Alto, where it has room for 50 L")
    parish.receive(parish.boca, 55)
    expect parish.receive(parish.alto, 21) fails e
      and e.message.contains("at Boca, where it has room for 54 L")
    parish.receive(parish.alto, 20)
    expect parish.receive("nowhere", 1) fails e and e.message == "This round doesn't stop there."
  })
}

test "a new plan has to agree with what's been received" {
  play(() => {
    parish = Parish()
    parish.receive(parish.alto, 50)
    expect parish.replan(it => it.capacity = 59) fails e and e.message.contains("overfill the boat")
    expect parish.replan(it => { _ = it.stops.remove(0) }) fails e
      and e.message.contains("has to stay on the route")
  })
}

test "if a pledge and a receipt cross, the receipt is what counts" {
  play(() => {
    parish = Parish()
    (pledge, mark) = (parish.pledging(parish.alto, 30), parish.marking(parish.alto, 12))
    replies = simulate(only: [], () => tasks.map_index(2, i => {
      if i == 0 { parish.ann.post_call(pledge) } else { parish.priest.post_call(mark) }
    }))

    report = parish.report()
    expect report.loaded_on_the_way == 12
    expect (replies[0].status() == 200) == (report.stops[0].pledge is not none)
  })
}
