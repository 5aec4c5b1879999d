// What the server accepts as a stop's fuel, whether it was received or bought.
import tasks
import server/scenarios
import ./main { play }
import ./parish { Parish }

with scenarios

// ## Who may mark it

test "a coordinator can't mark fuel as received, even from her own village" {
  play(() => {
    parish = Parish()
    expect parish.ann.send(parish.marking(parish.alto, 10)) fails e
      and e.message == "Only the priest can mark fuel as received."
    parish.receive(parish.alto, 10)
    expect parish.ann.send(parish.unmarking(parish.alto)) fails e and e.kind is :forbidden
  })
}

test "a coordinator can't enter bought fuel" {
  play(() => {
    parish = Parish.both_ways_with_enough()
    expect parish.ann.send(parish.marking(parish.alto, 0, bought: 30)) fails e
      and e.kind is :forbidden
    expect parish.report().stops[0].receipt is none
  })
}

// ## It has to agree with the plan

test "no more is received than fits, whichever stop is marked first" {
  play(() => {
    parish = Parish()
    expect parish.receive(parish.alto, 51) fails e
      and e.message.contains("at Alto, where it has room for 50 L")
    parish.receive(parish.boca, 55)
    expect parish.receive(parish.alto, 21) fails e
      and e.message.contains("at Boca, where it has room for 54 L")
    parish.receive(parish.alto, 20)
    expect parish.receive("nowhere", 1) fails e and e.message == "This round doesn't stop there."
  })
}

test "no more is bought than fits beside the village's fuel, here or at a later stop" {
  play(() => {
    parish = Parish.both_ways()
    overfills = "That would overfill the boat at Alto (going up), where it has room for 50 L. Check the liters received and bought, and those in the plan."
    for (given, bought) in [(30, 21), (9_999, 9_999)] {
      expect parish.receive(parish.alto, given, bought: bought) fails e and e.message == overfills
    }

    parish.receive(parish.boca, 40)
    expect parish.receive(parish.alto, 30, bought: 11) fails e
      and e.message.contains("at Boca (going up), where it has room for 39 L")
    parish.receive(parish.alto, 30, bought: 10)
    expect parish.replan(it => it.stops[1].needed = 29) fails e
      and e.message.contains("overfill the boat at Boca")
  })
}

test "a new plan has to agree with what's been received" {
  play(() => {
    parish = Parish()
    parish.receive(parish.alto, 50)
    expect parish.replan(it => it.capacity = 59) fails e and e.message.contains("overfill the boat")
    expect parish.replan(it => { _ = it.stops.remove(0) }) fails e
      and e.message.contains("has to stay on the route")
  })
}

test "a stop that's marked, even 0 L, can't change direction" {
  play(() => {
    parish = Parish()
    expect parish.receive(parish.cruz, 0, way: :down) fails e
      and e.message == "This round doesn't stop there."
    parish.receive(parish.cruz, 0)
    expect parish.replan(it => it.stops[2].way = :down) fails e
      and e.message.starts_with("Cruz (going up) has to stay on the route")
  })
}

// ## Two people at once

test "if a pledge and a receipt cross, the receipt is what counts" {
  play(() => {
    parish = Parish()
    (pledge, mark) = (parish.pledging(parish.alto, 30), parish.marking(parish.alto, 12))
    replies = simulate(only: [], () => tasks.map_index(2, i => {
      if i == 0 { parish.ann.post_call(pledge) } else { parish.priest.post_call(mark) }
    }))

    report = parish.report()
    expect report.from_villages == 12
    expect (replies[0].status() == 200) == (report.stops[0].pledge is not none)
  })
}

test "a screen that hasn't seen what was bought doesn't undo it" {
  play(() => {
    parish = Parish.both_ways()
    parish.receive(parish.alto, 10)
    unmarking = parish.unmarking(parish.alto)
    corrections = [
      parish.marking(parish.alto, 10, bought: 20),
      parish.marking(parish.alto, 10, bought: 5),
    ]
    are_saved = simulate(
      only: [],
      () => tasks.map_index(2, i => parish.priest.post_call(corrections[i]).status() == 200),
    )
    expect are_saved[0] != are_saved[1]
    expect parish.priest.send(unmarking) fails e and e.code == "changed_elsewhere"
    expect parish.report().stops[0].receipt?.bought == if are_saved[0] { 20 } else { 5 }
  })
}
