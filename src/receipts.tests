// What the server accepts as a stop's fuel, whether it was received or bought.
import tasks
import test_tabs { css }
import server/scenarios { becomes_true }
import ./main { play }
import ./parish { Parish }

with scenarios

test "what's received takes the place of the pledge, until it's unmarked" {
  play(() => {
    parish = Parish()
    _ = parish.ann.send(parish.pledging(parish.alto, 30))
    parish.receive(parish.alto, 11)
    out_of_date = parish.unmarking(parish.alto)
    parish.receive(parish.alto, 12)
    expect parish.report().from_villages == 12 and parish.report().first_short == 1

    expect parish.priest.send(out_of_date) fails e and e.code == "changed_elsewhere"
    parish.unmark(parish.alto)
    expect parish.report().from_villages == 30
  })
}

test "a pledge that the boat has gone past doesn't count, and can't change" {
  play(() => {
    parish = Parish()
    _ = parish.ann.send(parish.pledging(parish.alto, 30))
    parish.receive(parish.boca, 5)
    expect parish.report().from_villages == 5
    expect parish.ann.send(parish.pledging(parish.alto, 40)) fails e
      and e.message == "The boat has already been to your village, so its pledge can't change."
  })
}

test "a village's credit is what was received at both of its stops" {
  play(() => {
    parish = Parish.both_ways_with_enough()
    for (id, liters) in [(parish.alto, 30), (parish.boca, 30), (parish.cruz, 50)] {
      parish.receive(id, liters)
    }

    expect parish.receive(parish.boca, 21, way: :down) fails e
      and e.message.contains("at Boca (coming down), where it has room for 20 L")
    parish.receive(parish.boca, 20, way: :down)
    expect parish.credits() == [30, 50, 50] and parish.shares() == [22, 43, 65]
    expect parish.giving().gifts.filter(it => it.village == "Boca").map(it => it.liters) == [30, 20]
    expect parish.report().received == 130
    expect parish.replan(it => { _ = it.stops.remove(3) }) fails e
      and e.message.starts_with("Boca (coming down) has to stay on the route")

    parish.unmark(parish.boca, way: :down)
    expect parish.credits() == [30, 30, 50]
  })
}

// ## Who may mark it

test "a coordinator can't mark fuel as received, even from her own village" {
  play(() => {
    parish = Parish()
    expect parish.ann.send(parish.marking(parish.alto, 10)) fails e
      and e.message == "Only the priest can mark fuel as received."
    parish.receive(parish.alto, 10)
    expect parish.ann.send(parish.unmarking(parish.alto)) fails e and e.kind is :forbidden
  })
}

test "a coordinator can't enter bought fuel" {
  play(() => {
    parish = Parish.both_ways_with_enough()
    expect parish.ann.send(parish.marking(parish.alto, 0, bought: 30)) fails e
      and e.kind is :forbidden
    expect parish.report().stops[0].receipt is none
  })
}

// ## It has to agree with the plan

test "no more is received than fits, whichever stop is marked first" {
  play(() => {
    parish = Parish()
    expect parish.receive(parish.alto, 51) fails e
      and e.message.contains("at Alto, where it has room for 50 L")
    parish.receive(parish.boca, 55)
    expect parish.receive(parish.alto, 21) fails e
      and e.message.contains("at Boca, where it has room for 54 L")
    parish.receive(parish.alto, 20)
    expect parish.receive("nowhere", 1) fails e and e.message == "This round doesn't stop there."
  })
}

test "no more is bought than fits beside the village's fuel, here or at a later stop" {
  play(() => {
    parish = Parish.both_ways()
    overfills = "That would overfill the boat at Alto (going up), where it has room for 50 L. Check the liters received and bought, and those in the plan."
    for (given, bought) in [(30, 21), (9_999, 9_999)] {
      expect parish.receive(parish.alto, given, bought: bought) fails e and e.message == overfills
    }

    parish.receive(parish.boca, 40)
    expect parish.receive(parish.alto, 30, bought: 11) fails e
      and e.message.contains("at Boca (going up), where it has room for 39 L")
    parish.receive(parish.alto, 30, bought: 10)
    expect parish.replan(it => it.stops[1].needed = 29) fails e
      and e.message.contains("overfill the boat at Boca")
  })
}

test "a new plan has to agree with what's been received" {
  play(() => {
    parish = Parish()
    parish.receive(parish.alto, 50)
    expect parish.replan(it => it.capacity = 59) fails e and e.message.contains("overfill the boat")
    expect parish.replan(it => { _ = it.stops.remove(0) }) fails e
      and e.message.contains("has to stay on the route")
  })
}

test "a stop that's marked, even 0 L, can't change direction" {
  play(() => {
    parish = Parish()
    expect parish.receive(parish.cruz, 0, way: :down) fails e
      and e.message == "This round doesn't stop there."
    parish.receive(parish.cruz, 0)
    expect parish.replan(it => it.stops[2].way = :down) fails e
      and e.message.starts_with("Cruz (going up) has to stay on the route")
  })
}

// ## Two people at once

test "if a pledge and a receipt cross, the receipt is what counts" {
  play(() => {
    parish = Parish()
    (pledge, mark) = (parish.pledging(parish.alto, 30), parish.marking(parish.alto, 12))
    replies = simulate(only: [], () => tasks.map_index(2, i => {
      if i == 0 { parish.ann.post_call(pledge) } else { parish.priest.post_call(mark) }
    }))

    report = parish.report()
    expect report.from_villages == 12
    expect (replies[0].status() == 200) == (report.stops[0].pledge is not none)
  })
}

test "a screen that hasn't seen what was bought doesn't undo it" {
  play(() => {
    parish = Parish.both_ways()
    parish.receive(parish.alto, 10)
    unmarking = parish.unmarking(parish.alto)
    corrections = [
      parish.marking(parish.alto, 10, bought: 20),
      parish.marking(parish.alto, 10, bought: 5),
    ]
    are_saved = simulate(
      only: [],
      () => tasks.map_index(2, i => parish.priest.post_call(corrections[i]).status() == 200),
    )
    expect are_saved[0] != are_saved[1]
    expect parish.priest.send(unmarking) fails e and e.code == "changed_elsewhere"
    expect parish.report().stops[0].receipt?.bought == if are_saved[0] { 20 } else { 5 }
  })
}

test "a coordinator whose pledge arrives after the boat is told so" with test_tabs {
  play(() => {
    parish = Parish()
    tab = parish.open(parish.ann)
    tab.type("Liters", "20")
    tab.set_network(:late_request(1s))
    tab.click("Send the pledge")
    parish.receive(parish.alto, 10)
    expect becomes_true(
      10s,
      () => tab.has_text(css("body"), "The boat has already been to your village"),
    )
    expect not tab.is_visible("Send the pledge")
  })
}

test "a shortage behind the boat doesn't hide the one ahead of it" with test_tabs {
  play(() => {
    parish = Parish()
    parish.receive(parish.alto, 14)
    parish.receive(parish.boca, 20)
    tab = parish.open(parish.priest)
    expect tab.has_text(css(".stretch.first"), "Runs short here first, by 1 L")
    expect tab.has_text(
      css(".verdict"),
      "Still ahead, it would run 35 L short between Cruz and Mission.",
    )
  })
}

test "all along a round, the warning names the next stretch that's short" (gifts: [u8; 3])
    with test_tabs {
  play(() => {
    parish = Parish()
    for at, gift in gifts {
      stop = parish.report().stops[at]
      parish.receive(stop.visit.village_id, gift % (stop.room + 1))
      next =
        parish.report().stretches[at + 1..].first_where(it => it.passage.missing > 0) else continue
      expect parish.open(parish.priest)
        .has_text(css(".verdict"), "short between {next.from} and {next.to}.")
    }
  })
}
