import tasks
import test_tabs { css }
import server/scenarios { becomes_true, wait }
import ./main { play }
import ./parish { Parish, down, up }
import ./screens { badges, fill_form, mark_by_form, open_form }

with scenarios

test "what's received takes the place of the pledge, until it's unmarked" {
  play(() => {
    parish = Parish()
    _ = parish.ann.send(parish.pledging(parish.alto, 30))
    parish.receive(parish.alto, 11)
    out_of_date = parish.unmarking(parish.alto)
    parish.receive(parish.alto, 12)
    expect parish.report().from_villages == 12 and parish.report().first_short == 1

    expect parish.priest.send(out_of_date) fails e and e.code == "changed_elsewhere"
    parish.unmark(parish.alto)
    expect parish.report().from_villages == 30
  })
}

test "a pledge that the boat has gone past doesn't count, and can't change" {
  play(() => {
    parish = Parish()
    _ = parish.ann.send(parish.pledging(parish.alto, 30))
    parish.receive(parish.boca, 5)
    expect parish.report().from_villages == 5
    expect parish.ann.send(parish.pledging(parish.alto, 40)) fails e
      and e.message == "The boat has already been to your village, so its pledge can't change."
  })
}

test "a coordinator can't mark fuel as received, even from her own village" {
  play(() => {
    parish = Parish()
    expect parish.ann.send(parish.marking(parish.alto, 10)) fails e
      and e.message == "Only the priest can mark fuel as received."
    parish.receive(parish.alto, 10)
    expect parish.ann.send(parish.unmarking(parish.alto)) fails e and e.kind is :forbidden
  })
}

test "no more is received than fits, whichever stop is marked first" {
  play(() => {
    parish = Parish()
    expect parish.receive(parish.alto, 51) fails e
      and e.message.contains("at Alto, where it has room for 50 L")
    parish.receive(parish.boca, 55)
    expect parish.receive(parish.alto, 21) fails e
      and e.message.contains("at Boca, where it has room for 54 L")
    parish.receive(parish.alto, 20)
    expect parish.receive("nowhere", 1) fails e and e.message == "This round doesn't stop there."
  })
}

test "a new plan has to agree with what's been received" {
  play(() => {
    parish = Parish()
    parish.receive(parish.alto, 50)
    expect parish.replan(it => it.capacity = 59) fails e and e.message.contains("overfill the boat")
    expect parish.replan(it => { _ = it.stops.remove(0) }) fails e
      and e.message.contains("has to stay on the route")
  })
}

test "if a pledge and a receipt cross, the receipt is what counts" {
  play(() => {
    parish = Parish()
    (pledge, mark) = (parish.pledging(parish.alto, 30), parish.marking(parish.alto, 12))
    replies = simulate(only: [], () => tasks.map_index(2, i => {
      if i == 0 { parish.ann.post_call(pledge) } else { parish.priest.post_call(mark) }
    }))

    report = parish.report()
    expect report.from_villages == 12
    expect (replies[0].status() == 200) == (report.stops[0].pledge is not none)
  })
}

// ## Both ways

test "a village's credit is what was received at both of its stops" {
  play(() => {
    parish = Parish.both_ways_with_enough()
    for (id, liters) in [(parish.alto, 30), (parish.boca, 30), (parish.cruz, 50)] {
      parish.receive(id, liters)
    }

    expect parish.receive(parish.boca, 21, way: :down) fails e
      and e.message.contains("at Boca (coming down), where it has room for 20 L")
    parish.receive(parish.boca, 20, way: :down)
    expect parish.credits() == [30, 50, 50] and parish.shares() == [22, 43, 65]
    expect parish.giving().gifts.filter(it => it.village == "Boca").map(it => it.liters) == [30, 20]
    expect parish.report().received == 130
    expect parish.replan(it => { _ = it.stops.remove(3) }) fails e
      and e.message.starts_with("Boca (coming down) has to stay on the route")

    parish.unmark(parish.boca, way: :down)
    expect parish.credits() == [30, 30, 50]
  })
}

test "a stop that's marked, even 0 L, can't change direction" {
  play(() => {
    parish = Parish()
    expect parish.receive(parish.cruz, 0, way: :down) fails e
      and e.message == "This round doesn't stop there."
    parish.receive(parish.cruz, 0)
    expect parish.replan(it => it.stops[2].way = :down) fails e
      and e.message.starts_with("Cruz (going up) has to stay on the route")
  })
}

// ## Through the page

test "the priest is offered as much of a pledge as fits, and can correct it" with test_tabs {
  play(() => {
    parish = Parish()
    _ = parish.ann.send(parish.pledging(parish.alto, 58))
    tab = parish.open(parish.priest)
    open_form(tab, "Alto")
    expect tab.is_visible("They pledged 58 L. The boat has room for 50 L here.")
    tab.click("Mark as received")
    expect tab.is_visible("Received 50 L")

    mark_by_form(tab, "Alto", given: "58")
    expect tab.has_text(css("dialog"), "That would overfill the boat at Alto")
    tab.type("Liters given by Alto", "0")
    tab.click("Mark as received")
    expect tab.is_visible("Nothing received")

    open_form(tab, "Alto")
    tab.click("Unmark")
    expect tab.is_visible("Pledged 58 L")
    expect not parish.open(parish.ann).is_visible("Receive Alto's fuel")
  })
}

test "the form asks for the liters that the village gave, apart from those bought" with test_tabs {
  play(() => {
    parish = Parish()
    tab = parish.open(parish.priest)
    mark_by_form(tab, "Alto", given: "10", bought: "20")
    expect parish.aboard()[1] == 40 and parish.report().received == 10
  })
}

test "every stop's form says whose liters it asks for, and credits that village with just those"
    with test_tabs {
  play(() => {
    parish = Parish.both_ways()
    tab = parish.open(parish.priest)
    for at, stop in parish.report().stops {
      way = if stop.visit.way is :up { "(going up)" } else { "(coming down)" }
      mark_by_form(tab, "{stop.name} {way}", given: "{at + 1}", bought: "20")
    }

    expect parish.credits() == [6, 6, 3]
    expect parish.report().bought == 100
  })
}

test "the priest is warned before he goes past a pledge" with test_tabs {
  play(() => {
    parish = Parish()
    _ = parish.ann.send(parish.pledging(parish.alto, 20))
    tab = parish.open(parish.priest)
    open_form(tab, "Cruz")
    expect tab.is_visible("The fuel pledged at Alto will stop counting until you mark it too.")
    tab.type("Liters given by Cruz", "40")
    tab.click("Mark as received")
    expect badges(tab) == ["20 L not received", "No pledge", "Received 40 L"]
    expect tab.has_text(css(".verdict"), "The boat is already past there")
  })
}

test "a coordinator whose pledge arrives after the boat is told so" with test_tabs {
  play(() => {
    parish = Parish()
    tab = parish.open(parish.ann)
    tab.type("Liters", "20")
    tab.set_network(:late_request(1s))
    tab.click("Send the pledge")
    parish.receive(parish.alto, 10)
    expect becomes_true(
      10s,
      () => tab.has_text(css("body"), "The boat has already been to your village"),
    )
    expect not tab.is_visible("Send the pledge")
  })
}

test "a shortage behind the boat doesn't hide the one ahead of it" with test_tabs {
  play(() => {
    parish = Parish()
    parish.receive(parish.alto, 14)
    parish.receive(parish.boca, 20)
    tab = parish.open(parish.priest)
    expect tab.has_text(css(".stretch.first"), "Runs short here first, by 1 L")
    expect tab.has_text(
      css(".verdict"),
      "Still ahead, it would run 35 L short between Cruz and Mission.",
    )
  })
}

test "all along a round, the warning names the next stretch that's short" (gifts: [u8; 3])
    with test_tabs {
  play(() => {
    parish = Parish()
    for at, gift in gifts {
      stop = parish.report().stops[at]
      parish.receive(stop.visit.village_id, gift % (stop.room + 1))
      next =
        parish.report().stretches[at + 1..].first_where(it => it.passage.missing > 0) else continue
      expect parish.open(parish.priest)
        .has_text(css(".verdict"), "short between {next.from} and {next.to}.")
    }
  })
}

test "liters that the priest types with no connection are there to send the next day"
    with test_tabs {
  play(() => {
    parish = Parish()
    _ = parish.ann.send(parish.pledging(parish.alto, 40))
    tab = parish.open(parish.priest)
    tab.set_network(:offline)
    mark_by_form(tab, "Alto", given: "33")
    wait(1m)
    tab.hide()
    wait(24h)
    tab.set_network(:ok)
    tab.show()
    wait(1m)
    tab.reload()
    open_form(tab, "Alto")
    expect tab.value("Liters given by Alto") == "33"
    tab.click("Mark as received")
    expect tab.is_visible("Received 33 L")
  })
}

test "liters that the priest types and then cancels don't come back" with test_tabs {
  play(() => {
    parish = Parish()
    parish.receive(parish.alto, 20)
    tab = parish.open(parish.priest)
    fill_form(tab, "Alto", given: "33")
    (button, liters) = each(("Cancel", "20"), ("Unmark", ""))
    tab.click(button)
    open_form(tab, "Alto")
    expect tab.value("Liters given by Alto") == liters
  })
}

test "the priest marks each of a village's stops by itself" with test_tabs {
  play(() => {
    parish = Parish.both_ways_with_enough()
    parish.receive(parish.alto, 30)
    tab = parish.open(parish.priest)
    open_form(tab, "Alto (coming down)")
    expect tab.is_visible("Fuel from Alto (coming down)")
      and tab.value("Liters given by Alto (coming down)") == "10"
    expect tab.is_visible(
      "The fuel pledged at Boca (going up) and Cruz (going up) will stop counting until you mark it too."
    )
    tab.click("Mark as received")
    expect badges(tab)
      == ["Received 30 L", "30 L not received", "50 L not received", "No pledge", "Received 10 L"]

    open_form(tab, "Alto (going up)")
    tab.click("Unmark")
    expect parish.report().stops.map(it => it.receipt?.given) == [none, none, none, none, some(10)]
  })
}

test "liters that he typed and didn't send for one stop aren't offered at the other"
    with test_tabs {
  play(() => {
    parish = Parish.both_ways()
    tab = parish.open(parish.priest)
    fill_form(tab, "Boca (going up)", given: "33")
    wait(5s)
    tab.reload()
    (way, liters) = each(("going up", "33"), ("coming down", ""))
    open_form(tab, "Boca ({way})")
    expect tab.value("Liters given by Boca ({way})") == liters
  })
}
