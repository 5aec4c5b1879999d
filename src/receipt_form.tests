// The priest's form for a stop's fuel, while he has a connection.
import test_tabs { css }
import server/scenarios { wait }
import ./main { play }
import ./parish { Parish }
import ./screens { badges, buttons, figures, fill_form, mark_by_form, open_form }

with scenarios

// ## Marking a stop

test "the priest is offered as much of a pledge as fits, and can correct it" with test_tabs {
  play(() => {
    parish = Parish()
    _ = parish.ann.send(parish.pledging(parish.alto, 58))
    tab = parish.open(parish.priest)
    open_form(tab, "Alto")
    expect tab.is_visible("They pledged 58 L. The boat has room for 50 L here.")
    tab.click("Mark as received")
    expect tab.is_visible("Received 50 L")

    mark_by_form(tab, "Alto", given: "58")
    expect tab.has_text(css("dialog"), "That would overfill the boat at Alto")
    tab.type("Liters given by Alto", "0")
    tab.click("Mark as received")
    expect tab.is_visible("Nothing received")

    open_form(tab, "Alto")
    tab.click("Unmark")
    expect tab.is_visible("Pledged 58 L")
    expect not parish.open(parish.ann).is_visible("Receive Alto's fuel")
  })
}

test "a form that he only opened suggests the new pledge" with test_tabs {
  play(() => {
    parish = Parish.with_pledges()
    tab = parish.open(parish.priest)
    open_form(tab, "Alto")
    tab.click("Cancel")
    _ = parish.ann.send(parish.pledging(parish.alto, 20))
    wait(5s)
    open_form(tab, "Alto")
    expect figures(tab, "Alto") == ("20", "")
  })
}

test "the form asks for the liters that the village gave, apart from those bought" with test_tabs {
  play(() => {
    parish = Parish()
    tab = parish.open(parish.priest)
    mark_by_form(tab, "Alto", given: "10", bought: "20")
    expect parish.aboard()[1] == 40 and parish.report().received == 10
  })
}

test "every stop's form says whose liters it asks for, and credits that village with just those"
    with test_tabs {
  play(() => {
    parish = Parish.both_ways()
    tab = parish.open(parish.priest)
    for at, stop in parish.report().stops {
      way = if stop.visit.way is :up { "(going up)" } else { "(coming down)" }
      mark_by_form(tab, "{stop.name} {way}", given: "{at + 1}", bought: "20")
    }

    expect parish.credits() == [6, 6, 3]
    expect parish.report().bought == 100
  })
}

test "the priest marks each of a village's stops by itself" with test_tabs {
  play(() => {
    parish = Parish.both_ways_with_enough()
    parish.receive(parish.alto, 30)
    tab = parish.open(parish.priest)
    open_form(tab, "Alto (coming down)")
    expect tab.is_visible("Fuel from Alto (coming down)")
      and tab.value("Liters given by Alto (coming down)") == "10"
    expect tab.is_visible(
      "The fuel pledged at Boca (going up) and Cruz (going up) will stop counting until you mark it too."
    )
    tab.click("Mark as received")
    expect badges(tab)
      == ["Received 30 L", "30 L not received", "50 L not received", "No pledge", "Received 10 L"]

    open_form(tab, "Alto (going up)")
    tab.click("Unmark")
    expect parish.report().stops.map(it => it.receipt?.given) == [none, none, none, none, some(10)]
  })
}

test "the priest is warned before he goes past a pledge" with test_tabs {
  play(() => {
    parish = Parish()
    _ = parish.ann.send(parish.pledging(parish.alto, 20))
    tab = parish.open(parish.priest)
    open_form(tab, "Cruz")
    expect tab.is_visible("The fuel pledged at Alto will stop counting until you mark it too.")
    tab.type("Liters given by Cruz", "40")
    tab.click("Mark as received")
    expect badges(tab) == ["20 L not received", "No pledge", "Received 40 L"]
    expect tab.has_text(css(".verdict"), "The boat is already past there")
  })
}

test "anything but whole liters is refused, and nothing is saved" with test_tabs {
  play(() => {
    parish = Parish.both_ways_with_enough()
    tab = parish.open(parish.priest)
    mark_by_form(tab, "Alto (going up)", given: "0", bought: each("-1", "2.5", "ten", "10000"))
    expect tab.count(css("dialog .field-error")) == 1 and tab.is_focused("Liters bought here")
    expect parish.report().stops[0].receipt is none
  })
}

test "a save that the server refuses still has Cancel" with test_tabs {
  play(() => {
    parish = Parish.with_pledges()
    tab = parish.open(parish.priest)
    mark_by_form(tab, "Alto", given: "51")
    expect buttons(tab) == ["Cancel", "Mark as received"]
  })
}

// ## Correcting it

test "the priest can correct either figure, and unmarking the stop removes both" with test_tabs {
  play(() => {
    parish = Parish.both_ways_with_enough()
    parish.receive(parish.alto, 10, bought: 20)
    tab = parish.open(parish.priest)
    open_form(tab, "Alto (going up)")
    expect figures(tab, "Alto (going up)") == ("10", "20")
    tab.type("Liters bought here", "15")
    tab.click("Mark as received")
    expect tab.is_visible("The boat would run short between Alto and Boca (going up).")
    expect tab.is_visible("Runs short here first, by 5 L")
    expect tab.has_text(css(".asks"), "No village can make up 5 L")
    expect parish.credits()[0] == 10

    mark_by_form(tab, "Alto (going up)", given: "12")
    expect badges(tab)[..2] == ["Received 12 L", "Bought 15 L"]

    open_form(tab, "Alto (going up)")
    tab.click("Unmark")
    expect badges(tab)[0] == "Pledged 30 L" and not tab.screen().contains("Bought")
    expect parish.credits()[0] == 0 and parish.aboard() == [30, 30, 30, 50, 30, 20]
  })
}

test "a blank or a 0 takes back what was bought, and leaves the village's liters" with test_tabs {
  play(() => {
    parish = Parish.both_ways_with_enough()
    parish.receive(parish.alto, 10, bought: 20)
    tab = parish.open(parish.priest)
    mark_by_form(tab, "Alto (going up)", given: "10", bought: each("", "0"))
    expect badges(tab)[0] == "Received 10 L" and not tab.screen().contains("Bought")

    mark_by_form(tab, "Alto (going up)", given: "10", bought: "5")
    expect badges(tab)[..2] == ["Received 10 L", "Bought 5 L"]
  })
}

test "liters that the priest types and then cancels don't come back" with test_tabs {
  play(() => {
    parish = Parish()
    parish.receive(parish.alto, 20)
    tab = parish.open(parish.priest)
    fill_form(tab, "Alto", given: "33")
    (button, liters) = each(("Cancel", "20"), ("Unmark", ""))
    tab.click(button)
    open_form(tab, "Alto")
    expect tab.value("Liters given by Alto") == liters
  })
}
