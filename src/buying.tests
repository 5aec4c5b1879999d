// Fuel that the priest buys, on the round that comes back. parish.tests has the route.
import tasks
import test_tabs { BrowserTab, css }
import server/scenarios { wait }
import ./main { play }
import ./parish { Parish, up }
import ./round { Status }
import ./screens { badges, figures, mark_by_form, open_form, reconnect }

with scenarios

test "bought fuel makes up a short stretch, and earns no credit" with test_tabs {
  play(() => {
    parish = Parish.both_ways_with_enough()
    tab = parish.open(parish.priest)
    mark_by_form(tab, "Alto (going up)", given: "0", bought: "")
    expect tab.is_visible("The boat would run short between Alto and Boca (going up).")
    expect tab.is_visible("Runs short here first, by 30 L") and not tab.screen().contains("Bought")

    mark_by_form(tab, "Alto (going up)", given: "0", bought: "30")
    expect tab.is_visible("There's enough fuel for the whole round.")
    expect parish.aboard() == [30, 30, 30, 50, 30, 20]
    expect tab.texts(css(".stats > div")) == [
      "The round needs 150 L",
      "Aboard at the start 30 L",
      "From the villages 90 L",
      "Bought on the way 30 L",
      "Still missing 0 L",
    ]
    expect tab.texts(css(".up .gain")) == ["+30", "+30", "+30"]
    expect badges(parish.open(parish.ann))[..3]
      == ["Nothing received", "Bought 30 L", "Pledged 30 L"]
    expect parish.credits() == [0, 0, 0] and parish.shares() == [0, 0, 0]
  })
}

test "the totals, the list of rounds and the Giving screen have just what the village gave"
    with test_tabs {
  play(() => {
    parish = Parish.both_ways_with_enough()
    parish.receive(parish.alto, 10, bought: 20)
    expect parish.open(parish.ann).texts(css(".stats dd"))
      == ["150 L", "30 L", "100 L", "20 L", "0 L"]
    expect parish.ann.open_tab("/rounds").texts(css("tbody tr"))
      == ["Lent round Mar 8, 2027 Enough fuel 150 L 10 L"]

    year = parish.giving()
    expect year.total == 10 and year.gifts.map(it => "{it.village} {it.liters}") == ["Alto 10"]
    expect parish.credits() == [10, 0, 0] and parish.shares() == [2, 3, 5]
  })
}

test "the priest can correct either figure, and unmarking the stop removes both" with test_tabs {
  play(() => {
    parish = Parish.both_ways_with_enough()
    parish.receive(parish.alto, 10, bought: 20)
    tab = parish.open(parish.priest)
    open_form(tab, "Alto (going up)")
    expect figures(tab, "Alto (going up)") == ("10", "20")
    tab.type("Liters bought here", "15")
    tab.click("Mark as received")
    expect tab.is_visible("The boat would run short between Alto and Boca (going up).")
    expect tab.is_visible("Runs short here first, by 5 L")
    expect tab.has_text(css(".asks"), "No village can make up 5 L")
    expect parish.credits()[0] == 10

    mark_by_form(tab, "Alto (going up)", given: "12")
    expect badges(tab)[..2] == ["Received 12 L", "Bought 15 L"]

    open_form(tab, "Alto (going up)")
    tab.click("Unmark")
    expect badges(tab)[0] == "Pledged 30 L" and not tab.screen().contains("Bought")
    expect parish.credits()[0] == 0 and parish.aboard() == [30, 30, 30, 50, 30, 20]
  })
}

test "a blank or a 0 takes back what was bought, and leaves the village's liters" with test_tabs {
  play(() => {
    parish = Parish.both_ways_with_enough()
    parish.receive(parish.alto, 10, bought: 20)
    tab = parish.open(parish.priest)
    mark_by_form(tab, "Alto (going up)", given: "10", bought: each("", "0"))
    expect badges(tab)[0] == "Received 10 L" and not tab.screen().contains("Bought")

    mark_by_form(tab, "Alto (going up)", given: "10", bought: "5")
    expect badges(tab)[..2] == ["Received 10 L", "Bought 5 L"]
  })
}

test "the villages are asked only for what's still missing" {
  play(() => {
    parish = Parish.both_ways()
    parish.receive(parish.alto, 0, bought: 45)
    report = parish.report()
    expect report.first_short == 2 and report.stretches[2].passage.missing == 15
    expect report.missing == 75 and report.stops.map(it => it.asked) == [0, 25, 40, 0, 10]
  })
}

test "each of a village's stops has its own bought fuel" with test_tabs {
  play(() => {
    parish = Parish.both_ways_with_enough()
    parish.receive(parish.alto, 30)
    parish.receive(parish.boca, 10, bought: 20)
    parish.receive(parish.cruz, 50)
    tab = parish.open(parish.priest)
    open_form(tab, "Boca (coming down)")
    expect tab.value("Liters bought here") == ""
    tab.type("Liters given by Boca (coming down)", "0")
    tab.type("Liters bought here", "10")
    tab.click("Mark as received")
    expect parish.open(parish.bo).texts(css(".village .fuel")) == [
      "Received 30 L",
      "Received 10 L Bought 20 L",
      "Received 50 L",
      "Nothing received Bought 10 L",
      "Pledged 10 L",
    ]
    expect tab.texts(css(".stats dd")) == ["150 L", "30 L", "100 L", "30 L", "0 L"]
    expect tab.has_text(css(".verdict"), "gets home with 10 L to spare")
    expect parish.credits() == [30, 10, 50] and parish.shares() == [15, 30, 45]
  })
}

test "anything but whole liters is refused, and nothing is saved" with test_tabs {
  play(() => {
    parish = Parish.both_ways_with_enough()
    tab = parish.open(parish.priest)
    mark_by_form(tab, "Alto (going up)", given: "0", bought: each("-1", "2.5", "ten", "10000"))
    expect tab.count(css("dialog .field-error")) == 1 and tab.is_focused("Liters bought here")
    expect parish.report().stops[0].receipt is none
  })
}

test "a coordinator can't enter bought fuel" {
  play(() => {
    parish = Parish.both_ways_with_enough()
    expect parish.ann.send(parish.marking(parish.alto, 0, bought: 30)) fails e
      and e.kind is :forbidden
    expect parish.report().stops[0].receipt is none
  })
}

test "no more is bought than fits beside the village's fuel, here or at a later stop" {
  play(() => {
    parish = Parish.both_ways()
    overfills = "That would overfill the boat at Alto (going up), where it has room for 50 L. Check the liters received and bought, and those in the plan."
    for (given, bought) in [(30, 21), (9_999, 9_999)] {
      expect parish.receive(parish.alto, given, bought: bought) fails e and e.message == overfills
    }

    parish.receive(parish.boca, 40)
    expect parish.receive(parish.alto, 30, bought: 11) fails e
      and e.message.contains("at Boca (going up), where it has room for 39 L")
    parish.receive(parish.alto, 30, bought: 10)
    expect parish.replan(it => it.stops[1].needed = 29) fails e
      and e.message.contains("overfill the boat at Boca")
  })
}

test "a screen that hasn't seen what was bought doesn't undo it" {
  play(() => {
    parish = Parish.both_ways()
    parish.receive(parish.alto, 10)
    unmarking = parish.unmarking(parish.alto)
    corrections = [
      parish.marking(parish.alto, 10, bought: 20),
      parish.marking(parish.alto, 10, bought: 5),
    ]
    are_saved = simulate(
      only: [],
      () => tasks.map_index(2, i => parish.priest.post_call(corrections[i]).status() == 200),
    )
    expect are_saved[0] != are_saved[1]
    expect parish.priest.send(unmarking) fails e and e.code == "changed_elsewhere"
    expect parish.report().stops[0].receipt?.bought == if are_saved[0] { 20 } else { 5 }
  })
}

test "bought fuel that he typed and didn't send is there after a reload" with test_tabs {
  play(() => {
    parish = Parish.both_ways_with_enough()
    tab = parish.open(parish.priest)
    tab.set_network(:offline)
    mark_by_form(tab, "Alto (going up)", given: "10", bought: "20")
    wait(1m)
    reconnect(tab)
    tab.reload()
    open_form(tab, "Alto (going up)")
    expect figures(tab, "Alto (going up)") == ("10", "20")
    tab.click("Mark as received")
    expect badges(tab)[..2] == ["Received 10 L", "Bought 20 L"]
  })
}

test "bought fuel leaves room for a village's name, and the totals fit in a row on a desktop"
    with test_tabs {
  play(() => {
    parish = Parish.both_ways()
    parish.receive(parish.alto, 10, bought: 20)
    tab = parish.open(parish.priest)
    for width in [360, 500] {
      tab.resize(width, 800)
      expect tab.bounding_boxes(css(".village .name")).all(it => it.width >= 120.0)
    }

    tab.resize(1200, 800)
    totals = tab.bounding_boxes(css(".stats > div"))
    expect totals.size == 5 and totals.all(it => it.y == totals[0].y)
  })
}
