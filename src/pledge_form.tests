// A coordinator's form for her village's pledge.
import test_tabs { css }
import server/scenarios { becomes_true, wait }
import ./main { play }
import ./parish { Parish }
import ./people { invited }
import ./pledges { Offer }

with scenarios

test "a coordinator pledges, and the priest's open screen shows it" with test_tabs {
  play(() => {
    parish = Parish()
    (priest, ann) = (parish.open(parish.priest), parish.open(parish.ann))
    expect not priest.is_visible("Send the pledge")
    expect ann.is_visible("The boat should have room for 50 L when it reaches you on Tue, Mar 9.")
    _ = parish.bo.send(parish.pledging(parish.boca, 0))
    ann.type("Liters", "-5")
    ann.click("Send the pledge")
    expect ann.is_visible("Enter whole liters, from 0 to 9,999.")

    ann.type("Liters", "58")
    ann.type("Note", "At the school")
    ann.click("Send the pledge")
    expect ann.has_text(css(".sent"), "The priest has your pledge of 58 L, sent by ann")
    expect becomes_true(
      5s,
      () => priest.is_visible("The boat would run short between Cruz and Mission."),
    )
    expect priest.texts(css(".stats dd")) == ["100 L", "30 L", "50 L", "20 L"]
    expect priest.texts(css(".village .badge"))
      == ["Pledged 58 L", "None this time", "No answer yet"]
    expect priest.texts(css(".remark")) == ["“At the school”", "8 L of it won't fit in the boat."]
  })
}

test "a coordinator sees both of her stops, and saves each by itself" with test_tabs {
  play(() => {
    parish = Parish.both_ways()
    tab = parish.open(parish.ann)
    expect tab.texts(css("form hgroup")) == [
      "What can Alto (going up) give? The boat should have room for 50 L when it reaches you on Tue, Mar 9.",
      "What can Alto (coming down) give? The boat should have room for 50 L when it reaches you on Sat, Mar 13.",
    ]
    tab.type("Liters (going up)", "30")
    tab.type("Note (going up)", "At the school")
    expect tab.value("Liters (coming down)") == "" and tab.value("Note (coming down)") == ""

    tab.type("Liters (coming down)", "10")
    tab.type("Note (coming down)", "At the dock")
    tab.click("Send the pledge (coming down)")
    expect parish.pledges() == [none, none, none, none, some(10)]
    expect tab.value("Liters (going up)") == "30"

    tab.click("Send the pledge (going up)")
    expect parish.report().stops.filter_map(it => it.pledge?.offer)
      == [Offer { liters: 30, note: "At the school" }, Offer { liters: 10, note: "At the dock" }]
  })
}

// ## When someone else gets there first

test "a coordinator is asked before she overwrites her colleague's pledge" with test_tabs {
  play(() => {
    parish = Parish()
    amy = parish.open(invited("amy", :coordinator(parish.alto)).0)
    amy.type("Liters", "20")
    _ = parish.ann.send(parish.pledging(parish.alto, 10))
    amy.click("Send the pledge")
    expect parish.report().from_villages == 10
    amy.click("Keep mine")
    amy.click("Send the pledge")
    expect parish.report().from_villages == 20
  })
}

test "a coordinator whose pledge arrives after the boat is told so" with test_tabs {
  play(() => {
    parish = Parish()
    tab = parish.open(parish.ann)
    tab.type("Liters", "20")
    tab.set_network(:late_request(1s))
    tab.click("Send the pledge")
    parish.receive(parish.alto, 10)
    expect becomes_true(
      10s,
      () => tab.has_text(css("body"), "The boat has already been to your village"),
    )
    expect not tab.is_visible("Send the pledge")
  })
}

test "what she typed going up doesn't move to the way down when that stop goes" with test_tabs {
  play(() => {
    parish = Parish.both_ways()
    tab = parish.open(parish.ann)
    tab.type("Liters (going up)", "33")
    if each(true, false) {
      parish.receive(parish.alto, 30)
    } else {
      parish.replan(it => { _ = it.stops.remove(0) })
    }

    expect becomes_true(5s, () => not tab.is_visible("Send the pledge (going up)"))
    expect tab.value("Liters (coming down)") == ""
    tab.reload()
    expect tab.value("Liters (coming down)") == ""
  })
}

// ## With a poor connection, or none

test "a pledge gets through a poor connection, with no false alarm" with test_tabs {
  play(() => {
    parish = Parish()
    tab = parish.open(parish.ann)
    tab.type("Liters", "15")
    tab.set_network(each(:lost_request(1), :lost_reply(1), :repeat(5s)))
    tab.click("Send the pledge")
    wait(45s)
    expect tab.is_visible("Pledged 15 L") and tab.count(css(".form-error")) == 0
  })
}

test "a pledge that's typed with no connection is there to send the next day" with test_tabs {
  play(() => {
    parish = Parish()
    tab = parish.open(parish.ann)
    tab.set_network(:offline)
    tab.type("Liters", "15")
    tab.click("Send the pledge")
    wait(1m)
    expect tab.count(css(".sent")) == 0 and parish.report().from_villages == 0
    tab.hide()
    wait(24h)
    tab.set_network(:ok)
    tab.show()
    wait(1m)
    tab.reload()
    expect tab.value("Liters") == "15"
    tab.click("Send the pledge")
    expect tab.is_visible("Pledged 15 L")
  })
}

test "each stop's unsent pledge comes back to its own form" with test_tabs {
  play(() => {
    parish = Parish.both_ways()
    tab = parish.open(parish.ann)
    tab.type("Liters (going up)", "33")
    tab.type("Liters (coming down)", "7")
    wait(5s)
    tab.reload()
    expect tab.value("Liters (going up)") == "33" and tab.value("Liters (coming down)") == "7"
  })
}
