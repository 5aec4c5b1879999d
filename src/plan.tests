// The priest's form for a round.
import test_tabs { css }
import server/scenarios
import ./account { signed_in }
import ./main { play }
import ./parish { Parish }
import ./villages { Details }

with scenarios

test "the priest plans the first round, and a mistake keeps what he typed" with test_tabs {
  play(() => {
    priest = signed_in("priest")
    for name in ["Alto", "Boca"] {
      _ = priest.send(Server.villages.add(Details { name, households: 10 }))
    }

    tab = priest.open_tab("/rounds")
    tab.click("Plan a round")
    tab.type("Name", "Lent round")
    tab.type("Leaves on", "2027-03-08")
    tab.type("Starts and ends at", "Mission")
    tab.type("Liters that the boat holds", "60")
    tab.type("Liters aboard at the start", "70")
    tab.type("Liters from Mission", "20")
    tab.type("Liters from Alto", "25")
    tab.type("Liters from Boca", "35")
    expect tab.is_visible("In all: 80 L")
    tab.click("Save the round")
    expect tab.texts(css(".field-error")) == ["The boat holds only 60 L."]

    tab.type("Liters aboard at the start", "50")
    tab.type("Day, if known, at Boca", "2027-03-07")
    tab.click("Save the round")
    expect tab.texts(css(".stop .field-error")) == ["That's before the boat sets out for here."]

    tab.type("Day, if known, at Boca", "2027-03-10")
    tab.click("Save the round")
    expect tab.is_visible("It would leave Boca with 5 liters, and that stretch needs 35 liters.")
  })
}

test "the next round begins from the last one's boat and route, without its dates" with test_tabs {
  play(() => {
    tab = Parish().priest.open_tab("/plan")
    expect tab.value("Liters that the boat holds") == "60" and tab.is_visible("In all: 100 L")
    expect tab.value("Leaves on") == "" and tab.value("Day, if known, at Alto") == ""
  })
}

test "skipping a stop joins its two stretches" with test_tabs {
  play(() => {
    parish = Parish()
    tab = parish.open(parish.priest)
    tab.click("Edit the plan")
    tab.click("Skip Alto")
    tab.click("Skip Cruz")
    tab.click("Save the round")
    expect parish.report().stretches.map(it => "{it.to} {it.needed}") == ["Boca 45", "Mission 55"]
  })
}

test "a stop can be added, and moved with the keys" with test_tabs {
  play(() => {
    parish = Parish()
    parish.replan(it => it.stops.truncate(2))
    tab = parish.priest.open_tab("/rounds/{parish.lent}/edit")
    tab.click("Stop at Cruz")
    tab.focus("Move Cruz")
    for key in ["space", "arrowup", "space"] { tab.press(key) }
    tab.type("Liters from Alto", "7")
    expect tab.value("Liters from Cruz") == ""
    tab.type("Liters from Cruz", "18")
    tab.click("Save the round")
    expect parish.report().stretches.map(it => "{it.to} {it.needed}")
      == ["Alto 20", "Cruz 7", "Boca 18", "Mission 40"]
  })
}

test "the way home has to be entered again when a stop is added before it" with test_tabs {
  play(() => {
    parish = Parish()
    parish.replan(it => it.stops.truncate(2))
    tab = parish.priest.open_tab("/rounds/{parish.lent}/edit")
    tab.click("Stop at Cruz")
    tab.type("Liters from Boca", "15")
    tab.click("Save the round")
    expect parish.report().stretches.map(it => "{it.from} to {it.to}: {it.needed}").last()
      == "Boca to Mission: 40"
    expect tab.value("Liters from Cruz") == ""

    tab.type("Liters from Cruz", "55")
    tab.click("Save the round")
    expect parish.report().stretches.map(it => Int(it.needed)) == [20, 25, 15, 55]
  })
}

test "a coordinator isn't offered the form" with test_tabs {
  play(() => {
    parish = Parish()
    tab = parish.open(parish.ann)
    expect not tab.is_visible("Edit the plan")
    tab.visit("/plan")
    expect tab.is_visible("Only the priest can plan a round.")
  })
}
