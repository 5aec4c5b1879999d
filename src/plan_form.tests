// The priest's form for a round's plan.
import test_tabs { css }
import server/scenarios { wait }
import ./account { signed_in }
import ./main { play }
import ./parish { Parish, day, down, up }
import ./plan { Stop }
import ./reports
import ./screens { badges, stops_in }
import ./villages { Details }

with scenarios

test "a coordinator isn't offered the form" with test_tabs {
  play(() => {
    parish = Parish()
    tab = parish.open(parish.ann)
    expect not tab.is_visible("Edit the plan")
    tab.visit("/plan")
    expect tab.is_visible("Only the priest can plan a round.")
    tab.visit("/rounds/{parish.round_id}/edit")
    expect tab.is_visible("Only the priest can change a round's route.")
    expect tab.count(css("main form")) == 0
  })
}

test "there's no form until there are villages" with test_tabs {
  play(() => {
    tab = signed_in("priest").open_tab("/plan")
    expect tab.is_visible("A round needs somewhere to go. Add the villages first.")
    expect tab.count(css("main form")) == 0
  })
}

test "a new round and a change of plan each keep their own draft, until that's canceled"
    with test_tabs {
  play(() => {
    parish = Parish.with_pledges()
    tab = parish.priest.open_tab("/plan")
    tab.type("Name", "Easter round")
    tab.click("Skip Boca")
    wait(5s)
    tab.reload()
    expect tab.value("Name") == "Easter round" and tab.value("Liters from Alto") == "40"
    expect stops_in(tab) == ["Alto", "Cruz"]

    for link in ["Next round", "Edit the plan"] { tab.click(link) }
    expect tab.value("Name") == "Lent round" and stops_in(tab) == ["Alto", "Boca", "Cruz"]
    tab.type("Name", "March round")
    tab.click("Cancel")
    expect tab.address() == "/rounds/{parish.round_id}"
    tab.click("Edit the plan")
    expect tab.value("Name") == "Lent round"

    for link in ["All rounds", "Plan a round"] { tab.click(link) }
    expect tab.value("Name") == "Easter round"
    tab.click("Cancel")
    expect tab.texts(css("h1")) == ["All rounds"]
    tab.click("Plan a round")
    expect tab.value("Name") == "" and stops_in(tab) == ["Alto", "Boca", "Cruz"]
  })
}

test "a plan that has been saved leaves no draft" with test_tabs {
  play(() => {
    parish = Parish()
    tab = if each(true, false) {
      parish.priest.open_tab("/plan")
    } else {
      parish.edit_plan(parish.priest)
    }

    tab.type("Name", "Easter round")
    tab.type("Leaves on", "2027-03-09")
    tab.type("Liters aboard at the start", "30")
    tab.click("Save the round")
    wait(5s)
    expect tab.texts(css("h1")) == ["Easter round"] and tab.stored_keys(:unsent).is_empty()
  })
}

// ## Planning a new round

test "the priest plans the first round, and a mistake keeps what he typed" with test_tabs {
  play(() => {
    priest = signed_in("priest")
    for name in ["Alto", "Boca"] {
      _ = priest.send(Server.villages.add(Details { name, households: 10 }))
    }

    tab = priest.open_tab("/rounds")
    tab.click("Plan a round")
    tab.type("Name", "Lent round")
    tab.type("Leaves on", "2027-03-08")
    tab.type("Starts and ends at", "Mission")
    tab.type("Liters that the boat holds", "60")
    tab.type("Liters aboard at the start", "70")
    tab.type("Liters from Mission", "20")
    tab.type("Liters from Alto", "25")
    tab.type("Liters from Boca", "35")
    expect tab.is_visible("In all: 80 L")
    tab.click("Save the round")
    expect tab.texts(css(".field-error")) == ["The boat holds only 60 L."]

    tab.type("Liters aboard at the start", "50")
    tab.type("Day, if known, at Boca", "2027-03-07")
    tab.click("Save the round")
    expect tab.texts(css(".stop .field-error")) == ["That's before the boat sets out for here."]

    tab.type("Day, if known, at Boca", "2027-03-10")
    tab.click("Save the round")
    expect tab.is_visible("It would leave Boca with 5 liters, and that stretch needs 35 liters.")
  })
}

test "the next round begins from the last one's boat and route, without its dates" with test_tabs {
  play(() => {
    tab = Parish().priest.open_tab("/plan")
    expect tab.value("Liters that the boat holds") == "60" and tab.is_visible("In all: 100 L")
    expect tab.value("Leaves on") == "" and tab.value("Day, if known, at Alto") == ""
  })
}

test "a new round copies both ways, without their days or pledges" with test_tabs {
  play(() => {
    parish = Parish.both_ways_with_enough()
    tab = parish.priest.open_tab("/plan")
    tab.type("Name", "Easter round")
    tab.type("Leaves on", "2027-04-05")
    tab.type("Liters aboard at the start", "30")
    tab.click("Save the round")
    easter = parish.priest.send(Server.reports.upcoming())[1]
    expect easter.plan.stops == parish.report().plan.stops.map(it => Stop { ..it, day: none })
    expect easter.plan.needed_home == 20 and easter.stops.all(it => it.pledge is none)
  })
}

test "the next round that he plans has nothing bought" with test_tabs {
  play(() => {
    parish = Parish.both_ways_with_enough()
    parish.receive(parish.alto, 0, bought: 30)
    parish.priest.send(parish.making_it(:finished))
    tab = parish.priest.open_tab("/plan")
    tab.type("Name", "Easter round")
    tab.type("Leaves on", "2027-04-05")
    tab.type("Liters aboard at the start", "30")
    tab.click("Save the round")
    expect tab.texts(css("h1")) == ["Easter round"] and not tab.screen().contains("Bought")
    expect tab.texts(css(".stats dd")) == ["150 L", "30 L", "0 L", "120 L"]
  })
}

// ## Changing the route

test "skipping a stop joins its two stretches" with test_tabs {
  play(() => {
    parish = Parish()
    tab = parish.open(parish.priest)
    tab.click("Edit the plan")
    tab.click("Skip Alto")
    tab.click("Skip Cruz")
    tab.click("Save the round")
    expect parish.report().stretches.map(it => "{it.to} {it.needed}") == ["Boca 45", "Mission 55"]
  })
}

test "a stop can be added, and moved with the keys" with test_tabs {
  play(() => {
    parish = Parish()
    parish.replan(it => it.stops.truncate(2))
    tab = parish.edit_plan(parish.priest)
    tab.click("Stop at Cruz")
    tab.focus("Move Cruz")
    for key in ["space", "arrowup", "space"] { tab.press(key) }
    tab.type("Liters from Alto", "7")
    expect tab.value("Liters from Cruz") == ""
    tab.type("Liters from Cruz", "18")
    tab.click("Save the round")
    expect parish.report().stretches.map(it => "{it.to} {it.needed}")
      == ["Alto 20", "Cruz 7", "Boca 18", "Mission 40"]
  })
}

test "the way home has to be entered again when a stop is added before it" with test_tabs {
  play(() => {
    parish = Parish()
    parish.replan(it => it.stops.truncate(2))
    tab = parish.edit_plan(parish.priest)
    tab.click("Stop at Cruz")
    tab.type("Liters from Boca", "15")
    tab.click("Save the round")
    expect parish.report().stretches.map(it => "{it.from} to {it.to}: {it.needed}").last()
      == "Boca to Mission: 40"
    expect tab.value("Liters from Cruz") == ""

    tab.type("Liters from Cruz", "55")
    tab.click("Save the round")
    expect parish.report().stretches.map(it => Int(it.needed)) == [20, 25, 15, 55]
  })
}

test "coming back the same way adds the villages in reverse, and their liters have to be entered"
    with test_tabs {
  play(() => {
    parish = Parish()
    tab = parish.edit_plan(parish.priest)
    tab.click("Come back the same way")
    expect tab.texts(css(".stop > strong")) == [
      "Alto (going up)",
      "Boca (going up)",
      "Cruz (going up)",
      "Boca (coming down)",
      "Alto (coming down)",
      "Back to Mission (coming down)",
    ]
    expect not tab.is_visible("Come back the same way")

    for (from, liters) in [("Cruz", "9"), ("Boca", "14"), ("Alto", "11")] {
      tab.click("Save the round")
      expect parish.report().stops.size == 3
      expect tab.value("Liters from {from} (coming down)") == ""
      tab.type("Liters from {from} (coming down)", liters)
    }

    tab.type("Day, if known, at Alto (coming down)", "2027-03-13")
    tab.click("Save the round")
    expect parish.report().stretches.map(it => "{it.to} {it.needed}")
      == ["Alto 20", "Boca 25", "Cruz 15", "Boca 9", "Alto 14", "Mission 11"]
    expect parish.report().stops.filter_map(it => it.day) == [day("2027-03-09"), day("2027-03-13")]
  })
}

test "a plan with one stop isn't offered a way back" with test_tabs {
  play(() => {
    parish = Parish()
    tab = parish.edit_plan(parish.priest)
    tab.click("Skip Cruz")
    expect tab.is_visible("Come back the same way")
    tab.click("Skip Boca")
    expect not tab.is_visible("Come back the same way")
  })
}

test "a village can be called at only coming down" with test_tabs {
  play(() => {
    parish = Parish()
    tab = parish.edit_plan(parish.priest)
    for button in ["Skip Boca", "Add a stop coming down", "Boca"] { tab.click(button) }
    tab.type("Liters from Cruz (coming down)", "10")
    tab.type("Liters from Boca (coming down)", "30")
    tab.click("Save the round")
    expect parish.report().stops.map(it => it.visit)
      == [up(parish.alto), up(parish.cruz), down(parish.boca)]
    expect parish.report().stretches.map(it => Int(it.needed)) == [20, 40, 10, 30]
  })
}

test "a stop going up is skipped and put back, and every pledge stays with its own stop"
    with test_tabs {
  play(() => {
    parish = Parish.both_ways_with_enough()
    tab = parish.edit_plan(parish.priest)
    tab.click("Skip Alto (going up)")
    tab.click("Save the round")
    expect parish.report().stretches[0].needed == 60
    expect badges(tab) == ["Pledged 30 L", "Pledged 50 L", "No answer yet", "Pledged 10 L"]

    tab.click("Edit the plan")
    tab.click("Stop at Alto (going up)")
    tab.focus("Move Alto (going up)")
    for key in ["space", "arrowup", "arrowup", "space"] { tab.press(key) }
    tab.type("Liters from Mission (going up)", "30")
    tab.type("Liters from Alto (going up)", "30")
    tab.click("Save the round")
    expect parish.pledges() == [some(30), some(30), some(50), none, some(10)]
    expect parish.aboard() == [30, 30, 30, 50, 30, 20]
  })
}

test "a route that's out of order is refused in the form, with the reason" with test_tabs {
  play(() => {
    parish = Parish.both_ways()
    tab = parish.edit_plan(parish.priest)
    tab.click("Skip Cruz (going up)")
    tab.click("Save the round")
    expect tab.is_visible("A round can't stop at the same village twice running.")

    tab.click("Skip Boca (coming down)")
    tab.click("Save the round")
    expect parish.report().stretches.map(it => "{it.to} {it.needed}")
      == ["Alto 30", "Boca 30", "Alto 70", "Mission 20"]
  })
}
