// These read back what the screens say about a round. parish.tests has the route.
import test_tabs { css }
import server/scenarios { becomes_true, wait }
import ./account { signed_in }
import ./main { play }
import ./parish { Parish, day }
import ./plan { Stop }
import ./villages { Details }

with scenarios

test "a round's screen marks the first short stretch, and only that one as the first"
    with test_tabs {
  play(() => {
    parish = Parish()
    tab = parish.open(parish.ann)
    expect tab.is_visible("The boat would run short between Alto and Boca.")
    expect tab.is_visible("It would leave Alto with 10 liters, and that stretch needs 25 liters.")
    expect tab.texts(css(".stats dd")) == ["100 L", "30 L", "0 L", "70 L"]
    expect tab.texts(css(".route .name"))
      == ["Mission Mon, Mar 8", "Alto Tue, Mar 9", "Boca", "Cruz", "Mission Home again"]
    expect tab.texts(css(".stretch")) == [
      "Needs 20 L, with 30 L aboard. 10 L left",
      "Needs 25 L, with 10 L aboard. Runs short here first, by 15 L",
      "Needs 15 L, with 0 L aboard. Another 15 L short",
      "Needs 40 L, with 0 L aboard. Another 40 L short",
    ]
    expect tab.count(css(".stretch.first")) == 1
      and tab.has_text(css(".stretch.first"), "Needs 25 L")
  })
}

test "an open screen follows the priest's changes to the route" with test_tabs {
  play(() => {
    parish = Parish()
    tab = parish.open(parish.ann)
    parish.replan(it => it.stops[0].needed = 61)
    expect becomes_true(
      5s,
      () => tab.is_visible("That stretch needs 61 liters, and the boat holds only 60 liters."),
    )
    parish.replan(it => { (it.capacity, it.starting_fuel) = (200, 150) })
    expect becomes_true(5s, () => tab.is_visible("There's enough fuel for the whole round."))
    expect tab.has_text(css(".verdict"), "gets home with 9 L to spare")
  })
}

test "the rounds are listed by the day that they leave, with the latest first" with test_tabs {
  play(() => {
    parish = Parish()
    lent = parish.report().plan
    earlier = Plan {
      ..lent,
      name: "Epiphany",
      leaves: day("2027-01-06"),
      stops: lent.stops[..1],
      needed_home: 10,
    }

    _ = parish.with_new_round(earlier)
    expect parish.ann.open_tab("/rounds").texts(css("tbody tr")) == [
      "Lent round Mar 8, 2027 70 L short 100 L 0 L",
      "Epiphany Jan 6, 2027 Enough fuel 30 L 0 L",
    ]
  })
}

test "the list has each round's status, and what was received but not what's pledged"
    with test_tabs {
  play(() => {
    parish = Parish()
    _ = parish.bo.send(parish.pledging(parish.boca, 30))
    parish.receive(parish.alto, 25)
    (status, shown) = each((Status.open, "15 L short"), (Status.finished, "Finished"))
    parish.priest.send(parish.making_it(status))
    expect parish.ann.open_tab("/rounds").texts(css("tbody tr"))
      == ["Lent round Mar 8, 2027 {shown} 100 L 25 L"]
  })
}

test "the first screen has the open round that leaves soonest" with test_tabs {
  play(() => {
    expect signed_in("priest").open_tab("/").is_visible("Add the villages")
    parish = Parish()
    sick_call = Plan { ..parish.report().plan, name: "Sick call", leaves: day("2027-03-02") }
    sooner = parish.with_new_round(sick_call)
    tab = parish.ann.open_tab("/")
    expect tab.texts(css("h1")) == ["Sick call"] and tab.is_visible("Lent round, Mon, Mar 8")

    parish.priest.send(sooner.making_it(:finished))
    expect becomes_true(5s, () => tab.texts(css("h1")) == ["Lent round"])
    parish.priest.send(parish.making_it(:canceled))
    expect becomes_true(5s, () => tab.is_visible("No round is planned"))
  })
}

test "a round whose dates have passed stays open, and the priest is reminded of it" with test_tabs {
  play(() => {
    parish = Parish()
    (leaves, is_reminded) = each(("2027-02-22", false), ("2027-02-21", true))
    parish.replan(it => (it.leaves, it.stops[0].day) = (day(leaves), none))
    expect parish.open(parish.priest).has_text(css("main"), "dates have passed") == is_reminded
    _ = parish.ann.send(parish.pledging(parish.alto, 5))
  })
}

test "the chart draws the fuel aboard, and where it gives out" with test_tabs {
  play(() => {
    parish = Parish()
    _ = parish.ann.send(parish.pledging(parish.alto, 58))
    tab = parish.open(parish.bo)
    expect tab.texts(css(".gain")) == ["+30", "+50"] and tab.texts(css(".loss")) == ["−20"]

    // It leaves Alto full and arrives 25 L down. It leaves Cruz 40 L down, and gets halfway home.
    expect tab.attribute(css(".column:nth-child(4) .fuel"), "points") == "0,60 0,0 100,25 100,60"
    expect tab.attribute(css(".column.first .fuel"), "points") == "0,60 0,40 50,60 50,60"
    expect tab.attribute(css(".column .missing"), "points") == "50,60 100,80 100,60"
  })
}

// ## Both ways

test "on a round that comes back, the warning and the route say which way is meant" with test_tabs {
  play(() => {
    parish = Parish.both_ways()
    tab = parish.open(parish.priest)
    expect tab.is_visible("The boat would run short between Alto and Boca (going up).")
    expect tab.texts(css(".village .name")) == [
      "Alto going up Tue, Mar 9",
      "Boca going up",
      "Cruz going up",
      "Boca coming down Fri, Mar 12",
      "Alto coming down Sat, Mar 13",
    ]
    expect tab.texts(css(".route li:has(.turn) h3")) == ["Cruz"]

    parish.pledge_going_up(30, 30, 0)
    tab.reload()
    expect tab.is_visible("The boat would run short between Cruz and Boca (coming down).")

    parish.receive(parish.boca, 40, way: :down)
    parish.replan(it => it.needed_home = 25)
    tab.reload()
    expect tab.is_visible("The boat would run short between Alto and Boca (going up).")
    expect tab.has_text(
      css(".verdict"),
      "Still ahead, it would run 5 L short between Alto and Mission (coming down).",
    )

    tab.click("More")
    tab.click("Finish the round")
    expect tab.has_text(
      css("dialog"),
      "pledged at Alto (going up) and Boca (going up) isn't marked",
    )
  })
}

test "the chart draws each way, and says where the boat turns back" with test_tabs {
  play(() => {
    parish = Parish.both_ways()
    parish.pledge_going_up(30, 30, 45)
    _ = parish.ann.send(parish.pledging(parish.alto, 10, way: :down))
    tab = parish.open(parish.bo)
    expect tab.texts(css(".leg > p > *"))
      == ["Going up", "Turns back at Cruz", "Coming down from Cruz"]
    expect tab.texts(css(".up .gain")) == ["+30", "+30", "+30"]
    expect tab.texts(css(".down .gain")) == ["+45", "+10"]
      and tab.texts(css(".down .loss")) == ["−5"]
    expect tab.texts(css(".up .places .wide-only")) == ["Alto", "Boca"]
    expect tab.texts(css(".down .places .wide-only")) == ["Boca", "Alto"]

    // It leaves Alto 35 L down, and gets three quarters of the way home.
    expect tab.attribute(css(".down .column.first .fuel"), "points") == "0,50 0,35 75,50 75,50"
  })
}

test "eleven stops fit on a phone, and the chart's figures don't run into each other"
    with test_tabs {
  play(() => {
    parish = six_villages()
    tab = parish.open(parish.priest)
    tab.resize(360, 800)
    expect tab.count(css(".village")) == 11
    expect tab.bounding_boxes(css(".village, .chart, .asks")).all(it => it.x + it.width <= 360.0)
    narrowest = tab.bounding_boxes(css(".column")).map(it => it.width).min() else 0.0
    expect tab.bounding_boxes(css(".gain, .loss")).all(it => it.width < narrowest)
  })
}

fn six_villages() -> Parish {
  parish = Parish()
  farther = ["Santa Rosa", "Nueva Esperanza", "Concepción"].map(name => {
    parish.priest.send(Server.villages.add(Details { name, households: 15 }))
  })

  ids = [parish.alto, parish.boca, parish.cruz] + farther
  going_up = ids.map(village_id => Stop { village_id, needed: 120, day: day("2027-03-09") })
  coming_down = going_up[..5].reversed().map(it => Stop { ..it, way: :down, needed: 100 })
  parish.replan(
    it => (it.capacity, it.starting_fuel, it.stops) = (200, 200, going_up + coming_down)
  )
  parish.pledge_going_up(120, 100, 130)
  _ = parish.bo.send(parish.pledging(parish.boca, 180, way: :down))
  parish
}
