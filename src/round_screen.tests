// These read back what a round's screen says. parish.tests has the routes.
import test_tabs { css }
import server/scenarios { becomes_true }
import ./main { play }
import ./parish { Parish, day }
import ./plan { Stop }
import ./villages { Details }

with scenarios

// ## The warning and the route

test "a round's screen marks the first short stretch, and only that one as the first"
    with test_tabs {
  play(() => {
    parish = Parish()
    tab = parish.open(parish.ann)
    expect tab.is_visible("The boat would run short between Alto and Boca.")
    expect tab.is_visible("It would leave Alto with 10 liters, and that stretch needs 25 liters.")
    expect tab.texts(css(".stats dd")) == ["100 L", "30 L", "0 L", "70 L"]
    expect tab.texts(css(".route .name"))
      == ["Mission Mon, Mar 8", "Alto Tue, Mar 9", "Boca", "Cruz", "Mission Home again"]
    expect tab.texts(css(".stretch")) == [
      "Needs 20 L, with 30 L aboard. 10 L left",
      "Needs 25 L, with 10 L aboard. Runs short here first, by 15 L",
      "Needs 15 L, with 0 L aboard. Another 15 L short",
      "Needs 40 L, with 0 L aboard. Another 40 L short",
    ]
    expect tab.count(css(".stretch.first")) == 1
      and tab.has_text(css(".stretch.first"), "Needs 25 L")
  })
}

test "an open screen follows the priest's changes to the route" with test_tabs {
  play(() => {
    parish = Parish()
    tab = parish.open(parish.ann)
    parish.replan(it => it.stops[0].needed = 61)
    expect becomes_true(
      5s,
      () => tab.is_visible("That stretch needs 61 liters, and the boat holds only 60 liters."),
    )
    parish.replan(it => { (it.capacity, it.starting_fuel) = (200, 150) })
    expect becomes_true(5s, () => tab.is_visible("There's enough fuel for the whole round."))
    expect tab.has_text(css(".verdict"), "gets home with 9 L to spare")
  })
}

test "on a round that comes back, the warning and the route say which way is meant" with test_tabs {
  play(() => {
    parish = Parish.both_ways()
    tab = parish.open(parish.priest)
    expect tab.is_visible("The boat would run short between Alto and Boca (going up).")
    expect tab.texts(css(".village .name")) == [
      "Alto going up Tue, Mar 9",
      "Boca going up",
      "Cruz going up",
      "Boca coming down Fri, Mar 12",
      "Alto coming down Sat, Mar 13",
    ]
    expect tab.texts(css(".route li:has(.turn) h3")) == ["Cruz"]

    parish.pledge_going_up(30, 30, 0)
    tab.reload()
    expect tab.is_visible("The boat would run short between Cruz and Boca (coming down).")

    parish.receive(parish.boca, 40, way: :down)
    parish.replan(it => it.needed_home = 25)
    tab.reload()
    expect tab.is_visible("The boat would run short between Alto and Boca (going up).")
    expect tab.has_text(
      css(".verdict"),
      "Still ahead, it would run 5 L short between Alto and Mission (coming down).",
    )

    tab.click("More")
    tab.click("Finish the round")
    expect tab.has_text(
      css("dialog"),
      "pledged at Alto (going up) and Boca (going up) isn't marked",
    )
  })
}

test "a shortage behind the boat doesn't hide the one ahead of it" with test_tabs {
  play(() => {
    parish = Parish()
    parish.receive(parish.alto, 14)
    parish.receive(parish.boca, 20)
    tab = parish.open(parish.priest)
    expect tab.has_text(css(".stretch.first"), "Runs short here first, by 1 L")
    expect tab.has_text(
      css(".verdict"),
      "Still ahead, it would run 35 L short between Cruz and Mission.",
    )
  })
}

test "all along a round, the warning names the next stretch that's short" (gifts: [u8; 3])
    with test_tabs {
  play(() => {
    parish = Parish()
    for at, gift in gifts {
      stop = parish.report().stops[at]
      parish.receive(stop.visit.village_id, gift % (stop.room + 1))
      next =
        parish.report().stretches[at + 1..].first_where(it => it.passage.missing > 0) else continue
      expect parish.open(parish.priest)
        .has_text(css(".verdict"), "short between {next.from} and {next.to}.")
    }
  })
}

test "a round whose dates have passed stays open, and the priest is reminded of it" with test_tabs {
  play(() => {
    parish = Parish()
    (leaves, is_reminded) = each(("2027-02-22", false), ("2027-02-21", true))
    parish.replan(it => (it.leaves, it.stops[0].day) = (day(leaves), none))
    expect parish.open(parish.priest).has_text(css("main"), "dates have passed") == is_reminded
    _ = parish.ann.send(parish.pledging(parish.alto, 5))
  })
}

// ## The chart

test "the chart draws the fuel aboard, and where it gives out" with test_tabs {
  play(() => {
    parish = Parish()
    _ = parish.ann.send(parish.pledging(parish.alto, 58))
    tab = parish.open(parish.bo)
    expect tab.texts(css(".gain")) == ["+30", "+50"] and tab.texts(css(".loss")) == ["−20"]

    // It leaves Alto full and arrives 25 L down. It leaves Cruz 40 L down, and gets halfway home.
    expect tab.attribute(css(".column:nth-child(4) .fuel"), "points") == "0,60 0,0 100,25 100,60"
    expect tab.attribute(css(".column.first .fuel"), "points") == "0,60 0,40 50,60 50,60"
    expect tab.attribute(css(".column .missing"), "points") == "50,60 100,80 100,60"
  })
}

test "the chart draws each way, and says where the boat turns back" with test_tabs {
  play(() => {
    parish = Parish.both_ways()
    parish.pledge_going_up(30, 30, 45)
    _ = parish.ann.send(parish.pledging(parish.alto, 10, way: :down))
    tab = parish.open(parish.bo)
    expect tab.texts(css(".way > p > *"))
      == ["Going up", "Turns back at Cruz", "Coming down from Cruz"]
    expect tab.texts(css(".up .gain")) == ["+30", "+30", "+30"]
    expect tab.texts(css(".down .gain")) == ["+45", "+10"]
      and tab.texts(css(".down .loss")) == ["−5"]
    expect tab.texts(css(".up .places .wide-only")) == ["Alto", "Boca"]
    expect tab.texts(css(".down .places .wide-only")) == ["Boca", "Alto"]

    // It leaves Alto 35 L down, and gets three quarters of the way home.
    expect tab.attribute(css(".down .column.first .fuel"), "points") == "0,50 0,35 75,50 75,50"
  })
}

// ## Narrow and wide windows

test "eleven stops fit on a phone, and the chart's figures don't run into each other"
    with test_tabs {
  play(() => {
    parish = six_villages()
    tab = parish.open(parish.priest)
    tab.resize(360, 800)
    expect tab.count(css(".village")) == 11
    expect tab.bounding_boxes(css(".village, .chart, .asks")).all(it => it.x + it.width <= 360.0)
    narrowest = tab.bounding_boxes(css(".column")).map(it => it.width).min() else 0.0
    expect tab.bounding_boxes(css(".gain, .loss")).all(it => it.width < narrowest)
  })
}

fn six_villages() -> Parish {
  parish = Parish()
  farther = ["Santa Rosa", "Nueva Esperanza", "Concepción"].map(name => {
    parish.priest.send(Server.villages.add(Details { name, households: 15 }))
  })

  ids = [parish.alto, parish.boca, parish.cruz] + farther
  going_up = ids.map(village_id => Stop { village_id, needed: 120, day: day("2027-03-09") })
  coming_down = going_up[..5].reversed().map(it => Stop { ..it, way: :down, needed: 100 })
  parish.replan(
    it => (it.capacity, it.starting_fuel, it.stops) = (200, 200, going_up + coming_down)
  )
  parish.pledge_going_up(120, 100, 130)
  _ = parish.bo.send(parish.pledging(parish.boca, 180, way: :down))
  parish
}

test "bought fuel leaves room for a village's name, and the totals fit in a row on a desktop"
    with test_tabs {
  play(() => {
    parish = Parish.both_ways()
    parish.receive(parish.alto, 10, bought: 20)
    tab = parish.open(parish.priest)
    for width in [360, 500] {
      tab.resize(width, 800)
      expect tab.bounding_boxes(css(".village .name")).all(it => it.width >= 120.0)
    }

    tab.resize(1200, 800)
    totals = tab.bounding_boxes(css(".stats > div"))
    expect totals.size == 5 and totals.all(it => it.y == totals[0].y)
  })
}
