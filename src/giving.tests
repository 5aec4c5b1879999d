import test_tabs { css }
import server/scenarios
import ./main { play }
import ./parish { Parish, day }

with scenarios

test "only what's received earns credit, and the screen sets it beside each share" with test_tabs {
  play(() => {
    parish = Parish()
    _ = parish.ann.send(parish.pledging(parish.alto, 45))
    _ = parish.bo.send(parish.pledging(parish.boca, 25))
    expect parish.giving().total == 0

    parish.receive(parish.alto, 40)
    parish.receive(parish.boca, 0)
    parish.receive(parish.cruz, 20)
    tab = parish.ann.open_tab("/giving")
    expect tab.has_text(css("main hgroup"), "The villages have given 60 L.")
    expect tab.texts(css(".shares tbody tr")) == [
      "Boca 20 0 L 20 L 20 L behind",
      "Cruz 30 20 L 30 L 10 L behind",
      "Alto 10 40 L 10 L 30 L ahead",
    ]
    expect tab.texts(css(".gifts tbody tr"))
      == ["Alto Lent round Mar 8, 2027 40 L", "Cruz Lent round Mar 8, 2027 20 L"]

    // The longest bar is Alto's 40 L, and the rest are drawn to its scale.
    per_liter = tab.bounding_boxes(css(".bar"))[0].width / 40.0
    expect tab.bounding_boxes(css(".share")).map(it => (it.width / per_liter).round())
      == [20.0, 30.0, 10.0]
    expect tab.bounding_boxes(css(".given")).map(it => (it.width / per_liter).round())
      == [0.0, 20.0, 40.0]
  })
}

test "last year's fuel counts for last year" with test_tabs {
  play(() => {
    parish = Parish()
    parish.replan(it => it.leaves = day("2026-12-30"))
    parish.receive(parish.alto, 30)
    tab = parish.bo.open_tab("/giving")
    expect tab.texts(css(".shares .badge")) == ["Even", "Even", "Even"]
    expect tab.is_visible("Nothing has been marked as received in this year.")
    tab.click("2026")
    expect tab.texts(css(".shares .badge")) == ["15 L behind", "10 L behind", "25 L ahead"]
  })
}

test "a village's two gifts on a round are listed separately, and credited together"
    with test_tabs {
  play(() => {
    parish = Parish.both_ways()
    parish.receive(parish.boca, 30)
    parish.receive(parish.boca, 18, way: :down)
    tab = parish.ann.open_tab("/giving")
    expect tab.texts(css(".gifts tbody tr")) == [
      "Boca (going up) Lent round Mar 8, 2027 30 L",
      "Boca (coming down) Lent round Mar 8, 2027 18 L",
    ]
    expect tab.texts(css(".shares tbody tr")).last() == "Boca 20 48 L 16 L 32 L ahead"
  })
}

test "a village's credit is what was received at both of its stops" {
  play(() => {
    parish = Parish.both_ways_with_enough()
    for (id, liters) in [(parish.alto, 30), (parish.boca, 30), (parish.cruz, 50)] {
      parish.receive(id, liters)
    }

    expect parish.receive(parish.boca, 21, way: :down) fails e
      and e.message.contains("at Boca (coming down), where it has room for 20 L")
    parish.receive(parish.boca, 20, way: :down)
    expect parish.credits() == [30, 50, 50] and parish.shares() == [22, 43, 65]
    expect parish.giving().gifts.filter(it => it.village == "Boca").map(it => it.liters) == [30, 20]
    expect parish.report().received == 130
    expect parish.replan(it => { _ = it.stops.remove(3) }) fails e
      and e.message.starts_with("Boca (coming down) has to stay on the route")

    parish.unmark(parish.boca, way: :down)
    expect parish.credits() == [30, 30, 50]
  })
}
