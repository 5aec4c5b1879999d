import calls { Seen }
import tasks
import test_tabs { css }
import server/scenarios
import ./account { signed_in }
import ./entered_plan { EnteredPlan }
import ./main { play }
import ./parish { Parish }
import ./people { invited }
import ./reports
import ./rounds

with scenarios

test "the priest adds a village, is told of a mistake, and corrects its households" with test_tabs {
  play(() => {
    tab = signed_in("priest").open_tab("/villages")
    expect tab.is_visible("No villages have been added yet.")
    tab.click("Add a village")
    tab.type("Name", "Alto")
    tab.type("Number of households", "0")
    tab.click("Add")
    expect tab.is_visible("Enter from 1 to 9,999 households.")
    tab.type("Number of households", "12")
    tab.click("Add")

    tab.click("Edit Alto")
    tab.type("Number of households", "14")
    tab.click("Save")
    expect tab.texts(css("tbody tr")) == ["Alto 14 100% Nobody yet"]
  })
}

test "two villages can't share a name, however it's typed" {
  play(() => {
    priest = signed_in("priest")
    _ = priest.send(Server.villages.add(Details { name: "Belén", households: 5 }))
    expect priest.send(Server.villages.add(Details { name: " BELÉN", households: 9 })) fails e
      and e.message == "There's already a village with that name."
  })
}

test "each village is listed with its part of the households, and its coordinators" with test_tabs {
  play(() => {
    expect Parish().bo.open_tab("/villages").texts(css("tbody tr"))
      == ["Alto 10 17% ann", "Boca 20 33% bo", "Cruz 30 50% Nobody yet"]
  })
}

test "anyone else sees the villages, and can't change them" with test_tabs {
  play(() => {
    (alto, ann) = (Details { name: "Alto", households: 10 }, invited("ann").0)
    id = signed_in("priest").send(Server.villages.add(alto))
    tab = ann.open_tab("/villages")
    expect tab.is_visible("Alto")
    expect not tab.is_visible("Add a village") and not tab.is_visible("Edit Alto")

    expect ann.send(Server.villages.add(alto)) fails e
      and e.message == "Only the priest can add a village."
    smaller = Edit.of(alto, Details { ..alto, households: 1 })
    expect ann.send(Server.villages.update(id, smaller)) fails e
      and e.message == "Only the priest can change a village."
  })
}

// ## Removing a village

test "a village can be removed, but not while it has a coordinator" with test_tabs {
  play(() => {
    priest = signed_in("priest")
    ids = ["Alto", "Boca"].map(name => priest.send(Server.villages.add(Details {
      name,
      households: 10,
    })))

    _ = invited("ann", :coordinator(ids[0]))
    tab = priest.open_tab("/villages")
    for name in ["Boca", "Alto"] {
      tab.click("Edit {name}")
      tab.click("Remove")
    }

    expect tab.has_text(css("body"), "A village can't be removed while it has a coordinator")
    expect priest.send(Server.villages.list()).map(it => it.id) == [ids[0]]
  })
}

test "a village on a route can't be removed" {
  play(() => {
    parish = Parish()
    cruz = parish.priest.send(Server.villages.list())[2]
    expect parish.priest.send(Server.villages.remove(Seen.of(cruz))) fails e
      and e.message.contains("is on a round's route")
  })
}

test "if a village is removed as it's put on a route, just one of the two is saved" {
  play(() => {
    parish = Parish()
    with_cruz = parish.report().plan
    parish.replan(it => it.stops.truncate(2))
    cruz = parish.priest.send(Server.villages.list())[2]
    are_saved = simulate(only: [], () => tasks.map_index(2, i => {
      reply = if i == 0 {
        parish.priest.post_call(Server.villages.remove(Seen.of(cruz)))
      } else {
        parish.priest.post_call(Server.rounds.add(EnteredPlan(with_cruz)))
      }

      reply.status() == 200
    }))

    expect are_saved[0] != are_saved[1]
    counts = (
      parish.ann.send(Server.villages.list()).size,
      parish.ann.send(Server.reports.upcoming()).size,
    )
    expect counts == if are_saved[0] { (2, 1) } else { (3, 2) }
  })
}
