// The example in README.md.
import test_tabs { css }
import server/scenarios { becomes_true }
import ./account { signed_in }
import ./main { play }
import ./people { invited }
import ./villages { Details }

with scenarios

test "the example round is short until Alto's pledge makes it up" with test_tabs {
  play(() => {
    priest = signed_in("priest")
    alto = priest.send(Server.villages.add(Details { name: "Alto", households: 10 }))
    _ = priest.send(Server.villages.add(Details { name: "Boca", households: 20 }))
    tab = priest.open_tab("/plan")
    tab.type("Name", "Lent round")
    tab.type("Leaves on", "2027-03-01")
    tab.type("Starts and ends at", "Mission")
    tab.type("Liters that the boat holds", "60")
    tab.type("Liters aboard at the start", "30")
    for (from, liters) in [("Mission", "20"), ("Alto", "25"), ("Boca", "15")] {
      tab.type("Liters from {from}", liters)
    }

    tab.click("Save the round")
    expect tab.is_visible("The boat would run short between Alto and Boca.")
    expect tab.is_visible("It would leave Alto with 10 liters, and that stretch needs 25 liters.")
    expect tab.texts(css(".stats dd")) == ["60 L", "30 L", "0 L", "30 L"]
    expect tab.texts(css(".asks .number")) == ["+15 L", "+15 L"]

    ann = invited("ann", :coordinator(alto)).0.open_tab("/")
    expect ann.is_visible("Fuel is short. Could you give 15 L in all?")
    ann.type("Liters", "35")
    ann.click("Send the pledge")
    expect ann.is_visible("If every pledge is kept, the boat gets home with 5 L to spare.")
    expect becomes_true(5s, () => tab.is_visible("There's enough fuel for the whole round."))
  })
}
