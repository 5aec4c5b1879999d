// What bought fuel counts for, on the round that comes back. parish.tests has the route.
import test_tabs { css }
import server/scenarios
import ./main { play }
import ./parish { Parish }
import ./screens { badges, mark_by_form, open_form }

with scenarios

test "bought fuel makes up a short stretch, and earns no credit" with test_tabs {
  play(() => {
    parish = Parish.both_ways_with_enough()
    tab = parish.open(parish.priest)
    mark_by_form(tab, "Alto (going up)", given: "0", bought: "")
    expect tab.is_visible("The boat would run short between Alto and Boca (going up).")
    expect tab.is_visible("Runs short here first, by 30 L") and not tab.screen().contains("Bought")

    mark_by_form(tab, "Alto (going up)", given: "0", bought: "30")
    expect tab.is_visible("There's enough fuel for the whole round.")
    expect parish.aboard() == [30, 30, 30, 50, 30, 20]
    expect tab.texts(css(".stats > div")) == [
      "The round needs 150 L",
      "Aboard at the start 30 L",
      "From the villages 90 L",
      "Bought on the way 30 L",
      "Still missing 0 L",
    ]
    expect tab.texts(css(".up .gain")) == ["+30", "+30", "+30"]
    expect badges(parish.open(parish.ann))[..3]
      == ["Nothing received", "Bought 30 L", "Pledged 30 L"]
    expect parish.credits() == [0, 0, 0] and parish.shares() == [0, 0, 0]
  })
}

test "the totals, the list of rounds and the Giving screen have just what the village gave"
    with test_tabs {
  play(() => {
    parish = Parish.both_ways_with_enough()
    parish.receive(parish.alto, 10, bought: 20)
    expect parish.open(parish.ann).texts(css(".stats dd"))
      == ["150 L", "30 L", "100 L", "20 L", "0 L"]
    expect parish.ann.open_tab("/rounds").texts(css("tbody tr"))
      == ["Lent round Mar 8, 2027 Enough fuel 150 L 10 L"]

    year = parish.giving()
    expect year.total == 10 and year.gifts.map(it => "{it.village} {it.liters}") == ["Alto 10"]
    expect parish.credits() == [10, 0, 0] and parish.shares() == [2, 3, 5]
  })
}

test "each of a village's stops has its own bought fuel" with test_tabs {
  play(() => {
    parish = Parish.both_ways_with_enough()
    parish.receive(parish.alto, 30)
    parish.receive(parish.boca, 10, bought: 20)
    parish.receive(parish.cruz, 50)
    tab = parish.open(parish.priest)
    open_form(tab, "Boca (coming down)")
    expect tab.value("Liters bought here") == ""
    tab.type("Liters given by Boca (coming down)", "0")
    tab.type("Liters bought here", "10")
    tab.click("Mark as received")
    expect parish.open(parish.bo).texts(css(".village .fuel")) == [
      "Received 30 L",
      "Received 10 L Bought 20 L",
      "Received 50 L",
      "Nothing received Bought 10 L",
      "Pledged 10 L",
    ]
    expect tab.texts(css(".stats dd")) == ["150 L", "30 L", "100 L", "30 L", "0 L"]
    expect tab.has_text(css(".verdict"), "gets home with 10 L to spare")
    expect parish.credits() == [30, 10, 50] and parish.shares() == [15, 30, 45]
  })
}
