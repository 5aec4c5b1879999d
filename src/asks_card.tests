// These read back whom the round's screen suggests asking. parish.tests has the routes.
import calls { Edit }
import test_tabs { css }
import server/scenarios { becomes_true }
import ./main { play }
import ./parish { Parish, day }
import ./plan { Plan }
import ./villages { Details }

with scenarios

// On an earlier round Alto gave 40 L and Cruz 20. So for that round's year, Alto is 30 L ahead,
// Boca is 20 behind and Cruz is 10 behind.
fn add_earlier_round(parish: Parish, leaves: Str) {
  earlier = parish.with_new_round(Plan { ..parish.report().plan, leaves: day(leaves) })
  earlier.receive(parish.alto, 40)
  earlier.receive(parish.cruz, 20)
}

test "a village that's ahead is asked only for what nobody else could bring in time"
    with test_tabs {
  play(() => {
    parish = Parish()
    add_earlier_round(parish, "2027-01-06")
    tab = parish.open(parish.bo)

    // With the 70 L that's missing, Boca's share will be 43 L and Cruz's 65.
    expect tab.texts(css(".asks li")) == [
      "Boca 20 L behind for the year +25 L",
      "Cruz 10 L behind for the year +30 L",
      "Alto 30 L ahead for the year +15 L",
    ]
    expect tab.is_visible("That would get the boat home.")

    // Agreeing to part of it changes nobody's total.
    tab.type("Liters", "20")
    tab.click("Send the pledge")
    expect tab.is_visible("Fuel is short. Could you give 25 L in all?")
    expect parish.asked() == [15, 5, 30]

    _ = parish.ann.send(parish.pledging(parish.alto, 50))
    expect becomes_true(5s, () => not tab.is_visible("Who might be asked"))
  })
}

test "a small village isn't asked for as much as a large one" {
  play(() => {
    parish = Parish()
    boca = Details { name: "Boca", households: 20 }
    growth = Edit.of(boca, Details { ..boca, households: 200 })
    _ = parish.priest.send(Server.villages.update(parish.boca, growth))
    for stop in parish.report().stops { parish.receive(stop.visit.village_id, stop.asked) }

    // Only Alto can give the 15 L that it takes to reach Boca.
    expect parish.shares() == [3, 58, 9] and parish.credits() == [15, 50, 5]
  })
}

test "what was given in another year doesn't change who is asked" {
  play(() => {
    parish = Parish()
    add_earlier_round(parish, "2026-12-20")
    expect parish.asked() == [15, 20, 35]
  })
}

test "a village that the boat has passed isn't asked" {
  play(() => {
    parish = Parish()
    parish.receive(parish.alto, 0)
    expect parish.asked() == [0, 25, 30] and parish.report().beyond_help == 15
  })
}

test "a village that can't give this time isn't asked, however far behind it is" {
  play(() => {
    parish = Parish()
    add_earlier_round(parish, "2027-01-06")
    _ = parish.bo.send(parish.pledging(parish.boca, 0))
    expect parish.asked() == [30, 0, 40]
  })
}

test "a village is asked coming down only for what wouldn't help going up" {
  play(() => {
    parish = Parish.both_ways()
    expect parish.report().first_short == 1 and parish.report().missing == 120
    expect parish.asked() == [30, 30, 50, 10, 0]

    parish.pledge_going_up(30, 30, 0)
    expect parish.report().first_short == 3 and parish.report().missing == 60
    expect parish.asked() == [0, 20, 0, 20, 20]
  })
}

test "the villages are asked only for what's still missing" {
  play(() => {
    parish = Parish.both_ways()
    parish.receive(parish.alto, 0, bought: 45)
    report = parish.report()
    expect report.first_short == 2 and report.stretches[2].passage.missing == 15
    expect report.missing == 75 and report.stops.map(it => it.asked) == [0, 25, 40, 0, 10]
  })
}

test "the screen says when no village can help" with test_tabs {
  play(() => {
    parish = Parish()
    parish.replan(it => it.starting_fuel = 12)
    tab = parish.open(parish.priest)
    expect tab.has_text(css(".asks"), "No village can make up 8 L")
    expect not tab.is_visible("That would get the boat home.")
  })
}

// ## The message to a village

test "the message asks for the whole amount, including what's been pledged" with test_tabs {
  play(() => {
    parish = Parish()
    _ = parish.ann.send(parish.pledging(parish.alto, 10))
    tab = parish.open(parish.priest)
    tab.click("Copy a message to Alto")
    expect tab.copied()
      == "Lent round: the boat is short of fuel. Could Alto have 15 liters in all waiting on Tue, Mar 9? Thank you."
  })
}

test "each ask and its message have that stop's own liters and day" with test_tabs {
  play(() => {
    parish = Parish.both_ways()
    parish.pledge_going_up(30, 30, 0)
    tab = parish.open(parish.priest)
    expect tab.texts(css(".asks li")) == [
      "Boca (going up) Even for the year, pledged 30 L Copy a message +20 L",
      "Boca (coming down) Even for the year Copy a message +20 L",
      "Alto (coming down) Even for the year Copy a message +20 L",
    ]
    tab.click("Copy a message to Boca (going up)")
    expect tab.copied()
      == "Lent round: the boat is short of fuel. Could Boca have 50 liters in all waiting for the boat going up? Thank you."
    tab.click("Copy a message to Boca (coming down)")
    expect tab.copied()
      == "Lent round: the boat is short of fuel. Could Boca have 20 liters in all waiting for the boat coming down on Fri, Mar 12? Thank you."
  })
}
