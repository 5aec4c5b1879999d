// These read back the list of rounds, and which round the first screen has.
import test_tabs { css }
import server/scenarios { becomes_true }
import ./account { signed_in }
import ./main { play }
import ./parish { Parish, day }

with scenarios

test "the rounds are listed by the day that they leave, with the latest first" with test_tabs {
  play(() => {
    parish = Parish()
    lent = parish.report().plan
    earlier = Plan {
      ..lent,
      name: "Epiphany",
      leaves: day("2027-01-06"),
      stops: lent.stops[..1],
      needed_home: 10,
    }

    _ = parish.with_new_round(earlier)
    expect parish.ann.open_tab("/rounds").texts(css("tbody tr")) == [
      "Lent round Mar 8, 2027 70 L short 100 L 0 L",
      "Epiphany Jan 6, 2027 Enough fuel 30 L 0 L",
    ]
  })
}

test "the list has each round's status, and what was received but not what's pledged"
    with test_tabs {
  play(() => {
    parish = Parish()
    _ = parish.bo.send(parish.pledging(parish.boca, 30))
    parish.receive(parish.alto, 25)
    (status, shown) = each((Status.open, "15 L short"), (Status.finished, "Finished"))
    parish.priest.send(parish.making_it(status))
    expect parish.ann.open_tab("/rounds").texts(css("tbody tr"))
      == ["Lent round Mar 8, 2027 {shown} 100 L 25 L"]
  })
}

test "the first screen has the open round that leaves soonest" with test_tabs {
  play(() => {
    expect signed_in("priest").open_tab("/").is_visible("Add the villages")
    parish = Parish()
    sick_call = Plan { ..parish.report().plan, name: "Sick call", leaves: day("2027-03-02") }
    sooner = parish.with_new_round(sick_call)
    tab = parish.ann.open_tab("/")
    expect tab.texts(css("h1")) == ["Sick call"] and tab.is_visible("Lent round, Mon, Mar 8")

    parish.priest.send(sooner.making_it(:finished))
    expect becomes_true(5s, () => tab.texts(css("h1")) == ["Lent round"])
    parish.priest.send(parish.making_it(:canceled))
    expect becomes_true(5s, () => tab.is_visible("No round is planned"))
  })
}
