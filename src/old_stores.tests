// These start the server on stores that earlier releases wrote, with the villages of parish.tests.
import test_tabs { css }
import server/scenarios { TestClient, anonymous, checkpoint }
import ./account { mailed_code, signed_in }
import ./main { play_with_files }
import ./parish { Parish, both_ways_plan }
import ./reports
import ./reset
import ./screens { badges }
import ./villages

with scenarios

fn play_on_old_data(header: [u8], journal: [u8], scene: fn(Parish)) {
  play_with_files([("data/state.0", header), ("data/state.1", journal)], () => {
    priest = let_back_in("priest")
    ids = priest.send(Server.villages.list()).map(it => it.id)
    round_id = priest.send(Server.reports.upcoming())[0].id
    (ann, bo) = (let_back_in("ann"), let_back_in("bo"))
    scene(Parish { priest, ann, bo, alto: ids[0], boca: ids[1], cruz: ids[2], round_id })
  })
}

// A scene can't check the hash of a password that a real server saved, so they choose it again.
fn let_back_in(name: Str) -> TestClient {
  since = checkpoint()
  anonymous().send(Server.reset.send_link("{name}@example.com"))
  anonymous().send(Server.reset.set_password(mailed_code(name, since), "a-password"))
  signed_in(name)
}

// ## Before the way down
// It has a 50 L boat, 30 L for each stretch up and 60 L for the way home.
// - The Advent round of 2026 is finished, with 0 L from Alto and 42 L from Boca.
// - The Lent round is open, with 30 L from Alto, and pledges of 30 L at Boca and 50 L at Cruz.

const one_way_header: [u8] = embed "../test/one_way_data/state.0"
const one_way_journal: [u8] = embed "../test/one_way_data/state.1"

test "what was saved before there was a way down opens with the same figures" with test_tabs {
  play_on_old_data(one_way_header, one_way_journal, parish => {
    report = parish.report()
    expect report.plan.stops.map(it => it.way.name) == ["up", "up", "up"]
    expect report.stretches.map(it => Int(it.passage.aboard)) == [30, 30, 30, 50]
    expect report.stops.map(it => it.asked) == [0, 0, 0] and report.beyond_help == 10
    for (year, credit) in [(2026, [0, 42, 0]), (2027, [30, 0, 0])] {
      expect parish.credits(year: year) == credit
    }

    tab = parish.open(parish.bo)
    expect badges(tab) == ["Received 30 L", "Pledged 30 L", "Pledged 50 L"]
    expect tab.value("Liters") == "30" and tab.value("Note") == "At the school"
    expect not tab.screen().contains("going up") and not tab.screen().contains("coming down")

    tab.click("All rounds")
    tab.click("Advent round")
    expect badges(tab) == ["Nothing received", "Received 42 L", "No pledge"]
  })
}

test "stops coming down can be added to a round that was saved before, and have no answer yet" {
  play_on_old_data(one_way_header, one_way_journal, parish => {
    parish.replan(it => it = both_ways_plan(parish.alto, parish.boca, parish.cruz))
    report = parish.report()
    expect parish.pledges() == [none, some(30), some(50), none, none]
    expect report.stops.map(it => it.receipt?.given) == [some(30), none, none, none, none]
    expect parish.credits(year: 2027) == [30, 0, 0]
    expect report.first_short == 5 and report.missing == 10
    expect report.stops.map(it => it.asked) == [0, 0, 0, 10, 0]
  })
}

// ## Before fuel could be bought
// Both rounds follow `both_ways_plan`.
// - The Advent round of 2026 is finished, with 0 L from Alto, and 42 L and then 7 L from Boca.
// - The Lent round is open, with 30 L from Alto going up. Its pledges are those of
//   `Parish.both_ways_with_enough`.

const gifts_only_header: [u8] = embed "../test/gifts_only_data/state.0"
const gifts_only_journal: [u8] = embed "../test/gifts_only_data/state.1"

test "what was saved before fuel could be bought opens with the same figures, and none bought"
    with test_tabs {
  play_on_old_data(gifts_only_header, gifts_only_journal, parish => {
    expect parish.aboard() == [30, 30, 30, 50, 30, 20] and parish.report().missing == 0
    for (year, credit) in [(2026, [0, 49, 0]), (2027, [30, 0, 0])] {
      expect parish.credits(year: year) == credit
    }

    tab = parish.open(parish.bo)
    expect badges(tab)
      == ["Received 30 L", "Pledged 30 L", "Pledged 50 L", "No answer yet", "Pledged 10 L"]
    expect tab.texts(css(".stats dd")) == ["150 L", "30 L", "120 L", "0 L"]
    expect not tab.screen().contains("Bought")

    tab.click("All rounds")
    tab.click("Advent round")
    expect badges(tab)
      == ["Nothing received", "Received 42 L", "No pledge", "Received 7 L", "No pledge"]
  })
}
