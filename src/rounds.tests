import tasks
import test_tabs { css }
import server/scenarios { anonymous }
import ./main { play }
import ./parish { Parish }
import ./reports
import ./screens { mark_by_form }

with scenarios

test "only the priest plans a round, and a visitor can't see one" {
  play(() => {
    parish = Parish()
    plan = parish.ann.send(Server.reports.one(parish.round_id)).plan
    expect parish.ann.send(Server.rounds.add(EnteredPlan(plan))) fails e
      and e.message == "Only the priest can plan a round."
    expect parish.ann.send(
      Server.rounds.replan(parish.round_id, Edit.of(EnteredPlan(plan), EnteredPlan(plan)))
    ) fails e and e.message == "Only the priest can change a round's route."
    expect anonymous().send(Server.reports.one(parish.round_id)) fails e and e.kind is :signed_out
  })
}

test "an edit from a screen that's out of date doesn't undo a newer one" {
  play(() => {
    parish = Parish()
    seen = parish.report().plan
    parish.replan(it => it.capacity = 80)
    renaming = Edit.of(EnteredPlan(seen), EnteredPlan(Plan { ..seen, name: "March round" }))
    expect parish.priest.send(Server.rounds.replan(parish.round_id, renaming)) fails e
      and e.code == "changed_elsewhere"
    expect parish.report().plan.capacity == 80
  })
}

// ## Finishing, canceling and reopening

test "a finished round takes no changes until the priest reopens it" with test_tabs {
  play(() => {
    parish = Parish()
    _ = parish.bo.send(parish.pledging(parish.boca, 30))
    parish.receive(parish.alto, 25)
    tab = parish.open(parish.priest)
    tab.click("More")
    expect not tab.is_visible("Cancel the round")
    tab.click("Finish the round")
    expect tab.has_text(css("dialog"), "The fuel pledged at Boca isn't marked as received")
    tab.click("Finish")
    expect tab.is_visible("The villages gave 25 L toward the 100 L that it needed.")
    expect tab.texts(css(".fuel")) == ["Received 25 L", "30 L not received", "No pledge"]

    closed = "This round is finished. Reopen it to change it."
    expect parish.receive(parish.boca, 30) fails e and e.message == closed
    expect parish.replan(it => it.capacity = 80) fails e and e.message == closed
    expect parish.bo.send(parish.pledging(parish.boca, 5)) fails e
      and e.message == "This round is over."

    tab.click("Reopen")
    parish.receive(parish.boca, 30)
  })
}

test "a finished round shows what was bought, and has to be reopened to change it" with test_tabs {
  play(() => {
    parish = Parish.both_ways_with_enough()
    parish.receive(parish.alto, 0, bought: 30)
    tab = parish.open(parish.priest)
    for button in ["More", "Finish the round", "Finish"] { tab.click(button) }
    expect tab.is_visible("The villages gave 0 L toward the 150 L that it needed.")
    expect tab.is_visible("Bought 30 L") and parish.open(parish.ann).is_visible("Bought 30 L")
    expect not tab.is_visible("Change Alto's fuel (going up)")
    expect parish.receive(parish.alto, 0, bought: 20) fails e
      and e.message == "This round is finished. Reopen it to change it."

    tab.click("Reopen")
    mark_by_form(tab, "Alto (going up)", given: "0", bought: "20")
    expect tab.is_visible("Bought 20 L")
  })
}

test "a canceled round takes no pledges" with test_tabs {
  play(() => {
    parish = Parish()
    tab = parish.open(parish.priest)
    for button in ["More", "Cancel the round", "Cancel it"] { tab.click(button) }
    expect tab.is_visible("This round was canceled.")
    expect parish.bo.send(parish.pledging(parish.boca, 5)) fails e
      and e.message == "This round has been canceled."
  })
}

test "a round isn't closed by a coordinator or from an old screen, or canceled once it has fuel" {
  play(() => {
    parish = Parish()
    finishing = parish.making_it(:finished)
    expect parish.ann.send(finishing) fails e and e.kind is :forbidden
    parish.receive(parish.alto, 25)
    expect parish.priest.send(finishing) fails e and e.code == "changed_elsewhere"
    expect parish.priest.send(parish.making_it(:canceled)) fails e
      and e.message == "Fuel has been received on this round, so finish it instead."
  })
}

test "a round on which fuel was bought can't be canceled" with test_tabs {
  play(() => {
    parish = Parish.both_ways_with_enough()
    parish.receive(parish.alto, 0, bought: 30)
    expect parish.priest.send(parish.making_it(:canceled)) fails e
      and e.message == "Fuel has been bought on this round, so finish it instead."
    tab = parish.open(parish.priest)
    tab.click("More")
    expect tab.is_disabled("Can't cancel, since fuel was bought")
    expect not tab.is_visible("Cancel the round")

    parish.receive(parish.alto, 0)
    parish.priest.send(parish.making_it(:canceled))
  })
}

test "a closed round has to be reopened before it's closed the other way" {
  play(() => {
    parish = Parish()
    (first, other) = each((Status.finished, Status.canceled), (Status.canceled, Status.finished))
    parish.priest.send(parish.making_it(first))
    expect parish.priest.send(parish.making_it(other)) fails e
      and e.message == "This round is {first.name}. Reopen it to change it."
    expect parish.report().status == first

    parish.priest.send(parish.making_it(:open))
    parish.priest.send(parish.making_it(other))
    expect parish.report().status == other
  })
}

test "if a round is finished and canceled at once, the first to arrive stands" {
  play(() => {
    parish = Parish()
    closings = [parish.making_it(:finished), parish.making_it(:canceled)]
    are_saved = simulate(
      only: [],
      () => tasks.map_index(2, i => parish.priest.post_call(closings[i]).status() == 200),
    )
    expect are_saved[0] != are_saved[1]
    expect parish.report().status == if are_saved[0] { Status.finished } else { Status.canceled }
  })
}

test "if a round is closed as fuel is bought on it, just one of the two is saved" {
  play(() => {
    parish = Parish.both_ways()
    closing = parish.making_it(each(Status.canceled, Status.finished))
    buying = parish.marking(parish.alto, 0, bought: 30)
    replies = simulate(only: [], () => tasks.map_index(2, i => {
      if i == 0 { parish.priest.post_call(closing) } else { parish.priest.post_call(buying) }
    }))

    (is_closed, is_bought) = (replies[0].status() == 200, replies[1].status() == 200)
    expect is_closed != is_bought
    expect (parish.report().status is :open) == is_bought
    expect parish.report().bought == if is_bought { 30 } else { 0 }
  })
}
