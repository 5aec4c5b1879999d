// These open drafts as a browser stored them. A draft has its form's key, and the names and types
// of its fields, so a change to one of those can strand what a priest hasn't sent.
import test_tabs { BrowserTab, css }
import server/scenarios
import ./main { play }
import ./parish { Parish }
import ./screens { figures, open_form, stops_in }

with scenarios

// Returns the priest's tab, on a device that has the draft, with this parish's ids filled in.
fn tab_with(parish: Parish, draft: [u8]) -> BrowserTab {
  stored = draft.utf8_lossy()
    .replace("ROUND", parish.round_id)
    .replace("ALTO", parish.alto)
    .replace("BOCA", parish.boca)
    .replace("CRUZ", parish.cruz)
  id = stored.split('"').list()[3]  // Its first field.
  tab = parish.open(parish.priest)
  tab.store(:unsent, "stet-draft/{id}", stored)
  tab
}

// ## Receipts

// He typed 33 given and 5 bought at Alto.
const receipt: [u8] = embed "../test/drafts/receipt.json"

test "a receipt that's on the device is put back in its form" with test_tabs {
  play(() => {
    parish = Parish.with_pledges()
    tab = tab_with(parish, receipt)
    tab.visit(each("/", "/rounds/{parish.round_id}"))
    open_form(tab, "Alto")
    expect figures(tab, "Alto") == ("33", "5") and not tab.has_text(css("dialog"), "33")
    tab.click("Mark as received")
    expect parish.credits() == [33, 0, 0] and parish.report().bought == 5
    expect tab.stored_keys(:unsent).is_empty()
  })
}

// This is from when each screen had its own draft, with just the fields that he had changed. He
// typed 33 at Alto, on the round's own screen.
const receipt_on_one_screen: [u8] = embed "../test/drafts/receipt_on_one_screen.json"

test "a receipt that an earlier release kept on the device is in its form, until it's sent"
    with test_tabs {
  play(() => {
    parish = Parish.with_pledges()
    tab = tab_with(parish, receipt_on_one_screen)
    tab.visit(each("/", "/rounds/{parish.round_id}"))
    open_form(tab, "Alto")
    expect figures(tab, "Alto") == ("33", "")
    tab.click("Mark as received")
    expect parish.credits() == [33, 0, 0] and tab.stored_keys(:unsent).is_empty()
  })
}

test "a figure that an earlier release didn't keep is the saved one" with test_tabs {
  play(() => {
    parish = Parish.with_pledges()
    parish.receive(parish.alto, 10, bought: 7)
    tab = tab_with(parish, receipt_on_one_screen)
    tab.reload()
    open_form(tab, "Alto")
    expect figures(tab, "Alto") == ("33", "7")
    tab.click(each("Discard", "Unmark", "Mark as received"))
    expect not tab.is_visible(css("dialog")) and tab.stored_keys(:unsent).is_empty()
  })
}

// ## Plans

// In each of these he typed a name, and skipped Boca.
const new_plan: [u8] = embed "../test/drafts/new_plan.json"
const edited_plan: [u8] = embed "../test/drafts/edited_plan.json"

test "a plan that's on the device is put back in its form" with test_tabs {
  play(() => {
    parish = Parish()
    (draft, address, name) = each(
      (new_plan, Text("/plan"), "Easter round"),
      (edited_plan, Text("/rounds/{parish.round_id}/edit"), "March round"),
    )
    tab = tab_with(parish, draft)
    tab.visit(address)
    expect tab.value("Name") == name and tab.value("Liters from Alto") == "40"
    expect stops_in(tab) == ["Alto", "Cruz"]
  })
}
