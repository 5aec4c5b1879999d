// Receipts that the priest has entered, and that haven't been saved yet (rule 16).
import calls { Edit }
import test_tabs { BrowserTab, css }
import server/scenarios { kill, start, wait }
import ../share/units { Liters }
import ./main { play }
import ./parish { Parish }
import ./people { invited }
import ./screens { badges, buttons, figures, fill_form, mark_by_form, open_form, reconnect }
import ./villages { Details }

with scenarios

fn fail_to_send(tab: BrowserTab) {
  tab.set_network(:offline)
  tab.click("Mark as received")
  wait(1m)
  expect tab.has_text(css("dialog"), "The server can't be reached")
}

fn keep_for_later(tab: BrowserTab, stop: Str, given: Str? = none, bought: Str? = none) {
  fill_form(tab, stop, given: given, bought: bought)
  fail_to_send(tab)
  tab.click("Keep for later")
}

// ## His figures stay in the form

test "liters that the priest types with no connection are there to send the next day"
    with test_tabs {
  play(() => {
    parish = Parish()
    _ = parish.ann.send(parish.pledging(parish.alto, 40))
    tab = parish.open(parish.priest)
    tab.set_network(:offline)
    mark_by_form(tab, "Alto", given: "33")
    wait(1m)
    tab.hide()
    wait(24h)
    tab.set_network(:ok)
    tab.show()
    wait(1m)
    tab.reload()
    open_form(tab, "Alto")
    expect tab.value("Liters given by Alto") == "33"
    tab.click("Mark as received")
    expect tab.is_visible("Received 33 L")
  })
}

test "bought fuel that he typed and didn't send is there after a reload" with test_tabs {
  play(() => {
    parish = Parish.both_ways_with_enough()
    tab = parish.open(parish.priest)
    tab.set_network(:offline)
    mark_by_form(tab, "Alto (going up)", given: "10", bought: "20")
    wait(1m)
    reconnect(tab)
    tab.reload()
    open_form(tab, "Alto (going up)")
    expect figures(tab, "Alto (going up)") == ("10", "20")
    tab.click("Mark as received")
    expect badges(tab)[..2] == ["Received 10 L", "Bought 20 L"]
  })
}

test "liters that he typed and didn't send for one stop aren't offered at the other"
    with test_tabs {
  play(() => {
    parish = Parish.both_ways()
    tab = parish.open(parish.priest)
    fill_form(tab, "Boca (going up)", given: "33")
    wait(5s)
    tab.reload()
    (way, liters) = each(("going up", "33"), ("coming down", ""))
    open_form(tab, "Boca ({way})")
    expect tab.value("Liters given by Boca ({way})") == liters
  })
}

test "three receipts that couldn't be sent keep their figures, even those that were suggested"
    with test_tabs {
  play(() => {
    parish = Parish.with_pledges()
    (typed, spare) = each(([20, 30, 20], 0), ([45, 22, 11], 8))
    tab = parish.open(parish.priest)
    for at, village in ["Alto", "Boca", "Cruz"] {
      keep_for_later(tab, village, given: "{typed[at]}")
    }

    reconnect(tab)
    if each(false, true) { tab.reload() }
    expect parish.credits() == [0, 0, 0]
    for at, village in ["Alto", "Boca", "Cruz"] {
      open_form(tab, village)
      expect figures(tab, village) == ("{typed[at]}", "")
      tab.click("Mark as received")
    }

    expect parish.credits() == typed
    expect tab.has_text(css(".verdict"), "gets home with {spare} L to spare")
  })
}

test "a suggestion that he tried to send is his, and no longer follows the pledge" with test_tabs {
  play(() => {
    parish = Parish.with_pledges()
    tab = parish.open(parish.priest)
    open_form(tab, "Alto")
    fail_to_send(tab)
    stays_open = each(true, false)
    if not stays_open { tab.click("Keep for later") }
    _ = parish.ann.send(parish.pledging(parish.alto, 20))
    reconnect(tab)
    if not stays_open {
      tab.reload()
      open_form(tab, "Alto")
    }

    expect tab.has_text(css("dialog"), "They pledged 20 L") and figures(tab, "Alto") == ("40", "")
    tab.click("Mark as received")
    expect parish.credits() == [40, 0, 0]
  })
}

test "figures that no longer fit are refused, and stay in the form" with test_tabs {
  play(() => {
    parish = Parish.with_pledges()
    tab = parish.open(parish.priest)
    keep_for_later(tab, "Alto", given: "50")
    keep_for_later(tab, "Boca")
    reconnect(tab)
    open_form(tab, "Alto")
    tab.click("Mark as received")

    open_form(tab, "Boca")
    expect figures(tab, "Boca") == ("30", "")
    tab.click("Mark as received")
    expect tab.has_text(css("dialog"), "overfill the boat at Boca, where it has room for 25 L")
    expect figures(tab, "Boca") == ("30", "")
    tab.type("Liters given by Boca", "25")
    tab.click("Mark as received")
    expect parish.credits() == [50, 25, 0]
  })
}

// A save that gets no answer may have arrived, so the page waits for the line to come back.
test "his figures are there while a save is still waiting for an answer" with test_tabs {
  play(() => {
    parish = Parish.with_pledges()
    parish.receive(parish.alto, 10, bought: 20)
    tab = parish.open(parish.priest)
    tab.set_network(:lost_request(1_000), only: "/_calls/")
    for village in ["Alto", "Boca"] {
      mark_by_form(tab, village, given: "33", bought: "")
      wait(1m)
      tab.press("escape")
      open_form(tab, village)
      expect figures(tab, village) == ("33", "")
      tab.press("escape")
    }

    reconnect(tab)
    for village in ["Alto", "Boca"] {
      open_form(tab, village)
      tab.click("Mark as received")
    }

    expect parish.credits() == [33, 33, 0] and parish.report().bought == 0
  })
}

test "a second tab has the figures that are open in the first" with test_tabs {
  play(() => {
    parish = Parish.with_pledges()
    (first, second) = (parish.open(parish.priest), parish.open(parish.priest))
    fill_form(first, "Alto", given: "33")
    wait(5s)
    open_form(second, "Alto")
    expect figures(second, "Alto") == ("33", "")
    second.click("Mark as received")
    expect parish.credits() == [33, 0, 0] and figures(first, "Alto") == ("33", "")
  })
}

test "a second tab has both figures of a correction that's open in the first" with test_tabs {
  play(() => {
    parish = Parish.with_pledges()
    parish.receive(parish.alto, 10, bought: 20)
    fill_form(parish.open(parish.priest), "Alto", bought: "5")
    wait(5s)
    second = parish.open(parish.priest)
    open_form(second, "Alto")
    expect figures(second, "Alto") == ("10", "5")
    second.click("Mark as received")
    expect parish.credits() == [10, 0, 0] and parish.report().bought == 5
  })
}

test "a figure that he has cleared is blank in a second tab too, and the other keeps its field"
    with test_tabs {
  play(() => {
    parish = Parish.with_pledges()
    parish.receive(parish.alto, 10, bought: 20)
    (given, bought) = each(("", "5"), ("5", ""))
    fill_form(parish.open(parish.priest), "Alto", given: given, bought: bought)
    wait(5s)
    second = parish.open(parish.priest)
    open_form(second, "Alto")
    expect figures(second, "Alto") == (given, bought)
  })
}

test "a correction stays if unmarking fails too, and goes once the stop is unmarked"
    with test_tabs {
  play(() => {
    parish = Parish.with_pledges()
    parish.receive(parish.alto, 10, bought: 20)
    tab = parish.open(parish.priest)
    fill_form(tab, "Alto", bought: "5")
    fail_to_send(tab)
    tab.click("Unmark")
    wait(1m)
    expect figures(tab, "Alto") == ("10", "5")
    tab.click("Keep for later")

    reconnect(tab)
    tab.reload()
    open_form(tab, "Alto")
    expect figures(tab, "Alto") == ("10", "5")
    tab.click("Unmark")
    expect parish.report().stops[0].receipt is none
    open_form(tab, "Alto")
    expect figures(tab, "Alto") == ("40", "") and tab.is_visible("Cancel")
  })
}

// ## When someone else changes the round

test "his figures are listed while the round is finished, and in their form once it's reopened"
    with test_tabs {
  play(() => {
    parish = Parish.with_pledges()
    tab = parish.open(parish.priest)
    keep_for_later(tab, "Alto", given: "33", bought: "5")
    parish.priest.send(parish.making_it(:finished))
    reconnect(tab)
    tab.reload()
    expect tab.texts(css("main .draft dl :is(dt, dd)"))
      == ["Liters given by Alto", "33", "Liters bought here", "5"]

    tab.click("Reopen")
    open_form(tab, "Alto")
    expect figures(tab, "Alto") == ("33", "5")
    tab.click("Mark as received")
    expect parish.credits() == [33, 0, 0] and parish.report().bought == 5
  })
}

test "his figures stay in their form when the village is renamed" with test_tabs {
  play(() => {
    parish = Parish.with_pledges()
    tab = parish.open(parish.priest)
    keep_for_later(tab, "Alto", given: "33", bought: "5")
    alto = Details { name: "Alto", households: 10 }
    renaming = Edit.of(alto, Details { ..alto, name: "Alto Verde" })
    _ = invited("pat", :priest).0.send(Server.villages.update(parish.alto, renaming))
    reconnect(tab)
    tab.reload()
    open_form(tab, "Alto Verde")
    expect figures(tab, "Alto Verde") == ("33", "5")
    tab.click("Mark as received")
    expect parish.credits() == [33, 0, 0] and parish.report().bought == 5
  })
}

test "a correction keeps both figures when another priest unmarks the stop" with test_tabs {
  play(() => {
    parish = Parish.with_pledges()
    parish.receive(parish.alto, 10, bought: 20)
    tab = parish.open(parish.priest)
    fill_form(tab, "Alto", bought: "5")
    parish.unmark(parish.alto)
    wait(5s)
    expect figures(tab, "Alto") == ("10", "5")

    tab.click("Mark as received")
    expect parish.credits() == [0, 0, 0]
    tab.click("Keep mine")
    tab.click("Mark as received")
    expect badges(tab)[..2] == ["Received 10 L", "Bought 5 L"]
    expect parish.credits() == [10, 0, 0]
  })
}

test "once he takes another priest's figures, the form is as if he hadn't touched it"
    with test_tabs {
  play(() => {
    parish = Parish.with_pledges()
    parish.receive(parish.alto, 10, bought: 20)
    tab = parish.open(parish.priest)
    fill_form(tab, "Alto", bought: "5")
    fail_to_send(tab)
    if each(false, true) {
      tab.click("Keep for later")
      open_form(tab, "Alto")
    }

    if each(false, true) { parish.unmark(parish.alto) } else { parish.receive(parish.alto, 12) }
    reconnect(tab)
    tab.click("Mark as received")
    tab.click("Use theirs")
    expect figures(tab, "Alto") == untouched(parish) and tab.is_visible("Cancel")

    parish.receive(parish.alto, 14, bought: 3)
    wait(5s)
    expect figures(tab, "Alto") == ("14", "3") and tab.stored_keys(:unsent).is_empty()
    tab.type("Liters given by Alto", "15")
    tab.click("Mark as received")
    expect untouched(parish) == ("15", "3")
  })
}

// ## Closing the form

test "figures that couldn't be sent are kept for later, until he discards them" with test_tabs {
  play(() => {
    parish = Parish.with_pledges()
    tab = parish.open(parish.priest)
    tab.resize(360, 640)
    fill_form(tab, "Alto", given: "33", bought: "5")
    fail_to_send(tab)
    expect buttons(tab) == ["Discard", "Keep for later", "Mark as received"]
    tab.click("Keep for later")

    open_form(tab, "Alto")
    expect figures(tab, "Alto") == ("33", "5")
    expect buttons(tab) == ["Discard", "Keep for later", "Mark as received"]
    tab.click("Discard")

    open_form(tab, "Alto")
    expect figures(tab, "Alto") == ("40", "") and buttons(tab) == ["Cancel", "Mark as received"]
    tab.type("Liters given by Alto", "33")
    tab.click("Cancel")
    open_form(tab, "Alto")
    expect figures(tab, "Alto") == ("40", "")
    reconnect(tab)
    expect parish.credits() == [0, 0, 0]
  })
}

test "discarding one of a village's receipts leaves the one for its other stop" with test_tabs {
  play(() => {
    parish = Parish.both_ways()
    _ = parish.ann.send(parish.pledging(parish.alto, 30))
    _ = parish.ann.send(parish.pledging(parish.alto, 10, way: :down))
    tab = parish.open(parish.priest)
    keep_for_later(tab, "Alto (going up)", given: "12", bought: "5")
    keep_for_later(tab, "Alto (coming down)", given: "7")
    open_form(tab, "Alto (going up)")
    tab.click("Discard")

    reconnect(tab)
    tab.click("Next round")
    open_form(tab, "Alto (going up)")
    expect figures(tab, "Alto (going up)") == ("30", "")
    expect buttons(tab) == ["Cancel", "Mark as received"]
    tab.click("Cancel")
    open_form(tab, "Alto (coming down)")
    expect figures(tab, "Alto (coming down)") == ("7", "")
    expect buttons(tab) == ["Discard", "Keep for later", "Mark as received"]
    expect parish.report().stops.all(it => it.receipt is none)
  })
}

test "Cancel in one tab doesn't erase what he has typed in another" with test_tabs {
  play(() => {
    parish = Parish.with_pledges()
    (first, second) = (parish.open(parish.priest), parish.open(parish.priest))
    open_form(second, "Alto")
    fill_form(first, "Alto", given: "33")
    wait(5s)
    first.press("escape")
    second.click("Cancel")
    wait(5s)
    open_form(first, "Alto")
    expect figures(first, "Alto") == ("33", "")
  })
}

test "however the connection fails, he can keep his figures, and nothing is sent by itself"
    with test_tabs {
  play(() => {
    parish = Parish.with_pledges()
    tab = parish.open(parish.priest)
    fill_form(tab, "Alto", given: "33")
    outage = each("offline", "dead line", "server down")
    match outage {
      "offline" => tab.set_network(:offline)
      "dead line" => tab.set_network(:lost_request(1_000), only: "/_calls/")
      else => kill()
    }

    tab.click("Mark as received")
    wait(1m)
    for _ in 0..2 {
      expect buttons(tab) == ["Discard", "Keep for later", "Mark as received"]

      // Only with no network at all is it known that the save didn't arrive.
      expect tab.is_enabled("Discard") == (outage == "offline")
      tab.click("Keep for later")
      open_form(tab, "Alto")
    }

    if outage == "server down" { start([]) }
    reconnect(tab)
    expect figures(tab, "Alto") == ("33", "") and parish.credits() == [0, 0, 0]
    tab.click("Discard")
    open_form(tab, "Alto")
    expect figures(tab, "Alto") == ("40", "")
  })
}

test "a late answer for a receipt that he kept doesn't disturb the next stop's form"
    with test_tabs {
  play(() => {
    parish = Parish.with_pledges()
    tab = parish.open(parish.priest)
    open_form(tab, "Alto")
    tab.set_network(:lost_reply(1_000), only: "/_calls/")
    tab.click("Mark as received")
    wait(1m)
    tab.click("Keep for later")
    fill_form(tab, "Boca", given: "7")
    reconnect(tab)
    expect parish.credits() == [40, 0, 0] and figures(tab, "Boca") == ("7", "")
  })
}

test "all of the form's buttons fit on a phone, even with Unmark" with test_tabs {
  play(() => {
    parish = Parish.with_pledges()
    if each(false, true) { parish.receive(parish.alto, 10) }
    tab = parish.open(parish.priest)
    tab.resize(320, 640)
    open_form(tab, "Alto")
    fail_to_send(tab)
    tab.click("Keep for later")
    open_form(tab, "Alto")
    expect not tab.overflows_horizontally(css("dialog"))
    for box in tab.bounding_boxes(css("dialog footer button")) {
      expect box.x >= 0.0 and box.x + box.width <= 320.0 and box.y + box.height <= 640.0
    }

    // A click fails if a notice covers its button.
    tab.click("Discard")
  })
}

// ## Whatever happens before he sends it

// There are few of these, so that a figure often matches a suggestion or what's saved.
table Amount | text: Str | liters: Liters? {
  blank      | ""        | none
  ten        | "10"      | 10
  twenty     | "20"      | 20
}

type Step =
  | type_given(Amount)
  | type_bought(Amount)
  | send_offline
  | escape
  | cancel_or_keep
  | cancel_or_discard
  | reload
  | go_to_other_screen
  | pledge(Amount)
  | other_priest_marks(given: Amount, bought: Amount)
  | other_priest_unmarks

fn as_text(liters: Liters?) -> Text { liters.map(it => Text("{it}")) else "" }

// What a form that he hasn't touched has to hold. Each of these pledges fits in the boat.
fn untouched(parish: Parish) -> (Text, Text) {
  alto = parish.report().stops[0]
  match alto.receipt {
    some(saved) => (as_text(saved.given), as_text(saved.bought))
    none => (as_text(alto.pledge?.offer.liters), "")
  }
}

// He's asked first if another priest has changed the stop since he touched the form.
fn send_his_own(tab: BrowserTab, is_touched: Bool) {
  tab.click("Mark as received")
  if is_touched and tab.is_visible("Keep mine") {
    tab.click("Keep mine")
    tab.click("Mark as received")
  }
}

test "a form that he has touched holds and saves his figures, and any other follows the round" (
  steps: [Step; 8],
) with test_tabs {
  set_time_limit(5m)
  play(() => {
    parish = Parish()
    _ = parish.ann.send(parish.pledging(parish.alto, 20))
    tab = parish.open(parish.priest)
    open_form(tab, "Alto")
    var his: (Text, Text)? = none, is_unsent = false
    for step in steps {
      (given, bought) = figures(tab, "Alto")
      is_marked = parish.report().stops[0].receipt is not none
      match step {
        :type_given(amount) => if amount.text != "" or given != "" {
          tab.type("Liters given by Alto", amount.text)
          his = (Text(amount.text), bought)
        }
        :type_bought(amount) => if amount.text != "" or bought != "" {
          tab.type("Liters bought here", amount.text)
          his = (given, Text(amount.text))
        }
        :send_offline => if given != "" {
          tab.set_network(:offline)
          send_his_own(tab, is_touched: his is not none)
          wait(1m)
          expect tab.has_text(css("dialog"), "The server can't be reached")
          reconnect(tab)
          his = (given, bought)
          is_unsent = true
        }
        :escape => tab.press("escape")
        :cancel_or_keep if is_unsent => tab.click("Keep for later")
        :cancel_or_keep | :cancel_or_discard => {
          tab.click(if is_unsent { "Discard" } else { "Cancel" })
          his = none
        }
        :reload => tab.reload()
        :go_to_other_screen =>
          tab.visit(if tab.address() == "/" { "/rounds/{parish.round_id}" } else { "/" })
        :pledge(amount) => if not is_marked {
          _ = parish.ann.send(parish.pledging(parish.alto, amount.liters else 0))
        }
        :other_priest_marks(theirs, more) =>
          parish.receive(parish.alto, theirs.liters else 0, bought: more.liters)
        :other_priest_unmarks => parish.unmark(parish.alto)
      }

      wait(5s)
      if not tab.is_visible(css("dialog")) {
        open_form(tab, "Alto")
        is_unsent = his is not none
      }

      expect figures(tab, "Alto") == (his else untouched(parish))
      expect tab.is_visible("Cancel") != is_unsent and tab.is_visible("Keep for later") == is_unsent
    }

    (given, bought) = figures(tab, "Alto")
    if given == "" { return }
    send_his_own(tab, is_touched: his is not none)
    expect not tab.is_visible(css("dialog")) and untouched(parish) == (given, bought)
  })
}
