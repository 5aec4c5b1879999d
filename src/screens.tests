// What the tests do and read on a round's screens. A `stop` is named as the screen names it, as in
// "Alto" or "Alto (going up)".
import test_tabs { BrowserTab, css }
import server/scenarios { wait }

pub fn badges(tab: BrowserTab) -> List<Text> { tab.texts(css(".village .badge")) }

// Opens a stop's receipt form, whose button has to say "Change" just if the stop is marked.
pub fn open_form(tab: BrowserTab, stop: Str) {
  (village, way) = stop.cut_text(" (")
  fuel: Text = "{village}'s fuel{way.map(it => Text(" ({it}")) else ""}"
  says_change = tab.is_visible("Change {fuel}")
  tab.click("{if says_change { "Change" } else { "Receive" }} {fuel}")
  expect tab.is_visible("Unmark") == says_change
}

// The liters given and bought in the open form.
pub fn figures(tab: BrowserTab, stop: Str) -> (Text, Text) {
  (tab.value("Liters given by {stop}"), tab.value("Liters bought here"))
}

// Opens the form and types in it. A field that's given none is left as it is.
pub fn fill_form(tab: BrowserTab, stop: Str, given: Str? = none, bought: Str? = none) {
  open_form(tab, stop)
  if given is some(text) { tab.type("Liters given by {stop}", text) }
  if bought is some(text) { tab.type("Liters bought here", text) }
}

pub fn mark_by_form(tab: BrowserTab, stop: Str, given: Str? = none, bought: Str? = none) {
  fill_form(tab, stop, given: given, bought: bought)
  tab.click("Mark as received")
}

// All of the open form's buttons, apart from those that dismiss a notice.
pub fn buttons(tab: BrowserTab) -> List<Text> {
  tab.texts(css("dialog button")).filter(it => it != "Dismiss")
}

// The stops in the plan's form.
pub fn stops_in(tab: BrowserTab) -> List<Text> {
  tab.texts(css(".stop > strong")).filter(it => it != "Back to Mission")
}

pub fn reconnect(tab: BrowserTab) {
  tab.set_network(:ok)
  wait(1m)
}
