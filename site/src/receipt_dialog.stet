// Where the priest marks a stop's fuel as received, with any that he bought there.
import calls
import drafts
import editing { Draft }
import locale
import widgets/dialog
import ../../src/receipts { Entry }
import ../../src/reports { Report, StopReport }
import ./layout { Field }
import ./wording { liters, stop_key, stop_name }

pub view ReceiptDialog(report: Report, stop: StopReport, on.close) {
  var draft = Draft.of(stop.receipt).preset((edit new) => suggest_pledge(edit new, stop))
  live decision = calls.deciding_on(stop.receipt)
  live unmarked = unmarked_before(report, stop)

  <dialog.Dialog aria-label="Fuel from {stop_name(stop)}" on.close={on.close()}>
    <form
      edits={edit @draft}
      key={stop.visit}
      on.submit={
        await Server.receipts.mark(report.id, stop.visit, form)
        await on.close()
      }
    >
      <hgroup>
        <h2>"Fuel from {stop_name(stop)}"</h2>
        <p>
          if stop.pledge is some(pledge) { "They pledged {liters(pledge.offer.liters)}. " }
          "The boat has room for {liters(stop.room)} here."
        </p>
      </hgroup>
      <Field
        label="Liters given by {stop_name(stop)}"
        hint="Count just the village's fuel, which it gets credit for."
        inputmode="numeric"
        value={edit @draft.given}
        required
        autofocus
      />
      <Field
        label="Liters bought here"
        hint="Optional. No village gets credit for it."
        inputmode="numeric"
        value={edit @draft.bought}
      />
      if not @unmarked.is_empty() {
        <p class="alert warning">
          "The fuel pledged at {locale.list(@unmarked)} will stop counting until you mark it too."
        </p>
      }
      <drafts.Autosave name="receipt {report.id} {stop_key(stop.visit)}"/>
      <footer>
        if stop.receipt is not none {
          <button
            type="button"
            class="ghost danger"
            on.click={
              await Server.receipts.unmark(report.id, stop.visit, @decision.seen)
              form.reset()
              await on.close()
            }
          >
            "Unmark"
          </button>
        }
        <button
          type="button"
          class="end"
          on.click={
            form.reset()
            on.close()
          }
        >
          "Cancel"
        </button>
        <button class="primary">"Mark as received"</button>
      </footer>
    </form>
  </dialog.Dialog>
}

// Usually a village hands over what it pledged, or as much of that as fits.
fn suggest_pledge(edit draft: Draft<Entry?>, stop: StopReport) {
  if stop.receipt is none and stop.pledge is some(pledge) {
    draft.given.set(min(pledge.offer.liters, stop.room))
  }
}

// The earlier stops whose pledges the forecast is still counting on.
fn unmarked_before(report: Report, stop: StopReport) -> List<Text> {
  var names = List<Text>()
  for earlier in report.stops {
    if earlier.visit == stop.visit { break }
    if not earlier.is_passed and (earlier.pledge?.offer.liters else 0) > 0 {
      names.push(stop_name(earlier))
    }
  }

  names
}
