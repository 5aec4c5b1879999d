// Where the priest marks a stop's fuel as received, with any that he bought there.
// receipt_figures.stet says whose figures the form shows.
import calls
import drafts
import editing { Draft }
import locale
import notices { Notices }
import widgets/dialog
import ../../share/receipt { Marking }
import ../../src/receipts
import ../../src/reports { Report, StopReport }
import ./layout { Field }
import ./receipt_figures { fill_in, make_his, when_given_up }
import ./unsent_receipt { bought_label, discard, unsent_receipt }
import ./wording { liters, stop_name }

pub view ReceiptDialog(report: Report, stop: StopReport, on.close) {
  var starts = 0

  <dialog.Dialog aria-label="Fuel from {stop_name(stop)}" on.close={on.close()}>
    <ReceiptForm
      key={(stop.visit, @starts)}
      report={report}
      stop={stop}
      on.close={on.close()}
      on.start_over={@starts += 1}
    />

    // At the foot of a phone's window, news of an outage would cover the buttons.
    <Notices status class="outage"/>
    <Notices class="outage">
      view show(notice) {
        if notice.kind is :uncertain { <p>{notice.text}</p> }
      }
    </Notices>
  </dialog.Dialog>
}

view ReceiptForm(report: Report, stop: StopReport, on.close, on.start_over) {
  live unsent = unsent_receipt(report.id, stop.visit)
  var draft = Draft.of(Marking(stop.receipt))
    .preset((edit new) => fill_in(edit new.entered, stop, @unsent.typed))
  live _watch = when_given_up(@draft.entered.is_on(), on.give_up: on.start_over())

  <form
    class="receipt"
    edits={edit @draft}
    key={stop.visit}
    on.input={make_his(edit @draft)}
    on.submit={
      make_his(edit @draft)
      replaced = @unsent.held_back
      await Server.receipts.mark(report.id, stop.visit, form) catch e {
        @unsent.note_failure(e)
        fail e
      }

      discard(replaced)
      await on.close()
    }
  >
    <ReceiptFields report={report} stop={stop} draft={edit @draft}/>
    <drafts.Autosave name={@unsent.draft_name}/>
    <ReceiptButtons round_id={report.id} stop={stop} unsent={@unsent} on.close={await on.close()}/>
  </form>
}

view ReceiptFields(report: Report, stop: StopReport, edit draft: Draft<Marking>) {
  live unmarked = unmarked_before(report, stop)

  <hgroup>
    <h2>"Fuel from {stop_name(stop)}"</h2>
    <p>
      if stop.pledge is some(pledge) { "They pledged {liters(pledge.offer.liters)}. " }
      "The boat has room for {liters(stop.room)} here."
    </p>
  </hgroup>
  <Field
    label="Liters given by {stop_name(stop)}"
    hint="Count just the village's fuel, which it gets credit for."
    inputmode="numeric"
    value={edit @draft.entered.given}
    required
    autofocus
  />
  <Field
    label={bought_label}
    hint="Optional. No village gets credit for it."
    inputmode="numeric"
    value={edit @draft.entered.bought}
  />
  if not @unmarked.is_empty() {
    <p class="alert warning">
      "The fuel pledged at {locale.list(@unmarked)} will stop counting until you mark it too."
    </p>
  }
}

view ReceiptButtons(round_id: Str, stop: StopReport, unsent: unsent_receipt, on.close) {
  live decision = calls.deciding_on(stop.receipt)

  <footer>
    if stop.receipt is not none {
      <ErasingButton
        class="ghost danger"
        on.press={
          await Server.receipts.unmark(round_id, stop.visit, @decision.seen)
          discard(unsent.held_back)
        }
        on.close={await on.close()}
      >
        "Unmark"
      </ErasingButton>
    }
    if unsent.can_be_kept {
      // What may be on its way to the server can't be taken back.
      <ErasingButton
        class="end"
        disabled={unsent.is_sending}
        on.press={discard(unsent.held_back)}
        on.close={on.close()}
      >
        "Discard"
      </ErasingButton>
      <button type="button" on.click={on.close()}>"Keep for later"</button>
    } else {
      <ErasingButton class="end" on.close={on.close()}>"Cancel"</ErasingButton>
    }
    <button class="primary">"Mark as received"</button>
  </footer>
}

// Once any `on.press` has worked, this erases what he typed in the form, and closes it.
view ErasingButton(children: view(), on.press, on.close, ...button) {
  <button
    type="button"
    on.click={
      await on.press()
      form.reset()
      await on.close()
    }
    ...
  >
    children()
  </button>
}

// The earlier stops whose pledges the forecast is still counting on.
fn unmarked_before(report: Report, stop: StopReport) -> List<Text> {
  var names = List<Text>()
  for earlier in report.stops {
    if earlier.visit == stop.visit { break }
    if not earlier.is_passed and (earlier.pledge?.offer.liters else 0) > 0 {
      names.push(stop_name(earlier))
    }
  }

  names
}
