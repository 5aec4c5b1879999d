// Where the priest marks a stop's fuel as received, with any that he bought there.
import calls
import drafts { Summary }
import editing { Draft }
import locale
import notices { Notices }
import widgets/dialog
import ../../share/receipt { Marking, Receipt }
import ../../src/receipts
import ../../src/reports { Report, StopReport }
import ./layout { Field }
import ./wording { liters, stop_key, stop_name }

const bought_label = "Liters bought here"

pub view ReceiptDialog(report: Report, stop: StopReport, on.close) {
  var starts = 0

  <dialog.Dialog aria-label="Fuel from {stop_name(stop)}" on.close={on.close()}>
    <ReceiptForm
      key={(stop.visit, @starts)}
      report={report}
      stop={stop}
      on.close={on.close()}
      on.start_over={@starts += 1}
    />

    // At the foot of a phone's window, news of an outage would cover the buttons.
    <Notices status class="outage"/>
    <Notices class="outage">
      view show(notice) {
        if notice.kind is :uncertain { <p>{notice.text}</p> }
      }
    </Notices>
  </dialog.Dialog>
}

view ReceiptForm(report: Report, stop: StopReport, on.close, on.start_over) {
  live name = Text("receipt {report.id} {stop_key(stop.visit)}")
  live kept = drafts.all.filter(it => it.place.ends_with(@name))

  // Autosave doesn't put a draft back if it's waiting for an answer, is open in another tab, or was
  // typed in an earlier release.
  live held_back = @kept.filter(it => not it.unshown.is_empty())

  // The fields show the case `entered`. What's in that counts for nothing until the case is chosen.
  var draft = Draft.of(Marking(stop.receipt))
    .preset((edit new) => fill_in(edit new.entered, stop, @held_back.last()))
  live decision = calls.deciding_on(stop.receipt)
  live unmarked = unmarked_before(report, stop)

  // Whether it opened with unsent figures, or a save has since failed for lack of a connection.
  var was_unsent = not @kept.is_empty()
  live is_sending = Server.receipts.mark.pending.any(
    it => it.args.round_id == report.id and it.args.visit == stop.visit
  )

  // A save that may have arrived doesn't fail until the outage is over. There's only this notice.
  task notice_outage {
    run while @is_sending and notices.all.any(it => it.kind is :uncertain)

    @was_unsent = true
  }

  // "Use theirs" empties `entered` without running the preset, so the form has to start over.
  task start_over {
    await until @draft.entered.is_on()
    await until not @draft.entered.is_on()
    on.start_over()
  }

  // Chooses `entered`, which only `set` can do, and leaves the fields as they stand.
  fn make_figures_his() {
    if @draft.entered.is_on() { return }
    shown = copy @draft.entered
    @draft.set(:entered(Receipt { given: 0 }))
    @draft.entered.given = shown.given
    @draft.entered.bought = shown.bought
  }

  <form
    class="receipt"
    edits={edit @draft}
    key={stop.visit}
    on.input={make_figures_his()}
    on.submit={
      make_figures_his()
      replaced = @held_back
      await Server.receipts.mark(report.id, stop.visit, form) catch e {
        if e.kind is :unreachable | :uncertain { @was_unsent = true }
        fail e
      }

      discard(replaced)
      await on.close()
    }
  >
    <hgroup>
      <h2>"Fuel from {stop_name(stop)}"</h2>
      <p>
        if stop.pledge is some(pledge) { "They pledged {liters(pledge.offer.liters)}. " }
        "The boat has room for {liters(stop.room)} here."
      </p>
    </hgroup>
    <Field
      label="Liters given by {stop_name(stop)}"
      hint="Count just the village's fuel, which it gets credit for."
      inputmode="numeric"
      value={edit @draft.entered.given}
      required
      autofocus
    />
    <Field
      label={bought_label}
      hint="Optional. No village gets credit for it."
      inputmode="numeric"
      value={edit @draft.entered.bought}
    />
    if not @unmarked.is_empty() {
      <p class="alert warning">
        "The fuel pledged at {locale.list(@unmarked)} will stop counting until you mark it too."
      </p>
    }

    // With the slash, it's the same draft on the first screen and on the round's own.
    <drafts.Autosave name="/{@name}"/>
    <footer>
      if stop.receipt is not none {
        <button
          type="button"
          class="ghost danger"
          on.click={
            await Server.receipts.unmark(report.id, stop.visit, @decision.seen)
            form.reset()
            discard(@held_back)
            await on.close()
          }
        >
          "Unmark"
        </button>
      }
      if @was_unsent and not @kept.is_empty() {
        // What may be on its way to the server can't be taken back.
        <button
          type="button"
          class="end"
          disabled={@is_sending}
          on.click={
            form.reset()
            discard(@held_back)
            on.close()
          }
        >
          "Discard"
        </button>
        <button type="button" on.click={on.close()}>"Keep for later"</button>
      } else {
        <button
          type="button"
          class="end"
          on.click={
            form.reset()
            on.close()
          }
        >
          "Cancel"
        </button>
      }
      <button class="primary">"Mark as received"</button>
    </footer>
  </form>
}

fn discard(all: [Summary]) {
  for kept in all { drafts.discard(kept) }
}

// What the fields hold until he touches the form.
fn fill_in(edit fields: Draft<Receipt>, stop: StopReport, held_back: Summary?) {
  if held_back is some(kept) {
    // A draft that belongs to one screen is an earlier release's, and has only what he changed.
    if kept.place.has('#') and stop.receipt is some(saved) { fields.set(saved) }
    for field in kept.unshown {
      if field.label == bought_label {
        editing.enter(edit fields.bought, field.text)
      } else {
        editing.enter(edit fields.given, field.text)
      }
    }
  } else if stop.receipt is some(saved) {
    fields.set(saved)
  } else if stop.pledge is some(pledge) {
    // Usually a village hands over what it pledged, or as much of that as fits.
    fields.given.set(min(pledge.offer.liters, stop.room))
  }
}

// The earlier stops whose pledges the forecast is still counting on.
fn unmarked_before(report: Report, stop: StopReport) -> List<Text> {
  var names = List<Text>()
  for earlier in report.stops {
    if earlier.visit == stop.visit { break }
    if not earlier.is_passed and (earlier.pledge?.offer.liters else 0) > 0 {
      names.push(stop_name(earlier))
    }
  }

  names
}
