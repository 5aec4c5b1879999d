// Whose figures a stop's form shows. This is rule 16.
//
// The fields always show the case `entered` of the form's Marking.
// - Until that case is chosen, they follow the round, by `fill_in`, and nothing is kept.
// - His first key or press chooses it, by `make_his`. Both figures are then his, so the form no
//   longer fills them in, and Autosave keeps them on the device.
// - They stay his until they're saved, he erases them, or he takes another priest's.
import editing { Draft }
import ../../share/receipt { Marking, Receipt }
import ../../src/reports { StopReport }
import ./unsent_receipt { Typed }

// `held_back` is what he typed earlier, if Autosave can't put that back itself.
pub fn fill_in(edit fields: Draft<Receipt>, stop: StopReport, held_back: Typed?) {
  if held_back is some(typed) {
    put_back(edit fields, typed, stop.receipt)
  } else if stop.receipt is some(saved) {
    fields.set(saved)
  } else if stop.pledge is some(pledge) {
    // Usually a village hands over what it pledged, or as much of that as fits.
    fields.given.set(min(pledge.offer.liters, stop.room))
  }
}

fn put_back(edit fields: Draft<Receipt>, typed: Typed, saved: Receipt?) {
  if typed.has_only_changes and saved is some(receipt) { fields.set(receipt) }
  if typed.given is some(text) { editing.enter(edit fields.given, text) }
  if typed.bought is some(text) { editing.enter(edit fields.bought, text) }
}

// A case can only be chosen with a whole value, which a blank or half-typed field can't give.
const any_entered = Marking.entered(Receipt { given: 0 })

// Chooses `entered`, with the fields as they stand.
pub fn make_his(edit draft: Draft<Marking>) {
  if draft.entered.is_on() { return }
  var his = Draft.of(any_entered)
  his.entered.given = draft.entered.given
  his.entered.bought = draft.entered.bought
  draft = his
}

// Says when the figures have stopped being his. "Use theirs" empties the fields and doesn't fill
// them in again, so the form has to start over.
pub helper when_given_up(are_his: Bool, on.give_up) {
  task watch {
    await until are_his
    await until not are_his
    on.give_up()
  }
}
