// What this device has of a stop's receipt that hasn't been saved, and whether it's on its way.
import calls { CallError }
import drafts { Summary }
import notices
import ../../share/visit { Visit }
import ../../src/receipts
import ./wording { stop_key }

// Each start of the stop's form has one of these.
pub helper unsent_receipt(round_id: Text, visit: Visit) {
  live name = Text("receipt {round_id} {stop_key(visit)}")

  // With the slash, it's the same draft on the first screen and on the round's own.
  pub live draft_name = Text("/{@name}")
  live kept = drafts.all.filter(it => it.place.ends_with(@name))

  // Autosave doesn't put a draft back if it's waiting for an answer, is open in another tab, or was
  // typed in an earlier release.
  pub live held_back = @kept.filter(it => not it.unshown.is_empty())
  pub live typed = @held_back.last().map(it => typed_in(it, @draft_name))

  pub live is_sending =
    Server.receipts.mark.pending.any(it => it.args.round_id == round_id and it.args.visit == visit)

  // Whether the form opened with unsent figures, or a save has since failed for lack of a
  // connection.
  var was_left_unsent = not @kept.is_empty()
  pub live can_be_kept = @was_left_unsent and not @kept.is_empty()

  pub fn note_failure(error: CallError) {
    if error.kind is :unreachable | :uncertain { @was_left_unsent = true }
  }

  // A save that may have arrived doesn't fail until the outage is over. There's only this notice.
  task note_outage {
    run while @is_sending and notices.all.any(it => it.kind is :uncertain)

    @was_left_unsent = true
  }
}

pub fn discard(all: [Summary]) {
  for kept in all { drafts.discard(kept) }
}

// ## Reading a draft that's held back

// The text of each field that a draft has. An earlier release kept one draft for each screen, with
// only the fields that he had changed.
pub data Typed { given: Text?, bought: Text?, has_only_changes: Bool }

// A Summary knows a field only by the label that it had, so drafts on devices depend on this one.
// The other field's label changes with its village's name.
pub const bought_label = "Liters bought here"

fn typed_in(draft: Summary, draft_name: Str) -> Typed {
  Typed {
    given: draft.unshown.last_where(it => it.label != bought_label)?.text,
    bought: draft.unshown.last_where(it => it.label == bought_label)?.text,
    has_only_changes: draft.place != draft_name,
  }
}
