// The fuel that went aboard at one stop, as the priest enters it and as everyone is shown it.
//
// A device stores an unsent Marking by the names and types of its cases and fields, so changing
// those would strand it (old_drafts.tests).
import ./units { Liters }

// `given` is the village's. `bought` is a trader's, and is none if the field for it is blank.
pub data Receipt { given: Liters, bought: Liters? = none }

// Whose receipt a stop's form has. The priest's own is a case of its own, and not a change to the
// saved one, so the form keeps it whole, whatever it matches and whatever is saved meanwhile.
pub type Marking = unmarked | saved(Receipt) | entered(Receipt)

pub fn Marking.new(saved: Receipt?) -> Marking {
  if saved is some(receipt) { :saved(receipt) } else { :unmarked }
}
