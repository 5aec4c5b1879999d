// A round as it's saved, and the stretches that the boat has to make on it.
import ./plan { Plan }
import ./supply { Stretch }

pub data Round { plan: Plan }

// There's one more stretch than there are stops. Stretch `i` ends at stop `i`, and the last at
// home.
pub fn Round.stretches(self) -> List<Stretch> {
  var stretches = List<Stretch>(), waiting = @plan.starting_fuel
  for stop in @plan.stops {
    stretches.push(Stretch { waiting, needed: stop.needed })
    waiting = 0
  }

  stretches.push(Stretch { waiting, needed: @plan.needed_home })
  stretches
}
