// A round as it's saved, and the stretches that the boat has to make on it.
import ./plan { Plan }
import ./supply { Liters, Stretch }

pub data Round { plan: Plan }

// There's one more stretch than there are stops. Stretch `i` ends at stop `i`, and the last at
// home.
pub fn Round.stretches(self, pledged: Map<Text, Liters>) -> List<Stretch> {
  claim result.size == @plan.stops.size + 1
  claim result[0].waiting == @plan.starting_fuel
  claim result[@plan.stops.size].needed == @plan.needed_home

  // A village's fuel is waiting for the stretch that leaves it, and not the one that reaches it.
  claim every i in 0..@plan.stops.size {
    result[i].needed == @plan.stops[i].needed
      and result[i + 1].waiting == @fuel_at(@plan.stops[i].village_id, pledged)
  }

  var stretches = List<Stretch>(), waiting = @plan.starting_fuel
  for stop in @plan.stops {
    stretches.push(Stretch { waiting, needed: stop.needed })
    waiting = @fuel_at(stop.village_id, pledged)
  }

  stretches.push(Stretch { waiting, needed: @plan.needed_home })
  stretches
}

fn Round.fuel_at(self, village_id: Str, pledged: Map<Text, Liters>) -> Liters {
  pledged.get(village_id) else 0
}
