// A round as it's saved, and which fuel the boat can count on along it.
import fields
import ./plan { Plan }
import ./supply
import ./supply { Liters, Stretch }

pub type Status = open | finished | canceled
pub Status is fields.Fields

pub data Round {
  plan: Plan,
  status: Status = :open,
  received: Map<Text, Liters> = Map(),  // What the priest has marked as received, by village.
}

pub fn Round.total_received(self) -> Int {
  // A round may be canceled only while this is 0, so it mustn't miss any village's fuel.
  claim (result > 0) == any _, liters in @received { liters > 0 }

  @received.values().sum(it => Int(it))
}

// The boat has been to every stop up to the last one where fuel was marked as received. Once a
// round is closed, no stop is still to come.
pub fn Round.stops_passed(self) -> Size {
  claim result <= @plan.stops.size
  claim if @status is :open {
    result == 0 or @received.has(@plan.stops[result - 1].village_id)
  } else {
    result == @plan.stops.size
  }

  claim every i in result..@plan.stops.size { not @received.has(@plan.stops[i].village_id) }

  if @status is not :open { return @plan.stops.size }
  last = @plan.stops.find_last_where(it => @received.has(it.village_id)) else return 0
  last + 1
}

// Whether the boat is still to come to this village.
pub fn Round.is_coming_to(self, village_id: Str) -> Bool {
  claim result
    == any i in @stops_passed()..@plan.stops.size { @plan.stops[i].village_id == village_id }
  claim if result { @status is :open and not @received.has(village_id) }

  @plan.stops[@stops_passed()..].any(it => it.village_id == village_id)
}

// What was received takes the place of what was pledged, and a pledge that the boat has gone past
// is no use to it.
fn Round.fuel_at(self, at: Size, pledged: Map<Text, Liters>) -> Liters {
  require at < @plan.stops.size
  spec id = @plan.stops[at].village_id
  claim if @received.get(id) is some(liters) { result == liters }
  claim if at < @stops_passed() and not @received.has(id) { result == 0 }
  claim if at >= @stops_passed() { result == (pledged.get(id) else 0) }

  source = if at < @stops_passed() { @received } else { pledged }
  source.get(@plan.stops[at].village_id) else 0
}

// There's one more stretch than there are stops. Stretch `i` ends at stop `i`, and the last at
// home.
pub fn Round.stretches(self, pledged: Map<Text, Liters>) -> List<Stretch> {
  claim result.size == @plan.stops.size + 1
  claim result[0].waiting == @plan.starting_fuel
  claim result[@plan.stops.size].needed == @plan.needed_home

  // A village's fuel is waiting for the stretch that leaves it, and not the one that reaches it.
  claim every i in 0..@plan.stops.size {
    result[i].needed == @plan.stops[i].needed and result[i + 1].waiting == @fuel_at(i, pledged)
  }

  var stretches = List<Stretch>(), waiting = @plan.starting_fuel
  for at, stop in @plan.stops {
    stretches.push(Stretch { waiting, needed: stop.needed })
    waiting = @fuel_at(at, pledged)
  }

  stretches.push(Stretch { waiting, needed: @plan.needed_home })
  stretches
}

// A village whose fuel is marked as received, though the boat had only `room` liters free there.
pub data Overflow { village_id: Text, room: Liters }

pub fn Round.first_overflow(self) -> Overflow? {
  // If there's none, then every liter that earns credit went aboard.
  claim (result is none) == every i in 0..@plan.stops.size {
    supply.follow(@plan.capacity, @stretches(Map()))[i + 1].loaded
      == (@received.get(@plan.stops[i].village_id) else 0)
  }

  passages = supply.follow(@plan.capacity, @stretches(Map()))
  for at, stop in @plan.stops {
    room = @plan.capacity - passages[at].left
    if (@received.get(stop.village_id) else 0) > room {
      return Overflow { village_id: stop.village_id, room }
    }
  }

  none
}

pub fn Round.has_receipt_off_route(self) -> Bool {
  claim result == any village_id, _ in @received {
    every stop in @plan.stops { stop.village_id != village_id }
  }

  @received.any((village_id, _) => not @plan.stops_at(village_id))
}
