// A round as it's saved, and which fuel the boat can count on along it.
import fields
import server/store
import ../share/receipt { Receipt }
import ../share/units { Liters }
import ../share/visit { Visit }
import ./plan { Plan }
import ./supply
import ./supply { Stretch }

part round_versions

pub type Status = open | finished | canceled
pub Status is fields.Fields

// A Receipt as it's saved, in which a blank is 0.
pub data SavedReceipt { given: Liters, bought: Liters = 0 }

pub fn SavedReceipt.new(receipt: Receipt) -> SavedReceipt {
  SavedReceipt { given: receipt.given, bought: receipt.bought else 0 }
}

fn SavedReceipt.in_all(self) -> Size { Size(@given) + @bought }

pub data Round {
  plan: Plan,
  status: Status = :open,
  receipts: Map<Visit, SavedReceipt> = Map(),  // What the priest has marked at each stop.
}

// Returns none if the stop isn't marked. It has no bought figure if nothing was bought.
pub fn Round.receipt_at(self, visit: Visit) -> Receipt? {
  saved = try @receipts.get(visit)
  Receipt { given: saved.given, bought: if saved.bought > 0 { saved.bought } else { none } }
}

pub fn Round.received_from(self, village_id: Str) -> Int {
  Int(@receipts.get(Visit { village_id, way: :up })?.given else 0)
    + (@receipts.get(Visit { village_id, way: :down })?.given else 0)
}

// What the villages gave. Here and everywhere, "received" leaves out what was bought.
pub fn Round.total_received(self) -> Int {
  // A round may be canceled only while this is 0, so it mustn't miss any village's fuel.
  claim (result > 0) == any _, receipt in @receipts { receipt.given > 0 }

  @receipts.values().sum(it => Int(it.given))
}

pub fn Round.total_bought(self) -> Int {
  // This too has to be 0 for a round to be canceled.
  claim (result > 0) == any _, receipt in @receipts { receipt.bought > 0 }

  @receipts.values().sum(it => Int(it.bought))
}

// The boat has been to every stop up to the last one where fuel was marked as received. Once a
// round is closed, no stop is still to come.
pub fn Round.stops_passed(self) -> Size {
  claim result <= @plan.stops.size
  claim if @status is :open {
    result == 0 or @receipts.has(@plan.stops[result - 1].visit())
  } else {
    result == @plan.stops.size
  }

  claim every i in result..@plan.stops.size { not @receipts.has(@plan.stops[i].visit()) }

  if @status is not :open { return @plan.stops.size }
  last = @plan.stops.find_last_where(it => @receipts.has(it.visit())) else return 0
  last + 1
}

// Whether the boat is still to come to this stop.
pub fn Round.is_coming_to(self, visit: Visit) -> Bool {
  claim result == any i in @stops_passed()..@plan.stops.size { @plan.stops[i].visit() == visit }
  claim if result { @status is :open and not @receipts.has(visit) }

  @plan.stops[@stops_passed()..].any(it => it.visit() == visit)
}

// What was received and bought takes the place of what was pledged, and a pledge that the boat has
// gone past is no use to it.
fn Round.fuel_at(self, at: Size, pledged: Map<Visit, Liters>) -> Size {
  require at < @plan.stops.size
  spec visit = @plan.stops[at].visit()
  claim if @receipts.get(visit) is some(receipt) { result == receipt.given + receipt.bought }
  claim if at < @stops_passed() and not @receipts.has(visit) { result == 0 }
  claim if at >= @stops_passed() { result == (pledged.get(visit) else 0) }

  if at < @stops_passed() { return @marked_at(@plan.stops[at].visit()) }
  pledged.get(@plan.stops[at].visit()) else 0
}

fn Round.marked_at(self, visit: Visit) -> Size { @receipts.get(visit)?.in_all() else 0 }

// There's one more stretch than there are stops. Stretch `i` ends at stop `i`, and the last at
// home.
pub fn Round.stretches(self, pledged: Map<Visit, Liters>) -> List<Stretch> {
  claim result.size == @plan.stops.size + 1
  claim result[0].waiting == @plan.starting_fuel
  claim result[@plan.stops.size].needed == @plan.needed_home

  // A stop's fuel is waiting for the stretch that leaves it, and not the one that reaches it.
  claim every i in 0..@plan.stops.size {
    result[i].needed == @plan.stops[i].needed and result[i + 1].waiting == @fuel_at(i, pledged)
  }

  var stretches = List<Stretch>(), waiting = Size(@plan.starting_fuel)
  for at, stop in @plan.stops {
    stretches.push(Stretch { waiting, needed: stop.needed })
    waiting = @fuel_at(at, pledged)
  }

  stretches.push(Stretch { waiting, needed: @plan.needed_home })
  stretches
}

// A stop whose fuel is marked as received, though the boat had only `room` liters free there.
pub data Overflow { visit: Visit, room: Liters }

pub fn Round.first_overflow(self) -> Overflow? {
  // If there's none, then every liter that earns credit or was bought went aboard.
  claim (result is none) == every i in 0..@plan.stops.size {
    supply.follow(@plan.capacity, @stretches(Map()))[i + 1].loaded
      == (@receipts.get(@plan.stops[i].visit()).map(it => it.given + it.bought) else 0)
  }

  passages = supply.follow(@plan.capacity, @stretches(Map()))
  for at, stop in @plan.stops {
    room = @plan.capacity - passages[at].left
    if @marked_at(stop.visit()) > room { return Overflow { visit: stop.visit(), room } }
  }

  none
}

// Returns a stop whose fuel is marked as received, though it isn't on the route.
pub fn Round.receipt_off_route(self) -> Visit? {
  claim (result is none) == every visit, _ in @receipts {
    any stop in @plan.stops {
      stop.village_id == visit.village_id and stop.way == visit.way
    }
  }

  @receipts.keys().first_where(visit => not @plan.makes(visit))
}
