// What the priest enters about a round: the boat, the stops, and the fuel that each stretch needs.
import calls
import time { Date }
import ../share/visit { Visit, Way }
import ./supply { Liters }
import ./village { Name }

// A day in the past is allowed, so that the year's earlier rounds can be entered.
pub type Day = Date where 2000 <= it.year <= 2099, "Enter a date from 2000 to 2099."

// `needed` is for the stretch that ends at this stop, and `day` is when the boat is expected.
pub data Stop { key village_id: Text, key way: Way = :up, needed: Liters, day: Day? = none }

pub fn Stop.visit(self) -> Visit { Visit { village_id: @village_id, way: @way } }

pub data Plan {
  name: Name,
  leaves: Day,
  home: Name,  // Where the round begins and ends.
  capacity: Liters,
  starting_fuel: Liters,
  stops: List<Stop>,
  needed_home: Liters,  // For the stretch from the last stop.
}

pub fn Plan.stops_at(self, village_id: Str) -> Bool {
  claim result == any stop in @stops { stop.village_id == village_id }

  @stops.any(it => it.village_id == village_id)
}

pub fn Plan.makes(self, visit: Visit) -> Bool {
  claim result == any stop in @stops {
    stop.village_id == visit.village_id and stop.way == visit.way
  }

  @stops.any(it => it.visit() == visit)
}

// If a village were listed twice, its fuel would be counted twice.
pub fn Plan.repeats_a_stop(self) -> Bool {
  claim result == any i in 0..@stops.size {
    any j in 0..@stops.size { i != j and @stops[i].village_id == @stops[j].village_id }
  }

  @stops.any(stop => @stops.count(it => it.village_id == stop.village_id) > 1)
}

// Refuses a plan that makes no sense. One that would run short is fine, since pledges may mend it.
pub fn Plan.check(self) {
  if @capacity == 0 {
    fail calls.invalid("The boat has to hold some fuel.", field: "capacity")
  }

  if @starting_fuel > @capacity {
    fail calls.invalid("The boat holds only {@capacity} L.", field: "starting_fuel")
  }

  if @stops.is_empty() { fail calls.invalid("Add at least one village to the route.") }
  if @repeats_a_stop() {
    fail calls.invalid("A round can stop at each village only once.")
  }

  @check_days()
}

fn Plan.check_days(self) {
  var earliest = @leaves
  for at, stop in @stops {
    day = stop.day else continue
    if day < earliest {
      fail calls.invalid("That's before the boat sets out for here.", field: "stops[{at}].day")
    }

    earliest = day
  }
}
