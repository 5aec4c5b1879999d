// What the priest enters about a round: the boat, the stops, and the fuel that each stretch needs.
import calls
import time { Date }
import ../share/units { Liters }
import ../share/visit { Visit, Way, shown_way }
import ./name { Name }

// A day in the past is allowed, so that the year's earlier rounds can be entered.
pub type Day = Date where 2000 <= it.year <= 2099, "Enter a date from 2000 to 2099."

// `needed` is for the stretch that ends at this stop, and `day` is when the boat is expected.
pub data Stop { key village_id: Text, key way: Way = :up, needed: Liters, day: Day? = none }

pub fn Stop.visit(self) -> Visit { Visit { village_id: @village_id, way: @way } }

pub data Plan {
  name: Name,
  leaves: Day,
  home: Name,  // Where the round begins and ends.
  capacity: Liters,
  starting_fuel: Liters,
  stops: List<Stop>,
  needed_home: Liters,  // For the stretch from the last stop.
}

pub fn Plan.stops_at(self, village_id: Str) -> Bool {
  claim result == any stop in @stops { stop.village_id == village_id }

  @stops.any(it => it.village_id == village_id)
}

pub fn Plan.makes(self, visit: Visit) -> Bool {
  claim result == any stop in @stops {
    stop.village_id == visit.village_id and stop.way == visit.way
  }

  @stops.any(it => it.visit() == visit)
}

pub fn Plan.comes_back(self) -> Bool { @stops.any(it => it.way is :down) }

pub fn Plan.shown_way(self, way: Way) -> Way? { shown_way(way, @comes_back()) }

// Rule 13. Returns why the stops don't make a route, or none if they do.
pub fn Plan.route_refusal(self) -> Str? {
  claim (result is none) == is_route(@stops)

  first = @stops.first() else return "Add at least one village to the route."
  if first.way is :down { return "A route has to begin with a stop going up." }

  // If a stop were listed twice, its fuel would be counted twice.
  if @stops.any(stop => @stops.count(it => it.visit() == stop.visit()) > 1) {
    return "A round can stop at each village only once going up, and once coming down."
  }

  for at in 1..@stops.size {
    (previous, stop) = (@stops[at - 1], @stops[at])
    if previous.way is :down and stop.way is :up {
      return "Every stop going up has to come before those coming down."
    }

    if previous.village_id == stop.village_id {
      return "A round can't stop at the same village twice running."
    }
  }

  none
}

pub spec fn is_route(stops: [Stop]) -> Bool {
  stops.first()?.way == Way.up and every i, stop in stops {
    every j in 0..i {
      (stops[j].way is :up or stop.way is :down)
        and (stops[j].village_id != stop.village_id or (stops[j].way != stop.way and j < i - 1))
    }
  }
}

// Refuses a plan that makes no sense. One that would run short is fine, since pledges may mend it.
pub fn Plan.check(self) {
  if @capacity == 0 {
    fail calls.invalid("The boat has to hold some fuel.", field: "capacity")
  }

  if @starting_fuel > @capacity {
    fail calls.invalid("The boat holds only {@capacity} L.", field: "starting_fuel")
  }

  if @route_refusal() is some(reason) { fail calls.invalid(reason) }
}
