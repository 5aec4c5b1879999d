// A plan as its form has it, in which the route is one thing.
import calls
import ../share/units { Liters }
import ../share/visit { Way }
import ./name { Name }
import ./plan { Day, Plan, Stop }

pub data EnteredPlan {
  name: Name,
  leaves: Day,
  home: Name,
  capacity: Liters,
  starting_fuel: Liters,
  route: List<EnteredStretch>,
}

// One stretch, and the stop that it ends at. The last ends at home, so its `to` is none.
//
// Rule 17 rests on there being no `key` here, and no part of the route outside the list. A form
// merges two people's changes by field and by key, but takes a list with no keys as a whole.
pub data EnteredStretch { needed: Liters, to: Arrival? = none }
pub data Arrival { village_id: Text, way: Way = :up, day: Day? = none }

pub fn EnteredPlan.new(plan: Plan) -> EnteredPlan {
  claim is_same_plan(plan, result)

  var route = plan.stops.map(stop => EnteredStretch {
    needed: stop.needed,
    to: Arrival { village_id: stop.village_id, way: stop.way, day: stop.day },
  })

  route.push(EnteredStretch { needed: plan.needed_home })
  Plan { name, leaves, home, capacity, starting_fuel, .. } = plan
  EnteredPlan { name, leaves, home, capacity, starting_fuel, route }
}

pub fn EnteredPlan.to_plan(self) -> Plan {
  claim if succeeds { is_same_plan(result, self) }

  way_home = @route.last() else fail not_a_round()
  if way_home.to is not none { fail not_a_round() }
  var stops = List<Stop>()
  for at in 0..@route.size - 1 {
    Arrival { village_id, way, day } = @route[at].to else fail not_a_round()
    stops.push(Stop { village_id, way, needed: @route[at].needed, day })
  }

  EnteredPlan { name, leaves, home, capacity, starting_fuel, .. } = self
  Plan { name, leaves, home, capacity, starting_fuel, stops, needed_home: way_home.needed }
}

fn not_a_round() -> calls.CallError { calls.invalid("A route has to come home once, at its end.") }

// Refuses a day that's before an earlier stop's, or before the round leaves.
pub fn EnteredPlan.check_days(self) {
  var earliest = @leaves
  for at, stretch in @route {
    day = stretch.to?.day else continue
    if day < earliest {
      fail calls.invalid("That's before the boat sets out for here.", field: "route[{at}].to.day")
    }

    earliest = day
  }
}

// The two agree in everything.
pub spec fn is_same_plan(plan: Plan, entered: EnteredPlan) -> Bool {
  plan.name == entered.name
    and plan.leaves == entered.leaves
    and plan.home == entered.home
    and plan.capacity == entered.capacity
    and plan.starting_fuel == entered.starting_fuel
    and entered.route.size == plan.stops.size + 1
    and entered.route[plan.stops.size] == EnteredStretch { needed: plan.needed_home, to: none }
    and every i, stop in plan.stops {
      entered.route[i].needed == stop.needed
        and entered.route[i].to
          == Arrival { village_id: stop.village_id, way: stop.way, day: stop.day }
    }
}
