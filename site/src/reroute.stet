// Changes to the route in a plan that's being edited. A stretch's liters are for its two ends, so
// they mustn't follow a stop to another part of the river.
import editing { Draft }
import ../../share/units { Liters }
import ../../share/visit { Visit }
import ../../src/entered_plan { Arrival, EnteredPlan, EnteredStretch }

pub type RouteChange = add(Visit) | skip(at: Int) | move(from: Int, to: Int) | come_back

// The stops at a stretch's ends, with none for home.
pub data Ends { from: Visit?, to: Visit? }

// A new stretch is left blank. `known` keeps the liters of those that have gone, so that undoing a
// change brings them back. Coming back the same way always asks for its liters afresh.
pub fn reroute(edit plan: Draft<EnteredPlan>, edit known: Map<Ends, Liters?>, change: RouteChange) {
  before = all_ends(plan)
  for at, ends in before { known[ends] = plan.route[at].needed.value() }

  match change {
    :add(visit) => add_stop(edit plan, visit)
    :skip(at) => {
      // The boat still has to go past a village that it skips, so the two stretches become one.
      if needed_past(plan, at) is some(both) {
        known[Ends { from: before[at].from, to: before[at + 1].to }] = both
      }

      _ = plan.route.remove(at)
    }
    :move(from, to) => {
      moved = plan.route.remove(from)
      plan.route.insert(to, moved)
    }
    :come_back => {
      going_up = visits_in(plan)
      for visit in reverse going_up[..going_up.size - 1] {
        add_stop(edit plan, Visit { ..visit, way: :down })
      }
    }
  }

  for at, ends in all_ends(plan) {
    if before.has(ends) { continue }
    edit needed = plan.route[at].needed
    if change is not :come_back and known.get(ends) is some(some(liters)) {
      needed.set(liters)
    } else {
      editing.enter(edit needed, "")
    }
  }
}

pub fn visits_in(plan: Draft<EnteredPlan>) -> List<Visit> {
  to_stops = plan.route.filter(it => it.to.is_on())
  to_stops.map(it => Visit { village_id: it.to.village_id.text(), way: it.to.way.value() else :up })
}

// It comes after the others that go its way.
fn add_stop(edit plan: Draft<EnteredPlan>, visit: Visit) {
  visits = visits_in(plan)
  first_down = visits.find_where(it => it.way is :down) else visits.size
  var stretch = Draft<EnteredStretch>.blank()
  stretch.to.set(Arrival { village_id: visit.village_id, way: visit.way })
  plan.route.insert(if visit.way is :up { first_down } else { visits.size }, stretch)
}

fn all_ends(plan: Draft<EnteredPlan>) -> List<Ends> {
  visits = visits_in(plan)
  List.filled_by(visits.size + 1, at => Ends { from: visits.get(at - 1), to: visits.get(at) })
}

fn needed_past(plan: Draft<EnteredPlan>, stop: Int) -> Liters? {
  Liters.of((try plan.route[stop].needed.value()) + (try plan.route[stop + 1].needed.value()))
}
