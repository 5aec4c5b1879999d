// Changes to the route in a plan that's being edited. A stretch's liters are for its two ends, so
// they mustn't follow a stop to another part of the river.
import editing { Draft }
import ../../src/plan { Plan }
import ../../src/supply { Liters }

pub type RouteChange = add(village_id: Text) | skip(at: Int) | move(from: Int, to: Int)

// The ids of the villages at a stretch's ends, with none for home.
pub data Ends { from: Text?, to: Text? }

// A new stretch is left blank. `known` keeps the liters of those that have gone, so that undoing a
// change brings them back.
pub fn reroute(edit plan: Draft<Plan>, edit known: Map<Ends, Liters?>, change: RouteChange) {
  before = all_ends(plan)
  for at, ends in before { known[ends] = needed_at(plan, at).value() }

  match change {
    :add(village_id) => plan.stops.add().village_id.set(village_id)
    :skip(at) => {
      // The boat still has to go past a village that it skips, so the two stretches become one.
      if needed_past(plan, at) is some(both) {
        known[Ends { from: before[at].from, to: before[at + 1].to }] = both
      }

      _ = plan.stops.remove(at)
    }
    :move(from, to) => {
      moved = plan.stops.remove(from)
      plan.stops.insert(to, moved)
    }
  }

  for at, ends in all_ends(plan) {
    if before.has(ends) { continue }
    edit needed = needed_at(edit plan, at)
    if known.get(ends) is some(some(liters)) {
      needed.set(liters)
    } else {
      editing.enter(edit needed, "")
    }
  }
}

fn all_ends(plan: Draft<Plan>) -> List<Ends> {
  ids = plan.stops.map(it => Text(it.village_id.text()))
  List.filled_by(ids.size + 1, at => Ends { from: ids.get(at - 1), to: ids.get(at) })
}

fn needed_at(plan: Draft<Plan>, at: Int) -> edit Draft<Liters> {
  if at < plan.stops.size { plan.stops[at].needed } else { plan.needed_home }
}

fn needed_past(plan: Draft<Plan>, stop: Int) -> Liters? {
  Liters.of((try needed_at(plan, stop).value()) + (try needed_at(plan, stop + 1).value()))
}
