// Changes to the route in a plan that's being edited.
import editing { Draft }
import ../../src/plan { Plan }
import ../../src/supply { Liters }

pub type RouteChange = add(village_id: Text) | skip(at: Int) | move(from: Int, to: Int)

pub fn reroute(edit plan: Draft<Plan>, change: RouteChange) {
  match change {
    :add(village_id) => plan.stops.add().village_id.set(village_id)
    :skip(at) => skip_stop(edit plan, at)
    :move(from, to) => {
      moved = plan.stops.remove(from)
      plan.stops.insert(to, moved)
    }
  }
}

// The boat still has to go past a village that it skips, so the two stretches become one.
fn skip_stop(edit plan: Draft<Plan>, at: Int) {
  skipped = plan.stops.remove(at).needed.value() else return
  edit next = if at < plan.stops.size { plan.stops[at].needed } else { plan.needed_home }
  if next.value() is some(needed) and Liters.of(skipped + needed) is some(both) { next.set(both) }
}
