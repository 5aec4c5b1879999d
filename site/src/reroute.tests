// What the priest does in the form. Each u8 picks one of the stops or stretches that it has then.
type Step = enter(u8, Liters) | add(u8) | skip(u8) | move(u8, u8)

data Shown { from: Text, to: Text, liters: Liters? }

fn shown_in(plan: Draft<Plan>) -> List<Shown> {
  var shown = List<Shown>(), from: Text = "home"
  for stop in plan.stops {
    shown.push(Shown { from, to: stop.village_id.text(), liters: stop.needed.value() })
    from = stop.village_id.text()
  }

  shown + [Shown { from, to: "home", liters: plan.needed_home.value() }]
}

test "however the route is changed, each stretch has the liters last given for its own two ends" (
  steps: List<Step>,
) {
  var plan = Draft<Plan>.blank(), known = Map<Ends, Liters?>()
  var given = Map<(Text, Text), Liters>()
  opening: List<Step> = [:add(0), :add(1), :enter(0, 20), :enter(1, 25), :enter(2, 40)]
  for step in opening + steps {
    (shown, stops) = (shown_in(plan), plan.stops.size)
    match step {
      :enter(pick, liters) => {
        at = pick % shown.size
        if at < stops { plan.stops[at].needed.set(liters) } else { plan.needed_home.set(liters) }
        given[(shown[at].from, shown[at].to)] = liters
      }
      :add(pick) => {
        id: Text = "village {pick % 6}"
        if shown.all(it => it.to != id) { reroute(edit plan, edit known, :add(id)) }
      }
      :skip(pick) => if stops > 0 {
        (first, second) = (shown[pick % stops], shown[pick % stops + 1])
        if (first.liters, second.liters) is (some(a), some(b)) and Liters.of(a + b) is some(both) {
          given[(first.from, second.to)] = both
        }

        reroute(edit plan, edit known, :skip(pick % stops))
      }
      :move(from, to) => if stops > 0 {
        reroute(edit plan, edit known, :move(from % stops, to % stops))
      }
    }

    for stretch in shown_in(plan) {
      expect stretch.liters == given.get((stretch.from, stretch.to))
    }
  }
}
