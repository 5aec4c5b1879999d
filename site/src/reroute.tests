import ../../share/visit { Way }

// What the priest does in the form. Each u8 picks one of the stops or stretches that it has then.
type Step = enter(u8, Liters) | add(u8, Way) | skip(u8) | move(u8, u8) | come_back

data Shown { from: Text, to: Text, liters: Liters? }

fn shown_in(plan: Draft<EnteredPlan>) -> List<Shown> {
  var shown = List<Shown>(), from: Text = "home"
  for stretch in plan.route {
    to: Text = if stretch.to.is_on() {
      "{stretch.to.village_id.text()} {stretch.to.way.text()}"
    } else {
      "home"
    }

    shown.push(Shown { from, to, liters: stretch.needed.value() })
    from = to
  }

  shown
}

test "however the route is changed, each stretch has the liters last given for its own two ends" (
  steps: List<Step>,
) {
  var plan = Draft<EnteredPlan>.blank(), known = Map<Ends, Liters?>()
  _ = plan.route.add()  // The way home.
  var given = Map<(Text, Text), Liters>()
  opening: List<Step> = [:add(0, :up), :add(1, :up), :enter(0, 20), :enter(1, 25), :enter(2, 40)]
  for step in opening + steps {
    (shown, stops) = (shown_in(plan), plan.route.size - 1)
    match step {
      :enter(pick, liters) => {
        at = pick % shown.size
        plan.route[at].needed.set(liters)
        given[(shown[at].from, shown[at].to)] = liters
      }
      :add(pick, way) => {
        id: Text = "village {pick % 6}"
        if shown.all(it => it.to != "{id} {way.name}") {
          reroute(edit plan, edit known, :add(Visit { village_id: id, way }))
        }
      }
      :skip(pick) => if stops > 0 {
        (first, second) = (shown[pick % stops], shown[pick % stops + 1])
        if (first.liters, second.liters) is (some(a), some(b)) and Liters.of(a + b) is some(both) {
          given[(first.from, second.to)] = both
        }

        reroute(edit plan, edit known, :skip(pick % stops))
      }
      :move(from, to) => if stops > 0 {
        reroute(edit plan, edit known, :move(from % stops, to % stops))
      }
      :come_back => if stops >= 2 and shown.all(it => not it.to.ends_with("down")) {
        reroute(edit plan, edit known, :come_back)
        way_back = shown_in(plan)[stops..]
        expect way_back.map(it => it.to)
          == shown[..stops].reversed().map(it => it.from.replace(" up", " down"))
        for stretch in way_back { _ = given.swap_remove((stretch.from, stretch.to)) }
      }
    }

    for stretch in shown_in(plan) {
      expect stretch.liters == given.get((stretch.from, stretch.to))
    }
  }
}
