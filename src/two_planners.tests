// Two priests who have the same plan open.
import test_tabs { BrowserTab, css }
import server/scenarios { wait }
import ./main { play }
import ./parish { Parish, day, down, up }
import ./people { invited }
import ./screens { stops_in }

with scenarios

fn open_twice(parish: Parish) -> (BrowserTab, BrowserTab) {
  (pat, _) = invited("pat", :priest)
  (parish.edit_plan(parish.priest), parish.edit_plan(pat))
}

fn stretches(parish: Parish) -> List<Text> {
  parish.report().stretches.map(it => "{it.from} to {it.to} {it.needed}")
}

fn save_and_choose(tab: BrowserTab, choice: Str) {
  for button in ["Save the round", choice, "Save the round"] { tab.click(button) }
}

test "if each skips a different stop, the round has one's route, and is still short"
    with test_tabs {
  play(() => {
    parish = Parish()
    parish.replan(it => it.starting_fuel = 45)
    _ = invited("cy", :coordinator(parish.cruz)).0.send(parish.pledging(parish.cruz, 40))
    (first, second) = open_twice(parish)
    first.click("Skip Alto")
    second.click("Skip Boca")
    second.click("Save the round")

    (choice, kept, route) = each(
      ("Use theirs", "Alto", "Mission to Alto 20, Alto to Cruz 40, Cruz to Mission 40"),
      ("Keep mine", "Boca", "Mission to Boca 45, Boca to Cruz 15, Cruz to Mission 40"),
    )
    save_and_choose(first, choice)
    expect stretches(parish).join(", ") == route
    expect first.is_visible("The boat would run short between {kept} and Cruz.")
    expect first.is_visible("Runs short here first, by 15 L")
  })
}

test "if each skips a different stop coming down, its stretches and days are one priest's too"
    with test_tabs {
  play(() => {
    parish = Parish.both_ways()
    (first, second) = open_twice(parish)
    first.click("Skip Boca (coming down)")
    second.click("Skip Alto (coming down)")
    second.type("Liters that the boat holds", "60")
    second.click("Save the round")

    (choice, last, needed, last_day) = each(
      ("Keep mine", down(parish.alto), [30, 30, 30, 40, 20], "2027-03-13"),
      ("Use theirs", down(parish.boca), [30, 30, 30, 20, 40], "2027-03-12"),
    )
    save_and_choose(first, choice)
    report = parish.report()
    expect report.stops.map(it => it.visit)
      == [up(parish.alto), up(parish.boca), up(parish.cruz), last]
    expect report.stretches.map(it => Int(it.needed)) == needed
    expect report.stops[3].day == day(last_day) and report.plan.capacity == 60
  })
}

test "the stretch home goes with the rest of the route" with test_tabs {
  play(() => {
    parish = Parish()
    (first, second) = open_twice(parish)
    first.type("Liters from Cruz", "50")
    second.click("Skip Cruz")
    second.click("Save the round")

    (choice, route) = each(
      ("Keep mine", "Mission to Alto 20, Alto to Boca 25, Boca to Cruz 15, Cruz to Mission 50"),
      ("Use theirs", "Mission to Alto 20, Alto to Boca 25, Boca to Mission 55"),
    )
    save_and_choose(first, choice)
    expect stretches(parish).join(", ") == route
  })
}

test "one's name for the round is saved with the other's route" with test_tabs {
  play(() => {
    parish = Parish()
    (first, second) = open_twice(parish)
    first.type("Name", "March round")
    second.click("Skip Cruz")
    second.click("Save the round")
    first.click("Save the round")
    expect not first.is_visible("Keep mine")
    first.click("Save the round")
    expect parish.report().plan.name == "March round"
    expect stretches(parish) == ["Mission to Alto 20", "Alto to Boca 25", "Boca to Mission 55"]
  })
}

test "if both save at once, the later to arrive is stopped" with test_tabs {
  play(() => {
    parish = Parish()
    (first, second) = open_twice(parish)
    first.click("Skip Alto")
    second.click("Skip Boca")
    first.set_network(:late_request(1s))
    first.click("Save the round")
    second.click("Save the round")
    wait(5s)
    expect stretches(parish) == ["Mission to Alto 20", "Alto to Cruz 40", "Cruz to Mission 40"]
    first.click("Keep mine")
    first.click("Save the round")
    expect stretches(parish) == ["Mission to Boca 45", "Boca to Cruz 15", "Cruz to Mission 40"]
  })
}

// ## Whatever each of them changes

// Each u8 picks one of the stops or stretches that the form has then.
type Change = skip(u8) | add_cruz | enter(u8, is_more: Bool) | toggle_day(u8)

fn places_in(tab: BrowserTab) -> List<Text> { [Text("Mission")] + stops_in(tab) }

fn route_in(tab: BrowserTab) -> List<Text> {
  days = stops_in(tab).map(it => Text("{it} on {tab.value("Day, if known, at {it}")}"))
  days + places_in(tab).map(it => Text("{tab.value("Liters from {it}")} L from {it}"))
}

fn make(tab: BrowserTab, change: Change) {
  stops = stops_in(tab)
  match change {
    :skip(pick) => if stops.size > 1 { tab.click("Skip {stops[pick % stops.size]}") }
    :add_cruz => if not stops.has("Cruz") { tab.click("Stop at Cruz") }
    :enter(pick, is_more) => {
      from = places_in(tab)[pick % (stops.size + 1)]
      tab.type("Liters from {from}", if is_more { "31" } else { "9" })
    }
    :toggle_day(pick) => {
      field: Text = "Day, if known, at {stops[pick % stops.size]}"
      tab.type(field, if tab.value(field) == "" { "2027-03-09" } else { "" })
    }
  }

  for from in places_in(tab) {
    if tab.value("Liters from {from}") == "" { tab.type("Liters from {from}", "12") }
  }
}

type Reload = not_at_all | before_the_other_saves | after_the_other_saves

test "the saved route is one priest's whole route, and the rest of their changes combine" (
  first_changes: [Change?; 2],
  second_changes: [Change?; 2],
  reload: Reload,
  keeps_his: Bool,
) with test_tabs {
  set_time_limit(5m)
  play(() => {
    parish = Parish()
    (first, second) = open_twice(parish)
    at_first = route_in(first)
    first.type("Name", "March round")
    second.type("Liters that the boat holds", "80")
    for change in first_changes {
      if change is some(it) { make(first, it) }
    }

    for change in second_changes {
      if change is some(it) { make(second, it) }
    }

    (his, theirs) = (route_in(first), route_in(second))

    if reload is :before_the_other_saves { first.reload() }
    second.click("Save the round")
    wait(5s)
    if reload is :after_the_other_saves { first.reload() }
    first.click("Save the round")
    is_clash = his != at_first and theirs != at_first and his != theirs
    expect first.count(css("button", text: "Keep mine")) == if is_clash { 1 } else { 0 }
    if is_clash {
      first.click(if keeps_his { "Keep mine" } else { "Use theirs" })
    }

    if first.is_visible("Save the round") { first.click("Save the round") }

    second.visit("/rounds/{parish.round_id}/edit")
    expect route_in(second)
      == if his == at_first or (is_clash and not keeps_his) { theirs } else { his }
    expect parish.report().plan.name == "March round" and parish.report().plan.capacity == 80
  })
}
