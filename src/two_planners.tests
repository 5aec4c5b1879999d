// Two priests who have the same plan open.
import test_tabs { BrowserTab, css }
import server/scenarios { wait }
import ./main { play }
import ./parish { Parish }
import ./people { invited }

with scenarios

fn open_twice(parish: Parish) -> (BrowserTab, BrowserTab) {
  (pat, _) = invited("pat", :priest)
  (parish.priest.open_tab("/rounds/{parish.lent}/edit"), pat.open_tab("/rounds/{parish.lent}/edit"))
}

fn stretches(parish: Parish) -> List<Text> {
  parish.report().stretches.map(it => "{it.from} to {it.to} {it.needed}")
}

fn save_and_choose(tab: BrowserTab, choice: Str) {
  for button in ["Save the round", choice, "Save the round"] { tab.click(button) }
}

test "if each skips a different stop, the round has one's route, and is still short"
    with test_tabs {
  play(() => {
    parish = Parish()
    parish.replan(it => it.starting_fuel = 45)
    _ = invited("cy", :coordinator(parish.cruz)).0.send(parish.pledging(parish.cruz, 40))
    (first, second) = open_twice(parish)
    first.click("Skip Alto")
    second.click("Skip Boca")
    second.click("Save the round")

    (choice, kept, route) = each(
      ("Use theirs", "Alto", "Mission to Alto 20, Alto to Cruz 40, Cruz to Mission 40"),
      ("Keep mine", "Boca", "Mission to Boca 45, Boca to Cruz 15, Cruz to Mission 40"),
    )
    save_and_choose(first, choice)
    expect stretches(parish).join(", ") == route
    expect first.is_visible("The boat would run short between {kept} and Cruz.")
    expect first.is_visible("Runs short here first, by 15 L")
  })
}

test "the stretch home goes with the rest of the route" with test_tabs {
  play(() => {
    parish = Parish()
    (first, second) = open_twice(parish)
    first.type("Liters from Cruz", "50")
    second.click("Skip Cruz")
    second.click("Save the round")

    (choice, route) = each(
      ("Keep mine", "Mission to Alto 20, Alto to Boca 25, Boca to Cruz 15, Cruz to Mission 50"),
      ("Use theirs", "Mission to Alto 20, Alto to Boca 25, Boca to Mission 55"),
    )
    save_and_choose(first, choice)
    expect stretches(parish).join(", ") == route
  })
}

test "one's name for the round is saved with the other's route" with test_tabs {
  play(() => {
    parish = Parish()
    (first, second) = open_twice(parish)
    first.type("Name", "March round")
    second.click("Skip Cruz")
    second.click("Save the round")
    first.click("Save the round")
    expect not first.is_visible("Keep mine")
    first.click("Save the round")
    expect parish.report().plan.name == "March round"
    expect stretches(parish) == ["Mission to Alto 20", "Alto to Boca 25", "Boca to Mission 55"]
  })
}
