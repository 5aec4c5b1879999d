// The screens on which the priest plans a round, or changes its plan.
import drafts
import editing { Draft }
import router
import ../../src/account
import ../../src/entered_plan { Arrival, EnteredPlan, EnteredStretch }
import ../../src/reports
import ../../src/rounds
import ../../src/villages { ListedVillage }
import ./layout { Shell }
import ./plan_fields { PlanFields }

view NewRoundScreen() at "/plan" in Shell {
  live me = await Server.account.me()
  live listed = await Server.villages.list()
  live last_plan = await Server.reports.last_plan()
  var draft =
    Draft<EnteredPlan>.blank().preset((edit new) => fill_in(edit new, @last_plan, @listed))

  <title>"Plan a round"</title>
  <h1>"Plan a round"</h1>
  if not @me.is_priest {
    <p class="empty">"Only the priest can plan a round."</p>
  } else if @listed.is_empty() {
    <p class="empty">
      "A round needs somewhere to go. " <a href="/villages">"Add the villages first."</a>
    </p>
  } else {
    <form
      edits={edit @draft}
      key={1}
      on.submit={
        id = await Server.rounds.add(form)
        form.reset()
        router.push("/rounds/{id}")
      }
    >
      <drafts.Autosave name="plan"/>
      <PlanFormBody plan={edit @draft} listed={@listed} on.cancel={router.push("/rounds")}/>
    </form>
  }
}

// The boat and the river seldom change, so a new round begins as the last one, without its dates.
fn fill_in(edit draft: Draft<EnteredPlan>, last_plan: EnteredPlan?, listed: [ListedVillage]) {
  last = last_plan else {
    for village in listed { draft.route.add().to.set(Arrival { village_id: village.id }) }
    _ = draft.route.add()
    return
  }

  draft.home.set(last.home)
  draft.capacity.set(last.capacity)
  draft.route.set(last.route.map(stretch => EnteredStretch {
    ..stretch,
    to: stretch.to.map(to => Arrival { ..to, day: none }),
  }))
}

view EditRoundScreen(id: Text) at "/rounds/{id}/edit" in Shell {
  live me = await Server.account.me()
  live listed = await Server.villages.list()
  live plan = await Server.reports.plan_to_edit(id)
  var draft = Draft.of(@plan)

  <title>"Edit the plan"</title>
  <h1>"Edit the plan"</h1>
  if not @me.is_priest {
    <p class="empty">"Only the priest can change a round's route."</p>
  } else {
    <form
      edits={edit @draft}
      key={id}
      on.submit={
        await Server.rounds.replan(id, form)
        router.push("/rounds/{id}")
      }
    >
      <drafts.Autosave name="plan"/>
      <PlanFormBody plan={edit @draft} listed={@listed} on.cancel={router.push("/rounds/{id}")}/>
    </form>
  }
}

// Stet wants a draft and its Autosave in the form's own view, so those stay with each screen. One
// form for both would edit an optional plan, and couldn't put back the drafts that devices have.
view PlanFormBody(edit plan: Draft<EnteredPlan>, listed: [ListedVillage], on.cancel) {
  <PlanFields plan={edit @plan} listed={listed}/>
  <footer>
    <button
      type="button"
      on.click={
        form.reset()
        on.cancel()
      }
    >
      "Cancel"
    </button>
    <button class="primary">"Save the round"</button>
  </footer>
}
