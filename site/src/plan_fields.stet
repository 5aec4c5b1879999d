// The fields of a round's plan, with stops that can be dragged into order.
import editing { Draft }
import icons { Icon }
import extra/sortable { Sortable }
import widgets/menus
import ../../share/units { Liters }
import ../../share/visit { Visit, Way, shown_way, shown_way_home, with_way }
import ../../src/entered_plan { EnteredPlan }
import ../../src/villages { ListedVillage }
import ./layout { Field }
import ./reroute { Ends, RouteChange, reroute, visits_in }
import ./wording { liters }

pub view PlanFields(edit plan: Draft<EnteredPlan>, listed: [ListedVillage]) {
  <div class="plan">
    <div class="card stack">
      <h2>"The round and the boat"</h2>
      <Field label="Name" placeholder="Easter round" value={edit @plan.name} required/>
      <Field label="Leaves on" type="date" value={edit @plan.leaves} required/>
      <Field label="Starts and ends at" placeholder="The mission" value={edit @plan.home} required/>
      <Field
        label="Liters that the boat holds"
        hint="Count its tank and the cans that it can carry."
        inputmode="numeric"
        value={edit @plan.capacity}
        required
      />
      <Field
        label="Liters aboard at the start"
        inputmode="numeric"
        value={edit @plan.starting_fuel}
        required
      />
    </div>
    <RouteFields plan={edit @plan} listed={listed}/>
  </div>
}

view RouteFields(edit plan: Draft<EnteredPlan>, listed: [ListedVillage]) {
  var known = Map<Ends, Liters?>()
  live visits = visits_in(@plan)
  live comes_back = @visits.any(it => it.way is :down)
  live way_home = shown_way_home(@comes_back)
  live home = Text(@plan.home.value() else "home")
  live places = [@home] + @visits.map(it => name_in(listed, it.village_id))
  live needed = @plan.route.sum(it => Int(it.needed.value() else 0))

  fn change_route(change: RouteChange) {
    var now_known = @known  // A call can't edit this var and the plan at once.
    reroute(edit @plan, edit now_known, change)
    @known = now_known
  }

  <div class="card stack">
    <hgroup>
      <h2>"The route"</h2>
      <p>
        "Drag the villages into order, and then enter the fuel that it takes to reach each one."
      </p>
    </hgroup>
    <Sortable
      items={@visits}
      id={visit => visit}
      name={visit => with_way(name_in(listed, visit.village_id), shown_way(visit.way, @comes_back))}
      label="Stops"
      by_handle_only
      on.move={change_route(:move(value.from.index, value.to.index))}
    >
      view row(visit) {
        if @visits.find(visit) is some(at) {
          <StopFields
            plan={edit @plan}
            at={at}
            from={@places[at]}
            name={with_way(@places[at + 1], shown_way(visit.way, @comes_back))}
            way={shown_way(visit.way, @comes_back)}
            on.skip={change_route(:skip(at))}
          />
        }
      }
    </Sortable>
    <div class="stop last">
      <strong>{with_way("Back to {@home}", @way_home)}</strong>
      <Field
        label="Liters from {@places[@visits.size]}"
        aria-label={with_way("Liters from {@places[@visits.size]}", @way_home)}
        inputmode="numeric"
        value={edit @plan.route[@visits.size].needed}
        required
      />
      <p class="total">"In all: " <output>{liters(@needed)}</output></p>
    </div>
    <RouteButtons visits={@visits} listed={listed} on.change={change_route(value)}/>
  </div>
}

view RouteButtons(visits: [Visit], listed: [ListedVillage], on.change: RouteChange) {
  live comes_back = visits.any(it => it.way is :down)
  live missed_coming_down =
    listed.filter(it => not visits.has(Visit { village_id: it.id, way: :down }))

  <div class="row">
    for village in listed {
      visit = Visit { village_id: village.id, way: :up }
      if visits.has(visit) { continue }
      <button type="button" class="small" on.click={on.change(:add(visit))}>
        <Icon name={icons.plus}/>
        {with_way("Stop at {village.details.name}", shown_way(:up, @comes_back))}
      </button>
    }
    if visits.size >= 2 and not @comes_back {
      <button type="button" class="small" on.click={on.change(:come_back)}>
        <Icon name={icons.undo_2}/>"Come back the same way"
      </button>
    }
    if not @missed_coming_down.is_empty() {
      <menus.Menu class="small">
        view label() { <Icon name={icons.plus}/>"Add a stop coming down" }
        for village in @missed_coming_down {
          <menus.MenuItem on.click={on.change(:add(Visit { village_id: village.id, way: :down }))}>
            {village.details.name}
          </menus.MenuItem>
        }
      </menus.Menu>
    }
  </div>
}

view StopFields(edit plan: Draft<EnteredPlan>, at: Int, from: Str, name: Str, way: Way?, on.skip) {
  <div class="stop">
    <strong>{name}</strong>
    <Field
      label="Liters from {from}"
      aria-label={with_way("Liters from {from}", way)}
      inputmode="numeric"
      value={edit @plan.route[at].needed}
      required
    />
    <Field
      label="Day, if known"
      aria-label="Day, if known, at {name}"
      type="date"
      value={edit @plan.route[at].to.day}
    />
    <button type="button" class="ghost icon" aria-label="Skip {name}" on.click={on.skip()}>
      <Icon name={icons.x}/>
    </button>
  </div>
}

fn name_in(listed: [ListedVillage], id: Str) -> Text {
  listed.first_where(it => it.id == id)?.details.name else "A removed village"
}
