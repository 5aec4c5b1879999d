// The fields of a round's plan, with stops that can be dragged into order.
import editing { Draft }
import icons { Icon }
import extra/sortable { Sortable }
import ../../src/plan { Plan }
import ../../src/supply { Liters }
import ../../src/villages { ListedVillage }
import ./layout { Field }
import ./reroute { Ends, RouteChange, reroute }
import ./wording { liters }

pub view PlanFields(edit plan: Draft<Plan>, listed: [ListedVillage]) {
  <div class="plan">
    <div class="card stack">
      <h2>"The round and the boat"</h2>
      <Field label="Name" placeholder="Easter round" value={edit @plan.name} required/>
      <Field label="Leaves on" type="date" value={edit @plan.leaves} required/>
      <Field label="Starts and ends at" placeholder="The mission" value={edit @plan.home} required/>
      <Field
        label="Liters that the boat holds"
        hint="Count its tank and the cans that it can carry."
        inputmode="numeric"
        value={edit @plan.capacity}
        required
      />
      <Field
        label="Liters aboard at the start"
        inputmode="numeric"
        value={edit @plan.starting_fuel}
        required
      />
    </div>
    <RouteFields plan={edit @plan} listed={listed}/>
  </div>
}

view RouteFields(edit plan: Draft<Plan>, listed: [ListedVillage]) {
  var known = Map<Ends, Liters?>()
  live ids = @plan.stops.map(stop => Text(stop.village_id.text()))
  live home = Text(@plan.home.value() else "home")
  live places = [@home] + @ids.map(id => name_in(listed, id))
  live needed =
    @plan.stops.sum(it => Int(it.needed.value() else 0)) + (@plan.needed_home.value() else 0)

  fn change_route(change: RouteChange) {
    var now_known = @known  // A call can't edit this var and the plan at once.
    reroute(edit @plan, edit now_known, change)
    @known = now_known
  }

  <div class="card stack">
    <hgroup>
      <h2>"The route"</h2>
      <p>
        "Drag the villages into order, and then enter the fuel that it takes to reach each one."
      </p>
    </hgroup>
    <Sortable
      items={@ids}
      id={id => id}
      name={id => name_in(listed, id)}
      label="Stops"
      by_handle_only
      on.move={change_route(:move(value.from.index, value.to.index))}
    >
      view row(id) {
        if @ids.find(id) is some(at) {
          <StopFields
            plan={edit @plan}
            at={at}
            from={@places[at]}
            name={@places[at + 1]}
            on.skip={change_route(:skip(at))}
          />
        }
      }
    </Sortable>
    <div class="stop last">
      <strong>"Back to {@home}"</strong>
      <Field
        label="Liters from {@places[@ids.size]}"
        inputmode="numeric"
        value={edit @plan.needed_home}
        required
      />
      <p class="total">"In all: " <output>{liters(@needed)}</output></p>
    </div>
    <div class="row">
      for village in listed if not @ids.has(village.id) {
        <button type="button" class="small" on.click={change_route(:add(village.id))}>
          <Icon name={icons.plus}/>"Stop at {village.details.name}"
        </button>
      }
    </div>
  </div>
}

view StopFields(edit plan: Draft<Plan>, at: Int, from: Str, name: Str, on.skip) {
  <div class="stop">
    <strong>{name}</strong>
    <Field
      label="Liters from {from}"
      inputmode="numeric"
      value={edit @plan.stops[at].needed}
      required
    />
    <Field
      label="Day, if known"
      aria-label="Day, if known, at {name}"
      type="date"
      value={edit @plan.stops[at].day}
    />
    <button type="button" class="ghost icon" aria-label="Skip {name}" on.click={on.skip()}>
      <Icon name={icons.x}/>
    </button>
  </div>
}

fn name_in(listed: [ListedVillage], id: Str) -> Text {
  listed.first_where(it => it.id == id)?.details.name else "A removed village"
}
