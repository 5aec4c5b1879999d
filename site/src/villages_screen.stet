// The villages and their households. Only the priest gets the buttons.
import calls
import editing { Draft }
import icons { Icon }
import locale
import extra/data_table
import widgets/dialog
import ../../src/account
import ../../src/villages { Details, ListedVillage }
import ./layout { Field, Shell }

view VillagesScreen() at "/villages" in Shell {
  live me = await Server.account.me()
  live listed = await Server.villages.list()
  var is_adding = false
  var edited_id: Text? = none

  <title>"Villages"</title>
  <header>
    <hgroup>
      <h1>"Villages"</h1>
      <p>"Each village's share of the fuel goes by its households."</p>
    </hgroup>
    if @me.is_priest {
      <button class="primary" on.click={@is_adding = true}>
        <Icon name={icons.plus}/>"Add a village"
      </button>
    }
  </header>
  <VillageTable listed={@listed} may_edit={@me.is_priest} on.choose={@edited_id = value}/>
  if @is_adding { <NewVillageDialog on.close={@is_adding = false}/> }
  if @listed.first_where(it => it.id == @edited_id) is some(edited) {
    <EditVillageDialog listed={edited} on.close={@edited_id = none}/>
  }
}

view VillageTable(listed: List<ListedVillage>, may_edit: Bool, on.choose: Text) {
  live columns = [
    data_table.column("details.name", "Village"),
    data_table.column("details.households", "Households"),
    data_table.column("share", "Share", numeric: true, has_data: false),
    data_table.column("coordinators", "Coordinators", sortable: false, cell_class: "wrap"),
    data_table.actions_column("Edit"),
  ]
  live all_households = listed.sum(it => Int(it.details.households))
  live table = data_table.table(listed, it => it.id, @columns, is_paged: false)

  <data_table.Table table={@table} label="Villages" empty="No villages have been added yet.">
    view cell(row, field) {
      match field {
        "share" => "{locale.percent(F64(row.details.households) / F64(@all_households))}"
        "coordinators" if row.coordinators.is_empty() => <span class="muted">"Nobody yet"</span>
        "coordinators" => "{locale.list(row.coordinators)}"
        "actions" => if may_edit {
          <button
            class="ghost icon small"
            aria-label="Edit {row.details.name}"
            on.click={on.choose(row.id)}
          >
            <Icon name={icons.pencil}/>
          </button>
        }
        else => "{@table.cell_text(row, field)}"
      }
    }
  </data_table.Table>
}

view NewVillageDialog(on.close) {
  var draft = Draft<Details>.blank()

  <dialog.Dialog aria-label="New village" on.close={on.close()}>
    <form
      edits={edit @draft}
      key={1}
      on.submit={
        _ = await Server.villages.add(form)
        await on.close()
      }
    >
      <h2>"New village"</h2>
      <VillageFields draft={edit @draft}/>
      <footer>
        <button type="button" on.click={on.close()}>"Cancel"</button>
        <button class="primary">"Add"</button>
      </footer>
    </form>
  </dialog.Dialog>
}

view EditVillageDialog(listed: ListedVillage, on.close) {
  var draft = Draft.of(listed.details)
  live decision = calls.deciding_on(listed)

  <dialog.Dialog aria-label="Edit a village" on.close={on.close()}>
    <form
      edits={edit @draft}
      key={listed.id}
      on.submit={
        await Server.villages.update(listed.id, form)
        await on.close()
      }
    >
      <h2>{listed.details.name}</h2>
      <VillageFields draft={edit @draft}/>
      <footer>
        <button
          type="button"
          class="ghost danger"
          on.click={await Server.villages.remove(@decision.seen)}
        >
          "Remove"
        </button>
        <button type="button" class="end" on.click={on.close()}>"Cancel"</button>
        <button class="primary">"Save"</button>
      </footer>
    </form>
  </dialog.Dialog>
}

view VillageFields(edit draft: Draft<Details>) {
  <Field label="Name" value={edit @draft.name} required autofocus/>
  <Field label="Number of households" inputmode="numeric" value={edit @draft.households} required/>
}
