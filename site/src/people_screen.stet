// The priest's list of accounts. For anyone else the query is refused, and they get the error page.
import icons { Icon }
import extra/data_table
import widgets/menus
import ../../src/people { Duty, Person }
import ../../src/villages { ListedVillage }
import ./layout { Shell }
import ./people_forms { DutyDialog, InviteDialog }

view PeopleScreen() at "/people" in Shell {
  live everyone = await Server.people.list()
  live listed = await Server.villages.list()
  var is_inviting = false
  var edited_id: Text? = none

  <title>"People"</title>
  <header>
    <hgroup>
      <h1>"People"</h1>
      <p>"Everyone here can see the rounds. A coordinator also pledges for one village."</p>
    </hgroup>
    <button class="primary" on.click={@is_inviting = true}>
      <Icon name={icons.user_plus}/>"Invite someone"
    </button>
  </header>
  <PeopleTable everyone={@everyone} listed={@listed} on.choose={@edited_id = value}/>
  if @is_inviting {
    <InviteDialog listed={@listed} on.close={@is_inviting = false}/>
  }
  if @everyone.first_where(it => it.id == @edited_id) is some(person) {
    <DutyDialog person={person} listed={@listed} on.close={@edited_id = none}/>
  }
}

view PeopleTable(everyone: List<Person>, listed: [ListedVillage], on.choose: Text) {
  live columns = [
    data_table.column("name", "Name"),
    data_table.column("email", "Email"),
    data_table.column("duty", "Role"),
    data_table.actions_column("Options"),
  ]
  live table =
    data_table.table(everyone, it => it.id, @columns, default_sort: "name", is_paged: false)

  <data_table.Table table={@table} label="People">
    view cell(person, field) {
      match field {
        "duty" => <span class="row">
          <span>{describe(person.duty, listed)}</span>
          if person.is_invited { <span class="badge">"Invited"</span> }
          if person.is_disabled { <span class="badge warning">"Disabled"</span> }
        </span>
        "actions" => if person.may_change {
          <PersonMenu person={person} on.choose={on.choose(person.id)}/>
        }
        else => "{@table.cell_text(person, field)}"
      }
    }
  </data_table.Table>
}

fn describe(duty: Duty, listed: [ListedVillage]) -> Text {
  match duty {
    :coordinator(id) =>
      "Coordinator of {listed.first_where(it => it.id == id)?.details.name else "a village"}"
    :onlooker => "Onlooker"
    :priest => "Priest"
  }
}

view PersonMenu(person: Person, on.choose) {
  <menus.Menu aria-label="Options for {person.name}" class="ghost icon small">
    view label() { <Icon name={icons.ellipsis}/> }
    <menus.MenuItem on.click={on.choose()}>"Change their role"</menus.MenuItem>
    <menus.MenuItem on.click={await Server.people.set_disabled(person.id, not person.is_disabled)}>
      if person.is_disabled { "Enable their account" } else { "Disable their account" }
    </menus.MenuItem>
    if person.is_invited {
      <menus.MenuItem on.click={await Server.people.withdraw(person.id)}>
        "Withdraw the invitation"
      </menus.MenuItem>
    }
  </menus.Menu>
}
