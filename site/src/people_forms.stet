// The dialogs in which a priest invites someone, or changes what they do.
import editing { Draft }
import widgets/dialog
import widgets/toasts
import ../../src/people { Duty, Invitation, Person }
import ../../src/villages { ListedVillage }
import ./layout { Field }

pub view InviteDialog(listed: [ListedVillage], on.close) {
  var draft = Draft<Invitation>.blank()

  <dialog.Dialog aria-label="Invitation" on.close={on.close()}>
    <form
      edits={edit @draft}
      key={1}
      on.submit={
        await Server.people.invite(form)
        toasts.show("The invitation is on its way.", kind: :success)
        await on.close()
      }
    >
      <hgroup>
        <h2>"Invitation"</h2>
        <p>
          "They'll get a link by email, which works for a week. For a new one, invite them again."
        </p>
      </hgroup>
      <Field label="Their name" value={edit @draft.name} required autocomplete="off" autofocus/>
      <Field
        label="Their email"
        type="email"
        value={edit @draft.email}
        required
        autocomplete="off"
      />
      <DutyFields duty={edit @draft.duty} listed={listed}/>
      <footer>
        <button type="button" on.click={on.close()}>"Cancel"</button>
        <button class="primary">"Invite"</button>
      </footer>
    </form>
  </dialog.Dialog>
}

pub view DutyDialog(person: Person, listed: [ListedVillage], on.close) {
  var draft = Draft.of(person.duty)

  <dialog.Dialog aria-label="Change a role" on.close={on.close()}>
    <form
      edits={edit @draft}
      key={person.id}
      on.submit={
        await Server.people.set_duty(person.id, form)
        await on.close()
      }
    >
      <h2>{person.name}</h2>
      <DutyFields duty={edit @draft} listed={listed}/>
      <footer>
        <button type="button" on.click={on.close()}>"Cancel"</button>
        <button class="primary">"Save"</button>
      </footer>
    </form>
  </dialog.Dialog>
}

view DutyFields(edit duty: Draft<Duty>, listed: [ListedVillage]) {
  <label>
    "Their role"
    <select value={edit @duty} required>
      <option value="">"Choose…"</option>
      <option value="coordinator">"A village's coordinator"</option>
      <option value="onlooker">"An onlooker"</option>
      <option value="priest">"A priest"</option>
    </select>
  </label>
  if @duty.coordinator.is_on() {
    <label>
      "Their village"
      <select value={edit @duty.coordinator} required>
        <option value="">"Choose…"</option>
        for village in listed {
          <option value={village.id}>{village.details.name}</option>
        }
      </select>
    </label>
  } else if @duty.value() is some(:priest) {
    <p class="muted">"A priest can do all that you can, and could disable your account."</p>
  }
}
