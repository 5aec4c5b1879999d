// Where a coordinator enters their village's pledge for one stop.
import drafts
import editing { Draft }
import widgets/relative_time { RelativeTime }
import ../../share/visit { with_way }
import ../../src/pledges
import ../../src/reports { StopReport }
import ./layout { Field }
import ./wording { hoped_for, liters, short_day, stop_key, stop_name }

pub view PledgeCard(round_id: Str, stop: StopReport) {
  var draft = Draft.of(stop.pledge?.offer)

  <form
    class="card"
    edits={edit @draft}
    key={"{round_id} {stop_key(stop.visit)}"}
    on.submit={await Server.pledges.set(round_id, stop.visit, form)}
  >
    <hgroup>
      <h2>"What can {stop_name(stop)} give?"</h2>
      <p>
        "The boat should have room for {liters(stop.room)} when it reaches you"
        if stop.day is some(day) { " on {short_day(day)}." } else { "." }
      </p>
    </hgroup>
    if stop.asked > 0 {
      <p class="alert warning">"Fuel is short. Could you give {liters(hoped_for(stop))} in all?"</p>
    }
    <Field
      label={with_way("Liters", stop.shown_way)}
      hint="If there's none to give this time, enter 0."
      inputmode="numeric"
      value={edit @draft.liters}
      required
    />
    <Field
      label={with_way("Note", stop.shown_way)}
      placeholder="Where to find it, or whom to ask"
      value={edit @draft.note}
    />

    // What's typed stays on the device until there's a connection to send it by.
    <drafts.Autosave name="pledge {round_id} {stop_key(stop.visit)}"/>
    <button class="primary">{with_way("Send the pledge", stop.shown_way)}</button>
    if stop.pledge is some(pledge) {
      <small class="muted sent" role="status">
        "The priest has your pledge of {liters(pledge.offer.liters)}, sent by {pledge.author} · "
        <RelativeTime at={pledge.at} is_past={true}/>
      </small>
    }
  </form>
}
