// Suggests whom to ask for the fuel that's missing.
import icons { Icon }
import widgets/toasts
import ../../src/contacts
import ../../src/reports { Report, StopReport }
import ./wording { liters, request, standing, stop_name }

pub view AsksCard(report: Report, is_priest: Bool) {
  live asked = report.stops.filter(it => it.asked > 0).sorted_by(it => it.balance)

  <div class="card stack asks">
    <hgroup>
      <h2>"Who might be asked"</h2>
      <p>
        "Of the villages whose fuel would come in time, those that would end this round farthest behind their share are asked first."
      </p>
    </hgroup>
    if not @asked.is_empty() {
      <ul class="list">
        for stop in @asked {
          <AskRow stop={stop}>
            if is_priest {
              <WaysToAsk stop={stop} message={request(report.plan.name, stop)}/>
            }
          </AskRow>
        }
      </ul>
    }
    if report.beyond_help == 0 {
      <p class="status success">"That would get the boat home."</p>
    } else {
      <p class="alert warning">
        "No village can make up {liters(report.beyond_help)} of what's missing. It may take more fuel at the start, more room in the boat, or another route."
      </p>
    }
  </div>
}

view AskRow(stop: StopReport, children: view()) {
  live pledged = stop.pledge?.offer.liters else 0

  <li>
    <div>
      {stop_name(stop)}
      <small>
        "{standing(stop.balance)} for the year"
        if @pledged > 0 { ", pledged {liters(@pledged)}" }
      </small>
      children()
    </div>
    <strong class="number">"+{liters(stop.asked)}"</strong>
  </li>
}

view WaysToAsk(stop: StopReport, message: Str) {
  live known = Server.contacts.list()

  fn copy_message() {
    if await Clipboard.write(message) {
      toasts.show("Copied: “{message}”")
    } else {
      toasts.show("This browser wouldn't copy it: “{message}”", kind: :warning, duration: 0s)
    }
  }

  <div class="row ways">
    for contact in @known else [] if contact.village_id == stop.visit.village_id {
      <a class="button small" href={Href.sms(contact.phone, message)}>
        <Icon name={icons.message_square}/>"Text {contact.name}"
      </a>
    }
    <button
      class="small"
      aria-label="Copy a message to {stop_name(stop)}"
      on.click={await copy_message()}
    >
      <Icon name={icons.clipboard}/>"Copy a message"
    </button>
  </div>
}
