// The priest's buttons for a whole round.
import calls
import icons { Icon }
import locale
import widgets/dialog
import widgets/menus
import ../../src/reports { Report }
import ../../src/rounds { Progress }
import ./wording { stop_name }

pub view RoundMenu(report: Report) {
  live decision = calls.deciding_on(Progress {
    id: report.id,
    status: report.status,
    received: report.received,
    bought: report.bought,
  })

  fn finish() {
    if await dialog.confirm("Finish this round?", detail: on_finishing(report), accept: "Finish") {
      await Server.rounds.set_status(@decision.seen, :finished)
    }
  }

  fn cancel() {
    if await dialog.confirm(
      "Cancel this round?",
      detail: "Its pledges are kept, in case you reopen it.",
      accept: "Cancel it",
      decline: "Keep it",
      is_destructive: true,
    ) {
      await Server.rounds.set_status(@decision.seen, :canceled)
    }
  }

  if report.status is :open {
    <a class="button" href="/rounds/{report.id}/edit"><Icon name={icons.pencil}/>"Edit the plan"</a>
    <menus.Menu aria-label="More" class="icon">
      view label() { <Icon name={icons.ellipsis}/> }
      <menus.MenuItem on.click={Window.print()}>"Print it for the boat"</menus.MenuItem>
      <menus.MenuItem on.click={await finish()}>"Finish the round"</menus.MenuItem>
      if report.received == 0 {
        <menus.MenuItem disabled={report.bought > 0} on.click={await cancel()}>
          if report.bought > 0 { "Can't cancel, since fuel was bought" } else { "Cancel the round" }
        </menus.MenuItem>
      }
    </menus.Menu>
  } else {
    <button on.click={await Server.rounds.set_status(@decision.seen, :open)}>"Reopen"</button>
  }
}

fn on_finishing(report: Report) -> Text {
  unmarked = report.stops.filter(it => it.receipt is none and (it.pledge?.offer.liters else 0) > 0)
  if unmarked.is_empty() { return "You can reopen it to make a correction." }
  "The fuel pledged at {locale.list(unmarked.map(stop_name))} isn't marked as received, so it will earn no credit."
}
