// The route, drawn as a river that runs down the page, with each place and the stretch after it.
import icons { Icon }
import ../../share/visit { Visit, with_way }
import ../../src/reports { Report, StopReport, StretchReport }
import ./receipt_dialog { ReceiptDialog }
import ./wording { liters, short_day }

pub view Route(report: Report, may_mark: Bool) {
  var marking: Visit? = none

  <div class="stack">
    <h2>"Stop by stop"</h2>
    <ol class="route">
      for at, stretch in report.stretches key at {
        <li>
          if at == 0 {
            <Start report={report}/>
          } else {
            stop = report.stops[at - 1]
            <VillageStop
              stop={stop}
              number={at}
              may_mark={may_mark}
              on.mark={@marking = stop.visit}
            />
          }
          if at > 0 and report.stops[at - 1].shown_way != stretch.shown_way {
            <p class="turn"><Icon name={icons.undo_2}/>"The boat turns back here"</p>
          }
          if report.status is :open {
            <StretchRow stretch={stretch} is_first_short={report.first_short == at}/>
          } else {
            <p class="stretch">"Needed {liters(stretch.needed)}"</p>
          }
        </li>
      }
      <li>
        <div class="place">
          <span class="marker home"><Icon name={icons.church}/></span>
          <div class="name"><h3>{report.plan.home}</h3><small>"Home again"</small></div>
        </div>
      </li>
    </ol>
  </div>
  if report.stops.first_where(it => it.visit == @marking) is some(stop) {
    // A save may be answered once he has gone on to another stop, whose form has to stay open.
    <ReceiptDialog
      report={report}
      stop={stop}
      on.close={if @marking == stop.visit { @marking = none }}
    />
  }
}

view Start(report: Report) {
  <div class="place">
    <span class="marker home"><Icon name={icons.church}/></span>
    <div class="name">
      <h3>{report.plan.home}</h3><small>{short_day(report.plan.leaves)}</small>
    </div>
    <span class="badge">"Starts with {liters(report.plan.starting_fuel)}"</span>
  </div>
}

view VillageStop(stop: StopReport, number: Int, may_mark: Bool, on.mark) {
  <div class="place village">
    <span class="marker">"{number}"</span>
    <div class="name">
      <h3>{stop.name}</h3>
      if stop.shown_way is some(way) { <small class="way">{way.label}</small> }
      if stop.day is some(day) { <small>{short_day(day)}</small> }
      if stop.pledge?.offer.note is some(note) and not note.is_blank() {
        <small class="remark">"“{note}”"</small>
      }
      if stop.left_behind > 0 {
        <small class="remark spill">
          "{liters(stop.left_behind)} of it won't fit in the boat."
        </small>
      }
    </div>
    <div class="fuel">
      <FuelBadge stop={stop}/>
      if stop.receipt?.bought is some(bought) {
        <span class="badge hue-4 bought">
          <Icon name={icons.shopping_cart}/>"Bought {liters(bought)}"
        </span>
      }
      if may_mark {
        verb = if stop.receipt is none { "Receive" } else { "Change" }
        <button
          class="small"
          class.ghost={stop.receipt is not none}
          aria-label={with_way("{verb} {stop.name}'s fuel", stop.shown_way)}
          on.click={on.mark()}
        >
          {verb}
        </button>
      }
    </div>
  </div>
}

view FuelBadge(stop: StopReport) {
  match (stop.receipt?.given, stop.pledge?.offer.liters) {
    (some(0), _) => <span class="badge">"Nothing received"</span>
    (some(received), _) => <span class="badge success">
      <Icon name={icons.check}/>"Received {liters(received)}"
    </span>
    (none, some(0)) => <span class="badge">"None this time"</span>
    (none, some(pledged)) if stop.is_passed => <span class="badge warning">
      "{liters(pledged)} not received"
    </span>
    (none, some(pledged)) => <span class="badge hue-1">"Pledged {liters(pledged)}"</span>
    (none, none) if stop.is_passed => <span class="badge">"No pledge"</span>
    (none, none) => <span class="badge warning">"No answer yet"</span>
  }
}

view StretchRow(stretch: StretchReport, is_first_short: Bool) {
  live passage = stretch.passage

  <p class="stretch" class.short={@passage.missing > 0} class.first={is_first_short}>
    <span>"Needs {liters(stretch.needed)}, with {liters(@passage.aboard)} aboard. "</span>
    if is_first_short {
      <strong>"Runs short here first, by {liters(@passage.missing)}"</strong>
    } else if @passage.missing > 0 {
      <strong>"Another {liters(@passage.missing)} short"</strong>
    } else {
      <span>"{liters(@passage.left)} left"</span>
    }
  </p>
}
