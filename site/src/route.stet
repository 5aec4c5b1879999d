// The route, drawn as a river that runs down the page, with each place and the stretch after it.
import icons { Icon }
import ../../src/reports { Report, StretchReport }
import ./wording { liters, short_day }

pub view Route(report: Report) {
  <div class="stack">
    <h2>"Stop by stop"</h2>
    <ol class="route">
      for at, stretch in report.stretches key at {
        <li>
          if at == 0 {
            <Start report={report}/>
          } else {
            <VillageStop report={report} at={at - 1}/>
          }
          <StretchRow stretch={stretch} is_first_short={report.first_short == at}/>
        </li>
      }
      <li>
        <div class="place">
          <span class="marker home"><Icon name={icons.church}/></span>
          <div class="name"><h3>{report.plan.home}</h3><small>"Home again"</small></div>
        </div>
      </li>
    </ol>
  </div>
}

view Start(report: Report) {
  <div class="place">
    <span class="marker home"><Icon name={icons.church}/></span>
    <div class="name">
      <h3>{report.plan.home}</h3><small>{short_day(report.plan.leaves)}</small>
    </div>
    <span class="badge">"Starts with {liters(report.plan.starting_fuel)}"</span>
  </div>
}

view VillageStop(report: Report, at: Int) {
  <div class="place">
    <span class="marker">"{at + 1}"</span>
    <div class="name">
      <h3>{report.stretches[at].to}</h3>
      if report.plan.stops[at].day is some(day) { <small>{short_day(day)}</small> }
    </div>
  </div>
}

view StretchRow(stretch: StretchReport, is_first_short: Bool) {
  live passage = stretch.passage

  <div class="stretch" class.short={@passage.missing > 0} class.first={is_first_short}>
    <span class="water"></span>
    <p>
      <span>"Needs {liters(stretch.needed)}, with {liters(@passage.aboard)} aboard. "</span>
      if is_first_short {
        <strong>"Runs short here first, by {liters(@passage.missing)}"</strong>
      } else if @passage.missing > 0 {
        <strong>"Another {liters(@passage.missing)} short"</strong>
      } else {
        <span>"{liters(@passage.left)} left"</span>
      }
    </p>
  </div>
}
