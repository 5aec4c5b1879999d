// One round: whether the fuel will last, and where it's waiting.
import icons { Icon }
import locale
import time
import ../../src/account { Me }
import ../../src/plan { Plan }
import ../../src/reports { Report }
import ./asks_card { AsksCard }
import ./fuel_chart { FuelChart }
import ./layout { Shell }
import ./pledge_card { PledgeCard }
import ./round_menu { RoundMenu }
import ./route { Route }
import ./wording { liters, verdict }

view RoundScreen(id: Text) at "/rounds/{id}" in Shell {
  live me = await Server.account.me()
  live report = await Server.reports.one(id)

  <RoundPage report={@report} me={@me}/>
}

pub view RoundPage(report: Report, me: Me) {
  live own_stops = report.stops.filter(it => it.may_pledge)
  live needs_fuel = report.status is :open and report.missing > 0

  <title>{report.plan.name}</title>
  <header>
    <hgroup>
      <h1>{report.plan.name}</h1>
      <p>"From {report.plan.home} on {locale.date(report.plan.leaves, :full)}"</p>
    </hgroup>
    if me.is_priest { <div class="row tools"><RoundMenu report={report}/></div> }
  </header>
  if me.is_priest and report.status is :open { <Reminder plan={report.plan}/> }
  <VerdictBanner report={report}/>
  <div class="round">
    if not @own_stops.is_empty() or @needs_fuel {
      <aside class="stack">
        for stop in @own_stops { <PledgeCard round_id={report.id} stop={stop}/> }
        if @needs_fuel { <AsksCard report={report} is_priest={me.is_priest}/> }
      </aside>
    }
    <div class="stack journey">
      if report.status is :open {
        <Totals report={report}/>
        <FuelChart report={report}/>
      }
      <Route report={report} may_mark={me.is_priest and report.status is :open}/>
    </div>
  </div>
}

// Boats run late, so no date closes a round. But one that's forgotten would keep the next off the
// first screen.
view Reminder(plan: Plan) {
  var today = locale.local_date(Clock.now())
  live last_day = plan.stops.filter_map(it => it.day).last() else plan.leaves

  if @today is some(day) and time.days_between(@last_day, day) > 7 {
    <p class="alert warning">
      "This round's dates have passed. If the boat is home, mark what was received, and finish the round."
    </p>
  }
}

view VerdictBanner(report: Report) {
  live words = verdict(report)
  live icon = match @words.tone {
    :enough => icons.circle_check
    :short => icons.triangle_alert
    :closed => icons.anchor
  }

  <div class="verdict {@words.tone.name}" role="status">
    <Icon name={@icon} class="sign"/>
    <div><h2>{@words.headline}</h2><p>{@words.detail}</p></div>
  </div>
}

view Totals(report: Report) {
  <dl class="stats">
    <div><dt>"The round needs"</dt><dd>{liters(report.needed)}</dd></div>
    <div><dt>"Aboard at the start"</dt><dd>{liters(report.plan.starting_fuel)}</dd></div>
    <div><dt>"From the villages"</dt><dd>{liters(report.from_villages)}</dd></div>
    if report.bought > 0 {
      <div><dt>"Bought on the way"</dt><dd>{liters(report.bought)}</dd></div>
    }
    <div>
      <dt>"Still missing"</dt><dd class.danger={report.missing > 0}>{liters(report.missing)}</dd>
    </div>
  </dl>
}
