// The first screen is the next round, or else what to do to get one.
import icons { Icon }
import ../../src/account
import ../../src/reports
import ../../src/villages
import ./layout { Shell }
import ./round_screen { RoundPage }
import ./wording { short_day }

view HomeScreen() at "/" in Shell {
  live me = await Server.account.me()
  live upcoming = await Server.reports.upcoming()

  if @upcoming.first() is some(next) {
    if @upcoming.size > 1 {
      <nav class="row" aria-label="Later rounds">
        <span class="muted">"Also open for pledges:"</span>
        for later in @upcoming[1..] key later.id {
          <a class="button small" href="/rounds/{later.id}">
            "{later.plan.name}, {short_day(later.plan.leaves)}"
          </a>
        }
      </nav>
    }
    <RoundPage key={next.id} report={next} me={@me}/>
  } else {
    <div class="card stack welcome">
      <Icon name={icons.ship} class="emblem"/>
      <h1>"No round is planned"</h1>
      if @me.is_priest {
        <FirstSteps/>
      } else {
        <p>"The next one will be here as soon as the priest has planned it."</p>
      }
    </div>
  }
}

view FirstSteps() {
  live listed = Server.villages.list()

  if @listed?.is_empty() == true {
    <ol>
      <li><a href="/villages">"Add the villages"</a>", with their households."</li>
      <li><a href="/people">"Invite a coordinator"</a>" for each one."</li>
      <li><a href="/plan">"Plan a round"</a>", and they can begin to pledge."</li>
    </ol>
  } else {
    <p>"List the stops and the fuel for each stretch, and the villages can begin to pledge."</p>
    <p><a class="button primary" href="/plan">"Plan a round"</a></p>
  }
}
