// A chart of the fuel aboard. It steps up at each stop, falls along each stretch, and goes below
// the line, in red, by whatever is missing.
import ../../src/reports { Report, StretchReport }
import ./wording { liters }

// Each way has a plot of its own, to the same scale, since a phone has no room for both in a row.
pub view FuelChart(report: Report) {
  live first_down = report.stops.find_where(it => it.visit.way is :down)

  <div class="stack">
    <h2>"Fuel aboard"</h2>
    if @first_down is some(turn) {
      farthest = report.stops[turn - 1].name
      <div class="way up">
        <p><strong>"Going up"</strong><span class="turning">"Turns back at {farthest}"</span></p>
        <Plot report={report} from={0} to={turn}/>
      </div>
      <div class="way down">
        <p><strong>"Coming down from {farthest}"</strong></p>
        <Plot report={report} from={turn} to={report.stretches.size}/>
      </div>
    } else {
      <Plot report={report} from={0} to={report.stretches.size}/>
    }
  </div>
}

// Draws the stretches `from..to`, and names the stops between them.
view Plot(report: Report, from: Int, to: Int) {
  live capacity = Int(report.plan.capacity)
  live height = @capacity + (report.stretches.map(it => Int(it.passage.missing)).max() else 0)

  <div
    class="chart"
    role="img"
    aria-label="A chart of the fuel aboard, whose figures are listed below"
  >
    <div class="plot">
      <div class="level full"><span>"Full" <br/> {liters(@capacity)}</span></div>
      <div class="level dry" style.top="{percent(@capacity, @height)}%"><span>"Empty"</span></div>
      for at in from..to {
        <Column
          stretch={report.stretches[at]}
          capacity={@capacity}
          height={@height}
          is_first_short={report.first_short == at}
        />
      }
    </div>
    <div class="places">
      for at in from..to - 1 {
        <span>
          <span class="wide-only">{report.stops[at].name}</span>
          <span class="narrow-only">"{at + 1}"</span>
        </span>
      }
    </div>
  </div>
}

// A column is 100 units wide. It's measured downward in liters, from a full boat.
view Column(stretch: StretchReport, capacity: Int, height: Int, is_first_short: Bool) {
  live passage = stretch.passage
  live start = capacity - @passage.aboard
  live reach = if @passage.missing > 0 { 100 * @passage.aboard / stretch.needed } else { 100 }

  <div class="column" class.first={is_first_short}>
    <svg viewBox="0 0 100 {height}" preserveAspectRatio="none">
      <polygon
        class="fuel"
        points="0,{capacity} 0,{@start} {@reach},{capacity - @passage.left} {@reach},{capacity}"
      />
      if @passage.missing > 0 {
        <polygon
          class="missing"
          points="{@reach},{capacity} 100,{capacity + @passage.missing} 100,{capacity}"
        />
      }
    </svg>
    if @passage.loaded > 0 {
      <span class="gain" style.top="{percent(@start, height)}%">"+{@passage.loaded}"</span>
    }
    if @passage.missing > 0 {
      <span class="loss" style.top="{percent(capacity + @passage.missing, height)}%">
        "−{@passage.missing}"
      </span>
    }
  </div>
}

fn percent(part: Int, whole: Int) -> F64 { 100.0 * F64(part) / F64(whole) }
