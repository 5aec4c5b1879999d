// A chart of the fuel aboard. It steps up at each stop, falls along each stretch, and goes below
// the line, in red, by whatever is missing.
import ../../src/reports { Report, StretchReport }
import ./wording { liters }

pub view FuelChart(report: Report) {
  live capacity = Int(report.plan.capacity)
  live height = @capacity + (report.stretches.map(it => Int(it.passage.missing)).max() else 0)

  <div class="stack">
    <h2>"Fuel aboard"</h2>
    <div
      class="chart"
      role="img"
      aria-label="A chart of the fuel aboard, whose figures are listed below"
    >
      <div class="plot">
        <div class="level full"><span>"Full" <br/> {liters(@capacity)}</span></div>
        <div class="level dry" style.top="{percent(@capacity, @height)}%"><span>"Empty"</span></div>
        for at, stretch in report.stretches key at {
          <Column
            stretch={stretch}
            capacity={@capacity}
            height={@height}
            is_first_short={report.first_short == at}
          />
        }
      </div>
      <div class="places">
        for at, stop in report.stops {
          <span>
            <span class="wide-only">{stop.name}</span><span class="narrow-only">"{at + 1}"</span>
          </span>
        }
      </div>
    </div>
  </div>
}

// A column is 100 units wide. It's measured downward in liters, from a full boat.
view Column(stretch: StretchReport, capacity: Int, height: Int, is_first_short: Bool) {
  live passage = stretch.passage
  live start = capacity - @passage.aboard
  live reach = if @passage.missing > 0 { 100 * @passage.aboard / stretch.needed } else { 100 }

  <div class="column" class.first={is_first_short}>
    <svg viewBox="0 0 100 {height}" preserveAspectRatio="none">
      <polygon
        class="fuel"
        points="0,{capacity} 0,{@start} {@reach},{capacity - @passage.left} {@reach},{capacity}"
      />
      if @passage.missing > 0 {
        <polygon
          class="missing"
          points="{@reach},{capacity} 100,{capacity + @passage.missing} 100,{capacity}"
        />
      }
    </svg>
    if @passage.loaded > 0 {
      <span class="gain" style.top="{percent(@start, height)}%">"+{@passage.loaded}"</span>
    }
    if @passage.missing > 0 {
      <span class="loss" style.top="{percent(capacity + @passage.missing, height)}%">
        "−{@passage.missing}"
      </span>
    }
  </div>
}

fn percent(part: Int, whole: Int) -> F64 { 100.0 * F64(part) / F64(whole) }
