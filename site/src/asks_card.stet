// Suggests whom to ask for the fuel that's missing.
import ../../src/reports { Report, StopReport }
import ./wording { liters, standing }

pub view AsksCard(report: Report) {
  live asked = report.stops.filter(it => it.asked > 0).sorted_by(it => it.balance)

  <div class="card stack asks">
    <hgroup>
      <h2>"Who might be asked"</h2>
      <p>
        "Of the villages whose fuel would come in time, those behind their share are asked first."
      </p>
    </hgroup>
    if not @asked.is_empty() {
      <ul class="list">
        for stop in @asked { <AskRow stop={stop}/> }
      </ul>
    }
    if report.beyond_help == 0 {
      <p class="status success">"That would get the boat home."</p>
    } else {
      <p class="alert warning">
        "No village can make up {liters(report.beyond_help)} of what's missing. It may take more fuel at the start, more room in the boat, or another route."
      </p>
    }
  </div>
}

view AskRow(stop: StopReport) {
  live pledged = stop.pledge?.offer.liters else 0

  <li>
    <div>
      {stop.name}
      <small>
        "{standing(stop.balance)} for the year"
        if @pledged > 0 { ", pledged {liters(@pledged)}" }
      </small>
    </div>
    <strong class="number">"+{liters(stop.asked)}"</strong>
  </li>
}
