// Every round, with the latest first.
import icons { Icon }
import locale
import extra/data_table
import ../../src/account
import ../../src/reports { Summary }
import ./layout { Shell }
import ./wording { liters }

view RoundsScreen() at "/rounds" in Shell {
  live me = await Server.account.me()
  live summaries = await Server.reports.list()

  <title>"All rounds"</title>
  <header>
    <h1>"All rounds"</h1>
    if @me.is_priest {
      <a class="button primary" href="/plan"><Icon name={icons.plus}/>"Plan a round"</a>
    }
  </header>
  <RoundTable summaries={@summaries}/>
}

view RoundTable(summaries: List<Summary>) {
  live columns = [
    data_table.column("name", "Round"),
    data_table.column("leaves", "Leaves"),
    data_table.column("outlook", "Status", cell_class: "card-top", has_data: false),
    data_table.column("needed", "Fuel needed"),
    data_table.column("received", "Received"),
  ]
  live table = data_table.table(summaries, it => it.id, @columns)

  <data_table.Table table={@table} label="Rounds" empty="No round has been planned yet.">
    view cell(summary, field) {
      match field {
        "name" => <a class="row-link" href="/rounds/{summary.id}">{summary.name}</a>
        "leaves" => "{locale.date(summary.leaves)}"
        "needed" => "{liters(summary.needed)}"
        "received" => "{liters(summary.received)}"
        else => <Outlook summary={summary}/>
      }
    }
  </data_table.Table>
  if @table.page_count > 1 { <data_table.Footer table={@table}/> }
}

view Outlook(summary: Summary) {
  match summary.status {
    :open if summary.missing > 0 => <span class="status danger">
      "{liters(summary.missing)} short"
    </span>
    :open => <span class="status success">"Enough fuel"</span>
    :finished => <span class="status">"Finished"</span>
    :canceled => <span class="status muted">"Canceled"</span>
  }
}
