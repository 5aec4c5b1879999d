// Each village's giving over a year, beside its share by households.
import locale
import extra/data_table
import ../../share/visit { with_way }
import ../../src/giving { Gift, VillageGiving }
import ./layout { Shell }
import ./wording { liters, standing }

view GivingScreen(year: Int? = none) at "/giving" in Shell {
  live shown = await Server.giving.of_year(year)

  <title>"Giving in {@shown.year}"</title>
  <header>
    <hgroup>
      <h1>"Giving in {@shown.year}"</h1>
      <p>
        "The villages have given "
        <strong>{liters(@shown.total)}</strong>
        ". Only fuel that was received counts. The line on each bar is that village's share of the total, by households."
      </p>
    </hgroup>
    if @shown.years != [@shown.year] {
      <nav class="row" aria-label="Years">
        for choice in @shown.years {
          <a
            class="button"
            class.ghost={choice != @shown.year}
            href="/giving?year={choice}"
            aria-current={if choice == @shown.year { "page" }}
          >
            "{choice}"
          </a>
        }
      </nav>
    }
  </header>
  <ShareTable rows={@shown.villages}/>
  <section>
    <h2>"Fuel received"</h2>
    <GiftTable gifts={@shown.gifts}/>
  </section>
}

view ShareTable(rows: List<VillageGiving>) {
  live columns = [
    data_table.column("name", "Village"),
    data_table.column("households", "Households"),
    data_table.column("bar", "Against its share", width: 380, has_data: false),
    data_table.column("given", "Given"),
    data_table.column("share", "Share"),
    data_table.column("balance", "Standing", cell_class: "card-top"),
  ]
  live table =
    data_table.table(rows, it => it.id, @columns, default_sort: "balance", is_paged: false)
  live longest = rows.map(it => max(it.given, it.share)).max() else 0

  <data_table.Table
    table={@table}
    label="Shares"
    class="shares"
    empty="No villages have been added yet."
  >
    view cell(row, field) {
      match field {
        "bar" => <ShareBar row={row} longest={max(1, @longest)}/>
        "given" => "{liters(row.given)}"
        "share" => "{liters(row.share)}"
        "balance" => <span
          class="badge"
          class.warning={row.balance < 0}
          class.success={row.balance > 0}
        >
          {standing(row.balance)}
        </span>
        else => "{@table.cell_text(row, field)}"
      }
    }
  </data_table.Table>
}

// The figures beside it say the same, so screen readers skip it.
view ShareBar(row: VillageGiving, longest: Int) {
  <div class="bar" aria-hidden="true">
    <span
      class="given"
      class.behind={row.balance < 0}
      style.width="{100 * row.given / longest}%"
    ></span>
    <span class="share" style.width="{100 * row.share / longest}%"></span>
  </div>
}

view GiftTable(gifts: List<Gift>) {
  live columns = [
    data_table.column("village", "Village", filter: true),
    data_table.column("round", "Round"),
    data_table.column("leaves", "Set out on"),
    data_table.column("liters", "Received", cell_class: "card-top"),
  ]
  live table = data_table.table(
    gifts,
    it => "{it.round_id} {with_way(it.village, it.shown_way)}",
    @columns,
    default_sort: "-leaves",
  )

  <data_table.DataTable
    table={@table}
    label="Fuel received"
    class="gifts"
    empty="Nothing has been marked as received in this year."
  >
    view cell(gift, field) {
      match field {
        "round" => <a href="/rounds/{gift.round_id}">{gift.round}</a>
        "leaves" => "{locale.date(gift.leaves)}"
        "liters" => "{liters(gift.liters)}"
        else => "{with_way(gift.village, gift.shown_way)}"
      }
    }
  </data_table.DataTable>
}
