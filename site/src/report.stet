// The designer's view of a closed interest check, or of a group buy that fell short: how each price
// break fared.
import fields
import locale
import extra/data_table
import ../../share/pricing { Currency, Money }
import ../../share/tally { BreakTotal }
import ../../src/results { Report }
import ./wording { money, units }

data Row { price: Money, minimum: Int, wanted: Int, shortfall: Int, is_winner: Bool }

Row is fields.Fields

fn rows_of(totals: [BreakTotal]) -> List<Row> {
  won = tally.winner(totals)
  totals.map(total => Row {
    price: total.price,
    minimum: total.minimum,
    wanted: total.wanted,
    shortfall: total.shortfall(),
    is_winner: won == total,
  })
}

pub view DesignerReport(report: Report, currency: Currency) {
  <div class="stack report">
    <hgroup>
      <h2>"How each break did"</h2>
      <p>
        "From {report.answer_count.with_noun("answer", "answers")}. Only you can see these totals."
      </p>
    </hgroup>
    <BreaksTable label="How each break did" totals={report.totals} currency={currency}/>
  </div>
}

pub view Shortfalls(totals: List<BreakTotal>, currency: Currency) {
  <div class="stack shortfalls">
    <hgroup>
      <h3>"How far the pledges fell short"</h3>
      <p>"Only you can see this. To try other prices, draft another round."</p>
    </hgroup>
    <BreaksTable label="How far the pledges fell short" totals={totals} currency={currency}/>
  </div>
}

view BreaksTable(label: Str, totals: List<BreakTotal>, currency: Currency) {
  live columns = [
    data_table.column("price", "Price each"),
    data_table.column("minimum", "Minimum"),
    data_table.column("wanted", "Wanted"),
    data_table.column("progress", "Progress", cell_class: "progress-cell", has_data: false),
    data_table.column("shortfall", "Result"),
  ]
  live table = data_table.table(rows_of(totals), row => "{row.minimum}", @columns)

  <data_table.Table table={@table} label={label} class="in-pane">
    view cell(row, field) {
      match field {
        "price" => <strong>{money(row.price, currency)}</strong>
        "minimum" => "{locale.number(row.minimum)}"
        "wanted" => "{locale.number(row.wanted)}"
        "progress" => <Progress row={row}/>
        else => <Verdict row={row}/>
      }
    }
  </data_table.Table>
}

view Progress(row: Row) {
  // This rounds down, so that a break that fell short never reads as 100%.
  percent = row.wanted * 100 / row.minimum

  <div class="progress">
    <div class="track">
      <div class="bar" class.reached={row.shortfall == 0} style.width="{min(percent, 100)}%"></div>
    </div>
    <small class="muted number">"{locale.number(percent)}%"</small>
  </div>
}

view Verdict(row: Row) {
  if row.is_winner {
    <span class="badge success">"Winning price"</span>
  } else if row.shortfall == 0 {
    <span class="badge">"Reached"</span>
  } else {
    <span class="badge warning">"{units(row.shortfall)} short"</span>
  }
}
