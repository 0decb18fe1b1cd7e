// The designer's view of a group buy that went ahead: who is buying, and for how much.
import fields
import icons { Icon }
import extra/data_table
import ../../share/pricing { Money }
import ../../src/access { BuyerList }
import ../../src/buyers
import ./wording { money, units }

data Row { name: Text, email: Text, units: Int, amount: Money }

Row is fields.Fields

pub view Buyers(id: Text) {
  var found: BuyerList? = none

  // It's long and never changes, so it isn't a live value, which would run after everyone's saves.
  task load { @found = await Server.buyers.list(id) }

  <div class="stack buyers">
    <div class="row">
      <hgroup>
        <h3>"Your buyers"</h3>
        <p>
          "Only you can see this list. Next, write to them about payment, as none is taken here."
        </p>
      </hgroup>
      <a class="button primary end" href="/buyer-lists/{id}" download>
        <Icon name={icons.download}/>"Download as CSV"
      </a>
    </div>
    if @found is some(list) { <BuyerTable list={list}/> }
  </div>
}

view BuyerTable(list: BuyerList) {
  live columns = [
    data_table.column("name", "Name"),
    data_table.column("email", "Email"),
    data_table.column("units", "Units"),
    data_table.column("amount", "Amount"),
  ]
  live rows = list.buyers.map(it => Row {
    name: it.name,
    email: it.email,
    units: it.units,
    amount: it.amount,
  })

  live table = data_table.table(@rows, row => row.email, @columns)

  <strong class="total">
    "{units(@rows.sum(row => row.units))} at {money(list.price, list.currency)}, which is {money(@rows.sum(row => row.amount), list.currency)} in all"
  </strong>
  <data_table.Table table={@table} label="Your buyers">
    view cell(row, field) {
      if field == "amount" {
        {money(row.amount, list.currency)}
      } else {
        "{@table.cell_text(row, field)}"
      }
    }
  </data_table.Table>
  <data_table.Footer table={@table}/>
}
