// The designer's view of a group buy that went ahead: who is buying, and for how much.
import fields
import icons { Icon }
import extra/data_table
import ../../share/dropping_out
import ../../share/pricing { Money }
import ../../src/access { BuyerList }
import ../../src/buyers
import ../../src/group_buys
import ./wording { money, time_with_zone, units }

const retry_delay = 10s

data Row { name: Text, email: Text, units: Int, amount: Money }

Row is fields.Fields

// `run_units` is what the rest of the page shows for the group buy.
pub view Buyers(id: Text, closed_at: Moment, run_units: Int) {
  var found: BuyerList? = none
  var has_failed = false
  live is_final = Server.group_buys.is_final(id)

  // It's long, so it isn't a live value, which would run after everyone's saves. It only changes
  // when someone drops out, and then so do the units. Stet doesn't repeat a task's call after an
  // outage, so this does.
  task load {
    restart on run_units

    loop {
      @found = await Server.buyers.list(id) catch _ {
        @has_failed = true
        await sleep(retry_delay)
        continue
      }

      @has_failed = false
      return
    }
  }

  <div class="stack buyers">
    <div class="row">
      <hgroup>
        <h3>"Your buyers"</h3>
        <p>
          "Only you can see this list. Next, write to them about payment, as none is taken here."
        </p>
      </hgroup>
      <a class="button primary end" href="/buyer-lists/{id}" download>
        <Icon name={icons.download}/>"Download as CSV"
      </a>
    </div>
    if @is_final is some(is_final) {
      <p class="finality">
        if is_final {
          "This list is final."
        } else {
          "This list becomes final on {time_with_zone(dropping_out.ends_at(closed_at))}. Until then, buyers may drop out."
        }
      </p>
    }
    if @has_failed {
      <p class="alert warning">"The list couldn't be fetched. This page will keep trying."</p>
    }
    if @found is some(list) { <BuyerTable list={list} run_units={run_units}/> }
  </div>
}

view BuyerTable(list: BuyerList, run_units: Int) {
  live columns = [
    data_table.column("name", "Name"),
    data_table.column("email", "Email", cell_class: "email-cell"),
    data_table.column("units", "Units"),
    data_table.column("amount", "Amount"),
  ]
  live rows = list.buyers.map(it => Row {
    name: it.name,
    email: it.email,
    units: it.units,
    amount: it.amount,
  })

  // The list and the units arrive separately, and the rows aren't shown while the two disagree.
  live is_current = @rows.sum(row => row.units) == run_units
  live table = data_table.table(if @is_current { @rows } else { none }, row => row.email, @columns)

  <strong class="total">
    if @is_current {
      "{units(run_units)} at {money(list.price, list.currency)}, which is {money(@rows.sum(row => row.amount), list.currency)} in all"
    } else {
      "Bringing the list up to date…"
    }
  </strong>
  <data_table.Table table={@table} label="Your buyers">
    view cell(row, field) {
      if field == "amount" {
        {money(row.amount, list.currency)}
      } else {
        "{@table.cell_text(row, field)}"
      }
    }
  </data_table.Table>
  <data_table.Footer table={@table}/>
}

pub view BuyersWithheld() {
  <hgroup>
    <h3>"Your buyers"</h3>
    <p>
      "The buyer list and its file are withheld while this is hidden. They'll be back if staff show it again."
    </p>
  </hgroup>
}
