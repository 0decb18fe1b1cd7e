// Everything that a member has pledged, and how it turned out.
import fields
import extra/data_table
import ../../src/pledges { Pledged }
import ./pledge_status { PledgeStatus }
import ./wording { describe_answer, money, time_with_zone }

data Row {
  id: Text,
  name: Text,
  pledge: Text,
  deadline: Moment?,
  price: Text,
  amount: Text,
  status: PledgeStatus,
}

Row is fields.Fields

pub view PledgesTable(pledged: List<Pledged>) {
  live columns = [
    data_table.column("name", "Keyboard"),
    data_table.column("pledge", "Your pledge", sortable: false),
    data_table.column("deadline", "Deadline"),
    data_table.column("price", "Price", sortable: false),
    data_table.column("amount", "Your amount", sortable: false),
    data_table.column("status", "Outcome"),
  ]
  live table = data_table.table(pledged.map(row_for), row => row.id, @columns)

  <div class="stack pledges">
    <data_table.Table table={@table} label="My pledges">
      view cell(row, field) {
        match field {
          "name" => <a class="row-link" href="/ic/{row.id}">{row.name}</a>
          "deadline" => if row.deadline is some(at) { {time_with_zone(at)} }
          "status" => <span class="badge {row.status.tone}">{row.status.label}</span>
          else => "{@table.cell_text(row, field)}"
        }
      }
    </data_table.Table>
    <data_table.Footer table={@table}/>
  </div>
}

pub view WhatDesignersHave(pledged: List<Pledged>) {
  withheld = pledged.filter(it => it.listing.is_hidden and row_for(it).status is :included)

  <p>
    "Where you're in, the designer has your name, email address and quantity"
    if withheld.is_empty() { "." } else { ", unless the list is withheld." }
    for item in withheld key item.listing.id {
      " The buyer list for {item.listing.proposal.name} is withheld while it's hidden, though its designer may have seen it earlier."
    }
  </p>
}

fn row_for(pledged: Pledged) -> Row {
  Pledged { listing, pledge, .. } = pledged
  currency = listing.proposal.currency
  phase = listing.group_buy else panic("a pledge is to a group buy")
  status = pledge_status.status_of(phase, pledged)
  price = if phase is :closed(_, some(run)) { some(run.price) } else { none }
  Row {
    id: listing.id,
    name: listing.proposal.name,
    pledge: describe_answer(pledge, currency),
    deadline: match phase {
      :open(at) | :closed(at, _) => at
      :called_off => none
    },
    price: price.map(each_one => money(each_one, currency)) else "",
    amount: if status is :included and price is some(won) {
      money(won * pledge.quantity, currency)
    } else {
      ""
    },
    status,
  }
}
