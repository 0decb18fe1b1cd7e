// Everything that a member has answered or pledged, and how it turned out.
import fields
import extra/data_table
import ../../share/tally
import ../../src/answers { Answered }
import ../../src/pledges
import ./layout { Layout }
import ./pledges_table { PledgesTable, WhatDesignersHave }
import ./wording { describe_answer, money, time_with_zone }

table Status | label: Str         | tone: Literal {
  waiting    | "Still open"       | "primary"
  included   | "You'd be in"      | "success"
  priced_out | "Above your limit" | "warning"
  no_run     | "No run"           | ""
  left_out   | "Not counted"      | "warning"
  canceled   | "Canceled"         | ""
}

data Row {
  id: Text,
  name: Text,
  answer: Text,
  closing: Moment?,
  winning_price: Text,
  status: Status,
  is_taking_pledges: Bool,
}

Row is fields.Fields

view MyAnswers() at "/answers" in Layout {
  live answered = await Server.answers.all_mine()
  live pledged = await Server.pledges.all_mine()
  live columns = [
    data_table.column("name", "Keyboard"),
    data_table.column("answer", "Your answer", sortable: false),
    data_table.column("closing", "Closing time"),
    data_table.column("winning_price", "Winning price", sortable: false),
    data_table.column("status", "Outcome"),
  ]
  live table = data_table.table(@answered.map(row_for), row => row.id, @columns)

  <title>"My answers"</title>
  <hgroup><h1>"My answers"</h1><p>"Only you can see these."</p></hgroup>
  if not @pledged.is_empty() {
    <hgroup>
      <h2>"Group buys"</h2>
      <WhatDesignersHave pledged={@pledged}/>
    </hgroup>
    <PledgesTable pledged={@pledged}/>
    <h2>"Interest checks"</h2>
  }
  if @answered.is_empty() {
    <div class="empty">
      <p>"You haven't answered an interest check yet."</p>
      <a href="/">"See what's open"</a>
    </div>
  } else {
    <data_table.Table table={@table} label="My answers">
      view cell(row, field) {
        match field {
          "name" => {
            <a class="row-link" href="/ic/{row.id}">{row.name}</a>
            if row.is_taking_pledges { " " <span class="badge primary">"Group buy open"</span> }
          }
          "closing" => if row.closing is some(at) { {time_with_zone(at)} }
          "status" => <span class="badge {row.status.tone}">{row.status.label}</span>
          else => "{@table.cell_text(row, field)}"
        }
      }
    </data_table.Table>
    <data_table.Footer table={@table}/>
  }
}

fn row_for(answered: Answered) -> Row {
  Answered { listing, answer, .. } = answered
  currency = listing.proposal.currency
  Row {
    id: listing.id,
    name: listing.proposal.name,
    answer: describe_answer(answer, currency),
    closing: match listing.phase {
      :open(at) | :closed(at, _) => at
      :draft | :canceled => none
    },
    winning_price: if listing.phase is :closed(_, some(run)) {
      money(run.price, currency)
    } else {
      ""
    },
    status: status_of(answered),
    is_taking_pledges: listing.group_buy is some(:open(_)) and not listing.is_hidden,
  }
}

fn status_of(answered: Answered) -> Status {
  claim (result == :included)
    == (not answered.was_left_out
      and answered.listing.phase is :closed(_, some(won))
      and won.price <= answered.answer.limit)
  claim (result == :left_out) == (answered.was_left_out and answered.listing.phase is :closed(_, _))

  match answered.listing.phase {
    :draft | :open(_) => :waiting
    :canceled => :canceled
    :closed(_, run) => match tally.standing(answered.answer, answered.was_left_out, run?.price) {
      :included => :included
      :priced_out => :priced_out
      :no_run => :no_run
      :left_out => :left_out
    }
  }
}
