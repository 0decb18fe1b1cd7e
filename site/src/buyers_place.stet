// A buyer's place, which they can give up until the list is final, if that leaves enough units.
import widgets/dialog
import ../../share/dropping_out
import ../../share/pricing { Quantity }
import ../../src/group_buys
import ../../src/pledges
import ../../src/surveys { Listing, Run }
import ./pledge_status { PledgeStatus }
import ./wording { money, time_with_zone, units }

pub view BuyersPlace(listing: Listing, quantity: Quantity, run: Run, closed_at: Moment) {
  live is_final = Server.group_buys.is_final(listing.id)
  live has_room = dropping_out.leaves_enough(run.units, quantity, run.minimum)

  <div class="row">
    <strong>{PledgeStatus.included.label}</strong>
    if @is_final == false and @has_room {
      <button class="end" on.click={await drop_out(listing.id, quantity)}>"Drop out"</button>
    }
  </div>
  <p>
    "That's {units(quantity)} for {money(run.price * quantity, listing.proposal.currency)} in all."
  </p>
  <p>
    if listing.is_hidden {
      "The buyer list is withheld while this is hidden, though the designer may have seen it earlier. "
    } else {
      "The designer has your name, email address and quantity, so expect to hear from them. "
    }
    "You pay nothing here."
  </p>
  if @is_final == false and not @has_room {
    <div class="alert" role="status">
      "You can't drop out, since your leaving would take the run below its minimum of {units(run.minimum)}. If you can't pay, tell the designer."
    </div>
  } else if @is_final is some(is_final) {
    ends = time_with_zone(dropping_out.ends_at(closed_at))
    <small class="muted">
      if is_final {
        "The time for dropping out ended on {ends}."
      } else {
        "You can drop out until {ends}, if that leaves at least {units(run.minimum)}."
      }
    </small>
  }
}

fn drop_out(id: Text, quantity: Quantity) {
  is_sure = await dialog.confirm(
    "Drop out of this group buy?",
    detail: "You'll give up your whole place, which is {units(quantity)}. This can't be undone.",
    accept: "Yes, drop out",
    decline: "Stay in",
    is_destructive: true,
  )

  if is_sure { await Server.pledges.drop_out(id) }
}
