// What a designer can do about their group buy.
import widgets/dialog
import ../../src/group_buys
import ../../src/surveys { Listing }
import ./closing_controls { ClosingControls, ClosingField, suggested_closing }
import ./wording { time_with_zone }

pub view GroupBuyOffer(listing: Listing) {
  var suggested = suggested_closing()

  action open(closes_at: Moment) {
    skip if running

    detail = "It will take pledges until {time_with_zone(closes_at)}. Everyone whose answer was counted gets a mail. You can't open another on this interest check."
    if await dialog.confirm("Open the group buy?", detail: detail, accept: "Open it") {
      await Server.group_buys.open(listing.id, closes_at)
    }
  }

  <section class="card stack">
    <h2>"Next, find out who'd really buy"</h2>
    <p class="muted">
      "In a group buy, members pledge afresh, and the price is found again. If it goes ahead, you get each buyer's name, email address and quantity."
    </p>
    if listing.is_hidden {
      <p>"A group buy can't open while this is hidden."</p>
    } else {
      <form on.submit={open(form)}>
        <ClosingField label="Deadline" suggested={@suggested}/>
        <button class="primary">"Open a group buy"</button>
      </form>
    }
  </section>
}

pub view GroupBuyControls(id: Text, deadline: Moment) {
  <section class="card stack" tabindex="-1">
    <h2>"The pledges are sealed"</h2>
    <p class="muted">
      "You'll get the buyer list if it goes ahead. Until it closes, share this page with anyone who might want one."
    </p>
    <ClosingControls
      closes_at={deadline}
      noun="deadline"
      on.extend={await Server.group_buys.extend(id, value.closes_at)}
      on.close_early={await close_early(id)}
      on.call_off={await call_off(id)}
    />
  </section>
}

fn close_early(id: Text) {
  detail = "The pledges so far will be counted. You can't open it again, or open another."
  if await dialog.confirm("Close the group buy now?", detail: detail, accept: "Close and count") {
    await Server.group_buys.close_early(id)
  }
}

fn call_off(id: Text) {
  is_sure = await dialog.confirm(
    "Call off this group buy?",
    detail: "You'll get no totals or names. You can't undo this, or open another.",
    accept: "Yes, call it off",
    decline: "Keep it open",
    is_destructive: true,
  )

  if is_sure { await Server.group_buys.call_off(id) }
}
