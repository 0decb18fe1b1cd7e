// What a designer can do next with their own interest check.
import calls
import icons { Icon }
import router
import uploads
import widgets/dialog
import widgets/toasts
import ../../src/closing
import ../../src/designs { Contents }
import ../../src/group_buys
import ../../src/surveys { Listing }
import ./wording { time_with_zone, time_zone }

pub view DesignerPanel(listing: Listing) {
  <section class="card stack" tabindex="-1">
    match listing.phase {
      :draft => <DraftControls listing={listing}/>
      :open(closes_at) => <OpenControls id={listing.id} closes_at={closes_at}/>
      :closed(_, _) | :canceled => <AnotherRound listing={listing}/>
    }
  </section>
}

view DraftControls(listing: Listing) {
  live decision =
    calls.deciding_on(Contents { proposal: listing.proposal, render_ids: listing.render_ids })
  var in_two_weeks = (Clock.now() + 24h * 14).round_up(1h)

  action open(closes_at: Moment) {
    skip if running

    detail = "It will take answers until {time_with_zone(closes_at)}. You won't be able to change the keyboard or its prices."
    if await dialog.confirm("Open it to everyone?", detail: detail, accept: "Open it") {
      await Server.designs.open(listing.id, @decision.seen, closes_at)
    }
  }

  <h2>"Ready to ask?"</h2>
  <form on.submit={open(form)}>
    <ClosingField label="Closing time" suggested={@in_two_weeks}/>
    <button class="primary" disabled={uploads.is_sending(listing.id)}>"Open for answers"</button>
  </form>
  <div class="row">
    <a class="button" href="/designs/{listing.id}/edit"><Icon name={icons.pencil}/>"Edit draft"</a>
    <button
      class="ghost"
      on.click={
        if await dialog.confirm("Delete this draft?", accept: "Delete it", is_destructive: true) {
          await Server.designs.delete(listing.id, @decision.seen)
          router.replace("/designs")
        }
      }
    >
      "Delete draft"
    </button>
  </div>
}

view OpenControls(id: Text, closes_at: Moment) {
  var is_extending = false

  <h2>"The answers are sealed"</h2>
  <p class="muted">
    "You'll see the totals when it closes. Until then, share this page with anyone who might want one."
  </p>
  <div class="row">
    <button on.click={@is_extending = true}>"Extend"</button>
    <button on.click={await close_early(id)}>"Close now"</button>
    <button class="ghost" on.click={await cancel(id)}>"Call it off"</button>
  </div>
  if @is_extending {
    <ExtendDialog
      id={id}
      closes_at={closes_at}
      is_group_buy={false}
      on.close={@is_extending = false}
    />
  }
}

fn close_early(id: Text) {
  detail = "The answers so far will be counted. It can't be opened again."
  if await dialog.confirm("Close it now?", detail: detail, accept: "Close and count") {
    await Server.closing.close_early(id)
  }
}

fn cancel(id: Text) {
  is_sure = await dialog.confirm(
    "Call off this interest check?",
    detail: "Its answers will never be counted. This can't be undone.",
    accept: "Yes, call it off",
    decline: "Keep it open",
    is_destructive: true,
  )

  if is_sure { await Server.designs.cancel(id) }
}

view ExtendDialog(id: Text, closes_at: Moment, is_group_buy: Bool, on.close) {
  live noun = if is_group_buy { "deadline" } else { "closing time" }

  <dialog.Dialog aria-label="Give people more time" on.close={on.close()}>
    // allow(unchecked-edit): The server only moves the time later, so this can't undo a change.
    <form
      on.submit={
        if is_group_buy {
          await Server.group_buys.extend(id, form)
        } else {
          await Server.designs.extend(id, form)
        }

        toasts.show("The {@noun} has been moved.", kind: :success)
        on.close()
      }
    >
      <h2>"Give people more time"</h2>
      <ClosingField label="New {@noun}" suggested={closes_at + 24h * 7}/>
      <footer>
        <button type="button" on.click={on.close()}>"Cancel"</button>
        <button class="primary">"Extend it"</button>
      </footer>
    </form>
  </dialog.Dialog>
}

view ClosingField(label: Str, suggested: Moment) {
  <div>
    <label>
      {label} <input name="closes_at" type="datetime-local" value={suggested} required/>
    </label>
    <small class="muted">"Time zone: {time_zone()}"</small>
  </div>
}

view AnotherRound(listing: Listing) {
  <h2>"Have a new quote?"</h2>
  <p class="muted">"Another round starts as a copy of this one, without its answers or renders."</p>
  <button
    on.click={
      id = await Server.designs.add(listing.proposal)
      router.push("/designs/{id}/edit")
    }
  >
    "Draft another round"
  </button>
}

// ## Its group buy

pub view GroupBuyOffer(listing: Listing) {
  var in_two_weeks = (Clock.now() + 24h * 14).round_up(1h)

  action open(closes_at: Moment) {
    skip if running

    detail = "It will take pledges until {time_with_zone(closes_at)}. Everyone whose answer was counted gets a mail. You can't open another on this interest check."
    if await dialog.confirm("Open the group buy?", detail: detail, accept: "Open it") {
      await Server.group_buys.open(listing.id, closes_at)
    }
  }

  <section class="card stack">
    <h2>"Next, find out who'd really buy"</h2>
    <p class="muted">
      "In a group buy, members pledge afresh, and the price is found again. If it goes ahead, you get each buyer's name, email address and quantity."
    </p>
    if listing.is_hidden {
      <p>"A group buy can't open while this is hidden."</p>
    } else {
      <form on.submit={open(form)}>
        <ClosingField label="Deadline" suggested={@in_two_weeks}/>
        <button class="primary">"Open a group buy"</button>
      </form>
    }
  </section>
}

pub view GroupBuyControls(id: Text, deadline: Moment) {
  var is_extending = false

  <section class="card stack" tabindex="-1">
    <h2>"The pledges are sealed"</h2>
    <p class="muted">
      "You'll get the buyer list if it goes ahead. Until it closes, share this page with anyone who might want one."
    </p>
    <div class="row">
      <button on.click={@is_extending = true}>"Extend"</button>
      <button on.click={await close_group_buy(id)}>"Close now"</button>
      <button class="ghost" on.click={await call_off_group_buy(id)}>"Call it off"</button>
    </div>
    if @is_extending {
      <ExtendDialog
        id={id}
        closes_at={deadline}
        is_group_buy={true}
        on.close={@is_extending = false}
      />
    }
  </section>
}

fn close_group_buy(id: Text) {
  detail = "The pledges so far will be counted. You can't open it again, or open another."
  if await dialog.confirm("Close the group buy now?", detail: detail, accept: "Close and count") {
    await Server.group_buys.close_early(id)
  }
}

fn call_off_group_buy(id: Text) {
  is_sure = await dialog.confirm(
    "Call off this group buy?",
    detail: "You'll get no totals or names. You can't undo this, or open another.",
    accept: "Yes, call it off",
    decline: "Keep it open",
    is_destructive: true,
  )

  if is_sure { await Server.group_buys.call_off(id) }
}
