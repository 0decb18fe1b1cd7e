// What a designer can do next with their own interest check.
import calls
import icons { Icon }
import router
import uploads
import widgets/dialog
import ../../src/closing
import ../../src/designs { Contents }
import ../../src/surveys { Listing }
import ./closing_controls { ClosingControls, ClosingField, suggested_closing }
import ./wording { time_with_zone }

pub view DesignerPanel(listing: Listing) {
  <section class="card stack" tabindex="-1">
    match listing.phase {
      :draft => <DraftControls listing={listing}/>
      :open(closes_at) => <OpenControls id={listing.id} closes_at={closes_at}/>
      :closed(_, _) | :canceled => <AnotherRound listing={listing}/>
    }
  </section>
}

view DraftControls(listing: Listing) {
  live decision =
    calls.deciding_on(Contents { proposal: listing.proposal, render_ids: listing.render_ids })
  var suggested = suggested_closing()

  action open(closes_at: Moment) {
    skip if running

    detail = "It will take answers until {time_with_zone(closes_at)}. You won't be able to change the keyboard or its prices."
    if await dialog.confirm("Open it to everyone?", detail: detail, accept: "Open it") {
      await Server.designs.open(listing.id, @decision.seen, closes_at)
    }
  }

  <h2>"Ready to ask?"</h2>
  <form on.submit={open(form)}>
    <ClosingField label="Closing time" suggested={@suggested}/>
    <button class="primary" disabled={uploads.is_sending(listing.id)}>"Open for answers"</button>
  </form>
  <div class="row">
    <a class="button" href="/designs/{listing.id}/edit"><Icon name={icons.pencil}/>"Edit draft"</a>
    <button
      class="ghost"
      on.click={
        if await dialog.confirm("Delete this draft?", accept: "Delete it", is_destructive: true) {
          await Server.designs.delete(listing.id, @decision.seen)
          router.replace("/designs")
        }
      }
    >
      "Delete draft"
    </button>
  </div>
}

view OpenControls(id: Text, closes_at: Moment) {
  <h2>"The answers are sealed"</h2>
  <p class="muted">
    "You'll see the totals when it closes. Until then, share this page with anyone who might want one."
  </p>
  <ClosingControls
    closes_at={closes_at}
    noun="closing time"
    on.extend={await Server.designs.extend(id, value.closes_at)}
    on.close_early={await close_early(id)}
    on.call_off={await cancel(id)}
  />
}

fn close_early(id: Text) {
  detail = "The answers so far will be counted. It can't be opened again."
  if await dialog.confirm("Close it now?", detail: detail, accept: "Close and count") {
    await Server.closing.close_early(id)
  }
}

fn cancel(id: Text) {
  is_sure = await dialog.confirm(
    "Call off this interest check?",
    detail: "Its answers will never be counted. This can't be undone.",
    accept: "Yes, call it off",
    decline: "Keep it open",
    is_destructive: true,
  )

  if is_sure { await Server.designs.cancel(id) }
}

view AnotherRound(listing: Listing) {
  <h2>"Have a new quote?"</h2>
  <p class="muted">"Another round starts as a copy of this one, without its answers or renders."</p>
  <button
    on.click={
      id = await Server.designs.add(listing.proposal)
      router.push("/designs/{id}/edit")
    }
  >
    "Draft another round"
  </button>
}
