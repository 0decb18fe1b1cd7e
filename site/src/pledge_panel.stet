// Where a member pledges to an open group buy.
import calls
import editing { Draft }
import widgets/dialog
import widgets/toasts
import ../../share/tally { Answer }
import ../../src/pledges
import ../../src/surveys { Listing }
import ./answer_panel { AnswerFields, AnswerSummary, PrivacyNote }
import ./sign_in { SignInButton }

const privacy_note = "If this goes ahead within your limit, the designer gets your name, email address and quantity, but never your limit. You pay nothing here."

pub view InvitationToPledge() {
  <section class="card stack">
    <h2>"Want to be in?"</h2>
    <SignInButton class="primary">"Sign in to pledge"</SignInButton>
    <PrivacyNote text={privacy_note}/>
  </section>
}

// `answer` is what they said in the interest check, if anything.
pub view PledgePanel(listing: Listing, pledge: Answer?, answer: Answer?, is_staff: Bool) {
  var is_changing = false

  <section class="card stack" tabindex="-1">
    <h2>
      if pledge is none { "Want to be in?" } else { "Your pledge" }
    </h2>
    if pledge is some(given) and (listing.is_hidden or not @is_changing) {
      <GivenPledge
        listing={listing}
        pledge={given}
        would_still_see={is_staff or answer is not none}
        on.revise={@is_changing = true}
      />
    } else if listing.is_hidden {
      <p>"Nobody can pledge while this is hidden."</p>
    } else {
      <PledgeForm
        listing={listing}
        pledge={pledge}
        answer={answer}
        on.close={@is_changing = false}
      />
    }
    <PrivacyNote text={privacy_note}/>
  </section>
}

view GivenPledge(listing: Listing, pledge: Answer, would_still_see: Bool, on.revise) {
  live decision = calls.deciding_on(pledge)

  <AnswerSummary board={listing.proposal} answer={pledge}/>
  <div class="row">
    if not listing.is_hidden { <button on.click={on.revise()}>"Change my pledge"</button> }
    <button
      class="ghost"
      on.click={
        detail = withdrawal_warning(listing.is_hidden, would_still_see)
        if await dialog.confirm("Withdraw your pledge?", detail: detail, accept: "Withdraw it") {
          await Server.pledges.withdraw(listing.id, @decision.seen)
        }
      }
    >
      "Withdraw"
    </button>
  </div>
}

table withdrawal_warning(is_hidden: Bool, would_still_see: Bool) -> Str {
  false | _     => "You won't be counted, unless you pledge again before the deadline."
  true  | true  => "You won't be counted. While this is hidden, you won't be able to pledge again."
  true  | false => "You won't be counted. While this is hidden, you won't be able to see it or pledge again."
}

view PledgeForm(listing: Listing, pledge: Answer?, answer: Answer?, on.close) {
  var draft = Draft.of(pledge).preset((edit new) => if pledge is none {
    new.quantity.set(answer?.quantity else 1)
    if answer is some(given) { new.limit.set(given.limit) }
  })

  // The device may be shared, so a limit is never stored on it.
  <form
    edits={edit @draft}
    key={listing.id}
    data-never-store=""
    autocomplete="off"
    on.submit={
      await Server.pledges.give(listing.id, form)
      toasts.show("Pledged. We'll email you when it closes.", kind: :success)
      on.close()
    }
  >
    if pledge is none and answer is not none {
      <p>"You haven't pledged yet. This starts from your answer, which doesn't count here."</p>
    }
    <AnswerFields board={listing.proposal} draft={edit @draft}/>
    <div class="row">
      <button class="primary">"Save my pledge"</button>
      if pledge is not none {
        <button type="button" class="ghost" on.click={on.close()}>"Cancel"</button>
      }
    </div>
  </form>
}
