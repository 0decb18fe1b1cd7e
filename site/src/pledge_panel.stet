// Where a member pledges to an open group buy.
import calls
import widgets/dialog
import ../../share/tally { Answer }
import ../../src/pledges
import ../../src/surveys { Listing }
import ./request_form { Invitation, PrivacyNote, RequestForm, RequestSummary }

const privacy_note = "If this goes ahead within your limit, the designer gets your name, email address and quantity, but never your limit. You pay nothing here."

pub view InvitationToPledge() {
  <Invitation heading="Want to be in?" label="Sign in to pledge" privacy_note={privacy_note}/>
}

// `answer` is what they said in the interest check, if anything.
pub view PledgePanel(listing: Listing, pledge: Answer?, answer: Answer?, is_staff: Bool) {
  var is_changing = false

  <section class="card stack" tabindex="-1">
    <h2>
      if pledge is none { "Want to be in?" } else { "Your pledge" }
    </h2>
    if pledge is some(given) and (listing.is_hidden or not @is_changing) {
      <GivenPledge
        listing={listing}
        pledge={given}
        would_still_see={is_staff or answer is not none}
        on.revise={@is_changing = true}
      />
    } else if listing.is_hidden {
      <p>"Nobody can pledge while this is hidden."</p>
    } else {
      <RequestForm
        listing={listing}
        saved={pledge}
        suggested={answer}
        save_label="Save my pledge"
        saved_notice="Pledged. We'll email you when it closes."
        on.save={await Server.pledges.give(listing.id, value)}
        on.close={@is_changing = false}
      >
        if pledge is none and answer is not none {
          <p>"You haven't pledged yet. This starts from your answer, which doesn't count here."</p>
        }
      </RequestForm>
    }
    <PrivacyNote text={privacy_note}/>
  </section>
}

view GivenPledge(listing: Listing, pledge: Answer, would_still_see: Bool, on.revise) {
  live decision = calls.deciding_on(pledge)

  <RequestSummary board={listing.proposal} answer={pledge}/>
  <div class="row">
    if not listing.is_hidden { <button on.click={on.revise()}>"Change my pledge"</button> }
    <button
      class="ghost"
      on.click={
        detail = withdrawal_warning(listing.is_hidden, would_still_see)
        if await dialog.confirm("Withdraw your pledge?", detail: detail, accept: "Withdraw it") {
          await Server.pledges.withdraw(listing.id, @decision.seen)
        }
      }
    >
      "Withdraw"
    </button>
  </div>
}

table withdrawal_warning(is_hidden: Bool, would_still_see: Bool) -> Str {
  false | _     => "You won't be counted, unless you pledge again before the deadline."
  true  | true  => "You won't be counted. While this is hidden, you won't be able to pledge again."
  true  | false => "You won't be counted. While this is hidden, you won't be able to see it or pledge again."
}
