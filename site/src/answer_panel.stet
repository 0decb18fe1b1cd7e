// Where a member answers an open interest check.
import calls
import widgets/dialog
import ../../share/tally { Answer }
import ../../src/answers
import ../../src/surveys { Listing }
import ./request_form { Invitation, PrivacyNote, RequestForm, RequestSummary }

const privacy_note = "Nobody else sees your answer. The designer only gets totals, after closing. If very few people answer, the totals can give yours away. It isn't an order, and you pay nothing here."

pub view InvitationToAnswer() {
  <Invitation heading="Would you buy one?" label="Sign in to answer" privacy_note={privacy_note}/>
}

pub view AnswerPanel(listing: Listing, answer: Answer?, is_staff: Bool) {
  var is_changing = false

  <section class="card stack" tabindex="-1">
    <h2>
      if answer is none { "Would you buy one?" } else { "Your answer" }
    </h2>
    if answer is some(given) and not @is_changing {
      <GivenAnswer
        listing={listing}
        answer={given}
        is_staff={is_staff}
        on.revise={@is_changing = true}
      />
    } else {
      <RequestForm
        listing={listing}
        saved={answer}
        save_label="Save my answer"
        saved_notice="Saved. We'll email you when it closes."
        on.save={await Server.answers.give(listing.id, value)}
        on.close={@is_changing = false}
      />
    }
    <PrivacyNote text={privacy_note}/>
  </section>
}

view GivenAnswer(listing: Listing, answer: Answer, is_staff: Bool, on.revise) {
  live decision = calls.deciding_on(answer)

  <RequestSummary board={listing.proposal} answer={answer}/>
  <div class="row">
    <button on.click={on.revise()}>"Change my answer"</button>
    <button
      class="ghost"
      on.click={
        detail = if listing.is_hidden and not is_staff {
          "You won't be counted. While this is hidden, you won't be able to see it or answer again."
        } else {
          "You won't be counted, unless you answer again before closing."
        }

        if await dialog.confirm("Withdraw your answer?", detail: detail, accept: "Withdraw it") {
          await Server.answers.withdraw(listing.id, @decision.seen)
        }
      }
    >
      "Withdraw"
    </button>
  </div>
}
