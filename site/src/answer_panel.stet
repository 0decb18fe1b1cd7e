// Where a member answers an open interest check.
import calls
import editing { Draft }
import icons { Icon }
import locale
import widgets/dialog
import widgets/toasts
import ../../share/proposal { Proposal }
import ../../share/tally { Answer }
import ../../src/answers
import ../../src/surveys { Listing }
import ./layout { Field }
import ./sign_in { SignInButton }
import ./typed_money
import ./wording { describe_answer, money }

const privacy_note = "Nobody else sees your answer. The designer only gets totals, after closing. If very few people answer, the totals can give yours away. It isn't an order, and you pay nothing here."

pub view InvitationToAnswer() {
  <section class="card stack">
    <h2>"Would you buy one?"</h2>
    <SignInButton class="primary">"Sign in to answer"</SignInButton>
    <PrivacyNote text={privacy_note}/>
  </section>
}

pub view AnswerPanel(listing: Listing, answer: Answer?, is_staff: Bool) {
  var is_changing = false

  <section class="card stack" tabindex="-1">
    <h2>
      if answer is none { "Would you buy one?" } else { "Your answer" }
    </h2>
    if answer is some(given) and not @is_changing {
      <GivenAnswer
        listing={listing}
        answer={given}
        is_staff={is_staff}
        on.revise={@is_changing = true}
      />
    } else {
      <AnswerForm listing={listing} answer={answer} on.close={@is_changing = false}/>
    }
    <PrivacyNote text={privacy_note}/>
  </section>
}

view GivenAnswer(listing: Listing, answer: Answer, is_staff: Bool, on.revise) {
  live decision = calls.deciding_on(answer)

  <AnswerSummary board={listing.proposal} answer={answer}/>
  <div class="row">
    <button on.click={on.revise()}>"Change my answer"</button>
    <button
      class="ghost"
      on.click={
        detail = if listing.is_hidden and not is_staff {
          "You won't be counted. While this is hidden, you won't be able to see it or answer again."
        } else {
          "You won't be counted, unless you answer again before closing."
        }

        if await dialog.confirm("Withdraw your answer?", detail: detail, accept: "Withdraw it") {
          await Server.answers.withdraw(listing.id, @decision.seen)
        }
      }
    >
      "Withdraw"
    </button>
  </div>
}

view AnswerForm(listing: Listing, answer: Answer?, on.close) {
  var draft = Draft.of(answer).preset((edit new) => if answer is none { new.quantity.set(1) })

  // The device may be shared, so a limit is never stored on it.
  <form
    edits={edit @draft}
    key={listing.id}
    data-never-store=""
    autocomplete="off"
    on.submit={
      await Server.answers.give(listing.id, form)
      toasts.show("Saved. We'll email you when it closes.", kind: :success)
      on.close()
    }
  >
    <AnswerFields board={listing.proposal} draft={edit @draft}/>
    <div class="row">
      <button class="primary">"Save my answer"</button>
      if answer is not none {
        <button type="button" class="ghost" on.click={on.close()}>"Cancel"</button>
      }
    </div>
  </form>
}

// ## What a pledge shares with an answer

pub view AnswerFields(board: Proposal, edit draft: Draft<Answer?>) {
  <div class="fields">
    <Field
      label="How many"
      type="number"
      min="1"
      max={board.max_per_person}
      value={edit @draft.quantity}
      required
    />
    <Field
      label="Most you'd pay each ({board.currency.code})"
      inputmode="decimal"
      value={edit @draft.limit}
      on.input={
        entry = copy @draft.limit.text()
        if typed_money.without_sign(entry, board.currency) is some(number) {
          editing.enter(edit @draft.limit, number, shown: entry)
        }
      }
      required
    />
  </div>
  if @draft.value() is some(typed) {
    <Forecast board={board} answer={typed}/>
  } else {
    <p class="muted">
      "Up to {board.max_per_person} per person. Give your real limit, since everyone who's in gets the same price."
    </p>
  }
}

pub view AnswerSummary(board: Proposal, answer: Answer) {
  <p class="given">{describe_answer(answer, board.currency)}</p>
  <Forecast board={board} answer={answer}/>
}

// What an answer would mean, going only by the price breaks.
view Forecast(board: Proposal, answer: Answer) {
  accepted = board.breaks.filter(offer => answer.accepts(offer.price))

  <p class="forecast" class.warning={accepted.is_empty()} role="status">
    if accepted.is_empty() {
      "That's below every price break, so you wouldn't be counted at any of them."
    } else {
      "You'd be counted at {locale.list(accepted.map(offer => money(offer.price, board.currency)))}."
    }
  </p>
}

pub view PrivacyNote(text: Str) {
  <small class="muted privacy"><Icon name={icons.lock}/>{text}</small>
}
