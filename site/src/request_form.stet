// What the panels for answers and for pledges are both made of. Either is a request for some units
// at up to a limit, and has the type Answer.
import calls { Edit }
import editing { Draft }
import icons { Icon }
import locale
import widgets/toasts
import ../../share/proposal { Proposal }
import ../../share/tally { Answer }
import ../../src/surveys { Listing }
import ./layout { Field }
import ./sign_in { SignInButton }
import ./typed_money
import ./wording { describe_answer, money }

// What a visitor gets in place of the form.
pub view Invitation(heading: Str, label: Str, privacy_note: Str) {
  <section class="card stack">
    <h2>{heading}</h2>
    <SignInButton class="primary">{label}</SignInButton>
    <PrivacyNote text={privacy_note}/>
  </section>
}

// Until one is saved, the form starts from `suggested`, or else from 1 unit and no limit.
pub view RequestForm(
  listing: Listing,
  saved: Answer?,
  suggested: Answer? = none,
  save_label: Str,
  saved_notice: Str,
  children: view(),
  on.save: Edit<Answer?>,
  on.close,
) {
  var draft = Draft.of(saved).preset((edit new) => if saved is none {
    new.quantity.set(suggested?.quantity else 1)
    if suggested is some(given) { new.limit.set(given.limit) }
  })

  // The device may be shared, so a limit is never stored on it.
  <form
    edits={edit @draft}
    key={listing.id}
    data-never-store=""
    autocomplete="off"
    on.submit={
      await on.save(form)
      toasts.show(saved_notice, kind: :success)
      on.close()
    }
  >
    children()
    <RequestFields board={listing.proposal} draft={edit @draft}/>
    <div class="row">
      <button class="primary">{save_label}</button>
      if saved is not none {
        <button type="button" class="ghost" on.click={on.close()}>"Cancel"</button>
      }
    </div>
  </form>
}

view RequestFields(board: Proposal, edit draft: Draft<Answer?>) {
  <div class="fields">
    <Field
      label="How many"
      type="number"
      min="1"
      max={board.max_per_person}
      value={edit @draft.quantity}
      required
    />
    <Field
      label="Most you'd pay each ({board.currency.code})"
      inputmode="decimal"
      value={edit @draft.limit}
      on.input={
        entry = copy @draft.limit.text()
        if typed_money.without_sign(entry, board.currency) is some(number) {
          editing.enter(edit @draft.limit, number, shown: entry)
        }
      }
      required
    />
  </div>
  if @draft.value() is some(typed) {
    <Forecast board={board} answer={typed}/>
  } else {
    <p class="muted">
      "Up to {board.max_per_person} per person. Give your real limit, since everyone who's in gets the same price."
    </p>
  }
}

pub view RequestSummary(board: Proposal, answer: Answer) {
  <p class="given">{describe_answer(answer, board.currency)}</p>
  <Forecast board={board} answer={answer}/>
}

// What a request would mean, going only by the price breaks.
view Forecast(board: Proposal, answer: Answer) {
  accepted = board.breaks.filter(offer => answer.accepts(offer.price))

  <p class="forecast" class.warning={accepted.is_empty()} role="status">
    if accepted.is_empty() {
      "That's below every price break, so you wouldn't be counted at any of them."
    } else {
      "You'd be counted at {locale.list(accepted.map(offer => money(offer.price, board.currency)))}."
    }
  </p>
}

pub view PrivacyNote(text: Str) {
  <small class="muted privacy"><Icon name={icons.lock}/>{text}</small>
}
