// How a group buy stands or ended, and what that means for someone who pledged.
import ../../share/pricing { Currency }
import ../../src/pledges { Pledged }
import ../../src/surveys { BuyPhase }
import ./buyers_place { BuyersPlace }
import ./pledge_status
import ./result_card { ResultCard }
import ./wording { describe_answer, money, units }

pub view BuyVerdict(phase: BuyPhase, currency: Currency, is_hidden: Bool) {
  heading = if phase is :open(_) { "Now" } else { "The group buy's result" }

  <ResultCard heading={heading} class="buy-verdict">
    match phase {
      :open(_) => {
        <strong>
          if is_hidden { "Pledges can only be withdrawn" } else { "Taking pledges" }
        </strong>
        <p>
          "At the deadline, the lowest price that the pledges earn wins. That may differ from the interest check's price, since only pledges count. There are no totals until then."
        </p>
      }
      :closed(_, some(run)) => {
        <strong>"It goes ahead at {money(run.price, currency)}"</strong>
        <p>
          "People pledged {units(run.units)} at that price, and the factory's minimum is {units(run.minimum)}."
        </p>
      }
      :closed(_, none) => {
        <strong>"It fell short"</strong>
        <p>"The pledges didn't reach any price break's minimum, so the designer got no names."</p>
      }
      :called_off => {
        <strong>"It was called off"</strong>
        <p>"The pledges were never counted, so the designer got no totals or names."</p>
      }
    }
  </ResultCard>
}

pub view PledgeStanding(phase: BuyPhase, pledged: Pledged) {
  Pledged { listing, pledge, .. } = pledged
  currency = listing.proposal.currency
  status = pledge_status.status_of(phase, pledged)

  <ResultCard
    heading="Your pledge"
    class="pledge-standing"
    is_in={status is :included}
    tabindex="-1"
  >
    if status is :included and phase is :closed(at, some(run)) {
      <BuyersPlace listing={listing} quantity={pledge.quantity} run={run} closed_at={at}/>
    } else if status is :dropped_out {
      <strong>{status.label}</strong>
      <p>"You gave up your {units(pledge.quantity)}, and are no longer on the designer's list."</p>
    } else {
      <strong>{status.label}</strong>
      if status is :left_out {
        <p>"Your pledge wasn't counted, because your account was disabled when this closed."</p>
      }
      <p>"You pledged {describe_answer(pledge, currency)}. The designer didn't get your name."</p>
    }
  </ResultCard>
}
