// How a pledge turned out, in the words that both its group buy and My answers use.
import ../../share/tally
import ../../src/pledges { Pledged }
import ../../src/surveys { BuyPhase }

pub table PledgeStatus | label: Str         | tone: Literal {
  waiting              | "Still open"       | "primary"
  included             | "You're in"        | "success"
  dropped_out          | "Dropped out"      | ""
  priced_out           | "Above your limit" | "warning"
  fell_short           | "Fell short"       | ""
  left_out             | "Not counted"      | "warning"
  called_off           | "Called off"       | ""
}

pub fn status_of(phase: BuyPhase, pledged: Pledged) -> PledgeStatus {
  claim (result == :included)
    == (not pledged.was_left_out
      and not pledged.has_dropped_out
      and phase is :closed(_, some(won))
      and won.price <= pledged.pledge.limit)
  claim (result == :dropped_out)
    == (not pledged.was_left_out
      and pledged.has_dropped_out
      and phase is :closed(_, some(won))
      and won.price <= pledged.pledge.limit)
  claim (result == :left_out) == (pledged.was_left_out and phase is :closed(_, _))

  match phase {
    :open(_) => :waiting
    :called_off => :called_off
    :closed(_, run) => match tally.standing(pledged.pledge, pledged.was_left_out, run?.price) {
      :included => if pledged.has_dropped_out { :dropped_out } else { :included }
      :priced_out => :priced_out
      :no_run => :fell_short
      :left_out => :left_out
    }
  }
}
