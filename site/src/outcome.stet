// What everyone learns when an interest check closes, and what that means for the viewer.
import ../../share/pricing { Currency }
import ../../share/tally { Answer }
import ../../src/surveys { Run }
import ./result_card { ResultCard }
import ./wording { describe_answer, money, units }

pub view Outcome(
  run: Run?,
  answer: Answer?,
  was_left_out: Bool,
  currency: Currency,
  has_group_buy: Bool,
) {
  <div class="outcome">
    <ResultCard heading="The interest check's result" class="verdict">
      if run is some(won) {
        <strong>"A run works at {money(won.price, currency)}"</strong>
        <p>
          "People want {units(won.units)} at that price, and the factory's minimum is {units(won.minimum)}."
        </p>
      } else {
        <strong>"No run this time"</strong>
        <p>"None of the price breaks reached its minimum."</p>
      }
    </ResultCard>
    if answer is some(mine) {
      <MyStanding
        run={run}
        answer={mine}
        was_left_out={was_left_out}
        currency={currency}
        has_group_buy={has_group_buy}
      />
    }
  </div>
}

view MyStanding(
  run: Run?,
  answer: Answer,
  was_left_out: Bool,
  currency: Currency,
  has_group_buy: Bool,
) {
  standing = tally.standing(answer, was_left_out, run?.price)

  <ResultCard
    heading="Your answer"
    class="standing"
    is_in={standing is :included and not has_group_buy}
  >
    if standing is :included and run is some(won) {
      <strong>"You'd be in"</strong>
      <p>
        "That's {units(answer.quantity)} for {money(won.price * answer.quantity, currency)} in all. "
        "Your limit was {money(answer.limit, currency)} each."
      </p>
      if has_group_buy {
        <p>"That goes by your answer. Only a pledge puts you in the group buy."</p>
      }
    } else if standing is :left_out {
      <strong>"Not counted"</strong>
      <p>"Your answer wasn't counted, because your account was disabled when this closed."</p>
      <p>"You asked for {describe_answer(answer, currency)}."</p>
    } else {
      <strong>
        if standing is :priced_out { "It's above your limit" } else { "There's no run to be in" }
      </strong>
      <p>
        "You asked for {describe_answer(answer, currency)}"
        if standing is :priced_out { ", so you wouldn't be in." } else { "." }
      </p>
    }
  </ResultCard>
}
