// What everyone learns when an interest check closes, and what that means for the viewer.
import ../../share/pricing { Currency }
import ../../share/tally { Answer }
import ../../src/surveys { Run }
import ./wording { describe_answer, money, units }

pub view Outcome(run: Run?, answer: Answer?, was_left_out: Bool, currency: Currency) {
  <div class="outcome">
    <section class="verdict">
      <h2>"The result"</h2>
      if run is some(won) {
        <strong>"A run works at {money(won.price, currency)}"</strong>
        <p>
          "People want {units(won.units)} at that price, and the factory's minimum is {units(won.minimum)}."
        </p>
      } else {
        <strong>"No run this time"</strong>
        <p>"None of the price breaks reached its minimum."</p>
      }
    </section>
    if answer is some(mine) {
      <MyStanding run={run} answer={mine} was_left_out={was_left_out} currency={currency}/>
    }
  </div>
}

view MyStanding(run: Run?, answer: Answer, was_left_out: Bool, currency: Currency) {
  standing = tally.standing(answer, was_left_out, run?.price)

  <section class="standing" class.included={standing is :included}>
    <h2>"For you"</h2>
    if standing is :included and run is some(won) {
      <strong>"You'd be in"</strong>
      <p>
        "That's {units(answer.quantity)} for {money(won.price * answer.quantity, currency)} in all. "
        "Your limit was {money(answer.limit, currency)} each."
      </p>
    } else if standing is :left_out {
      <strong>"Not counted"</strong>
      <p>"Your answer wasn't counted, because your account was disabled when this closed."</p>
      <p>"You asked for {describe_answer(answer, currency)}."</p>
    } else {
      <strong>
        if standing is :priced_out { "It's above your limit" } else { "There's no run to be in" }
      </strong>
      <p>
        "You asked for {describe_answer(answer, currency)}"
        if standing is :priced_out { ", so you wouldn't be in." } else { "." }
      </p>
    }
  </section>
}
