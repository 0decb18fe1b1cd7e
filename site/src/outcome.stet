// What everyone learns when an interest check or its group buy closes, and what that means for the
// viewer.
import widgets/dialog
import ../../share/dropping_out
import ../../share/pricing { Currency, Quantity }
import ../../share/tally { Answer }
import ../../src/group_buys
import ../../src/pledges
import ../../src/surveys { BuyPhase, Run }
import ./pledge_status { PledgeStatus }
import ./wording { describe_answer, money, time_with_zone, units }

pub view Outcome(
  run: Run?,
  answer: Answer?,
  was_left_out: Bool,
  currency: Currency,
  has_group_buy: Bool,
) {
  <div class="outcome">
    <section class="verdict">
      <h2>"The interest check's result"</h2>
      if run is some(won) {
        <strong>"A run works at {money(won.price, currency)}"</strong>
        <p>
          "People want {units(won.units)} at that price, and the factory's minimum is {units(won.minimum)}."
        </p>
      } else {
        <strong>"No run this time"</strong>
        <p>"None of the price breaks reached its minimum."</p>
      }
    </section>
    if answer is some(mine) {
      <MyStanding
        run={run}
        answer={mine}
        was_left_out={was_left_out}
        currency={currency}
        has_group_buy={has_group_buy}
      />
    }
  </div>
}

view MyStanding(
  run: Run?,
  answer: Answer,
  was_left_out: Bool,
  currency: Currency,
  has_group_buy: Bool,
) {
  standing = tally.standing(answer, was_left_out, run?.price)

  <section class="standing" class.included={standing is :included and not has_group_buy}>
    <h2>"Your answer"</h2>
    if standing is :included and run is some(won) {
      <strong>"You'd be in"</strong>
      <p>
        "That's {units(answer.quantity)} for {money(won.price * answer.quantity, currency)} in all. "
        "Your limit was {money(answer.limit, currency)} each."
      </p>
      if has_group_buy {
        <p>"That goes by your answer. Only a pledge puts you in the group buy."</p>
      }
    } else if standing is :left_out {
      <strong>"Not counted"</strong>
      <p>"Your answer wasn't counted, because your account was disabled when this closed."</p>
      <p>"You asked for {describe_answer(answer, currency)}."</p>
    } else {
      <strong>
        if standing is :priced_out { "It's above your limit" } else { "There's no run to be in" }
      </strong>
      <p>
        "You asked for {describe_answer(answer, currency)}"
        if standing is :priced_out { ", so you wouldn't be in." } else { "." }
      </p>
    }
  </section>
}

// ## Group buys

pub view BuyVerdict(phase: BuyPhase, currency: Currency, is_hidden: Bool) {
  <section class="buy-verdict">
    <h2>
      if phase is :open(_) { "Now" } else { "The group buy's result" }
    </h2>
    match phase {
      :open(_) => {
        <strong>
          if is_hidden { "Pledges can only be withdrawn" } else { "Taking pledges" }
        </strong>
        <p>
          "At the deadline, the lowest price that the pledges earn wins. That may differ from the interest check's price, since only pledges count. There are no totals until then."
        </p>
      }
      :closed(_, some(run)) => {
        <strong>"It goes ahead at {money(run.price, currency)}"</strong>
        <p>
          "People pledged {units(run.units)} at that price, and the factory's minimum is {units(run.minimum)}."
        </p>
      }
      :closed(_, none) => {
        <strong>"It fell short"</strong>
        <p>"The pledges didn't reach any price break's minimum, so the designer got no names."</p>
      }
      :called_off => {
        <strong>"It was called off"</strong>
        <p>"The pledges were never counted, so the designer got no totals or names."</p>
      }
    }
  </section>
}

pub view PledgeStanding(
  id: Text,
  phase: BuyPhase,
  pledge: Answer,
  was_left_out: Bool,
  has_dropped_out: Bool,
  is_hidden: Bool,
  currency: Currency,
) {
  status = pledge_status.status_of(phase, pledge, was_left_out, has_dropped_out)

  <section class="pledge-standing" class.included={status is :included} tabindex="-1">
    <h2>"Your pledge"</h2>
    if status is :included and phase is :closed(at, some(run)) {
      <Place
        id={id}
        quantity={pledge.quantity}
        run={run}
        closed_at={at}
        is_hidden={is_hidden}
        currency={currency}
      />
    } else if status is :dropped_out {
      <strong>{status.label}</strong>
      <p>"You gave up your {units(pledge.quantity)}, and are no longer on the designer's list."</p>
    } else {
      <strong>{status.label}</strong>
      if status is :left_out {
        <p>"Your pledge wasn't counted, because your account was disabled when this closed."</p>
      }
      <p>"You pledged {describe_answer(pledge, currency)}. The designer didn't get your name."</p>
    }
  </section>
}

// A buyer's place, which they can give up until the list is final, if that leaves enough units.
view Place(
  id: Text,
  quantity: Quantity,
  run: Run,
  closed_at: Moment,
  is_hidden: Bool,
  currency: Currency,
) {
  live is_final = Server.group_buys.is_final(id)
  live has_room = dropping_out.leaves_enough(run.units, quantity, run.minimum)

  <div class="row">
    <strong>{PledgeStatus.included.label}</strong>
    if @is_final == false and @has_room {
      <button class="end" on.click={await drop_out(id, quantity)}>"Drop out"</button>
    }
  </div>
  <p>"That's {units(quantity)} for {money(run.price * quantity, currency)} in all."</p>
  <p>
    if is_hidden {
      "The buyer list is withheld while this is hidden, though the designer may have seen it earlier. "
    } else {
      "The designer has your name, email address and quantity, so expect to hear from them. "
    }
    "You pay nothing here."
  </p>
  if @is_final == false and not @has_room {
    <div class="alert" role="status">
      "You can't drop out, since your leaving would take the run below its minimum of {units(run.minimum)}. If you can't pay, tell the designer."
    </div>
  } else if @is_final is some(is_final) {
    ends = time_with_zone(dropping_out.ends_at(closed_at))
    <small class="muted">
      if is_final {
        "The time for dropping out ended on {ends}."
      } else {
        "You can drop out until {ends}, if that leaves at least {units(run.minimum)}."
      }
    </small>
  }
}

fn drop_out(id: Text, quantity: Quantity) {
  is_sure = await dialog.confirm(
    "Drop out of this group buy?",
    detail: "You'll give up your whole place, which is {units(quantity)}. This can't be undone.",
    accept: "Yes, drop out",
    decline: "Stay in",
    is_destructive: true,
  )

  if is_sure { await Server.pledges.drop_out(id) }
}
