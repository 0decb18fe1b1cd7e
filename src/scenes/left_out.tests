// What a member sees if their account has been disabled, and is enabled again.
import test_tabs { css }
import server/scenarios { TestClient }
import ../account { joined, signed_in }
import ../answers
import ../closing
import ../designs
import ../helpers/actions { disable, enabled, restart }
import ../helpers/screens { answer_standing }
import ../helpers/stages { answered_by_three, opened }
import ../main { play }

with scenarios, test_tabs

const not_counted =
  "Your answer wasn't counted, because your account was disabled when this closed."

// The answer, the winning price and the outcome in My answers.
fn my_one_answer(member: TestClient) -> List<Text> {
  [_, answer, _, price, outcome] = member.open_tab("/answers").texts(css("tbody td")) else never
  [answer, price, outcome]
}

test "a member who was left out is told so, and the others are in" {
  play(() => {
    dee = joined("dee")
    id = answered_by_three(dee)
    disable("cy")
    dee.send(Server.closing.close_early(id))
    cy = enabled("cy")
    if each(false, true) { restart() }

    expect answer_standing(cy, id)
      == ["Not counted", not_counted, "You asked for 5 units at up to $400 each."]
    expect my_one_answer(cy) == ["5 units at up to $400 each", "$300", "Not counted"]
    expect answer_standing(signed_in("ann"), id)
      == ["You'd be in", "That's 3 units for $900 in all. Your limit was $320 each."]
    expect my_one_answer(signed_in("bo")) == ["2 units at up to $300 each", "$300", "You'd be in"]
  })
}

test "they're told so even if no run won" {
  play(() => {
    dee = joined("dee")
    id = answered_by_three(dee)
    for name in ["ann", "bo", "cy"] { disable(name) }
    dee.send(Server.closing.close_early(id))
    ann = enabled("ann")
    expect answer_standing(ann, id)
      == ["Not counted", not_counted, "You asked for 3 units at up to $320 each."]
    expect my_one_answer(ann) == ["3 units at up to $320 each", "", "Not counted"]
  })
}

test "a member who was only disabled before the count, or after it, is in" {
  play(() => {
    dee = joined("dee")
    id = answered_by_three(dee)
    disable("ann")
    ann = enabled("ann")
    dee.send(Server.closing.close_early(id))
    disable("cy")
    cy = enabled("cy")
    expect answer_standing(cy, id)
      == ["You'd be in", "That's 5 units for $1,250 in all. Your limit was $400 each."]
    expect my_one_answer(cy) == ["5 units at up to $400 each", "$250", "You'd be in"]
    expect my_one_answer(ann) == ["3 units at up to $320 each", "$250", "You'd be in"]
  })
}

test "nobody is left out of one that was canceled, or that they didn't answer" {
  play(() => {
    dee = joined("dee")
    (canceled, closed) = (answered_by_three(dee), opened(dee))
    disable("cy")
    dee.send(Server.designs.cancel(canceled))
    dee.send(Server.closing.close_early(closed))
    cy = enabled("cy")
    expect my_one_answer(cy) == ["5 units at up to $400 each", "", "Canceled"]
    expect answer_standing(cy, closed) == [] and not cy.send(Server.answers.was_left_out(closed))
  })
}
