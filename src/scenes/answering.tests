// Reading an open interest check, and answering it.
import test_tabs { BrowserTab, css, open_tab }
import server/scenarios { becomes_true, wait }
import ../../share/tally { Answer }
import ../account { join_by_form, joined }
import ../answers
import ../closing
import ../helpers/actions { answering, set_hidden }
import ../helpers/samples { two_breaks }
import ../helpers/screens { answer_standing }
import ../helpers/stages { opened }
import ../main { play }
import ../people { invited }
import ../roles { Role }

with scenarios, test_tabs

const limit_field = "Most you'd pay each (USD)"

fn save_limit(tab: BrowserTab, limit: Str) {
  tab.type(limit_field, limit)
  tab.click("Save my answer")
}

test "a visitor reads the prices, joins on the spot, and answers" {
  play(() => {
    _ = opened(joined("dee"))
    tab = open_tab("/")
    tab.click("Heron")
    expect tab.is_visible("Open until Mar 2, 2027, 12:00 PM (UTC)")
    expect tab.texts(css(".ladder strong")) == ["$400", "$320", "$250"]
    expect tab.texts(css(".minimum")) == [3, 6, 12].map(size => "each, from {size} units")
    expect tab.texts(css(".saving")) == ["$80 off", "$150 off"]

    tab.click("Sign in to answer")
    join_by_form(tab, "ann")
    tab.type("How many", "2")
    save_limit(tab, "320")
    expect tab.is_visible("2 units at up to $320 each")
    expect tab.texts(css(".fit")) == ["Above your limit", "Within your limit", "Within your limit"]
  })
}

test "the form says which prices a limit covers, as it's typed" {
  play(() => {
    tab = joined("ann").open_tab("/ic/{opened(joined("dee"))}")
    tab.type(limit_field, "399.99")
    expect tab.is_visible("You'd be counted at $320 and $250.")
    tab.type(limit_field, "250")
    expect tab.is_visible("You'd be counted at $250.")
    tab.type(limit_field, "249.99")
    expect tab.has_text(css(".forecast"), "below every price break")
  })
}

test "a limit may be typed with its own currency's sign, and no other" {
  play(() => {
    (id, ann) = (opened(joined("dee")), joined("ann"))
    tab = ann.open_tab("/ic/{id}")
    save_limit(tab, each("€350", "$0", "$", "$350.001"))
    expect tab.count(css(".field-error")) == 1 and ann.send(Server.answers.mine(id)) is none

    tab.type(limit_field, "$350")
    expect tab.is_visible("You'd be counted at $320 and $250.") and tab.value(limit_field) == "$350"
    tab.click("Save my answer")
    expect ann.send(Server.answers.mine(id)) == Answer { quantity: 1, limit: 350 }

    tab.click("Change my answer")
    save_limit(tab, "$1,200.50")
    expect ann.send(Server.answers.mine(id)) == Answer { quantity: 1, limit: 1200.50 }
  })
}

test "everyone is warned that the totals can give an answer away, whatever the turnout" {
  play(() => {
    (id, ann) = (opened(joined("dee")), joined("ann"))
    if each(false, true) {
      _ = joined("bo").send(answering(id, 2, 300))
      _ = joined("cy").send(answering(id, 5, 400))
    }

    note = "Nobody else sees your answer. The designer only gets totals, after closing. If very few people answer, the totals can give yours away. It isn't an order, and you pay nothing here."
    (visitors, anns) = (open_tab("/ic/{id}"), ann.open_tab("/ic/{id}"))
    expect visitors.is_visible("Sign in to answer") and visitors.is_visible(note)
    expect anns.is_visible("Save my answer") and anns.is_visible(note)
    save_limit(anns, "320")
    expect anns.is_visible("Change my answer") and anns.is_visible(note)
  })
}

test "a member changes their answer, and then withdraws it" {
  play(() => {
    (id, ann) = (opened(joined("dee")), joined("ann"))
    tab = ann.open_tab("/ic/{id}")
    save_limit(tab, "260")
    tab.click("Change my answer")
    save_limit(tab, "410.50")
    expect tab.is_visible("1 unit at up to $410.50")

    tab.click("Withdraw")
    tab.click("Withdraw it")
    expect tab.is_visible("Would you buy one?") and ann.send(Server.answers.mine(id)) is none
  })
}

test "unlike a pledge, an answer can still be changed while it's hidden" {
  play(() => {
    (dee, ann) = (joined("dee"), joined("ann"))
    id = opened(dee, two_breaks())
    _ = ann.send(answering(id, 3, 320))
    set_hidden(id, true)
    tab = ann.open_tab("/ic/{id}")
    tab.click("Change my answer")
    tab.type("How many", "5")
    tab.click("Save my answer")
    dee.send(Server.closing.close_early(id))
    expect becomes_true(5s, () => tab.is_visible("A run works at $300"))
    expect answer_standing(ann, id)
      == ["You'd be in", "That's 5 units for $1,500 in all. Your limit was $320 each."]
  })
}

test "a member who withdraws from a hidden one is warned that there's no way back" {
  play(() => {
    (id, ann) = (opened(joined("dee")), joined("ann"))
    _ = ann.send(answering(id, 1, 400))
    set_hidden(id, true)
    tab = ann.open_tab("/ic/{id}")
    tab.click("Withdraw")
    expect tab.has_text(css("dialog"), "you won't be able to see it or answer again")
  })
}

test "someone who withdraws is told that they can answer again just when they can" {
  (role, is_hidden) = (each(Role.member, Role.staff, Role.admin), each(false, true))
  play(() => {
    (id, (ann, _)) = (opened(joined("dee")), invited("ann", role))
    _ = ann.send(answering(id, 1, 400))
    set_hidden(id, is_hidden)
    tab = ann.open_tab("/ic/{id}")
    tab.click("Withdraw")
    was_promised = tab.has_text(css("dialog"), "unless you answer again")
    tab.click("Withdraw it")
    expect was_promised == (ann.post_call(answering(id, 1, 400)).status() == 200)
  })
}

test "a mistake is explained, and nothing is saved" {
  play(() => {
    (id, ann) = (opened(joined("dee")), joined("ann"))
    tab = ann.open_tab("/ic/{id}")
    save_limit(tab, "0")
    expect tab.is_visible("Enter a price from 0.01 to 100,000.")
    tab.type("How many", "6")
    save_limit(tab, "300")
    expect tab.has_text(css(".field-error"), "5") and ann.send(Server.answers.mine(id)) is none
  })
}

test "an answer is saved, whatever the network does" {
  play(() => {
    tab = joined("ann").open_tab("/ic/{opened(joined("dee"))}")
    tab.set_network(each(:lost_request(1), :lost_reply(1), :repeat(5s)))
    save_limit(tab, "320")
    wait(45s)
    expect tab.is_visible("1 unit at up to $320") and tab.count(css(".form-error")) == 0
  })
}

test "a change from a second device doesn't overwrite the first's unasked" {
  play(() => {
    (id, ann) = (opened(joined("dee")), joined("ann"))
    _ = ann.send(answering(id, 1, 300))
    (laptop, phone) = (ann.open_tab("/ic/{id}"), ann.open_tab("/ic/{id}", browser: "phone"))
    for tab in [laptop, phone] { tab.click("Change my answer") }
    phone.type(limit_field, "450")
    save_limit(laptop, "260")
    phone.click("Save my answer")
    expect phone.has_text(css("aside"), "while you were editing")
    expect ann.send(Server.answers.mine(id)) == Answer { quantity: 1, limit: 260 }
  })
}

test "someone whose answer arrives just after closing is told so" {
  play(() => {
    dee = joined("dee")
    id = opened(dee)
    tab = joined("ann").open_tab("/ic/{id}")
    tab.set_network(:late_request(2s))
    save_limit(tab, "400")
    dee.send(Server.closing.close_early(id))
    expect becomes_true(5s, () => tab.has_text(css("body"), "This interest check has closed."))
    expect dee.send(Server.closing.report(id))?.answer_count == 0
  })
}
