// A designer takes an interest check from its draft to its end.
import test_tabs { css }
import server/scenarios { becomes_true }
import ../account { joined }
import ../designs
import ../main { play }
import ../samples { answering, board, opened }

with scenarios, test_tabs

test "a designer opens a draft, extends it, closes it and drafts another round" {
  play(() => {
    dee = joined("dee")
    tab = dee.open_tab("/ic/{dee.send(Server.designs.add(board()))}")
    tab.click("Open for answers")
    tab.click("Open it")
    expect tab.is_visible("Open until Mar 15, 2027, 10:00 AM")
    expect not tab.is_visible("Edit draft") and not tab.is_visible("Save my answer")

    tab.click("Extend")
    tab.click("Extend it")
    expect tab.is_visible("Open until Mar 22, 2027, 10:00 AM")

    tab.click("Close now")
    tab.click("Close and count")
    expect tab.is_visible("From 0 answers. Only you can see these totals.")

    tab.click("Draft another round")
    expect tab.is_visible("Edit Heron")
    tab.click("My designs")
    expect tab.texts(css(".card .badge")) == ["Draft", "Fell short"]
  })
}

test "a closing time that has passed is explained" {
  play(() => {
    dee = joined("dee")
    tab = dee.open_tab("/ic/{dee.send(Server.designs.add(board()))}")
    tab.type("Closing time", "2027-02-28T10:00")
    tab.click("Open for answers")
    tab.click("Open it")
    expect tab.is_visible("That time has already passed.") and tab.is_visible("Draft")
  })
}

test "a designer deletes a draft" {
  play(() => {
    dee = joined("dee")
    tab = dee.open_tab("/ic/{dee.send(Server.designs.add(board()))}")
    tab.click("Delete draft")
    tab.click("Delete it")
    expect tab.address() == "/designs" and tab.count(css(".card")) == 0
  })
}

test "a member has none of the designer's buttons, and sees when it's called off" {
  play(() => {
    (dee, ann) = (joined("dee"), joined("ann"))
    id = opened(dee)
    _ = ann.send(answering(id, 1, 400))
    (designers, members) = (dee.open_tab("/ic/{id}"), ann.open_tab("/ic/{id}"))
    expect not ["Extend", "Close now", "Call it off"].any(label => members.is_visible(label))

    designers.click("Call it off")
    designers.click("Yes, call it off")
    expect becomes_true(5s, () => members.is_visible("Canceled"))
    expect not members.is_visible("Change my answer")
  })
}
