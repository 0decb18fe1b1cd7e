// A designer takes a group buy from its opening to its end, and everyone else follows it.
import test_tabs { BrowserTab, css, open_tab }
import server/scenarios { becomes_true, move_clock, wait }
import ../../share/pricing { breaks_of }
import ../../share/proposal { Proposal }
import ../account { joined, signed_in }
import ../closing
import ../group_buys
import ../helpers/actions { answering, disable, enabled, pledge_all, pledging, set_hidden }
import ../helpers/mailbox { after_earlier_mail, last_mail_to, mails_to }
import ../helpers/queries { downloaded, open_group_buys }
import ../helpers/samples { board, march }
import ../helpers/screens { buyer_rows }
import ../helpers/stages { found_run, opened, pledged_by_five, taking_pledges }
import ../main { play }

with scenarios, test_tabs

// The interest check's result, and then the group buy's.
fn verdicts(tab: BrowserTab) -> List<Text> {
  tab.texts(css(".verdict strong")) + tab.texts(css(".buy-verdict strong"))
}

test "a designer opens a group buy, extends it and closes it, and both results stay on show" {
  play(() => {
    dee = joined("dee")
    id = found_run(dee)
    tab = dee.open_tab("/ic/{id}")
    tab.click("Open a group buy")
    expect tab.has_text(css("dialog"), "until Mar 15, 2027, 10:00 AM (UTC).")
    tab.click("Open it")
    expect tab.is_visible("Open until Mar 15, 2027, 10:00 AM (UTC)")
    expect verdicts(tab) == ["A run works at $250", "Taking pledges"]

    tab.click("Extend")
    tab.type("New deadline", "2027-03-14T10:00")
    tab.click("Extend it")
    expect tab.is_visible("Choose a time after the present deadline.")
    tab.type("New deadline", "2027-03-22T10:00")
    tab.click("Extend it")
    expect tab.is_visible("Open until Mar 22, 2027, 10:00 AM (UTC)")
    expect tab.is_visible("The deadline has been moved.")

    pledge_all(id, [("ann", 3, 320), ("cy", 4, 400)])
    tab.click("Close now")
    tab.click("Close and count")
    expect tab.is_visible("From 3 answers. Only you can see these totals.")
    for viewer in [tab, open_tab("/ic/{id}")] {
      expect verdicts(viewer) == ["A run works at $250", "It goes ahead at $300"]
      expect viewer.is_visible(
        "People pledged 7 units at that price, and the factory's minimum is 5 units."
      )
      expect viewer.texts(css(".ladder .badge")) == ["Group buy's price", "Interest check's price"]
      expect viewer.texts(css(".winner strong")) == ["$300"]
      expect not ["Open a group buy", "Extend", "Close now"].any(label => viewer.is_visible(label))
    }

    tab.click("My designs")
    expect tab.texts(css(".card .price")) == ["10 units at $250", "7 units at $300"]
    expect tab.texts(css(".card .badge")) == ["Interest check", "Group buy went ahead"]
  })
}

test "at the deadline the designer gets the buyer list, with its totals and nobody's limit" {
  play(() => {
    (dee, eve) = (joined("dee"), joined("eve"))
    id = taking_pledges(dee)
    pledge_all(id, [("eve", 2, 250), ("cy", 4, 417.93), ("ann", 3, 320), ("bo", 1, 249.99)])
    wait(179m)
    tab = dee.open_tab("/ic/{id}")
    expect tab.count(css(".buyers")) == 0
    expect becomes_true(2m, () => tab.is_visible("9 units at $250, which is $2,250 in all"))
    expect buyer_rows(tab) == [
      "ann | ann@example.com | 3 | $750",
      "cy | cy@example.com | 4 | $1,000",
      "eve | eve@example.com | 2 | $500",
    ]

    expect tab.count(css(".shortfalls")) == 0
    expect not ["417.93", "249.99", "bo@"].any(secret => tab.received_text().contains(secret))
    expect tab.attribute("Download as CSV", "href") == "/buyer-lists/{id}"
    for other in [eve, signed_in("admin")] {
      expect other.open_tab("/ic/{id}").count(css(".buyers")) == 0
    }
  })
}

test "if it falls short the designer sees by how much, and if it's called off, nothing" {
  play(() => {
    (dee, eve) = (joined("dee"), joined("eve"))
    id = taking_pledges(dee)
    pledge_all(id, [("ann", 3, 320), ("eve", 2, 250)])
    is_called_off = each(false, true)
    if is_called_off { dee.send(Server.group_buys.call_off(id)) }
    wait(3h)

    tab = dee.open_tab("/ic/{id}")
    expected: List<Text> = if is_called_off { [] } else { ["2 units short", "3 units short"] }
    expect tab.texts(css(".shortfalls .badge")) == expected
    expect tab.texts(css(".report .badge")) == ["Reached", "Winning price"]
    expect tab.count(css(".buyers")) == 0 and not tab.received_text().contains("@example.com")
    expect eve.open_tab("/ic/{id}").count(css(".shortfalls")) == 0
  })
}

test "only the designer of a run that isn't hidden is offered a group buy" {
  play(() => {
    dee = joined("dee")
    (id, no_run) = (found_run(dee), opened(dee))
    dee.send(Server.closing.close_early(no_run))
    expect not dee.open_tab("/ic/{no_run}").screen().contains("group buy")
    members = signed_in("ann").open_tab("/ic/{id}")
    expect members.has_text(css("main"), "The designer may open a group buy next")
    expect not members.is_visible("Open a group buy")

    set_hidden(id, true)
    designers = dee.open_tab("/ic/{id}")
    expect designers.is_visible("A group buy can't open while this is hidden.")
    expect not designers.is_visible("Open a group buy")
  })
}

test "a visitor finds an open group buy, and sees it fall short or be called off" {
  play(() => {
    dee = joined("dee")
    id = taking_pledges(dee)
    tab = open_tab("/")
    tab.click("Group buys")
    expect tab.texts(css(".card .badge")) == ["Interest check", "Group buy closes in 2 hours"]
    tab.click("Heron")
    expect not ["Extend", "Close now", "Call it off"].any(label => tab.is_visible(label))

    is_called_off = each(false, true)
    if is_called_off {
      designers = dee.open_tab("/ic/{id}", browser: "dee's")
      designers.click("Call it off")
      designers.click("Yes, call it off")
    } else {
      wait(3h)
    }

    verdict = if is_called_off { "It was called off" } else { "It fell short" }
    expect becomes_true(5s, () => verdicts(tab) == ["A run works at $250", verdict])
    tab.visit("/?shelf=group_buys")
    expect tab.is_visible("No group buy is open just now.")
  })
}

test "prices with cents come to the same amounts on the page, in the file and in the mail" {
  play(() => {
    (dee, ann, bo) = (joined("dee"), joined("ann"), joined("bo"))
    breaks = breaks_of([(5, 120.50), (8, 99.95)])
    id = opened(dee, Proposal { ..board(), currency: :eur, breaks })
    _ = ann.send(answering(id, 5, 130))
    dee.send(Server.closing.close_early(id))
    dee.send(Server.group_buys.open(id, march(8)))
    pledge_all(id, [("ann", 5, 130)])
    bos = bo.open_tab("/ic/{id}")
    bos.type("How many", "3")
    bos.type("Most you'd pay each (EUR)", "99,95 €")
    bos.click("Save my pledge")

    since = after_earlier_mail()
    dee.send(Server.group_buys.close_early(id))
    wait(1m)
    expect bos.is_visible("That's 3 units for €299.85 in all.")
    expect dee.open_tab("/ic/{id}").is_visible("8 units at €99.95, which is €799.60 in all")
    expect downloaded(dee, id)[1..]
      == ["ann|ann@example.com|5|99.95|499.75|EUR", "bo|bo@example.com|3|99.95|299.85|EUR"]
    expect (last_mail_to("bo", since) else "").contains("goes ahead at 99.95 EUR each, for 8 units")
  })
}

test "a disabled designer's group buy carries on, and she gets its list but not its mail" {
  play(() => {
    (id, gus) = (pledged_by_five(joined("dee")), joined("gus"))
    since = after_earlier_mail()
    disable("dee")
    expect open_group_buys() == [id]
    _ = gus.send(pledging(id, 1, 300))
    move_clock(24h * 7 + 3h)
    wait(2m)
    [mail] = mails_to("gus", since) else never
    expect mail.contains("goes ahead at 250.00 USD each, for 15 units")

    dee = enabled("dee")
    wait(1h)
    expect mails_to("dee", since) == []
    tab = dee.open_tab("/ic/{id}")
    expect buyer_rows(tab).size == 5 and tab.is_visible("15 units at $250, which is $3,750 in all")
  })
}
