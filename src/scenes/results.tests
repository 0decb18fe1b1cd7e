// What each kind of person sees once an interest check has closed.
import test_tabs { css, open_tab }
import server/scenarios { TestClient, becomes_true, wait }
import ../account { joined, signed_in }
import ../closing
import ../designs
import ../helpers/actions { answering }
import ../helpers/samples { board }
import ../helpers/screens { table_rows }
import ../helpers/stages { opened }
import ../main { play }

with scenarios, test_tabs

// These want 3 units at $400, 8 at $320 and 11 at $250, where the minimums are 3, 6 and 12.
fn closed_with_three_answers(dee: TestClient) -> Text {
  id = opened(dee)
  _ = joined("ann").send(answering(id, 3, 417))
  _ = joined("bo").send(answering(id, 5, 320))
  _ = joined("cy").send(answering(id, 3, 319.99))
  dee.send(Server.closing.close_early(id))
  "/ic/{id}"
}

test "the designer sees how each break did, and nobody's limit" {
  play(() => {
    dee = joined("dee")
    tab = dee.open_tab(closed_with_three_answers(dee))
    expect tab.is_visible("From 3 answers. Only you can see these totals.")
    expect table_rows(tab, ".report", 5) == [
      "$400 | 3 | 3 | 100% | Reached",
      "$320 | 6 | 8 | 133% | Winning price",
      "$250 | 12 | 11 | 91% | 1 unit short",
    ]

    expect tab.count(css(".bar.reached")) == 2
    expect (tab.attribute(css(".bar:not(.reached)"), "style") else "").contains("91%")
    expect not tab.received_text().contains("319.99")
  })
}

test "each member sees whether they'd be in, and what they'd pay" {
  play(() => {
    address = closed_with_three_answers(joined("dee"))
    for (name, headline, detail) in [
      ("ann", "You'd be in", "That's 3 units for $960 in all. Your limit was $417 each."),
      ("bo", "You'd be in", "That's 5 units for $1,600 in all. Your limit was $320 each."),
      (
        "cy",
        "It's above your limit",
        "You asked for 3 units at up to $319.99 each, so you wouldn't be in.",
      ),
    ] {
      tab = signed_in(name).open_tab(address)
      expect tab.is_visible(headline) and tab.is_visible(detail)
      expect tab.count(css(".report")) == 0 and not tab.is_visible("Change my answer")
    }
  })
}

test "a visitor sees only the winning run" {
  play(() => {
    tab = open_tab(closed_with_three_answers(joined("dee")))
    expect tab.is_visible("A run works at $320")
    expect tab.is_visible(
      "People want 8 units at that price, and the factory's minimum is 6 units."
    )
    expect tab.texts(css(".winner strong")) == ["$320"]
    expect tab.count(css(".report")) == 0 and tab.count(css(".standing")) == 0
  })
}

test "screens that are left open get the results at the closing time, even if no run works" {
  play(() => {
    (dee, ann) = (joined("dee"), joined("ann"))
    id = opened(dee, closing_day: 1)
    _ = ann.send(answering(id, 2, 500))
    wait(179m)
    (designers, members) = (dee.open_tab("/ic/{id}"), ann.open_tab("/ic/{id}"))
    expect designers.count(css(".report")) == 0 and members.is_visible("Your answer")

    expect becomes_true(2m, () => members.is_visible("There's no run to be in"))
    expect becomes_true(5s, () => designers.is_visible("No run this time"))
    expect designers.texts(css(".report .badge"))
      == ["1 unit short", "4 units short", "10 units short"]
  })
}

test "a member's list has each of their answers, and how it turned out" {
  play(() => {
    (dee, ann, bo) = (joined("dee"), joined("ann"), joined("bo"))
    tab = ann.open_tab("/answers")
    expect tab.is_visible("You haven't answered an interest check yet.")

    ids = ["Auk", "Brant", "Crane", "Dodo", "Egret"].map(name => opened(dee, board(name)))
    for id in ids { _ = ann.send(answering(id, 1, 330)) }
    _ = bo.send(answering(ids[0], 5, 320))
    _ = bo.send(answering(ids[1], 3, 400))
    _ = bo.send(answering(opened(dee, board("Finch")), 1, 400))
    for id in ids[..3] { dee.send(Server.closing.close_early(id)) }
    dee.send(Server.designs.cancel(ids[3]))

    tab.reload()
    expect table_rows(tab, "main", 5) == [
      "Egret | 1 unit at up to $330 | Mar 2, 2027, 12:00 PM (UTC) |  | Still open",
      "Dodo | 1 unit at up to $330 |  |  | Canceled",
      "Crane | 1 unit at up to $330 | Mar 1, 2027, 9:00 AM (UTC) |  | No run",
      "Brant | 1 unit at up to $330 | Mar 1, 2027, 9:00 AM (UTC) | $400 | Above your limit",
      "Auk | 1 unit at up to $330 | Mar 1, 2027, 9:00 AM (UTC) | $320 | You'd be in",
    ]
  })
}
