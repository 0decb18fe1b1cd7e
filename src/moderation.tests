import calls { Seen }
import test_tabs { css }
import server/scenarios { anonymous, wait }
import ./account { joined }
import ./answers
import ./catalog
import ./designs
import ./discussion
import ./helpers/actions { answering, set_hidden }
import ./helpers/samples { board }
import ./helpers/stages { opened }
import ./main { play }
import ./people { invited }
import ./surveys

with scenarios

test "a hidden interest check stays visible only to staff and those involved" with test_tabs {
  play(() => {
    (dee, ann, bo, (moderator, _)) =
      (joined("dee"), joined("ann"), joined("bo"), invited("mo", :staff))
    id = opened(dee)
    _ = ann.send(answering(id, 1, 400))
    tab = moderator.open_tab("/ic/{id}")
    tab.click("Hide from the public")

    for outsider in [bo, anonymous()] {
      expect outsider.send(Server.catalog.browse(:open, "", "")).listings.is_empty()
      expect outsider.send(Server.surveys.one(id)) fails e and e.kind is :not_found
    }

    expect bo.send(answering(id, 1, 400)) fails e and e.kind is :not_found
    for involved in [dee, ann] {
      theirs = involved.open_tab("/ic/{id}")
      expect theirs.has_text(css(".alert"), "Staff have hidden this")
      expect not theirs.is_visible("Show to the public")
    }

    _ = opened(dee, board("Wren"))
    tab.click("Account menu")
    tab.click("Hidden interest checks")
    expect tab.texts(css(".card h3")) == ["Heron"]
    tab.click("Heron")
    tab.click("Show to the public")
    expect bo.send(Server.catalog.browse(:open, "", "")).listings.size == 2
  })
}

test "only staff can hide or show one, and not a draft" {
  play(() => {
    (dee, (moderator, _)) = (joined("dee"), invited("mo", :staff))
    expect dee.send(Server.moderation.set_hidden(opened(dee), false)) fails e
      and e.kind is :forbidden
    draft = dee.send(Server.designs.add(board()))
    expect moderator.send(Server.moderation.set_hidden(draft, true)) fails e
      and e.kind is :not_found
  })
}

test "an answer to a hidden one can be withdrawn, and it still closes, but isn't listed" {
  play(() => {
    (dee, ann, bo) = (joined("dee"), joined("ann"), joined("bo"))
    id = opened(dee, closing_day: 1)
    _ = ann.send(answering(id, 3, 400))
    bos = bo.send(answering(id, 3, 320)) else never
    set_hidden(id, true)
    bo.send(Server.answers.withdraw(id, Seen.of(bos)))
    wait(3h)

    expect ann.send(Server.surveys.one(id)).phase is :closed(_, some(run)) and run.price == 400
    expect bo.send(Server.surveys.one(id)) fails e and e.kind is :not_found
    expect anonymous().send(Server.catalog.browse(:closed, "", "")).listings.is_empty()
  })
}

test "a hidden one takes no place on the catalog's pages, and is in no cursor" {
  play(() => {
    dee = joined("dee")
    hidden = opened(dee, closing_day: 24)
    set_hidden(hidden, true)
    for day in 1..=23 { _ = opened(dee, closing_day: day) }
    last = opened(dee, closing_day: 25)

    page = anonymous().send(Server.catalog.browse(:open, "", ""))
    expect page.listings.size == 24 and page.listings[23].id == last and page.next is none
  })
}

test "an outsider can't tell which posts a hidden one still has, but can remove their own" {
  play(() => {
    (dee, ann, bo) = (joined("dee"), joined("ann"), joined("bo"))
    id = opened(dee)
    ann.send(Server.discussion.post(id, "Too heavy."))
    removing = Server.discussion.remove(id, bo.send(Server.discussion.thread(id, "")).posts[0].id)
    set_hidden(id, true)
    expect bo.send(removing) fails e and e.kind is :not_found

    ann.send(removing)
    expect dee.send(Server.discussion.thread(id, "")).posts.is_empty()
    expect bo.send(removing) fails e and e.kind is :not_found
  })
}
