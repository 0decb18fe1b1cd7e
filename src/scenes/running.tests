// A designer takes an interest check from its draft to its end.
import calls { Edit }
import test_tabs { css }
import server/scenarios { TestClient, becomes_true, wait }
import ../account { joined }
import ../designs
import ../main { play }
import ../renders { tagged_png, uploading }
import ../samples { answering, board, opened }
import ../surveys

with scenarios, test_tabs

test "a designer opens a draft, extends it, closes it and drafts another round" {
  play(() => {
    dee = joined("dee")
    tab = dee.open_tab("/ic/{dee.send(Server.designs.add(board()))}")
    tab.click("Open for answers")
    tab.click("Open it")
    expect tab.is_visible("Open until Mar 15, 2027, 10:00 AM")
    expect not tab.is_visible("Edit draft") and not tab.is_visible("Save my answer")

    tab.click("Extend")
    tab.click("Extend it")
    expect tab.is_visible("Open until Mar 22, 2027, 10:00 AM")

    tab.click("Close now")
    tab.click("Close and count")
    expect tab.is_visible("From 0 answers. Only you can see these totals.")

    tab.click("Draft another round")
    expect tab.is_visible("Edit Heron")
    tab.click("My designs")
    expect tab.texts(css(".card .badge")) == ["Draft", "Fell short"]
  })
}

test "a closing time that has passed is explained" {
  play(() => {
    dee = joined("dee")
    tab = dee.open_tab("/ic/{dee.send(Server.designs.add(board()))}")
    tab.type("Closing time", "2027-02-28T10:00")
    tab.click("Open for answers")
    tab.click("Open it")
    expect tab.is_visible("That time has already passed.") and tab.is_visible("Draft")
  })
}

test "a designer deletes a draft" {
  play(() => {
    dee = joined("dee")
    tab = dee.open_tab("/ic/{dee.send(Server.designs.add(board()))}")
    tab.click("Delete draft")
    tab.click("Delete it")
    expect tab.address() == "/designs" and tab.count(css(".card")) == 0
  })
}

table Decision | button: Str        | confirmation: Str {
  open         | "Open for answers" | "Open it"
  delete       | "Delete draft"     | "Delete it"
}

type DraftChange = rename | add_render | remove_render
type DraftChanges = List<DraftChange> where it.size <= 3

test "a draft is opened or deleted only if it's just as its designer saw it" (
  decision: Decision,
  made_elsewhere: DraftChanges,
  is_screen_behind: Bool,
) {
  set_time_limit(5m)
  play(() => {
    dee = joined("dee")
    id = dee.send(Server.designs.add(board()))
    dee.send(uploading(id, tagged_png()))
    (shown, tab) = (dee.send(Server.designs.mine()), dee.open_tab("/ic/{id}"))
    tab.click(decision.button)

    // Either the page hears of the changes before it sends the decision, or they overtake it.
    if is_screen_behind {
      tab.set_network(:late_request(10s))
      tab.click(decision.confirmation)
    }

    for change in made_elsewhere { change_draft(dee, id, change) }
    changed = dee.send(Server.designs.mine())
    wait(2s)
    if not is_screen_behind { tab.click(decision.confirmation) }
    wait(20s)

    left = dee.send(Server.designs.mine())
    if changed == shown {
      expect left.map(it => it.phase is :open(_)) == if decision is :open { [true] } else { [] }
    } else {
      expect left == changed
    }
  })
}

fn change_draft(designer: TestClient, id: Str, change: DraftChange) {
  draft = designer.send(Server.surveys.one(id))
  match change {
    :rename => _ = designer.send(Server.designs.update(id, Edit.of(draft.proposal, board("Wren"))))
    :add_render => designer.send(uploading(id, tagged_png()))
    :remove_render => if draft.render_ids.last() is some(newest) {
      designer.send(Server.renders.remove(id, newest))
    }
  }
}

test "a member has none of the designer's buttons, and sees when it's called off" {
  play(() => {
    (dee, ann) = (joined("dee"), joined("ann"))
    id = opened(dee)
    _ = ann.send(answering(id, 1, 400))
    (designers, members) = (dee.open_tab("/ic/{id}"), ann.open_tab("/ic/{id}"))
    expect not ["Extend", "Close now", "Call it off"].any(label => members.is_visible(label))

    designers.click("Call it off")
    designers.click("Yes, call it off")
    expect becomes_true(5s, () => members.is_visible("Canceled"))
    expect not members.is_visible("Change my answer")
  })
}
