// A designer takes an interest check from its draft to its end.
import calls { Edit }
import test_tabs { BrowserTab, css, open_blank_tab }
import server/scenarios { TestClient, becomes_true, wait }
import ../account { joined }
import ../closing
import ../designs
import ../helpers/actions { answering, uploading }
import ../helpers/pngs { tagged_png }
import ../helpers/samples { board, two_breaks }
import ../helpers/stages { opened }
import ../main { play }
import ../renders
import ../surveys

with scenarios, test_tabs

test "a designer opens a draft, extends it, closes it and drafts another round" {
  play(() => {
    dee = joined("dee")
    tab = dee.open_tab("/ic/{dee.send(Server.designs.add(board()))}")
    tab.click("Open for answers")
    tab.click("Open it")
    expect tab.is_visible("Open until Mar 15, 2027, 10:00 AM (UTC)")
    expect not tab.is_visible("Edit draft") and not tab.is_visible("Save my answer")

    tab.click("Extend")
    tab.click("Extend it")
    expect tab.is_visible("Open until Mar 22, 2027, 10:00 AM (UTC)")

    tab.click("Close now")
    tab.click("Close and count")
    expect tab.is_visible("From 0 answers. Only you can see these totals.")

    tab.click("Draft another round")
    expect tab.is_visible("Edit Heron")
    tab.click("My designs")
    expect tab.texts(css(".card .badge")) == ["Draft", "Fell short"]
  })
}

test "extending an interest check speaks of its closing time, and not of a deadline" {
  play(() => {
    dee = joined("dee")
    tab = dee.open_tab("/ic/{opened(dee, two_breaks(), closing_day: 5)}")
    tab.click("Extend")
    tab.type("New closing time", "2027-03-04T12:00")
    tab.click("Extend it")
    expect tab.has_text(css(".field-error"), "Choose a time after the present closing time.")
    expect not tab.screen().lower_ascii().contains("deadline")

    tab.type("New closing time", "2027-03-09T12:00")
    tab.click("Extend it")
    expect tab.is_visible("The closing time has been moved.") and not tab.is_visible("Extend it")
    expect tab.is_visible("Open until Mar 9, 2027, 12:00 PM (UTC)")
    expect not tab.screen().lower_ascii().contains("deadline")
  })
}

// A page reads the zone as it loads, so the first tab only signs its browser in.
fn tab_in(zone: Str, member: TestClient, address: Str) -> BrowserTab {
  member.open_tab("/", browser: zone).close()
  tab = open_blank_tab(browser: zone)
  tab.set_time_zone(zone)
  tab.visit(address)
  tab
}

test "a closing time is in the reader's time zone, which is named beside it" {
  play(() => {
    (dee, ann) = (joined("dee"), joined("ann"))
    id = dee.send(Server.designs.add(board()))
    designers = tab_in("America/New_York", dee, "/ic/{id}")
    expect designers.is_visible("Time zone: America/New York")
    designers.type("Closing time", "2027-03-05T18:00")
    designers.click("Open for answers")
    expect designers.has_text(css("dialog"), "until Mar 5, 2027, 6:00 PM (America/New York).")
    designers.click("Open it")
    expect designers.is_visible("Open until Mar 5, 2027, 6:00 PM (America/New York)")

    _ = ann.send(answering(id, 1, 400))
    members = tab_in("Asia/Tokyo", ann, "/answers")
    expect members.is_visible("Mar 6, 2027, 8:00 AM (Asia/Tokyo)")
    dee.send(Server.closing.close_early(id))
    members.visit("/ic/{id}")
    expect members.is_visible("Closed Mar 1, 2027, 6:00 PM (Asia/Tokyo)")
  })
}

test "a closing time that has passed is explained" {
  play(() => {
    dee = joined("dee")
    tab = dee.open_tab("/ic/{dee.send(Server.designs.add(board()))}")
    tab.type("Closing time", "2027-02-28T10:00")
    tab.click("Open for answers")
    tab.click("Open it")
    expect tab.is_visible("That time has already passed.") and tab.is_visible("Draft")
  })
}

test "a designer deletes a draft" {
  play(() => {
    dee = joined("dee")
    tab = dee.open_tab("/ic/{dee.send(Server.designs.add(board()))}")
    tab.click("Delete draft")
    tab.click("Delete it")
    expect tab.address() == "/designs" and tab.count(css(".card")) == 0
  })
}

table Decision | button: Str        | confirmation: Str {
  open         | "Open for answers" | "Open it"
  delete       | "Delete draft"     | "Delete it"
}

type DraftChange = rename | add_render | remove_render
type DraftChanges = List<DraftChange> where it.size <= 3

test "a draft is opened or deleted only if it's just as its designer saw it" (
  decision: Decision,
  made_elsewhere: DraftChanges,
  is_screen_behind: Bool,
) {
  set_time_limit(5m)
  play(() => {
    dee = joined("dee")
    id = dee.send(Server.designs.add(board()))
    dee.send(uploading(id, tagged_png()))
    (shown, tab) = (dee.send(Server.designs.mine()), dee.open_tab("/ic/{id}"))
    tab.click(decision.button)

    // Either the page hears of the changes before it sends the decision, or they overtake it.
    if is_screen_behind {
      tab.set_network(:late_request(10s))
      tab.click(decision.confirmation)
    }

    for change in made_elsewhere { change_draft(dee, id, change) }
    changed = dee.send(Server.designs.mine())
    wait(2s)
    if not is_screen_behind { tab.click(decision.confirmation) }
    wait(20s)

    left = dee.send(Server.designs.mine())
    if changed == shown {
      expect left.map(it => it.phase is :open(_)) == if decision is :open { [true] } else { [] }
    } else {
      expect left == changed
    }
  })
}

fn change_draft(designer: TestClient, id: Str, change: DraftChange) {
  draft = designer.send(Server.surveys.one(id))
  match change {
    :rename => _ = designer.send(Server.designs.update(id, Edit.of(draft.proposal, board("Wren"))))
    :add_render => designer.send(uploading(id, tagged_png()))
    :remove_render => if draft.render_ids.last() is some(newest) {
      designer.send(Server.renders.remove(id, newest))
    }
  }
}

test "a member has none of the designer's buttons, and sees when it's called off" {
  play(() => {
    (dee, ann) = (joined("dee"), joined("ann"))
    id = opened(dee)
    _ = ann.send(answering(id, 1, 400))
    (designers, members) = (dee.open_tab("/ic/{id}"), ann.open_tab("/ic/{id}"))
    expect not ["Extend", "Close now", "Call it off"].any(label => members.is_visible(label))

    designers.click("Call it off")
    designers.click("Yes, call it off")
    expect becomes_true(5s, () => members.is_visible("Canceled"))
    expect not members.is_visible("Change my answer")
  })
}
