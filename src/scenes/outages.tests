// A page that's left open catches up by itself after an outage.
import test_tabs { BrowserTab, css }
import server/scenarios { becomes_true, kill, start, wait }
import ../account { joined }
import ../dropping_out { drop_out, went_ahead }
import ../main { play }
import ./leaving { rows }

with scenarios, test_tabs

fn names(tab: BrowserTab) -> List<Text> { rows(tab).map(row => Text(row.cut(' ').0)) }

test "the buyer list comes back if the server stops while it's being fetched" {
  play(() => {
    dee = joined("dee")
    id = went_ahead(dee)
    tab = dee.open_tab("/ic/{id}")
    tab.set_network(:late_request(2s), only: "/_calls/buyers/list")
    drop_out("bo", id)
    wait(1s)
    kill()
    wait(each(2s, 10m))
    start([])
    wait(1m)
    expect tab.is_visible("12 units at $250, which is $3,000 in all")
    expect names(tab) == ["ann", "cy", "eve"] and not tab.screen().contains("can't be reached")
  })
}

test "it comes back after Back was pressed with no connection" {
  play(() => {
    dee = joined("dee")
    tab = dee.open_tab("/ic/{went_ahead(dee)}")
    tab.click("My designs")
    tab.set_network(:offline)
    tab.back()
    wait(5s)
    tab.set_network(:ok)
    wait(1m)
    expect tab.is_visible("14 units at $250, which is $3,500 in all")
    expect names(tab) == ["ann", "bo", "cy", "eve"]
  })
}
