// A page that's left open catches up by itself after an outage.
import test_server
import test_tabs { BrowserTab, css }
import server/scenarios { kill, start, wait }
import ../account { joined, signed_in }
import ../helpers/actions { drop_out, set_hidden }
import ../helpers/screens { buyer_rows }
import ../helpers/stages { went_ahead }
import ../main { play }

with scenarios, test_tabs

fn names(tab: BrowserTab) -> List<Text> { buyer_rows(tab).map(row => Text(row.cut(' ').0)) }

test "the buyer list comes back if the server stops while it's being fetched" {
  set_time_limit(2m)
  play(() => {
    dee = joined("dee")
    id = went_ahead(dee)
    tab = dee.open_tab("/ic/{id}")
    tab.set_network(:late_request(2s), only: "/_calls/buyers/list")
    drop_out("bo", id)
    wait(1s)
    kill()
    wait(each(2s, 10m))
    start([])
    wait(1m)
    expect tab.is_visible("12 units at $250, which is $3,000 in all")
    expect names(tab) == ["ann", "cy", "eve"]
    expect not tab.is_visible("The server can't be reached. Please try again.")
  })
}

test "it comes back after Back was pressed with no connection" {
  play(() => {
    dee = joined("dee")
    tab = dee.open_tab("/ic/{went_ahead(dee)}")
    tab.click("My designs")
    tab.set_network(:offline)
    tab.back()
    wait(5s)
    expect tab.is_visible("The list couldn't be fetched. This page will keep trying.")
    tab.set_network(:ok)
    wait(1m)
    expect tab.is_visible("14 units at $250, which is $3,500 in all")
    expect names(tab) == ["ann", "bo", "cy", "eve"]
  })
}

// What gives the page something to fetch.
type Cause = drop_out | hiding | showing | back
type Outage = server_stops | offline | calls_lost

const words = "main p, main strong, main small, main td, main a, .group-buy button"

// A call is sent again for 30 seconds, so one outage is shorter than that and one is longer.
test "a minute after any outage, a page reads as it would after a reload" {
  set_time_limit(5m)
  (viewer, cause) = (each("dee", "ann"), each(Cause.all))
  (outage, length) = (each(Outage.all), each(3s, 2m))
  play(() => {
    id = went_ahead(joined("dee"))
    set_hidden(id, cause is :showing)
    tab = signed_in(viewer).open_tab("/ic/{id}")
    fetches_list_first = viewer == "dee" and cause is :drop_out | :showing
    tab.set_network(
      :late_request(2s),
      only: "/_calls/buyers/list",
      optional: not fetches_list_first,
    )
    match cause {
      :drop_out => drop_out("bo", id)
      :hiding | :showing => set_hidden(id, cause is :hiding)
      :back => tab.click("My designs")
    }

    wait(1s)
    match outage {
      :server_stops => kill()
      :offline => tab.set_network(:offline)
      :calls_lost => {
        // Only after Back is the page sure to start a call during the outage.
        every_call = test_server.every_time
        tab.set_network(:lost_request(every_call), only: "/_calls/", optional: cause is not :back)
      }
    }

    if cause is :back { tab.back() }
    wait(length)
    if outage is :server_stops { start([]) } else { tab.set_network(:ok) }
    wait(1m)
    shown = tab.texts(css(words))
    tab.set_network(:ok)
    tab.reload()
    expect shown == tab.texts(css(words))
  })
}
