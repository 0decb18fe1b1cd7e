// Where things are on the screen, which takes a real browser.
import test_tabs { css }
import server/scenarios
import ../account { joined }
import ../dropping_out { pledged_by_five }
import ../group_buys
import ../main { play }
import ../samples { pledging }

with scenarios, test_tabs

test "on a phone a buyer's address stays on one line, unless it's wider than the screen" {
  set_time_limit(2m)
  play(() => {
    dee = joined("dee")
    id = pledged_by_five(dee)
    for name in ["first.surname", "z".repeat(60)] { _ = joined(name).send(pledging(id, 1, 300)) }
    dee.send(Server.group_buys.close_early(id))
    tab = dee.open_tab("/ic/{id}")
    for width in [320, 390, 600] {
      tab.resize(width, 800)
      line = tab.bounding_box(css(".buyers td", text: "$750")).height
      heights = tab.bounding_boxes(css(".buyers td.email-cell")).map(box => box.height)
      expect heights.size == 6 and heights[..5].all(height => height <= line)
      expect not tab.overflows_horizontally(css("main"))
    }
  })
}
