// Where things are on the screen, which takes a real browser.
import test_tabs { BrowserTab, css, open_tab }
import server/scenarios
import ../account { joined }
import ../group_buys
import ../helpers/actions { pledging }
import ../helpers/stages { pledged_by_five }
import ../main { play }

with scenarios, test_tabs

test "on a phone a buyer's address stays on one line, unless it's wider than the screen" {
  set_time_limit(2m)
  play(() => {
    dee = joined("dee")
    id = pledged_by_five(dee)
    for name in ["first.surname", "z".repeat(60)] { _ = joined(name).send(pledging(id, 1, 300)) }
    dee.send(Server.group_buys.close_early(id))
    tab = dee.open_tab("/ic/{id}")
    for width in [320, 390, 600] {
      tab.resize(width, 800)
      line = tab.bounding_box(css(".buyers td", text: "$750")).height
      heights = tab.bounding_boxes(css(".buyers td.email-cell")).map(box => box.height)
      expect heights.size == 6 and heights[..5].all(height => height <= line)
      expect not tab.overflows_horizontally(css("main"))
    }
  })
}

// Whether each of these ends before the next begins.
fn is_top_to_bottom(tab: BrowserTab, selectors: [Str]) -> Bool {
  boxes = selectors.map(selector => tab.bounding_box(css(selector)))
  for i in 1..boxes.size {
    if boxes[i - 1].y + boxes[i - 1].height > boxes[i].y { return false }
  }

  true
}

test "the keyboard is above the interest check's results only while the group buy is open" {
  set_time_limit(2m)
  play(() => {
    dee = joined("dee")
    id = pledged_by_five(dee)
    (visitors, designers) = (open_tab("/ic/{id}"), dee.open_tab("/ic/{id}"))
    visitors.resize(390, 800)
    keyboard_first: [Str] = [".group-buy", ".showcase", ".specs", ".earlier", ".verdict"]
    expect is_top_to_bottom(visitors, keyboard_first + [".discussion"])
    expect is_top_to_bottom(designers, keyboard_first + [".report", ".discussion"])

    // On a tablet the report is now in a narrow column, which mustn't cut it off.
    designers.resize(940, 800)
    report = designers.bounding_box(css(".report"))
    for badge in designers.bounding_boxes(css(".report .badge")) {
      expect badge.x + badge.width <= report.x + report.width + 1.0
    }

    dee.send(Server.group_buys.close_early(id))
    visitors.reload()
    expect is_top_to_bottom(visitors, [".group-buy", ".earlier", ".verdict", ".showcase", ".specs"])
  })
}
