// Short ways to read what a page shows.
import test_tabs { BrowserTab, css }
import server/scenarios { TestClient }

// The rows of the one table inside `within`, with | between the cells.
pub fn table_rows(tab: BrowserTab, within: Str, columns: Int) -> List<Text> {
  tab.texts(css("{within} tbody td")).chunks(columns).map(cells => cells.join(" | "))
}

pub fn buyer_rows(tab: BrowserTab) -> List<Text> { table_rows(tab, ".buyers", 4) }

// The group buys in My answers.
pub fn my_pledges(member: TestClient) -> List<Text> {
  table_rows(member.open_tab("/answers"), ".pledges", 6)
}

// What the page says under "Your answer".
pub fn answer_standing(member: TestClient, id: Str) -> List<Text> {
  member.open_tab("/ic/{id}").texts(css(".standing strong, .standing p"))
}

// What the page says under "Your pledge".
pub fn pledge_standing(member: TestClient, id: Str) -> List<Text> {
  member.open_tab("/ic/{id}").texts(css(".pledge-standing strong, .pledge-standing p"))
}

// What a buyer is told while the designer has the list.
pub const what_next = "The designer has your name, email address and quantity, so expect to hear from them. You pay nothing here."

// Whether the group buy goes ahead at the lower price of `two_breaks`, with that many units.
pub fn shows_units(tab: BrowserTab, count: Int) -> Bool {
  tab.is_visible("It goes ahead at $250")
    and tab.is_visible(
      "People pledged {count} units at that price, and the factory's minimum is 8 units."
    )
}
