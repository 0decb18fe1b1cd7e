// The first screen lists the interest checks that anyone may see.
import widgets/tabs
import ../../src/catalog { Search, Shelf }
import ./layout { Layout }
import ./survey_cards { SurveyCards }

view HomeScreen(
  edit shelf: Shelf = :open,
  edit search: Search = "",
  edit after: Text = "",
) at "/" in Layout {
  live found = await Server.catalog.browse(@shelf, @search, @after)

  <Introduction/>
  <h2 class="sr-only">"Interest checks"</h2>
  <div class="row toolbar">
    <tabs.Tabs
      id="shelves"
      aria-label="Interest checks"
      items={Shelf.all}
      selected={@shelf}
      on.select={(@shelf, @after) = (value, "")}
    >
      view label(choice) {
        match choice {
          :open => "Open now"
          :group_buys => "Group buys"
          :closed => "Results"
        }
      }
    </tabs.Tabs>
    <input
      type="search"
      aria-label="Search"
      placeholder="Search by name, layout or designer"
      maxlength="100"
      value={edit @search}
      on.input={@after = ""}
    />
  </div>
  <tabs.Panel id="shelves" class="stack">
    if @found.listings.is_empty() { <NothingFound shelf={@shelf} search={@search}/> }
    <SurveyCards listings={@found.listings}/>
    <nav class="row" aria-label="Pages">
      if not @after.is_empty() {
        <a class="button" href="/?shelf={@shelf.name}&search={@search}">"First page"</a>
      }
      if @found.next is some(next) {
        <a class="button end" href="/?shelf={@shelf.name}&search={@search}&after={next}">
          "Next page"
        </a>
      }
    </nav>
  </tabs.Panel>
}

view NothingFound(shelf: Shelf, search: Str) {
  <div class="empty">
    if not search.is_blank() {
      <p>"Nothing here matches “{search}”."</p>
    } else if shelf is :open {
      <p>"Nothing is open just now."</p>
      <a class="button primary" href="/designs/new">"Propose a keyboard"</a>
    } else if shelf is :group_buys {
      <p>"No group buy is open just now."</p>
    } else {
      <p>"No interest check has closed yet."</p>
    }
  </div>
}

view Introduction() {
  <div class="introduction">
    <hgroup>
      <h1>"Find the price that gets it made."</h1>
      <p>"Interest checks for custom keyboards, where your price limit stays your own business."</p>
    </hgroup>
    <ol>
      <Step number={1} title="A designer posts the factory's quote">
        "Larger runs cost less apiece."
      </Step>
      <Step number={2} title="You name your limit, in private">
        "Nobody sees it, and there are no totals until closing."
      </Step>
      <Step number={3} title="The lowest price that fills a run wins">
        "You're only counted at prices that you'd pay."
      </Step>
    </ol>
  </div>
}

view Step(number: Int, title: Str, children: view()) {
  <li>
    <span class="keycap" aria-hidden="true">"{number}"</span>
    <div><strong>{title}</strong><p class="muted">children()</p></div>
  </li>
}
