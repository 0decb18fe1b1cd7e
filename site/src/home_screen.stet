// The first screen.
import ../../share/proposal { Colorway }
import ./keyboard { Keyboard }
import ./layout { Layout }

view HomeScreen() at "/" in Layout {
  <Introduction/>
  <Keyboard form_factor={:sixty_five} colorway={Colorway {}}/>
}

view Introduction() {
  <div class="introduction">
    <hgroup>
      <h1>"Find the price that gets it made."</h1>
      <p>"Interest checks for custom keyboards, where your price limit stays your own business."</p>
    </hgroup>
    <ol>
      <Step number={1} title="A designer posts the factory's quote">
        "Larger runs cost less apiece."
      </Step>
      <Step number={2} title="You name your limit, in private">
        "Nobody sees it, and there are no totals until closing."
      </Step>
      <Step number={3} title="The lowest price that fills a run wins">
        "You're only counted at prices that you'd pay."
      </Step>
    </ol>
  </div>
}

view Step(number: Int, title: Str, children: view()) {
  <li>
    <span class="keycap" aria-hidden="true">"{number}"</span>
    <div><strong>{title}</strong><p class="muted">children()</p></div>
  </li>
}
