// The fields of a proposal, beside a drawing that follows them.
import editing { Draft }
import icons { Icon }
import ../../share/pricing { Currency, max_breaks }
import ../../share/proposal { Colorway, FormFactor, Material, Mount, Proposal }
import ./keyboard { Keyboard }
import ./layout { Field }

pub view ProposalFields(edit board: Draft<Proposal>) {
  <div class="proposal">
    <div class="stack">
      <h2>"The keyboard"</h2>
      <Field label="Name" value={edit @board.name} required autocomplete="off"/>
      <Field label="One-line pitch" value={edit @board.pitch} required autocomplete="off"/>
      <BuildFields board={edit @board}/>
      <label>
        "Description"
        <textarea
          rows="5"
          placeholder="Typing angle, plates, PCB, what's in the box…"
          value={edit @board.story}
        ></textarea>
      </label>
    </div>
    <div class="stack preview">
      <Keyboard
        form_factor={@board.form_factor.value() else :sixty_five}
        colorway={@board.colorway.value() else Colorway {}}
      />
      <ColorFields colorway={edit @board.colorway}/>
    </div>
    <div class="stack"><QuoteFields board={edit @board}/></div>
  </div>
}

view BuildFields(edit board: Draft<Proposal>) {
  <div class="side-by-side">
    <label>
      "Layout"
      <select value={edit @board.form_factor}>
        for choice in FormFactor.all { <option value={choice.name}>{choice.label}</option> }
      </select>
    </label>
    <label>
      "Case material"
      <select value={edit @board.material}>
        for choice in Material.all { <option value={choice.name}>{choice.label}</option> }
      </select>
    </label>
    <label>
      "Mounting"
      <select value={edit @board.mount}>
        for choice in Mount.all { <option value={choice.name}>{choice.label}</option> }
      </select>
    </label>
  </div>
}

view ColorFields(edit colorway: Draft<Colorway>) {
  <div class="swatches">
    <label>"Case" <input type="color" value={edit @colorway.case}/></label>
    <label>"Alphas" <input type="color" value={edit @colorway.alphas}/></label>
    <label>"Modifiers" <input type="color" value={edit @colorway.modifiers}/></label>
    <label>"Accents" <input type="color" value={edit @colorway.accents}/></label>
  </div>
}

view QuoteFields(edit board: Draft<Proposal>) {
  <hgroup>
    <h2>"The factory's price breaks"</h2>
    <p>"Start with the smallest run. These are fixed once you open the interest check."</p>
  </hgroup>
  <fieldset name="breaks" aria-label="Price breaks">
    <div class="break-row headings" aria-hidden="true">
      <span>"Minimum units"</span><span>"Price each"</span>
    </div>
    for i in 0..@board.breaks.size key i {
      <div class="break-row">
        <div>
          <input
            aria-label="Minimum for break {i + 1}"
            inputmode="numeric"
            value={edit @board.breaks[i].minimum}
            required
          />
        </div>
        <div>
          <input
            aria-label="Price for break {i + 1}"
            inputmode="decimal"
            value={edit @board.breaks[i].price}
            required
          />
        </div>
        <button
          type="button"
          class="ghost icon"
          aria-label="Remove break {i + 1}"
          disabled={@board.breaks.size == 1}
          on.click={_ = @board.breaks.remove(i)}
        >
          <Icon name={icons.x}/>
        </button>
      </div>
    }
  </fieldset>
  <div>
    <button
      type="button"
      disabled={@board.breaks.size >= max_breaks}
      on.click={_ = @board.breaks.add()}
    >
      <Icon name={icons.plus}/>
      "Add a break"
    </button>
  </div>
  <div class="side-by-side">
    <label>
      "Currency"
      <select value={edit @board.currency}>
        for choice in Currency.all { <option value={choice.name}>{choice.code}</option> }
      </select>
    </label>
    <Field label="Most units per person" type="number" value={edit @board.max_per_person} required/>
  </div>
}
