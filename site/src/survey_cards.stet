// Interest checks as a grid of cards.
import widgets/relative_time { RelativeTime }
import ../../src/surveys { BuyPhase, Listing, Phase }
import ./keyboard { Keyboard }
import ./wording { money, price_range, units }

pub view SurveyCards(listings: [Listing]) {
  <ul class="survey-cards">
    for listing in listings { <SurveyCard listing={listing}/> }
  </ul>
}

view SurveyCard(listing: Listing) {
  board = listing.proposal

  <li class="card">
    <Keyboard form_factor={board.form_factor} colorway={board.colorway} has_legends={false}/>
    <div class="summary">
      <h3><a href="/ic/{listing.id}">{board.name}</a></h3>
      <small class="muted">
        "{board.form_factor.label} · {board.material.label} · by {listing.designer}"
      </small>
      <p>{board.pitch}</p>
    </div>
    <div class="row">
      <strong class="price">
        if listing.phase is :closed(_, some(run)) {
          "{units(run.units)} at {money(run.price, board.currency)}"
        } else {
          {price_range(board.breaks, board.currency)}
        }
      </strong>
      if listing.group_buy is none {
        <PhaseBadge phase={listing.phase}/>
      } else {
        <span class="badge">"Interest check"</span>
      }
    </div>
    if listing.group_buy is some(buy) {
      <div class="row buy">
        if buy is :closed(_, some(run)) {
          <strong class="price">"{units(run.units)} at {money(run.price, board.currency)}"</strong>
        }
        <BuyBadge phase={buy}/>
      </div>
    }
  </li>
}

pub view PhaseBadge(phase: Phase) {
  match phase {
    :draft => <span class="badge warning">"Draft"</span>
    :open(closes_at) => <span class="badge primary">
      <span>"Closes " <RelativeTime at={closes_at}/></span>
    </span>
    :closed(_, some(_)) => <span class="badge success">"Run found"</span>
    :closed(_, none) => <span class="badge">"Fell short"</span>
    :canceled => <span class="badge">"Canceled"</span>
  }
}

pub view BuyBadge(phase: BuyPhase) {
  match phase {
    :open(deadline) => <span class="badge primary">
      <span>"Group buy closes " <RelativeTime at={deadline}/></span>
    </span>
    :closed(_, some(_)) => <span class="badge success">"Group buy went ahead"</span>
    :closed(_, none) => <span class="badge">"Group buy fell short"</span>
    :called_off => <span class="badge">"Group buy called off"</span>
  }
}
