// The factory's price breaks, marked with the winners and with how each suits the viewer's limit.
import ../../share/pricing { PriceBreak }
import ../../share/tally { Answer }
import ../../src/surveys { Listing }
import ./wording { money, units }

pub view PriceLadder(listing: Listing, answer: Answer?) {
  <section class="card stack">
    <h2>"The factory's price breaks"</h2>
    <ol class="ladder">
      for offer in listing.proposal.breaks key offer.minimum {
        <Rung listing={listing} offer={offer} answer={answer}/>
      }
    </ol>
  </section>
}

view Rung(listing: Listing, offer: PriceBreak, answer: Answer?) {
  is_winner = listing.phase is :closed(_, some(run)) and run.minimum == offer.minimum
  is_buy_price =
    listing.group_buy is some(:closed(_, some(bought))) and bought.minimum == offer.minimum
  has_group_buy = listing.group_buy is not none
  saving = listing.proposal.breaks[0].price - offer.price

  <li class.winner={if has_group_buy { is_buy_price } else { is_winner }}>
    <div>
      <strong>{money(offer.price, listing.proposal.currency)}</strong>
      <small class="muted minimum">"each, from {units(offer.minimum)}"</small>
    </div>
    <div class="marks">
      if is_buy_price { <span class="badge success">"Group buy's price"</span> }
      if is_winner and has_group_buy {
        <span class="badge">"Interest check's price"</span>
      } else if is_winner {
        <span class="badge success">"Winning price"</span>
      }
      if answer is some(mine) {
        if mine.accepts(offer.price) {
          <small class="status success fit">"Within your limit"</small>
        } else {
          <small class="muted fit">"Above your limit"</small>
        }
      } else if saving > 0 and not is_winner and not is_buy_price {
        <small class="muted saving">"{money(saving, listing.proposal.currency)} off"</small>
      }
    </div>
  </li>
}
