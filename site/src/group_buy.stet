// An interest check's group buy: how it stands, and what the viewer can do about it.
import ../../src/surveys { BuyPhase, Listing }
import ./designer_panel { GroupBuyControls }
import ./outcome { BuyVerdict }

pub view GroupBuy(listing: Listing, phase: BuyPhase) {
  <h2>"The group buy"</h2>
  <div class="group-buy">
    <BuyVerdict phase={phase} currency={listing.proposal.currency} is_hidden={listing.is_hidden}/>
    if phase is :open(deadline) and listing.is_mine {
      <GroupBuyControls id={listing.id} deadline={deadline}/>
    }
  </div>
}
