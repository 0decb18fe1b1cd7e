// An interest check's group buy: how it stands, and what the viewer can do about it.
import ../../share/tally { Answer }
import ../../src/account { Me }
import ../../src/pledges { Pledged }
import ../../src/surveys { BuyPhase, Listing }
import ./group_buy_controls { GroupBuyControls }
import ./group_buy_outcome { BuyVerdict, PledgeStanding }
import ./pledge_panel { InvitationToPledge, PledgePanel }
import ./price_ladder { PriceLadder }

pub view GroupBuy(listing: Listing, phase: BuyPhase, me: Me?, answer: Answer?, pledged: Pledged?) {
  pledge = pledged?.pledge

  <h2>"The group buy"</h2>
  <div class="group-buy">
    <div class="public">
      <BuyVerdict phase={phase} currency={listing.proposal.currency} is_hidden={listing.is_hidden}/>
      if phase is :open(_) { <PriceLadder listing={listing} answer={pledge}/> }
    </div>
    if phase is :open(deadline) {
      if listing.is_mine {
        <GroupBuyControls id={listing.id} deadline={deadline}/>
      } else if me is some(member) {
        <PledgePanel listing={listing} pledge={pledge} answer={answer} is_staff={member.is_staff}/>
      } else {
        <InvitationToPledge/>
      }
    } else if pledged is some(mine) {
      <PledgeStanding phase={phase} pledged={mine}/>
    }
  </div>
}
