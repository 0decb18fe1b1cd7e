// One interest check. What's beside the keyboard depends on its phase, and on who is looking.
import avatar { Avatar }
import ../../share/tally { Answer }
import ../../src/account
import ../../src/answers
import ../../src/closing
import ../../src/discussion
import ../../src/group_buys
import ../../src/moderation
import ../../src/pledges { Pledged }
import ../../src/results { Report }
import ../../src/surveys { BuyPhase, Listing, Phase }
import ./answer_panel { AnswerPanel, InvitationToAnswer }
import ./buyer_list { Buyers, BuyersWithheld }
import ./designer_panel { DesignerPanel }
import ./discussion_panel { Discussion }
import ./gallery { Gallery }
import ./group_buy { GroupBuy }
import ./group_buy_controls { GroupBuyOffer }
import ./layout { Layout }
import ./outcome { Outcome }
import ./price_ladder { PriceLadder }
import ./report { DesignerReport, Shortfalls }
import ./survey_cards { BuyBadge, PhaseBadge }
import ./wording { time_with_zone }

view SurveyScreen(id: Text, edit posts_before: Text = "") at "/ic/{id}" in Layout {
  live listing = await Server.surveys.one(id)
  live answer = await Server.answers.mine(id)
  live answer_left_out = await Server.answers.was_left_out(id)
  live report = await Server.closing.report(id)
  live pledge = await Server.pledges.mine(id)
  live pledge_left_out = await Server.pledges.was_left_out(id)
  live has_dropped_out = await Server.pledges.has_dropped_out(id)
  live shortfalls = await Server.group_buys.shortfalls(id)
  live thread = await Server.discussion.thread(id, @posts_before)
  live me = await Server.account.me()
  live pledged = @pledge.map(mine => Pledged {
    listing: @listing,
    pledge: mine,
    was_left_out: @pledge_left_out,
    has_dropped_out: @has_dropped_out,
  })

  live board = @listing.proposal
  live is_taking_pledges = @listing.group_buy is some(:open(_))

  <title>"{@board.name} · Interest check"</title>
  <header>
    <hgroup><h1>{@board.name}</h1><p>{@board.pitch}</p></hgroup>
    if @me?.is_staff == true and @listing.phase is not :draft {
      <button on.click={await Server.moderation.set_hidden(id, not @listing.is_hidden)}>
        if @listing.is_hidden { "Show to the public" } else { "Hide from the public" }
      </button>
    }
  </header>
  <div class="row">
    if @listing.group_buy is some(buy) {
      <BuyBadge phase={buy}/>
      <Deadline phase={buy}/>
    } else {
      <PhaseBadge phase={@listing.phase}/>
      <ClosingTime phase={@listing.phase}/>
    }
  </div>
  if @listing.is_hidden {
    <p class="alert warning">
      "Staff have hidden this. Only they, its designer and those who have answered or pledged can see it."
    </p>
  }
  if @listing.group_buy is some(buy) {
    <GroupBuy listing={@listing} phase={buy} me={@me} answer={@answer} pledged={@pledged}/>
    if @listing.is_mine and buy is :closed(at, some(run)) {
      if @listing.is_hidden {
        <BuyersWithheld/>
      } else {
        <Buyers id={id} closed_at={at} run_units={run.units}/>
      }
    }
    if @shortfalls is some(totals) { <Shortfalls totals={totals} currency={@board.currency}/> }
  }
  if not @is_taking_pledges {
    <Results listing={@listing} answer={@answer} was_left_out={@answer_left_out} report={@report}/>
  }
  <div class="survey">
    <div class="stack showcase">
      <Gallery listing={@listing}/>
    </div>
    <aside class="stack">
      match @listing.group_buy {
        none => <PriceLadder listing={@listing} answer={@answer}/>
        some(:open(_)) => {}  // It's beside the pledge form.
        some(_) => <PriceLadder listing={@listing} answer={@pledge}/>
      }
      if @listing.is_mine {
        <DesignerPanel listing={@listing}/>
      } else if @listing.phase is :open(_) {
        if @me is some(me) {
          <AnswerPanel listing={@listing} answer={@answer} is_staff={me.is_staff}/>
        } else {
          <InvitationToAnswer/>
        }
      }
    </aside>
    <div class="stack details">
      <About listing={@listing}/>

      // Someone who is deciding whether to pledge wants to see the keyboard before these.
      if @is_taking_pledges {
        <Results
          listing={@listing}
          answer={@answer}
          was_left_out={@answer_left_out}
          report={@report}
        />
      }
      if @listing.phase is not :draft {
        <Discussion
          id={id}
          thread={@thread}
          cursor={edit @posts_before}
          is_signed_in={@me is not none}
        />
      }
    </div>
  </div>
}

// The interest check's results, once it has closed.
view Results(listing: Listing, answer: Answer?, was_left_out: Bool, report: Report?) {
  if listing.group_buy is not none {
    <hgroup class="earlier">
      <h2>"The interest check"</h2>
      <ClosingTime phase={listing.phase}/>
      <p>"This came first. Its answers aren't pledges, and don't decide the group buy."</p>
    </hgroup>
  }
  if listing.phase is :closed(_, run) {
    <Outcome
      run={run}
      answer={answer}
      was_left_out={was_left_out}
      currency={listing.proposal.currency}
      has_group_buy={listing.group_buy is not none}
    />
  }
  if listing.phase is :closed(_, some(_)) and listing.group_buy is none {
    if listing.is_mine {
      <GroupBuyOffer listing={listing}/>
    } else {
      <p class="muted">
        "Nothing has been ordered. The designer may open a group buy next, where members can pledge."
      </p>
    }
  }
  if report is some(counted) {
    <DesignerReport report={counted} currency={listing.proposal.currency}/>
  }
}

view ClosingTime(phase: Phase) {
  <small class="muted">
    match phase {
      :draft => "Only you can see this."
      :open(closes_at) => "Open until {time_with_zone(closes_at)}"
      :closed(at, _) => "Closed {time_with_zone(at)}"
      :canceled => "The designer called this off, so its answers were never counted."
    }
  </small>
}

view Deadline(phase: BuyPhase) {
  <small class="muted">
    match phase {
      :open(deadline) => "Open until {time_with_zone(deadline)}"
      :closed(at, _) => "Closed {time_with_zone(at)}"
      :called_off => {}
    }
  </small>
}

view About(listing: Listing) {
  board = listing.proposal

  <dl class="specs">
    <div>
      <dt>"Designer"</dt><dd><Avatar name={listing.designer}/><span>{listing.designer}</span></dd>
    </div>
    <div><dt>"Layout"</dt><dd>{board.form_factor.label}</dd></div>
    <div><dt>"Case"</dt><dd>{board.material.label}</dd></div>
    <div><dt>"Mounting"</dt><dd>{board.mount.label}</dd></div>
  </dl>
  if not board.story.is_blank() { <p class="story">{board.story.trim()}</p> }
}
