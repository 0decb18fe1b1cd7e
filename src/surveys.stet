// Reading interest checks.
import server/backend { User }
import ../share/pricing { Price, PriceBreak }
import ../share/proposal { Proposal }
import ../share/tally { Answer, BreakTotal }
import ./access
import ./account
import ./results { Response, Results }
import ./state { State, Survey }

// The price break that won, and how many units are wanted at its price.
pub data Run { minimum: Int, price: Price, units: Int }

// As much of a saved stage as everyone may know.
pub type Phase = draft | open(closes_at: Moment) | closed(at: Moment, run: Run?) | canceled

// As much of a saved group buy as everyone may know.
pub type BuyPhase = open(deadline: Moment) | closed(at: Moment, run: Run?) | called_off

pub data Listing {
  key id: Text,
  designer: Text,
  is_mine: Bool,
  proposal: Proposal,
  render_ids: List<Text>,
  phase: Phase,
  is_hidden: Bool,
  group_buy: BuyPhase?,
}

// It has the proposal, the stage and the group buy that are saved under its id, and each run is the
// one that won, less the units of any buyers who have dropped out. Each query that sends a Listing
// claims this.
pub spec fn Listing.is_true_to(self, db: State) -> Bool {
  saved = db.surveys.row(@id) else return false
  has_group_buy = match saved.group_buy {
    none => @group_buy is none
    some(:open(deadline)) => @group_buy is some(:open(shown)) and shown == deadline
    some(:closed(at, counted)) => @group_buy is some(:closed(shown_at, run))
      and shown_at == at
      and is_cheapest_reached(run, counted.in_full().totals, saved.dropped_units)
    some(:called_off) => @group_buy is some(:called_off)
  }

  @proposal == saved.proposal and has_group_buy and match saved.stage {
    :draft => @phase is :draft
    :open(closes_at) => @phase == :open(closes_at)
    :closed(at, counted) => @phase is :closed(shown_at, run)
      and shown_at == at
      and is_cheapest_reached(run, counted.in_full().totals, 0)
    :canceled => @phase is :canceled
  }
}

spec fn is_cheapest_reached(sent: Run?, totals: [BreakTotal], dropped_units: Int) -> Bool {
  run = sent else return every total in totals { total.wanted < total.minimum }
  counted_units = run.units + dropped_units
  counted_units >= run.minimum
    and any total in totals {
      total.minimum == run.minimum and total.price == run.price and total.wanted == counted_units
    }
    and every total in totals { total.price >= run.price or total.wanted < total.minimum }
}

pub fn listing(db: State, user: User?, id: Str, saved: Survey) -> Listing {
  claim result.id == id
  claim if db.surveys.row(id) == saved { result.is_true_to(db) }

  Listing {
    id,
    designer: account.name_of(db, saved.designer_id),
    is_mine: access.is_designer(user, saved),
    proposal: saved.proposal,
    render_ids: saved.renders.map(render => render.id),
    is_hidden: saved.is_hidden,
    phase: match saved.stage {
      :draft => :draft
      :open(closes_at) => :open(closes_at)
      :closed(at, results) => :closed(at, winning_run(results))
      :canceled => :canceled
    },
    group_buy: match saved.group_buy {
      none => none
      some(:open(deadline)) => :open(deadline)
      some(:closed(at, results)) => :closed(at, winning_run(results, saved.dropped_units))
      some(:called_off) => :called_off
    },
  }
}

fn winning_run(results: Results, dropped_units: Size = 0) -> Run? {
  won = try results.winner()
  Run { minimum: won.minimum, price: won.price, units: Int(won.wanted) - dropped_units }
}

export query one(user: User?, db: State, id: Text) -> Listing by anyone {
  claim succeeds == access.may_see(db, user, id)
  claim if succeeds { result.id == id and result.is_true_to(db) }

  listing(db, user, id, access.survey(db, user, id))
}

// ## The harm that must never happen

// A designer is never sent to the factory with too small an order. Those who are told that they're
// in want exactly the run's units, whoever was left out, and that's enough to earn its price. Nor
// does anyone miss out on a lower price that the factory would give.
pub proof fn the_run_that_is_sent_is_the_best_deal(
  breaks: [PriceBreak],
  responses: [Response],
  left_out: Set<Text>,
) {
  spec counted = Results(breaks, responses, left_out)
  spec sent = winning_run(counted)
  claim if sent is some(run) {
    ordered(responses, counted, run.price) == run.units
      and any offer in breaks { offer.price == run.price and run.units >= offer.minimum }
  }

  claim every offer in breaks {
    if ordered(responses, counted, offer.price) >= offer.minimum {
      sent is some(run) and run.price <= offer.price
    }
  }
}

// The units of those who would be told that they're in, if this price won.
spec fn ordered(responses: [Response], counted: Results, price: Price) -> Int {
  responses.sum(response => {
    standing = tally.standing(response.answer, counted.leaves_out(response.member_id), price)
    if standing == :included { Int(response.answer.quantity) } else { 0 }
  })
}
