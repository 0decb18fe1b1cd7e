// Reading interest checks.
import server/backend { User }
import ../share/pricing { Price }
import ../share/proposal { Proposal }
import ./access
import ./account
import ./results { Results }
import ./state { State, Survey }

// The price break that won, and how many units are wanted at its price.
pub data Run { minimum: Int, price: Price, units: Int }

// As much of a saved stage as everyone may know.
pub type Phase = draft | open(closes_at: Moment) | closed(at: Moment, run: Run?) | canceled

pub data Listing {
  key id: Text,
  designer: Text,
  is_mine: Bool,
  proposal: Proposal,
  render_ids: List<Text>,
  phase: Phase,
  is_hidden: Bool,
}

pub fn listing(db: State, user: User?, id: Str, saved: Survey) -> Listing {
  Listing {
    id,
    designer: account.name_of(db, saved.designer_id),
    is_mine: access.is_designer(user, saved),
    proposal: saved.proposal,
    render_ids: saved.renders.map(render => render.id),
    is_hidden: saved.is_hidden,
    phase: match saved.stage {
      :draft => :draft
      :open(closes_at) => :open(closes_at)
      :closed(at, results) => :closed(at, winning_run(results))
      :canceled => :canceled
    },
  }
}

fn winning_run(results: Results) -> Run? {
  won = try results.winner()
  Run { minimum: won.minimum, price: won.price, units: won.wanted }
}

export query one(user: User?, db: State, id: Text) -> Listing by anyone {
  listing(db, user, id, access.survey(db, user, id))
}
