// Reading interest checks.
import server/backend { User }
import ../share/proposal { Proposal }
import ./access
import ./account
import ./state { State, Survey }

// As much of a saved stage as everyone may know.
pub type Phase = draft | open(closes_at: Moment) | canceled

pub data Listing { key id: Text, designer: Text, is_mine: Bool, proposal: Proposal, phase: Phase }

pub fn listing(db: State, user: User?, id: Str, saved: Survey) -> Listing {
  Listing {
    id,
    designer: account.name_of(db, saved.designer_id),
    is_mine: access.is_designer(user, saved),
    proposal: saved.proposal,
    phase: match saved.stage {
      :draft => :draft
      :open(closes_at) => :open(closes_at)
      :canceled => :canceled
    },
  }
}

export query one(user: User?, db: State, id: Text) -> Listing by anyone {
  listing(db, user, id, access.survey(db, user, id))
}
