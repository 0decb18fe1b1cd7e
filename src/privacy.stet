// Proves that no query gives away someone else's answer. Nothing calls this code, and main.stet
// imports it only so that it's proved.
import calls { CallError }
import error
import server/backend { Staff, User }
import ../share/proposal { Proposal }
import ../share/tally { Answer }
import ./answers { Answered }
import ./catalog { CatalogPage, Search, Shelf }
import ./closing { Report }
import ./designs
import ./discussion { Thread }
import ./moderation
import ./state { State }
import ./surveys { Listing }

// Every query about interest checks, with its arguments. Add a case for each new one.
pub type Query =
  | browse(shelf: Shelf, search: Search, cursor: Text)
  | one_survey(id: Text)
  | hidden(staff: Staff)
  | my_designs
  | my_draft(id: Text)
  | my_answer(id: Text)
  | my_answers
  | report(id: Text)
  | thread(id: Text, cursor: Text)

type Reply =
  | page(CatalogPage)
  | listing(Listing)
  | listings(List<Listing>)
  | proposal(Proposal)
  | answer(Answer?)
  | answered(List<Answered>)
  | report(Report?)
  | thread(Thread)
  | refused(CallError)
  | failed(error.Error)

fn member(user: User?) -> User { user else fail calls.refusal(:signed_out) }

fn run(db: State, user: User?, asked: Query) -> Reply {
  match asked {
    :browse(shelf, search, cursor) => :page(catalog.browse(user, db, shelf, search, cursor))
    :one_survey(id) => :listing(surveys.one(user, db, id))
    :hidden(staff) => :listings(moderation.hidden(staff, db))
    :my_designs => :listings(designs.mine(member(user), db))
    :my_draft(id) => :proposal(designs.draft(member(user), db, id))
    :my_answer(id) => :answer(answers.mine(user, db, id))
    :my_answers => :answered(answers.all_mine(member(user), db))
    :report(id) => :report(closing.report(user, db, id))
    :thread(id, cursor) => :thread(discussion.thread(user, db, id, cursor))
  }
}

fn reply_to(db: State, user: User?, asked: Query) -> Reply {
  run(db, user, asked) catch failure {
    match failure {
      CallError(refusal) => :refused(refusal)
      error.Error(fault) => :failed(fault)
    }
  }
}

// Giving, changing or withdrawing an answer makes no difference to any reply that someone else
// gets. So an answer only ever shows through the totals that are saved at closing.
pub fn an_answer_changes_no_one_elses_reply(
  edit db: State,
  viewer: User?,
  asked: Query,
  survey_id: Str,
  answerer: User,
  new_answer: Answer?,
) -> ProofOnly<Bool> fails nothing {
  claim result

  if viewer?.id == answerer.id { return proof_only(true) }

  before = reply_to(db, viewer, asked)
  db.set_own_answer(answerer, survey_id, new_answer)
  after = reply_to(db, viewer, asked)
  prove identical(before, after) by { cases asked }
  proof_only(identical(before, after))
}
