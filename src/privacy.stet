// Proves that no query gives away someone else's answer. Nothing calls this code, and main.stet
// imports it only so that it's proved.
import calls { CallError }
import error
import server/backend { Staff, User }
import ../share/proposal { Proposal }
import ../share/tally { Answer }
import ./account { Me }
import ./answers { Answered }
import ./catalog { CatalogPage, Search, Shelf }
import ./closing { Report }
import ./designs
import ./discussion { Thread }
import ./moderation
import ./state { State }
import ./surveys { Listing }

// privacy.tests fails if the server has a query that isn't accounted for.
pub table Query | route: Str {
  browse        | "catalog/browse"
  one_survey    | "surveys/one"
  hidden        | "moderation/hidden"
  my_designs    | "designs/mine"
  my_draft      | "designs/draft"
  my_answer     | "answers/mine"
  my_answers    | "answers/all_mine"
  report        | "closing/report"
  thread        | "discussion/thread"
  me            | "account/me"
  is_admin      | "account/is_admin"
}

// Each query takes the ones that it needs.
pub data Arguments { id: Text, shelf: Shelf, search: Search, cursor: Text, staff: Staff }

type Reply =
  | page(CatalogPage)
  | listing(Listing)
  | listings(List<Listing>)
  | proposal(Proposal)
  | answer(Answer?)
  | answered(List<Answered>)
  | report(Report?)
  | thread(Thread)
  | me(Me?)
  | is_admin(Bool)
  | refused(CallError)
  | failed(error.Error)

fn member(user: User?) -> User { user else fail calls.refusal(:signed_out) }

fn run(db: State, user: User?, asked: Query, arguments: Arguments) -> Reply {
  Arguments { id, shelf, search, cursor, staff } = arguments
  match asked {
    :browse => :page(catalog.browse(user, db, shelf, search, cursor))
    :one_survey => :listing(surveys.one(user, db, id))
    :hidden => :listings(moderation.hidden(staff, db))
    :my_designs => :listings(designs.mine(member(user), db))
    :my_draft => :proposal(designs.draft(member(user), db, id))
    :my_answer => :answer(answers.mine(user, db, id))
    :my_answers => :answered(answers.all_mine(member(user), db))
    :report => :report(closing.report(user, db, id))
    :thread => :thread(discussion.thread(user, db, id, cursor))
    :me => :me(account.me(user, db))
    :is_admin => :is_admin(account.is_admin(member(user)))
  }
}

fn reply_to(db: State, user: User?, asked: Query, arguments: Arguments) -> Reply {
  run(db, user, asked, arguments) catch failure {
    match failure {
      CallError(refusal) => :refused(refusal)
      error.Error(fault) => :failed(fault)
    }
  }
}

// Giving, changing or withdrawing an answer makes no difference to any reply that someone else
// gets. So an answer only ever shows through the totals that are saved at closing.
pub fn an_answer_changes_no_one_elses_reply(
  edit db: State,
  viewer: User?,
  asked: Query,
  arguments: Arguments,
  survey_id: Str,
  answerer: User,
  new_answer: Answer?,
) -> ProofOnly<Bool> fails nothing {
  claim result

  if viewer?.id == answerer.id { return proof_only(true) }

  before = reply_to(db, viewer, asked, arguments)
  db.set_own_answer(answerer, survey_id, new_answer)
  after = reply_to(db, viewer, asked, arguments)
  prove identical(before, after) by { cases asked }
  proof_only(identical(before, after))
}
